title North portal
fault F1 35 103 50 60         # name, then two points on it as chainage and elevation
tunnel 3 5 92 40 93 75 93     # height, then points on the floor as chainage and elevation

borehole BH1 0 100            # name, chainage along the section, elevation of its collar
  formation 0 3 Glacial till  # from and to, as depths below the collar, then the name
  formation 3 12 Sandstone
  run 3 7.5 48                # from and to, then RQD as a whole percentage
  run 7.5 12 82

borehole BH2 80 104
  formation 0 5 Glacial till
  formation 5 17 Sandstone
  run 5 11 21
  run 11 17 93
