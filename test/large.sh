#!/bin/sh
# Draws a long tunnel at poster size: 60 boreholes, 24,000 runs and 25 faults. Then it
# schedules 10 km of that tunnel, 10 m high.
set -eu

awk 'BEGIN {
  for (f = 0; f < 25; f++) print "fault F" f, 100 + f * 470, 900, 160 + f * 470 - (f % 3) * 110, 300
  for (h = 0; h < 60; h++) {
    print "borehole BH" h, h * 200, int(900 + 120 * sin(h / 7))
    for (b = 0; b < 20; b++) print "formation", b * 30, b * 30 + 30, "Unit", (b + int(h / 9)) % 7
    for (r = 0; r < 400; r++) print "run", r * 1.5, r * 1.5 + 1.5, int(50 + 50 * sin(r / 23 + h / 3))
  }
}' > site
"$PROGRAM" site out.ppm --width 4000 --height 2000 2> warnings
[ "$(wc -c < out.ppm)" -eq $((17 + 4000 * 2000 * 3)) ]
[ "$(grep -cv 'it crosses a fault' warnings)" -eq 0 ]

# The rows go from end to end without a gap, and the totals add up to the same length.
echo 'tunnel 10 500 600 5000.25 640 10500 590' >> site
"$PROGRAM" site out.ppm --width 800 --height 500 --schedule > schedule 2> warnings
awk -F '\t' 'BEGIN { end = 500 }
  NF == 7 && NR > 1 { if ($1 != end) gaps++; end = $2 }
  NF == 2 { total += $2 }
  END { exit !(gaps == 0 && end == 10500 && total == 10000) }' schedule

# A floor that crosses a contact at every metre for 100 km has 100,000 stretches to fold.
awk 'BEGIN {
  for (h = 0; h < 2; h++) {
    print "borehole BH" h, h * 100000, 100
    print "formation 0 10 Shale\nrun 0 10 30\nformation 10 20 Granite\nrun 10 20 80"
  }
  printf "tunnel 0.01"
  for (x = 0; x < 100000; x++) printf " %d 90 %d.5 %d", x, x, x % 2 ? 89 : 91
  print " 100000 90"
}' > zigzag
"$PROGRAM" zigzag out.ppm --width 800 --height 500 --schedule --shortest 1000 > schedule
[ "$(sed -n '2,3p' schedule | tr '\t' '|')" = '0|100000|100000|Poor|30|Shale; Granite|-' ]
