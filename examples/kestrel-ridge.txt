# An invented site. Lengths are in metres.
title Kestrel Ridge tunnel - section A-A

# Each fault is given by two points on it: chainage and elevation, twice.
fault F1 165 150 190 115
fault F2 335 137 312 60
fault F3 352 135 372 60

borehole BH1 0 132
  formation 0 4 Glacial till
  formation 4 13 Weathered mudstone
  formation 13 34 Sandstone
  formation 34 52 Shale
  formation 52 76 Limestone
  run 4 7 15
  run 7 10 24
  run 10 13 22
  run 13 16 73
  run 16 19 70
  run 19 22 76
  run 22 25 87
  run 25 28 84
  run 28 31 89
  run 31 34 85
  run 34 37 40
  run 37 40 40
  run 40 43 29
  run 43 46 48
  run 46 49 47
  run 49 52 49
  run 52 55 76
  run 55 58 77
  run 58 61 84
  run 61 64 88
  run 64 67 95
  run 67 70 94
  run 70 73 99
  run 73 76 92

borehole BH2 85 146
  formation 0 6 Glacial till
  formation 6 18 Weathered mudstone
  formation 18 33 Sandstone
  formation 33 39 Dolerite
  formation 39 57 Sandstone
  formation 57 72 Shale
  formation 72 96 Limestone
  run 6 9 19
  run 9 12 22
  run 12 15 17
  run 15 18 37
  run 18 21 79
  run 21 24 85
  run 24 27 75
  run 27 30 76
  run 30 33 81
  run 33 36 62
  run 36 39 72
  run 39 42 77
  run 42 45 74
  run 45 48 72
  run 48 51 76
  run 51 54 90
  run 54 57 78
  run 57 60 39
  run 60 63 42
  run 63 66 31
  run 66 69 43
  run 69 72 54
  run 72 75 74
  run 75 78 87
  run 78 81 90
  run 81 84 86
  run 84 87 96
  run 87 90 94
  run 90 93 85
  run 93 96 100

borehole BH3 190 151
  formation 0 5 Glacial till
  formation 5 20 Weathered mudstone
  formation 20 68 Sandstone
  formation 68 83 Shale
  formation 83 101 Limestone
  run 5 8 22
  run 8 11 26
  run 11 14 31
  run 14 17 26
  run 17 20 26
  run 20 23 66
  run 23 26 80
  run 26 29 58
  run 29 32 43
  run 32 35 21
  run 35 38 12
  run 38 41 33
  run 41 44 63
  run 44 47 57
  run 47 50 70
  run 50 53 83
  run 53 56 92
  run 56 59 87
  run 59 62 70
  run 62 65 66
  run 65 68 87
  run 68 71 32
  run 71 74 31
  run 74 77 48
  run 77 80 51
  run 80 83 46
  run 83 86 90
  run 86 89 93
  run 89 92 100
  run 92 95 97
  run 95 98 98
  run 98 101 100

borehole BH4 280 143
  formation 0 7 Glacial till
  formation 7 28 Weathered mudstone
  formation 28 70 Sandstone
  formation 70 85 Shale
  run 7 10 6
  run 10 13 27
  run 13 16 27
  run 16 19 25
  run 19 22 9
  run 22 25 20
  run 25 28 31
  run 28 31 62
  run 31 34 74
  run 34 37 84
  run 37 40 68
  run 40 43 89
  run 43 46 82
  run 46 49 78
  run 49 52 82
  run 52 55 85
  run 55 58 82
  run 58 61 90
  run 61 64 78
  run 64 67 81
  run 67 70 92
  run 70 73 37
  run 73 76 33
  run 76 79 48
  run 79 82 53
  run 82 85 42

borehole BH5 410 128
  formation 0 4 Glacial till
  formation 4 19 Sandstone
  formation 19 37 Shale
  formation 37 76 Limestone
  run 4 7 65
  run 7 10 76
  run 10 13 78
  run 13 16 79
  run 16 19 93
  run 19 22 30
  run 22 25 47
  run 25 28 31
  run 28 31 36
  run 31 34 48
  run 34 37 53
  run 37 40 94
  run 40 43 91
  run 43 46 91
  run 46 49 91
  run 49 52 95
  run 52 55 91
  run 55 58 95
  run 58 61 97
  run 61 64 94
  run 64 67 100
  run 67 70 100
  run 70 73 100
  run 73 76 100
