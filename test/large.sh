#!/bin/sh
# Draws a long tunnel at poster size: 60 boreholes, 24,000 runs and 25 faults. Then it
# schedules 10 km of that tunnel, 10 m high.
set -eu

fail() {
  echo "$1" >&2
  exit 1
}

# Runs the program, which may warn only of runs that cross a fault. A development build also notes
# that it skips a slow `where`, which isn't the program's own output.
draw() {
  "$PROGRAM" "$@" 2> warnings || fail "$* exited with $?: $(tail -n 5 warnings)"
  if grep -v -e 'it crosses a fault' -e '^note: Testing a `where` in .* is slow' warnings >&2; then
    fail "$* gave the stray warnings above"
  fi
}

awk 'BEGIN {
  for (f = 0; f < 25; f++) print "fault F" f, 100 + f * 470, 900, 160 + f * 470 - (f % 3) * 110, 300
  for (h = 0; h < 60; h++) {
    print "borehole BH" h, h * 200, int(900 + 120 * sin(h / 7))
    for (b = 0; b < 20; b++) print "formation", b * 30, b * 30 + 30, "Unit", (b + int(h / 9)) % 7
    for (r = 0; r < 400; r++) print "run", r * 1.5, r * 1.5 + 1.5, int(50 + 50 * sin(r / 23 + h / 3))
  }
}' > site
draw site out.ppm --width 4000 --height 2000
size=$(wc -c < out.ppm)
[ "$size" -eq $((17 + 4000 * 2000 * 3)) ] || fail "the poster has $size bytes"

# The rows go from end to end without a gap, and the totals add up to the same length.
echo 'tunnel 10 500 600 5000.25 640 10500 590' >> site
draw site out.ppm --width 800 --height 500 --schedule > schedule
awk -F '\t' 'BEGIN { end = 500 }
  NF == 7 && NR > 1 { if ($1 != end) gaps++; end = $2 }
  NF == 2 { total += $2 }
  END { exit !(gaps == 0 && end == 10500 && total == 10000) }' schedule ||
  fail "the schedule has a gap, or doesn't add up to 10 km"

# A floor that crosses a contact at every metre for 100 km has 100,000 stretches to fold.
awk 'BEGIN {
  for (h = 0; h < 2; h++) {
    print "borehole BH" h, h * 100000, 100
    print "formation 0 10 Shale\nrun 0 10 30\nformation 10 20 Granite\nrun 10 20 80"
  }
  printf "tunnel 0.01"
  for (x = 0; x < 100000; x++) printf " %d 90 %d.5 %d", x, x, x % 2 ? 89 : 91
  print " 100000 90"
}' > zigzag
draw zigzag out.ppm --width 800 --height 500 --schedule --shortest 1000 > schedule
rows=$(sed -n '2,3p' schedule | tr '\t' '|')
[ "$rows" = '0|100000|100000|Poor|30|Shale; Granite|-' ] || fail "the folded rows begin: $rows"
