#!/bin/sh
# Runs the built program, $PROGRAM, in an empty folder.
set -eu

printf 'borehole A 0 9\nformation 0 5 Tuff\nrun 0 5 80\nborehole B 9 9\nformation 0 5 Tuff\n' > site
"$PROGRAM" site out.ppm
[ "$(head -n 2 out.ppm | tr '\n' ' ')" = "P6 1600 1000 " ]
[ "$(wc -c < out.ppm)" -eq $((17 + 1600 * 1000 * 3)) ]

# A schedule that can't be printed is a failure, though the picture was saved.
{ cat site; echo 'tunnel 2 0 5 9 5'; } > tunneled
code=0
"$PROGRAM" tunneled saved.ppm --schedule > /dev/full 2> err || code=$?
[ "$code" -eq 3 ]
grep -q "the schedule couldn't be printed" err
[ -s saved.ppm ]

echo 'run 0 5 101' >> site
code=0
"$PROGRAM" site bad.ppm 2> err || code=$?
[ "$code" -eq 1 ]
grep -q 'site:6: an RQD is a whole number' err
[ ! -e bad.ppm ]
