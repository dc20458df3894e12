# rqd-section

Draws a section between boreholes as a PPM image, with depth running down. The ground is colored by
rock mass class, contacts and faults are drawn as lines, and ground with no valid source is hatched.
RQD is interpolated only within one formation, and never across a fault.

Build it with `stet release -o out/rqd-section`, and then draw the example:

    out/rqd-section examples/kestrel-ridge.txt section.ppm
    out/rqd-section examples/kestrel-ridge.txt poster.ppm --width 3200 --height 2000

The picture is 1600 by 1000 unless you ask for another size, from 800 by 500 to 8000 by 8000. The
command exits with 1 for a mistake in the site file, 2 for a wrong option or a file that can't be
read, and 3 if the picture couldn't be saved.

## The site file

    title North portal
    fault F1 35 103 50 60         # name, then two points on it as chainage and elevation

    borehole BH1 0 100            # name, chainage along the section, elevation of its collar
      formation 0 3 Glacial till  # from and to, as depths below the collar, then the name
      formation 3 12 Sandstone
      run 3 7.5 48                # from and to, then RQD as a whole percentage
      run 7.5 12 82

    borehole BH2 80 104
      formation 0 5 Glacial till
      formation 5 17 Sandstone
      run 5 11 21
      run 11 17 93

Lengths are in metres, to at most three decimals. Boreholes are vertical, and there have to be at
least two. If you have no elevations, give every collar 0, and a fault's depths as negative
elevations. Where a borehole met a fault, make that one of the fault's two points.

| Class | Very poor | Poor | Fair | Good | Excellent |
|-|-|-|-|-|-|
| RQD | 0 to 24 | 25 to 49 | 50 to 74 | 75 to 89 | 90 to 100 |

## How a point gets its color

Within each fault block, the contacts of neighboring boreholes are joined by straight lines, which
gives the point its formation. The bedding is then followed from the point to the borehole on each
side. There the value is interpolated between the nearest valid runs above and below, and the two
holes are weighted by nearness.

A run is valid if all of it is in the point's formation and on the point's side of every fault. So
a run that crosses a contact or a fault colors no ground, and the command warns of it. It still
shows in its borehole's column. NOTES.md has the finer rules, and some open questions.

## What's proved, and what's only tested

Proved, for every site and point:
- Each RQD from 0 to 100 is in exactly one band and gets that band's class. A higher RQD never gets
  a poorer class.
- A point's RQD is a weighted mean of logged runs that are all valid for it.
- That RQD lies between the smallest and the largest of those runs.
- A point that has a formation goes without an RQD only if neither neighboring borehole has a valid
  run for it.
- Ground is given a class if it has an RQD, and is marked for hatching if it hasn't.

Only tested:
- Which formation a point is in, and which ground is left with none. The proofs take that as given.
- The formula for which side of a fault a point is on, which the proofs share with the code. A test
  with its own geometry changes every run that a point may not use, and checks that the point stays
  the same.
- Which of the valid runs are chosen, their weights, and that the section agrees with each log at
  its borehole.
- Reading the site file, and turning the results into pixels, lines and lettering.

Overflow and indexes are checked at run time, where the compiler hasn't ruled them out.
