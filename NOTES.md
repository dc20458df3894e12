# Notes

## Open questions about the spec
None.

## Rules that must always hold
1. Every RQD from 0 to 100 is in exactly one class, and a higher RQD never gets a poorer class.
2. A point's RQD comes only from runs in its own formation, and never from a run across a fault.
3. An interpolated RQD is never below the smallest or above the largest value it was drawn from.
4. Ground with no valid source is hatched, and never given a class.
5. At a borehole, the section has the logged formation, and at the middle of a valid run its RQD.
6. A log that contradicts itself is refused, and no picture is saved.
7. Between two holes that each logged only the same rock, from collar to end without a gap, with a
   valid run and no fault, no ground above the line between their ends is hatched.
8. Inside one formation, gaps and differently named beds are never joined from hole to hole, and a
   gap leaves the bedding as it would be with the gap filled in. A gap is inside a formation if that
   one is logged just above it and just below it, even across a fault.
9. Every fault in the file either touches the section's ground or is named in a warning, and never
   both.
10. The schedule and the picture agree about the ground at every point.
11. Folded or not, the schedule's rows cover the tunnel from end to end, with no gap or overlap, and
    its totals add up to the tunnel's length.
12. Folded or not, no row has a better class than any point that counts in it, or any class at all
    if one of those is hatched, or if some of the row was Unknown before folding.
13. At least half of every folded row had that row's class before folding.
14. Folding loses no formation or fault: each is still listed in the row that covers its place.

## Other rules

### The site file
- Lines may come in any order, except that formations and runs belong to the borehole above them,
  even if a tunnel's line is in between. A borehole's or a fault's name is one word.
- A space is anything that Unicode calls white space, which a zero-width one isn't. Away from a #
  and outside a formation's name, only ASCII spaces divide words, since another may be in a number.
- Formation names that differ only in the kind or number of spaces between their words are one
  formation, and the schedule prints one plain space there. A name that is nothing but spaces from
  outside ASCII is read as an empty name, and isn't refused.
- A word that begins with # starts a comment. After a title or a formation's name, that # needs a
  space after it. `Seam #2` is refused, since it could be either. `Seam 2` and `Seam#2` are names.
- Two intervals of one formation that touch are one interval.
- These are refused: formations or runs that overlap, two boreholes with one name or one chainage,
  two faults with one name, a second tunnel, a borehole with no formations, a chainage beyond
  1,000 km, and an elevation or a depth beyond 100 km.

### The ground
- The surface runs straight from collar to collar.
- A fault is straight and endless. A point that is exactly on one has no side, so it's unknown, even
  at a borehole, and the fault's line covers it. A run that only touches a fault with one end is
  valid on its own side, and a hole whose collar is on one begins in the block below it.
- Ground is unknown if neither neighboring hole enters its fault block, or if its bedding reaches
  neither hole's log within that block.
- A run has no limit of reach. It can color all of its formation, on its side of the faults, as far
  as the next borehole, even at depths that weren't cored.
- Beds are matched in order, and of the ways that match the most, the one with the flattest contacts
  wins. So level beds that alternate are drawn dipping, if that pairs more of them. A formation
  counts as one bed until another bed is matched, however many lenses or gaps break it up. Where the
  holes disagree and no contact can be tied, each one's formation reaches halfway.
- A bed that only one hole met pinches out at the other, or below a shorter hole carries on parallel
  to the nearest contact. It's a lens only if its host is above and below it in one block. One that
  a fault or the end of its hole cuts off has an ordinary contact with the host.
- A run in a gap in the log is left out with a warning. A hole that has nothing but a gap in a block
  doesn't turn off the guess for one rock.

### The picture
- The section is stretched to fill the picture, and the legend gives the exaggeration.
- A bed that is thinner than a pixel still has its contacts drawn, though they merge into one line.
  That line may break up where the bed has thinned to less than a millimetre. The edge of unknown
  ground isn't a contact, and has no line.
- A formation that is very thin everywhere, or has no room for its name, may go unnamed.
- Lettering is in Latin capitals without accents. A character that it lacks is drawn as a box.
- In a borehole's column every run gets at least one pixel, and the poorer run wins a shared pixel.
  That goes for two holes as well, if they're so close that their columns overlap. A fault's line
  passes behind the two sides of a column, so that the run that it crosses shows.
- A fault that touches the ground at just one point, such as a collar, has no line, no name and no
  warning.
- The tunnel's outline is its floor, its crown and its two ends. It's drawn through open air too, in
  front of contacts and the surface, and behind faults and names. Where it's cut off it's left open.

### The schedule
- A point of the tunnel that is exactly on the surface is ground. One that is below the lowest
  hole's end counts as hatched, though the picture stops there.
- Faults are matched with a slice's exact shape, which isn't rounded. A fault is listed where it
  touches a slice above the surface or past the outer holes, even if it misses the section.
- If the schedule can't be printed, the picture stays saved.
