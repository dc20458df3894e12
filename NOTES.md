# Notes

## Open questions about the spec
None.

## Rules that must always hold
1. Every RQD from 0 to 100 is in exactly one class, and a higher RQD never gets a poorer class.
2. A point's RQD comes only from runs in its own formation.
3. A point's RQD never comes from a run across a fault.
4. An interpolated RQD is never below the smallest or above the largest value it was drawn from.
5. Ground with no valid source is hatched, and never given a class.
6. At a borehole, the section has the logged formation, and at the middle of a valid run its RQD.
7. A log that contradicts itself is refused, and no picture is saved.
8. Between two holes that each logged only the same rock, from collar to end without a gap, with a
   valid run and no fault, no ground above the line between their ends is hatched.
9. Every fault in the file either touches the section's ground or is named in a warning, and never
   both.
10. The schedule's stretches cover the tunnel from end to end, with no gap or overlap, and its
    totals add up to the tunnel's length. That goes for folded rows too.
11. No stretch has a better class than any point that counts in it, or any class at all if one of
    those is hatched. That goes for folded rows too.
12. The schedule and the picture agree about the ground at every point, so rules 2 and 3 hold for
    the schedule too.
13. Folding loses no formation or fault: each is still listed in the row that covers its place.
14. Inside one formation, gaps and differently named beds are never joined from hole to hole. A
    gap there leaves the bedding as it would be with the gap filled in.
15. At least half of every folded row had that row's class before folding, and none of it was
    poorer.

## Other rules
- The ground surface runs straight from collar to collar. Nothing is drawn past the outer holes.
- A fault is straight and endless, so that every point has a side.
- A point draws only on the borehole on each side of it. A fault block that neither enters is unknown.
- A run has no limit of reach. It can color all of its formation, on its side of the faults, as far
  as the next borehole, even at depths that weren't cored.
- Ground below the line from the end of one hole to the end of the next is unknown, and so is ground
  whose bedding reaches neither hole's log within its block.
- Beds are matched by name, in order, as many as can be and then with their contacts as flat as can
  be. So level beds that alternate are drawn dipping, if that pairs more of them. A formation counts
  as one bed until another bed is matched, however many lenses or gaps break it up.
- A bed that only one hole met pinches out at the other. Below a shorter hole it carries on,
  parallel to the nearest contact.
- A lens needs its host above and below it in one block. A bed that a fault or the end of its hole
  cuts off isn't one, and has an ordinary contact with the host.
- Where only one of the two holes enters a block, its beds run level.
- A hole whose collar is exactly on a fault begins in the block below it.
- The bedding of one rock follows the surface even if one of the two holes has nothing but a gap in
  that block.
- Where two holes disagree and no contact can be tied, each one's formation reaches halfway.
- A gap in a formation log is unknown ground, and a run in it is left out with a warning. A gap is
  inside a formation if that one is logged just above it and just below it, even across a fault.
- An interpolated RQD is rounded down, so rounding never improves its class.
- A point that is exactly on a fault has no side, so it's unknown, even at a borehole. The fault's
  line covers it.
- A run that only touches a fault with one end is valid on its own side.
- Formation names that differ only in case, or in the kind or number of spaces between their words,
  are one formation. Two intervals of one formation that touch are one interval.
- A space is anything that Unicode calls white space, which a zero-width one isn't. Away from a #
  and outside a formation's name, only ASCII spaces divide words, since another may be in a number.
- Lines may come in any order, except that formations and runs belong to the borehole above them. A
  word that begins with # starts a comment. A borehole's or a fault's name is one word.
- After a title or a formation's name, a comment's # needs a space after it. `Seam #2` is refused,
  since it could be either. `Seam 2` and `Seam#2` are names.
- These are refused: formations or runs that overlap, two boreholes with one name or one chainage,
  two faults with one name, a borehole with no formations, a chainage beyond 1,000 km, and an
  elevation or a depth beyond 100 km.
- The section is stretched to fill the picture, and the legend gives the exaggeration.
- A bed that is thinner than a pixel still has its contacts drawn, though they merge into one line.
  That line may break up where the bed has thinned to less than a millimetre.
- A formation that is very thin everywhere, or has no room for its name, may go unnamed.
- The edge of unknown ground isn't a contact, and has no line.
- In a borehole's column every run gets at least one pixel, and the poorer run wins a shared pixel.
  That goes for two holes as well, if they're so close that their columns overlap.
- A fault that touches the ground at just one point, such as a collar, has no line, no name and no
  warning.
- A fault's line passes behind the two sides of a column, so that the run that it crosses shows.
- Lettering is in Latin capitals without accents. A character that it lacks is drawn as a box.
- The picture is replaced whole or not at all, and never overwrites the site file.
- A tunnel line between a borehole and its log doesn't end that log. A second tunnel is refused.
- The tunnel's outline is its floor, its crown and its two ends. It's drawn through open air too, in
  front of contacts and the surface, and behind faults and names. Where it's cut off it's left open.
- A tunnel that just reaches an outer hole, the highest collar or the lowest end gets no warning.
- A point of the tunnel that is exactly on the surface is ground. One that is below the lowest
  hole's end counts as hatched, though the picture stops there.
- Faults are matched with a slice's exact shape, which isn't rounded. A fault is endless, so it's
  listed where it touches a slice above the surface or past the outer holes, even if it misses the
  section. Only open air lists none.
- In the schedule, the words of a formation's name have one plain space between them.
- If the schedule can't be printed, the command exits with 3, and the picture stays saved.
- In folding, Unknown is poorer than every class, even past the outer holes or exactly on a fault.
