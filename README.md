# rqd-section

rqd-section draws the ground between boreholes, for an engineering geologist's tunnel design report.
You give it each hole's formations, the rock quality designation (RQD) of each core run, and the
faults. It saves a section as a PPM picture, with depth running down. The ground is colored by rock
mass class, contacts and faults are drawn as lines, and ground with no valid source is hatched. RQD
is interpolated only within one formation, and never across a fault. It can also draw a tunnel, and
print a schedule of how many metres of it lie in each class, and where.

Before you design from its answers, read the last two sections:
[Limits that could mislead a design](#limits-that-could-mislead-a-design) and
[What's proved, and what's only tested](#whats-proved-and-whats-only-tested).

## A first run

From the top of this project, build the program, and run it on a small site:

    stet release -o out/rqd-section
    out/rqd-section examples/north-portal.txt section.ppm --schedule

That saves section.ppm, which shows two boreholes, a fault between them and a tunnel as a blue
outline. It then prints the tunnel's schedule, with tabs between the columns:

    From  To  Length  Class      Lowest RQD  Formations  Faults
    5     37  32      Poor       48          Sandstone   -
    37    39  2       Very poor  21          Sandstone   F1
    39    75  36      Very poor  21          Sandstone   -

    Class      Length
    Very poor  38
    Poor       32
    Fair       0
    Good       0
    Excellent  0
    Unknown    0
    Open air   0

The picture is 1600 by 1000 unless you ask for another size, from 800 by 500 to 8000 by 8000. This
draws a larger site, which has five holes and no tunnel, as a poster:

    out/rqd-section examples/kestrel-ridge.txt poster.ppm --width 3200 --height 2000

The command exits with 1 for a mistake in the site file, 2 for a wrong option or a file that can't
be read, and 3 if the picture couldn't be saved or the schedule couldn't be printed.

## The site file

This is examples/north-portal.txt:

    title North portal
    fault F1 35 103 50 60         # name, then two points on it as chainage and elevation
    tunnel 3 5 92 40 93 75 93     # height, then points on the floor as chainage and elevation

    borehole BH1 0 100            # name, chainage along the section, elevation of its collar
      formation 0 3 Glacial till  # from and to, as depths below the collar, then the name
      formation 3 12 Sandstone
      run 3 7.5 48                # from and to, then RQD as a whole percentage
      run 7.5 12 82

    borehole BH2 80 104
      formation 0 5 Glacial till
      formation 5 17 Sandstone
      run 5 11 21
      run 11 17 93

A chainage is a distance along the section, and a collar is the top of a borehole. A run is a length
of core, and its RQD is the percentage of it that came out in sound pieces of 10 cm or more.

Lengths are in metres, to at most three decimals. Boreholes are vertical, and there have to be at
least two. If you have no elevations, give every collar 0, and a fault's depths as negative
elevations. Where a borehole met a fault, make that one of the fault's two points. Put a space after
a comment's #, and don't begin a word of a name with one. Before or after a #, any kind of space,
such as a no-break one, does what a plain one does.

Case makes no difference to a formation's name, and i, ı, I and İ are one letter, so `Kiltaşı` and
`KİLTAŞI` are one rock. Other accents make a different name.

| Class | Very poor | Poor | Fair | Good | Excellent |
|-|-|-|-|-|-|
| RQD | 0 to 24 | 25 to 49 | 50 to 74 | 75 to 89 | 90 to 100 |

So 25, 50, 75 and 90 are each in the better class.

## How a point gets its color

The faults cut the section into blocks. Within each block, the contacts between formations in
neighboring boreholes are joined by straight lines, which gives the point its formation. The bedding
is then followed from the point to the borehole on each side. There the value is interpolated
between the nearest valid runs above and below, and the two holes are weighted by nearness.

Beds are joined by name, as many as can be. A bed that only one hole met, inside a formation that
both did, is a lens. It pinches out at the other hole, where the bedding through its middle arrives.
If that is inside one of the other hole's lenses, the two would run into each other. Then the lens
whose middle is higher in the bedding passes over the other, or on a tie the one from the lower
chainage. A lens that would have ended inside the other pinches out at its top or its bottom
instead, so the two are never joined. Different beds that lie between the same two formations, and
not inside one, aren't lenses. Each of those reaches halfway.

A gap in a log is unknown ground. If it's inside one formation, it leaves the bedding as it would be
with the gap filled in, and its hatching follows that bedding toward the next hole.

Where two neighboring holes both begin in one fault block, and all that they logged in it is one
formation, there's no contact to follow. The bedding there follows the surface, so a point draws on
each hole at its own depth below the surface. This is called the guess for one rock. A gap in a log
isn't another formation, and is still unknown ground. The guess isn't made for any other block,
including one that a hole enters only below a fault.

A run is valid if all of it is in the point's formation and on the point's side of every fault. So
a run that crosses a contact or a fault colors no ground, and the command warns of it. It still
shows in its borehole's column.

## Faults

A fault that reaches the bottom of the section is named under the end of its line. Any other is
named along its line, and such names are stacked in the order of their lines, whatever the file's
order.

The section's ground lies between the outer holes, from the surface down to the level of the lowest
hole's end, hatched or not. A fault misses the section if all of that ground is strictly on one side
of it, which may mean that it was mistyped. The command warns of each one on standard error, in the
file's order and after any warnings about runs. It still saves the picture, and exits with 0.

    rqd-section: warning: fault F1 misses the section, so it isn't drawn

## The tunnel and its schedule

A site file may have one tunnel, on a line anywhere in it. The floor runs straight between two or
more points, whose chainages have to rise and may span at most 100 km. The height is more than 0,
and at most 30 m. The tunnel is drawn as a blue outline, behind the boreholes' columns. Any part
past the outer holes, above the highest collar or below the lowest hole's end is left out of the
picture, with this warning after all the others:

    rqd-section: warning: the tunnel runs off the section, so not all of it is drawn

With `--schedule`, the command prints the schedule on standard output once the picture is saved. A
site with no tunnel is then a mistake. The columns have tabs between them, and an empty cell is `-`.

The schedule reads the ground, and not the boreholes' columns, and the picture's size makes no
difference to it. The tunnel is cut into slices at every whole metre of chainage, and at each of the
floor's points. A slice is judged on the vertical at its middle: at the floor, at every centimetre
up from there, and at the crown. That chainage, and then the floor's elevation, are rounded down to
the millimetre.

- A slice whose middle is past the outer holes is `Unknown`, with no RQD or formations.
- Otherwise, if all its points are above the surface, it's `Open air`.
- Otherwise the points that count are those that aren't above the surface or exactly on a fault. If
  there are none, or any is hatched, it's `Unknown`.
- Otherwise it has the poorest class among them.

A slice's formations are those of its points, hatched or not. Its faults are those that touch any
part of it, even a corner, though open air has none. Neighboring slices with the same class,
formations and faults make one stretch. Its lowest RQD is the least at any of its points, even if
it's `Unknown`. Names are spelled and ordered as the file first gives them.

A tunnel that is 10 km long and 10 m high takes a few seconds. The largest takes about a minute on
four cores.

### Folding short stretches

    out/rqd-section examples/north-portal.txt section.ppm --schedule --shortest 10

`--shortest` takes a whole number of metres, from 1 to 1000, and needs `--schedule`. A stretch is
short if its length is less than that. Until there's none left to fold:

1. The shortest of the short stretches that can be folded is taken.
2. It's folded into the longer of the neighbors that count. A tie, here or above, goes to the lower
   chainage.
3. The neighbor grows, and keeps its class. It has the lower of their lowest RQDs, and the
   formations and faults of both.
4. If it's now next to a stretch with the same class, formations and faults, they become one.

A neighbor counts only if both of these are true:
- Its class is no better than the short stretch's. `Unknown` is poorer than every class.
- At least half of the row that the two would make had the neighbor's class before any folding.
  Exactly half is enough, and ground that was marked down earlier doesn't count toward it.

Open air is never folded, and isn't a neighbor. A short stretch stays as it is while no neighbor
counts, and may be folded later, once one does. The totals are those of the printed rows, and the
picture and the warnings don't change. The example's rows become:

    From  To  Length  Class      Lowest RQD  Formations  Faults
    5     37  32      Poor       48          Sandstone   -
    37    75  38      Very poor  21          Sandstone   F1

Folding never prints poor or unknown ground as better rock, and never marks down more than half of a
row.

NOTES.md has the finer rules.

## Limits that could mislead a design

Each of these can give a wrong impression of the ground. Unless it says so, there's no warning.

### In the site file
- **A name that is spelled two ways is two formations.** `Mélange` and `MELANGE` are two, though the
  picture letters them alike, and no RQD is interpolated from one to the other.
- **A sliver of a bed beside a fault is joined like any other bed.** If a fault is given a
  millimetre below a logged contact, that millimetre can tilt the contact across the whole block,
  and turn Very poor rock into Excellent.

### In the ground between the holes
- **Beds that repeat may be joined wrongly.** Giving them different names, such as `Upper shale` and
  `Lower shale`, settles it.
- **Where two lenses would run into each other, the logs can't settle which passes over.** The
  program's choice may be wrong.
- **A lone hole's beds run level.** Where only one of two neighboring holes enters a fault block,
  there's nothing to give a slope. So a fault on a hillside can turn soil into rock.
- **That one rock follows the surface is a guess.** It suits rock that has weathered from the top
  down, and may not suit level layers that a hillside cuts through.
- **Topsoil in one hole turns off the guess for one rock,** as any second formation in the block
  does. The bedding may then run level under a hillside, and shallow ground get a better class.
- **A run has its own RQD only at its middle.** Above and below that, it's blended with the next
  run. So a tunnel through a Very poor run can get a better class, even at the borehole.

### In the schedule
- **A run that colors no ground doesn't count,** even if the tunnel passes through it. That goes for
  one that crosses a contact or a fault. The command warns of the run, but the schedule shows
  nothing.
- **Anything that lies between the points that are judged can be missed,** such as a seam under a
  centimetre thick, or a wedge of ground between two slices' middles.
- **A fault zone under a metre wide can be missed,** even with a borehole in it. The faults are
  listed, but the class of the ground between them may not be.
- **An upright fault at a half metre gives Unknown** for that metre, since all of the slice's points
  are on the fault.
- **A floor exactly at the holes' ends gives Unknown,** though the picture has the tunnel in colored
  ground. A floor that is a millimetre higher gets its class.
- **Folding can move Very poor ground into the Unknown total,** since Unknown counts as poorer. Take
  the totals from a schedule without `--shortest` if you need all of each class.
- **Short rows may stay after folding, and more of them stay at large values.** Two Good lengths of
  449 m with 2 m of Very poor between them are still three rows at `--shortest 500`.

### In the picture
- **Names are drawn on top of everything else,** so on a crowded section a name can hide a run, or
  part of the tunnel's outline. A larger `--width` makes room.
- **A stack of faults' names stops at the top of the frame,** and any names that don't fit are
  printed over each other there. At the default size, about 18 fit over a line that is halfway down,
  and 3 over one at the very top. A taller picture can make room.
- **Two faults that cross at their names have no order** in the stack.
- **The picture replaces any file that is named for it, except the site file.** In a folder of two
  sites, `rqd-section *.txt` replaces the second with a picture of the first.

## What's proved, and what's only tested

The *bedding* is the line that is followed from a point to the borehole on each side. Except in one
rock, **its slope is only tested.** If it's wrong, a point draws on the wrong depths, and poor rock
can get a better class though every rule below holds.

These rules are proved, for every site and every point:
- **Classes.** Each RQD from 0 to 100 is in exactly one band and gets that band's class. A higher
  RQD never gets a poorer class. Ground is given a class if it has an RQD, and is marked for
  hatching if it hasn't.
- **Sources.** A point's RQD is a weighted mean, rounded down, of logged runs that are all valid for
  it. It lies between the smallest and the largest of them. A point that has a formation goes
  without an RQD only if neither neighboring borehole has a valid run for it.
- **Faults.** The straight path from a point to any millimetre inside a run that is valid for it
  touches no fault. A run within the point's formation is valid if no fault is on the path to either
  of its ends.
- **Weights.** In each hole, the runs are the valid ones whose middles are nearest above and below
  the depth at which the point's bedding reaches that hole. They're weighted linearly by depth, and
  the two holes linearly by distance.
- **Extent.** A point is left blank just if it's above the surface or past the outer holes. Ground
  below the line from the end of one hole to the end of the next is unknown.
- **Formations.** A point's formation was logged by a neighboring hole, on the point's side of every
  fault. It's the one that the bedding leads to in the nearer hole. The farther hole is used if the
  bedding misses the nearer one's log in that block, or the bed pinches out there. Ground above the
  ends of the holes lacks a formation only on a fault, or if the bedding leads to a gap or to
  neither log.
- **One rock.** Where both holes' collars are on the point's side of every fault, and they logged
  just one formation on that side, the point draws on each at its own depth below the surface,
  rounded down to the millimetre. If both logged that rock from collar to end, all on the point's
  side of every fault, and either has a valid run, every such point between the surface and the line
  between their ends has an RQD.
- **At a borehole.** The section has the logged formation at every depth that isn't exactly on a
  fault. At the middle of a run that is valid there, it has that run's RQD.
- **Missed faults.** A fault is judged to miss just if every point of the section's ground is
  strictly on one side of it. Printing the warnings is only tested.
- **Slices.** The tunnel is cut at every whole metre and at each of the floor's points, and nowhere
  else. Each slice is judged at just the points that are given above.
- **Stretches.** They cover the tunnel from end to end, with no gap or overlap, and the seven totals
  add up to its length.
- **A stretch's class.** Before any folding, a stretch has the poorest class among the points that
  count in it. It has no class if none counts, or if one that does is hatched. Each point has the
  class or the hatching that the picture is given for it. That says nothing of the ground between
  the points, or of a run that colors no ground.
- **Folding.** The rows still cover the tunnel, with no gap or overlap, and the totals still add up.
  Each stretch is wholly in one row, which lists all its formations and faults, and is open air just
  if the stretch is. No row has a better class than a point that counts in it, or any class if one
  of those is hatched or a stretch in it is `Unknown`. At least half of each row had that row's
  class before any folding, or was `Unknown` if the row is.
- **Order.** The reader gives boreholes in order of chainage, and intervals and runs in order of
  depth with no overlaps. The types require that of any other code too, and check it at run time.
- **Saving.** No picture is saved unless the reader accepted the site file. No schedule is printed
  unless the picture was saved.

The proofs don't cover reading the site file's text, writing the schedule's text, or drawing the
pixels. Nor do they rule out a crash: outside the reader, an overflow or a bad index may be caught
only at run time, and stop the command.

The rest is only tested:
- **Ties.** Tests check which beds are tied to which, that ties never cross, and where a bed pinches
  out. That sets the bedding, and so where contacts run between the holes and which ground the
  bedding leaves unknown. Where the holes have the same beds, made-up sites are compared with
  straight lines. The matching of short logs is compared with every other way to match them. Level
  beds have to stay level when one hole meets a lens.
- **Lenses.** Those with different names mustn't be joined. In 2,000 made-up pairs of holes, each
  lens has to run as it does when it's the only one, or else pinch out at the edge of one that is in
  its way.
- **Gaps.** One inside a formation mustn't move the bedding. 1,000 made-up sites, most of them
  faulted, are compared with and without such gaps.
- **The guess for one rock.** Tests check that it's also made from a collar that is exactly on a
  fault, and that it isn't made for any other block.
- **Warnings.** Tests check that each fault that misses gets its warning, in order, and isn't drawn,
  and that one with ground on both sides is drawn.
- **Reading.** Tests check that the site has what its file says, and which files are refused.
- **The picture.** 27 made-up sites are drawn, at sizes from 800 by 500 to 8000 by 500 and
  800 by 8000. In each, 60,000 pixels are compared with their points' classes or hatching. The
  faults, the surface, the columns, the scales and the legend's classes are read back too. Contacts
  are followed all the way in the 8 layered sites, and are checked along 40 lines across every
  picture. In those and in 12 crowded sites, each run has to show in its column, unless a poorer one
  is on top. What is under a name isn't checked, and the shapes of the letters are taken as given.
- **Faults' names.** In 200 made-up sites with up to eight close faults, stacked names have to be
  clear of each other, and in the order of their lines.
- **The schedule.** The schedules of 1,000 small made-up sites are compared with those of a slow,
  plain model. That checks a stretch's lowest RQD, formations and faults, which slices are joined,
  and the schedule's text.
- **Folding.** 10,000 made-up schedules are folded by a slow, plain model too. That checks which
  stretches are folded and into which neighbor, a folded row's exact class and lowest RQD, and that
  it lists no other names and has them in order.
- **The tunnel.** Tests check its outline, its legend and its warning. In 12 made-up sites the
  outline is followed all the way, and every other pixel above the legend's lines has to be as it is
  without the tunnel.
- **Files.** Tests check that a crash or a failing disk leaves the old picture or the whole new one,
  and that the site file is never overwritten.
