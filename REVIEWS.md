# Reviews

Bugs 1 to 5 have been fixed, and the question about `--shortest` is settled. Each review describes
the program as it was at the commit that it names.

## 2027-01-07, at 80dc46f

Two bugs were found. All of this was tried on the built program:
- 1,000 made-up sites, folded and compared with a separate model of README.md's steps. All agree.
- 800 sites built from known plane beds, and their mirror images. The formations are right wherever
  the beds are level, and each mirror image has the same schedule backwards. Some dipping sites are
  wrong. In the 16 of those that have two holes, the holes share no contact to show the dip.
- 2,000 sites at the smallest and largest lengths. None panics.
- Odd values of `--shortest`, odd text and encodings, links to the site file, pipes and log gaps.
- Size. A 100 km by 30 m tunnel with 25 faults takes 65 s, a picture of 8000 by 8000 takes 31 s, and
  four holes of 3,000 beds take 17 s.

### Bug 1. Gaps in two logs are joined like a contact, and Very poor rock is shown as Fair

Both holes have the same runs and one level contact. Each log has a gap of 10 cm, as for lost core.

    borehole A 0 100
    formation 0 2 Till
    formation 2 5 Granite
    formation 5.1 60 Granite
    run 2 5 20
    run 5.1 20 20
    run 20 24 20
    run 24 28 95
    run 28 50 95
    run 50.1 60 95
    borehole B 100 100
    formation 0 2 Till
    formation 2 50 Granite
    formation 50.1 60 Granite
    run 2 5 20
    run 5.1 20 20
    run 20 24 20
    run 24 28 95
    run 28 50 95
    run 50.1 60 95
    tunnel 4 0 82 100 82

Run it with `--schedule`.

**The right answer** is one row: 100 m of Very poor, RQD 20. The tunnel is 14 to 18 m down, both
holes logged RQD 20 down to 24 m, and neither gap is near it. README.md says that contacts are
joined, and NOTES.md that the edge of unknown ground isn't a contact. The program gives that one row
if B's gap is closed, or if the Till is renamed Granite.

**The program** exits with 0, warns of nothing, and prints:

    0   7    7   Very poor  20
    7   20   13  Poor       25
    20  29   9   Unknown    35
    29  40   11  Poor       42
    40  48   8   Fair       50
    48  56   8   Poor       26
    56  100  44  Very poor  20

The picture has a hatched line from 5 m down in A to 50 m down in B, and the classes dip with it.
Ground 22 m down at chainage 75 is drawn Good.

### Bug 2. With `--shortest`, one metre can mark down a kilometre

In both sites every hole has its collar at 100, `formation 0 40 Granite` and one run from 0 to 40.

**a.** Holes at chainages 0, 80, 160 and so on to 960 have RQD 87, 94, 87 and so on, in turn. One
more, at -40, has 87. The tunnel begins a metre before that hole: `tunnel 8 -41 70 960 70`.
Unfolded, it has 448 m of Good, 552 m of Excellent and 1 m of Unknown. With
`--schedule --shortest 100` **the program** prints one row:

    -41  960  1001  Unknown  87  Granite  -

**b.** Holes at 0, 450 and 900 have RQD 80, 10 and 80. The other lines are
`fault F1 449 100 449 60`, `fault F2 451 100 451 60` and `tunnel 8 0 70 900 70`. Unfolded, it has
2 m of Very poor between two lengths of 449 m of Good. With `--schedule --shortest 500`
**the program** prints one row:

    0  900  900  Very poor  10  Granite  F1; F2

**The right answer** keeps nearly all of that rock Good or better. The ticket's steps give one
Excellent row for a, and one Good row for b. If rule 11 is to stand, README.md says that "2 m of
Very poor rock between two Good stretches keeps its row". NOTES.md turns down giving the whole row
the poorer class just because "one metre could mark down a kilometre". Site a gives 1000 m of Good
if its tunnel begins at -40.

### For the owner to decide

These are as README.md or NOTES.md says, but could hurt a user.
- **`--shortest` seldom follows its ticket on a varied site.** That's NOTES.md's open question.
  At `--shortest 10`, the ticket's steps were set aside for the whole tunnel in 166 of 187 made-up
  sites. Its answer also settles what bug 2 should print.
- **Folding can take Very poor rock out of the totals.** Add `tunnel 8 -10 125 30 110 200 95 420 90`
  to the example site. It has 17 m of Very poor and 64 m of Unknown. With `--shortest 50` it has no
  Very poor, and 176 m of Unknown.
- **The schedule ignores a run that crosses a contact.** Two holes each have RQD 5 from 18.5 to
  21.5 m, across a contact at 20 m, and 95 elsewhere. A tunnel through both runs is all Excellent,
  with a lowest RQD of 95. The warnings name the runs, but the table shows nothing.
- **A fault zone under a metre wide can be missed, even with a hole in it.** Upright faults at 49.6
  and 50.4 have a hole of RQD 5 between them, and holes of 95 outside. Every row is Excellent, and
  there's no warning.
- **An upright fault at a half metre makes a metre Unknown.** One at 450.5, in Good rock, does that.
  With `--shortest 500`, all 900 m of the tunnel are then Unknown, as in bug 2.
- **A skin of topsoil turns off the rule for one rock on a hillside.** Two 30 m holes in granite are
  200 m apart, with collars at 100 and 150, and RQD rising from about 40 to about 95. Halfway, a
  tunnel 2 to 4 m down is Poor (37). If the upper hole logs 0.3 m of Topsoil, it's Fair (66).

## 2027-01-07, second review, at 723b013

Three more bugs were found, numbered on from those above. The code is as it was then, so bugs 1 and
2 are still open. All of this was tried on the built program:
- 600 sites of known level beds, thrown by one to three faults, with 10 million colored pixels
  compared with the true ground. Two sites differ, both where the guess for one rock passes over a
  contact that neither hole met in that block. No classed row lists a formation that isn't there.
- Lenses in both holes, a fault beside a logged contact, and a tunnel on the line of the holes' ends.
- Names and comments with unusual characters, other ways to write a number, and crowded names.
- The example site cut short at 442 places, a site file twice over, swapped arguments, a full disk,
  and 40 kills around the time of saving. None panics, or leaves a broken picture or a stray file.
- Size, each with a schedule: 1,000 holes take 8 s, 300 faults 19 s, and 30,000 runs in a hole 1 s.

### Bug 3. Two lenses with different names are joined, and Very poor rock is shown as Fair

Both holes have the same runs and no gaps. Each met one thin bed that the other didn't.

    borehole A 0 100
    formation 0 5 Sandstone
    formation 5 6 Upper shale
    formation 6 60 Sandstone
    run 0 5 20
    run 5 6 20
    run 6 20 20
    run 20 24 20
    run 24 28 95
    run 28 50 95
    run 50 51 95
    run 51 60 95
    borehole B 100 100
    formation 0 50 Sandstone
    formation 50 51 Lower shale
    formation 51 60 Sandstone
    run 0 5 20
    run 5 6 20
    run 6 20 20
    run 20 24 20
    run 24 28 95
    run 28 50 95
    run 50 51 95
    run 51 60 95
    tunnel 4 0 82 100 82

Run it with `--schedule`.

**The right answer** is one row: 100 m of Very poor Sandstone, RQD 20. Both holes logged RQD 20 down
to 24 m, and the tunnel is 14 to 18 m down. NOTES.md says that a bed that only one hole met pinches
out at the other. The owner accepted that beds which repeat may be joined wrongly, but README.md
says that "different names, such as `Upper shale` and `Lower shale`" settle it. The program gives
that one row if either shale is renamed Sandstone.

**The program** exits with 0, warns of nothing, and prints:

    0   7    7   Very poor  20  Sandstone
    7   18   11  Poor       25  Sandstone
    18  29   11  Very poor  20  Sandstone; Upper shale
    29  40   11  Poor       42  Sandstone
    40  78   38  Fair       50  Sandstone
    78  81   3   Poor       31  Sandstone
    81  100  19  Very poor  20  Sandstone

The picture has one seam from 5 m down in A to 50 m down in B, which changes its name halfway. The
classes dip with it, and between chainages 40 and 50 the ground is Fair right up to the surface.
Naming the beds Coal and Dolerite gives the same rows. The 38 m of Fair is also there if A has a gap
from 5 to 5.1 m in place of its shale, so one gap is enough for a case like bug 1.

### Bug 4. A comment after a no-break space becomes part of a formation's name

`~` stands for U+00A0 here, as in text that was pasted from a report.

    borehole A 0 100
    formation 0 30 Granite
    run 0 30 10
    borehole B 100 100
    formation 0 30 Granite~# fresh
    run 0 30 95
    tunnel 4 0 80 100 80

**The right answer** is what a plain space gives: one Granite, with 18 m of Very poor, 29 of Poor, 29
of Fair, 18 of Good and 6 of Excellent. Refusing the line would be safe too. NOTES.md says that a
word that begins with # starts a comment, and that the kind of space in a name makes no difference.

**The program** exits with 0, warns of nothing, and makes two formations that meet halfway:

    0   50   50  Very poor  10  Granite
    50  100  50  Excellent  95  Granite # fresh

It does the same with `Kiltaşı` in A and `KİLTAŞI` in B, which is that Turkish word in capitals.
NOTES.md says that names which differ only in case are one formation.

### Bug 5. Two close faults have their names in the wrong order

    fault Upper 0 70 400 75
    fault Lower 0 68.5 400 73.5
    borehole A 0 100
    formation 0 60 G
    run 0 20 80
    run 40 60 30
    borehole B 400 100
    formation 0 60 G

**The right answer** lets a reader tell which line is which. **The program** draws two clear lines,
and stacks both names over the upper one, with LOWER above UPPER. So they read as swapped.

### For the owner to decide

These are as README.md or NOTES.md says, or neither rules them out, but they could hurt a user.
- **A fault can take the soil off a hillside.** Holes at 0 and 100 have collars at 150 and 100, and
  8 m of Till (RQD 0) over rock (95) to 90 m. `tunnel 4 0 144 100 94` is 2 to 6 m down, and is all
  Very poor. Add `fault F 50 100 50 60`, and 38 m of it is Excellent, since a lone hole's beds run
  level.
- **A millimetre at a fault can turn 42 m of Very poor into Excellent.** Holes at 0 and 100 have
  collars at 100, and Shale (15) over Granite (95) to 70 m. The contact is 50 m down in the first,
  and 20 m down in the second, whose next run begins at 21. With `fault F 100 80 60 20`,
  `tunnel 4 0 56 75 56` is all Very poor. With 79.999 for the 80, a millimetre of Granite is above
  the fault and is joined as a bed, with no warning. README.md says to put a fault's point where a
  hole met it, but a fault has only two points, and may meet more holes.
- **A name that is spelled two ways is two formations, with no warning.** `Mélange` and `MELANGE`
  give the two rows of bug 4, and the picture letters them alike. So does a zero-width space, or
  `Granite# fresh`.
- **A tunnel through a Very poor run can be Fair, even at the hole.** Both holes have RQD 10 from 17
  to 20 m, 100 from there to 20.5, and 95 elsewhere. A tunnel from 19.3 to 23.3 m down is all Fair,
  with a lowest RQD of 51, since a run has its own value only at its middle.
- **A floor exactly at the holes' ends makes the whole tunnel Unknown, with no warning.** The picture
  has it all in colored ground. A millimetre higher, it's all Good.
- **Another site file can be overwritten.** `rqd-section *.txt`, in a folder of two sites, replaces
  the second with a picture of the first, and exits with 0.
