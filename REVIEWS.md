# Reviews

## 2027-01-07, at 80dc46f

Two bugs were found. All of this was tried on the built program:
- 1,000 made-up sites, folded and compared with a separate model of README.md's steps. All agree.
- 800 sites built from known plane beds, and their mirror images. The formations are right wherever
  the beds are level, and each mirror image has the same schedule backwards. Some dipping sites are
  wrong. In the 16 of those that have two holes, the holes share no contact to show the dip.
- 2,000 sites at the smallest and largest lengths. None panics.
- Odd values of `--shortest`, odd text and encodings, links to the site file, pipes and log gaps.
- Size. A 100 km by 30 m tunnel with 25 faults takes 65 s, a picture of 8000 by 8000 takes 31 s, and
  four holes of 3,000 beds take 17 s.

### Bug 1. Gaps in two logs are joined like a contact, and Very poor rock is shown as Fair

Both holes have the same runs and one level contact. Each log has a gap of 10 cm, as for lost core.

    borehole A 0 100
    formation 0 2 Till
    formation 2 5 Granite
    formation 5.1 60 Granite
    run 2 5 20
    run 5.1 20 20
    run 20 24 20
    run 24 28 95
    run 28 50 95
    run 50.1 60 95
    borehole B 100 100
    formation 0 2 Till
    formation 2 50 Granite
    formation 50.1 60 Granite
    run 2 5 20
    run 5.1 20 20
    run 20 24 20
    run 24 28 95
    run 28 50 95
    run 50.1 60 95
    tunnel 4 0 82 100 82

Run it with `--schedule`.

**The right answer** is one row: 100 m of Very poor, RQD 20. The tunnel is 14 to 18 m down, both
holes logged RQD 20 down to 24 m, and neither gap is near it. README.md says that contacts are
joined, and NOTES.md that the edge of unknown ground isn't a contact. The program gives that one row
if B's gap is closed, or if the Till is renamed Granite.

**The program** exits with 0, warns of nothing, and prints:

    0   7    7   Very poor  20
    7   20   13  Poor       25
    20  29   9   Unknown    35
    29  40   11  Poor       42
    40  48   8   Fair       50
    48  56   8   Poor       26
    56  100  44  Very poor  20

The picture has a hatched line from 5 m down in A to 50 m down in B, and the classes dip with it.
Ground 22 m down at chainage 75 is drawn Good.

### Bug 2. With `--shortest`, one metre can mark down a kilometre

In both sites every hole has its collar at 100, `formation 0 40 Granite` and one run from 0 to 40.

**a.** Holes at chainages 0, 80, 160 and so on to 960 have RQD 87, 94, 87 and so on, in turn. One
more, at -40, has 87. The tunnel begins a metre before that hole: `tunnel 8 -41 70 960 70`.
Unfolded, it has 448 m of Good, 552 m of Excellent and 1 m of Unknown. With
`--schedule --shortest 100` **the program** prints one row:

    -41  960  1001  Unknown  87  Granite  -

**b.** Holes at 0, 450 and 900 have RQD 80, 10 and 80. The other lines are
`fault F1 449 100 449 60`, `fault F2 451 100 451 60` and `tunnel 8 0 70 900 70`. Unfolded, it has
2 m of Very poor between two lengths of 449 m of Good. With `--schedule --shortest 500`
**the program** prints one row:

    0  900  900  Very poor  10  Granite  F1; F2

**The right answer** keeps nearly all of that rock Good or better. The ticket's steps give one
Excellent row for a, and one Good row for b. If rule 11 is to stand, README.md says that "2 m of
Very poor rock between two Good stretches keeps its row". NOTES.md turns down giving the whole row
the poorer class just because "one metre could mark down a kilometre". Site a gives 1000 m of Good
if its tunnel begins at -40.

### For the owner to decide

These are as README.md or NOTES.md says, but could hurt a user.
- **`--shortest` seldom follows its ticket on a varied site.** That's NOTES.md's open question.
  At `--shortest 10`, the ticket's steps were set aside for the whole tunnel in 166 of 187 made-up
  sites. Its answer also settles what bug 2 should print.
- **Folding can take Very poor rock out of the totals.** Add `tunnel 8 -10 125 30 110 200 95 420 90`
  to the example site. It has 17 m of Very poor and 64 m of Unknown. With `--shortest 50` it has no
  Very poor, and 176 m of Unknown.
- **The schedule ignores a run that crosses a contact.** Two holes each have RQD 5 from 18.5 to
  21.5 m, across a contact at 20 m, and 95 elsewhere. A tunnel through both runs is all Excellent,
  with a lowest RQD of 95. The warnings name the runs, but the table shows nothing.
- **A fault zone under a metre wide can be missed, even with a hole in it.** Upright faults at 49.6
  and 50.4 have a hole of RQD 5 between them, and holes of 95 outside. Every row is Excellent, and
  there's no warning.
- **An upright fault at a half metre makes a metre Unknown.** One at 450.5, in Good rock, does that.
  With `--shortest 500`, all 900 m of the tunnel are then Unknown, as in bug 2.
- **A skin of topsoil turns off the rule for one rock on a hillside.** Two 30 m holes in granite are
  200 m apart, with collars at 100 and 150, and RQD rising from about 40 to about 95. Halfway, a
  tunnel 2 to 4 m down is Poor (37). If the upper hole logs 0.3 m of Topsoil, it's Fair (66).
