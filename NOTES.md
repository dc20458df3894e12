# Notes

## Open questions about the spec
- **Which class has a boundary value?** The spec gives no bands. We use Deere's, and each band
  starts at its boundary: 25 is poor, 50 fair, 75 good and 90 excellent. Some reports put those
  values in the poorer class.
- **Does a run that crosses a contact or a fault count?** We say no, since its RQD isn't that of one
  formation on one side. Such a run is often the worst in its hole, so it's still drawn in the
  borehole's column, and the command names it in a warning.
- **How far does a run reach?** The spec gives no distance. A run can color all of its formation, on
  its side of the faults, as far as the next borehole, even at depths that weren't cored.
- **Does a fault end?** We take it to be straight and endless, so that every point has a side.

## Rules that must always hold
1. Every RQD from 0 to 100 is in exactly one class, and a higher RQD never gets a poorer class.
2. A point's RQD comes only from runs in its own formation.
3. A point's RQD never comes from a run across a fault.
4. An interpolated RQD is never below the smallest or above the largest value it was drawn from.
5. Ground with no valid source is hatched, and never given a class.
6. At a borehole, the section agrees with that borehole's log.
7. A log that contradicts itself is refused, and no picture is saved.
