# Notes

## Open questions
- **What is the size of a piece of damage?** The brief doesn't say. It's taken as the longest straight
  distance across it, as calipers would measure. So a curved tear counts from tip to tip, and not along
  the curve. There's no limit on area, or on the number of dents in a panel.
- **Does the sound metal between two merged marks count as damage?** It counts toward their size, but
  not for zones: a zone that runs between two marks, and touches neither, doesn't forbid the repair.
- **Is a cost that equals the threshold a total loss?** It's taken to be one.

## Rules that must always hold
1. Damage that touches a forbidden zone is never approved for repair, even when repair is cheaper.
2. Damage that's over one of its material's limits is never approved for repair.
3. Drawing one dent as two overlapping marks never makes it count as smaller.
4. An operation that several panels need is charged once.
5. Nothing is left off the bill: every damaged panel is repaired or replaced, with all the work that
   follows from that.
6. The car is called a total loss exactly when the bill reaches the insurer's threshold.
