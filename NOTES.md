# Notes

## Open questions
None.

## Rules that must always hold
1. Damage that touches a forbidden zone is never approved for repair, even when repair is cheaper.
2. Damage that's over one of its material's limits is never approved for repair.
3. Drawing one dent as two overlapping marks never makes it count as smaller.
4. An operation that several panels need is charged once.
5. Nothing is left off the bill: every damaged panel is repaired, with or without paint, or replaced, with
   all the work that follows from that.
6. The car is called a total loss exactly when the bill reaches the insurer's threshold.
7. No mix of verdicts that the shop permits and the `keep` list allows has a lower bill than the one that's
   chosen.
8. A tear drawn as a line is never approved for repair if it's longer, along that line, than its limit.
9. Cutting a tear's or a crease's line in two on its own path, with or without an overlap, never makes it count
   as shorter.
10. No estimate is made from a shop with a twisted zone or outline, a zone that's a closed line, or look-alike
    names.
11. Paintless repair is never approved for broken paint, a crease, a tear, dents over its limits, or a panel
    that may not be repaired.
12. Drawing one dent as two overlapping marks that cover just what it did changes neither the count of dents
    nor the paintless price.
13. Offering paintless repair never raises a bill.
14. A panel on the `keep` list is never replaced, unless a zone or a limit forbids its repair. The report says
    that the list was overruled exactly when it was.
15. A job with an empty `keep` list gets the same answers as one with no list, which cost alone decides
    wherever a repair is allowed.
16. The report gives the bill with no panels kept exactly when the `keep` list raises the bill.
17. No estimate is made with a `total_loss_percent` of 1 or less.

## Other rules
- Shapes that meet at a single point touch.
- Marks of any kind merge, also through a chain of other marks, but never across panels.
- Sound metal between merged marks, or inside a closed line, doesn't touch a zone, though it counts toward
  a piece's size.
- Size and crease length are measured straight across, as calipers would, even if a line bends. There's no
  limit on area, and only paintless repair limits the number of dents in a panel.
- A distance across is rounded up to a whole millimeter, and includes a line's width.
- The distance across a run of tears or creases includes the gaps within it. A piece's depth is that of its
  deepest mark.
- Separate runs of creases don't add up, and nor do those of tears that are drawn as circles or polygons.
- A measurement that equals its limit may be repaired. A length limit of 0 allows no crease or tear.
- A mark that's drawn larger may lower the price by merging with a neighbor, since `repair_base` is then
  charged once and not twice. If it comes to touch a neighbor, paintless repair counts one dent fewer.
- Of the mixes that have the lowest bill, one with the fewest replacements is chosen, and then one with the
  fewest ordinary repairs. If that still leaves several, the panels' names decide, just as they would if each
  kept panel's replacement were priced out of reach.
- A name on the `keep` list has to be a panel's exactly, with its capitals and spaces.
- An ordinary repair disturbs no parts.
- A paintless repair takes its own panel off only if the entry's `disturbs` leads to it. The refit is then
  charged.
- A dent that equals a paintless limit is within it, and one that equals `oversize_above` isn't oversize.
- A panel's paintless entry is checked even if the job has no marks on it.
- A replaced panel that's also a part isn't charged for refitting, but what it needs and disturbs as a
  part is charged.
- Two operations are the same if their names are exactly the same, and so are a part and a panel.
- Only the plain space counts toward look-alike names, so a tab or a no-break space tells two apart.
- A mark or a zone may hang over the edge of its panel, and counts in full. One that misses the panel is
  refused, and so is a shape with no extent.
- A line is closed just if its last point is its first, even if it only goes out and back.
- A bow tie with a corner just where it twists is accepted, since its sides only touch.
- A polygon that laps itself covers all that it winds around, but for a part that it winds around
  equally often in each direction, which is a hole.
- A job is refused as too costly if any bill that's weighed overflows, even one that wouldn't be chosen. If that's
  only so without its `keep` list, the job gets its estimate, and no bill with no panels kept.
- A panel with no marks gets no verdict. Verdicts are sorted by the panel's name.
- A bill equal to the threshold is a total loss.
- The threshold counts neither salvage nor tax. A fixed amount can be given as 100% of that amount.
- The threshold that's shown is rounded up to the cent.
