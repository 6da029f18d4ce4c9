# Notes

## Rules that must always hold
1. Damage that touches a forbidden zone, or is over one of its material's limits, is never approved for repair,
   even when repair is cheaper. That includes a tear that's drawn as a line, and is too long along that line.
2. Paintless repair is never approved for broken paint, a crease, a tear, dents over its limits, or a panel
   that may not be repaired.
3. Drawing one dent as two overlapping marks never makes it count as smaller. If they cover just what it did,
   they change neither the count of dents nor the paintless price.
4. Cutting a tear's or a crease's line in two on its own path, with or without an overlap, never makes it count
   as shorter.
5. Nothing is left off the bill: every damaged panel is repaired, with or without paint, or replaced, with
   all the work that follows from that.
6. An operation that several panels need is charged once.
7. No mix of verdicts that the shop permits and the `keep` list allows has a lower bill than the one that's
   chosen. So offering paintless repair never raises a bill.
8. The car is called a total loss exactly when the bill equals or exceeds the insurer's threshold.
9. A panel on the `keep` list is never replaced, unless a zone or a limit forbids its repair. The report says
   that the list was overruled exactly when it was.
10. The report gives the bill with no panels kept exactly when the `keep` list raises the bill.
11. No estimate is made from a shop with a twisted zone or outline, a zone that's a closed line, or look-alike
    names, or from a job with a `total_loss_percent` of 1 or less.

## Other rules

### Shapes
- A mark or a zone may hang over the edge of its panel, and counts in full.
- A shape with no extent is refused.
- A line that only goes out and back to its first point counts as closed.
- A polygon that laps itself covers all that it winds around, but for a part that it winds around
  equally often in each direction, which is a hole.

### Measuring
- Marks of any kind merge, but never across panels.
- Sound metal between merged marks, or inside a closed line, doesn't touch a zone, though it counts toward
  a piece's size. The distance across a run of tears or creases includes its gaps too.
- A distance across is measured as calipers would, even if a line bends, and includes the line's width.
- Separate runs of creases don't add up, and nor do those of tears that are drawn as circles or polygons.
- There's no limit on area, and only paintless repair limits the number of dents in a panel.
- A measurement that equals its limit is within it, for either kind of repair. A length limit of 0 allows no
  crease or tear.

### The bill
- A mark that's drawn larger may lower the price by merging with a neighbor, since `repair_base` is then
  charged once and not twice. If it comes to touch a neighbor, paintless repair counts one dent fewer.
- An ordinary repair disturbs no parts.
- A paintless repair takes its own panel off only if the entry's `disturbs` leads to it. The refit is then
  charged.
- A replaced panel that's also a part is charged for what it needs and disturbs as a part.
- If mixes tie in their bills, their replacements and their ordinary repairs, the panels' names decide, just as
  they would if each kept panel's replacement were priced out of reach.
- A job is refused as too costly if any bill that's weighed overflows, even one that wouldn't be chosen. If that's
  only so without its `keep` list, the job gets its estimate, and no bill with no panels kept.
- The threshold counts neither salvage nor tax, and is shown rounded up to the cent. A fixed amount can be given
  as 100% of that amount.

### Names and checks
- A name has to match exactly, with its capitals and spaces, whether it's an operation's or on the `keep` list.
- Only the plain space counts toward look-alike names, so a tab or a no-break space tells two apart.
- A panel's paintless entry is checked even if the job has no marks on it.
- Verdicts are sorted by the panel's name.
