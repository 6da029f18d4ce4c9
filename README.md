# Repair or Replace Panels

A library, with a small command, that decides whether each damaged panel of a car can be repaired, with or
without paint. It merges nearby marks, judges each panel by the shop's limits and forbidden zones, collects
the work that follows, and says whether the bill makes the car a total loss.

    stet build
    tmp/main examples/shop.json examples/job.json
    tmp/main examples/shop.json examples/job.json --json

The first of those two runs prints:

    front bumper: REPLACE
      mark 1: 50 mm across, 3 mm deep
      because mark 1 touches a forbidden zone: radar window

    hood: REPAIR
      marks 1 + 2: 141 mm across, 2.5 mm deep, creased for 58 mm
      because a repair is allowed, and a replacement would raise the bill to 2,020.00

    left fender: REPLACE
      marks 1 + 2: 320 mm across, 11 mm deep
      mark 3: 20 mm across, 0 mm deep, torn for 20 mm
      because the size of marks 1 + 2 is 320 mm, and the limit is 300 mm

    replace front bumper              380.00
    repair hood                       442.50
    replace left fender               310.00
    mix paint                          75.00  once for front bumper, hood, left fender
    remove and refit front bumper       0.00  included in its replacement
    remove and refit left headlamp     35.00  for left fender
    remove and refit radar             25.00  once for front bumper, left fender
    aim headlamps                      40.00  for left fender
    calibrate radar                   250.00  once for front bumper, left fender
    Total                           1,557.50
    Total-loss threshold            1,500.00

    TOTAL LOSS: the bill is 57.50 over the threshold.

The command exits with 0 whatever the verdicts are, with 2 if an input can't be read or has a mistake,
and with 3 if its output can't be written. The report counts a panel's marks from 1, and the library
and the JSON count them from 0.

## The two files
Lengths are whole millimeters on a panel's flat diagram, from -1,000,000 to 1,000,000 for a coordinate.
A depth may have one decimal place, and money two. An unknown field or a repeated name is refused,
though `keep` may repeat one.

A **shape** is one of these:

    {"circle": {"center": [400, 240], "diameter": 180}}
    {"line": {"points": [[0, 450], [1100, 520]], "width": 80}}
    {"polygon": [[300, 200], [380, 210], [350, 270]]}

A line is drawn with a round pen, whose width is 0 if it's left out. A polygon is filled.

A shop is refused if a zone or an outline is **twisted**: a polygon with two sides that share exactly one
point, which is an end of neither. Sides may touch or run along each other, and corners may repeat. A mark
may cross itself, and so may any line.

**Beware of a bow tie with a corner just where it twists.** It's accepted with no warning, since its sides
only touch. A zone through (100, 100), (300, 100), (200, 200), (100, 300) and (300, 300) protects two
triangles, and not the square around them.

A shop is also refused if a zone is a **closed line**, whose last point is its first. Draw an area as a polygon,
or a ring as two zones. Marks and outlines may be closed lines. **Any other line protects only its stroke**, and
not what it goes around, even if it crosses itself or its ends all but meet.

The **shop** ([example](examples/shop.json)) describes one model of car. Fields marked ? may be left out.

| Field | What it holds |
|-|-|
| `merge_within` | Marks with no more than this between their edges are one piece of damage. |
| `materials` | For each: the `limits` on a piece's `size`, `depth`, `crease_length` and `tear_length`, and the price of repairing a piece, which is `repair_base` plus `repair_per_mm` of its size. |
| `panels` | For each: its `material`, `outline`, named `forbidden_zones` and `replacement_cost`, the operations in `repair_needs`? and `replacement_needs`?, the parts that its replacement `disturbs`?, and its terms for `paintless`? repair. |
| `parts`? | For each: its `refit_cost`, the operations that it `needs`?, and the parts that it `disturbs`? in turn. A part with a panel's name is that panel. |
| `operations`? | The price of each. |

A shop is refused if two names **look alike**: they differ only in capitals (A to Z) or in spaces at either
end. Panels and parts are compared as one group, and operations as another. Materials and zones aren't.

The **job** ([example](examples/job.json)) has the `vehicle_value`, the insurer's `total_loss_percent`,
and the `marks` on each panel. A mark has a `kind` (`dent`, `crease` or `tear`), a `depth` and a `shape`,
and may have `"paint_intact": true`. The job may also list panels to [`keep`](#keeping-a-panel).

A `total_loss_percent` of 75 means 75%. It has to be more than 1 and at most 100, so a fraction such as 0.75 is
refused. **Beware that a `vehicle_value` written 2.000 is two**, and not two thousand. It's accepted with no
warning, and nearly any bill then writes the car off.

A piece's size is measured straight across. Its tears form a **run** when a chain of tears alone links them, each
within `merge_within` of the next, and its creases do likewise. Its **crease length** is the greatest distance
across any one run of creases.

Its **tear length** is the larger of the greatest distance across any one run of tears, and the length along all
of them. The length along adds up every straight stretch of each tear that's drawn as a line, whatever its run.
Each stretch is rounded up to 0.01 mm, and the sum to a whole millimeter. A stretch that's drawn twice counts
twice. The pen's width adds nothing, and nor does a circle or a polygon.

A panel is replaced if a mark touches a zone, or if a piece of damage is over a limit. The other panels
get the permitted mix of paintless repairs, repairs and replacements that has the lowest bill, among those
that `keep` allows. Ties go to the fewest replacements, and then to the fewest ordinary repairs.
[NOTES.md](NOTES.md) has the finer points.

## Paintless repair
Shallow dents can be pushed out from behind, which keeps the paint. A panel offers that with an entry like
this, where only `needs` and `disturbs` may be left out:

    "paintless": {"size": 60, "depth": 3,
      "prices": [{"up_to": 5, "price": 125}, {"up_to": 30, "price": 250}],
      "oversize_above": 30, "oversize_cost": 40,
      "needs": ["polish"], "disturbs": ["headliner"]}

A shop is refused unless `prices` has a row, `up_to` starts at 1 or more and always rises, no price falls,
and every name is defined.

For this work, marks that touch, directly or through a chain, are one **dent**, whatever `merge_within` is.
A dent is measured as a piece is, but a run's marks have to touch. Paintless repair is allowed if an ordinary
repair is, and:

1. Every mark is of kind `dent`, with its paint intact.
2. No dent is over the entry's `size` or `depth`.
3. There are no more dents than the last `up_to`.

The price is that of the first row whose `up_to` is at least the number of dents, plus `oversize_cost` for
each dent that's larger than `oversize_above`. It calls for the entry's `needs` and `disturbs`, with all that
follows, and not for `repair_needs`. `tmp/main examples/hail-shop.json examples/hail-job.json` prints
[this report](examples/hail-report.txt), which has:

    roof: PAINTLESS REPAIR
      6 dents, 2 oversize, up to 60 mm across and 3 mm deep
      because the bill is 650.00 with paintless repair, 824.00 with repair and 2,645.00 with replacement

Wherever it's allowed, the reason gives all three bills, whichever wins, unless the panel is kept at a cost
(see below). If only the three conditions forbid it, and a mark has intact paint, the verdict ends with the
first failure. That goes by condition, then by lowest mark, and then size before depth:

      no paintless repair: there are 31 dents, and the limit is 30

In the library and the JSON, the action is `"paintless"` and the task is `{"paintless": "roof"}`. A `cost`
reason has `bill_if_paintless` wherever it's allowed. A verdict's `damage` still has the pieces. The verdict
also has a `paintless` field, just if its panel has an entry, may be repaired, and has a mark with intact
paint:

| Field | What it holds |
|-|-|
| `dents` | Each group of marks that touch, whatever their kinds, in the same form as a piece in `damage`. |
| `oversize` | How many of those are larger than `oversize_above`. |
| `failure` | The first failure, in one of the forms below. It's left out if paintless repair is allowed. |

    {"reason": "unsuitable_mark", "mark": 1}
    {"reason": "over_limit", "marks": [0, 1], "measure": "size", "found": 70.0, "limit": 60.0}
    {"reason": "too_many_dents", "found": 31, "limit": 30}

## Keeping a panel
If the customer wants a panel kept, or a new one is months away, the job can say so:

    "keep": ["left door", "hood"]

A listed panel is repaired and not replaced, whatever that does to the bill. It gets paintless or ordinary
repair by cost. The other panels get the mix that then has the lowest bill, so their verdicts may change, and
the total loss goes by that bill. A kept panel still comes off, at the usual price, where other work disturbs
it.

**The list doesn't override a zone or a limit.** A listed panel that may not be repaired is still replaced,
with its usual reasons, and the rest of the list holds. Its verdict ends with:

      it was to be kept, but may not be repaired

In the library, just those verdicts have `is_keep_overruled` set. The JSON has `"is_keep_overruled": true` for
them, and leaves the field out for the others.

A listed panel with no marks gets no verdict, and a name that's listed twice counts once. A job is refused,
with the name, if it lists something that isn't one of the shop's panels.

Where replacing a kept panel, with the other verdicts unchanged, would give a lower bill, its reason says so,
whichever repair it gets. Otherwise its verdict reads like any other.

    left door: REPAIR
      mark 1: 250 mm across, 3 mm deep
      mark 2: 250 mm across, 3 mm deep
      because it's to be kept, though a replacement would lower the bill to 825.00

That reason holds the other verdicts fixed, though the list may have changed them, so it can understate what
keeping a panel costs, or show no cost at all. The report's last line gives the cost of the whole list. It's
there just if the same job with no list has a lower bill, and ends "which is a total loss." if that bill reaches
the threshold:

    With no panels kept, the bill would be 1,115.00, which is not a total loss.

In the library, the list is the Job's `keep` field, as in `Job { ..job, keep: ["hood"] }`. A kept panel's `cost`
reason still gives the bill each way. Where the report has that last line, the Estimate's `with_none_kept` is an
`Outcome`. Otherwise it's none, and the JSON leaves it out:

    "with_none_kept": {"total": 1115.00, "is_total_loss": false}

## The library
Add it to a Stet project with `stet add DIR shop/panels`, where DIR is this folder.
[panels.stet](panels.stet) lists all that it offers. It reads no files, and its types can be read from JSON
or built directly.

```stet
import json
import shop/panels { Job, Shop, estimate }

pub fn panels_to_order(shop_json: Str, job_json: Str) -> List<Text> {
  result = estimate(json.decode_strict<Shop>(shop_json), json.decode_strict<Job>(job_json))
  if result.is_total_loss { return [] }
  result.verdicts.filter(verdict => verdict.action == :replace).map(verdict => verdict.panel)
}
```

## What's proved
These hold for every estimate that the library returns. The claims are on `estimate`, in
src/estimate.stet, and the longer proofs are in src/proofs/.

**Zones and limits.** These hold for paintless repair too, and whatever the job lists to keep.
- Whatever the prices, a panel is never approved for repair if one of its marks shares a point with a
  forbidden zone. Circles and polygons are filled, but **a line covers only its own stroke**.
- Nor is it approved if a piece of its damage is over a limit of its material.
- Nor if a tear that's drawn as a line is longer along that line than the limit, with no rounding. A tear
  that's drawn as a polygon or a circle is only measured straight across.
- The reasons for such a replacement are every contact with a zone and every measurement that's over a limit,
  with the right figures, and nothing else.

**Merging and measuring**
- Each mark is in just one piece. Two marks are in the same one exactly when a chain of marks links them,
  each within `merge_within` of the next.
- A piece's size is the longest distance between two points of its marks, rounded up. Its crease length
  is the longest between two points of one run of creases, and its depth is that of its deepest mark.
- Its tear length is the larger of that distance for its runs of tears and the length along all its tears.
- So two tears, or two creases, that are within `merge_within` are always measured as one. If a piece has no such
  pair, the metal between its marks adds nothing to either length.

**Paintless repair**
- It's never approved for broken paint, a crease, a tear, a dent over the entry's size or depth, more dents
  than the price list covers, or a panel that has no entry or may not be repaired. Otherwise it's always
  one of the choices.
- Two marks are in the same dent exactly when a chain of touching marks links them, and each dent is measured
  as a piece is, with runs of marks that touch.
- A reason that's given for refusing it is true, with the right figures.
- Its price is that of the first row with room for the dents, plus the cost of each that's oversize.

**Drawing one mark as two.** Say that a mark is drawn again as two halves of its kind, which overlap and cover
all of it, and that one is at least as deep as it was. Any number of marks may be redrawn like that.
- No piece of damage gets a smaller size, depth or crease length, whatever it had merged with. Its tear
  length is still at least the distance across each of its old runs of tears.
- A panel that had to be replaced because of a zone or a limit is still replaced, unless the only cause was a
  tear's length along.
- If the halves cover nothing new, the price of an ordinary repair is no lower. Marks that are drawn larger
  can lower it (see [NOTES.md](NOTES.md)).
- If they cover nothing new, and paintless repair is allowed both times, its count of dents and its price stay
  the same. A half that's deeper, or has broken paint, can forbid it.
- A dent that stood alone gets no smaller even if the halves don't cover all of it. It's enough that they
  overlap, and stick out as far as it did in every direction.

Those rules leave out a tear's length along. It grows where two lines overlap, which can forbid a repair. It
can shrink, and so allow one, if the halves are polygons or circles, cut the line's corners with a wider pen,
or go just once over a stretch that was drawn twice.

**Cutting a line in two.** Say that any lines are each cut in two, with or without an overlap. The halves keep
the line's kind, width and direction, and one is at least as deep. Each cut has to be exactly on the line,
which a point that's rounded to a whole millimeter may not be.
- No piece of damage gets a shorter tear length or crease length, whatever it had merged with.
- A panel that had to be replaced because of a zone or any limit is still replaced.

**The bill**
- Each panel that has a mark gets one verdict, and no other panel gets any.
- The bill has each verdict's paintless repair, repair or replacement, all the work that follows from those,
  and nothing else. A verdict's `work` is the same for that verdict alone.
- No operation or part is on the bill twice, and the total is the sum of the charges. Each is at the shop's
  price, except that a replaced panel's own refit is free.
- Whatever the prices, a panel on the `keep` list is only replaced if a zone or a limit forbids its repair.
  A verdict has `is_keep_overruled` exactly when that has happened.
- The bill is the lowest that the shop and the `keep` list allow, but only part of that is proved: no allowed
  change to a single verdict would lower it. A tie goes to paintless repair, and then to repair.
- If a panel may be repaired, its reason has the true bill for each action, with the other verdicts
  unchanged. That includes replacing a kept panel.
- The car is a total loss exactly when the total is at least the insurer's share of its value, and the
  threshold is the lowest total for which that's so.
- If a bill with no panels kept is given, the job has a list, and that bill is lower than the job's. It's the true
  total of a mix that the shop permits, and is called a total loss by the same rule.

**Mistakes**
- No estimate is made with a percentage of 1 or less. The type `Percent` can't hold one, so reading it fails, and
  code that builds one panics unless it asks `Percent.of` first.
- These are always refused: a name that isn't defined, a kept name that isn't a panel's, look-alike names, a
  twisted zone or outline, a zone that's a closed line, paintless prices that are missing or out of order, and
  a zone or a mark that misses its panel. Just which spellings look alike is only tested.
- A shop and a job with none of those are only ever refused as too costly to add up.

### Where the proofs stop
- They rest on `Shape.covers`, in src/shapes.stet, which says what points a shape has. Those are any whose
  coordinates are fractions, and not just whole millimeters. The inside of a polygon is defined by its
  winding number, which the tests compare with a model that adds up angles.
- They say nothing of a call that panics or never ends. That the shop's names can be looked up, once it has
  passed its check, is checked again at run time.
- They start from a Shop and a Job, and end at an Estimate.

## What's only tested
- That exact halves of a mark leave paintless repair allowed, and leave the choice by cost, the bill and the
  total loss just as they were, unless a length along grows past its limit.
- That cutting a line shortens no tear or crease when a half is drawn from its other end.
- That changing several verdicts at once wouldn't lower the bill either, and that the search for it ends.
  The tests compare it with every permitted mix, on cars of up to eight panels, or six with paintless repair
  or a `keep` list.
- That a `keep` list gives the verdicts that pricing those replacements out of reach would, ties and all, and
  that adding to it never lowers a bill.
- That the bill with no panels kept is the one that the same job gets with no list, and is given whenever that's
  lower.
- That offering paintless repair never raises a bill, which rests on that search, and that a job with no
  intact paint gets the same answers whether or not it's offered.
- That the failure that's given for paintless repair is the first.
- That costs are only refused if they really are too large, and which mistake a refusal names.
- The order of the verdicts, pieces, dents, reasons and charges, and that no reason is given twice.
- Reading the two files, and the report, the JSON and the command.
- That another project can add the library, which slow/library.sh tries outside the gate.

Whole estimates are also compared with a model that shares none of the code, on generated cars with
several materials, and marks and zones of every form.

100 panels with 1,000 round dents each take under a second. The time grows with the square of the number
of points that are drawn on a panel: 2,000 overlapping outlines of 40 corners take 7 to 25 seconds.
Looking for crossed sides takes 0.03 seconds on a round outline of 100,000 corners. At worst it's quadratic
too: a comb of 20,000 level sides takes a second.

Finding the lowest bill took under half a second on made-up cars with 40 repairable panels that share
work. It has no time limit, and at worst its time grows exponentially with the number of such panels: one
car with 60 took 7 seconds. Where many prices tie, 20 can take 7 seconds, and 25 can take minutes (see
[REVIEWS.md](REVIEWS.md)). A job that keeps a repairable panel is searched twice, with and without its list.

Twenty panels with 200 dents each, which share 80 parts and operations and allow all three actions, take
0.02 seconds (test/hail.sh). Made-up cars with 40 such panels took under 0.1 seconds, and one with 60 took
over 5. Twenty took over 5 seconds too, where each of the 190 pairs of panels had shared work of its own, and
the actions all but tied.
