# Repair or Replace Panels

A library, with a small command, that decides whether each damaged panel of a car can be repaired.
It merges nearby marks, judges each panel by the shop's limits and forbidden zones, collects the work
that follows, and says whether the bill makes the car a total loss.

    stet build
    tmp/main examples/shop.json examples/job.json
    tmp/main examples/shop.json examples/job.json --json

The first of those two runs prints:

    front bumper: REPLACE
      mark 1: 50 mm across, 3 mm deep
      because mark 1 touches a forbidden zone: radar window

    hood: REPAIR
      marks 1 + 2: 141 mm across, 2.5 mm deep, creased for 58 mm
      because a repair is allowed, and a replacement would raise the bill to 2,020.00

    left fender: REPLACE
      marks 1 + 2: 320 mm across, 11 mm deep
      mark 3: 20 mm across, 0 mm deep, torn for 20 mm
      because the size of marks 1 + 2 is 320 mm, and the limit is 300 mm

    replace front bumper              380.00
    repair hood                       442.50
    replace left fender               310.00
    mix paint                          75.00  once for front bumper, hood, left fender
    remove and refit front bumper       0.00  included in its replacement
    remove and refit left headlamp     35.00  for left fender
    remove and refit radar             25.00  once for front bumper, left fender
    aim headlamps                      40.00  for left fender
    calibrate radar                   250.00  once for front bumper, left fender
    Total                           1,557.50
    Total-loss threshold            1,500.00

    TOTAL LOSS: the bill is 57.50 over the threshold.

The command exits with 0 whatever the verdicts are, with 2 if an input can't be read or has a mistake,
and with 3 if its output can't be written. The report counts a panel's marks from 1, and the library
and the JSON count them from 0.

## The two files
Lengths are whole millimeters on a panel's flat diagram, from -1,000,000 to 1,000,000 for a coordinate.
A depth may have one decimal place, and money two. An unknown field or a repeated name is refused.

A **shape** is one of these:

    {"circle": {"center": [400, 240], "diameter": 180}}
    {"line": {"points": [[0, 450], [1100, 520]], "width": 80}}
    {"polygon": [[300, 200], [380, 210], [350, 270]]}

A line is drawn with a round pen, whose width is 0 if it's left out. A polygon is filled.

The **shop** ([example](examples/shop.json)) describes one model of car. Fields marked ? may be left out.

| Field | What it holds |
|-|-|
| `merge_within` | Marks with no more than this between their edges are one piece of damage. |
| `materials` | For each: the `limits` on a piece's `size`, `depth`, `crease_length` and `tear_length`, and the price of repairing a piece, which is `repair_base` plus `repair_per_mm` of its size. |
| `panels` | For each: its `material`, `outline`, named `forbidden_zones` and `replacement_cost`, the operations in `repair_needs`? and `replacement_needs`?, and the parts that its replacement `disturbs`?. |
| `parts`? | For each: its `refit_cost`, the operations that it `needs`?, and the parts that it `disturbs`? in turn. A part with a panel's name is that panel. |
| `operations`? | The price of each. |

The **job** ([example](examples/job.json)) has the `vehicle_value`, the insurer's `total_loss_percent`,
and the `marks` on each panel. A mark has a `kind` (`dent`, `crease` or `tear`), a `depth` and a `shape`.

A panel is replaced if a mark touches a zone, if a piece of damage is over a limit, or if replacing it
makes the whole bill lower. [NOTES.md](NOTES.md) has the finer points, and the open questions.

## The library
It's everything in src/ but main.stet, and it reads no files. Its types can be read from JSON or built
directly.

```stet
import json
import ./estimate { estimate }
import ./job { Job }
import ./shop { Shop }

pub fn panels_to_order(shop_json: Str, job_json: Str) -> List<Text> {
  result = estimate(json.decode_strict<Shop>(shop_json), json.decode_strict<Job>(job_json))
  if result.is_total_loss { return [] }
  result.verdicts.filter(verdict => verdict.action == :replace).map(verdict => verdict.panel)
}
```

## What's proved
These hold for every estimate that the library returns.
- Whatever the prices, a panel is never approved for repair if one of its marks was found to touch a
  forbidden zone. Every mark is tried against every zone. Whether two shapes touch is only tested.
- Nor is it approved if a piece of its damage is over a limit. Every mark is in a piece, marks that were
  found to be close are in the same one, and a piece's size, depth and lengths take in all its marks.
- If two marks were found to touch, and between them they stick out as far as a dent does in every
  direction, as any two that cover it do, then their piece's size is at least that dent's
  (src/proofs/splitting.stet).
- No operation or part is on the bill twice, and the total is the sum of the charges.
- Every panel that has a mark gets a verdict. The bill has each verdict's repair or replacement, all the
  work that follows from those, and nothing else.
- The car is a total loss exactly when the total is at least the insurer's share of its value.

## What's only tested
- Whether two shapes touch or are close. The arithmetic is exact, and is compared with a numerical search
  and with simple models.
- Which points and pen width a shape has. The proofs about sizes start from those.
- That distant marks stay apart, and that cutting a mark in two leaves its other measurements alone.
- Each charge's price, the choice by cost and the reasons. The first two are compared with a model, on
  generated shops.
- That good input is accepted and mistakes are refused, and the report, the JSON and the command.

100 panels with 1,000 round dents each take under a second. The time grows with the square of the number
of points that are drawn on a panel: 2,000 overlapping outlines of 40 corners take about 7 seconds.
