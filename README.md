# Repair or Replace Panels

This library and its small command help a body shop's estimator decide whether to repair or replace each
damaged panel of a car. The estimator marks dents, creases and tears on flat diagrams of the panels, and the shop
supplies its limits, its prices and the zones where repair is forbidden. The answer is a verdict with reasons for
each panel, one bill for all the work, and whether that bill makes the car a total loss.

## Making an estimate
Build the command in this folder, and give it a [shop](examples/shop.json) and a [job](examples/job.json):

    stet build
    tmp/main examples/shop.json examples/job.json

It prints this report:

    front bumper: REPLACE
      mark 1: 50 mm across, 3 mm deep
      because mark 1 touches a forbidden zone: radar window

    hood: REPAIR
      marks 1 + 2: 141 mm across, 2.5 mm deep, creased for 58 mm
      because a repair is allowed, and a replacement would raise the bill to 2,020.00

    left fender: REPLACE
      marks 1 + 2: 320 mm across, 11 mm deep
      mark 3: 20 mm across, 0 mm deep, torn for 20 mm
      because the size of marks 1 + 2 is 320 mm, and the limit is 300 mm

    replace front bumper              380.00
    repair hood                       442.50
    replace left fender               310.00
    mix paint                          75.00  once for front bumper, hood, left fender
    remove and refit front bumper       0.00  included in its replacement
    remove and refit left headlamp     35.00  for left fender
    remove and refit radar             25.00  once for front bumper, left fender
    aim headlamps                      40.00  for left fender
    calibrate radar                   250.00  once for front bumper, left fender
    Total                           1,557.50
    Total-loss threshold            1,500.00

    TOTAL LOSS: the bill is 57.50 over the threshold.

Marks that lie close together are merged into one **piece** of damage. A panel has to be replaced if a mark
touches a forbidden zone, or if a piece is over a limit. Any other panel may be repaired or replaced, and shallow
dents may qualify for [paintless repair](#paintless-repair). Panels share work, so they get the mix of actions
with the lowest bill for the whole car, unless the job says to [keep a panel](#keeping-a-panel). Ties go to the
fewest replacements, and then to the fewest ordinary repairs.

Add `--json` to get the estimate as JSON. The report counts a panel's marks from 1, and the JSON and the library
count them from 0. The command exits with 0 whatever the verdicts are, with 2 if an input can't be read or has a
mistake, and with 3 if its output can't be written.

To use the library in a Stet project, run `stet add DIR shop/panels`, where DIR is this folder.
[panels.stet](panels.stet) lists all that it offers. It reads no files, and its types can be read from JSON or
built directly.

```stet
import json
import shop/panels { Job, Shop, estimate }

pub fn panels_to_order(shop_json: Str, job_json: Str) -> List<Text> {
  result = estimate(json.decode_strict<Shop>(shop_json), json.decode_strict<Job>(job_json))
  if result.is_total_loss { return [] }
  result.verdicts.filter(verdict => verdict.action == :replace).map(verdict => verdict.panel)
}
```

## Warnings
The program accepts all of these without a word.

- **A panel's `disturbs` applies only to its own replacement.** What comes off with it for a neighbor belongs on
  its part, or work such as calibrating the radar is left off the bill.
- **A part is a panel only if it has exactly that panel's name.** A part called "bumper" is charged for refitting
  even when the panel "front bumper" is replaced, and that replacement doesn't call for the part's own work.
- **A zone that's a line protects only its stroke,** and not what it goes around, even if it crosses itself or its
  ends all but meet. Draw an area as a polygon, or a ring as two zones.
- **A bow tie with a corner just where it twists is accepted,** since its sides only touch. A zone through
  (100, 100), (300, 100), (200, 200), (100, 300) and (300, 300) protects two triangles, and not the square.
- **A `vehicle_value` written 2.000 is two,** and not two thousand, so nearly any bill writes the car off.
- **Small hail dents close together can merge past the size limit,** which forbids both kinds of repair and gets
  the panel replaced.
- **A tear's length depends on how it's drawn.** A stretch of line that's drawn twice counts twice, which can forbid
  a repair. A polygon or a circle is only measured straight across, and a wide pen can cut corners, so either can
  allow a repair that a fine line wouldn't.
- **A kept panel's reason can understate what keeping it costs,** since it holds the other verdicts fixed. The
  report's last line gives the bill with no list, if that's lower.
- **Many tied prices, and finely traced dents close together, can be slow,** and there's no time limit. An ordinary
  job takes well under a second. The search for the lowest bill is exponential at worst: 25 panels with tied
  prices took 10 seconds, and 56 with much shared work took 5. Merging grows with the square of the points on a
  panel: 20 panels with 200 close dents each took about 15 seconds when each dent had 128 corners.

## What's proved
These hold for every estimate that the library returns. Most are claims on `estimate`, in src/estimate.stet. The
others each have a file in src/proofs/ that's named after the rule.

**Zones and limits**
- Whatever the prices or the `keep` list, a panel gets neither kind of repair if one of its marks shares a point
  with a forbidden zone, or if a piece of its damage is over a limit. Nor does it if a tear that's drawn as a line
  is longer along that line than the limit, with no rounding.
- The reasons for such a replacement are every contact with a zone and every measurement that's over a limit,
  with the right figures, and nothing else.

**Merging and measuring**
- Each mark is in just one piece, and pieces are merged and measured exactly [as described below](#measuring).
- Two tears, or two creases, that are within `merge_within` are always measured as one. If a piece has no such
  pair, the metal between its marks adds nothing to either length.

**Paintless repair**
- It's one of the choices exactly when the panel has an entry for it, may be repaired, and meets the
  [three conditions](#paintless-repair). A reason that's given for refusing it is true, with the right figures.
- Its dents are counted, measured and priced as described there.

**Drawing one mark as two.** Say that any marks are each drawn again as two halves of their kind, which overlap
and cover all of the mark, and that one half is at least as deep as it was.
- No piece gets a smaller size, depth or crease length, whatever it had merged with. Its tear length is still at
  least the distance across each of its old runs of tears.
- A panel that had to be replaced for a zone or a limit is still replaced, unless the only cause was the length
  along its tears.
- If the halves cover nothing new, an ordinary repair is no cheaper. If paintless repair is also allowed both
  times, its count of dents and its price stay the same.
- A dent that stood alone gets no smaller even if the halves don't cover all of it. It's enough that they
  overlap, and stick out as far as it did in every direction.
- If lines are cut in two, with or without an overlap, and the halves keep their width and direction, no tear or
  crease gets shorter, and a panel that had to be replaced still is. Each cut has to be exactly on the line, which
  a point that's rounded to a whole millimeter may not be.

**The bill**
- Each panel that has a mark gets one verdict, and no other panel gets any.
- The bill has each verdict's action, all the work that follows from those, and nothing else. A verdict's `work`
  is the same for that verdict alone.
- No operation or part is on the bill twice, and the total is the sum of the charges. Each is at the shop's
  price, except that a replaced panel's own refit is free.
- No allowed change to a single verdict would lower the bill. A tie goes to paintless repair, and then to repair.
- If a panel may be repaired, its reason has the true bill for each action, with the other verdicts unchanged.
- The car is a total loss exactly when the total is at least the insurer's share of its value, and the
  threshold is the lowest total for which that's so.

**Kept panels**
- Whatever the prices, a panel on the `keep` list is only replaced if a zone or a limit forbids its repair.
  A verdict has `is_keep_overruled` exactly when that has happened.
- If a bill with no panels kept is given, the job has a list, and that bill is lower than the job's. It's the true
  total of a mix that the shop permits, and is called a total loss by the same rule.

**Mistakes**
- The [mistakes listed below](#mistakes) are always refused. A shop and a job with none of them are only ever
  refused as too costly to add up.

The proofs start from a Shop and a Job, and end at an Estimate. They say nothing of a call that panics or never
ends, and that the shop's names can be looked up is checked again at run time. They rest on `Shape.covers`, in
src/shapes.stet, which says what points a shape has, down to any fraction of a millimeter.

## What's only tested
- The search for the lowest bill ends, and changing several verdicts at once wouldn't lower the bill either. The
  tests try every mix on cars of up to eight panels, or six with paintless repair or a `keep` list.
- A `keep` list gives the verdicts that pricing those replacements out of reach would, and adding to it never
  lowers a bill. The bill with no panels kept is that of the same job with no list, and is given whenever it's lower.
- Offering paintless repair never raises a bill, and changes nothing for a job with no intact paint. The failure
  that's given for it is the first.
- Exact halves of a mark leave paintless repair allowed, and change no verdict or bill, unless a length along
  grows past its limit. Cutting a line shortens nothing even when a half is drawn from its other end.
- Costs are only refused if they really are too large, a refusal names the right mistake, and just the spellings
  described below look alike.
- The verdicts, pieces, dents, reasons and charges come in the right order, and no reason is given twice.
- The inside of a polygon, which `Shape.covers` defines by its winding number, matches a model that adds up angles.
- The two files are read correctly, and the report, the JSON and the command say what the estimate does.
- Another project can add the library. slow/library.sh tries that, and is run by hand.

Whole estimates of made-up cars are also compared with slow models that share none of the code.

## The fine print
[NOTES.md](NOTES.md) has the rules that aren't given here.

### The two files
Lengths are whole millimeters, and a coordinate is from -1,000,000 to 1,000,000. A depth may have one decimal
place, and money two. A **shape** is a filled circle, a filled polygon, or a line that's drawn with a round pen,
whose width is 0 if it's left out:

    {"circle": {"center": [400, 240], "diameter": 180}}
    {"polygon": [[300, 200], [380, 210], [350, 270]]}
    {"line": {"points": [[0, 450], [1100, 520]], "width": 80}}

The **shop** describes one model of car. Fields marked ? may be left out.

| Field | What it holds |
|-|-|
| `merge_within` | Marks with no more than this between their edges are one piece of damage. |
| `materials` | Each has `limits` on a piece's `size`, `depth`, `crease_length` and `tear_length`. Repairing a piece costs `repair_base`, plus `repair_per_mm` of its size. |
| `panels` | Each has a `material`, an `outline`, named `forbidden_zones`, a `replacement_cost`, the operations in `repair_needs`? and `replacement_needs`?, the parts that its replacement `disturbs`?, and terms for `paintless`? repair. |
| `parts`? | Each has a `refit_cost`, the operations that it `needs`?, and the parts that it `disturbs`? in turn. A part with a panel's name is that panel. |
| `operations`? | Each has a price. |

The **job** has the `vehicle_value`, the insurer's `total_loss_percent` (75 means 75%), the `marks` on each panel,
and perhaps a `keep` list. A mark has a `kind` (`dent`, `crease` or `tear`), a `depth` and a `shape`, and may have
`"paint_intact": true`. Neither file may have an unknown field, or define a name twice.

### Mistakes
A shop or a job is refused if:
- It uses a name that isn't defined, or keeps something that isn't a panel.
- Two names **look alike**, in that they differ only in capitals (A to Z) or in spaces at either end. Panels and
  parts are compared as one group, and operations as another. Materials and zones aren't compared.
- A zone or an outline is **twisted**, which means a polygon with two sides that share exactly one point that's an
  end of neither. Sides may touch or run along each other, and corners may repeat. Marks and lines may cross
  themselves.
- A zone is a **closed line**, whose last point is its first. Marks and outlines may be closed lines.
- A zone or a mark misses its panel.
- A list of paintless `prices` is empty, its `up_to` doesn't start at 1 or more and always rise, or a price falls.
- The `total_loss_percent` is over 100, or is 1 or less, such as 0.75. The type `Percent` can't hold one, so
  reading it fails, and code that builds one panics unless it asks `Percent.of` first.

### Measuring
Two marks are in the same piece when a chain of marks links them, each within `merge_within` of the next. Tears
form a **run** when such a chain of tears alone links them, and creases do likewise.

- A piece's **size** is the longest distance between two points of its marks, rounded up to a whole millimeter.
- Its **depth** is that of its deepest mark.
- Its **crease length** is the greatest distance across any one run of creases.
- Its **tear length** is the same for tears, or the length along all of them if that's more. The length along adds
  up every straight stretch of each tear that's drawn as a line, whatever its run, and ignores the pen's width.
  Each stretch is rounded up to 0.01 mm, and the sum to a whole millimeter.

### Paintless repair
Shallow dents can be pushed out from behind, which keeps the paint. For an example,
`tmp/main examples/hail-shop.json examples/hail-job.json` prints [this report](examples/hail-report.txt). A panel
offers it with an entry like this, where only `needs` and `disturbs` may be left out:

    "paintless": {"size": 60, "depth": 3,
      "prices": [{"up_to": 5, "price": 125}, {"up_to": 30, "price": 250}],
      "oversize_above": 30, "oversize_cost": 40,
      "needs": ["polish"], "disturbs": ["headliner"]}

For this work, marks that touch are one **dent**, which is merged and measured as a piece would be if
`merge_within` were 0. Paintless repair is allowed if an ordinary repair is, and:

1. Every mark is of kind `dent`, with its paint intact.
2. No dent is over the entry's `size` or `depth`.
3. There are no more dents than the last `up_to`.

The price is that of the first row whose `up_to` is at least the number of dents, plus `oversize_cost` for
each dent that's larger than `oversize_above`. It calls for the entry's `needs` and `disturbs`, with all that
follows, and not for `repair_needs`.

Wherever it's allowed, the reason gives all three bills, unless the panel is kept at a cost. If only the three
conditions forbid it, and a mark has intact paint, the verdict ends with the first failure. That goes by
condition, then by lowest mark, and then size before depth.

### Keeping a panel
If the customer wants a panel kept, or a new one is months away, the job can say `"keep": ["left door", "hood"]`.
A listed panel gets the cheaper kind of repair, whatever a replacement would save. The other panels get the mix
that then has the lowest bill, and the total loss goes by that bill. A kept panel still comes off, at the usual
price, where other work disturbs it. A name may be listed twice, or have no marks.

The list doesn't override a zone or a limit. A listed panel that may not be repaired is still replaced, with its
usual reasons, and the rest of the list holds. The report may have these lines:

| When | The line |
|-|-|
| A listed panel is replaced. | it was to be kept, but may not be repaired |
| Replacing just this kept panel would cost less. | because it's to be kept, though a replacement would lower the bill to 825.00 |
| The same job with no list has a lower bill. | With no panels kept, the bill would be 825.00, which is (or is not) a total loss. |

### The JSON and the library
For paintless repair, the action is `"paintless"` and the task is `{"paintless": "roof"}`. A `cost` reason always
has `bill_if_repaired` and `bill_if_replaced`, even for a kept panel. The fields below are otherwise none or false
in the library, and the JSON then leaves them out.

| Field | When it's given |
|-|-|
| A `cost` reason's `bill_if_paintless` | Paintless repair is allowed. |
| A verdict's `paintless` | The panel has an entry, may be repaired, and has a mark with intact paint. Its `dents` are the groups of marks that touch, whatever their kinds, in the same form as the pieces in `damage`. Its `oversize` counts those that are charged extra. |
| The `failure` in that | One of the three conditions fails. Its forms are shown below. |
| A verdict's `is_keep_overruled` | A listed panel is replaced. |
| The estimate's `with_none_kept` | The same job with no list has a lower bill. It has that `total`, and `is_total_loss`. |

    {"reason": "unsuitable_mark", "mark": 1}
    {"reason": "over_limit", "marks": [0, 1], "measure": "size", "found": 70.0, "limit": 60.0}
    {"reason": "too_many_dents", "found": 31, "limit": 30}
