// One damaged car: what the estimator drew, and when its insurer writes it off.
import json { Json }
import ./damage { Mark }
import ./money { Money }
import ./shop { Shop }

must only panic explicitly

pub type Hundredths = Decimal(2)

// A share of 1 or less was surely meant as a fraction, such as 0.75 for 75%.
pub type Percent = Hundredths where 1 < it <= 100
pub type Value = Money where it > 0

pub data Job {
  vehicle_value: Value,
  total_loss_percent: Percent,
  marks: Map<Text, List<Mark>>,  // By the name of their panel.
  // The panels that aren't to be replaced, unless a zone or a limit forbids a repair.
  keep: List<Text> = [],
}

pub Job is Json

pub type JobError =
  | unknown_panel(Text)
  | mark_off_panel(panel: Text, mark: Size)  // The mark's position, from 0.

pub JobError is Shown {
  fn text(self) -> Text {
    match self {
      :unknown_panel(name) => "the shop has no panel called {name}"
      :mark_off_panel(panel, mark) => "mark {mark + 1} lies outside the outline of {panel}"
    }
  }
}

// Whether the shop has each panel that's marked or kept, and every mark is on its panel.
internal spec fn Job.fits(self, shop: Shop) -> Bool {
  opaque
  (every name in @keep { shop.panels.has(name) }) and every name, marks in @marks {
    shop.panels.get(name) is some(panel)
      and every mark in marks { mark.shape.overlaps(panel.outline) }
  }
}

// Fails at the first mistake. A mark that misses its panel was put on the wrong one, or drawn in
// the wrong units, so it would miss the zones that the real damage touches.
internal fn Job.check(self, shop: Shop) {
  claim succeeds == @fits(shop)

  for name, marks in @marks {
    panel = shop.panels.get(name) else fail JobError.unknown_panel(name)
    for at, mark in marks {
      if not mark.shape.touches(panel.outline) { fail JobError.mark_off_panel(name, at) }
    }
  }

  for name in @keep {
    if not shop.panels.has(name) { fail JobError.unknown_panel(name) }
  }
}

// Whether these are the panels that have marks, each named once.
internal spec fn Job.has_damage_on_just(self, panels: [Text]) -> Bool {
  panels.all_distinct(name => name)
    and (every name, marks in @marks { marks.is_empty() or panels.has(name) })
    and every name in panels { @marks.get(name) is some(marks) and not marks.is_empty() }
}

// They're sorted by name, so that the order in which they were marked decides nothing.
internal fn Job.damaged_panels(self) -> List<Text> {
  claim @has_damage_on_just(result)

  @marks.keys().filter(name => not @marks_on(name).is_empty()).sorted()
}

internal fn Job.marks_on(self, panel: Str) -> [Mark] { @marks.get(panel) else [] }

// Whether a cost is at least the insurer's share of the car's value, with no rounding.
internal spec fn Job.is_written_off_by(self, cost: Money) -> Bool {
  cost.units * 100 * 100 >= @vehicle_value.units * @total_loss_percent.units
}

// The lowest bill that makes the car a total loss.
internal fn Job.threshold(self) -> Money {
  claim every cost: Money { (cost >= result) == @is_written_off_by(cost) }

  @vehicle_value.mul_div(@total_loss_percent.units, 100 * 100, :up) else never
}
