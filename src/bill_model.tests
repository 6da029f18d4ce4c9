// A small model of the bill alone, for the choice between repair and replacement. Its cars have
// four panels with at most one round dent each, so a failure shrinks to a case that's easy to read.
// It shares none of the code. whole_model.tests covers measuring, paintless repair and `keep` too.
import ./choosing { Comparison }
import ./damage { Mark }
import ./drawing { circle, dent, rectangle }
import ./estimate { estimate }
import ./job { Job }
import ./money { Money }
import ./orders { Action }
import ./results { Estimate }
import ./shop { Limits, Material, Panel, Part, Shop }

// With so few names and prices, panels often share work, and costs often tie.
type Index = Int where 0 <= it <= 3
type Cost = Int where 0 <= it <= 6

// Panel n is also part n, unless `is_part` is false, in which case that part is something else.
data Entry {
  is_part: Bool,
  dent: Dent,
  replacement_cost: Cost,
  repair_needs: Index,
  replacement_needs: Index,
  disturbs: Index?,
  refit_cost: Cost,
  part_needs: Index?,
  part_disturbs: Index?,
  operation_cost: Cost,
}

table Dent   | x: Int | diameter: Int | is_forbidden: Bool {
  absent     | 0      | 0             | false
  small      | 50     | 2             | false
  medium     | 50     | 7             | false
  large      | 50     | 12            | false
  over_limit | 50     | 13            | true
  in_zone    | 11     | 2             | true
}

fn part_name(entries: [Entry], at: Int) -> Text {
  if entries[at].is_part { "panel {at}" } else { "part {at}" }
}

fn shop_of(entries: [Entry]) -> Shop {
  limits = Limits { size: 12, depth: 5, crease_length: 0, tear_length: 0 }
  var shop = Shop { merge_within: 0, materials: Map(), panels: Map() }
  shop.materials["steel"] = Material { limits, repair_base: 1, repair_per_mm: 1 }
  for at, entry in entries {
    shop.panels["panel {at}"] = Panel {
      material: "steel",
      outline: rectangle(0, 0, 100, 100),
      forbidden_zones: Map.of_pairs([("edge", rectangle(0, 0, 10, 100))]),
      repair_needs: ["operation {entry.repair_needs}"],
      replacement_cost: Money(entry.replacement_cost),
      replacement_needs: ["operation {entry.replacement_needs}"],
      disturbs: if entry.disturbs is some(n) { [part_name(entries, n)] } else { [] },
    }

    shop.parts[part_name(entries, at)] = Part {
      refit_cost: Money(entry.refit_cost),
      needs: if entry.part_needs is some(n) { ["operation {n}"] } else { [] },
      disturbs: if entry.part_disturbs is some(n) { [part_name(entries, n)] } else { [] },
    }

    shop.operations["operation {at}"] = Money(entry.operation_cost)
  }

  shop
}

fn job_of(entries: [Entry], order: [Int]) -> Job {
  var marks = Map<Text, List<Mark>>()
  for at in order {
    drawn = entries[at].dent
    marks["panel {at}"] = if drawn == :absent {
      []
    } else {
      [dent(circle(drawn.x, 50, drawn.diameter))]
    }
  }

  Job { vehicle_value: 50, total_loss_percent: 60, marks }
}

// Ticks off each part and operation that's needed, and then adds up the ticks.
fn model_total(entries: [Entry], actions: [Action?]) -> Money {
  var comes_off = [false; 4], is_needed = [false; 4], total = 0
  for at, entry in entries {
    if actions[at] == :repair {
      total += 1 + entry.dent.diameter
      is_needed[entry.repair_needs] = true
    } else if actions[at] == :replace {
      total += entry.replacement_cost
      is_needed[entry.replacement_needs] = true
      if entry.is_part { comes_off[at] = true }
      if entry.disturbs is some(part) { comes_off[part] = true }
    }
  }

  for _ in entries {
    for at, entry in entries {
      if comes_off[at] and entry.part_disturbs is some(part) { comes_off[part] = true }
      if comes_off[at] and entry.part_needs is some(operation) { is_needed[operation] = true }
    }
  }

  for at, entry in entries {
    if comes_off[at] and not (entry.is_part and actions[at] == :replace) {
      total += entry.refit_cost
    }

    if is_needed[at] { total += entry.operation_cost }
  }

  Money(total)
}

fn actions_in(result: Estimate) -> List<Action?> {
  List.filled_by(
    4,
    at => result.verdicts.first_where(verdict => verdict.panel == "panel {at}")?.action,
  )
}

test "the bill matches the model's, and no single change would lower it" (entries: [Entry; 4]) {
  result = estimate(shop_of(entries), job_of(entries, [0, 1, 2, 3]))
  actions = actions_in(result)
  expect result.verdicts.size == entries.count(entry => entry.dent != :absent)
  expect result.bill.total == model_total(entries, actions)
  expect result.is_total_loss == (result.bill.total >= 30)

  for at, entry in entries {
    if entry.dent == :absent {
      expect actions[at] is none
    } else if entry.dent.is_forbidden {
      expect actions[at] == :replace
    } else {
      var trial = copy actions
      trial[at] = :repair
      repaired = model_total(entries, trial)
      trial[at] = :replace
      replaced = model_total(entries, trial)
      expect actions[at] == if replaced < repaired { :replace } else { :repair }
      expect result.verdicts.first_where(verdict => verdict.panel == "panel {at}") is some(verdict)
        and verdict.reasons
          == [:cost(Comparison { bill_if_repaired: repaired, bill_if_replaced: replaced })]
    }
  }
}

test "the bill is no more than for repairing all that may be, or for replacing everything" (
  entries: [Entry; 4],
) {
  total = estimate(shop_of(entries), job_of(entries, [0, 1, 2, 3])).bill.total
  for preferred in [Action.repair, Action.replace] {
    actions: List<Action?> = entries.map(entry => if entry.dent == :absent {
      none
    } else if entry.dent.is_forbidden {
      :replace
    } else {
      preferred
    })

    expect total <= model_total(entries, actions)
  }
}

test "the order in which panels were marked changes nothing" (entries: [Entry; 4]) {
  shop = shop_of(entries)
  expect estimate(shop, job_of(entries, [0, 1, 2, 3]))
    == estimate(shop, job_of(entries, [3, 1, 0, 2]))
}
