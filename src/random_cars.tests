// Makes up shops and jobs that have a little of everything. The panels are small and the names are
// few, so marks often merge or touch a zone, and panels often share work.
import random { Rng }
import ./billing { Task }
import ./damage { Kind, Mark, Tenths }
import ./drawing { rectangle }
import ./job { Hundredths, Job }
import ./money { Money, Price }
import ./orders { Choice }
import ./shapes { Shape }
import ./shop { Limits, Material, Paintless, Panel, Part, PriceRow, Shop }
import ./tracing { Form, Sketch, traced_loop, traced_twist }

const materials: List<Text> = ["steel", "aluminum", "plastic"]
const panels: List<Text> = ["wing", "door", "hood", "bumper"]

// Two of the parts are panels too, and an operation shares a part's name.
const parts: List<Text> = ["bumper", "wing", "lamp", "radar", "trim"]
const operations: List<Text> = ["paint", "weld", "aim", "radar"]

pub fn one_of<T: Copy>(edit rng: Rng, choices: [T]) -> T { choices[rng.below(choices.size)] }

// A name may be repeated.
fn some_of(edit rng: Rng, names: [Text]) -> List<Text> {
  List.filled_by(rng.below(3), _ => one_of(edit rng, names))
}

// A list of panels to keep, in any order and with repeats. It may be empty, or have them all.
pub fn random_keep(edit rng: Rng, shop: Shop) -> List<Text> {
  names = shop.panels.keys()
  List.filled_by(rng.below(names.size + 2), _ => one_of(edit rng, names))
}

fn price_below(edit rng: Rng, cents: Int) -> Price { Money.units(rng.below(cents)) }

pub fn random_shape(edit rng: Rng) -> Shape {
  var sketch = Sketch {
    form: one_of(edit rng, Form.all),
    corners: [(0, 0); 7],
    count: 3 + rng.below(5),
    width: rng.below(6),
  }

  for edit corner in sketch.corners { corner = (rng.below(5), rng.below(5)) }
  sketch.drawn(rng.below(48), rng.below(48), 1 + rng.below(3))
}

// A shop with a twisted or looped zone is refused, which shop.tests tries.
fn random_zone(edit rng: Rng) -> Shape {
  loop {
    shape = random_shape(edit rng)
    if not traced_twist(shape) and not traced_loop(shape) { return shape }
  }
}

pub fn random_mark(edit rng: Rng) -> Mark {
  Mark {
    kind: one_of(edit rng, Kind.all),
    depth: Tenths.units(rng.below(20)),
    shape: random_shape(edit rng),
  }
}

pub fn random_shop(edit rng: Rng) -> Shop {
  var shop = Shop { merge_within: rng.below(12), materials: Map(), panels: Map() }
  for name in materials {
    limits = Limits {
      size: 10 + rng.below(50),
      depth: Tenths.units(15 + rng.below(10)),
      crease_length: rng.below(60),
      tear_length: rng.below(60),
    }

    shop.materials[name] = Material {
      limits,
      repair_base: price_below(edit rng, 20_00),
      repair_per_mm: price_below(edit rng, 2_00),
    }
  }

  for name in panels {
    var forbidden_zones = Map<Text, Shape>()
    for at in 0..rng.below(3) { forbidden_zones["zone {at}"] = random_zone(edit rng) }
    shop.panels[name] = Panel {
      material: one_of(edit rng, materials),
      outline: rectangle(0, 0, 60, 60),
      forbidden_zones,
      repair_needs: some_of(edit rng, operations),
      replacement_cost: price_below(edit rng, 90_00),
      replacement_needs: some_of(edit rng, operations),
      disturbs: some_of(edit rng, parts),
    }
  }

  for name in parts {
    shop.parts[name] = Part {
      refit_cost: price_below(edit rng, 15_00),
      needs: some_of(edit rng, operations),
      disturbs: some_of(edit rng, parts),
    }
  }

  for name in operations { shop.operations[name] = price_below(edit rng, 30_00) }
  shop
}

pub fn random_job(edit rng: Rng) -> Job {
  var marks = Map<Text, List<Mark>>()
  for name in panels {
    marks[name] = List.filled_by(rng.below(7), _ => random_mark(edit rng))
  }

  Job {
    vehicle_value: Money.units(1 + rng.below(900_00)),
    total_loss_percent: Hundredths.units(1_01 + rng.below(99_00)),
    marks,
  }
}

// A shop with this many panels, and the repair costs of most of them. Shared work weighs as much as
// a panel's own prices, so one panel's choice often turns on the others', and bills often tie.
pub fn close_calls(edit rng: Rng, count: Size) -> (Shop, Map<Task, Price>) {
  var shop = random_shop(edit rng), repair_costs = Map<Task, Price>()
  pattern = copy shop.panels["door"]
  shop.panels.clear()
  shop.parts.clear()
  for name in operations { shop.operations[name] = Money(rng.below(12)) }

  // Half of the parts are panels too.
  part_names =
    List.filled_by(2 * count, at => if at % 2 == 0 { "panel {at / 2}" } else { "part {at}" })
  for name in part_names {
    shop.parts[name] = Part {
      refit_cost: Money(rng.below(6)),
      needs: if rng.below(4) == 0 { some_of(edit rng, operations) } else { [] },
      disturbs: if rng.below(4) == 0 { some_of(edit rng, part_names) } else { [] },
    }
  }

  for at in 0..count {
    shop.panels["panel {at}"] = Panel {
      ..pattern,
      repair_needs: some_of(edit rng, operations),
      replacement_cost: Money(rng.below(6)),
      replacement_needs: some_of(edit rng, operations),
      disturbs: some_of(edit rng, part_names),
    }

    if rng.below(8) > 0 { repair_costs[:repair("panel {at}")] = Money(rng.below(12)) }
  }

  (shop, repair_costs)
}

// Allows paintless repair on most of those panels that may be repaired, at prices that are as
// close.
pub fn add_paintless(edit rng: Rng, edit shop: Shop, edit repair_costs: Map<Task, Price>) {
  part_names = shop.parts.keys()
  for name in shop.panels.keys() {
    if not repair_costs.has(:repair(name)) or rng.below(4) == 0 { continue }
    price: Price = Money(rng.below(9))
    repair_costs[:paintless(name)] = price
    shop.panels[name].paintless = Paintless {
      size: 60,
      depth: 3,
      prices: [PriceRow { up_to: 1, price }],
      oversize_above: 60,
      oversize_cost: 0,
      needs: some_of(edit rng, operations),
      disturbs: some_of(edit rng, part_names),
    }
  }
}

// For tests that make up repair costs, and have no marks. Just the repairs that have a cost are
// permitted.
pub fn choices_for(
  names: [Text],
  repair_costs: Map<Task, Price>,
  keep: [Text] = [],
) -> List<Choice> {
  names.map(panel => Choice {
    panel,
    mildest: if repair_costs.has(:paintless(panel)) {
      :paintless
    } else if repair_costs.has(:repair(panel)) {
      :repair
    } else {
      :replace
    },
    is_kept: keep.has(panel),
  })
}

fn random_terms(edit rng: Rng) -> Paintless {
  var prices = List<PriceRow>(), up_to = 0, cents = 0
  for _ in 0..1 + rng.below(3) {
    up_to += 1 + rng.below(2)
    cents += rng.below(20_00)
    prices.push(PriceRow { up_to, price: Money.units(cents) })
  }

  Paintless {
    size: 8 + rng.below(30),
    depth: Tenths.units(15 + rng.below(10)),
    prices,
    oversize_above: rng.below(20),
    oversize_cost: price_below(edit rng, 10_00),
    needs: some_of(edit rng, operations),
    disturbs: some_of(edit rng, parts),
  }
}

// Most of its panels have a paintless entry, and most of its marks are dents with their paint
// intact.
pub fn hail_car(edit rng: Rng) -> (Shop, Job) {
  var shop = random_shop(edit rng), job = random_job(edit rng)
  for name in panels {
    if rng.below(6) > 0 { shop.panels[name].paintless = random_terms(edit rng) }
    for edit mark in job.marks[name] {
      if rng.below(10) > 0 { mark.kind = :dent }
      mark.paint_intact = rng.below(12) > 0
    }
  }

  (shop, job)
}

// A hail car with a `keep` list. Half of its panels are nearly free to replace, or few replacements
// would beat a paintless repair.
pub fn car_with_list(seed: u64) -> (Shop, Job) {
  var rng = random.new(seed)
  var (shop, job) = hail_car(edit rng)
  for name in shop.panels.keys() {
    if rng.below(2) == 0 { shop.panels[name].replacement_cost = 1 }
  }

  (shop, Job { ..job, keep: random_keep(edit rng, shop) })
}
