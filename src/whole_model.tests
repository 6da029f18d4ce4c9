// Checks every field of an estimate, for made-up cars, against a model that shares none of the
// code.
import random
import ./billing { Task }
import ./cheapest { cheapest_orders }
import ./choosing { Comparison, choose }
import ./damage { Damage, Kind, Mark, Tenths }
import ./estimate { Estimate, Reason, estimate }
import ./inspection { Excess, Measure, ZoneContact }
import ./job { Job }
import ./money { Money, Price }
import ./random_cars { add_paintless, close_calls, random_job, random_shop }
import ./shop { Shop }
import ./tracing { traced_gap, traced_length, traced_span }

// Each mark takes the lowest label of any that's close to it, until the labels have spread.
fn model_damage(marks: [Mark], gap: Int) -> List<Damage> {
  is_close = marks.map(a => marks.map(b => traced_gap(a.shape, b.shape) <= gap))
  positions: List<Size> = List.filled_by(marks.size, at => at)
  var labels = copy positions
  for _ in marks {
    for i in positions {
      for j in positions {
        if is_close[i][j] { labels[i] = min(labels[i], labels[j]) }
      }
    }
  }

  positions.filter(at => labels[at] == at).map(first => {
    group = positions.filter(at => labels[at] == first)
    members = group.map(at => marks[at])
    tears = members.filter(mark => mark.kind == :tear).map(mark => mark.shape)
    Damage {
      marks: group,
      size: span_of_kinds(members, Kind.all),
      depth: members.map(mark => mark.depth).sorted()[members.size - 1],
      crease_length: span_of_kinds(members, [:crease]),
      tear_length: max(traced_span(tears), traced_length(tears)),
    }
  })
}

fn span_of_kinds(marks: [Mark], kinds: [Kind]) -> Int {
  traced_span(marks.filter(mark => kinds.has(mark.kind)).map(mark => mark.shape))
}

fn model_objections(shop: Shop, name: Text, marks: [Mark], damage: [Damage]) -> List<Reason> {
  var reasons = List<Reason>()
  for at, mark in marks {
    for zone, shape in shop.panels[name].forbidden_zones {
      if traced_gap(mark.shape, shape) == 0 {
        reasons.push(:forbidden_zone(ZoneContact { mark: at, zone }))
      }
    }
  }

  limits = shop.materials[shop.panels[name].material].limits
  for piece in damage {
    rows: List<(Measure, Tenths, Tenths)> = [
      (:size, Tenths(piece.size), Tenths(limits.size)),
      (:depth, piece.depth, limits.depth),
      (:crease_length, Tenths(piece.crease_length), Tenths(limits.crease_length)),
      (:tear_length, Tenths(piece.tear_length), Tenths(limits.tear_length)),
    ]

    for (measure, found, limit) in rows {
      if found > limit {
        reasons.push(:over_limit(Excess { marks: piece.marks, measure, found, limit }))
      }
    }
  }

  reasons
}

// Each task that the orders call for, with its price in cents.
fn model_charges(shop: Shop, orders: [Task], repair_cents: Map<Task, Int>) -> Map<Task, Int> {
  var charges = Map<Task, Int>(), parts = Set<Text>(), operations = Set<Text>()
  for name, panel in shop.panels {
    if orders.has(:paintless(name)) and panel.paintless is some(terms) {
      charges[:paintless(name)] = repair_cents[:paintless(name)]
      operations.extend(terms.needs)
      parts.extend(terms.disturbs)
    } else if orders.has(:repair(name)) {
      charges[:repair(name)] = repair_cents[:repair(name)]
      operations.extend(panel.repair_needs)
    } else if orders.has(:replace(name)) {
      charges[:replace(name)] = panel.replacement_cost.units
      operations.extend(panel.replacement_needs)
      parts.extend(panel.disturbs + [name])
    }
  }

  for _ in 0..shop.parts.size {
    for name, part in shop.parts {
      if not parts.has(name) { continue }
      charges[:refit(name)] = if charges.has(:replace(name)) { 0 } else { part.refit_cost.units }
      operations.extend(part.needs)
      parts.extend(part.disturbs)
    }
  }

  for name in operations { charges[:operation(name)] = shop.operations[name].units }
  charges
}

fn total_of(charges: Map<Task, Int>) -> Money { Money.units(charges.values().sum()) }

// The model doesn't search for the actions, but checks that each is right given the others.
fn checked_estimate(shop: Shop, job: Job) -> Estimate {
  result = estimate(shop, job)
  damaged = job.marks.keys().filter(name => job.marks[name].size > 0).sorted()
  expect result.verdicts.map(verdict => verdict.panel) == damaged

  var repair_cents = Map<Task, Int>(), orders = List<Task>()
  for verdict in result.verdicts {
    name = verdict.panel
    expect verdict.damage == model_damage(job.marks[name], shop.merge_within)
    material = shop.materials[shop.panels[name].material]
    repair_cents[:repair(name)] = material.repair_base.units * verdict.damage.size
      + material.repair_per_mm.units * verdict.damage.sum(piece => piece.size)
    orders.push(if verdict.action == :repair { :repair(name) } else { :replace(name) })
  }

  for at, verdict in result.verdicts {
    work = model_charges(shop, [orders[at]], repair_cents).keys()
    expect Set.of(verdict.work) == Set.of(work) and verdict.work.size == work.size

    objections = model_objections(shop, verdict.panel, job.marks[verdict.panel], verdict.damage)
    if objections.is_empty() {
      var trial = copy orders
      trial[at] = :repair(verdict.panel)
      bill_if_repaired = total_of(model_charges(shop, trial, repair_cents))
      trial[at] = :replace(verdict.panel)
      bill_if_replaced = total_of(model_charges(shop, trial, repair_cents))
      expect verdict.reasons == [:cost(Comparison { bill_if_repaired, bill_if_replaced })]
      expect (verdict.action == :replace) == (bill_if_replaced < bill_if_repaired)
    } else {
      expect verdict.action == :replace and verdict.reasons == objections
    }
  }

  charges = model_charges(shop, orders, repair_cents)
  expect Map.of(result.bill.charges, charge => (charge.task, charge.cost.units)) == charges
  expect result.bill.charges.size == charges.size and result.bill.total == total_of(charges)

  share = job.vehicle_value.units * job.total_loss_percent.units
  expect result.threshold.units == (share + 9_999) / 10_000
  expect result.is_total_loss == (result.bill.total.units * 10_000 >= share)
  result
}

fn checked_car(seed: u64) -> Estimate {
  var rng = random.new(seed)
  shop = random_shop(edit rng)
  checked_estimate(shop, random_job(edit rng))
}

test "a whole estimate matches the model" (seed: u64) { _ = checked_car(seed) }

test "the made-up cars reach every kind of outcome" {
  var seen = Map<Text, Int>()
  for seed in 0..300 {
    result = checked_car(u64(seed))
    seen.increment(if result.is_total_loss { "total loss" } else { "worth mending" })
    for verdict in result.verdicts {
      if verdict.damage.any(piece => piece.marks.size >= 3) { seen.increment("three marks merged") }
      if verdict.reasons is [reason] {
        seen.increment(match reason {
          :forbidden_zone(_) => "just a zone"
          :over_limit(excess) => "just the {excess.measure.name}"
          :cost(_) => "{verdict.action.name} by cost"
        })
      }
    }
  }

  expect seen.size == 10 and seen.values().all(count => count >= 10)
}

// The total of these orders, then how many of them are replacements, and then ordinary repairs.
fn model_rank(shop: Shop, orders: [Task], repair_cents: Map<Task, Int>) -> (Money, Int, Int) {
  (
    total_of(model_charges(shop, orders, repair_cents)),
    orders.count(order => order is :replace(_)),
    orders.count(order => order is :repair(_)),
  )
}

fn expect_best_of_every_mix(shop: Shop, repair_costs: Map<Task, Price>) {
  repair_cents = Map.of(repair_costs.keys(), task => (task, repair_costs[task].units))
  panels = shop.panels.keys()

  var ways: List<List<Task>> = [[]]
  for name in panels {
    repairs = [Task.paintless(name), Task.repair(name)].filter(order => repair_costs.has(order))
    ways = (repairs + [Task.replace(name)]).flat_map(order => ways.map(way => way + [order]))
  }

  chosen = choose(shop, panels, repair_costs).map(order => order.task())
  expect ways.has(chosen)
  best = ways.map(way => model_rank(shop, way, repair_cents)).min()
  expect model_rank(shop, chosen, repair_cents) == best

  // `choose` mends single orders afterward, which could hide a mistake in the search.
  expect model_rank(shop, cheapest_orders(shop, panels, repair_costs), repair_cents) == best
}

test "no permitted orders have a lower bill, or the same bill with fewer replacements" (seed: u64) {
  var rng = random.new(seed)
  (shop, repair_costs) = close_calls(edit rng, 1 + rng.below(8))
  expect_best_of_every_mix(shop, repair_costs)
}

test "nor with paintless repair, where the next tie goes to fewer ordinary repairs" (seed: u64) {
  var rng = random.new(seed)
  var (shop, repair_costs) = close_calls(edit rng, 1 + rng.below(6))
  add_paintless(edit rng, edit shop, edit repair_costs)
  expect_best_of_every_mix(shop, repair_costs)
}
