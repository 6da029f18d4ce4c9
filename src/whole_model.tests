// Checks every field of an estimate, for made-up cars, against a model that shares none of the
// code.
import random
import ./billing { Task }
import ./choosing { Comparison, choose }
import ./damage { Damage, Mark, Tenths, merge }
import ./drawing { dent, rectangle }
import ./estimate { estimate }
import ./inspection { Excess, Measure, ZoneContact }
import ./job { Job }
import ./money { Money, Price }
import ./orders { Action }
import ./paintless { Assessment, Failure, TooManyDents, UnsuitableMark }
import ./random_cars {
  add_paintless, choices_for, close_calls, hail_car, random_job, random_keep, random_mark,
  random_shop,
}
import ./report { as_text }
import ./results { Estimate, Reason }
import ./search/best_mix { best_mix }
import ./shop { Paintless, Shop }
import ./tracing { traced_gap, traced_groups, traced_length, traced_run, traced_span }

fn model_damage(marks: [Mark], gap: Int) -> List<Damage> {
  traced_groups(marks.map(mark => mark.shape), gap).map(group => {
    members = group.map(at => marks[at])
    tears = members.filter(mark => mark.kind == :tear).map(mark => mark.shape)
    creases = members.filter(mark => mark.kind == :crease).map(mark => mark.shape)
    Damage {
      marks: group,
      size: traced_span(members.map(mark => mark.shape)),
      depth: members.map(mark => mark.depth).sorted()[members.size - 1],
      crease_length: traced_run(creases, gap),
      tear_length: max(traced_run(tears, gap), traced_length(tears)),
    }
  })
}

fn model_objections(shop: Shop, name: Text, marks: [Mark], damage: [Damage]) -> List<Reason> {
  var reasons = List<Reason>()
  for at, mark in marks {
    for zone, shape in shop.panels[name].forbidden_zones {
      if traced_gap(mark.shape, shape) == 0 {
        reasons.push(:forbidden_zone(ZoneContact { mark: at, zone }))
      }
    }
  }

  limits = shop.materials[shop.panels[name].material].limits
  for piece in damage {
    rows: List<(Measure, Tenths, Tenths)> = [
      (:size, Tenths(piece.size), Tenths(limits.size)),
      (:depth, piece.depth, limits.depth),
      (:crease_length, Tenths(piece.crease_length), Tenths(limits.crease_length)),
      (:tear_length, Tenths(piece.tear_length), Tenths(limits.tear_length)),
    ]

    for (measure, found, limit) in rows {
      if found > limit {
        reasons.push(:over_limit(Excess { marks: piece.marks, measure, found, limit }))
      }
    }
  }

  reasons
}

// Lists every failure in the ticket's order, and keeps the first.
fn model_assessment(marks: [Mark], terms: Paintless) -> Assessment {
  dents = model_damage(marks, 0)
  var failures = List<Failure>()
  for at, mark in marks {
    if not (mark.kind == :dent and mark.paint_intact) {
      failures.push(:unsuitable_mark(UnsuitableMark { mark: at }))
    }
  }

  for dent in dents {
    rows: List<(Measure, Tenths, Tenths)> = [
      (:size, Tenths(dent.size), Tenths(terms.size)),
      (:depth, dent.depth, terms.depth),
    ]
    for (measure, found, limit) in rows {
      if found > limit {
        failures.push(:over_limit(Excess { marks: dent.marks, measure, found, limit }))
      }
    }
  }

  most = terms.prices[terms.prices.size - 1].up_to
  if dents.size > most {
    failures.push(:too_many_dents(TooManyDents { found: dents.size, limit: most }))
  }

  oversize = dents.filter(dent => dent.size > terms.oversize_above).size
  Assessment { dents, oversize, failure: failures.first() }
}

fn model_paintless_cents(dents: [Damage], terms: Paintless) -> Int {
  terms.prices[terms.prices.count(row => row.up_to < dents.size)].price.units
    + dents.sum(dent => if dent.size > terms.oversize_above {
      terms.oversize_cost.units
    } else {
      0
    })
}

// Each task that the orders call for, with its price in cents.
fn model_charges(shop: Shop, orders: [Task], repair_cents: Map<Task, Int>) -> Map<Task, Int> {
  var charges = Map<Task, Int>(), parts = Set<Text>(), operations = Set<Text>()
  for name, panel in shop.panels {
    if orders.has(:paintless(name)) and panel.paintless is some(terms) {
      charges[:paintless(name)] = repair_cents[:paintless(name)]
      operations.extend(terms.needs)
      parts.extend(terms.disturbs)
    } else if orders.has(:repair(name)) {
      charges[:repair(name)] = repair_cents[:repair(name)]
      operations.extend(panel.repair_needs)
    } else if orders.has(:replace(name)) {
      charges[:replace(name)] = panel.replacement_cost.units
      operations.extend(panel.replacement_needs)
      parts.extend(panel.disturbs + [name])
    }
  }

  for _ in 0..shop.parts.size {
    for name, part in shop.parts {
      if not parts.has(name) { continue }
      charges[:refit(name)] = if charges.has(:replace(name)) { 0 } else { part.refit_cost.units }
      operations.extend(part.needs)
      parts.extend(part.disturbs)
    }
  }

  for name in operations { charges[:operation(name)] = shop.operations[name].units }
  charges
}

fn total_of(charges: Map<Task, Int>) -> Money { Money.units(charges.values().sum()) }

// The model doesn't search for the actions, but checks that each is right given the others.
fn checked_estimate(shop: Shop, job: Job) -> Estimate {
  result = estimate(shop, job)
  damaged = job.marks.keys().filter(name => job.marks[name].size > 0).sorted()
  expect result.verdicts.map(verdict => verdict.panel) == damaged

  var repair_cents = Map<Task, Int>(), orders = List<Task>()
  for verdict in result.verdicts {
    name = verdict.panel
    expect verdict.damage == model_damage(job.marks[name], shop.merge_within)
    material = shop.materials[shop.panels[name].material]
    repair_cents[:repair(name)] = material.repair_base.units * verdict.damage.size
      + material.repair_per_mm.units * verdict.damage.sum(piece => piece.size)
    orders.push(match verdict.action {
      :paintless => :paintless(name)
      :repair => :repair(name)
      :replace => :replace(name)
    })

    marks = job.marks[name]
    if shop.panels[name].paintless is some(terms)
        and model_objections(shop, name, marks, verdict.damage).is_empty()
        and marks.any(mark => mark.paint_intact) {
      assessment = model_assessment(marks, terms)
      expect verdict.paintless == assessment
      if assessment.failure is none {
        repair_cents[:paintless(name)] = model_paintless_cents(assessment.dents, terms)
      }
    } else {
      expect verdict.paintless is none
    }
  }

  for at, verdict in result.verdicts {
    work = model_charges(shop, [orders[at]], repair_cents).keys()
    expect Set.of(verdict.work) == Set.of(work) and verdict.work.size == work.size

    objections = model_objections(shop, verdict.panel, job.marks[verdict.panel], verdict.damage)
    if objections.is_empty() {
      var trial = copy orders
      trial[at] = :repair(verdict.panel)
      bill_if_repaired = total_of(model_charges(shop, trial, repair_cents))
      trial[at] = :replace(verdict.panel)
      bill_if_replaced = total_of(model_charges(shop, trial, repair_cents))
      var comparison = Comparison { bill_if_repaired, bill_if_replaced }
      var bills: List<(Action, Money)> = [(:repair, bill_if_repaired), (:replace, bill_if_replaced)]
      trial[at] = :paintless(verdict.panel)
      if repair_cents.has(trial[at]) {
        bill_if_paintless = total_of(model_charges(shop, trial, repair_cents))
        comparison.bill_if_paintless = bill_if_paintless
        bills.insert(0, (:paintless, bill_if_paintless))
      }

      if job.keep.has(verdict.panel) { bills.retain(((action, _)) => action != :replace) }
      expect verdict.reasons == [:cost(comparison)]
      expect verdict.action == bills.sorted_by(((_, bill)) => bill)[0].0
    } else {
      expect verdict.action == :replace and verdict.reasons == objections
    }
  }

  charges = model_charges(shop, orders, repair_cents)
  expect Map.of(result.bill.charges, charge => (charge.task, charge.cost.units)) == charges
  expect result.bill.charges.size == charges.size and result.bill.total == total_of(charges)

  share = job.vehicle_value.units * job.total_loss_percent.units
  expect result.threshold.units == (share + 9_999) / 10_000
  expect result.is_total_loss == (result.bill.total.units * 10_000 >= share)
  result
}

fn checked_car(seed: u64) -> Estimate {
  var rng = random.new(seed)
  shop = random_shop(edit rng)
  checked_estimate(shop, random_job(edit rng))
}

test "a whole estimate matches the model" (seed: u64) { _ = checked_car(seed) }

test "the made-up cars reach every kind of outcome" {
  var seen = Map<Text, Int>()
  for seed in 0..300 {
    result = checked_car(u64(seed))
    seen.increment(if result.is_total_loss { "total loss" } else { "worth mending" })
    for verdict in result.verdicts {
      if verdict.damage.any(piece => piece.marks.size >= 3) { seen.increment("three marks merged") }
      if verdict.reasons is [reason] {
        seen.increment(match reason {
          :forbidden_zone(_) => "just a zone"
          :over_limit(excess) => "just the {excess.measure.name}"
          :cost(_) => "{verdict.action.name} by cost"
        })
      }
    }
  }

  expect seen.size == 10 and seen.values().all(count => count >= 10)
}

// One large dent makes them a single piece, which seldom happens on the made-up cars.
test "the tears and creases in a dent are measured by their runs, as the model does it" (
  seed: u64,
) {
  var rng = random.new(seed)
  var marks = List.filled_by(rng.below(12), _ => random_mark(edit rng))
  marks.insert(rng.below(marks.size + 1), dent(rectangle(0, 0, 60, 60)))
  gap = each(0, 1 + rng.below(20))
  expect merge(marks, gap) == model_damage(marks, gap)
}

fn checked_hail_car(seed: u64) -> Estimate {
  var rng = random.new(seed)
  (shop, job) = hail_car(edit rng)
  checked_estimate(shop, job)
}

test "a whole estimate with paintless repair matches the model" (seed: u64) {
  _ = checked_hail_car(seed)
}

test "the made-up hail reaches every kind of outcome" {
  var seen = Map<Text, Int>()
  for seed in 0..300 {
    for verdict in checked_hail_car(u64(seed)).verdicts {
      assessment = verdict.paintless else continue
      if assessment.dents.any(dent => dent.marks.size > 1) { seen.increment("marks that touch") }
      if assessment.dents.size > verdict.damage.size { seen.increment("two dents in one piece") }
      seen.increment(match assessment.failure {
        none => "{verdict.action.name} by cost"
        some(:unsuitable_mark(_)) => "a mark"
        some(:over_limit(excess)) => "the {excess.measure.name}"
        some(:too_many_dents(_)) => "the count"
      })
    }
  }

  expect seen.size == 9 and seen.values().all(count => count >= 10)
}

// Half of its panels are nearly free to replace, or few replacements would beat a paintless repair.
fn car_with_list(seed: u64) -> (Shop, Job) {
  var rng = random.new(seed)
  var (shop, job) = hail_car(edit rng)
  for name in shop.panels.keys() {
    if rng.below(2) == 0 { shop.panels[name].replacement_cost = 1 }
  }

  (shop, Job { ..job, keep: random_keep(edit rng, shop) })
}

test "a whole estimate with kept panels matches the model" (seed: u64) {
  (shop, job) = car_with_list(seed)
  _ = checked_estimate(shop, job)
}

test "the made-up lists reach every kind of outcome" {
  var seen = Map<Text, Int>()
  for seed in 0..300 {
    (shop, job) = car_with_list(u64(seed))
    unlisted = estimate(shop, Job { ..job, keep: [] }).verdicts
    for at, verdict in checked_estimate(shop, job).verdicts {
      if not job.keep.has(verdict.panel) { continue }
      was_replaced = unlisted[at].action == :replace
      seen.increment(
        "{verdict.action.name}, {if was_replaced { "was" } else { "wasn't" }} replaced"
      )
    }
  }

  expect seen.size == 5 and seen.values().all(count => count >= 5)
}

// What the report has after its conclusion, checked against a run of the same job with no list.
fn checked_last_line(seed: u64) -> Text? {
  (shop, job) = car_with_list(seed)
  (result, unlisted) = (estimate(shop, job), estimate(shop, Job { ..job, keep: [] }))
  var expected = List<Text>()
  if unlisted.bill.total < result.bill.total {
    bill = unlisted.bill.total.text().with_commas()
    verb = if unlisted.is_total_loss { "is" } else { "is not" }
    expected.push("With no panels kept, the bill would be {bill}, which {verb} a total loss.")
  }

  expect (result.with_none_kept is not none) == (expected.size == 1)
  text = as_text(result)
  last_block = text.split_text("\n\n").last() else panic("a report isn't empty")
  expect last_block.lines()[1..].map(line => "{line}") == expected
  expected.first()
}

test "the report gives the bill with no list just if that's lower" (seed: u64) {
  _ = checked_last_line(seed)
}

test "the made-up lists reach each way for a report to end" {
  var seen = Map<Text, Int>()
  for seed in 0..300 {
    seen.increment(match checked_last_line(u64(seed)) {
      none => "no line"
      some(line) => if line.ends_with("is a total loss.") { "total loss" } else { "worth mending" }
    })
  }

  expect seen.size == 3 and seen.values().all(count => count >= 10)
}

test "keeping one more panel never lowers a bill, or changes how damage is judged" (seed: u64) {
  var (shop, job) = car_with_list(seed)
  var result = estimate(shop, job)
  while job.keep.pop() is not none {
    without = estimate(shop, job)
    expect without.bill.total <= result.bill.total
    expect without.verdicts.map(verdict => (verdict.damage, verdict.paintless))
      == result.verdicts.map(verdict => (verdict.damage, verdict.paintless))
    result = without
  }
}

test "offering paintless repair never raises a bill" (seed: u64) {
  var rng = random.new(seed)
  var (shop, job) = hail_car(edit rng)
  if each(false, true) { job.keep = random_keep(edit rng, shop) }
  var total = estimate(shop, job).bill.total
  for name in shop.panels.keys() {
    shop.panels[name].paintless = none
    without = estimate(shop, job).bill.total
    expect total <= without
    total = without
  }
}

test "an entry changes nothing without intact paint, and nor does intact paint without an entry" (
  seed: u64,
) {
  var rng = random.new(seed)
  (shop, job) = hail_car(edit rng)
  var plain_shop = copy shop, plain_job = copy job
  for name in shop.panels.keys() {
    plain_shop.panels[name].paintless = none
    for edit mark in plain_job.marks[name] { mark.paint_intact = false }
  }

  plain = estimate(plain_shop, plain_job)
  expect estimate(shop, plain_job) == plain and estimate(plain_shop, job) == plain
}

// The total of these orders, then how many of them are replacements, and then ordinary repairs.
fn model_rank(shop: Shop, orders: [Task], repair_cents: Map<Task, Int>) -> (Money, Int, Int) {
  (
    total_of(model_charges(shop, orders, repair_cents)),
    orders.count(order => order is :replace(_)),
    orders.count(order => order is :repair(_)),
  )
}

fn expect_best_of_every_mix(shop: Shop, repair_costs: Map<Task, Price>, keep: [Text] = []) {
  repair_cents = Map.of(repair_costs.keys(), task => (task, repair_costs[task].units))
  panels = shop.panels.keys()

  var ways: List<List<Task>> = [[]]
  for name in panels {
    repairs = [Task.paintless(name), Task.repair(name)].filter(order => repair_costs.has(order))
    ways = (repairs + [Task.replace(name)]).flat_map(order => ways.map(way => way + [order]))
  }

  for name in keep {
    if repair_costs.has(:repair(name)) { ways.retain(way => not way.has(:replace(name))) }
  }

  choices = choices_for(panels, repair_costs, keep)
  chosen = choose(shop, choices, repair_costs).map(order => order.task())
  expect ways.has(chosen)
  best = ways.map(way => model_rank(shop, way, repair_cents)).min()
  expect model_rank(shop, chosen, repair_cents) == best

  // `choose` mends single orders afterward, which could hide a mistake in the search.
  found = best_mix(shop, choices, repair_costs).map(order => order.task())
  expect found.size == panels.size and ways.any(way => Set.of(way) == Set.of(found))
  expect model_rank(shop, found, repair_cents) == best
}

test "no permitted orders have a lower bill, or the same bill with fewer replacements" (seed: u64) {
  var rng = random.new(seed)
  (shop, repair_costs) = close_calls(edit rng, 1 + rng.below(8))
  expect_best_of_every_mix(shop, repair_costs)
}

test "nor with paintless repair, where the next tie goes to fewer ordinary repairs" (seed: u64) {
  var rng = random.new(seed)
  var (shop, repair_costs) = close_calls(edit rng, 1 + rng.below(6))
  add_paintless(edit rng, edit shop, edit repair_costs)
  expect_best_of_every_mix(shop, repair_costs)
}

test "nor among those that a list of kept panels allows" (seed: u64) {
  var rng = random.new(seed)
  var (shop, repair_costs) = close_calls(edit rng, 1 + rng.below(6))
  if each(false, true) { add_paintless(edit rng, edit shop, edit repair_costs) }
  expect_best_of_every_mix(shop, repair_costs, random_keep(edit rng, shop))
}
