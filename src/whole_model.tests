// A slow model of every step from the marks to the total loss, with its geometry in tracing.tests.
// It shares none of the code, and checks the estimates of the cars that random_cars.tests makes up.
// If a bill is wrong, bill_model.tests may show a smaller case.
import random
import ./billing { Bill, Task }
import ./choosing { Comparison }
import ./damage { Damage, Mark, Tenths }
import ./estimate { estimate }
import ./inspection { Excess, Measure, ZoneContact }
import ./job { Job }
import ./money { Money }
import ./orders { Action }
import ./paintless { Assessment, Failure, TooManyDents, UnsuitableMark }
import ./random_cars { car_with_list, hail_car, random_job, random_shop }
import ./results { Estimate, Reason, Verdict }
import ./shop { Paintless, Shop }
import ./tracing { traced_gap, traced_groups, traced_length, traced_run, traced_span }

pub fn model_damage(marks: [Mark], gap: Int) -> List<Damage> {
  traced_groups(marks.map(mark => mark.shape), gap).map(group => {
    members = group.map(at => marks[at])
    tears = members.filter(mark => mark.kind == :tear).map(mark => mark.shape)
    creases = members.filter(mark => mark.kind == :crease).map(mark => mark.shape)
    Damage {
      marks: group,
      size: traced_span(members.map(mark => mark.shape)),
      depth: members.map(mark => mark.depth).sorted()[members.size - 1],
      crease_length: traced_run(creases, gap),
      tear_length: max(traced_run(tears, gap), traced_length(tears)),
    }
  })
}

fn model_objections(shop: Shop, name: Text, marks: [Mark], damage: [Damage]) -> List<Reason> {
  var reasons = List<Reason>()
  for at, mark in marks {
    for zone, shape in shop.panels[name].forbidden_zones {
      if traced_gap(mark.shape, shape) == 0 {
        reasons.push(:forbidden_zone(ZoneContact { mark: at, zone }))
      }
    }
  }

  limits = shop.materials[shop.panels[name].material].limits
  for piece in damage {
    rows: List<(Measure, Tenths, Tenths)> = [
      (:size, Tenths(piece.size), Tenths(limits.size)),
      (:depth, piece.depth, limits.depth),
      (:crease_length, Tenths(piece.crease_length), Tenths(limits.crease_length)),
      (:tear_length, Tenths(piece.tear_length), Tenths(limits.tear_length)),
    ]

    for (measure, found, limit) in rows {
      if found > limit {
        reasons.push(:over_limit(Excess { marks: piece.marks, measure, found, limit }))
      }
    }
  }

  reasons
}

// Lists every failure and keeps the first. Unsuitable marks come first, then each dent's size and
// depth, and then the count of dents.
fn model_assessment(marks: [Mark], terms: Paintless) -> Assessment {
  dents = model_damage(marks, 0)
  var failures = List<Failure>()
  for at, mark in marks {
    if not (mark.kind == :dent and mark.paint_intact) {
      failures.push(:unsuitable_mark(UnsuitableMark { mark: at }))
    }
  }

  for dent in dents {
    rows: List<(Measure, Tenths, Tenths)> = [
      (:size, Tenths(dent.size), Tenths(terms.size)),
      (:depth, dent.depth, terms.depth),
    ]
    for (measure, found, limit) in rows {
      if found > limit {
        failures.push(:over_limit(Excess { marks: dent.marks, measure, found, limit }))
      }
    }
  }

  most = terms.prices[terms.prices.size - 1].up_to
  if dents.size > most {
    failures.push(:too_many_dents(TooManyDents { found: dents.size, limit: most }))
  }

  oversize = dents.filter(dent => dent.size > terms.oversize_above).size
  Assessment { dents, oversize, failure: failures.first() }
}

fn model_paintless_cents(dents: [Damage], terms: Paintless) -> Int {
  terms.prices[terms.prices.count(row => row.up_to < dents.size)].price.units
    + dents.sum(dent => if dent.size > terms.oversize_above {
      terms.oversize_cost.units
    } else {
      0
    })
}

// Each task that the orders call for, with its price in cents.
fn model_charges(shop: Shop, orders: [Task], repair_cents: Map<Task, Int>) -> Map<Task, Int> {
  var charges = Map<Task, Int>(), parts = Set<Text>(), operations = Set<Text>()
  for name, panel in shop.panels {
    if orders.has(:paintless(name)) and panel.paintless is some(terms) {
      charges[:paintless(name)] = repair_cents[:paintless(name)]
      operations.extend(terms.needs)
      parts.extend(terms.disturbs)
    } else if orders.has(:repair(name)) {
      charges[:repair(name)] = repair_cents[:repair(name)]
      operations.extend(panel.repair_needs)
    } else if orders.has(:replace(name)) {
      charges[:replace(name)] = panel.replacement_cost.units
      operations.extend(panel.replacement_needs)
      parts.extend(panel.disturbs + [name])
    }
  }

  for _ in 0..shop.parts.size {
    for name, part in shop.parts {
      if not parts.has(name) { continue }
      charges[:refit(name)] = if charges.has(:replace(name)) { 0 } else { part.refit_cost.units }
      operations.extend(part.needs)
      parts.extend(part.disturbs)
    }
  }

  for name in operations { charges[:operation(name)] = shop.operations[name].units }
  charges
}

pub fn model_total(shop: Shop, orders: [Task], repair_cents: Map<Task, Int>) -> Money {
  Money.units(model_charges(shop, orders, repair_cents).values().sum())
}

// What the model finds on one panel.
data Facts { damage: List<Damage>, objections: List<Reason>, paintless: Assessment? }

fn model_facts(shop: Shop, name: Text, marks: [Mark]) -> Facts {
  damage = model_damage(marks, shop.merge_within)
  objections = model_objections(shop, name, marks, damage)
  var paintless: Assessment? = none
  if shop.panels[name].paintless is some(terms)
      and objections.is_empty()
      and marks.any(mark => mark.paint_intact) {
    paintless = model_assessment(marks, terms)
  }

  Facts { damage, objections, paintless }
}

// The price of each panel's repair, and of its paintless repair if that's allowed.
fn model_repair_cents(shop: Shop, panels: Map<Text, Facts>) -> Map<Task, Int> {
  var cents = Map<Task, Int>()
  for name, facts in panels {
    material = shop.materials[shop.panels[name].material]
    cents[:repair(name)] = material.repair_base.units * facts.damage.size
      + material.repair_per_mm.units * facts.damage.sum(piece => piece.size)
    if facts.paintless is some(assessment)
        and assessment.failure is none
        and shop.panels[name].paintless is some(terms) {
      cents[:paintless(name)] = model_paintless_cents(assessment.dents, terms)
    }
  }

  cents
}

fn model_task(verdict: Verdict) -> Task {
  match verdict.action {
    :paintless => :paintless(verdict.panel)
    :repair => :repair(verdict.panel)
    :replace => :replace(verdict.panel)
  }
}

// The bill with each action on one panel. `others` are the orders for the rest.
fn model_comparison(
  shop: Shop,
  name: Text,
  others: [Task],
  repair_cents: Map<Task, Int>,
) -> Comparison {
  Comparison {
    bill_if_repaired: model_total(shop, others + [Task.repair(name)], repair_cents),
    bill_if_replaced: model_total(shop, others + [Task.replace(name)], repair_cents),
    bill_if_paintless: if repair_cents.has(:paintless(name)) {
      model_total(shop, others + [Task.paintless(name)], repair_cents)
    } else {
      none
    },
  }
}

// The sort is stable, so a tie goes to the action that's listed first.
fn model_action(comparison: Comparison, is_kept: Bool) -> Action {
  var bills = List<(Action, Money)>()
  if comparison.bill_if_paintless is some(bill) { bills.push((:paintless, bill)) }
  bills.push((:repair, comparison.bill_if_repaired))
  if not is_kept { bills.push((:replace, comparison.bill_if_replaced)) }
  bills.sorted_by(((_, bill)) => bill)[0].0
}

// The model doesn't search for the actions, but checks that each is right given the others.
// search/best_mix.tests checks the search, and keep.tests checks the bill with no panels kept.
fn checked_estimate(shop: Shop, job: Job) -> Estimate {
  result = estimate(shop, job)
  damaged = job.marks.keys().filter(name => job.marks[name].size > 0).sorted()
  expect result.verdicts.map(verdict => verdict.panel) == damaged

  panels = Map.of(damaged, name => (name, model_facts(shop, name, job.marks[name])))
  repair_cents = model_repair_cents(shop, panels)
  orders = result.verdicts.map(verdict => model_task(verdict))
  for verdict in result.verdicts {
    is_kept = job.keep.has(verdict.panel)
    expect_verdict(verdict, panels[verdict.panel], is_kept, shop, orders, repair_cents)
  }

  expect_bill(result.bill, shop, orders, repair_cents)
  expect_total_loss(result, job)
  result
}

fn expect_verdict(
  verdict: Verdict,
  facts: Facts,
  is_kept: Bool,
  shop: Shop,
  orders: [Task],
  repair_cents: Map<Task, Int>,
) {
  expect verdict.damage == facts.damage and verdict.paintless == facts.paintless

  work = model_charges(shop, [model_task(verdict)], repair_cents).keys()
  expect Set.of(verdict.work) == Set.of(work) and verdict.work.size == work.size

  if facts.objections.is_empty() {
    others = orders.filter(order => order != model_task(verdict))
    comparison = model_comparison(shop, verdict.panel, others, repair_cents)
    expect verdict.reasons == [:cost(comparison)]
    expect verdict.action == model_action(comparison, is_kept)
  } else {
    expect verdict.action == :replace and verdict.reasons == facts.objections
  }
}

fn expect_bill(bill: Bill, shop: Shop, orders: [Task], repair_cents: Map<Task, Int>) {
  charges = model_charges(shop, orders, repair_cents)
  expect Map.of(bill.charges, charge => (charge.task, charge.cost.units)) == charges
  expect bill.charges.size == charges.size and bill.total == model_total(shop, orders, repair_cents)
}

fn expect_total_loss(result: Estimate, job: Job) {
  share = job.vehicle_value.units * job.total_loss_percent.units
  expect result.threshold.units == (share + 9_999) / 10_000
  expect result.is_total_loss == (result.bill.total.units * 10_000 >= share)
}

fn checked_car(seed: u64) -> Estimate {
  var rng = random.new(seed)
  shop = random_shop(edit rng)
  checked_estimate(shop, random_job(edit rng))
}

test "a whole estimate matches the model" (seed: u64) { _ = checked_car(seed) }

test "the made-up cars reach every kind of outcome" {
  var seen = Map<Text, Int>()
  for seed in 0..300 {
    result = checked_car(u64(seed))
    seen.increment(if result.is_total_loss { "total loss" } else { "worth mending" })
    for verdict in result.verdicts {
      if verdict.damage.any(piece => piece.marks.size >= 3) { seen.increment("three marks merged") }
      if verdict.reasons is [reason] {
        seen.increment(match reason {
          :forbidden_zone(_) => "just a zone"
          :over_limit(excess) => "just the {excess.measure.name}"
          :cost(_) => "{verdict.action.name} by cost"
        })
      }
    }
  }

  expect seen.size == 10 and seen.values().all(count => count >= 10)
}

fn checked_hail_car(seed: u64) -> Estimate {
  var rng = random.new(seed)
  (shop, job) = hail_car(edit rng)
  checked_estimate(shop, job)
}

test "a whole estimate with paintless repair matches the model" (seed: u64) {
  _ = checked_hail_car(seed)
}

test "the made-up hail reaches every kind of outcome" {
  var seen = Map<Text, Int>()
  for seed in 0..300 {
    for verdict in checked_hail_car(u64(seed)).verdicts {
      assessment = verdict.paintless else continue
      if assessment.dents.any(dent => dent.marks.size > 1) { seen.increment("marks that touch") }
      if assessment.dents.size > verdict.damage.size { seen.increment("two dents in one piece") }
      seen.increment(match assessment.failure {
        none => "{verdict.action.name} by cost"
        some(:unsuitable_mark(_)) => "a mark"
        some(:over_limit(excess)) => "the {excess.measure.name}"
        some(:too_many_dents(_)) => "the count"
      })
    }
  }

  expect seen.size == 9 and seen.values().all(count => count >= 10)
}

test "a whole estimate with kept panels matches the model" (seed: u64) {
  (shop, job) = car_with_list(seed)
  _ = checked_estimate(shop, job)
}

test "the made-up lists reach every kind of outcome" {
  var seen = Map<Text, Int>()
  for seed in 0..300 {
    (shop, job) = car_with_list(u64(seed))
    unlisted = estimate(shop, Job { ..job, keep: [] }).verdicts
    for at, verdict in checked_estimate(shop, job).verdicts {
      if not job.keep.has(verdict.panel) { continue }
      was_replaced = unlisted[at].action == :replace
      seen.increment(
        "{verdict.action.name}, {if was_replaced { "was" } else { "wasn't" }} replaced"
      )
    }
  }

  expect seen.size == 5 and seen.values().all(count => count >= 5)
}
