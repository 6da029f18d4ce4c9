// The library's entry point: `estimate` judges each damaged panel of a job, and prices the result.
import json { Json }
import ./billing { Bill, Task, bill_for, is_total_for, is_work_for, work_for }
import ./choosing { Comparison, are_permitted, choose, compare, total_of }
import ./damage { Damage, is_merged }
import ./inspection { Excess, Inspection, ZoneContact, inspect, is_clear_of, is_within_limits }
import ./job { Job }
import ./money { Money, Price, TooCostly }
import ./orders { Action, Order }
import ./paintless { Assessment, assess, count_over, paintless_cost, paintless_price }
import ./shop { Material, Shop }

must only panic explicitly

pub data Estimate {
  verdicts: List<Verdict>,  // One for each damaged panel, by name.
  bill: Bill,
  threshold: Money,  // The lowest bill that makes the car a total loss.
  is_total_loss: Bool,

  // Given if the same job with no `keep` list has a lower bill.
  with_none_kept: Outcome? = none,
}

pub Estimate is Json

pub data Outcome { total: Money, is_total_loss: Bool }

pub data Verdict {
  panel: Text,
  action: Action,
  reasons: List<Reason>,
  damage: List<Damage>,
  work: List<Task>,  // All that the action calls for, some of which other panels may share.

  // Given if the panel has a paintless entry, may be repaired, and has a mark with intact paint.
  paintless: Assessment? = none,

  // Whether the job lists the panel to keep, though it may not be repaired.
  is_keep_overruled: Bool = false,
}

pub Verdict is Json { omits_defaults = true }

// A verdict gives everything that forbids a repair, or else the costs that decided it.
pub type Reason = forbidden_zone(ZoneContact) | over_limit(Excess) | cost(Comparison)

pub Reason is Json { tag = :member("reason") }

// Whether the panel's marks are clear of its zones, and this damage is within its limits.
pub spec fn may_repair(shop: Shop, job: Job, name: Text, damage: [Damage]) -> Bool {
  shop.panels.get(name) is some(panel)
    and shop.materials.get(panel.material) is some(material)
    and job.marks.get(name) is some(marks)
    and is_clear_of(marks, panel.forbidden_zones)
    and every piece in damage { is_within_limits(piece, material.limits) }
}

// Whether a zone or a limit forbids the panel's repair, just as the reason says.
internal spec fn Reason.forbids(self, shop: Shop, job: Job, name: Text, damage: [Damage]) -> Bool {
  shop.panels.get(name) is some(panel)
    and shop.materials.get(panel.material) is some(material)
    and job.marks.get(name) is some(marks)
    and match self {
      :forbidden_zone(contact) => contact.is_true(marks, panel.forbidden_zones)
      :over_limit(excess) => any piece in damage { excess.is_true(piece, material.limits) }
      :cost(_) => false
    }
}

// Whether the reasons are all that forbids the panel's repair, and nothing else.
pub spec fn are_objections(
  reasons: [Reason],
  shop: Shop,
  job: Job,
  name: Text,
  damage: [Damage],
) -> Bool {
  opaque
  every reason: Reason {
    reasons.has(reason) == reason.forbids(shop, job, name, damage)
  }
}

// Whether there's a true assessment if the panel has a paintless entry, may be repaired and has a
// mark with intact paint, and else none.
pub spec fn is_assessed(
  paintless: Assessment?,
  shop: Shop,
  job: Job,
  name: Text,
  damage: [Damage],
) -> Bool {
  opaque
  if shop.panels.get(name) is some(panel)
      and panel.paintless is some(terms)
      and may_repair(shop, job, name, damage)
      and job.marks.get(name) is some(marks)
      and any mark in marks { mark.paint_intact } {
    paintless is some(assessment) and assessment.is_true(marks, terms)
  } else {
    paintless is none
  }
}

pub spec fn allows_paintless(paintless: Assessment?) -> Bool {
  paintless is some(assessment) and assessment.failure is none
}

// Whether this is what the shop charges for a paintless repair that's allowed, and else none.
pub spec fn is_paintless_cost(
  cost: Price?,
  shop: Shop,
  name: Text,
  paintless: Assessment?,
) -> Bool {
  (cost is not none) == allows_paintless(paintless)
    and if cost is some(price) { is_paintless_price(price, shop, name, paintless) }
}

spec fn is_paintless_price(cost: Price, shop: Shop, name: Text, paintless: Assessment?) -> Bool {
  opaque
  shop.panels.get(name) is some(panel)
    and panel.paintless is some(terms)
    and paintless is some(assessment)
    and paintless_price(assessment.dents, terms) == cost.units
}

// What the shop charges to repair this damage, in cents.
pub spec fn repair_price(material: Material, damage: [Damage]) -> Int {
  damage.sum(piece => material.repair_base.units + material.repair_per_mm.units * piece.size)
}

// Whether this is what the shop charges to repair this damage on the panel.
pub spec fn is_repair_price(cost: Price, shop: Shop, name: Text, damage: [Damage]) -> Bool {
  opaque
  shop.panels.get(name) is some(panel)
    and shop.materials.get(panel.material) is some(material)
    and cost.units == repair_price(material, damage)
}

// Whether the costs are for just the repairs that are allowed, at the shop's prices.
pub spec fn are_repair_costs(
  costs: Map<Task, Price>,
  verdicts: [Verdict],
  shop: Shop,
  job: Job,
) -> Bool {
  every verdict in verdicts {
    is_paintless_cost(costs.get(:paintless(verdict.panel)), shop, verdict.panel, verdict.paintless)
      and match costs.get(:repair(verdict.panel)) {
        some(cost) => may_repair(shop, job, verdict.panel, verdict.damage)
          and is_repair_price(cost, shop, verdict.panel, verdict.damage)
        none => not may_repair(shop, job, verdict.panel, verdict.damage)
      }
  }
}

// Whether the one reason gives the whole bill each way, with the other orders as they are, and the
// action is the cheapest that `keep` allows.
internal spec fn Verdict.follows_costs(
  self,
  at: Int,
  orders: [Order],
  shop: Shop,
  costs: Map<Task, Price>,
  keep: [Text],
) -> Bool {
  opaque
  @reasons is [:cost(comparison)]
    and comparison.is_true(at, orders, shop, costs)
    and comparison.favors(@action, keep.has(@panel))
}

// Whether some mix of the actions that the shop permits on these panels comes to this total.
pub spec fn is_permitted_total(
  total: Money,
  panels: [Text],
  shop: Shop,
  costs: Map<Task, Price>,
) -> Bool {
  opaque
  any orders: [Order] {
    are_permitted(orders, panels, costs)
      and is_total_for(total, orders.map(order => order.task()), shop, costs)
  }
}

// Fails with a ShopError or a JobError if the data has a mistake, or with TooCostly.
pub fn estimate(shop: Shop, job: Job) -> Estimate {
  claim if shop.is_sound() and job.fits(shop) { succeeds or fails TooCostly } else { fails }

  // No zone is a loop of line, which would seem to protect what's inside it.
  claim if succeeds {
    every _, panel in shop.panels {
      every _, zone in panel.forbidden_zones {
        if zone is :line(line) { line.points.first() != line.points.last() }
      }
    }
  }

  // Whatever the prices, nothing is repaired that touches a zone or is over a limit.
  claim if succeeds {
    every verdict in result.verdicts {
      verdict.action == :replace or may_repair(shop, job, verdict.panel, verdict.damage)
    }
  }

  // Whatever the prices, the customer only loses a kept panel if it may not be repaired.
  claim if succeeds {
    every verdict in result.verdicts {
      if job.keep.has(verdict.panel) and verdict.action == :replace {
        not may_repair(shop, job, verdict.panel, verdict.damage)
      }
    }
  }

  // The customer never loses a kept panel in silence.
  claim if succeeds {
    every verdict in result.verdicts {
      verdict.is_keep_overruled == (job.keep.has(verdict.panel) and verdict.action == :replace)
    }
  }

  // Paintless repair is only chosen if the panel's dents were assessed, and nothing forbids it.
  claim if succeeds {
    every verdict in result.verdicts {
      is_assessed(verdict.paintless, shop, job, verdict.panel, verdict.damage)
        and (verdict.action != :paintless or allows_paintless(verdict.paintless))
    }
  }

  // Each verdict's damage is its panel's marks, merged and measured.
  claim if succeeds {
    every verdict in result.verdicts {
      job.marks.get(verdict.panel) is some(marks)
        and is_merged(verdict.damage, marks, shop.merge_within)
    }
  }

  // Each damaged panel has one verdict, and no other panel has any.
  claim if succeeds {
    job.has_damage_on_just(result.verdicts.map(verdict => verdict.panel))
  }

  claim if succeeds {
    result.bill.is_for(result.verdicts.map(verdict => verdict.task()), shop)
  }

  // A panel that may not be repaired is given all the true reasons, and no others.
  claim if succeeds {
    every verdict in result.verdicts {
      may_repair(shop, job, verdict.panel, verdict.damage)
        or are_objections(verdict.reasons, shop, job, verdict.panel, verdict.damage)
    }
  }

  claim if succeeds {
    every verdict in result.verdicts { is_work_for(verdict.work, [verdict.task()], shop) }
  }

  // Every charge is at the shop's price, and by those prices, a panel that may be repaired
  // gets the action with the lowest bill that the job's list allows. A bill with none kept is at
  // those prices too.
  claim if succeeds {
    any costs: Map<Task, Price> {
      are_repair_costs(costs, result.verdicts, shop, job)
        and result.bill.is_priced(result.verdicts.map(verdict => verdict.task()), shop, costs)
        and every at, verdict in result.verdicts {
          not costs.has(:repair(verdict.panel))
            or verdict.follows_costs(
              at,
              result.verdicts.map(other => other.order()),
              shop,
              costs,
              job.keep,
            )
        }
        and if result.with_none_kept is some(other) {
          is_permitted_total(
            other.total,
            result.verdicts.map(verdict => verdict.panel),
            shop,
            costs,
          )
        }
    }
  }

  claim if succeeds {
    result.is_total_loss == job.is_written_off_by(result.bill.total)
  }

  claim if succeeds {
    every cost: Money { (cost >= result.threshold) == job.is_written_off_by(cost) }
  }

  // A share that's written as a fraction never gets an estimate, so no trifle writes a car off.
  claim if succeeds {
    job.total_loss_percent > 1
      and if result.is_total_loss { 100 * result.bill.total.units > job.vehicle_value.units }
  }

  // The list is only blamed for a bill that it has raised.
  claim if succeeds and result.with_none_kept is some(other) {
    not job.keep.is_empty()
      and other.total < result.bill.total
      and other.is_total_loss == job.is_written_off_by(other.total)
  }

  shop.check()
  job.check(shop)

  panels = job.damaged_panels()
  inspections = panels.map(name => inspect_panel(shop, job, name))
  assessments =
    List.filled_by(panels.size, at => assess_panel(shop, job, panels[at], inspections[at]))
  repair_costs = price_repairs(shop, panels, inspections, assessments)
  orders = choose(shop, panels, repair_costs, job.keep)

  var verdicts = List<Verdict>()
  for at, order in orders {
    inspection = inspections[at]
    reasons: List<Reason> = if inspection.allows_repair() {
      [:cost(compare(shop, orders, at, repair_costs))]
    } else {
      objections(inspection)
    }

    work = work_for(shop, [order.task()])
    verdicts.push(Verdict {
      panel: order.panel,
      action: order.action,
      reasons,
      damage: inspection.damage,
      work,
      paintless: assessments[at],
      is_keep_overruled: job.keep.has(order.panel) and not inspection.allows_repair(),
    })
  }

  prove verdicts.map(verdict => verdict.order()) == orders
  bill = bill_for(shop, verdicts.map(verdict => verdict.task()), repair_costs)
  threshold = job.threshold()
  is_total_loss = bill.total >= threshold
  with_none_kept = lower_total_with_none_kept(shop, panels, repair_costs, job.keep, bill.total)
    .map(total => Outcome { total, is_total_loss: total >= threshold })
  Estimate { verdicts, bill, threshold, is_total_loss, with_none_kept }
}

// The list can change other panels' verdicts too, so this takes a search of its own.
fn lower_total_with_none_kept(
  shop: Shop,
  panels: [Text],
  repair_costs: Map<Task, Price>,
  keep: [Text],
  than: Money,
) -> Money? {
  claim if result is some(total) {
    not keep.is_empty() and total < than and is_permitted_total(total, panels, shop, repair_costs)
  }

  if not keep.any(name => repair_costs.has(:repair(name))) { return none }  // This only saves time.

  // If the job would be refused without its list, it has no other bill.
  total = total_of(shop, choose(shop, panels, repair_costs), repair_costs) catch TooCostly {} {
    return none
  }

  if total < than { total } else { none }
}

fn Verdict.order(self) -> Order { Order { panel: @panel, action: @action } }

pub fn Verdict.task(self) -> Task {
  // The claims about the bill use this function, so it needs one of its own.
  claim result == match @action {
    :paintless => Task.paintless(@panel)
    :repair => Task.repair(@panel)
    :replace => Task.replace(@panel)
  }

  @order().task()
}

fn inspect_panel(shop: Shop, job: Job, name: Text) -> Inspection {
  claim job.marks.get(name) is some(marks) and is_merged(result.damage, marks, shop.merge_within)
  claim result.allows_repair() == may_repair(shop, job, name, result.damage)
  claim if objections(result) returns reasons {
    are_objections(reasons, shop, job, name, result.damage)
  }

  marks = job.marks.get(name) else panic("a damaged panel has marks")
  inspect(marks, shop.merge_within, shop.panel(name).forbidden_zones, shop.material_of(name).limits)
}

fn assess_panel(shop: Shop, job: Job, name: Text, inspection: Inspection) -> Assessment? {
  claim if inspection.allows_repair() == may_repair(shop, job, name, inspection.damage) {
    is_assessed(result, shop, job, name, inspection.damage)
  }

  terms = try shop.panel(name).paintless
  marks = job.marks_on(name)
  if not inspection.allows_repair() or not marks.any(mark => mark.paint_intact) { return none }
  assess(marks, terms)
}

spec fn has_costs_of(
  costs: Map<Task, Price>,
  shop: Shop,
  name: Text,
  inspection: Inspection,
  paintless: Assessment?,
) -> Bool {
  costs.has(:repair(name)) == inspection.allows_repair()
    and is_paintless_cost(costs.get(:paintless(name)), shop, name, paintless)
    and if costs.get(:repair(name)) is some(cost) {
      is_repair_price(cost, shop, name, inspection.damage)
    }
}

// A repair that isn't allowed gets no cost, and so can't be chosen.
fn price_repairs(
  shop: Shop,
  panels: [Text],
  inspections: [Inspection],
  assessments: [Assessment?],
) -> Map<Task, Price> {
  require inspections.size == panels.size, assessments.size == panels.size
  proved require panels.all_distinct(name => name)
  proved require every at, name in panels {
    if assessments[at] is some(assessment)
        and shop.panels.get(name) is some(panel)
        and panel.paintless is some(terms) {
      assessment.oversize == count_over(terms.oversize_above, assessment.dents)
    }
  }

  claim if succeeds {
    every at, name in panels {
      has_costs_of(result, shop, name, inspections[at], assessments[at])
    }
  }

  var costs = Map<Task, Price>()
  for at, name in panels {
    invariant every done in 0..at {
      has_costs_of(costs, shop, panels[done], inspections[done], assessments[done])
    }

    invariant every later in at..panels.size {
      not costs.has(:repair(panels[later])) and not costs.has(:paintless(panels[later]))
    }

    if inspections[at].allows_repair() {
      costs[:repair(name)] = repair_cost(shop.material_of(name), inspections[at].damage)
    }

    if assessments[at] is some(assessment) and assessment.failure is none {
      terms = shop.panel(name).paintless else panic("an assessed panel has an entry")
      costs[:paintless(name)] = paintless_cost(assessment, terms)
    }
  }

  costs
}

fn repair_cost(material: Material, damage: [Damage]) -> Price {
  claim if succeeds { result.units == repair_price(material, damage) }

  var total: Price = 0
  for piece in damage {
    by_size = material.repair_per_mm.mul_div(piece.size, 1, :down) else fail TooCostly {}
    cost = by_size.checked_add(material.repair_base) else fail TooCostly {}
    total = total.checked_add(cost) else fail TooCostly {}
  }

  total
}

fn objections(inspection: Inspection) -> List<Reason> {
  claim every reason: Reason {
    result.has(reason) == match reason {
      :forbidden_zone(contact) => inspection.zone_contacts.has(contact)
      :over_limit(excess) => inspection.excesses.has(excess)
      :cost(_) => false
    }
  }

  inspection.zone_contacts.map(contact => Reason.forbidden_zone(contact))
    + inspection.excesses.map(excess => Reason.over_limit(excess))
}
