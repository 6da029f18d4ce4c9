// The terms in which claims say what each repair costs, and that the verdicts follow those costs.
import ../billing { Task, is_total_for }
import ../damage { Damage }
import ../job { Job }
import ../money { Money, Price }
import ../orders { Order }
import ../paintless { Assessment, paintless_price }
import ../results { Verdict }
import ../shop { Material, Shop }
import ./verdicts { allows_paintless, may_repair }

// What the shop charges to repair this damage, in cents.
pub spec fn repair_price(material: Material, damage: [Damage]) -> Int {
  damage.sum(piece => material.repair_base.units + material.repair_per_mm.units * piece.size)
}

// Whether this is what the shop charges to repair this damage on the panel.
pub spec fn is_repair_price(cost: Price, shop: Shop, name: Text, damage: [Damage]) -> Bool {
  opaque
  shop.panels.get(name) is some(panel)
    and shop.materials.get(panel.material) is some(material)
    and cost.units == repair_price(material, damage)
}

// Whether this is what the shop charges for a paintless repair that's allowed, and else none.
pub spec fn is_paintless_cost(
  cost: Price?,
  shop: Shop,
  name: Text,
  paintless: Assessment?,
) -> Bool {
  (cost is not none) == allows_paintless(paintless)
    and if cost is some(price) { is_paintless_price(price, shop, name, paintless) }
}

pub spec fn is_paintless_price(
  cost: Price,
  shop: Shop,
  name: Text,
  paintless: Assessment?,
) -> Bool {
  opaque
  shop.panels.get(name) is some(panel)
    and panel.paintless is some(terms)
    and paintless is some(assessment)
    and paintless_price(assessment.dents, terms) == cost.units
}

// Whether the costs are for just the repairs that are allowed, at the shop's prices.
pub spec fn are_repair_costs(
  costs: Map<Task, Price>,
  verdicts: [Verdict],
  shop: Shop,
  job: Job,
) -> Bool {
  every verdict in verdicts {
    is_paintless_cost(costs.get(:paintless(verdict.panel)), shop, verdict.panel, verdict.paintless)
      and match costs.get(:repair(verdict.panel)) {
        some(cost) => may_repair(shop, job, verdict.panel, verdict.damage)
          and is_repair_price(cost, shop, verdict.panel, verdict.damage)
        none => not may_repair(shop, job, verdict.panel, verdict.damage)
      }
  }
}

// Whether the one reason gives the whole bill each way, with the other orders as they are, and the
// action is the cheapest that `keep` allows.
pub spec fn follows_costs(
  verdict: Verdict,
  at: Int,
  orders: [Order],
  shop: Shop,
  costs: Map<Task, Price>,
  keep: [Text],
) -> Bool {
  opaque
  verdict.reasons is [:cost(comparison)]
    and comparison.is_true(at, orders, allows_paintless(verdict.paintless), shop, costs)
    and comparison.favors(verdict.action, keep.has(verdict.panel))
}

// Whether some mix of the actions that the shop permits on these panels comes to this total.
pub spec fn is_permitted_total(
  total: Money,
  verdicts: [Verdict],
  shop: Shop,
  job: Job,
  costs: Map<Task, Price>,
) -> Bool {
  opaque
  any orders: [Order] {
    is_total_for(total, orders.map(order => order.task()), shop, costs)
      and orders.size == verdicts.size
      and every at, order in orders { is_permitted(order, verdicts[at], shop, job) }
  }
}

// Whether the shop would permit this order in place of the verdict's own.
spec fn is_permitted(order: Order, verdict: Verdict, shop: Shop, job: Job) -> Bool {
  order.panel == verdict.panel and match order.action {
    :paintless => allows_paintless(verdict.paintless)
    :repair => may_repair(shop, job, verdict.panel, verdict.damage)
    :replace => true
  }
}
