// Prices each panel's repairs, which unlike all other work depend on its damage.
import ./billing { Task }
import ./damage { Damage }
import ./inspection { Inspection }
import ./money { Price, TooCostly }
import ./paintless { Assessment, count_over, paintless_cost }
import ./shop { Material, Shop }
import ./specs/prices { is_paintless_cost, is_repair_price, repair_price }

must only panic explicitly

// A repair that isn't allowed gets no cost, and so can't be chosen.
pub fn price_repairs(
  shop: Shop,
  panels: [Text],
  inspections: [Inspection],
  assessments: [Assessment?],
) -> Map<Task, Price> {
  require inspections.size == panels.size, assessments.size == panels.size
  proved require panels.all_distinct(name => name)
  proved require every at, name in panels {
    if assessments[at] is some(assessment)
        and shop.panels.get(name) is some(panel)
        and panel.paintless is some(terms) {
      assessment.oversize == count_over(terms.oversize_above, assessment.dents)
    }
  }

  claim if succeeds {
    every at, name in panels {
      has_costs_of(result, shop, name, inspections[at], assessments[at])
    }
  }

  var costs = Map<Task, Price>()
  for at, name in panels {
    invariant every done in 0..at {
      has_costs_of(costs, shop, panels[done], inspections[done], assessments[done])
    }

    invariant every later in at..panels.size {
      not costs.has(:repair(panels[later])) and not costs.has(:paintless(panels[later]))
    }

    if inspections[at].allows_repair() {
      costs[:repair(name)] = repair_cost(shop.material_of(name), inspections[at].damage)
    }

    if assessments[at] is some(assessment) and assessment.failure is none {
      terms = shop.panel(name).paintless else panic("an assessed panel has an entry")
      costs[:paintless(name)] = paintless_cost(assessment, terms)
    }
  }

  costs
}

fn repair_cost(material: Material, damage: [Damage]) -> Price {
  claim if succeeds { result.units == repair_price(material, damage) }

  var total: Price = 0
  for piece in damage {
    by_size = material.repair_per_mm.mul_div(piece.size, 1, :down) else fail TooCostly {}
    cost = by_size.checked_add(material.repair_base) else fail TooCostly {}
    total = total.checked_add(cost) else fail TooCostly {}
  }

  total
}

spec fn has_costs_of(
  costs: Map<Task, Price>,
  shop: Shop,
  name: Text,
  inspection: Inspection,
  paintless: Assessment?,
) -> Bool {
  costs.has(:repair(name)) == inspection.allows_repair()
    and is_paintless_cost(costs.get(:paintless(name)), shop, name, paintless)
    and if costs.get(:repair(name)) is some(cost) {
      is_repair_price(cost, shop, name, inspection.damage)
    }
}
