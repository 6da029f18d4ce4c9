// Prices each panel's repairs, which unlike all other work depend on its damage.
import ./billing { Task }
import ./damage { Damage }
import ./findings { Finding }
import ./money { Price, TooCostly }
import ./paintless { count_over, paintless_cost }
import ./shop { Material, Shop }
import ./specs/prices { is_paintless_price, is_repair_price, repair_price }

must only panic explicitly

// The price of each repair that's permitted, by its task.
pub fn price_repairs(shop: Shop, findings: [Finding]) -> Map<Task, Price> {
  proved require findings.all_distinct(finding => finding.choice.panel)
  proved require every finding in findings {
    if finding.paintless is some(assessment)
        and shop.panels.get(finding.choice.panel) is some(panel)
        and panel.paintless is some(terms) {
      assessment.oversize == count_over(terms.oversize_above, assessment.dents)
    }
  }

  claim if succeeds {
    every finding in findings { has_costs_of(result, shop, finding) }
  }

  var costs = Map<Task, Price>()
  for at, finding in findings {
    invariant every done in 0..at { has_costs_of(costs, shop, findings[done]) }
    invariant every later in at..findings.size {
      not costs.has(:repair(findings[later].choice.panel))
        and not costs.has(:paintless(findings[later].choice.panel))
    }

    name = finding.choice.panel
    if finding.choice.permits(:repair) {
      costs[:repair(name)] = repair_cost(shop.material_of(name), finding.damage)
    }

    if finding.choice.permits(:paintless) {
      assessment = finding.paintless else panic("only an assessment permits paintless repair")
      terms = shop.panel(name).paintless else panic("an assessed panel has an entry")
      costs[:paintless(name)] = paintless_cost(assessment, terms)
    }
  }

  costs
}

// Whether just the panel's permitted repairs have costs, and those are the shop's prices.
spec fn has_costs_of(costs: Map<Task, Price>, shop: Shop, finding: Finding) -> Bool {
  name = finding.choice.panel
  costs.has(:repair(name)) == finding.choice.permits(:repair)
    and costs.has(:paintless(name)) == finding.choice.permits(:paintless)
    and (if costs.get(:repair(name)) is some(cost) {
      is_repair_price(cost, shop, name, finding.damage)
    })
    and if costs.get(:paintless(name)) is some(cost) {
      is_paintless_price(cost, shop, name, finding.paintless)
    }
}

fn repair_cost(material: Material, damage: [Damage]) -> Price {
  claim if succeeds { result.units == repair_price(material, damage) }

  var total: Price = 0
  for piece in damage {
    by_size = material.repair_per_mm.mul_div(piece.size, 1, :down) else fail TooCostly {}
    cost = by_size.checked_add(material.repair_base) else fail TooCostly {}
    total = total.checked_add(cost) else fail TooCostly {}
  }

  total
}
