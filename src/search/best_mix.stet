// Finds the best mix of orders for a car. Two searches take turns at that, and share the plans and
// the ranking in plan.stet.
//
// 1. If any panel may get paintless repair, depth_first.stet finds a best mix among all three
//    actions. Only its paintless repairs are used, but it takes a whole mix to judge them.
// 2. With those and the forced replacements settled, breadth_first.stet chooses between repair and
//    replacement for the other panels. The first mix is among its options, so it does just as well.
//
// Either search could find the lowest bill alone, but dropping one would change the program:
// - Breadth first keeps too many plans at once when panels have three actions.
// - They pick differently among mixes that tie in every way, so some verdicts would change.
// - Only breadth first refuses a job because a bill that it weighs overflows.
import ../billing { Task }
import ../money { Price }
import ../orders { Choice, Order }
import ../shop { Shop }
import ./breadth_first { breadth_first }
import ./depth_first { depth_first }
import ./plan { Menu }

must only panic explicitly

// One order for each panel, in no set sequence. No other orders that the choices allow have a lower
// bill, or the same bill with fewer replacements, or as many of those and fewer ordinary repairs.
pub fn best_mix(shop: Shop, choices: [Choice], repair_costs: Map<Task, Price>) -> List<Order> {
  paintless = paintless_repairs(shop, choices, repair_costs)
  var settled = List<Order>(), open = List<Choice>()
  for choice in choices {
    if paintless.has(choice.order(:paintless)) {
      settled.push(choice.order(:paintless))
    } else if choice.permits(:repair) {
      open.push(Choice { ..choice, mildest: :repair })
    } else {
      settled.push(choice.order(:replace))
    }
  }

  settled + breadth_first(Menu.new(shop, open, repair_costs, settled)).orders(open)
}

fn paintless_repairs(shop: Shop, choices: [Choice], repair_costs: Map<Task, Price>) -> List<Order> {
  if not choices.any(choice => choice.permits(:paintless)) { return [] }

  best = depth_first(Menu.new(shop, choices, repair_costs, settled: []))
  best.orders(choices).filter(order => order.action == :paintless)
}
