// Chooses by cost among paintless repair, repair and replacement, for the panels that may be
// repaired. Panels share work, so a choice is judged by the whole bill and not by one panel's
// prices.
import ./billing { Task, bill_for, is_total_for }
import ./money { Money, Price }
import ./orders { Action, Choice, Order }
import ./proofs/totals { totals_agree }
import ./search/best_mix { best_mix }
import ./shop { Shop }

must only panic explicitly

// An order for each choice, with the lowest bill that they allow. It's proved that no change to a
// single order would lower it, and tested for changes to several. `repair_costs` has to have each
// repair that's permitted.
pub fn choose(shop: Shop, choices: [Choice], repair_costs: Map<Task, Price>) -> List<Order> {
  claim if succeeds { are_permitted(result, choices) }
  claim if succeeds {
    every at, choice in choices { is_cheapest_at(at, result, choice, shop, repair_costs) }
  }

  found = best_mix(shop, choices, repair_costs)
  var orders = choices.map(choice => permitted_order(choice, found))
  improve(edit orders, shop, choices, repair_costs)
  orders
}

// The search's order for this panel. It's always there, and permitted, but that isn't proved.
fn permitted_order(choice: Choice, found: [Order]) -> Order {
  claim result.panel == choice.panel and choice.permits(result.action)

  match found.first_where(order => order.panel == choice.panel) {
    some(order) if choice.permits(order.action) => order
    else => choice.order(:replace)
  }
}

// Changes one order at a time for as long as that helps. It finds nothing to change in the best
// mix, but it makes the claims hold whatever the search returns. It ends because each change lowers
// the total, or keeps it and moves to an action that wins ties, or else takes back a kept panel's
// replacement for good.
fn improve(
  edit orders: List<Order>,
  shop: Shop,
  choices: [Choice],
  repair_costs: Map<Task, Price>,
) {
  proved require are_permitted(orders, choices)
  claim are_permitted(orders, choices)
  claim if succeeds {
    every at, choice in choices { is_cheapest_at(at, orders, choice, shop, repair_costs) }
  }

  var is_settled = false
  while not is_settled {
    is_settled = true
    for at, choice in choices {
      invariant if is_settled {
        every done in 0..at {
          is_cheapest_at(done, orders, choices[done], shop, repair_costs)
        }
      }

      if not choice.permits(:repair) { continue }
      action = compare(shop, orders, at, choice, repair_costs).cheapest(choice)
      if action != orders[at].action {
        orders[at].action = action
        is_settled = false
      }
    }
  }
}

// Whether there's an order for each choice, with an action that the shop permits.
pub spec fn are_permitted(orders: [Order], choices: [Choice]) -> Bool {
  orders.size == choices.size and every at, order in orders {
    order.panel == choices[at].panel and choices[at].permits(order.action)
  }
}

// Whether the order at this position is the cheapest action that its choice allows, given the
// others, or its panel may not be repaired.
pub spec fn is_cheapest_at(
  at: Int,
  orders: [Order],
  choice: Choice,
  shop: Shop,
  repair_costs: Map<Task, Price>,
) -> Bool {
  opaque
  0 <= at < orders.size
    and (not choice.permits(:repair) or every comparison: Comparison {
      if comparison.is_true(at, orders, choice.permits(:paintless), shop, repair_costs) {
        comparison.favors(orders[at].action, choice.is_kept)
      }
    })
}

// The whole bill with each action that's permitted on one panel, and the other orders as they are.
pub data Comparison {
  bill_if_repaired: Money,
  bill_if_replaced: Money,
  bill_if_paintless: Money? = none,
}

// Whether these are the totals with the order at this position changed each way.
internal spec fn Comparison.is_true(
  self,
  at: Int,
  orders: [Order],
  permits_paintless: Bool,
  shop: Shop,
  repair_costs: Map<Task, Price>,
) -> Bool {
  0 <= at < orders.size
    and is_total_for(@bill_if_repaired, tasks_with(at, :repair, orders), shop, repair_costs)
    and is_total_for(@bill_if_replaced, tasks_with(at, :replace, orders), shop, repair_costs)
    and (@bill_if_paintless is not none) == permits_paintless
    and if @bill_if_paintless is some(total) {
      is_total_for(total, tasks_with(at, :paintless, orders), shop, repair_costs)
    }
}

spec fn tasks_with(at: Int, action: Action, orders: [Order]) -> [Task] {
  require 0 <= at < orders.size

  orders.map(order => order.task()).with_item_at(at, Order { ..orders[at], action }.task())
}

// A kept panel's repair needn't beat a replacement.
internal spec fn Comparison.favors(self, action: Action, is_kept: Bool) -> Bool {
  match action {
    :paintless => @bill_if_paintless is some(total)
      and total <= @bill_if_repaired
      and (is_kept or total <= @bill_if_replaced)
    :repair => (is_kept or @bill_if_repaired <= @bill_if_replaced)
      and if @bill_if_paintless is some(total) { @bill_if_repaired < total }
    :replace => not is_kept
      and @bill_if_replaced < @bill_if_repaired
      and if @bill_if_paintless is some(total) { @bill_if_replaced < total }
  }
}

// A tie keeps the car's original panel, and then its paint.
fn Comparison.cheapest(self, choice: Choice) -> Action {
  (repair, bill) = if @bill_if_paintless is some(total) and total <= @bill_if_repaired {
    (Action.paintless, total)
  } else {
    (Action.repair, @bill_if_repaired)
  }

  if choice.allows(:replace) and @bill_if_replaced < bill { :replace } else { repair }
}

// Whether a replacement would have a lower bill than this action, which is only so for a kept
// panel.
pub fn Comparison.passes_up_a_saving(self, action: Action) -> Bool {
  match action {
    :paintless => @bill_if_paintless is some(total) and @bill_if_replaced < total
    :repair => @bill_if_replaced < @bill_if_repaired
    :replace => false
  }
}

// `choice` is the one that the order at this position is for.
pub fn compare(
  shop: Shop,
  orders: [Order],
  at: Size,
  choice: Choice,
  repair_costs: Map<Task, Price>,
) -> Comparison {
  require at < orders.size
  claim if succeeds {
    result.is_true(at, orders, choice.permits(:paintless), shop, repair_costs)
  }

  claim if succeeds {
    every other: Comparison {
      if other.is_true(at, orders, choice.permits(:paintless), shop, repair_costs) {
        other == result
      }
    }
  } by {
    totals_agree(
      other.bill_if_repaired,
      result.bill_if_repaired,
      tasks_with(at, :repair, orders),
      shop,
      repair_costs,
    )
    totals_agree(
      other.bill_if_replaced,
      result.bill_if_replaced,
      tasks_with(at, :replace, orders),
      shop,
      repair_costs,
    )
    if other.bill_if_paintless is some(theirs) and result.bill_if_paintless is some(ours) {
      totals_agree(theirs, ours, tasks_with(at, :paintless, orders), shop, repair_costs)
    }
  }

  var trial = copy orders
  trial[at].action = :repair
  bill_if_repaired = total_of(shop, trial, repair_costs)
  trial[at].action = :replace
  bill_if_replaced = total_of(shop, trial, repair_costs)
  trial[at].action = :paintless
  bill_if_paintless: Money? = if choice.permits(:paintless) {
    total_of(shop, trial, repair_costs)
  } else {
    none
  }

  Comparison { bill_if_repaired, bill_if_replaced, bill_if_paintless }
}

pub fn total_of(shop: Shop, orders: [Order], repair_costs: Map<Task, Price>) -> Money {
  claim if succeeds {
    is_total_for(result, orders.map(order => order.task()), shop, repair_costs)
  }

  bill_for(shop, orders.map(order => order.task()), repair_costs).total
}
