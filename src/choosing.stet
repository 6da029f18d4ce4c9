// Chooses by cost among paintless repair, repair and replacement, for the panels that may be
// repaired. Panels share work, so a choice is judged by the whole bill and not by one panel's
// prices.
import ./billing { Task, bill_for, is_total_for }
import ./money { Money, Price }
import ./orders { Action, Choice, Order }
import ./proofs/totals { totals_agree }
import ./search/best_mix { best_mix }
import ./shop { Shop }

must only panic explicitly

// Whether there's an order for each panel, and each repair that's ordered has a cost.
pub spec fn are_permitted(orders: [Order], panels: [Text], repair_costs: Map<Task, Price>) -> Bool {
  orders.size == panels.size and every at, order in orders {
    order.panel == panels[at] and (order.action == :replace or repair_costs.has(order.task()))
  }
}

// Whether the order at this position is the cheapest action that `keep` allows, given the others,
// or its panel may not be repaired.
pub spec fn is_cheaper_at(
  at: Int,
  orders: [Order],
  shop: Shop,
  repair_costs: Map<Task, Price>,
  keep: [Text],
) -> Bool {
  opaque
  0 <= at < orders.size
    and (not repair_costs.has(:repair(orders[at].panel)) or every comparison: Comparison {
      if comparison.is_true(at, orders, shop, repair_costs) {
        comparison.favors(orders[at].action, keep.has(orders[at].panel))
      }
    })
}

// `repair_costs` has just the repairs that are allowed, and a paintless one only beside an ordinary
// one. A panel in `keep` is only replaced if it has none. The orders have the lowest bill that this
// allows. It's proved that no change to a single order would lower it, and tested for changes to
// several.
pub fn choose(
  shop: Shop,
  panels: [Text],
  repair_costs: Map<Task, Price>,
  keep: [Text] = [],
) -> List<Order> {
  claim if succeeds { are_permitted(result, panels, repair_costs) }
  claim if succeeds {
    every at in 0..result.size { is_cheaper_at(at, result, shop, repair_costs, keep) }
  }

  choices = choices_for(panels, repair_costs, keep)
  found = best_mix(shop, choices, repair_costs)
  var orders = choices.map(choice => permitted_order(choice, found))
  improve(edit orders, shop, panels, repair_costs, keep)
  orders
}

pub fn choices_for(
  panels: [Text],
  repair_costs: Map<Task, Price>,
  keep: [Text] = [],
) -> List<Choice> {
  panels.map(panel => Choice {
    panel,
    mildest: if repair_costs.has(:paintless(panel)) and repair_costs.has(:repair(panel)) {
      :paintless
    } else if repair_costs.has(:repair(panel)) {
      :repair
    } else {
      :replace
    },
    is_kept: keep.has(panel),
  })
}

// The search's order for this panel. It's always there, and permitted, but that isn't proved.
fn permitted_order(choice: Choice, found: [Order]) -> Order {
  claim result.panel == choice.panel and choice.permits(result.action)

  match found.first_where(order => order.panel == choice.panel) {
    some(order) if choice.permits(order.action) => order
    else => choice.order(:replace)
  }
}

// Changes one order at a time for as long as that helps. It finds nothing to change in the best
// mix, but it makes the claims hold whatever the search returns. It ends because each change
// lowers the total, or keeps it and moves to an action that wins ties, or else takes back a kept
// panel's replacement for good.
fn improve(
  edit orders: List<Order>,
  shop: Shop,
  panels: [Text],
  repair_costs: Map<Task, Price>,
  keep: [Text],
) {
  proved require are_permitted(orders, panels, repair_costs)
  claim are_permitted(orders, panels, repair_costs)
  claim if succeeds {
    every at in 0..orders.size { is_cheaper_at(at, orders, shop, repair_costs, keep) }
  }

  var is_settled = false
  while not is_settled {
    is_settled = true
    for at, panel in panels {
      invariant if is_settled {
        every done in 0..at { is_cheaper_at(done, orders, shop, repair_costs, keep) }
      }

      if not repair_costs.has(:repair(panel)) { continue }
      action = compare(shop, orders, at, repair_costs).cheaper(is_kept: keep.has(panel))
      if action != orders[at].action {
        orders[at].action = action
        is_settled = false
      }
    }
  }
}

// The whole bill with each action that's allowed on one panel, and the other orders as they are.
pub data Comparison {
  bill_if_repaired: Money,
  bill_if_replaced: Money,
  bill_if_paintless: Money? = none,
}

// Whether these are the totals with the order at this position changed each way.
internal spec fn Comparison.is_true(
  self,
  at: Int,
  orders: [Order],
  shop: Shop,
  repair_costs: Map<Task, Price>,
) -> Bool {
  0 <= at < orders.size
    and is_total_for(@bill_if_repaired, tasks_with(at, :repair, orders), shop, repair_costs)
    and is_total_for(@bill_if_replaced, tasks_with(at, :replace, orders), shop, repair_costs)
    and (@bill_if_paintless is not none) == repair_costs.has(:paintless(orders[at].panel))
    and if @bill_if_paintless is some(total) {
      is_total_for(total, tasks_with(at, :paintless, orders), shop, repair_costs)
    }
}

spec fn tasks_with(at: Int, action: Action, orders: [Order]) -> [Task] {
  require 0 <= at < orders.size

  orders.map(order => order.task()).with_item_at(at, Order { ..orders[at], action }.task())
}

// A kept panel's repair needn't beat a replacement.
internal spec fn Comparison.favors(self, action: Action, is_kept: Bool) -> Bool {
  match action {
    :paintless => @bill_if_paintless is some(total)
      and total <= @bill_if_repaired
      and (is_kept or total <= @bill_if_replaced)
    :repair => (is_kept or @bill_if_repaired <= @bill_if_replaced)
      and if @bill_if_paintless is some(total) { @bill_if_repaired < total }
    :replace => not is_kept
      and @bill_if_replaced < @bill_if_repaired
      and if @bill_if_paintless is some(total) { @bill_if_replaced < total }
  }
}

// A tie keeps the car's original panel, and then its paint.
fn Comparison.cheaper(self, is_kept: Bool) -> Action {
  (repair, bill) = if @bill_if_paintless is some(total) and total <= @bill_if_repaired {
    (Action.paintless, total)
  } else {
    (Action.repair, @bill_if_repaired)
  }

  if not is_kept and @bill_if_replaced < bill { :replace } else { repair }
}

// Whether a replacement would have a lower bill than this action, which is only so for a kept
// panel.
pub fn Comparison.passes_up_a_saving(self, action: Action) -> Bool {
  match action {
    :paintless => @bill_if_paintless is some(total) and @bill_if_replaced < total
    :repair => @bill_if_replaced < @bill_if_repaired
    :replace => false
  }
}

pub fn compare(
  shop: Shop,
  orders: [Order],
  at: Size,
  repair_costs: Map<Task, Price>,
) -> Comparison {
  require at < orders.size
  claim if succeeds { result.is_true(at, orders, shop, repair_costs) }
  claim if succeeds {
    every other: Comparison {
      if other.is_true(at, orders, shop, repair_costs) { other == result }
    }
  } by {
    totals_agree(
      other.bill_if_repaired,
      result.bill_if_repaired,
      tasks_with(at, :repair, orders),
      shop,
      repair_costs,
    )
    totals_agree(
      other.bill_if_replaced,
      result.bill_if_replaced,
      tasks_with(at, :replace, orders),
      shop,
      repair_costs,
    )
    if other.bill_if_paintless is some(theirs) and result.bill_if_paintless is some(ours) {
      totals_agree(theirs, ours, tasks_with(at, :paintless, orders), shop, repair_costs)
    }
  }

  var trial = copy orders
  trial[at].action = :repair
  bill_if_repaired = total_of(shop, trial, repair_costs)
  trial[at].action = :replace
  bill_if_replaced = total_of(shop, trial, repair_costs)
  trial[at].action = :paintless
  bill_if_paintless: Money? = if repair_costs.has(trial[at].task()) {
    total_of(shop, trial, repair_costs)
  } else {
    none
  }

  Comparison { bill_if_repaired, bill_if_replaced, bill_if_paintless }
}

pub fn total_of(shop: Shop, orders: [Order], repair_costs: Map<Task, Price>) -> Money {
  claim if succeeds {
    is_total_for(result, orders.map(order => order.task()), shop, repair_costs)
  }

  bill_for(shop, orders.map(order => order.task()), repair_costs).total
}
