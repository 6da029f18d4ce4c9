// Searches for the orders with the lowest bill. Once the paintless repairs are chosen, it decides
// one other panel at a time, and keeps each plan for the panels so far unless another is sure to
// end up at least as good.
import ./billing { Task, bill_for, price_of, work_for }
import ./money { Money, Price }
import ./orders { Choice, Order }
import ./paintless_mix { best_paintless }
import ./shop { Shop }

must only panic explicitly

// A panel that may be repaired, and all the work that either action calls for.
data Undecided { choice: Choice, work: List<Task> }

// Orders for the panels that have been decided, and what's on their bill.
data Plan { orders: List<Order>, replacements: Int, billed: Set<Task>, total: Money }

// One order for each panel, in no set sequence. No others have a lower bill, or the same bill with
// fewer replacements, or as many of those and fewer ordinary repairs.
pub fn cheapest_orders(
  shop: Shop,
  choices: [Choice],
  repair_costs: Map<Task, Price>,
) -> List<Order> {
  paintless = best_paintless(shop, choices, repair_costs)
  others = choices.filter(choice => not paintless.has(choice.order(:paintless)))
  var undecided = others.filter(choice => choice.permits(:repair)).map(choice => Undecided {
    choice,
    work: work_for(shop, [:repair(choice.panel), :replace(choice.panel)]),
  })

  forced =
    others.filter(choice => not choice.permits(:repair)).map(choice => choice.order(:replace))
  var plans: List<Plan> = [plan_for(shop, paintless + forced, repair_costs)]

  while most_decisive(undecided, plans) is some(at) {
    choice = undecided.remove(at).choice
    orders =
      [choice.order(:repair), choice.order(:replace)].filter(order => choice.allows(order.action))
    extended = orders.flat_map(
      order => plans.map(plan => plan_for(shop, plan.orders + [order], repair_costs))
    )

    plans = contenders(extended, stakes(shop, undecided, extended))
  }

  best = plans.first() else panic("the best plan so far is always kept")
  best.orders
}

fn plan_for(shop: Shop, orders: [Order], repair_costs: Map<Task, Price>) -> Plan {
  bill = bill_for(shop, orders.map(order => order.task()), repair_costs)
  Plan {
    orders,
    replacements: orders.count(order => order.action == :replace),
    billed: Set.of(bill.charges.map(charge => charge.task)),
    total: bill.total,
  }
}

fn is_disputed(task: Task, plans: [Plan]) -> Bool {
  plans.any(plan => plan.billed.has(task)) and not plans.all(plan => plan.billed.has(task))
}

// Any sequence gives the same bill, but plans stay few if what they dispute is settled soon.
fn most_decisive(undecided: [Undecided], plans: [Plan]) -> Size? {
  claim if result is some(at) { at < undecided.size }

  undecided.find_max_by(choice => choice.work.count(task => is_disputed(task, plans)))
}

// The disputed work that undecided panels may need, and the most that having it already can save.
// That's its whole price, even for a refit that a replacement made free.
fn stakes(shop: Shop, undecided: [Undecided], plans: [Plan]) -> Map<Task, Price> {
  tasks = undecided.flat_map(choice => choice.work.filter(task => is_disputed(task, plans)))
  Map.of(tasks, task => (task, price_of(task, shop, orders: [], repair_costs: Map())))
}

// The plans that could still turn out best, starting with the best so far.
fn contenders(plans: [Plan], at_stake: Map<Task, Price>) -> List<Plan> {
  var kept = List<Plan>()
  for plan in plans.sorted_by(other => (other.total, other.replacements)) {
    if not kept.any(leader => leader.stays_ahead_of(plan, at_stake)) { kept.push(plan) }
  }

  kept
}

// Whether this plan is no worse than the other, even if it has to pay later for all the work at
// stake that only the other has.
fn Plan.stays_ahead_of(self, other: Plan, at_stake: Map<Task, Price>) -> Bool {
  var worst = i128(@total.units)
  for task, price in at_stake {
    if other.billed.has(task) and not @billed.has(task) { worst += price.units }
    if worst > other.total.units { return false }  // This only saves time.
  }

  (worst, @replacements) <= (i128(other.total.units), other.replacements)
}
