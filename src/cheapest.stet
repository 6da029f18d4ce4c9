// Searches for the orders with the lowest bill. It decides one panel at a time, and keeps each plan
// for the panels so far unless another is sure to end up at least as good.
import ./billing { Task, bill_for, price_of, work_for }
import ./money { Money, Price }
import ./shop { Shop }

must only panic explicitly

// The orders that are allowed for a panel that may be repaired, and all the work that they call
// for.
data Choice { orders: List<Task>, work: List<Task> }

// Orders for the panels that have been decided, and what's on their bill.
data Plan { orders: List<Task>, replacements: Int, repairs: Int, billed: Set<Task>, total: Money }

// One order for each panel, in no set sequence. No others have a lower bill, or the same bill with
// fewer replacements, or as many of those and fewer ordinary repairs. `repair_costs` has just the
// repairs that are allowed.
pub fn cheapest_orders(shop: Shop, panels: [Text], repair_costs: Map<Task, Price>) -> List<Task> {
  var undecided = panels
    .filter(panel => repair_costs.has(:repair(panel)))
    .map(panel => choice_for(shop, panel, repair_costs))

  forced =
    panels.filter(panel => not repair_costs.has(:repair(panel))).map(panel => Task.replace(panel))
  var plans: List<Plan> = [plan_for(shop, forced, repair_costs)]

  while most_decisive(undecided, plans) is some(at) {
    extended = undecided.remove(at).orders
      .flat_map(order => plans.map(plan => plan_for(shop, plan.orders + [order], repair_costs)))

    plans = contenders(extended, stakes(shop, undecided, extended))
  }

  best = plans.first() else panic("the best plan so far is always kept")
  best.orders
}

fn choice_for(shop: Shop, panel: Text, repair_costs: Map<Task, Price>) -> Choice {
  repairs = [Task.paintless(panel), Task.repair(panel)].filter(order => repair_costs.has(order))
  orders = repairs + [Task.replace(panel)]
  Choice { orders, work: work_for(shop, orders) }
}

fn plan_for(shop: Shop, orders: [Task], repair_costs: Map<Task, Price>) -> Plan {
  bill = bill_for(shop, orders, repair_costs)
  Plan {
    orders,
    replacements: orders.count(order => order is :replace(_)),
    repairs: orders.count(order => order is :repair(_)),
    billed: Set.of(bill.charges.map(charge => charge.task)),
    total: bill.total,
  }
}

fn is_disputed(task: Task, plans: [Plan]) -> Bool {
  plans.any(plan => plan.billed.has(task)) and not plans.all(plan => plan.billed.has(task))
}

// Any sequence gives the same bill, but plans stay few if what they dispute is settled soon.
fn most_decisive(undecided: [Choice], plans: [Plan]) -> Size? {
  claim if result is some(at) { at < undecided.size }

  undecided.find_max_by(choice => choice.work.count(task => is_disputed(task, plans)))
}

// The disputed work that undecided panels may need, and the most that having it already can save.
// That's its whole price, even for a refit that a replacement made free.
fn stakes(shop: Shop, undecided: [Choice], plans: [Plan]) -> Map<Task, Price> {
  tasks = undecided.flat_map(choice => choice.work.filter(task => is_disputed(task, plans)))
  Map.of(tasks, task => (task, price_of(task, shop, orders: [], repair_costs: Map())))
}

// The plans that could still turn out best, starting with the best so far.
fn contenders(plans: [Plan], at_stake: Map<Task, Price>) -> List<Plan> {
  var kept = List<Plan>()
  for plan in plans.sorted_by(other => (other.total, other.replacements, other.repairs)) {
    if not kept.any(leader => leader.stays_ahead_of(plan, at_stake)) { kept.push(plan) }
  }

  kept
}

// Whether this plan is no worse than the other, even if it has to pay later for all the work at
// stake that only the other has.
fn Plan.stays_ahead_of(self, other: Plan, at_stake: Map<Task, Price>) -> Bool {
  var worst = i128(@total.units)
  for task, price in at_stake {
    if other.billed.has(task) and not @billed.has(task) { worst += price.units }
  }

  (worst, @replacements, @repairs) <= (i128(other.total.units), other.replacements, other.repairs)
}
