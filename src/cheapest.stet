// Searches for the orders with the lowest bill. Once the paintless repairs are chosen, it decides
// one other panel at a time, and keeps each plan for the panels so far unless another is sure to
// end up at least as good.
import ./billing { Task, bill_for, price_of, work_for }
import ./money { Money, Price }
import ./paintless_mix { best_paintless }
import ./shop { Shop }

must only panic explicitly

// A panel that may be repaired, and all the work that either action calls for.
data Choice { panel: Text, work: List<Task> }

// Orders for the panels that have been decided, and what's on their bill.
data Plan { orders: List<Task>, replacements: Int, billed: Set<Task>, total: Money }

// One order for each panel, in no set sequence. No others have a lower bill, or the same bill with
// fewer replacements, or as many of those and fewer ordinary repairs. `repair_costs` has just the
// repairs that are allowed, and a panel in `keep` gets one if it has any.
pub fn cheapest_orders(
  shop: Shop,
  panels: [Text],
  repair_costs: Map<Task, Price>,
  keep: [Text],
) -> List<Task> {
  paintless = best_paintless(shop, panels, repair_costs, keep)
  others = panels.filter(panel => not paintless.has(:paintless(panel)))
  var undecided = others
    .filter(panel => repair_costs.has(:repair(panel)))
    .map(panel => Choice { panel, work: work_for(shop, [:repair(panel), :replace(panel)]) })

  forced =
    others.filter(panel => not repair_costs.has(:repair(panel))).map(panel => Task.replace(panel))
  var plans: List<Plan> = [plan_for(shop, paintless + forced, repair_costs)]

  while most_decisive(undecided, plans) is some(at) {
    panel = undecided.remove(at).panel
    orders: List<Task> = if keep.has(panel) {
      [:repair(panel)]
    } else {
      [:repair(panel), :replace(panel)]
    }

    extended = orders.flat_map(
      order => plans.map(plan => plan_for(shop, plan.orders + [order], repair_costs))
    )

    plans = contenders(extended, stakes(shop, undecided, extended))
  }

  best = plans.first() else panic("the best plan so far is always kept")
  best.orders
}

fn plan_for(shop: Shop, orders: [Task], repair_costs: Map<Task, Price>) -> Plan {
  bill = bill_for(shop, orders, repair_costs)
  Plan {
    orders,
    replacements: orders.count(order => order is :replace(_)),
    billed: Set.of(bill.charges.map(charge => charge.task)),
    total: bill.total,
  }
}

fn is_disputed(task: Task, plans: [Plan]) -> Bool {
  plans.any(plan => plan.billed.has(task)) and not plans.all(plan => plan.billed.has(task))
}

// Any sequence gives the same bill, but plans stay few if what they dispute is settled soon.
fn most_decisive(undecided: [Choice], plans: [Plan]) -> Size? {
  claim if result is some(at) { at < undecided.size }

  undecided.find_max_by(choice => choice.work.count(task => is_disputed(task, plans)))
}

// The disputed work that undecided panels may need, and the most that having it already can save.
// That's its whole price, even for a refit that a replacement made free.
fn stakes(shop: Shop, undecided: [Choice], plans: [Plan]) -> Map<Task, Price> {
  tasks = undecided.flat_map(choice => choice.work.filter(task => is_disputed(task, plans)))
  Map.of(tasks, task => (task, price_of(task, shop, orders: [], repair_costs: Map())))
}

// The plans that could still turn out best, starting with the best so far.
fn contenders(plans: [Plan], at_stake: Map<Task, Price>) -> List<Plan> {
  var kept = List<Plan>()
  for plan in plans.sorted_by(other => (other.total, other.replacements)) {
    if not kept.any(leader => leader.stays_ahead_of(plan, at_stake)) { kept.push(plan) }
  }

  kept
}

// Whether this plan is no worse than the other, even if it has to pay later for all the work at
// stake that only the other has.
fn Plan.stays_ahead_of(self, other: Plan, at_stake: Map<Task, Price>) -> Bool {
  var worst = i128(@total.units)
  for task, price in at_stake {
    if other.billed.has(task) and not @billed.has(task) { worst += price.units }
    if worst > other.total.units { return false }  // This only saves time.
  }

  (worst, @replacements) <= (i128(other.total.units), other.replacements)
}
