// The search that decides one panel at a time in all its plans, and keeps each plan unless another
// is sure to end up at least as good. best_mix.stet says what it's used for.
import ../money { TooCostly }
import ./plan { Menu, Plan, Score, item, plus }

must only panic explicitly

// A finished plan with the lowest score. It fails with TooCostly if the bill overflows in any plan
// that it weighs.
internal fn breadth_first(menu: Menu) -> Plan {
  // All the work that any of each panel's options calls for.
  work = menu.options.map(options => Set.of(options.flat_map(option => option.work)).keys())

  var plans: List<Plan> = [menu.first_plan()]
  while most_decisive(plans, work) is some(panel) {
    extended = menu.decide(panel, plans)
    if extended.any(plan => plan.score >= menu.too_costly) { fail TooCostly {} }
    plans = contenders(extended, stakes(extended, work), menu.prices)
  }

  plans.first() else panic("the best plan so far is always kept")
}

// These are the same in all the plans.
fn undecided_in(plans: [Plan]) -> [Size] { item(plans, 0).undecided }

fn is_disputed(task: Size, plans: [Plan]) -> Bool {
  plans.any(plan => plan.has_billed(task)) and not plans.all(plan => plan.has_billed(task))
}

// Any sequence gives the same bill, but plans stay few if what they dispute is settled soon.
fn most_decisive(plans: [Plan], work: [List<Size>]) -> Size? {
  undecided_in(plans).max_by(panel => item(work, panel).count(task => is_disputed(task, plans)))
}

// The disputed work that undecided panels may need.
fn stakes(plans: [Plan], work: [List<Size>]) -> List<Size> {
  var tasks = Set<Size>()
  for panel in undecided_in(plans) {
    tasks.extend(item(work, panel).filter(task => is_disputed(task, plans)))
  }

  tasks.keys()
}

// The plans that could still turn out best, starting with the best so far.
fn contenders(plans: [Plan], at_stake: [Size], prices: [Score]) -> List<Plan> {
  var kept = List<Plan>()
  for plan in plans.sorted_by(other => other.score) {
    if not kept.any(leader => stays_ahead(leader, plan, at_stake, prices)) { kept.push(plan) }
  }

  kept
}

// Whether the leader is no worse than the other, even if it has to pay later for all the work at
// stake that only the other has.
fn stays_ahead(leader: Plan, other: Plan, at_stake: [Size], prices: [Score]) -> Bool {
  var worst = leader.score
  for task in at_stake {
    if other.has_billed(task) and not leader.has_billed(task) {
      worst = plus(worst, item(prices, task))
      if worst > other.score { return false }  // This only saves time.
    }
  }

  worst <= other.score
}
