// Searches for the panels that get paintless repair in the best mix. With three actions to a panel,
// the search in cheapest.stet would keep too many plans at once. This one follows one plan at a
// time, and gives it up as soon as it can't beat the best so far.
import ./billing { Task, price_of, work_for }
import ./money { Price }
import ./orders { Action, Choice, Order }
import ./shop { Shop }

must only panic explicitly

// A cost that also breaks ties. A cent outweighs all of a car's replacements, and a replacement
// outweighs all of its ordinary repairs.
type Score = i128

// An order for one panel, and its score without the work that follows from it. That work is given
// by its positions in a plan's `unpaid`.
data Option { order: Order, is_allowed: Bool, score: Score, work: List<Size> }

data Plan {
  paintless: List<Order>,
  undecided: List<Size>,  // The panels' positions.
  unpaid: List<Score>,    // What each refit or operation would still add.
  score: Score,
}

// The paintless repairs in a mix that has the lowest bill, then the fewest replacements, and then
// the fewest ordinary repairs.
pub fn best_paintless(
  shop: Shop,
  choices: [Choice],
  repair_costs: Map<Task, Price>,
) -> List<Order> {
  if not choices.any(choice => choice.permits(:paintless)) { return [] }

  (options, start) = first_plan(shop, choices, repair_costs)
  allowed = options.map(all => all.filter(option => option.is_allowed))
  var waiting: List<Plan> = [start], best: Plan? = none
  while waiting.pop() is some(plan) {
    if best is some(leader) and plan.least_score(allowed) >= leader.score { continue }

    // Deciding the panel with the most at stake, and trying its cheapest option first, saves time.
    // The stake counts every option, so that `keep` doesn't change how the last ties fall.
    if plan.undecided.max_by(panel => plan.stake_in(item(options, panel))) is some(panel) {
      extended = item(allowed, panel).map(option => plan.extended(panel, option))
      waiting.append(extended.sorted_by(other => other.score).reversed())
    } else {
      best = plan
    }
  }

  (best else panic("the first plan is followed to its end")).paintless
}

// Each panel's options, and the plan in which none is decided.
fn first_plan(
  shop: Shop,
  choices: [Choice],
  repair_costs: Map<Task, Price>,
) -> (List<List<Option>>, Plan) {
  var positions = Map<Task, Size>(), options = List<List<Option>>()
  for choice in choices {
    orders = Action.all.filter(action => choice.permits(action)).map(action => choice.order(action))
    options.push(orders.map(order => Option {
      order,
      is_allowed: choice.allows(order.action),
      score: own_score(order.task(), shop, repair_costs, choices.size),
      work: work_for(shop, [order.task()])
        .filter(task => task != order.task())
        .map(task => positions.get_or_insert(task, positions.size)),
    }))
  }

  unpaid = positions.keys().map(task => own_score(task, shop, repair_costs, choices.size))
  undecided: List<Size> = List.filled_by(choices.size, at => at)
  (options, Plan { paintless: [], undecided, unpaid, score: 0 })
}

fn own_score(task: Task, shop: Shop, repair_costs: Map<Task, Price>, panel_count: Size) -> Score {
  if panel_count >= 1 << 30 { panic("a car has fewer than a billion panels") }
  per_replacement = i128(panel_count + 1)
  per_cent = per_replacement * per_replacement
  cents = i128(price_of(task, shop, orders: [], repair_costs).units)
  match task {
    :repair(_) => cents * per_cent + 1

    // A replacement makes its own panel's refit free. Other orders may call for that refit too, so
    // it keeps its price, and the replacement pays that back.
    :replace(panel) => {
      refund = if shop.parts.get(panel) is some(part) { part.refit_cost.units } else { 0 }
      (cents - refund) * per_cent + per_replacement
    }
    :paintless(_) | :refit(_) | :operation(_) => cents * per_cent
  }
}

fn Plan.stake_in(self, options: [Option]) -> Score {
  var stake: Score = 0
  for option in options { stake = plus(stake, option.owed(@unpaid)) }
  stake
}

fn Plan.extended(self, panel: Size, option: Option) -> Plan {
  var plan = copy self
  if option.order.action == :paintless { plan.paintless.push(option.order) }
  plan.undecided.retain(other => other != panel)
  for task in option.work { pay(edit plan.unpaid, task, item(@unpaid, task)) }
  plan.score = plus(@score, option.added(@unpaid))
  plan
}

// No way of finishing the plan has a lower score. Each undecided panel in turn adds the least that
// it can, and uses up just enough of the unpaid work that each of its options would add as much. So
// nothing is counted for two panels.
fn Plan.least_score(self, options: [List<Option>]) -> Score {
  var total = @score, left = copy @unpaid
  for panel in @undecided {
    added = item(options, panel).map(option => option.added(left))
    least = added.min() else panic("each panel has an option")
    total = plus(total, least)
    for at, option in item(options, panel) {
      var short = minus(option.owed(left), minus(item(added, at), least))
      for task in option.work {
        if short <= 0 { break }
        share = min(short, item(left, task))
        pay(edit left, task, share)
        short = minus(short, share)
      }
    }
  }

  total
}

// The score of the option's work that isn't paid for yet.
fn Option.owed(self, unpaid: [Score]) -> Score {
  var total: Score = 0
  for task in @work { total = plus(total, item(unpaid, task)) }
  total
}

fn Option.added(self, unpaid: [Score]) -> Score { plus(@score, @owed(unpaid)) }

fn pay(edit unpaid: List<Score>, task: Size, share: Score) {
  if task >= unpaid.size { panic("each task has a position") }
  unpaid[task] = minus(unpaid[task], share)
}

fn item<T>(items: [T], at: Size) -> read T {
  items.get(at) else panic("each position is in its list")
}

// To overflow, it would take millions of panels, and as many tasks at the largest price.
fn plus(a: Score, b: Score) -> Score { a.checked_add(b) else panic("a score fits") }
fn minus(a: Score, b: Score) -> Score { a.checked_sub(b) else panic("a score fits") }
