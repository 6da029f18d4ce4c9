// Searches for the panels that get paintless repair in the best mix. With three actions to a panel,
// the search in cheapest.stet would keep too many plans at once. This one follows one plan at a
// time, and gives it up as soon as it can't beat the best so far.
import ./billing { Task, price_of, work_for }
import ./money { Price }
import ./shop { Shop }

must only panic explicitly

// A cost that also breaks ties. A cent outweighs all of a car's replacements, and a replacement
// outweighs all of its ordinary repairs.
type Score = i128

// An order for one panel, and its score without the work that follows from it. That work is given
// by its positions in a plan's `unpaid`.
data Option { order: Task, score: Score, work: List<Size> }

data Plan {
  paintless: List<Task>,
  undecided: List<Size>,  // The panels' positions.
  unpaid: List<Score>,    // What each refit or operation would still add.
  score: Score,
}

// The paintless repairs in a mix that has the lowest bill, then the fewest replacements, and then
// the fewest ordinary repairs. `repair_costs` has just the repairs that are allowed, and a panel in
// `keep` gets one if it has any.
pub fn best_paintless(
  shop: Shop,
  panels: [Text],
  repair_costs: Map<Task, Price>,
  keep: [Text],
) -> List<Task> {
  if not panels.any(panel => repair_costs.has(:paintless(panel))) { return [] }

  (options, start) = first_plan(shop, panels, repair_costs)
  allowed = options.map(all => all.filter(option => not option.is_ruled_out(repair_costs, keep)))
  var waiting: List<Plan> = [start], best: Plan? = none
  while waiting.pop() is some(plan) {
    if best is some(leader) and plan.least_score(allowed) >= leader.score { continue }

    // Deciding the panel with the most at stake, and trying its cheapest option first, saves time.
    // The stake counts every option, so that `keep` doesn't change how the last ties fall.
    if plan.undecided.max_by(panel => plan.stake_in(item(options, panel))) is some(panel) {
      extended = item(allowed, panel).map(option => plan.extended(panel, option))
      waiting.append(extended.sorted_by(other => other.score).reversed())
    } else {
      best = plan
    }
  }

  (best else panic("the first plan is followed to its end")).paintless
}

// Each panel's options, and the plan in which none is decided.
fn first_plan(
  shop: Shop,
  panels: [Text],
  repair_costs: Map<Task, Price>,
) -> (List<List<Option>>, Plan) {
  var positions = Map<Task, Size>(), options = List<List<Option>>()
  for panel in panels {
    repairs = [Task.paintless(panel), Task.repair(panel)].filter(order => repair_costs.has(order))
    options.push((repairs + [Task.replace(panel)]).map(order => Option {
      order,
      score: own_score(order, shop, repair_costs, panels.size),
      work: work_for(shop, [order])
        .filter(task => task != order)
        .map(task => positions.get_or_insert(task, positions.size)),
    }))
  }

  unpaid = positions.keys().map(task => own_score(task, shop, repair_costs, panels.size))
  undecided: List<Size> = List.filled_by(panels.size, at => at)
  (options, Plan { paintless: [], undecided, unpaid, score: 0 })
}

fn own_score(task: Task, shop: Shop, repair_costs: Map<Task, Price>, panel_count: Size) -> Score {
  if panel_count >= 1 << 30 { panic("a car has fewer than a billion panels") }
  per_replacement = i128(panel_count + 1)
  per_cent = per_replacement * per_replacement
  cents = i128(price_of(task, shop, orders: [], repair_costs).units)
  match task {
    :repair(_) => cents * per_cent + 1

    // A replacement makes its own panel's refit free. Other orders may call for that refit too, so
    // it keeps its price, and the replacement pays that back.
    :replace(panel) => {
      refund = if shop.parts.get(panel) is some(part) { part.refit_cost.units } else { 0 }
      (cents - refund) * per_cent + per_replacement
    }
    :paintless(_) | :refit(_) | :operation(_) => cents * per_cent
  }
}

fn Option.is_ruled_out(self, repair_costs: Map<Task, Price>, keep: [Text]) -> Bool {
  @order is :replace(panel) and keep.has(panel) and repair_costs.has(:repair(panel))
}

fn Plan.stake_in(self, options: [Option]) -> Score {
  var stake: Score = 0
  for option in options { stake = plus(stake, option.owed(@unpaid)) }
  stake
}

fn Plan.extended(self, panel: Size, option: Option) -> Plan {
  var plan = copy self
  if option.order is :paintless(_) { plan.paintless.push(option.order) }
  plan.undecided.retain(other => other != panel)
  for task in option.work { pay(edit plan.unpaid, task, item(@unpaid, task)) }
  plan.score = plus(@score, option.added(@unpaid))
  plan
}

// No way of finishing the plan has a lower score. Each undecided panel in turn adds the least that
// it can, and uses up just enough of the unpaid work that each of its options would add as much. So
// nothing is counted for two panels.
fn Plan.least_score(self, options: [List<Option>]) -> Score {
  var total = @score, left = copy @unpaid
  for panel in @undecided {
    added = item(options, panel).map(option => option.added(left))
    least = added.min() else panic("each panel has an option")
    total = plus(total, least)
    for at, option in item(options, panel) {
      var short = minus(option.owed(left), minus(item(added, at), least))
      for task in option.work {
        if short <= 0 { break }
        share = min(short, item(left, task))
        pay(edit left, task, share)
        short = minus(short, share)
      }
    }
  }

  total
}

// The score of the option's work that isn't paid for yet.
fn Option.owed(self, unpaid: [Score]) -> Score {
  var total: Score = 0
  for task in @work { total = plus(total, item(unpaid, task)) }
  total
}

fn Option.added(self, unpaid: [Score]) -> Score { plus(@score, @owed(unpaid)) }

fn pay(edit unpaid: List<Score>, task: Size, share: Score) {
  if task >= unpaid.size { panic("each task has a position") }
  unpaid[task] = minus(unpaid[task], share)
}

fn item<T>(items: [T], at: Size) -> read T {
  items.get(at) else panic("each position is in its list")
}

// To overflow, it would take millions of panels, and as many tasks at the largest price.
fn plus(a: Score, b: Score) -> Score { a.checked_add(b) else panic("a score fits") }
fn minus(a: Score, b: Score) -> Score { a.checked_sub(b) else panic("a score fits") }
