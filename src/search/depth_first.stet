// The search that follows one plan at a time, and gives it up as soon as it can't beat the best so
// far. best_mix.stet says what it's used for.
import ./plan { Menu, Option, Plan, Score, item, minus, plus }

must only panic explicitly

// A finished plan with the lowest score.
internal fn depth_first(menu: Menu) -> Plan {
  var waiting: List<Plan> = [menu.first_plan()], best: Plan? = none
  while waiting.pop() is some(plan) {
    if best is some(leader) and least_score(plan, menu) >= leader.score { continue }

    // Deciding the panel with the most unpaid work, and trying its cheapest option first, saves
    // time.
    if most_owing(plan, menu) is some(panel) {
      var extended = menu.decide(panel, [plan])
      extended.sort_by(other => other.score)
      extended.reverse()
      waiting.append(extended)
    } else {
      best = plan
    }
  }

  best else panic("the first plan is followed to its end")
}

fn most_owing(plan: Plan, menu: Menu) -> Size? {
  unpaid = unpaid_in(plan, menu)
  plan.undecided.max_by(panel => {
    var total: Score = 0
    for option in item(menu.options, panel) { total = plus(total, owed(option, unpaid)) }
    total
  })
}

// No way of finishing the plan has a lower score.
fn least_score(plan: Plan, menu: Menu) -> Score {
  var total = plan.score, unpaid = unpaid_in(plan, menu)
  for panel in plan.undecided {
    total = plus(total, least_added(item(menu.options, panel), edit unpaid))
  }

  total
}

// The least that one panel can add. It uses up just enough of the unpaid work that each of its
// options would add as much, so nothing is counted for two panels.
fn least_added(options: [Option], edit unpaid: List<Score>) -> Score {
  var least = i128.max_value(), added: [Score; 3] = [0; 3]  // By action.
  for option in options {
    if not option.is_allowed { continue }
    added[Int(option.action)] = plus(option.score, owed(option, unpaid))
    least = min(least, added[Int(option.action)])
  }

  for option in options {
    if not option.is_allowed { continue }
    spare = minus(added[Int(option.action)], least)
    use_up(edit unpaid, option.work, minus(owed(option, unpaid), spare))
  }

  least
}

fn use_up(edit unpaid: List<Score>, work: [Size], amount: Score) {
  var left = amount
  for task in work {
    if left <= 0 { break }
    if task >= unpaid.size { panic("each task has a position") }
    share = min(left, unpaid[task])
    unpaid[task] = minus(unpaid[task], share)
    left = minus(left, share)
  }
}

// What each refit or operation would still add to the plan.
fn unpaid_in(plan: Plan, menu: Menu) -> List<Score> {
  List.filled_by(menu.prices.size, task => if plan.has_billed(task) {
    0
  } else {
    menu.prices[task]
  })
}

fn owed(option: Option, unpaid: [Score]) -> Score {
  var total: Score = 0
  for task in option.work { total = plus(total, item(unpaid, task)) }
  total
}
