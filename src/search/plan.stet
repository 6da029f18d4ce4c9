// What both searches work with: a menu of each panel's options, plans that pick from it, and the
// score that ranks them. For speed, panels and their shared work are known by their positions.
import ../billing { Task, bill_for, price_of, work_for }
import ../money { Price }
import ../orders { Action, Choice, Order }
import ../shop { Shop }

must only panic explicitly

// A cost that also breaks ties, so the lowest is best. A cent outweighs all of a car's
// replacements, and a replacement outweighs all of its ordinary repairs.
pub type Score = i128

fn score_of(cents: Int, panel_count: Size, action: Action? = none) -> Score {
  if panel_count >= 1 << 30 { panic("a car has fewer than a billion panels") }
  per_replacement = i128(panel_count + 1)
  per_cent = per_replacement * per_replacement
  i128(cents) * per_cent + match action {
    some(:replace) => per_replacement
    some(:repair) => 1
    some(:paintless) | none => 0
  }
}

pub data Menu {
  options: List<List<Option>>,  // For each panel, one for each action that the shop permits.
  prices: List<Score>,          // Of each refit or operation that an option would add.
  settled: Score,               // The bill for the orders that were settled before the search.
  too_costly: Score,            // The lowest score whose bill overflows.
}

// An option that the `keep` list rules out is never picked. It still counts toward which panel is
// decided next, so that the last ties fall as they would if it were priced out of reach.
pub data Option {
  action: Action,
  is_allowed: Bool,
  score: Score,      // Without the work that follows from it.
  work: List<Size>,  // Positions in the menu's `prices`.
}

pub data Plan {
  decided: List<(Size, Action)>,
  undecided: List<Size>,
  billed: List<Bool>,  // For each of the menu's `prices`.
  score: Score,
}

// `settled` has the orders for the car's other panels, whose work is already paid for.
pub fn Menu.new(
  shop: Shop,
  choices: [Choice],
  repair_costs: Map<Task, Price>,
  settled: [Order],
) -> Menu {
  bill = bill_for(shop, settled.map(order => order.task()), repair_costs)
  paid = Set.of(bill.charges.map(charge => charge.task))

  var positions = Map<Task, Size>(), options = List<List<Option>>()
  for choice in choices {
    options.push(Action.all.filter(action => choice.permits(action)).map(action => {
      own = choice.order(action).task()
      Option {
        action,
        is_allowed: choice.allows(action),
        score: score_of(cents_for(own, shop, repair_costs), choices.size, action),
        work: work_for(shop, [own])
          .filter(task => task != own and not paid.has(task))
          .map(task => positions.get_or_insert(task, positions.size)),
      }
    }))
  }

  Menu {
    options,
    prices: positions.map((task, _) => score_of(cents_for(task, shop, repair_costs), choices.size)),
    settled: score_of(bill.total.units, choices.size),
    too_costly: plus(score_of(Int.max_value(), choices.size), score_of(1, choices.size)),
  }
}

// A replacement makes its own panel's refit free. Other orders may call for that refit too, so it
// keeps its price, and the replacement pays that back.
fn cents_for(task: Task, shop: Shop, repair_costs: Map<Task, Price>) -> Int {
  cents = price_of(task, shop, orders: [], repair_costs).units
  if task is :replace(panel) and shop.parts.get(panel) is some(part) {
    cents - part.refit_cost.units
  } else {
    cents
  }
}

pub fn Menu.first_plan(self) -> Plan {
  Plan {
    decided: [],
    undecided: List.filled_by(@options.size, at => at),
    billed: List.filled(@prices.size, false),
    score: @settled,
  }
}

// Each way to decide this panel in each of the plans, from the mildest action to the most drastic.
pub fn Menu.decide(self, panel: Size, plans: [Plan]) -> List<Plan> {
  var extended = List<Plan>()
  for option in item(@options, panel) {
    if not option.is_allowed { continue }
    for plan in plans { extended.push(plan.extended(panel, option, @prices)) }
  }

  extended
}

fn Plan.extended(self, panel: Size, option: Option, prices: [Score]) -> Plan {
  var billed = copy @billed, score = plus(@score, option.score)
  for task in option.work {
    if task >= billed.size { panic("each task has a position") }
    if not billed[task] { score = plus(score, item(prices, task)) }
    billed[task] = true
  }

  undecided = @undecided.filter(other => other != panel)
  Plan { decided: @decided + [(panel, option.action)], undecided, billed, score }
}

pub fn Plan.has_billed(self, task: Size) -> Bool { item(@billed, task) }

// `choices` are those that the menu was made from.
pub fn Plan.orders(self, choices: [Choice]) -> List<Order> {
  @decided.map(((panel, action)) => item(choices, panel).order(action))
}

internal fn item<T>(items: [T], at: Size) -> read T {
  items.get(at) else panic("each position is in its list")
}

// To overflow, it would take millions of panels, and as many tasks at the largest price.
internal fn plus(a: Score, b: Score) -> Score { a.checked_add(b) else panic("a score fits") }
internal fn minus(a: Score, b: Score) -> Score { a.checked_sub(b) else panic("a score fits") }
