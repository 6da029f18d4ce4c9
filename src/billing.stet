// Collects the work that follows from repairing and replacing panels, and prices it.
import json { Json }
import ./money { Money, Price, TooCostly }
import ./shop { Shop }

must only panic explicitly

// Each case holds a name from the shop's data.
pub type Task = paintless(Text) | repair(Text) | replace(Text) | refit(Text) | operation(Text)

pub data Charge { task: Task, cost: Price }

pub type Bill { pub readonly charges: List<Charge>, pub readonly total: Money }
  // No task is charged twice.
  // allow(slow-guard): only reading a bill back from JSON runs this, and a car has few charges.
  claim every j in 0..@charges.size {
    every i in 0..j { @charges[i].task != @charges[j].task }
  }
  claim @total == @charges.sum(charge => charge.cost)

pub Bill is Json

// Whether the shop's data says that one task calls for the other.
pub spec fn leads_to(shop: Shop, task: Task, next: Task) -> Bool {
  match task {
    :paintless(name) => shop.panels.get(name) is some(panel)
      and panel.paintless is some(terms)
      and is_among(next, terms.disturbs, terms.needs)
    :repair(name) => shop.panels.get(name) is some(panel) and is_among(next, [], panel.repair_needs)
    :replace(name) => shop.panels.get(name) is some(panel)
      and (is_among(next, panel.disturbs, panel.replacement_needs)
        or (next is :refit(part) and part == name and shop.parts.has(name)))
    :refit(name) => shop.parts.get(name) is some(part) and is_among(next, part.disturbs, part.needs)
    :operation(_) => false
  }
}

pub spec fn is_among(task: Task, parts: [Text], operations: [Text]) -> Bool {
  (task is :refit(part) and parts.has(part)) or (task is :operation(name) and operations.has(name))
}

pub spec fn are_distinct(tasks: [Task]) -> Bool {
  every j in 0..tasks.size {
    every i in 0..j { tasks[i] != tasks[j] }
  }
}

// Whether the tasks include all that the first `count` of them call for.
pub spec fn are_followed_up(tasks: [Task], count: Int, shop: Shop) -> Bool {
  every at in 0..min(count, tasks.size) {
    every next: Task {
      if leads_to(shop, tasks[at], next) { tasks.has(next) }
    }
  }
}

// Whether each task is an order, or something that an earlier task calls for.
pub spec fn are_called_for(tasks: [Task], orders: [Task], shop: Shop) -> Bool {
  every at, task in tasks {
    orders.has(task) or any earlier in 0..at { leads_to(shop, tasks[earlier], task) }
  }
}

// Whether the tasks are the orders and all that follows from them, once each, and nothing else.
pub spec fn is_work_for(tasks: [Task], orders: [Task], shop: Shop) -> Bool {
  opaque
  (every order in orders { tasks.has(order) })
    and are_distinct(tasks)
    and are_followed_up(tasks, tasks.size, shop)
    and are_called_for(tasks, orders, shop)
}

internal spec fn Bill.is_for(self, orders: [Task], shop: Shop) -> Bool {
  is_work_for(@charges.map(charge => charge.task), orders, shop)
}

// Whether this is the shop's price for a task. A repair's depends on the damage, so it's given,
// whether it's paintless or not.
pub spec fn is_price_of(
  cost: Price,
  task: Task,
  shop: Shop,
  orders: [Task],
  repair_costs: Map<Task, Price>,
) -> Bool {
  match task {
    :paintless(_) | :repair(_) => repair_costs.get(task) == cost
    :replace(name) => shop.panels.get(name) is some(panel) and cost == panel.replacement_cost
    :refit(name) if orders.has(:replace(name)) => cost == 0
    :refit(name) => shop.parts.get(name) is some(part) and cost == part.refit_cost
    :operation(name) => shop.operations.get(name) == cost
  }
}

internal spec fn Bill.is_priced(
  self,
  orders: [Task],
  shop: Shop,
  repair_costs: Map<Task, Price>,
) -> Bool {
  every charge in @charges {
    is_price_of(charge.cost, charge.task, shop, orders, repair_costs)
  }
}

// Whether a bill for these orders, at the shop's prices, comes to this total. Only one
// total does (proofs/totals.stet).
pub spec fn is_total_for(
  total: Money,
  orders: [Task],
  shop: Shop,
  repair_costs: Map<Task, Price>,
) -> Bool {
  opaque
  any bill: Bill {
    bill.total == total and bill.is_for(orders, shop) and bill.is_priced(orders, shop, repair_costs)
  }
}

// Prices the orders and all that follows from them. The shop has to have passed its `check`, and
// `repair_costs` has to have each repair that's ordered, paintless or not.
pub fn bill_for(shop: Shop, orders: [Task], repair_costs: Map<Task, Price>) -> Bill {
  claim if succeeds { result.is_for(orders, shop) }
  claim if succeeds { result.is_priced(orders, shop, repair_costs) }

  tasks = work_for(shop, orders)
  charges = tasks.map(task => Charge { task, cost: price_of(task, shop, orders, repair_costs) })
  var total: Money = 0
  for charge in charges {
    total = total.checked_add(charge.cost) else fail TooCostly {}
  }

  Bill { charges, total }
}

// The orders and all that follows from them, however indirectly. Parts may disturb each other in a
// circle.
pub fn work_for(shop: Shop, orders: [Task]) -> List<Task> {
  claim is_work_for(result, orders, shop)

  var seen = Set.of(orders), tasks = seen.keys(), done: Size = 0
  while done < tasks.size {
    invariant done <= tasks.size and every order in orders { tasks.has(order) }
    invariant tasks == seen.keys() and are_called_for(tasks, orders, shop)
    invariant are_followed_up(tasks, done, shop)

    spec before = tasks
    following = next_tasks(shop, tasks[done])
    for at, next in following {
      invariant before.is_prefix_of(tasks) and every task in following[..at] { tasks.has(task) }
      invariant tasks == seen.keys() and are_called_for(tasks, orders, shop)

      if seen.add(next) { tasks.push(next) }
    }

    done += 1
  }

  tasks
}

fn next_tasks(shop: Shop, task: Task) -> List<Task> {
  claim every next: Task { result.has(next) == leads_to(shop, task, next) }

  match task {
    :paintless(name) => {
      terms = shop.panel(name).paintless else panic("a paintless repair has an entry")
      tasks_for(terms.disturbs, terms.needs)
    }
    :repair(name) => tasks_for([], shop.panel(name).repair_needs)
    :replace(name) => {
      panel = shop.panel(name)
      var tasks = tasks_for(panel.disturbs, panel.replacement_needs)

      // The old panel comes off, with all that this disturbs.
      if shop.parts.has(name) { tasks.push(:refit(name)) }
      tasks
    }
    :refit(name) => tasks_for(shop.part(name).disturbs, shop.part(name).needs)
    :operation(_) => []
  }
}

fn tasks_for(parts: [Text], operations: [Text]) -> List<Task> {
  claim every task: Task { result.has(task) == is_among(task, parts, operations) }

  parts.map(name => Task.refit(name)) + operations.map(name => Task.operation(name))
}

pub fn price_of(task: Task, shop: Shop, orders: [Task], repair_costs: Map<Task, Price>) -> Price {
  claim is_price_of(result, task, shop, orders, repair_costs)

  match task {
    :paintless(_) | :repair(_) =>
      repair_costs.get(task) else panic("each ordered repair has a cost")
    :replace(name) => shop.panel(name).replacement_cost

    // A replacement's price covers taking the old panel off and putting the new one on.
    :refit(name) if orders.has(:replace(name)) => 0
    :refit(name) => shop.part(name).refit_cost
    :operation(name) => shop.operations.get(name) else panic("the shop's names were checked")
  }
}
