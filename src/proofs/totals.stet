// Proves that the shop's data and the orders allow only one total, so a claim that some right bill
// has a total says that every one does. Nothing here is built into the program.
import ../billing { Bill, Task, is_total_for, is_work_for }
import ../money { Money, Price }
import ../shop { Shop }

pub proof fn totals_agree(
  a: Money,
  b: Money,
  orders: [Task],
  shop: Shop,
  repair_costs: Map<Task, Price>,
) {
  require is_total_for(a, orders, shop, repair_costs), is_total_for(b, orders, shop, repair_costs)
  claim a == b

  prove every one: Bill, other: Bill {
    if one.is_for(orders, shop)
        and one.is_priced(orders, shop, repair_costs)
        and other.is_for(orders, shop)
        and other.is_priced(orders, shop, repair_costs) {
      one.total == other.total
    }
  } by {
    bills_agree(one, other, orders, shop, repair_costs)
  }
}

proof fn bills_agree(a: Bill, b: Bill, orders: [Task], shop: Shop, repair_costs: Map<Task, Price>) {
  require a.is_for(orders, shop), a.is_priced(orders, shop, repair_costs)
  require b.is_for(orders, shop), b.is_priced(orders, shop, repair_costs)
  claim a.total == b.total

  (ours, theirs) = (a.charges.map(charge => charge.task), b.charges.map(charge => charge.task))
  work_is_shared(ours, theirs, orders, shop, ours.size)
  work_is_shared(theirs, ours, orders, shop, theirs.size)
  prove every at, charge in a.charges { theirs.has(ours[at]) and b.charges.has(charge) }
  prove every at, charge in b.charges { ours.has(theirs[at]) and a.charges.has(charge) }
  prove is_permutation(a.charges, b.charges)

  // The same charges in another order have the same sum.
  permutation_sum(a.charges, b.charges, charge => charge.cost.units)
}

proof fn work_is_shared(ours: [Task], theirs: [Task], orders: [Task], shop: Shop, count: Int) {
  require is_work_for(ours, orders, shop),
    is_work_for(theirs, orders, shop),
    0 <= count <= ours.size
  claim every at in 0..count { theirs.has(ours[at]) }

  if count > 0 { work_is_shared(ours, theirs, orders, shop, count - 1) }
}
