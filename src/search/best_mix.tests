// Compares the search with every mix that's allowed, on cars that are small enough to try them all.
import random
import ../choosing { choose }
import ../money { Money }
import ../random_cars { add_paintless, choices_for, close_calls, random_keep }
import ../whole_model { model_total }

// The total of these orders, then how many of them are replacements, and then ordinary repairs.
fn model_rank(shop: Shop, orders: [Task], repair_cents: Map<Task, Int>) -> (Money, Int, Int) {
  (
    model_total(shop, orders, repair_cents),
    orders.count(order => order is :replace(_)),
    orders.count(order => order is :repair(_)),
  )
}

fn expect_best_of_every_mix(shop: Shop, repair_costs: Map<Task, Price>, keep: [Text] = []) {
  repair_cents = Map.of(repair_costs.keys(), task => (task, repair_costs[task].units))
  panels = shop.panels.keys()

  var ways: List<List<Task>> = [[]]
  for name in panels {
    repairs = [Task.paintless(name), Task.repair(name)].filter(order => repair_costs.has(order))
    ways = (repairs + [Task.replace(name)]).flat_map(order => ways.map(way => way + [order]))
  }

  for name in keep {
    if repair_costs.has(:repair(name)) { ways.retain(way => not way.has(:replace(name))) }
  }

  choices = choices_for(panels, repair_costs, keep)
  chosen = choose(shop, choices, repair_costs).map(order => order.task())
  expect ways.has(chosen)
  best = ways.map(way => model_rank(shop, way, repair_cents)).min()
  expect model_rank(shop, chosen, repair_cents) == best

  // `choose` mends single orders afterward, which could hide a mistake in the search.
  found = best_mix(shop, choices, repair_costs).map(order => order.task())
  expect found.size == panels.size and ways.any(way => Set.of(way) == Set.of(found))
  expect model_rank(shop, found, repair_cents) == best
}

test "no permitted orders have a lower bill, or the same bill with fewer replacements" (seed: u64) {
  var rng = random.new(seed)
  (shop, repair_costs) = close_calls(edit rng, 1 + rng.below(8))
  expect_best_of_every_mix(shop, repair_costs)
}

test "no mix with paintless repair is better, by bill, replacements or ordinary repairs" (
  seed: u64,
) {
  var rng = random.new(seed)
  var (shop, repair_costs) = close_calls(edit rng, 1 + rng.below(6))
  add_paintless(edit rng, edit shop, edit repair_costs)
  expect_best_of_every_mix(shop, repair_costs)
}

test "no mix that a list of kept panels allows is better than the one chosen" (seed: u64) {
  var rng = random.new(seed)
  var (shop, repair_costs) = close_calls(edit rng, 1 + rng.below(6))
  if each(false, true) { add_paintless(edit rng, edit shop, edit repair_costs) }
  expect_best_of_every_mix(shop, repair_costs, random_keep(edit rng, shop))
}
