import random
import ./random_cars { add_paintless, choices_for, close_calls, random_keep }
import ./sample { hail_shop, sample_shop }
import ./shop { Panel, Part }

fn orders_for(
  shop: Shop,
  panels: [Text],
  repair_costs: Map<Task, Price>,
  keep: [Text] = [],
) -> List<Order> {
  choose(shop, choices_for(panels, repair_costs, keep), repair_costs)
}

// A panel with no repair cost may not be repaired.
fn actions(
  panels: [(Text, Price?)],
  shop: Shop = sample_shop(),
  keep: [Text] = [],
) -> List<Action> {
  var repair_costs = Map<Task, Price>()
  for (name, cost) in panels {
    if cost is some(price) { repair_costs[:repair(name)] = price }
  }

  orders_for(shop, panels.map(((name, _)) => name), repair_costs, keep).map(order => order.action)
}

test "the cheaper action wins, counting the work that follows, and a tie is repaired" {
  // Replacing the door costs 720, and 30 for its mirror.
  expect actions([("left door", 749.99)]) == [:repair]
  expect actions([("left door", 750)]) == [:repair]
  expect actions([("left door", 750.01)]) == [:replace]
  expect actions([("left door", none)]) == [:replace]
  expect actions([]) == []
}

test "work that another panel needs anyway doesn't count against a replacement" {
  expect actions([("front bumper", 400)]) == [:repair]
  expect actions([("front bumper", 400), ("left fender", none)]) == [:replace, :replace]
}

test "two replacements are chosen if they only pay together" {
  expect actions([("front bumper", 500)]) == [:repair]
  expect actions([("left fender", 600)]) == [:repair]
  expect actions([("front bumper", 500), ("left fender", 600)]) == [:replace, :replace]
}

test "two repairs are chosen if they only pay together" {
  var shop = sample_shop()
  shop.operations["rent a puller"] = 900
  for name in ["hood", "left door"] { shop.panels[name].repair_needs.push("rent a puller") }
  expect actions([("hood", 100)], shop) == [:replace]
  expect actions([("hood", 100), ("left door", 100)], shop) == [:repair, :repair]
}

test "forty panels that share work have the same bill in any sequence" {
  var rng = random.new(u64(each(0..5)))
  (shop, repair_costs) = close_calls(edit rng, 40)
  var panels = shop.panels.keys()
  total = total_of(shop, orders_for(shop, panels, repair_costs), repair_costs)
  rng.shuffle(edit panels)
  expect total_of(shop, orders_for(shop, panels, repair_costs), repair_costs) == total
}

// If the large panel were decided last, every mix of the small ones would be kept until then.
test "one panel that shares a part with each of thirty others doesn't slow the search" {
  var shop = sample_shop(), panels = List<(Text, Price?)>()
  plain = Panel { ..shop.panels["left door"], replacement_cost: 80, disturbs: [] }
  shop.panels["side"] = plain
  for at in 0..30 {
    shop.parts["clip {at}"] = Part { refit_cost: 5 }
    shop.panels["trim {at}"] = Panel { ..plain, disturbs: ["clip {at}"] }
    shop.panels["side"].disturbs.push("clip {at}")
    panels.push(("trim {at}", 84))
  }

  // Replacing the side costs 230, and then saves 4 on each of the others.
  expect actions(panels + [("side", 110)], shop).all(action => action == :repair)
  expect actions(panels + [("side", 110.01)], shop).all(action => action == :replace)
}

// Each panel comes with the cost of its paintless repair, and then of its ordinary one.
fn hail_actions(panels: [(Text, Price, Price)], keep: [Text] = []) -> List<Action> {
  var repair_costs = Map<Task, Price>()
  for (name, paintless, ordinary) in panels {
    repair_costs[:paintless(name)] = paintless
    repair_costs[:repair(name)] = ordinary
  }

  orders_for(hail_shop(), panels.map(((name, _, _)) => name), repair_costs, keep)
    .map(order => order.action)
}

test "paintless repair wins a tie with either of the others" {
  // Both of the others need paint for 75, and a new door costs 720.
  expect hail_actions([("left door", 175, 100)]) == [:paintless]
  expect hail_actions([("left door", 175.01, 100)]) == [:repair]
  expect hail_actions([("left door", 795, 900)]) == [:paintless]
  expect hail_actions([("left door", 795.01, 900)]) == [:replace]
}

test "two paintless repairs are chosen if they only pay together" {
  expect hail_actions([("roof", 125, 180)]) == [:repair]
  expect hail_actions([("roof rail", 70, 130)]) == [:repair]
  expect hail_actions([("roof", 125, 180), ("roof rail", 70, 130)]) == [:paintless, :paintless]
}

test "twenty panels with three actions each have the same bill in any sequence" (seed: u64) {
  var rng = random.new(seed)
  var (shop, repair_costs) = close_calls(edit rng, 20)
  add_paintless(edit rng, edit shop, edit repair_costs)
  var panels = shop.panels.keys()
  total = total_of(shop, orders_for(shop, panels, repair_costs), repair_costs)
  rng.shuffle(edit panels)
  expect total_of(shop, orders_for(shop, panels, repair_costs), repair_costs) == total
}

test "a kept panel is repaired at any price, but only if a repair is allowed" {
  expect actions([("left door", 1_000_000)], keep: ["left door"]) == [:repair]
  expect actions([("left door", none)], keep: ["left door"]) == [:replace]
  expect actions([("left door", 750.01)], keep: ["hood"]) == [:replace]
}

test "keeping one of two panels that only pay to replace together has both repaired" {
  kept: Text = each("front bumper", "left fender")
  expect actions([("front bumper", 500), ("left fender", 600)], keep: [kept]) == [:repair, :repair]
}

test "a kept panel gets the cheaper repair, and paintless repair wins a tie" {
  expect hail_actions([("left door", 975, 900)]) == [:replace]
  expect hail_actions([("left door", 975, 900)], keep: ["left door"]) == [:paintless]
  expect hail_actions([("left door", 975.01, 900)], keep: ["left door"]) == [:repair]
}

test "kept panels get the orders that a faked price would, down to the last ties" (seed: u64) {
  var rng = random.new(seed)
  var (shop, repair_costs) = close_calls(edit rng, 1 + rng.below(12))
  if each(false, true) { add_paintless(edit rng, edit shop, edit repair_costs) }
  (panels, keep) = (shop.panels.keys(), random_keep(edit rng, shop))
  orders = orders_for(shop, panels, repair_costs, keep)
  for name in keep { shop.panels[name].replacement_cost = 1_000_000 }
  expect orders_for(shop, panels, repair_costs) == orders
}
