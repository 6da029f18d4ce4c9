import ./sample { sample_shop }

// A panel with no repair cost may not be repaired.
fn actions(panels: [(Text, Price?)], shop: Shop = sample_shop()) -> List<Action> {
  var repair_costs = Map<Text, Price>()
  for (name, cost) in panels {
    if cost is some(price) { repair_costs[name] = price }
  }

  choose(shop, panels.map(((name, _)) => name), repair_costs).map(order => order.action)
}

test "the cheaper action wins, counting the work that follows, and a tie is repaired" {
  // Replacing the door costs 720, and 30 for its mirror.
  expect actions([("left door", 749.99)]) == [:repair]
  expect actions([("left door", 750)]) == [:repair]
  expect actions([("left door", 750.01)]) == [:replace]
  expect actions([("left door", none)]) == [:replace]
  expect actions([]) == []
}

test "work that another panel needs anyway doesn't count against a replacement" {
  expect actions([("front bumper", 400)]) == [:repair]
  expect actions([("front bumper", 400), ("left fender", none)]) == [:replace, :replace]
}

test "two replacements are chosen if they only pay together" {
  expect actions([("front bumper", 500)]) == [:repair]
  expect actions([("left fender", 600)]) == [:repair]
  expect actions([("front bumper", 500), ("left fender", 600)]) == [:replace, :replace]
}

test "two repairs are chosen if they only pay together" {
  var shop = sample_shop()
  shop.operations["rent a puller"] = 900
  for name in ["hood", "left door"] { shop.panels[name].repair_needs.push("rent a puller") }
  expect actions([("hood", 100)], shop) == [:replace]
  expect actions([("hood", 100), ("left door", 100)], shop) == [:repair, :repair]
}
