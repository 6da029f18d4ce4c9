import ./drawing { line, polygon, rectangle }
import ./geometry { Coordinate }
import ./sample { hail_shop, hail_shop_json, sample_shop, shop_json }
import ./tracing { Cell, PenWidth, Sketch, traced_loop, traced_twist }

fn check_with(before: Str, after: Str) {
  json.decode_strict<Shop>(shop_json.replace(before, after)).check()
}

test "the sample shop has no mistakes" { sample_shop().check() }

test "a name that isn't defined is refused" {
  expect check_with(
    `"material": "plastic"`,
    `"material": "resin"`,
  ) fails ShopError.unknown_material("front bumper", "resin")
  expect check_with(`["washer jets"]`, `["hinges"]`) fails ShopError.unknown_part("hood", "hinges")
  expect check_with(`["radar"]`, `["sonar"]`) fails ShopError.unknown_part("front bumper", "sonar")
  expect check_with(`["aim headlamps"]`, `["aim"]`) fails ShopError.unknown_operation(
    "left headlamp",
    "aim",
  )

  list = each("repair_needs", "replacement_needs")
  expect check_with("\"{list}\": [", "\"{list}\": [\"sand\", ") fails ShopError.unknown_operation(
    "front bumper",
    "sand",
  )
}

test "a zone that isn't on its panel is refused" {
  expect check_with("[900, 250]", "[9000, 250]") fails ShopError.zone_off_panel(
    "front bumper",
    "radar window",
  )
}

test "a zone or an outline is refused just if a model finds a twist, or a looped zone" (
  sketch: Sketch,
) {
  shape = each(sketch.drawn(), sketch.drawn(-400_000, -400_000, 160_000))
  var zoned = sample_shop(), outlined = sample_shop()
  zoned.panels["hood"].outline = rectangle(-500_000, -500_000, 500_000, 500_000)
  zoned.panels["hood"].forbidden_zones["latch"] = shape
  outlined.panels["hood"].outline = shape
  outlined.panels["hood"].forbidden_zones.clear()
  if traced_twist(sketch.drawn()) {
    expect zoned.check() fails ShopError.twisted_zone("hood", "latch")
    expect outlined.check() fails ShopError.twisted_outline("hood")
  } else if traced_loop(sketch.drawn()) {
    expect zoned.check() fails ShopError.looped_zone("hood", "latch")
    outlined.check()
  } else {
    zoned.check()
    outlined.check()
  }
}

test "a line is refused just if it's a zone, and ends where it starts" (
  start: (Cell, Cell),
  bends: List<(Cell, Cell)>,
  other_end: (Cell, Cell),
  width: PenWidth,
) {
  end = each(start, other_end)
  var points: List<(Coordinate, Coordinate)> = [(start.0, start.1), (5, 5)]
  for (x, y) in bends + [end] { points.push((x, y)) }
  shape = line(points, width)
  var zoned = sample_shop(), outlined = sample_shop()
  name: Text = each("front bumper", "left door")
  zoned.panels[name].forbidden_zones["latch"] = shape
  expect (refusal_of(zoned) is not none) == (end == start)

  outlined.panels[name].outline = shape
  outlined.panels[name].forbidden_zones.clear()
  outlined.check()
}

test "the side that closes a polygon can cross, and sides that meet at a corner don't" {
  expect polygon([(0, 0), (20, 0), (0, 20), (20, 20)]).has_crossed_sides()
  expect not polygon([(0, 0), (20, 0), (20, 0), (20, 20), (0, 0)]).has_crossed_sides()
  expect not polygon([(0, 0), (20, 0), (20, 20), (10, 0), (0, 20)]).has_crossed_sides()

  // NOTES.md accepts a bow tie with a corner where it twists.
  expect not polygon([(0, 0), (20, 0), (10, 10), (0, 20), (20, 20)]).has_crossed_sides()
}

test "a missing limit, misspelled zones or a negative price is refused" {
  expect check_with(`, "tear_length": 25`, "") fails json.Error { .. }
  expect check_with("forbidden_zones", "forbiden_zones") fails json.Error { .. }
  expect check_with(`"mix paint": 75`, `"mix paint": -75`) fails json.Error { .. }
}

type Group = panels | parts | operations | materials | zones

fn add_name(edit shop: Shop, group: Group, name: Text) {
  match group {
    :panels => shop.panels[name] = shop.panels["hood"]
    :parts => shop.parts[name] = Part { refit_cost: 1 }
    :operations => shop.operations[name] = 1
    :materials => shop.materials[name] = shop.materials["steel"]
    :zones => shop.panels["hood"].forbidden_zones[name] = shop.panels["hood"].outline
  }
}

// Those in one row look alike, and no others do.
const spellings: List<List<Text>> = [
  ["az cap", "AZ CAP", "aZ cAp", " az cap", "az cap  ", "  Az cap "],
  ["az  cap"],
  ["azcap"],
  ["az cap\t", " AZ cap\t "],
  ["\naz cap"],
  ["az cap\u{a0}"],
  ["é", "é "],
  ["É"],
  ["@"],
  ["`"],
  ["["],
  ["\{"],
  ["", " ", "  "],
]

test "two names are refused just if they look alike, and are in one group" {
  (first, second) = (each(Group.all), each(Group.all))
  are_compared = match (first, second) {
    (:panels | :parts, :panels | :parts) | (:operations, :operations) => true
    else => false
  }

  (sample, names) = (sample_shop(), spellings.flat_map(row => row))
  for a in names {
    for b in names {
      var shop = copy sample
      add_name(edit shop, first, a)
      add_name(edit shop, second, b)
      if are_compared and a != b and spellings.any(row => row.has(a) and row.has(b)) {
        (one, other) = if first == :parts and second == :panels { (b, a) } else { (a, b) }
        expect refusal_of(shop)
          == "the names \"{one}\" and \"{other}\" differ only in capitals or in spaces at an end"
      } else {
        expect refusal_of(shop) is none
      }
    }
  }
}

fn refusal_of(shop: Shop) -> Text? {
  shop.check() catch e { return "{e}" }
  none
}

fn check_hail_shop_with(before: Str, after: Str) {
  json.decode_strict<Shop>(hail_shop_json.replace(before, after)).check()
}

fn check_roof_prices(rows: [(Int, Price)]) {
  var shop = hail_shop()
  if edit shop.panels["roof"].paintless is some(terms) {
    terms.prices = rows.map(((up_to, price)) => PriceRow { up_to, price })
  }

  shop.check()
}

test "paintless prices need a row, counts that rise from 1, and no price that falls" {
  check_roof_prices([(1, 0)])
  check_roof_prices([(1, 50), (2, 50), (Int.max_value(), 50.01)])
  expect check_roof_prices([]) fails ShopError.no_paintless_prices("roof")
  expect check_roof_prices([(1, 50), (2, 60), (3, 59.99)]) fails ShopError.paintless_price_falls(
    "roof"
  )

  counts: List<Int> = each([0], [-1, 5], [5, 5], [1, 5, 4])
  rows: List<(Int, Price)> = counts.map(up_to => (up_to, 50))
  expect check_roof_prices(rows) fails ShopError.paintless_counts_out_of_order("roof")
}

test "a paintless entry's names have to be defined" {
  expect check_hail_shop_with(`["polish"]`, `["wax"]`) fails ShopError.unknown_operation(
    "roof",
    "wax",
  )
  expect check_hail_shop_with(`["headliner"]`, `["hood"]`) fails ShopError.unknown_part(
    "roof",
    "hood",
  )
}

test "only needs and disturbs may be left out of a paintless entry" {
  field = each(
    `"size": 60,`,
    `"depth": 3,`,
    `"prices": [{"up_to": 2, "price": 80}],`,
    `"oversize_above": 30,`,
    `"oversize_cost": 40,`,
  )

  expect check_hail_shop_with(field, "") fails json.Error { .. }
}
