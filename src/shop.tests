import ./drawing { polygon, rectangle }
import ./sample { sample_shop, shop_json }
import ./tracing { Sketch, traced_twist }

fn check_with(before: Str, after: Str) {
  json.decode_strict<Shop>(shop_json.replace(before, after)).check()
}

test "the sample shop has no mistakes" { sample_shop().check() }

test "a name that isn't defined is refused" {
  expect check_with(
    `"material": "plastic"`,
    `"material": "resin"`,
  ) fails ShopError.unknown_material("front bumper", "resin")
  expect check_with(`["washer jets"]`, `["hinges"]`) fails ShopError.unknown_part("hood", "hinges")
  expect check_with(`["radar"]`, `["sonar"]`) fails ShopError.unknown_part("front bumper", "sonar")
  expect check_with(`["aim headlamps"]`, `["aim"]`) fails ShopError.unknown_operation(
    "left headlamp",
    "aim",
  )

  list = each("repair_needs", "replacement_needs")
  expect check_with("\"{list}\": [", "\"{list}\": [\"sand\", ") fails ShopError.unknown_operation(
    "front bumper",
    "sand",
  )
}

test "a zone that isn't on its panel is refused" {
  expect check_with("[900, 250]", "[9000, 250]") fails ShopError.zone_off_panel(
    "front bumper",
    "radar window",
  )
}

test "a zone or an outline is refused just if a model finds two sides that cross" (sketch: Sketch) {
  shape = each(sketch.drawn(), sketch.drawn(-400_000, -400_000, 160_000))
  var zoned = sample_shop(), outlined = sample_shop()
  zoned.panels["hood"].outline = rectangle(-500_000, -500_000, 500_000, 500_000)
  zoned.panels["hood"].forbidden_zones["latch"] = shape
  outlined.panels["hood"].outline = shape
  outlined.panels["hood"].forbidden_zones.clear()
  if traced_twist(sketch.drawn()) {
    expect zoned.check() fails ShopError.twisted_zone("hood", "latch")
    expect outlined.check() fails ShopError.twisted_outline("hood")
  } else {
    zoned.check()
    outlined.check()
  }
}

test "the side that closes a polygon can cross, and sides that meet at a corner don't" {
  expect polygon([(0, 0), (20, 0), (0, 20), (20, 20)]).has_crossed_sides()
  expect not polygon([(0, 0), (20, 0), (20, 0), (20, 20), (0, 0)]).has_crossed_sides()
  expect not polygon([(0, 0), (20, 0), (20, 20), (10, 0), (0, 20)]).has_crossed_sides()

  // This is the open question in NOTES.md.
  expect not polygon([(0, 0), (20, 0), (10, 10), (0, 20), (20, 20)]).has_crossed_sides()
}

test "a missing limit, misspelled zones or a negative price is refused" {
  expect check_with(`, "tear_length": 25`, "") fails json.Error { .. }
  expect check_with("forbidden_zones", "forbiden_zones") fails json.Error { .. }
  expect check_with(`"mix paint": 75`, `"mix paint": -75`) fails json.Error { .. }
}
