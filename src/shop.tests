import ./sample { sample_shop, shop_json }

fn check_with(before: Str, after: Str) {
  json.decode_strict<Shop>(shop_json.replace(before, after)).check()
}

test "the sample shop has no mistakes" { sample_shop().check() }

test "a name that isn't defined is refused" {
  expect check_with(
    `"material": "plastic"`,
    `"material": "resin"`,
  ) fails ShopError.unknown_material("front bumper", "resin")
  expect check_with(`["washer jets"]`, `["hinges"]`) fails ShopError.unknown_part("hood", "hinges")
  expect check_with(`["radar"]`, `["sonar"]`) fails ShopError.unknown_part("front bumper", "sonar")
  expect check_with(`["aim headlamps"]`, `["aim"]`) fails ShopError.unknown_operation(
    "left headlamp",
    "aim",
  )

  list = each("repair_needs", "replacement_needs")
  expect check_with("\"{list}\": [", "\"{list}\": [\"sand\", ") fails ShopError.unknown_operation(
    "front bumper",
    "sand",
  )
}

test "a zone that isn't on its panel is refused" {
  expect check_with("[900, 250]", "[9000, 250]") fails ShopError.zone_off_panel(
    "front bumper",
    "radar window",
  )
}

test "a missing limit, misspelled zones or a negative price is refused" {
  expect check_with(`, "tear_length": 25`, "") fails json.Error { .. }
  expect check_with("forbidden_zones", "forbiden_zones") fails json.Error { .. }
  expect check_with(`"mix paint": 75`, `"mix paint": -75`) fails json.Error { .. }
}
