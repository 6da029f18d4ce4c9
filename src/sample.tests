// The shop from the README, for tests to share.
import json
import ./shop { Shop }

pub const shop_json: Str = embed "../examples/shop.json"

pub fn sample_shop() -> Shop {
  json.decode_strict<Shop>(shop_json) catch e { panic("the sample can be read: {e}") }
}
