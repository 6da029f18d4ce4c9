// What a body shop supplies for one model of car: its limits, its panel diagrams and its prices.
import json { Json }
import ./damage { Depth }
import ./geometry { Millimeters }
import ./money { Price }
import ./shapes { Shape }

must only panic explicitly

// Each Map's keys are the names that the rest of the data uses.
pub data Shop {
  merge_within: Millimeters,  // Marks with no more than this between them are one piece of damage.
  materials: Map<Text, Material>,
  panels: Map<Text, Panel>,
  parts: Map<Text, Part> = Map(),
  operations: Map<Text, Price> = Map(),
}

pub Shop is Json

pub data Material {
  limits: Limits,
  repair_base: Price,    // For each piece of damage.
  repair_per_mm: Price,  // For each millimeter of its size.
}

// The most that one piece of damage may measure and still be repaired. A length of 0 allows no
// crease or tear at all.
pub data Limits {
  size: Millimeters,
  depth: Depth,
  crease_length: Millimeters,
  tear_length: Millimeters,
}

pub data Panel {
  material: Text,
  outline: Shape,
  forbidden_zones: Map<Text, Shape>,  // This has no default, so that it can't be forgotten.
  repair_needs: List<Text> = [],      // Operations.
  replacement_cost: Price,
  replacement_needs: List<Text> = [],  // Operations.
  disturbs: List<Text> = [],           // The parts that have to come off to replace it.
  paintless: Paintless? = none,
}

// The shop's terms for pushing a panel's dents out from behind, which keeps the paint.
pub data Paintless {
  size: Millimeters,  // The most that one dent may measure.
  depth: Depth,
  prices: List<PriceRow>,
  oversize_above: Millimeters,
  oversize_cost: Price,       // For each dent that's larger than that.
  needs: List<Text> = [],     // Operations.
  disturbs: List<Text> = [],  // The parts that have to come off to get behind the panel.
}

// The price for a panel with up to this many dents. The shop's check bounds `up_to`, and not its
// type, so that a refusal can name the panel.
pub data PriceRow { up_to: Int, price: Price }

// Something that may have to be removed and refitted. If it has a panel's name, it is that panel.
pub data Part {
  refit_cost: Price,
  needs: List<Text> = [],     // Operations.
  disturbs: List<Text> = [],  // The parts that have to come off with it.
}

// `owner` is the panel or the part whose entry has the mistake.
pub type ShopError =
  | unknown_material(owner: Text, name: Text)
  | unknown_part(owner: Text, name: Text)
  | unknown_operation(owner: Text, name: Text)
  | zone_off_panel(owner: Text, name: Text)
  | twisted_zone(owner: Text, name: Text)
  | twisted_outline(owner: Text)
  | looped_zone(owner: Text, name: Text)
  | look_alike_names(first: Text, second: Text)
  | no_paintless_prices(owner: Text)
  | paintless_counts_out_of_order(owner: Text)
  | paintless_price_falls(owner: Text)

pub ShopError is Shown {
  fn text(self) -> Text {
    match self {
      :unknown_material(owner, name) => "{owner} is made of {name}, which isn't among the materials"
      :unknown_part(owner, name) => "{owner} disturbs {name}, which isn't among the parts"
      :unknown_operation(owner, name) => "{owner} needs {name}, which isn't among the operations"
      :zone_off_panel(owner, name) => "the zone {name} lies outside the outline of {owner}"
      :twisted_zone(owner, name) => "the zone {name} on {owner} has two sides that cross"
      :twisted_outline(owner) => "the outline of {owner} has two sides that cross"
      :looped_zone(owner, name) => "the zone {name} on {owner} is a closed line: draw an area as a polygon, or a ring as two zones"
      :look_alike_names(first, second) =>
        "the names \"{first}\" and \"{second}\" differ only in capitals or in spaces at an end"
      :no_paintless_prices(owner) => "the paintless prices of {owner} have no rows"
      :paintless_counts_out_of_order(owner) =>
        "in the paintless prices of {owner}, up_to must start at 1 or more and always rise"
      :paintless_price_falls(owner) => "the paintless prices of {owner} fall from a row to the next"
    }
  }
}

// Whether no names look alike, every name that the shop uses is defined, every panel is well
// drawn, and all paintless prices are in order.
internal spec fn Shop.is_sound(self) -> Bool {
  opaque
  are_told_apart(@panels.keys() + @parts.keys())
    and are_told_apart(@operations.keys())
    and (every _, panel in @panels {
      @materials.has(panel.material)
        and @defines(panel.disturbs, panel.repair_needs + panel.replacement_needs)
        and panel.is_well_drawn()
        and if panel.paintless is some(terms) {
          are_in_order(terms.prices) and @defines(terms.disturbs, terms.needs)
        }
    })
    and every _, part in @parts { @defines(part.disturbs, part.needs) }
}

// Names look alike if they differ only in what this drops: capitals from A to Z, and spaces at an
// end.
fn plain_spelling(name: Str) -> Text { name.trim_chars(" ").lower_ascii() }

// A name may be repeated exactly, as it is for a part that's also a panel.
spec fn are_told_apart(names: [Text]) -> Bool {
  opaque
  every a in names {
    every b in names { a == b or plain_spelling(a) != plain_spelling(b) }
  }
}

// Whether every zone is on the panel and isn't a closed line, and neither a zone nor the outline is
// twisted.
spec fn Panel.is_well_drawn(self) -> Bool {
  opaque
  not @outline.is_twisted() and every _, zone in @forbidden_zones {
    not zone.is_twisted() and not zone.is_closed_line() and zone.overlaps(@outline)
  }
}

// Whether there's a row, `up_to` starts at 1 or more and always rises, and no price falls.
spec fn are_in_order(rows: [PriceRow]) -> Bool {
  opaque
  rows.size > 0 and rows[0].up_to >= 1 and every at in 1..rows.size {
    rows[at - 1].up_to < rows[at].up_to and rows[at - 1].price <= rows[at].price
  }
}

spec fn Shop.defines(self, parts: [Text], operations: [Text]) -> Bool {
  (every name in parts { @parts.has(name) }) and every name in operations { @operations.has(name) }
}

// Fails at the first mistake. Once this has passed, every name that the shop uses can be looked up.
internal fn Shop.check(self) {
  claim succeeds == @is_sound()

  check_spellings(@panels.keys() + @parts.keys())
  check_spellings(@operations.keys())

  for name, panel in @panels {
    if not @materials.has(panel.material) { fail ShopError.unknown_material(name, panel.material) }
    @check_names(name, panel.disturbs, panel.repair_needs + panel.replacement_needs)
    panel.check_drawing(name)
    if panel.paintless is some(terms) {
      check_prices(name, terms.prices)
      @check_names(name, terms.disturbs, terms.needs)
    }
  }

  for name, part in @parts { @check_names(name, part.disturbs, part.needs) }
}

// The bill takes two spellings for two things, so it would charge work twice or leave some out.
fn check_spellings(names: [Text]) {
  claim succeeds == are_told_apart(names)

  var spellings = Map<Text, Text>()
  for at, name in names {
    invariant every seen in names[..at] { spellings.get(plain_spelling(seen)) == seen }
    invariant every plain, seen in spellings { names.has(seen) and plain_spelling(seen) == plain }

    first = spellings.get_or_insert(plain_spelling(name), name)
    if first != name { fail ShopError.look_alike_names(first, name) }
  }
}

// A twisted, looped or misplaced zone wouldn't protect what it's meant to, and nobody would notice.
fn Panel.check_drawing(self, owner: Str) {
  claim succeeds == @is_well_drawn()

  if @outline.has_crossed_sides() { fail ShopError.twisted_outline(owner) }
  for name, zone in @forbidden_zones {
    if zone.has_crossed_sides() { fail ShopError.twisted_zone(owner, name) }
    if zone.is_closed_line() { fail ShopError.looped_zone(owner, name) }
    if not zone.touches(@outline) { fail ShopError.zone_off_panel(owner, name) }
  }
}

fn check_prices(owner: Str, rows: [PriceRow]) {
  claim succeeds == are_in_order(rows)

  first = rows.first() else fail ShopError.no_paintless_prices(owner)
  if first.up_to < 1 { fail ShopError.paintless_counts_out_of_order(owner) }
  for at in 1..rows.size {
    (above, row) = (rows[at - 1], rows[at])
    if row.up_to <= above.up_to { fail ShopError.paintless_counts_out_of_order(owner) }
    if row.price < above.price { fail ShopError.paintless_price_falls(owner) }
  }
}

fn Shop.check_names(self, owner: Str, parts: [Text], operations: [Text]) {
  claim succeeds == @defines(parts, operations)

  for name in parts {
    if not @parts.has(name) { fail ShopError.unknown_part(owner, name) }
  }

  for name in operations {
    if not @operations.has(name) { fail ShopError.unknown_operation(owner, name) }
  }
}

internal fn Shop.panel(self, name: Str) -> read Panel {
  @panels.get(name) else panic("the panel's name was checked")
}

internal fn Shop.part(self, name: Str) -> read Part {
  @parts.get(name) else panic("the part's name was checked")
}

internal fn Shop.material_of(self, panel: Str) -> read Material {
  @materials.get(@panel(panel).material) else panic("the material's name was checked")
}
