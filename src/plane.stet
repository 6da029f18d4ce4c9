// The words that claims use for places on a diagram. Nothing here is built into the program.

// The place (x / per, y / per), in millimeters. It can be anywhere between the grid's points.
pub spec data Place { x: Int, y: Int, per: Int } where per > 0

// How much each of two places weighs in an average.
pub spec data Blend { first: Int, second: Int }
  where first >= 0 and second >= 0 and first + second > 0

// The places straight between two others are just these, for one blend or another.
pub spec fn between(a: Place, b: Place, blend: Blend) -> Place {
  Place {
    x: blend.first * a.x + blend.second * b.x,
    y: blend.first * a.y + blend.second * b.y,
    per: blend.first * a.per + blend.second * b.per,
  }
}

// Whether the vector (x, y) is no longer than this.
pub spec fn is_short(x: Int, y: Int, length: Int) -> Bool {
  opaque
  length >= 0 and x * x + y * y <= length * length
}

// Whether two places are no more than this many half millimeters apart.
pub spec fn is_near(a: Place, b: Place, halves: Int) -> Bool {
  opaque
  is_short(2 * (a.x * b.per - b.x * a.per), 2 * (a.y * b.per - b.y * a.per), halves * a.per * b.per)
}

// Positive if c is to the left of the way from a to b, negative if it's to the right, and else 0.
pub spec fn turn(a: Place, b: Place, c: Place) -> Int {
  a.per * (b.x * c.y - b.y * c.x)
    + b.per * (c.x * a.y - c.y * a.x)
    + c.per * (a.x * b.y - a.y * b.x)
}
