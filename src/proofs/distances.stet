// Lemmas about lengths and distances, which all come from the triangle inequality.
import ../plane { Blend, Place, between, is_near, is_short, turn }
import ./roots { shadow_is_shorter, squares_grow }

pub proof fn short_when_scaled(x: Int, y: Int, length: Int, scale: Int) {
  require scale >= 0, is_short(x, y, length)
  claim is_short(scale * x, scale * y, scale * length)
}

pub proof fn short_when_unscaled(x: Int, y: Int, length: Int, scale: Int) {
  require scale > 0, is_short(scale * x, scale * y, scale * length)
  claim is_short(x, y, length)
}

pub proof fn short_when_added(x: Int, y: Int, length: Int, u: Int, v: Int, other: Int) {
  require is_short(x, y, length), is_short(u, v, other)
  claim is_short(x + u, y + v, length + other)

  shadow_is_shorter(u, v, x, y, length)
  if u * x + v * y > length * other { squares_grow(length * other, u * x + v * y) }
}

pub proof fn short_when_mixed(
  x: Int,
  y: Int,
  length: Int,
  u: Int,
  v: Int,
  other: Int,
  blend: Blend,
) {
  spec (p, q) = (blend.first, blend.second)

  require is_short(x, y, length), is_short(u, v, other)

  claim is_short(p * x + q * u, p * y + q * v, p * length + q * other)

  short_when_added(p * x, p * y, p * length, q * u, q * v, q * other)
}

pub proof fn near_both_ways(a: Place, b: Place, halves: Int) {
  claim is_near(a, b, halves) == is_near(b, a, halves)
}

pub proof fn near_itself(a: Place, halves: Int) {
  require halves >= 0
  claim is_near(a, a, halves)
}

pub proof fn same_place(a: Place, b: Place) {
  require is_near(a, b, 0)
  claim a.x * b.per == b.x * a.per and a.y * b.per == b.y * a.per

  no_length_is_no_step(2 * (a.x * b.per - b.x * a.per), 2 * (a.y * b.per - b.y * a.per))
}

proof fn no_length_is_no_step(x: Int, y: Int) {
  require is_short(x, y, 0)
  claim x == 0 and y == 0
}

pub proof fn near_through(a: Place, b: Place, c: Place, first: Int, second: Int) {
  require is_near(a, b, first), is_near(b, c, second)
  claim is_near(a, c, first + second)

  short_when_mixed(
    2 * (a.x * b.per - b.x * a.per),
    2 * (a.y * b.per - b.y * a.per),
    first * a.per * b.per,
    2 * (b.x * c.per - c.x * b.per),
    2 * (b.y * c.per - c.y * b.per),
    second * b.per * c.per,
    Blend { first: c.per, second: a.per },
  )
  short_when_unscaled(
    2 * (a.x * c.per - c.x * a.per),
    2 * (a.y * c.per - c.y * a.per),
    (first + second) * a.per * c.per,
    b.per,
  )
}

pub proof fn near_with_more_room(a: Place, b: Place, halves: Int, more: Int) {
  require is_near(a, b, halves), halves <= more
  claim is_near(a, b, more)

  near_through(a, b, b, halves, more - halves)
}

// A disk holds all that's between two of its places.
pub proof fn near_in_between(a: Place, b: Place, blend: Blend, c: Place, halves: Int) {
  require is_near(a, c, halves), is_near(b, c, halves)
  claim is_near(between(a, b, blend), c, halves)

  short_when_mixed(
    2 * (a.x * c.per - c.x * a.per),
    2 * (a.y * c.per - c.y * a.per),
    halves * a.per * c.per,
    2 * (b.x * c.per - c.x * b.per),
    2 * (b.y * c.per - c.y * b.per),
    halves * b.per * c.per,
    blend,
  )
}

// The place that divides the way from p to q in the ratio of the two distances.
pub spec fn step_toward(p: Place, q: Place, first: Int, second: Int) -> Place {
  opaque

  require first >= 0, second >= 0, is_near(p, q, first + second)
  claim is_near(p, result, first) and is_near(result, q, second)

  near_itself(p, 0)
  if first + second == 0 { return p }
  step = between(p, q, Blend { first: second * q.per, second: first * p.per })
  near_in_proportion(p, q, first + second, p, step, first, first * p.per)
  near_in_proportion(p, q, first + second, step, q, second, second * q.per)
  step
}

proof fn near_in_proportion(
  p: Place,
  q: Place,
  halves: Int,
  a: Place,
  b: Place,
  other: Int,
  scale: Int,
) {
  spec (x, y) = (2 * (p.x * q.per - q.x * p.per), 2 * (p.y * q.per - q.y * p.per))

  require is_near(p, q, halves), scale >= 0
  require 2 * (a.x * b.per - b.x * a.per) == scale * x, 2 * (a.y * b.per - b.y * a.per) == scale * y
  require other * a.per * b.per == scale * (halves * p.per * q.per)

  claim is_near(a, b, other)

  short_when_scaled(x, y, halves * p.per * q.per, scale)
}

pub spec fn straddle(a: Int, b: Int) -> Bool { a != b and (a <= 0 <= b or b <= 0 <= a) }

// If the ends of each of two segments are on either side of the other, they share a place.
pub proof fn crossing_is_shared(a: Place, b: Place, p: Place, q: Place) {
  spec (at_p, at_q, at_a, at_b) = (turn(a, b, p), turn(a, b, q), turn(p, q, a), turn(p, q, b))

  require straddle(at_p, at_q), straddle(at_a, at_b)

  claim between(a, b, Blend { first: at_b.abs(), second: at_a.abs() })
    == between(p, q, Blend { first: at_q.abs(), second: at_p.abs() })

  // This is Cramer's rule.
  prove at_q * p.x - at_p * q.x == at_a * b.x - at_b * a.x
  prove at_q * p.y - at_p * q.y == at_a * b.y - at_b * a.y
  prove at_q * p.per - at_p * q.per == at_a * b.per - at_b * a.per
  prove (at_q > at_p) == (at_a > at_b)
}
