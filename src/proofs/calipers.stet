// Proves that measuring across the dots of two shapes is the same as measuring across all the
// places that they cover.
import ../geometry { Segment, any_reaches, winding_number }
import ../measure { Dot, dots_of, fit_in }
import ../plane { Blend, Place, between, is_near }
import ../shapes { Shape, covered_by_pen_or_fill }
import ../specs/measuring { spans }
import ./distances { near_both_ways, near_in_between, near_through, short_when_unscaled }
import ./roots { floor_root, products_grow, squares_grow }
import ./winding { is_ring, winding_changes_on_the_ring }

// Whether no place in one shape is more than `span` from a place in the other.
pub spec fn lie_within(span: Int, a: Shape, b: Shape) -> Bool {
  opaque
  every ours: Place, theirs: Place {
    if a.covers(ours) and b.covers(theirs) { is_near(ours, theirs, 2 * span) }
  }
}

pub proof fn spans_all_that_is_covered(span: Int, a: Shape, b: Shape) {
  claim spans(span, a, b) == lie_within(span, a, b)

  if spans(span, a, b) {
    prove every ours: Place, theirs: Place {
      if a.covers(ours) and b.covers(theirs) { is_near(ours, theirs, 2 * span) }
    } by {
      places_are_spanned(span, a, ours, b, theirs)
    }
  }

  if lie_within(span, a, b) {
    prove every p in dots_of(a) {
      every q in dots_of(b) { fit_in(span, p, q) }
    } by {
      rims_are_spanned(span, a, p, b, q)
    }
  }
}

proof fn dots_are_on_the_path(shape: Shape) {
  claim every point in shape.path() {
    dots_of(shape).has(Dot { center: point, width: shape.pen_width() })
  }

  claim every dot in dots_of(shape) {
    shape.path().has(dot.center) and dot.width == shape.pen_width()
  }
}

// ### No two places are further apart than the dots

proof fn places_are_spanned(span: Int, a: Shape, ours: Place, b: Shape, theirs: Place) {
  require spans(span, a, b), a.covers(ours), b.covers(theirs)
  claim is_near(ours, theirs, 2 * span)

  dots_are_on_the_path(a)
  dots_are_on_the_path(b)
  room = 2 * span - a.pen_width() - b.pen_width()
  prove every q in b.path() { is_near(q.place(), ours, room + a.pen_width()) } by {
    prove every p in a.path() { is_near(p.place(), q.place(), room) } by {
      prove fit_in(
        span,
        Dot { center: p, width: a.pen_width() },
        Dot { center: q, width: b.pen_width() },
      )
    }

    disk_holds_shape(a, ours, q.place(), room)
    near_both_ways(ours, q.place(), room + a.pen_width())
  }

  disk_holds_shape(b, theirs, ours, room + a.pen_width())
}

proof fn disk_holds_shape(shape: Shape, place: Place, center: Place, radius: Int) {
  require shape.covers(place),
    every point in shape.path() { is_near(point.place(), center, radius) }
  claim is_near(place, center, radius + shape.pen_width())

  covered_by_pen_or_fill(shape, place)
  if shape.winds_around(place) {
    disk_holds_fill(shape.strokes(), place, center, radius)
  } else {
    disk_holds_pen(shape.strokes(), place, shape.pen_width(), center, radius)
  }
}

spec fn disk_holds_ends(strokes: [Segment], center: Place, radius: Int) -> Bool {
  every stroke in strokes {
    is_near(stroke.from.place(), center, radius) and is_near(stroke.to.place(), center, radius)
  }
}

proof fn disk_holds_pen(strokes: [Segment], place: Place, width: Int, center: Place, radius: Int) {
  require any_reaches(strokes, place, width), disk_holds_ends(strokes, center, radius)
  claim is_near(place, center, radius + width)

  prove every stroke in strokes {
    every blend: Blend {
      if is_near(stroke.at(blend), place, width) { is_near(place, center, radius + width) }
    }
  } by {
    near_in_between(stroke.from.place(), stroke.to.place(), blend, center, radius)
    near_through(place, stroke.at(blend), center, width, radius)
  }
}

// A place inside a ring is between the ring's crossings straight above it and straight below it.
proof fn disk_holds_fill(ring: [Segment], place: Place, center: Place, radius: Int) {
  require is_ring(ring), winding_number(ring, place) != 0, disk_holds_ends(ring, center, radius)
  claim is_near(place, center, radius)

  far = place.y.abs() + 2_000_000 * place.per
  (above, below) = (Place { ..place, y: place.y + far }, Place { ..place, y: place.y - far })
  nothing_winds_far_off(ring, above)
  nothing_winds_far_off(ring, below)
  winding_changes_on_the_ring(ring, place, above)
  winding_changes_on_the_ring(ring, place, below)
  prove every up: Blend, down: Blend {
    if any_reaches(ring, between(place, above, up), 0)
        and any_reaches(ring, between(place, below, down), 0) {
      is_near(place, center, radius)
    }
  } by {
    (top, bottom) = (between(place, above, up), between(place, below, down))
    disk_holds_pen(ring, top, 0, center, radius)
    between_top_and_bottom(place, far, up, down, center, radius)
  }
}

proof fn between_top_and_bottom(
  place: Place,
  far: Int,
  up: Blend,
  down: Blend,
  center: Place,
  radius: Int,
) {
  spec top = between(place, Place { ..place, y: place.y + far }, up)
  spec bottom = between(place, Place { ..place, y: place.y - far }, down)

  require is_near(top, center, radius), is_near(bottom, center, radius)

  claim is_near(place, center, radius)

  blend = if up.second == 0 {
    Blend { first: 1, second: 0 }
  } else {
    Blend { first: down.second, second: up.second }
  }

  middle = between(top, bottom, blend)
  near_in_between(top, bottom, blend, center, radius)
  prove place.x * middle.per == middle.x * place.per
  prove place.y * middle.per == middle.y * place.per
  near_through(place, middle, center, 0, radius)
}

proof fn nothing_winds_far_off(ring: [Segment], place: Place) {
  require place.y.abs() >= 2_000_000 * place.per
  claim winding_number(ring, place) == 0
}

// ### If two dots don't fit in a span, then nor do some two of their places

proof fn rims_are_spanned(span: Int, a: Shape, p: Dot, b: Shape, q: Dot) {
  require lie_within(span, a, b), dots_of(a).has(p), dots_of(b).has(q)
  claim fit_in(span, p, q)

  if not fit_in(span, p, q) {
    (ours, theirs) = far_sides(span, p, q)
    dot_is_covered(a, p, ours)
    dot_is_covered(b, q, theirs)
  }
}

proof fn dot_is_covered(shape: Shape, dot: Dot, place: Place) {
  require dots_of(shape).has(dot), is_near(dot.center.place(), place, dot.width)
  claim shape.covers(place)

  dots_are_on_the_path(shape)
  if shape.path().find(dot.center) is some(at) {
    if at == 0 {
      prove shape.strokes()[0].at(Blend { first: 1, second: 0 }) == dot.center.place()
    } else {
      prove shape.strokes()[at - 1].at(Blend { first: 0, second: 1 }) == dot.center.place()
    }
  }
}

// The dots' farthest points may be irrational, so this gives two places that are nearly as far.
spec fn far_sides(span: Int, p: Dot, q: Dot) -> (Place, Place) {
  opaque

  require not fit_in(span, p, q)
  claim is_near(p.center.place(), result.0, p.width)
    and is_near(q.center.place(), result.1, q.width)
  claim not is_near(result.0, result.1, 2 * span)

  (x, y) = (p.center.x - q.center.x, p.center.y - q.center.y)
  if x == 0 and y == 0 {
    concentric_dots_pushed_apart(span, p, q)
    return (pushed(p, 1, 0, 1, 2), pushed(q, -1, 0, 1, 2))
  }

  (squared, widths) = (4 * (x * x + y * y), p.width + q.width)
  prove squared >= 1
  (over, fine) = fraction_over_root(squared, widths, 2 * span)
  pushed_apart(p, q, fine, over, 2 * span)
  (pushed(p, x, y, fine, over), pushed(q, -x, -y, fine, over))
}

// Gives `over / fine`, which is just over the square root, such as the distance between two
// centers. It's so near that their distance, stretched by `widths` over it, is still more than the
// limit.
spec fn fraction_over_root(squared: Int, widths: Int, limit: Int) -> (Int, Int) {
  opaque

  require squared >= 1, widths >= 0, limit < widths or squared > (limit - widths) * (limit - widths)
  claim result.0 > 0 and squared * result.1 * result.1 <= result.0 * result.0
  claim limit < 0 or is_stretched_past(squared, widths, limit, result.1, result.0)

  fine = 2 * (limit - widths).abs() * widths + widths + 1
  prove fine > 0
  prove squared * fine * fine >= 0
  over = floor_root(squared * fine * fine) + 1
  if limit >= 0 { fine_enough(squared, widths, limit, fine, over) }
  (over, fine)
}

spec fn is_stretched_past(squared: Int, widths: Int, limit: Int, fine: Int, over: Int) -> Bool {
  apart = over + widths * fine
  squared * apart * apart > limit * over * limit * over
}

proof fn concentric_dots_pushed_apart(span: Int, p: Dot, q: Dot) {
  require p.center == q.center, not fit_in(span, p, q)
  claim not is_near(pushed(p, 1, 0, 1, 2), pushed(q, -1, 0, 1, 2), 2 * span)

  widths = p.width + q.width
  squares_grow(0, (2 * span - widths).abs())
  prove 2 * span < widths
}

proof fn pushed_apart(p: Dot, q: Dot, fine: Int, over: Int, limit: Int) {
  spec (x, y) = (p.center.x - q.center.x, p.center.y - q.center.y)
  spec (squared, widths) = (4 * (x * x + y * y), p.width + q.width)

  require over > 0, squared * fine * fine <= over * over
  require limit < 0 or is_stretched_past(squared, widths, limit, fine, over)

  claim not is_near(pushed(p, x, y, fine, over), pushed(q, -x, -y, fine, over), limit)

  (ours, theirs) = (pushed(p, x, y, fine, over), pushed(q, -x, -y, fine, over))
  apart = over + widths * fine
  prove 2 * (ours.x * theirs.per - theirs.x * ours.per) == over * (2 * x * apart)
  if is_near(ours, theirs, limit) {
    short_when_unscaled(2 * x * apart, 2 * y * apart, limit * over, over)
  }
}

// The place that's `fine / over` of (x, y) from the dot's center, for each millimeter of its width.
spec fn pushed(dot: Dot, x: Int, y: Int, fine: Int, over: Int) -> Place {
  require over > 0, 4 * (x * x + y * y) * fine * fine <= over * over
  claim is_near(dot.center.place(), result, dot.width)

  products_grow(
    4 * (x * x + y * y) * fine * fine,
    over * over,
    dot.width * dot.width,
    dot.width * dot.width,
  )
  Place {
    x: dot.center.x * over + x * dot.width * fine,
    y: dot.center.y * over + y * dot.width * fine,
    per: over,
  }
}

proof fn fine_enough(squared: Int, widths: Int, limit: Int, fine: Int, over: Int) {
  spec (room, under) = (limit - widths, over - 1)

  require squared >= 1, widths >= 0, limit >= 0, room < 0 or squared > room * room
  require fine == 2 * room.abs() * widths + widths + 1
  require under >= 0, under * under <= squared * fine * fine < over * over

  claim is_stretched_past(squared, widths, limit, fine, over)

  apart = over + widths * fine
  prove fine > widths
  products_grow(1, squared, fine * fine, fine * fine)
  if over <= fine { squares_grow(over, fine) }
  if room > 0 {
    products_grow(room * room + 1, squared, fine * fine, fine * fine)
    products_grow(widths, fine, 2 * room * widths + widths, fine)
    prove fine * fine >= 2 * room * widths * fine + widths * widths
    if over <= room * fine + widths { squares_grow(over, room * fine + widths) }
  }

  prove under - room * fine >= widths
  if widths == 0 {
    products_grow(limit * limit + 1, squared, over * over, over * over)
  } else {
    products_grow(fine + 1, over, widths, under - room * fine)
    prove under * apart > limit * over * fine
    squares_grow(limit * over * fine, under * apart)
    products_grow(under * under, squared * fine * fine, apart * apart, apart * apart)
    prove fine * fine * (squared * apart * apart - limit * over * limit * over) > 0
  }
}
