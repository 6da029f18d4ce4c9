// Proves that the formulas in geometry.stet find the nearest places on two segments.
part of geometry

import ../plane { is_short }
import ./roots { products_grow, squares_grow }
import ./distances {
  crossing_is_shared, near_both_ways, near_itself, near_through, same_place, short_when_mixed,
}

// The nearest place to a point is an end of the segment, or else the foot of the perpendicular.
proof fn nearest_place(segment: Segment, point: Point, reach: HalfMillimeters) {
  spec (squared, progress, side) =
    (segment.from.squared_distance(segment.to), segment.progress(point), segment.side(point))

  claim segment.reaches(point.place(), reach)
    == if progress <= 0 {
      segment.from.is_within(reach, point)
    } else if progress >= squared {
      segment.to.is_within(reach, point)
    } else {
      4 * side * side <= reach * reach * squared
    }

  (x, y) = (point.x - segment.from.x, point.y - segment.from.y)
  (u, v) = (segment.to.x - segment.from.x, segment.to.y - segment.from.y)
  prove every blend: Blend {
    is_near(segment.at(blend), point.place(), reach) == is_near_line(x, y, u, v, blend, reach)
  }

  if progress <= 0 {
    prove every blend: Blend {
      if is_near_line(x, y, u, v, blend, reach) { is_short(2 * x, 2 * y, reach) }
    } by {
      start_is_nearest(x, y, u, v, blend, reach)
    }

    prove is_near(segment.at(Blend { first: 1, second: 0 }), point.place(), reach)
      == segment.from.is_within(reach, point)
  } else if progress >= squared {
    prove every blend: Blend {
      if is_near_line(x, y, u, v, blend, reach) { is_short(2 * (x - u), 2 * (y - v), reach) }
    } by {
      start_is_nearest(
        x - u,
        y - v,
        -u,
        -v,
        Blend { first: blend.second, second: blend.first },
        reach,
      )
    }

    prove is_near(segment.at(Blend { first: 0, second: 1 }), point.place(), reach)
      == segment.to.is_within(reach, point)
  } else {
    prove every blend: Blend {
      if is_near_line(x, y, u, v, blend, reach) { 4 * side * side <= reach * reach * squared }
    } by {
      foot_is_nearest(x, y, u, v, blend, reach)
    }

    if 4 * side * side <= reach * reach * squared { foot_is_near(x, y, u, v, reach) }
  }
}

// Whether (x, y) is near the place that's this far along the way from (0, 0) to (u, v).
spec fn is_near_line(x: Int, y: Int, u: Int, v: Int, blend: Blend, reach: Int) -> Bool {
  whole = blend.first + blend.second
  is_short(2 * (whole * x - blend.second * u), 2 * (whole * y - blend.second * v), whole * reach)
}

proof fn start_is_nearest(x: Int, y: Int, u: Int, v: Int, blend: Blend, reach: Int) {
  require is_near_line(x, y, u, v, blend, reach), x * u + y * v <= 0
  claim is_short(2 * x, 2 * y, reach)

  (part, whole) = (blend.second, blend.first + blend.second)
  prove part * part * (u * u + v * v) >= 0
}

proof fn foot_is_nearest(x: Int, y: Int, u: Int, v: Int, blend: Blend, reach: Int) {
  spec (side, squared) = (u * y - v * x, u * u + v * v)

  require is_near_line(x, y, u, v, blend, reach)

  claim 4 * side * side <= reach * reach * squared

  whole = blend.first + blend.second
  (p, q) = (2 * (whole * x - blend.second * u), 2 * (whole * y - blend.second * v))
  products_grow(p * p + q * q, whole * reach * whole * reach, squared, squared)
  along = p * u + q * v

  // This is Lagrange's identity.
  prove along * along + whole * whole * 4 * side * side == (p * p + q * q) * squared
  squares_grow(0, along.abs())
  squares_grow(0, whole)
  prove whole * whole * (reach * reach * squared - 4 * side * side) >= 0
}

proof fn foot_is_near(x: Int, y: Int, u: Int, v: Int, reach: Int) {
  spec (progress, side, squared) = (u * x + v * y, u * y - v * x, u * u + v * v)

  require 0 < progress < squared, reach >= 0, 4 * side * side <= reach * reach * squared

  claim is_near_line(x, y, u, v, Blend { first: squared - progress, second: progress }, reach)
}

// Two segments that don't cross are closest at an end of one of them.
proof fn nearest_at_an_end(a: Segment, b: Segment, reach: HalfMillimeters) {
  claim a.comes_within(reach, b) == (cross(a, b) or reach_an_end(a, b, reach))

  prove every ours: Blend, theirs: Blend {
    if is_near(a.at(ours), b.at(theirs), reach) { cross(a, b) or reach_an_end(a, b, reach) }
  } by {
    (m, n) = (ours.first + ours.second, theirs.first + theirs.second)
    slide_to_an_end(
      a,
      b,
      Pair { ours: ours.second * n, theirs: theirs.second * m, whole: m * n },
      reach,
    )
  }

  if cross(a, b) { crossing_is_near(a, b, reach) }
  ends_are_places(a, b, reach)
  ends_are_places(b, a, reach)
  if b.comes_within(reach, a) { comes_within_both_ways(b, a, reach) }
}

spec fn cross(a: Segment, b: Segment) -> Bool { a.separates_ends_of(b) and b.separates_ends_of(a) }

spec fn reach_an_end(a: Segment, b: Segment, reach: Int) -> Bool {
  a.reaches(b.from.place(), reach)
    or a.reaches(b.to.place(), reach)
    or b.reaches(a.from.place(), reach)
    or b.reaches(a.to.place(), reach)
}

proof fn crossing_is_near(a: Segment, b: Segment, reach: HalfMillimeters) {
  require cross(a, b)
  claim a.comes_within(reach, b)

  (from, to, p, q) = (a.from.place(), a.to.place(), b.from.place(), b.to.place())
  crossing_is_shared(from, to, p, q)
  ours = Blend { first: turn(p, q, to).abs(), second: turn(p, q, from).abs() }
  near_itself(a.at(ours), reach)
}

proof fn ends_are_places(a: Segment, b: Segment, reach: Int) {
  claim if a.reaches(b.from.place(), reach) or a.reaches(b.to.place(), reach) {
    a.comes_within(reach, b)
  }

  prove b.at(Blend { first: 1, second: 0 }) == b.from.place()
  prove b.at(Blend { first: 0, second: 1 }) == b.to.place()
}

pub proof fn comes_within_both_ways(a: Segment, b: Segment, reach: Int) {
  require a.comes_within(reach, b)
  claim b.comes_within(reach, a)

  prove every ours: Blend, theirs: Blend {
    if is_near(a.at(ours), b.at(theirs), reach) { b.comes_within(reach, a) }
  } by {
    near_both_ways(a.at(ours), b.at(theirs), reach)
  }
}

// A place on the line of each segment, `ours / whole` and `theirs / whole` of the way along them.
spec data Pair { ours: Int, theirs: Int, whole: Int } where whole > 0

spec fn Pair.is_on_both(self) -> Bool { 0 <= @ours <= @whole and 0 <= @theirs <= @whole }
spec fn Pair.is_inside_both(self) -> Bool { 0 < @ours < @whole and 0 < @theirs < @whole }

spec fn Pair.offset(self, a: Segment, b: Segment) -> (Int, Int) {
  (
    2 * (
      @whole * (a.from.x - b.from.x) + @ours * (a.to.x - a.from.x) - @theirs * (b.to.x - b.from.x)
    ),
    2 * (
      @whole * (a.from.y - b.from.y) + @ours * (a.to.y - a.from.y) - @theirs * (b.to.y - b.from.y)
    ),
  )
}

spec fn Pair.is_near(self, a: Segment, b: Segment, reach: Int) -> Bool {
  is_short(@offset(a, b).0, @offset(a, b).1, @whole * reach)
}

// Two near places stay near as they slide toward where the lines meet, or side by side if the lines
// are parallel. Unless the segments cross, one of the places gets to an end on the way.
proof fn slide_to_an_end(a: Segment, b: Segment, start: Pair, reach: HalfMillimeters) {
  require start.is_on_both(), start.is_near(a, b, reach)
  claim cross(a, b) or reach_an_end(a, b, reach)

  (ax, ay, bx, by) = (a.to.x - a.from.x, a.to.y - a.from.y, b.to.x - b.from.x, b.to.y - b.from.y)
  slant = ax * by - ay * bx
  if slant != 0 {
    meeting = if slant > 0 {
      Pair { ours: b.side(a.from), theirs: -a.side(b.from), whole: slant }
    } else {
      Pair { ours: -b.side(a.from), theirs: a.side(b.from), whole: -slant }
    }

    // The two lines share this place.
    prove meeting.offset(a, b) == (0, 0)
    if not meeting.is_inside_both() { stop_at_first_end(a, b, start, meeting, reach) }
  } else if ax == 0 and ay == 0 {
    stop_at_first_end(a, b, start, Pair { ..start, ours: 0 }, reach)
  } else {
    (squared, along) = (ax * ax + ay * ay, ax * bx + ay * by)
    beyond = Pair {
      ..start,
      ours: start.ours + start.whole * along,
      theirs: start.theirs + start.whole * squared,
    }

    // Both places move by the same amount.
    prove beyond.offset(a, b) == start.offset(a, b)
    stop_at_first_end(a, b, start, beyond, reach)
  }
}

spec fn Pair.toward(self, goal: Pair, blend: Blend) -> Pair {
  Pair {
    ours: blend.first * @ours + blend.second * goal.ours,
    theirs: blend.first * @theirs + blend.second * goal.theirs,
    whole: blend.first * @whole + blend.second * goal.whole,
  }
}

// The blend of a number that's in its range with one that mayn't be, which goes as far as it can.
spec fn blend_to_limit(start: Int, start_limit: Int, goal: Int, goal_limit: Int) -> Blend {
  require 0 <= start <= start_limit

  if goal < 0 { return Blend { first: -goal, second: start } }
  if goal > goal_limit {
    return Blend { first: goal - goal_limit, second: start_limit - start }
  }

  Blend { first: 0, second: 1 }
}

proof fn stop_at_first_end(a: Segment, b: Segment, start: Pair, goal: Pair, reach: Int) {
  require start.is_on_both(), start.is_near(a, b, reach)
  require not goal.is_inside_both(), goal.is_near(a, b, reach)
  claim reach_an_end(a, b, reach)

  first = blend_to_limit(start.ours, start.whole, goal.ours, goal.whole)
  on_ours = start.toward(goal, first)
  near_on_the_way(a, b, start, goal, first, reach)
  prove 0 <= on_ours.ours <= on_ours.whole and not on_ours.is_inside_both()

  second = blend_to_limit(start.theirs, start.whole, on_ours.theirs, on_ours.whole)
  end = start.toward(on_ours, second)
  near_on_the_way(a, b, start, on_ours, second, reach)
  pair_at_an_end(a, b, end, reach)
}

proof fn near_on_the_way(
  a: Segment,
  b: Segment,
  start: Pair,
  goal: Pair,
  blend: Blend,
  reach: Int,
) {
  require start.is_near(a, b, reach), goal.is_near(a, b, reach)
  claim start.toward(goal, blend).is_near(a, b, reach)

  (from, to) = (start.offset(a, b), goal.offset(a, b))
  short_when_mixed(from.0, from.1, start.whole * reach, to.0, to.1, goal.whole * reach, blend)
  pair = start.toward(goal, blend)
  prove pair.offset(a, b).0 == blend.first * from.0 + blend.second * to.0
  prove pair.offset(a, b).1 == blend.first * from.1 + blend.second * to.1
}

proof fn pair_at_an_end(a: Segment, b: Segment, pair: Pair, reach: Int) {
  require pair.is_on_both(), not pair.is_inside_both(), pair.is_near(a, b, reach)
  claim reach_an_end(a, b, reach)

  ours = a.at(Blend { first: pair.whole - pair.ours, second: pair.ours })
  theirs = b.at(Blend { first: pair.whole - pair.theirs, second: pair.theirs })
  if pair.ours == 0 {
    prove is_near(theirs, a.from.place(), reach)
  } else if pair.ours == pair.whole {
    prove is_near(theirs, a.to.place(), reach)
  } else if pair.theirs == 0 {
    prove is_near(ours, b.from.place(), reach)
  } else {
    prove is_near(ours, b.to.place(), reach)
  }
}

// ### Segments that cross

proof fn crossing_by_sides(a: Segment, b: Segment) {
  claim cross(a, b) == a.cuts_across(b)

  if cross(a, b) {
    (from, to, p, q) = (a.from.place(), a.to.place(), b.from.place(), b.to.place())
    crossing_is_shared(from, to, p, q)
    place = a.at(Blend { first: turn(p, q, to).abs(), second: turn(p, q, from).abs() })
    near_itself(place, 0)
    no_end_is_on_the_other(a, b, place)
    no_end_is_on_the_other(b, a, place)
    prove every another: Place {
      if a.shares(another, b) { is_near(another, place, 0) }
    } by {
      lines_meet_once(a, b, another, place)
    }
  } else {
    prove every place: Place {
      if a.shares(place, b) { share_an_end(a, b) }
    } by {
      touching_shares_an_end(a, b, place)
    }
  }
}

proof fn crossing_segments_are_abreast(a: Segment, b: Segment) {
  require a.cuts_across(b)
  claim a != b and b.cuts_across(a) and b.left() <= a.right()

  crossing_by_sides(a, b)
  crossing_by_sides(b, a)
  (from, to, p, q) = (a.from.place(), a.to.place(), b.from.place(), b.to.place())
  crossing_is_shared(from, to, p, q)
  ours = Blend { first: turn(p, q, to).abs(), second: turn(p, q, from).abs() }
  theirs = Blend { first: turn(from, to, q).abs(), second: turn(from, to, p).abs() }
  place_is_between_ends(a, ours)
  place_is_between_ends(b, theirs)
  prove a.at(ours) == b.at(theirs)
}

proof fn place_is_between_ends(segment: Segment, blend: Blend) {
  spec place = segment.at(blend)

  claim segment.left() * place.per <= place.x <= segment.right() * place.per
}

spec fn share_an_end(a: Segment, b: Segment) -> Bool {
  a.shares(a.from.place(), b)
    or a.shares(a.to.place(), b)
    or a.shares(b.from.place(), b)
    or a.shares(b.to.place(), b)
}

proof fn touching_shares_an_end(a: Segment, b: Segment, place: Place) {
  require a.shares(place, b), not cross(a, b)
  claim share_an_end(a, b)

  prove every ours: Blend, theirs: Blend {
    if is_near(a.at(ours), place, 0) and is_near(b.at(theirs), place, 0) { a.comes_within(0, b) }
  } by {
    near_through(a.at(ours), place, b.at(theirs), 0, 0)
  }

  nearest_at_an_end(a, b, 0)

  // An end that's on the other segment is on its own too.
  ends_lie_on(a)
  ends_lie_on(b)
}

pub proof fn ends_lie_on(segment: Segment) {
  claim segment.reaches(segment.from.place(), 0) and segment.reaches(segment.to.place(), 0)

  prove is_near(segment.at(Blend { first: 1, second: 0 }), segment.from.place(), 0)
  prove is_near(segment.at(Blend { first: 0, second: 1 }), segment.to.place(), 0)
}

proof fn no_end_is_on_the_other(a: Segment, b: Segment, place: Place) {
  require a.separates_ends_of(b), a.reaches(place, 0)
  claim not b.ends_at(place)

  // Both of b's ends are off a's line.
  point_off_the_line(a, b.from, place)
  point_off_the_line(a, b.to, place)
}

proof fn point_off_the_line(segment: Segment, point: Point, place: Place) {
  require segment.reaches(place, 0), segment.side(point) != 0
  claim not is_near(point.place(), place, 0)

  place_is_in_line(segment, place)
  if is_near(point.place(), place, 0) {
    same_place(point.place(), place)
    prove place.per * segment.side(point) == 0
  }
}

spec fn is_in_line(segment: Segment, place: Place) -> Bool {
  (segment.to.x - segment.from.x) * (place.y - segment.from.y * place.per)
    == (segment.to.y - segment.from.y) * (place.x - segment.from.x * place.per)
}

proof fn place_is_in_line(segment: Segment, place: Place) {
  require segment.reaches(place, 0)
  claim is_in_line(segment, place)

  prove every blend: Blend {
    if is_near(segment.at(blend), place, 0) { is_in_line(segment, place) }
  } by {
    same_place(segment.at(blend), place)
    whole = blend.first + blend.second
    prove whole * (place.x - segment.from.x * place.per)
      == blend.second * place.per * (segment.to.x - segment.from.x)
    prove whole * (place.y - segment.from.y * place.per)
      == blend.second * place.per * (segment.to.y - segment.from.y)
    prove whole * (
      (segment.to.x - segment.from.x) * (place.y - segment.from.y * place.per)
        - (segment.to.y - segment.from.y) * (place.x - segment.from.x * place.per)
    ) == 0
  }
}

proof fn lines_meet_once(a: Segment, b: Segment, p: Place, q: Place) {
  require a.separates_ends_of(b), a.shares(p, b), a.shares(q, b)
  claim is_near(p, q, 0)

  place_is_in_line(a, p)
  place_is_in_line(a, q)
  place_is_in_line(b, p)
  place_is_in_line(b, q)
  (ax, ay, bx, by) = (a.to.x - a.from.x, a.to.y - a.from.y, b.to.x - b.from.x, b.to.y - b.from.y)
  (x, y) = (p.x * q.per - q.x * p.per, p.y * q.per - q.y * p.per)

  // The way from one place to the other runs along both segments, which aren't parallel.
  prove ax * y == ay * x
  prove bx * y == by * x
  along_both_is_nothing(ax, ay, bx, by, x, y)
}

proof fn along_both_is_nothing(ax: Int, ay: Int, bx: Int, by: Int, x: Int, y: Int) {
  require ax * y == ay * x, bx * y == by * x, ax * by - ay * bx != 0
  claim x == 0 and y == 0

  prove (ax * by - ay * bx) * x == 0
  prove (ax * by - ay * bx) * y == 0
}
