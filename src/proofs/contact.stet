// Proves that `is_within` finds just the shapes that have places near each other.
part of shapes

import ../plane { Blend, between, is_short, turn }
import ./distances {
  near_both_ways, near_in_between, near_itself, near_through, near_with_more_room, step_toward,
}
import ./winding {
  enters, is_blocked, is_chain, is_ring, overlapping_rings_meet, winding_changes_on_the_ring,
}

// The points that the pen goes through, in order.
internal spec fn Shape.path(self) -> [Point] {
  claim result.size >= 2

  match self {
    :circle(circle) => [circle.center, circle.center]
    :line(line) => line.points
    :polygon(corners) => corners + [corners[0]]
  }
}

internal spec fn Shape.strokes(self) -> [Segment] {
  claim is_chain(result) and (self is not :polygon(_) or is_ring(result))

  segments_through(@path())
}

internal spec fn Shape.winds_around(self, place: Place) -> Bool {
  self is :polygon(_) and winding_number(@strokes(), place) != 0
}

// This lets the other proofs treat all three kinds of shape alike.
pub proof fn covered_by_pen_or_fill(shape: Shape, place: Place) {
  claim shape.covers(place)
    == (any_reaches(shape.strokes(), place, shape.pen_width()) or shape.winds_around(place))

  if shape is :circle(circle) {
    (center, stroke) = (circle.center.place(), Segment { from: circle.center, to: circle.center })
    prove shape.strokes() == [stroke] and stroke.at(Blend { first: 1, second: 0 }) == center
    prove every blend: Blend {
      if is_near(stroke.at(blend), place, circle.diameter) {
        is_near(center, place, circle.diameter)
      }
    } by {
      near_through(center, stroke.at(blend), place, 0, circle.diameter)
    }
  }
}

pub proof fn touching_is_within(a: Shape, b: Shape, gap: Millimeters) {
  require a.overlaps(b)
  claim a.comes_within(gap, b)

  prove every ours: Place, theirs: Place {
    if is_near(ours, theirs, 0) { is_near(ours, theirs, 2 * gap) }
  }
}

proof fn winding_by_counts(edges: [Segment], point: Point) {
  claim winding_number(edges, point.place())
    == edges.count(edge => edge.from.y <= point.y < edge.to.y and edge.side(point) > 0)
      - edges.count(edge => edge.to.y <= point.y < edge.from.y and edge.side(point) < 0)

  if edges.last() is some(last) {
    winding_by_counts(edges[..edges.size - 1], point)
    prove turn(last.from.place(), last.to.place(), point.place()) == last.side(point)
  }
}

spec fn strokes_come_within(a: Shape, halves: Int, b: Shape) -> Bool {
  any ours in a.strokes() {
    any theirs in b.strokes() { ours.comes_within(halves, theirs) }
  }
}

// Whether the pens' paths come that near, or one starts inside the other shape.
spec fn paths_come_within(a: Shape, halves: Int, b: Shape) -> Bool {
  strokes_come_within(a, halves, b)
    or a.winds_around(b.path()[0].place())
    or b.winds_around(a.path()[0].place())
}

proof fn ways_to_come_within(a: Shape, gap: Millimeters, b: Shape) {
  spec reach = 2 * gap + a.pen_width() + b.pen_width()

  claim a.comes_within(gap, b) == paths_come_within(a, reach, b)
  claim every ours: Bounds, theirs: Bounds {
    if paths_come_within(a, reach, b) and ours.hold_all(a.path()) and theirs.hold_all(b.path()) {
      2 * ours.gap_to(theirs) <= reach
    }
  } by {
    bounds_come_within(a, ours, reach, b, theirs)
  }

  prove every ours: Place, theirs: Place {
    if a.covers(ours) and b.covers(theirs) and is_near(ours, theirs, 2 * gap) {
      paths_come_within(a, reach, b)
    }
  } by {
    near_places_are_found(a, ours, gap, b, theirs)
  }

  if paths_come_within(a, reach, b) { found_places_are_near(a, gap, b) }
}

// ### Shapes that come near each other are found

// Whether the place is inside the shape, or that near to the path.
spec fn Shape.reaches(self, place: Place, halves: Int) -> Bool {
  any_reaches(@strokes(), place, halves) or @winds_around(place)
}

proof fn near_places_are_found(a: Shape, ours: Place, gap: Millimeters, b: Shape, theirs: Place) {
  spec reach = 2 * gap + a.pen_width() + b.pen_width()

  require a.covers(ours), b.covers(theirs), is_near(ours, theirs, 2 * gap)

  claim paths_come_within(a, reach, b)

  covered_by_pen_or_fill(a, ours)
  covered_by_pen_or_fill(b, theirs)
  reach_extends(b, theirs, b.pen_width(), ours, 2 * gap)
  if any_reaches(a.strokes(), ours, a.pen_width()) {
    // The place is under a's pen, so b reaches the middle of that pen.
    path_is_reached(a, a.pen_width(), ours, b, b.pen_width() + 2 * gap)
  } else if any_reaches(b.strokes(), ours, b.pen_width() + 2 * gap) {
    path_is_reached(b, b.pen_width() + 2 * gap, ours, a, a.pen_width())
    found_both_ways(b, reach, a)
  } else {
    overlapping_rings_meet(a.strokes(), b.strokes(), ours)

    // The place is inside both polygons, so the outline of one enters the other.
    if enters(a.strokes(), b.strokes()) {
      entry_is_found(a, reach, b)
    } else {
      entry_is_found(b, reach, a)
    }
  }
}

proof fn found_both_ways(a: Shape, halves: Int, b: Shape) {
  require paths_come_within(a, halves, b)
  claim paths_come_within(b, halves, a)

  prove every ours: Segment, theirs: Segment {
    if ours.comes_within(halves, theirs) { theirs.comes_within(halves, ours) }
  } by {
    geometry.comes_within_both_ways(ours, theirs, halves)
  }
}

proof fn strokes_reach_further(
  strokes: [Segment],
  place: Place,
  halves: Int,
  next: Place,
  more: Int,
) {
  require any_reaches(strokes, place, halves), is_near(place, next, more)
  claim any_reaches(strokes, next, halves + more)

  prove every stroke: Segment, blend: Blend {
    if is_near(stroke.at(blend), place, halves) { stroke.reaches(next, halves + more) }
  } by {
    near_through(stroke.at(blend), place, next, halves, more)
  }
}

// The way from a place inside to one outside crosses the path.
proof fn reach_extends(shape: Shape, place: Place, halves: Int, next: Place, more: Int) {
  require shape.reaches(place, halves), is_near(place, next, more), halves >= 0, more >= 0
  claim shape.reaches(next, halves + more)

  if any_reaches(shape.strokes(), place, halves) {
    // From a place near the path, this is just the triangle inequality.
    strokes_reach_further(shape.strokes(), place, halves, next, more)
  } else {
    winding_changes_on_the_ring(shape.strokes(), place, next)
    prove every blend: Blend {
      if any_reaches(shape.strokes(), between(place, next, blend), 0) {
        any_reaches(shape.strokes(), next, halves + more)
      }
    } by {
      near_in_between(place, next, blend, next, more)
      near_with_more_room(between(place, next, blend), next, more, halves + more)
    }
  }
}

proof fn path_is_reached(a: Shape, ours: Int, place: Place, b: Shape, theirs: Int) {
  require any_reaches(a.strokes(), place, ours), b.reaches(place, theirs), ours >= 0, theirs >= 0
  claim paths_come_within(a, ours + theirs, b)

  prove every at, stroke in a.strokes() {
    every blend: Blend {
      if is_near(stroke.at(blend), place, ours) { paths_come_within(a, ours + theirs, b) }
    }
  } by {
    reach_extends(b, place, theirs, stroke.at(blend), ours)
    walk_to_the_start(a, at, blend, ours + theirs, b)
  }
}

proof fn entry_is_found(a: Shape, halves: Int, b: Shape) {
  require enters(a.strokes(), b.strokes()), b is :polygon(_), halves >= 0
  claim paths_come_within(a, halves, b)

  prove every at, stroke in a.strokes() {
    every blend: Blend {
      if b.reaches(stroke.at(blend), 0) { paths_come_within(a, halves, b) }
    }
  } by {
    near_itself(stroke.at(blend), halves)
    walk_to_the_start(a, at, blend, halves, b)
  }
}

// Going back along a's path from a place inside b, we either cross b's path or stay inside.
proof fn walk_to_the_start(a: Shape, at: Int, blend: Blend, halves: Int, b: Shape) {
  require 0 <= at < a.strokes().size, halves >= 0, b.reaches(a.strokes()[at].at(blend), halves)
  decreases at
  claim paths_come_within(a, halves, b)

  stroke = a.strokes()[at]
  (place, start) = (stroke.at(blend), stroke.from.place())
  if any_reaches(b.strokes(), place, halves) {
    stroke_is_found(a, stroke, blend, halves, b)
  } else if is_blocked(b.strokes(), place, start) {
    prove every back: Blend {
      if any_reaches(b.strokes(), between(place, start, back), 0) {
        paths_come_within(a, halves, b)
      }
    } by {
      crossing = blend_toward_start(stroke, blend, back)
      strokes_reach_further(b.strokes(), stroke.at(crossing), 0, stroke.at(crossing), halves)
      stroke_is_found(a, stroke, crossing, halves, b)
    }
  } else {
    winding_changes_on_the_ring(b.strokes(), place, start)
    if at > 0 {
      walk_to_the_start(a, at - 1, Blend { first: 0, second: 1 }, halves, b)
    }
  }
}

spec fn blend_toward_start(stroke: Segment, blend: Blend, back: Blend) -> Blend {
  claim stroke.at(result) == between(stroke.at(blend), stroke.from.place(), back)

  Blend { first: back.first * blend.first + back.second, second: back.first * blend.second }
}

proof fn stroke_is_found(a: Shape, stroke: Segment, blend: Blend, halves: Int, b: Shape) {
  require a.strokes().has(stroke), any_reaches(b.strokes(), stroke.at(blend), halves)
  claim paths_come_within(a, halves, b)

  found_both_ways(b, halves, a)
}

// ### Shapes that are found do come near each other

proof fn found_places_are_near(a: Shape, gap: Millimeters, b: Shape) {
  spec reach = 2 * gap + a.pen_width() + b.pen_width()

  require paths_come_within(a, reach, b)

  claim a.comes_within(gap, b)

  if strokes_come_within(a, reach, b) {
    prove every ours in a.strokes() {
      every theirs in b.strokes() {
        every first: Blend, second: Blend {
          if is_near(ours.at(first), theirs.at(second), reach) { a.comes_within(gap, b) }
        }
      }
    } by {
      (p, q) = (ours.at(first), theirs.at(second))
      our_rim = step_toward(p, q, a.pen_width(), 2 * gap + b.pen_width())
      their_rim = step_toward(our_rim, q, 2 * gap, b.pen_width())
      near_both_ways(their_rim, q, b.pen_width())
      covered_by_pen_or_fill(a, our_rim)
      covered_by_pen_or_fill(b, their_rim)
    }
  } else {
    start = if a.winds_around(b.path()[0].place()) { b.path()[0] } else { a.path()[0] }
    start_is_covered(a)
    near_itself(start.place(), 2 * gap)
  }
}

pub proof fn overlaps_itself(shape: Shape) {
  claim shape.overlaps(shape)

  start_is_covered(shape)
}

proof fn start_is_covered(shape: Shape) {
  claim shape.covers(shape.path()[0].place())

  start = shape.path()[0].place()
  prove shape.strokes()[0].at(Blend { first: 1, second: 0 }) == start
  near_itself(start, shape.pen_width())
}

// ### The shortcut by rectangles loses nothing

spec fn Bounds.hold_all(self, points: [Point]) -> Bool {
  every point in points { @hold(point) }
}

spec fn Bounds.hold_place(self, place: Place) -> Bool {
  @low.x * place.per <= place.x <= @high.x * place.per
    and @low.y * place.per <= place.y <= @high.y * place.per
}

proof fn bounds_come_within(a: Shape, ours: Bounds, halves: Int, b: Shape, theirs: Bounds) {
  require paths_come_within(a, halves, b),
    ours.hold_all(a.path()),
    theirs.hold_all(b.path()),
    halves >= 0
  claim 2 * ours.gap_to(theirs) <= halves

  if a.winds_around(b.path()[0].place()) {
    bounds_hold_the_fill(a, ours, b.path()[0])
  } else if b.winds_around(a.path()[0].place()) {
    bounds_hold_the_fill(b, theirs, a.path()[0])
  } else {
    prove every one in a.strokes() {
      every other in b.strokes() {
        every first: Blend, second: Blend {
          if is_near(one.at(first), other.at(second), halves) { 2 * ours.gap_to(theirs) <= halves }
        }
      }
    } by {
      bounds_hold_a_stroke(ours, one, first)
      gap_is_no_wider(ours, one.at(first), halves, theirs, other.at(second))
    }
  }
}

proof fn bounds_hold_a_stroke(bounds: Bounds, stroke: Segment, blend: Blend) {
  require bounds.hold(stroke.from), bounds.hold(stroke.to)
  claim bounds.hold_place(stroke.at(blend))
}

proof fn gap_is_no_wider(ours: Bounds, p: Place, halves: Int, theirs: Bounds, q: Place) {
  require ours.hold_place(p), theirs.hold_place(q), is_near(p, q, halves)
  claim 2 * ours.gap_to(theirs) <= halves

  (x, y, length) =
    (2 * (p.x * q.per - q.x * p.per), 2 * (p.y * q.per - q.y * p.per), halves * p.per * q.per)
  short_along_each_axis(x, y, length)
  axis_gap_is_no_wider(ours.low.x, p.x, p.per, theirs.high.x, q.x, q.per, halves)
  axis_gap_is_no_wider(ours.low.y, p.y, p.per, theirs.high.y, q.y, q.per, halves)
  axis_gap_is_no_wider(theirs.low.x, q.x, q.per, ours.high.x, p.x, p.per, halves)
  axis_gap_is_no_wider(theirs.low.y, q.y, q.per, ours.high.y, p.y, p.per, halves)
}

proof fn short_along_each_axis(x: Int, y: Int, length: Int) {
  require is_short(x, y, length)
  claim -length <= x <= length and -length <= y <= length
}

proof fn axis_gap_is_no_wider(
  low: Int,
  p: Int,
  p_per: Int,
  high: Int,
  q: Int,
  q_per: Int,
  halves: Int,
) {
  require p_per > 0, q_per > 0, low * p_per <= p, q <= high * q_per
  require 2 * (p * q_per - q * p_per) <= halves * p_per * q_per
  claim 2 * (low - high) <= halves
}

// A point that's beside the rectangle could go straight up off the diagram without crossing the
// path, and nothing passes one that's above or below it.
proof fn bounds_hold_the_fill(shape: Shape, bounds: Bounds, point: Point) {
  require bounds.hold_all(shape.path()), shape.winds_around(point.place())
  claim bounds.hold(point)

  (place, far) = (point.place(), Place { x: point.x, y: 2_000_000, per: 1 })
  winding_is_level(shape, bounds, place)
  winding_is_level(shape, bounds, far)
  winding_changes_on_the_ring(shape.strokes(), place, far)
  prove every stroke in shape.strokes() {
    every first: Blend, second: Blend {
      if is_near(stroke.at(first), between(place, far, second), 0) {
        bounds.low.x <= point.x <= bounds.high.x
      }
    }
  } by {
    (p, q) = (stroke.at(first), between(place, far, second))
    bounds_hold_a_stroke(bounds, stroke, first)
    short_along_each_axis(2 * (p.x * q.per - q.x * p.per), 2 * (p.y * q.per - q.y * p.per), 0)
    axis_gap_is_no_wider(bounds.low.x, p.x, p.per, point.x, q.x, q.per, 0)
    axis_gap_is_no_wider(point.x, q.x, q.per, bounds.high.x, p.x, p.per, 0)
  }
}

proof fn winding_is_level(shape: Shape, bounds: Bounds, place: Place) {
  require bounds.hold_all(shape.path()), place.per == 1
  claim if shape.winds_around(place) { bounds.low.y <= place.y <= bounds.high.y }

  if place.y < bounds.low.y or place.y > bounds.high.y {
    sum_bounds(shape.strokes(), stroke => stroke.passes_right_of(place), 0, 0)
  }
}
