// The shapes that people draw on a panel diagram: for damage, for zones and for the panel itself.
part proofs/contact

import json { Json }
import ./geometry { Millimeters, Point, Segment, any_reaches, any_two_cross, winding_number }
import ./plane { Place, is_near }

must only panic explicitly

pub type Shape =
  | circle(Circle)
  | line(Line)
  | polygon(Corners)  // Filled, and closed from its last corner back to its first.

pub Shape is Json

pub data Circle { center: Point, diameter: Diameter }

// What a round pen of this width leaves as it goes through the points.
pub data Line { points: Points, width: Millimeters = 0 }

// A shape with no extent would have a size of 0, and so would pass a limit that allows nothing.
pub type Diameter = Millimeters where it > 0
pub type Points = List<Point> where has_extent(it), "must have two different points"
pub type Corners = Points where it.size >= 3, "must have at least three corners"

fn has_extent(points: [Point]) -> Bool { points.any(point => point != points[0]) }

// Whether the place is part of the shape. This is what the claims about shapes rest on.
internal spec fn Shape.covers(self, place: Place) -> Bool {
  opaque
  match self {
    :circle(circle) => is_near(circle.center.place(), place, circle.diameter)
    :line(line) => any_reaches(segments_through(line.points), place, line.width)
    :polygon(corners) => {
      ring = segments_through(corners + [corners[0]])
      any_reaches(ring, place, 0) or winding_number(ring, place) != 0
    }
  }
}

pub spec fn segments_through(points: [Point]) -> [Segment] {
  claim result.size == max(points.size - 1, 0)
  claim every at, segment in result { segment == Segment { from: points[at], to: points[at + 1] } }

  range_list(1, points.size).map(at => Segment { from: points[at - 1], to: points[at] })
}

// Whether some place in this shape is no more than `gap` from some place in the other.
internal spec fn Shape.comes_within(self, gap: Millimeters, other: Shape) -> Bool {
  opaque
  any ours: Place, theirs: Place {
    @covers(ours) and other.covers(theirs) and is_near(ours, theirs, 2 * gap)
  }
}

internal spec fn Shape.overlaps(self, other: Shape) -> Bool { @comes_within(0, other) }

// Whether this is a polygon with two sides that cross.
internal spec fn Shape.is_twisted(self) -> Bool {
  opaque
  self is :polygon(_) and any a in @strokes() {
    any b in @strokes() { a.cuts_across(b) }
  }
}

// Every shape is traced by a round pen through these points. A circle is one touch of a wide pen.
internal fn Shape.points(self) -> List<Point> {
  claim result.size > 0

  match self {
    :circle(circle) => [circle.center]
    :line(line) => line.points
    :polygon(corners) => corners
  }
}

internal fn Shape.pen_width(self) -> Millimeters {
  match self {
    :circle(circle) => circle.diameter
    :line(line) => line.width
    :polygon(_) => 0
  }
}

// Meeting at a single point is enough.
internal fn Shape.touches(self, other: Shape) -> Bool {
  claim result == @overlaps(other)

  @is_within(0, other)
}

internal fn Shape.is_within(self, gap: Millimeters, other: Shape) -> Bool {
  claim result == @comes_within(gap, other) by { ways_to_come_within(self, gap, other) }

  reach = 2 * gap + @pen_width() + other.pen_width()
  if 2 * @bounds().gap_to(other.bounds()) > reach { return false }  // This only saves time.

  (ours, theirs) = (@edges(), other.edges())
  if ours.any(edge => theirs.any(their_edge => edge.is_within(reach, their_edge))) { return true }

  // No edges meet, so each shape is wholly inside the other or wholly outside it.
  @encloses(other.points()[0]) or other.encloses(@points()[0])
}

internal fn Shape.has_crossed_sides(self) -> Bool {
  claim result == @is_twisted()

  self is :polygon(_) and any_two_cross(@edges())
}

internal fn Shape.is_closed_line(self) -> Bool {
  self is :line(line) and line.points.first() == line.points.last()
}

internal fn Shape.edges(self) -> List<Segment> {
  claim result == @strokes()

  points = @points()
  var edges = List<Segment>()
  for at in 1..points.size { edges.push(Segment { from: points[at - 1], to: points[at] }) }

  // This closes a polygon, and gives a circle an edge of no length.
  if self is not :line(_) {
    edges.push(Segment { from: points[points.size - 1], to: points[0] })
  }

  edges
}

// Whether this is a polygon that winds around the point, which mustn't be on an edge. Counting
// turns, and not crossings, keeps an outline that laps itself from leaving a hole.
fn Shape.encloses(self, point: Point) -> Bool {
  claim result == @winds_around(point.place()) by { winding_by_counts(@strokes(), point) }

  if self is not :polygon(_) { return false }
  edges = @edges()
  upward = edges.count(edge => edge.from.y <= point.y < edge.to.y and edge.side(point) > 0)
  downward = edges.count(edge => edge.to.y <= point.y < edge.from.y and edge.side(point) < 0)
  upward != downward
}

// The smallest upright rectangle around a shape's points.
data Bounds { low: Point, high: Point }

spec fn Bounds.hold(self, point: Point) -> Bool {
  @low.x <= point.x <= @high.x and @low.y <= point.y <= @high.y
}

fn Shape.bounds(self) -> Bounds {
  claim every point in @path() { result.hold(point) }

  match self {
    :circle(circle) => Bounds { low: circle.center, high: circle.center }
    :line(line) => Bounds.around(line.points)
    :polygon(corners) => Bounds.around(corners)
  }
}

fn Bounds.around(points: Points) -> Bounds {
  claim every point in points { result.hold(point) }

  var low = points[0], high = points[0]
  for point in points {
    low = Point { x: min(low.x, point.x), y: min(low.y, point.y) }
    high = Point { x: max(high.x, point.x), y: max(high.y, point.y) }
  }

  Bounds { low, high }
}

// The wider of the horizontal and vertical gaps, which is negative if the rectangles overlap.
fn Bounds.gap_to(self, other: Bounds) -> Int {
  across = max(@low.x - other.high.x, other.low.x - @high.x)
  down = max(@low.y - other.high.y, other.low.y - @high.y)
  max(across, down)
}
