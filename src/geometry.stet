// Points and straight segments on a flat panel diagram, in whole millimeters. All the arithmetic is
// exact, so whether two things touch never depends on rounding.
part proofs/segments

import ./plane { Blend, Place, between, is_near, turn }

must only panic explicitly

// A kilometer is far beyond any panel, and keeps every product in this module from overflowing.
pub type Coordinate = Int where -1_000_000 <= it <= 1_000_000
pub type Millimeters = Int where 0 <= it <= 1_000_000

// Half of a width needn't be whole, so distances that include one are counted in halves.
pub type HalfMillimeters = Int where 0 <= it <= 4_000_000

pub data Point { x: Coordinate, y: Coordinate }

// In JSON, a point is [x, y].
pub Point is StandIn {
  fn stand_in(self) -> (Coordinate, Coordinate) { (@x, @y) }
  fn from_stand_in(take pair: (Coordinate, Coordinate)) -> Point? { Point { x: pair.0, y: pair.1 } }
}

internal spec fn Point.place(self) -> Place { Place { x: @x, y: @y, per: 1 } }

internal fn Point.squared_distance(self, other: Point) -> Int {
  (@x - other.x) * (@x - other.x) + (@y - other.y) * (@y - other.y)
}

internal fn Point.is_within(self, reach: HalfMillimeters, other: Point) -> Bool {
  4 * @squared_distance(other) <= reach * reach
}

// Its ends may be the same point.
pub data Segment { from: Point, to: Point }

pub spec fn Segment.at(self, blend: Blend) -> Place { between(@from.place(), @to.place(), blend) }

// Whether some place on the segment is no more than this many half millimeters from the place.
pub spec fn Segment.reaches(self, place: Place, halves: Int) -> Bool {
  any blend: Blend { is_near(@at(blend), place, halves) }
}

// Whether some place on this segment is that near to some place on the other.
pub spec fn Segment.comes_within(self, halves: Int, other: Segment) -> Bool {
  opaque
  any blend: Blend { @reaches(other.at(blend), halves) }
}

pub spec fn Segment.shares(self, place: Place, other: Segment) -> Bool {
  @reaches(place, 0) and other.reaches(place, 0)
}

pub spec fn Segment.ends_at(self, place: Place) -> Bool {
  is_near(@from.place(), place, 0) or is_near(@to.place(), place, 0)
}

// Whether the segments share exactly one place, and it's an end of neither.
pub spec fn Segment.cuts_across(self, other: Segment) -> Bool {
  opaque
  any place: Place {
    @shares(place, other)
      and not @ends_at(place)
      and not other.ends_at(place)
      and every another: Place {
        if @shares(another, other) { is_near(another, place, 0) }
      }
  }
}

// 1 if the segment goes up past the right of the place, -1 if it goes down past there, and else 0.
pub spec fn Segment.passes_right_of(self, place: Place) -> Int {
  opaque
  (from, to) = (@from.y * place.per, @to.y * place.per)
  bend = turn(@from.place(), @to.place(), place)
  if from <= place.y < to and bend > 0 { return 1 }
  if to <= place.y < from and bend < 0 { return -1 }
  0
}

// How many more times a ring of segments goes around the place one way than the other.
pub spec fn winding_number(ring: [Segment], place: Place) -> Int {
  ring.sum(segment => segment.passes_right_of(place))
}

pub spec fn any_reaches(segments: [Segment], place: Place, halves: Int) -> Bool {
  any segment in segments { segment.reaches(place, halves) }
}

// Positive if the point is to the left of the segment's line, negative if it's to the right, and 0
// if it's on it. The magnitude is the distance from the line times the segment's length.
pub fn Segment.side(self, point: Point) -> Int {
  (@to.x - @from.x) * (point.y - @from.y) - (@to.y - @from.y) * (point.x - @from.x)
}

// How far along the segment the point is, times the segment's length.
fn Segment.progress(self, point: Point) -> Int {
  (@to.x - @from.x) * (point.x - @from.x) + (@to.y - @from.y) * (point.y - @from.y)
}

fn Segment.passes_within(self, reach: HalfMillimeters, point: Point) -> Bool {
  claim result == @reaches(point.place(), reach) by { nearest_place(self, point, reach) }

  squared_length = @from.squared_distance(@to)
  progress = @progress(point)
  if progress <= 0 { return @from.is_within(reach, point) }
  if progress >= squared_length { return @to.is_within(reach, point) }
  side = i128(@side(point))
  4 * side * side <= i128(reach * reach) * i128(squared_length)
}

fn Segment.separates_ends_of(self, other: Segment) -> Bool {
  @side(other.from).sign() * @side(other.to).sign() < 0
}

fn Segment.crosses(self, other: Segment) -> Bool {
  claim result == @cuts_across(other) by { crossing_by_sides(self, other) }

  @separates_ends_of(other) and other.separates_ends_of(self)
}

fn Segment.left(self) -> Coordinate { min(@from.x, @to.x) }
fn Segment.right(self) -> Coordinate { max(@from.x, @to.x) }

pub fn any_two_cross(segments: [Segment]) -> Bool {
  claim result == any a in segments {
    any b in segments { a.cuts_across(b) }
  }

  // Going from left to right spares a finely traced outline from comparing every pair of its sides.
  sorted = segments.sorted_by(segment => segment.left())
  prove every a in sorted {
    every b in sorted {
      if a.cuts_across(b) { a != b and b.cuts_across(a) and b.left() <= a.right() }
    }
  } by {
    crossing_segments_are_abreast(a, b)
  }

  for at, segment in sorted {
    invariant every i in 0..at {
      every j in i + 1..sorted.size { not sorted[i].cuts_across(sorted[j]) }
    }

    for later in at + 1..sorted.size {
      invariant every j in at + 1..later { not segment.cuts_across(sorted[j]) }

      if sorted[later].left() > segment.right() { break }
      if segment.crosses(sorted[later]) { return true }
    }
  }

  false
}

pub fn Segment.is_within(self, reach: HalfMillimeters, other: Segment) -> Bool {
  claim result == @comes_within(reach, other) by { nearest_at_an_end(self, other, reach) }

  // Two segments that don't cross are closest at an end of one of them.
  @crosses(other)
    or @passes_within(reach, other.from)
    or @passes_within(reach, other.to)
    or other.passes_within(reach, @from)
    or other.passes_within(reach, @to)
}
