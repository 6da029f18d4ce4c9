// Proves that `winding_number` tells inside from outside: nothing gets from one to the other
// without crossing the ring, and if two rings go around one place, one has a place that's on or in
// the other.
import ../geometry { Point, Segment, any_reaches, winding_number }
import ../plane { Blend, Place, between, is_near, turn }
import ./distances { crossing_is_shared, near_itself, straddle }

pub spec fn is_chain(segments: [Segment]) -> Bool {
  segments.size > 0 and every at in 1..segments.size { segments[at - 1].to == segments[at].from }
}

pub spec fn is_ring(segments: [Segment]) -> Bool {
  is_chain(segments) and segments[segments.size - 1].to == segments[0].from
}

// Whether the straight way from p to q meets one of the segments.
pub spec fn is_blocked(segments: [Segment], p: Place, q: Place) -> Bool {
  any blend: Blend { any_reaches(segments, between(p, q, blend), 0) }
}

pub proof fn winding_changes_on_the_ring(ring: [Segment], p: Place, q: Place) {
  require is_ring(ring)
  claim winding_number(ring, p) == winding_number(ring, q) or is_blocked(ring, p, q)

  if not is_blocked(ring, p, q) {
    prove every segment in ring { keeps_count(segment, p, q) } by {
      count_or_crossing(segment, p, q)
    }

    counts_add_up(ring, p, q, ring.size)
  }
}

// As a place moves from p to q, the ray to its right sweeps a strip. This is 1 for a point that's
// in the strip if the move is upward, -1 if it's downward, and 0 for any other point.
spec fn swept(point: Point, p: Place, q: Place) -> Int {
  opaque
  sweep_of(height(point, p), height(point, q), turn(p, q, point.place()))
}

spec fn height(point: Point, above: Place) -> Int { point.y * above.per - above.y }

spec fn sweep_of(above_p: Int, above_q: Int, bend: Int) -> Int {
  if above_q <= 0 < above_p and bend < 0 { return 1 }
  if above_p <= 0 < above_q and bend > 0 { return -1 }
  0
}

// Whether the move only changes the segment's count by sweeping over its ends.
spec fn keeps_count(segment: Segment, p: Place, q: Place) -> Bool {
  segment.passes_right_of(p) - segment.passes_right_of(q)
    == swept(segment.to, p, q) - swept(segment.from, p, q)
}

// Each corner ends one segment and starts the next, so what's swept cancels out.
proof fn counts_add_up(chain: [Segment], p: Place, q: Place, count: Int) {
  require is_chain(chain), 1 <= count <= chain.size
  require every segment in chain { keeps_count(segment, p, q) }
  claim winding_number(chain[..count], p) - winding_number(chain[..count], q)
    == swept(chain[count - 1].to, p, q) - swept(chain[0].from, p, q)

  if count > 1 { counts_add_up(chain, p, q, count - 1) }
}

proof fn count_or_crossing(segment: Segment, p: Place, q: Place) {
  claim keeps_count(segment, p, q) or any blend: Blend { segment.reaches(between(p, q, blend), 0) }

  (a, b) = (segment.from.place(), segment.to.place())
  (at_p, at_q, at_a, at_b) = (turn(a, b, p), turn(a, b, q), turn(p, q, a), turn(p, q, b))
  if straddle(at_p, at_q) and straddle(at_a, at_b) {
    crossing_is_shared(a, b, p, q)
    crossing = segment.at(Blend { first: at_b.abs(), second: at_a.abs() })
    near_itself(crossing, 0)
  } else {
    signs_keep_count(
      Signs {
        a_p: height(segment.from, p),
        a_q: height(segment.from, q),
        b_p: height(segment.to, p),
        b_q: height(segment.to, q),
        at_p,
        at_q,
        at_a,
        at_b,
        rise: b.y - a.y,
        climb: q.y * p.per - p.y * q.per,
      },
      p.per,
      q.per,
    )
  }
}

// For a segment from a to b and a move from p to q: the height of each end above each place, the
// side that each is on of the other two, and how far the segment and the move go up.
spec data Signs {
  a_p: Int,
  a_q: Int,
  b_p: Int,
  b_q: Int,
  at_p: Int,
  at_q: Int,
  at_a: Int,
  at_b: Int,
  rise: Int,
  climb: Int,
}

spec fn count_of(from: Int, to: Int, bend: Int) -> Int {
  if from <= 0 < to and bend > 0 { 1 } else if to <= 0 < from and bend < 0 { -1 } else { 0 }
}

// The signs of the terms in these identities leave no other case.
proof fn signs_keep_count(s: Signs, p: Int, q: Int) {
  require p > 0, q > 0, not (straddle(s.at_p, s.at_q) and straddle(s.at_a, s.at_b))
  require s.b_p - s.a_p == s.rise * p, s.b_q - s.a_q == s.rise * q
  require s.a_p * q - s.a_q * p == s.climb, s.b_p * q - s.b_q * p == s.climb
  require s.at_q * p - s.at_p * q == s.at_a - s.at_b
  require s.at_p * s.a_q - s.at_q * s.a_p == s.at_a * s.rise
  require s.at_p * s.b_q - s.at_q * s.b_p == s.at_b * s.rise
  require s.at_b * s.a_p - s.at_a * s.b_p == s.at_p * s.climb
  require s.at_b * s.a_q - s.at_a * s.b_q == s.at_q * s.climb
  claim count_of(s.a_p, s.b_p, s.at_p) - count_of(s.a_q, s.b_q, s.at_q)
    == sweep_of(s.b_p, s.b_q, s.at_b) - sweep_of(s.a_p, s.a_q, s.at_a)
}

// Looking right from a place inside both rings, take the first segment of either that passes.
pub proof fn overlapping_rings_meet(a: [Segment], b: [Segment], place: Place) {
  require winding_number(a, place) != 0, winding_number(b, place) != 0
  claim enters(a, b) or enters(b, a)

  both = a + b

  if first_to_the_right(both, place) is some(first) {
    if a.has(first) {
      enters_at_first(first, a, b, place)
    } else {
      enters_at_first(first, b, a, place)
    }
  }
}

// Whether some place on the segments is on the ring or inside it.
pub spec fn enters(segments: [Segment], ring: [Segment]) -> Bool {
  any segment in segments {
    any blend: Blend {
      any_reaches(ring, segment.at(blend), 0) or winding_number(ring, segment.at(blend)) != 0
    }
  }
}

// Where a segment that passes the place is level with it.
spec fn level_blend(segment: Segment, place: Place) -> Blend {
  (from, to) = (height(segment.from, place), height(segment.to, place))
  if from == to {
    Blend { first: 1, second: 0 }
  } else {
    Blend { first: to.abs(), second: from.abs() }
  }
}

spec fn passing(segment: Segment, place: Place) -> Place {
  opaque
  segment.at(level_blend(segment, place))
}

spec fn is_left_of(a: Place, b: Place) -> Bool { a.x * b.per < b.x * a.per }

spec fn is_first(first: Segment, segments: [Segment], place: Place) -> Bool {
  first.passes_right_of(place) != 0 and every other in segments {
    other.passes_right_of(place) == 0
      or not is_left_of(passing(other, place), passing(first, place))
  }
}

spec fn first_to_the_right(segments: [Segment], place: Place) -> Segment? {
  claim match result {
    some(first) => segments.has(first) and is_first(first, segments, place)
    none => every segment in segments { segment.passes_right_of(place) == 0 }
  }

  last = segments.last() else return none
  earlier = segments[..segments.size - 1]
  if last.passes_right_of(place) == 0 { return first_to_the_right(earlier, place) }
  first = first_to_the_right(earlier, place) else return last
  if not is_left_of(passing(last, place), passing(first, place)) { return first }
  prove is_first(last, earlier, place) by { further_left_is_first(first, last, earlier, place) }
  last
}

proof fn further_left_is_first(first: Segment, last: Segment, earlier: [Segment], place: Place) {
  require is_first(first, earlier, place), last.passes_right_of(place) != 0
  require is_left_of(passing(last, place), passing(first, place))
  claim is_first(last, earlier, place)

  prove every other in earlier {
    other.passes_right_of(place) == 0 or not is_left_of(passing(other, place), passing(last, place))
  }
}

proof fn left_of_left(a: Place, b: Place, c: Place) {
  claim if is_left_of(a, b) and is_left_of(b, c) { is_left_of(a, c) }
}

proof fn enters_at_first(first: Segment, own: [Segment], ring: [Segment], place: Place) {
  require own.has(first), is_first(first, ring, place), winding_number(ring, place) != 0
  claim enters(own, ring)

  entry = passing(first, place)
  if not any_reaches(ring, entry, 0) {
    prove every other in ring { other.passes_right_of(entry) == other.passes_right_of(place) } by {
      still_passes(first, other, place)
    }
  }
}

proof fn still_passes(first: Segment, other: Segment, place: Place) {
  spec entry = passing(first, place)

  require first.passes_right_of(place) != 0
  require other.passes_right_of(place) == 0 or not is_left_of(passing(other, place), entry)

  claim other.reaches(entry, 0) or other.passes_right_of(entry) == other.passes_right_of(place)

  passing_is_level(first, place)
  count_by_order(first, place, place)
  theirs = passing(other, place)
  left_of_left(place, entry, theirs)
  if direction(other, place) != 0 and theirs.x * entry.per == entry.x * theirs.per {
    passing_is_level(other, place)
    prove theirs.y * entry.per == entry.y * theirs.per
    prove is_near(theirs, entry, 0)
  }
}

// 1 if the segment goes up past the place's level, -1 if it goes down past it, and else 0.
spec fn direction(segment: Segment, place: Place) -> Int {
  (from, to) = (height(segment.from, place), height(segment.to, place))
  if from <= 0 < to { 1 } else if to <= 0 < from { -1 } else { 0 }
}

spec fn is_level(a: Place, b: Place) -> Bool { a.y * b.per == b.y * a.per }

proof fn passing_is_level(segment: Segment, place: Place) {
  require direction(segment, place) != 0
  claim is_level(passing(segment, place), place)
}

proof fn count_by_order(segment: Segment, place: Place, level: Place) {
  require is_level(level, place)
  claim segment.passes_right_of(level)
    == if is_left_of(level, passing(segment, place)) { direction(segment, place) } else { 0 }

  (from, to) = (height(segment.from, place), height(segment.to, place))
  prove direction(segment, level) == direction(segment, place)
  bend = turn(segment.from.place(), segment.to.place(), level)
  lead = (to * segment.from.x - from * segment.to.x) * level.per - level.x * (to - from)
  prove lead == bend * place.per
  hit = passing(segment, place)
  if from <= 0 < to { prove hit.x * level.per - level.x * hit.per == lead }

  // A segment that goes the other way has the opposite sign.
  if to <= 0 < from { prove hit.x * level.per - level.x * hit.per == -lead }
}
