// Proves that a line which is cut in two on its own path is covered by its halves, and is no longer
// than they are together.
import ../damage { Mark }
import ../geometry { Point, Segment, ends_lie_on }
import ../measure { hundredths_along, hundredths_of }
import ../plane { Blend, Place, is_near, is_short }
import ../shapes { Line, Shape, segments_through }
import ../specs/halves { adds_nothing, is_redrawn, is_split }
import ../specs/measuring { torn_hundredths }
import ./distances {
  near_itself, same_place, short_when_added, short_when_scaled, short_when_unscaled,
}

spec fn lies_on(point: Point, from: Point, to: Point) -> Bool {
  Segment { from, to }.reaches(point.place(), 0)
}

// Whether `first` follows the line from its start to some point on it, and `second` follows it to
// its end, from that point or an earlier one. Neither point need be a bend.
pub spec fn is_cut_line(line: Line, first: Line, second: Line) -> Bool {
  opaque
  points = line.points

  // The first half ends on stretch i, and the second starts on stretch j.
  (i, j) = (first.points.size - 2, points.size - second.points.size)
  (end, start) = (first.points[first.points.size - 1], second.points[0])
  0 <= i < points.size - 1
    and 0 <= j < points.size - 1
    and first.width == line.width
    and second.width == line.width
    and first.points == points[..i + 1] + [end]
    and second.points == [start] + points[j + 1..]
    and lies_on(end, points[i], points[i + 1])
    and lies_on(start, points[j], points[j + 1])
    and (j < i
      or (j == i and lies_on(start, points[i], end))
      or (j == i + 1 and end == points[j] and start == end))
}

pub spec fn is_cut(whole: Mark, a: Mark, b: Mark) -> Bool {
  a.kind == whole.kind
    and b.kind == whole.kind
    and max(a.depth, b.depth) >= whole.depth
    and whole.shape is :line(line)
    and a.shape is :line(first)
    and b.shape is :line(second)
    and is_cut_line(line, first, second)
}

pub proof fn cut_line_loses_nothing(whole: Mark, a: Mark, b: Mark) {
  require is_cut(whole, a, b)
  claim is_split(whole, a, b)
  claim torn_hundredths(a) + torn_hundredths(b) >= torn_hundredths(whole)

  if whole.shape is :line(line) and a.shape is :line(first) and b.shape is :line(second) {
    halves_meet(line, first, second)
    halves_are_no_shorter(line, first, second)
    prove every place: Place {
      if whole.shape.covers(place) { a.shape.covers(place) or b.shape.covers(place) }
    } by {
      halves_cover(line, first, second, place)
    }
  }
}

proof fn stretches_of_halves(line: Line, first: Line, second: Line) {
  spec (i, j) = (first.points.size - 2, line.points.size - second.points.size)
  spec stretches = segments_through(line.points)

  require is_cut_line(line, first, second)

  claim segments_through(first.points)
    == stretches[..i] + [Segment { from: line.points[i], to: first.points[i + 1] }]
  claim segments_through(second.points)
    == [Segment { from: second.points[0], to: line.points[j + 1] }] + stretches[j + 1..]
}

proof fn halves_meet(line: Line, first: Line, second: Line) {
  require is_cut_line(line, first, second)
  claim Shape.line(first).overlaps(:line(second))

  stretches_of_halves(line, first, second)
  (i, j) = (first.points.size - 2, line.points.size - second.points.size)
  (ours, theirs) = (segments_through(first.points)[min(i, j)], segments_through(second.points)[0])
  start = second.points[0].place()
  ends_lie_on(ours)
  pen_covers_its_path(first, ours, start)
  pen_covers_its_path(second, theirs, start)
  near_itself(start, 0)
}

proof fn pen_covers_its_path(line: Line, stretch: Segment, place: Place) {
  require segments_through(line.points).has(stretch), stretch.reaches(place, 0)
  claim Shape.line(line).covers(place)
}

proof fn halves_cover(line: Line, first: Line, second: Line, place: Place) {
  require is_cut_line(line, first, second), Shape.line(line).covers(place)
  claim Shape.line(first).covers(place) or Shape.line(second).covers(place)

  stretches_of_halves(line, first, second)
  (i, j) = (first.points.size - 2, line.points.size - second.points.size)
  (ours, theirs) = (segments_through(first.points), segments_through(second.points))
  if segments_through(line.points).find_where(stretch => stretch.reaches(place, line.width))
      is some(at) {
    // Any other stretch is whole in one of the halves.
    if at == i == j {
      (from, to) = (line.points[i], line.points[i + 1])
      parts_make_the_stretch(from, second.points[0], to, place, line.width)
      parts_make_the_stretch(from, second.points[0], first.points[i + 1], place, line.width)
      prove ours[i].reaches(place, line.width) or theirs[0].reaches(place, line.width)
    }
  }
}

// Whether the point is at this blend of the other two.
spec fn is_at(point: Point, from: Point, to: Point, blend: Blend) -> Bool {
  whole = blend.first + blend.second
  whole * point.x == blend.first * from.x + blend.second * to.x
    and whole * point.y == blend.first * from.y + blend.second * to.y
}

proof fn has_a_blend(point: Point, from: Point, to: Point) {
  require lies_on(point, from, to)
  claim any blend: Blend { is_at(point, from, to, blend) }

  prove every blend: Blend {
    if is_near(Segment { from, to }.at(blend), point.place(), 0) { is_at(point, from, to, blend) }
  } by {
    same_place(Segment { from, to }.at(blend), point.place())
  }
}

proof fn parts_make_the_stretch(from: Point, cut: Point, to: Point, place: Place, halves: Int) {
  spec (whole, head, tail) =
    (Segment { from, to }, Segment { from, to: cut }, Segment { from: cut, to })

  require lies_on(cut, from, to)

  claim if whole.reaches(place, halves) {
    head.reaches(place, halves) or tail.reaches(place, halves)
  }

  claim if head.reaches(place, halves) { whole.reaches(place, halves) }

  has_a_blend(cut, from, to)
  prove every at: Blend, blend: Blend {
    if is_at(cut, from, to, at) and is_near(whole.at(blend), place, halves) {
      head.reaches(place, halves) or tail.reaches(place, halves)
    }
  } by {
    (a, b, c, d) = (at.first, at.second, blend.first, blend.second)
    if b > 0 and d * a <= b * c {
      same = head.at(Blend { first: c * b - d * a, second: d * (a + b) })
      near_when_scaled(whole.at(blend), b, same, place, halves)
    } else {
      same = tail.at(Blend { first: c * (a + b), second: d * a - b * c })
      near_when_scaled(whole.at(blend), a, same, place, halves)
    }
  }

  prove every at: Blend, blend: Blend {
    if is_at(cut, from, to, at) and is_near(head.at(blend), place, halves) {
      whole.reaches(place, halves)
    }
  } by {
    (a, b, c, d) = (at.first, at.second, blend.first, blend.second)
    same = whole.at(Blend { first: c * (a + b) + d * a, second: d * b })
    near_when_scaled(head.at(blend), a + b, same, place, halves)
  }
}

// A place is the same when all its numbers are multiplied.
proof fn near_when_scaled(a: Place, scale: Int, same: Place, b: Place, halves: Int) {
  require is_near(a, b, halves), scale > 0
  require same.x == scale * a.x, same.y == scale * a.y, same.per == scale * a.per
  claim is_near(same, b, halves)

  short_when_scaled(
    2 * (a.x * b.per - b.x * a.per),
    2 * (a.y * b.per - b.y * a.per),
    halves * a.per * b.per,
    scale,
  )
}

proof fn halves_are_no_shorter(line: Line, first: Line, second: Line) {
  require is_cut_line(line, first, second)
  claim hundredths_along(:line(first)) + hundredths_along(:line(second))
    >= hundredths_along(:line(line))

  stretches_of_halves(line, first, second)
  (i, j) = (first.points.size - 2, line.points.size - second.points.size)
  stretches = segments_through(line.points)
  (ours, theirs) = (segments_through(first.points), segments_through(second.points))
  total_around(stretches, j)
  total_around(theirs, 0)
  prove theirs[1..] == stretches[j + 1..] and total_of(theirs[..0]) == 0
  if j <= i {
    total_around(ours, j)

    // The stretch that the second half starts on is whole in the first, unless that ends there too.
    if j == i {
      no_shorter_by_way_of(line.points[i], second.points[0], line.points[i + 1])
      part_is_no_longer(line.points[i], second.points[0], first.points[i + 1])
    }

    prove hundredths_of(stretches[j]) <= hundredths_of(ours[j]) + hundredths_of(theirs[0])
  }

  prove total_of(stretches) <= total_of(ours) + total_of(theirs)
}

spec fn total_of(stretches: [Segment]) -> Int {
  opaque

  claim result >= 0

  stretches.sum(stretch => hundredths_of(stretch))
}

proof fn total_around(stretches: [Segment], at: Int) {
  require 0 <= at < stretches.size
  claim total_of(stretches)
    == total_of(stretches[..at]) + hundredths_of(stretches[at]) + total_of(stretches[at + 1..])
}

spec fn fits_in(from: Point, to: Point, hundredths: Int) -> Bool {
  is_short(100 * (to.x - from.x), 100 * (to.y - from.y), hundredths)
}

proof fn rounded_length_is_least(from: Point, to: Point, hundredths: Int) {
  spec least = hundredths_of(Segment { from, to })

  claim fits_in(from, to, least)
  claim if fits_in(from, to, hundredths) { least <= hundredths }
}

// Rounding each stretch up keeps the triangle inequality.
proof fn no_shorter_by_way_of(from: Point, cut: Point, to: Point) {
  spec (head, tail) =
    (hundredths_of(Segment { from, to: cut }), hundredths_of(Segment { from: cut, to }))

  claim hundredths_of(Segment { from, to }) <= head + tail

  short_when_added(
    100 * (cut.x - from.x),
    100 * (cut.y - from.y),
    head,
    100 * (to.x - cut.x),
    100 * (to.y - cut.y),
    tail,
  )
  rounded_length_is_least(from, to, head + tail)
}

proof fn part_is_no_longer(from: Point, cut: Point, to: Point) {
  spec length = hundredths_of(Segment { from, to })

  require lies_on(cut, from, to)

  claim hundredths_of(Segment { from, to: cut }) <= length

  has_a_blend(cut, from, to)
  rounded_length_is_least(from, to, 0)
  prove every at: Blend {
    if is_at(cut, from, to, at) { fits_in(from, cut, length) }
  } by {
    (x, y, whole) = (100 * (to.x - from.x), 100 * (to.y - from.y), at.first + at.second)
    short_when_scaled(x, y, length, at.second)
    short_when_added(at.second * x, at.second * y, at.second * length, 0, 0, at.first * length)
    short_when_unscaled(100 * (cut.x - from.x), 100 * (cut.y - from.y), length, whole)
  }

  rounded_length_is_least(from, cut, length)
}

// The rules about cuts aren't empty: any two points of the grid on a level line cut it, if they're
// in order.
pub proof fn level_line_can_be_cut(
  line: Line,
  first: Line,
  second: Line,
  a: Point,
  start: Point,
  end: Point,
  b: Point,
) {
  require line.points == [a, b], first.points == [a, end], second.points == [start, b]
  require first.width == line.width, second.width == line.width
  require a.x < start.x <= end.x < b.x, a.y == start.y == end.y == b.y
  claim is_cut_line(line, first, second)

  // Both points are on the line.
  level_point_lies_on(end, a, b)
  level_point_lies_on(start, a, b)

  // The second half starts on the first.
  level_point_lies_on(start, a, end)
}

proof fn level_point_lies_on(point: Point, from: Point, to: Point) {
  require from.x < point.x <= to.x, from.y == point.y == to.y
  claim lies_on(point, from, to)

  blend = Blend { first: to.x - point.x, second: point.x - from.x }
  near_itself(point.place(), 0)
  near_when_scaled(point.place(), to.x - from.x, Segment { from, to }.at(blend), point.place(), 0)
}

// The rules about halves aren't empty: cutting a line at any of its bends meets their conditions.
pub proof fn cut_line_is_split(
  whole: Mark,
  a: Mark,
  b: Mark,
  line: Line,
  first: Line,
  second: Line,
  at: Size,
) {
  require whole.shape == :line(line), 0 < at < line.points.size - 1
  require a == Mark { ..whole, shape: :line(first) }, b == Mark { ..whole, shape: :line(second) }
  require first.width == line.width, first.points == line.points[..at + 1]
  require second.width == line.width, second.points == line.points[at..]
  claim is_redrawn([whole], [a, b]) and adds_nothing([whole], [a, b])

  (ours, theirs) = (segments_through(first.points), segments_through(second.points))
  prove segments_through(line.points) == ours + theirs
  bend = line.points[at].place()
  near_itself(bend, 0)
  near_itself(bend, line.width)
  prove ours[at - 1].at(Blend { first: 0, second: 1 }) == bend and a.shape.covers(bend)
  prove theirs[0].at(Blend { first: 1, second: 0 }) == bend and b.shape.covers(bend)
  prove every place: Place {
    whole.shape.covers(place) == (a.shape.covers(place) or b.shape.covers(place))
  }

  prove is_split(whole, a, b)
}
