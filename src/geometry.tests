fn segment(x1: Coordinate, y1: Coordinate, x2: Coordinate, y2: Coordinate) -> Segment {
  Segment { from: Point { x: x1, y: y1 }, to: Point { x: x2, y: y2 } }
}

test "segments touch if they cross, meet or run along each other" {
  expect segment(0, 0, 10, 10).is_within(0, segment(0, 10, 10, 0))
  expect segment(0, 0, 10, 0).is_within(0, segment(5, 0, 5, 9))
  expect segment(0, 0, 10, 0).is_within(0, segment(2, 0, 3, 0))
  expect not segment(0, 0, 10, 0).is_within(0, segment(11, 0, 20, 0))
}

test "a distance that equals the reach is within it" {
  // The point is 5 mm from the middle of the slanted segment.
  expect segment(0, 0, 6, 8).is_within(10, segment(7, 1, 7, 1))
  expect not segment(0, 0, 6, 8).is_within(9, segment(7, 1, 7, 1))
}

test "a miss by less than a thousandth of a millimeter is still a miss" {
  diagonal = segment(-1_000_000, -1_000_000, 1_000_000, 999_999)
  expect not diagonal.is_within(0, segment(999_999, 999_998, 999_999, 999_998))
  expect diagonal.is_within(1, segment(999_999, 999_998, 999_999, 999_998))
}

// The least value between 0 and 1 of a function that has one dip.
fn least(f: fn(F64) -> F64) -> F64 {
  var low = 0.0, high = 1.0
  for _ in 0..60 {
    third = (high - low) / 3.0
    if f(low + third) < f(high - third) { high -= third } else { low += third }
  }

  f(low)
}

fn partway(from: Int, to: Int, share: F64) -> F64 { F64(from) + F64(to - from) * share }

// Searches for the closest pair of points, with none of the code's formulas.
fn searched_distance(a: Segment, b: Segment) -> F64 {
  least(s => least(t => {
    x = partway(a.from.x, a.to.x, s) - partway(b.from.x, b.to.x, t)
    y = partway(a.from.y, a.to.y, s) - partway(b.from.y, b.to.y, t)
    (x * x + y * y).sqrt()
  }))
}

type Small = Int where -5 <= it <= 5

test "the distance between segments matches a search, at any scale" (a: [Small; 4], b: [Small; 4]) {
  distance = searched_distance(segment(a[0], a[1], a[2], a[3]), segment(b[0], b[1], b[2], b[3]))
  for scale in [1, 100_000] {
    first = segment(a[0] * scale, a[1] * scale, a[2] * scale, a[3] * scale)
    second = segment(b[0] * scale, b[1] * scale, b[2] * scale, b[3] * scale)
    for halves in 0..30 {
      // On so small a grid, a distance that's this close to the reach equals it.
      expect first.is_within(halves * scale, second) == (distance <= F64(halves) / 2.0 + 1e-7)
    }
  }
}
