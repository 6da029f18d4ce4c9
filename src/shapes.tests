import ./drawing { circle, line, polygon, rectangle }
import ./tracing { Sketch, traced_gap }

test "shapes that meet at one point touch" {
  square = rectangle(0, 0, 100, 100)
  expect circle(110, 50, 20).touches(square) and not circle(110, 50, 19).touches(square)
  expect circle(103, 104, 10).touches(square) and not circle(103, 104, 9).touches(square)
  expect rectangle(100, 100, 200, 200).touches(square)
  expect circle(0, 0, 11).touches(circle(10, 0, 9))
    and not circle(0, 0, 11).touches(circle(10, 0, 8))
}

test "a line touches a shape that it passes through, or brushes with its width" {
  square = rectangle(0, 0, 100, 100)
  expect line([(-50, 50), (150, 60)]).touches(square)
  expect line([(-5, -50), (-5, 150)], width: 10).touches(square)
  expect not line([(-5, -50), (-5, 150)], width: 9).touches(square)
}

test "a shape touches one that's wholly inside it" {
  outer =
    each(rectangle(0, 0, 100, 100), circle(50, 50, 100), line([(0, 50), (100, 50)], width: 90))
  inner = each(rectangle(40, 40, 60, 60), circle(50, 50, 5), line([(45, 45), (55, 55)]))
  expect outer.touches(inner) and inner.touches(outer)
}

test "a polygon is closed and filled, and a line is neither" {
  corners: List<(geometry.Coordinate, geometry.Coordinate)> = [
    (0, 0),
    (100, 0),
    (100, 100),
    (0, 100),
  ]
  dot = each(circle(-1, 50, 2), circle(50, 50, 2))
  expect polygon(corners).touches(dot) and not line(corners).touches(dot)
}

test "a wheel arch isn't part of the polygon around it" {
  wing = polygon([(0, 0), (90, 0), (90, 60), (60, 60), (60, 30), (30, 30), (30, 60), (0, 60)])
  expect not wing.touches(circle(45, 50, 10))
  expect wing.touches(circle(15, 30, 10))  // This is level with two corners.
}

test "an outline that laps itself has no hole" {
  star = polygon([(0, -100), (59, 81), (-95, -31), (95, -31), (-59, 81)])
  expect star.touches(circle(0, 0, 2))
}

test "both loops of a figure of eight are filled, and a loop that's wound back is a hole" {
  eight = polygon([(0, 0), (100, 100), (100, 0), (0, 100)])
  expect eight.touches(circle(each(10, 90), 50, 2)) and not eight.touches(circle(50, 10, 2))

  frame = polygon([(0, 0), (90, 0), (0, 90), (0, 0), (10, 10), (10, 70), (70, 10), (10, 10)])
  expect frame.touches(circle(40, 5, 2)) and not frame.touches(circle(30, 30, 2))
}

type Small = Int where -8 <= it <= 8
type Extent = Int where 1 <= it <= 8

test "a circle's distance from a rectangle is its distance from the nearest point" (
  x: Small,
  y: Small,
  diameter: Extent,
  width: Extent,
  height: Extent,
) {
  (dx, dy) = (x - x.clamp(0, width), y - y.clamp(0, height))
  for gap in 0..8 {
    is_near = F64(dx * dx + dy * dy).sqrt() - F64(diameter) / 2.0 <= F64(gap)
    expect circle(x, y, diameter).is_within(gap, rectangle(0, 0, width, height)) == is_near

    // The same picture, turned by the angle of a 3-4-5 triangle and made five times as large.
    upright = [(0, 0), (width, 0), (width, height), (0, height)]
    turned = polygon(upright.map(((a, b)) => (4 * a - 3 * b, 3 * a + 4 * b)))
    expect turned.is_within(5 * gap, circle(4 * x - 3 * y, 3 * x + 4 * y, 5 * diameter)) == is_near
  }
}

fn expect_gap(a: Shape, b: Shape, gap: Int) {
  expect a.touches(b) == (gap == 0) and b.touches(a) == (gap == 0)
  expect a.is_within(gap, b) and b.is_within(gap, a)
  if gap > 0 {
    expect not a.is_within(gap - 1, b) and not b.is_within(gap - 1, a)
  }
}

test "any two shapes are as far apart as a model says, wherever one is slid" (
  a: Sketch,
  b: Sketch,
) {
  // When one is much larger, the other fits inside it, in its bays and between its strokes.
  for (step, stride) in [(1, 1), (12, 7)] {
    fixed = a.drawn(step: step)
    for column in -2..8 {
      for row in -2..8 {
        slid = b.drawn(column * stride, row * stride)
        expect_gap(fixed, slid, traced_gap(fixed, slid))
      }
    }
  }
}

// Generated polygons seldom wind twice around anything, and many of these do.
test "every polygon with six corners on five points is filled as the model says" {
  ring: [(geometry.Coordinate, geometry.Coordinate); 5] = [
    (0, -40),
    (38, -12),
    (24, 32),
    (-24, 32),
    (-38, -12),
  ]
  for route in 0..5.pow(5) {
    corners = List.filled_by(6, at => ring[route / 5.pow(at) % 5])
    if route == 0 { continue }  // This one never leaves its first point.
    for probe in [circle(0, 0, 1), circle(0, -25, 1), circle(-20, -12, 1), circle(20, 10, 1)] {
      expect_gap(polygon(corners), probe, traced_gap(polygon(corners), probe))
    }
  }
}

test "whether shapes touch doesn't depend on their scale or their place" (a: Sketch, b: Sketch) {
  (far, step) = (-1_000_000, 160_000)
  for shift in 0..8 {
    touches = traced_gap(a.drawn(), b.drawn(shift, shift / 2)) == 0
    large = b.drawn(far + shift * step, far + shift / 2 * step, step)
    expect a.drawn(far, far, step).touches(large) == touches
  }
}

test "it doesn't matter which shape is asked" (a: Shape, b: Shape, gap: Millimeters) {
  expect a.is_within(gap, b) == b.is_within(gap, a)
  expect a.touches(a)
}

fn refusal(text: Str) -> Text {
  _ = json.decode_strict<Shape>(text) catch e { return "{e}" }
  "accepted"
}

test "shapes are read from JSON, and one with no extent is refused" {
  expect json.decode_strict<Shape>(`{"circle": {"center": [1, 2], "diameter": 3}}`)
    == circle(1, 2, 3)
  expect json.decode_strict<Shape>(`{"line": {"points": [[0, 0], [5, 6]]}}`)
    == line([(0, 0), (5, 6)])
  expect refusal(`{"circle": {"center": [1, 2], "diameter": 0}}`)
    == `"circle.diameter": must be at least 1`
  expect refusal(`{"line": {"points": [[1, 2], [1, 2]]}}`)
    == `"line.points": must have two different points`
  expect refusal(`{"polygon": [[1, 2], [3, 4]]}`) == `"polygon": must have at least three corners`
  expect refusal(`{"polygon": [[1, 2], [3, 4], [5, 1000001]]}`)
    == `"polygon[2][1]": must be -1000000 to 1000000`
}
