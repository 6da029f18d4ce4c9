// Short ways for tests to draw shapes and marks.
import ./damage { Depth, Mark }
import ./geometry { Coordinate, Millimeters, Point }
import ./shapes { Circle, Diameter, Line, Shape }

pub fn circle(x: Coordinate, y: Coordinate, diameter: Diameter) -> Shape {
  :circle(Circle { center: Point { x, y }, diameter })
}

pub fn line(points: [(Coordinate, Coordinate)], width: Millimeters = 0) -> Shape {
  :line(Line { points: points.map(((x, y)) => Point { x, y }), width })
}

pub fn polygon(corners: [(Coordinate, Coordinate)]) -> Shape {
  :polygon(corners.map(((x, y)) => Point { x, y }))
}

pub fn rectangle(
  left: Coordinate,
  top: Coordinate,
  right: Coordinate,
  bottom: Coordinate,
) -> Shape {
  polygon([(left, top), (right, top), (right, bottom), (left, bottom)])
}

pub fn dent(shape: Shape, depth: Depth = 1) -> Mark { Mark { kind: :dent, depth, shape } }
pub fn crease(shape: Shape, depth: Depth = 1) -> Mark { Mark { kind: :crease, depth, shape } }
pub fn tear(shape: Shape) -> Mark { Mark { kind: :tear, depth: 0, shape } }

// A dent with its paint intact.
pub fn ding(shape: Shape, depth: Depth = 1) -> Mark {
  Mark { ..dent(shape, depth), paint_intact: true }
}
