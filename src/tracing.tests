// A slow model of the geometry, in floating point, which shares none of the code's formulas or
// shortcuts. It's only exact for drawings of up to a few hundred millimeters.
import math { pi }
import ./drawing { circle, line, polygon }
import ./geometry { Coordinate }
import ./shapes { Shape }

// On so small a drawing, two distances that are this close are equal.
const tolerance = 1e-9

data Position { x: F64, y: F64 }

fn Position.minus(self, other: Position) -> Position {
  Position { x: @x - other.x, y: @y - other.y }
}

fn Position.dot(self, other: Position) -> F64 { @x * other.x + @y * other.y }
fn Position.cross(self, other: Position) -> F64 { @x * other.y - @y * other.x }
fn Position.length(self) -> F64 { @dot(self).sqrt() }

data Stroke { start: Position, step: Position }

fn Stroke.at(self, share: F64) -> Position {
  Position { x: @start.x + share * @step.x, y: @start.y + share * @step.y }
}

// The way that the middle of the pen goes.
data Tracing { corners: List<Position>, strokes: List<Stroke>, radius: F64, is_filled: Bool }

fn tracing_of(shape: Shape) -> Tracing {
  (points, width, is_filled) = match shape {
    :circle(drawn) => (List.filled(2, drawn.center), Int(drawn.diameter), false)
    :line(drawn) => (copy drawn.points[..], Int(drawn.width), false)
    :polygon(drawn) => (drawn + [drawn[0]], 0, true)
  }

  corners = points.map(point => Position { x: F64(point.x), y: F64(point.y) })
  strokes = List.filled_by(corners.size - 1, at => Stroke {
    start: corners[at],
    step: corners[at + 1].minus(corners[at]),
  })

  Tracing { corners, strokes, radius: F64(width) / 2.0, is_filled }
}

// A position is inside if someone who stands there and watches the pen ends up having turned
// around.
fn Tracing.distance_to(self, position: Position) -> F64 {
  var nearest = F64.infinity(), turned = 0.0
  for stroke in @strokes {
    (from, to) = (stroke.start.minus(position), stroke.at(1.0).minus(position))
    turned += from.cross(to).atan2(from.dot(to))
    share = -from.dot(stroke.step) / max(stroke.step.dot(stroke.step), 1.0)
    nearest = min(nearest, stroke.at(share.clamp(0.0, 1.0)).minus(position).length())
  }

  if @is_filled and turned.abs() > pi { 0.0 } else { nearest }
}

// The least whole gap that the shapes are within, which is 0 if they touch. The shortest way from
// one to the other starts at a corner, or where two strokes cross.
pub fn traced_gap(a: Shape, b: Shape) -> Int {
  (first, second) = (tracing_of(a), tracing_of(b))
  var starts = first.corners + second.corners
  for ours in first.strokes {
    for theirs in second.strokes {
      slant = ours.step.cross(theirs.step)
      if slant != 0.0 {
        starts.push(ours.at(theirs.start.minus(ours.start).cross(theirs.step) / slant))
      }
    }
  }

  var shortest = F64.infinity()
  for start in starts {
    shortest = min(shortest, first.distance_to(start) + second.distance_to(start))
  }

  rounded_up(shortest - first.radius - second.radius)
}

// Whether it's a polygon in which two strokes' lines meet partway along both.
pub fn traced_twist(shape: Shape) -> Bool {
  tracing = tracing_of(shape)
  tracing.is_filled and tracing.strokes.any(ours => tracing.strokes.any(theirs => {
    (slant, apart) = (ours.step.cross(theirs.step), theirs.start.minus(ours.start))
    slant != 0.0
      and 0.0 < apart.cross(theirs.step) / slant < 1.0
      and 0.0 < apart.cross(ours.step) / slant < 1.0
  }))
}

// Whether it's a line whose pen ends up where it started.
pub fn traced_loop(shape: Shape) -> Bool {
  strokes = tracing_of(shape).strokes
  shape is :line(_)
    and strokes.sum(stroke => stroke.step.x) == 0.0
    and strokes.sum(stroke => stroke.step.y) == 0.0
}

// The longest distance across the shapes, rounded up.
pub fn traced_span(drawn: [Shape]) -> Int {
  var longest = 0.0
  tracings = drawn.map(shape => tracing_of(shape))
  for a in tracings {
    for b in tracings {
      for from in a.corners {
        for to in b.corners {
          longest = max(longest, to.minus(from).length() + a.radius + b.radius)
        }
      }
    }
  }

  rounded_up(longest)
}

// The positions of the shapes that chains link. Each takes the lowest label of any that's close to
// it, until the labels have spread.
pub fn traced_groups(drawn: [Shape], gap: Int) -> List<List<Size>> {
  is_close = drawn.map(a => drawn.map(b => traced_gap(a, b) <= gap))
  positions: List<Size> = List.filled_by(drawn.size, at => at)
  var labels = copy positions
  for _ in drawn {
    for i in positions {
      for j in positions {
        if is_close[i][j] { labels[i] = min(labels[i], labels[j]) }
      }
    }
  }

  firsts = positions.filter(at => labels[at] == at)
  firsts.map(first => positions.filter(at => labels[at] == first))
}

// The longest distance across any one group that the shapes make among themselves.
pub fn traced_run(drawn: [Shape], gap: Int) -> Int {
  traced_groups(drawn, gap).map(run => traced_span(run.map(at => drawn[at]))).max() else 0
}

// The length along the shapes that are lines. Each stroke is rounded up to a hundredth, and then
// the sum to a whole millimeter.
pub fn traced_length(drawn: [Shape]) -> Int {
  strokes = drawn.filter(shape => shape is :line(_)).flat_map(shape => tracing_of(shape).strokes)
  rounded_up(F64(strokes.sum(stroke => rounded_up(100.0 * stroke.step.length()))) / 100.0)
}

fn rounded_up(length: F64) -> Int { (length - tolerance).ceil().to_int_clamped(0, 1_000_000) }

// Any shape on a small grid. Most of the polygons are concave or cross themselves, and corners
// often repeat or line up.
pub data Sketch { form: Form, corners: [(Cell, Cell); 7], count: CornerCount, width: PenWidth }

pub type Form = polygon | line | circle
pub type Cell = Int where 0 <= it <= 4
pub type CornerCount = Int where 3 <= it <= 7
pub type PenWidth = Int where 0 <= it <= 5

// The grid starts at (x, y), and its lines are `step` apart.
pub fn Sketch.drawn(self, x: Int = 0, y: Int = 0, step: Int = 1) -> Shape {
  var cells = copy @corners[..if @form == :line { @count - 1 } else { @count }]

  // A shape has to have some extent.
  if cells.all(cell => cell == cells[0]) { cells[1].0 = (cells[0].0 + 1) % 5 }
  points: List<(Coordinate, Coordinate)> =
    cells.map(((column, row)) => (x + column * step, y + row * step))
  match @form {
    :polygon => polygon(points)
    :line => line(points, width: @width * step)
    :circle => circle(points[0].0, points[0].1, (@width + 1) * step)
  }
}
