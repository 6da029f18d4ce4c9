// Measures damage as calipers would: by the longest straight distance across it. That depends only
// on the metal that's covered, and not on how many marks were drawn to cover it. A tear's line is
// also measured along its path, which does depend on how it was drawn.
import ./geometry { Millimeters, Point, Segment }
import ./proofs/roots { ceiling_root }
import ./shapes { Shape, segments_through }

must only panic explicitly

// This has room for the diagonal of the whole diagram and the widest pen.
pub type Span = Int where 0 <= it <= 4_000_000

// A line can go back and forth, so this has room for as many hundredths as an Int can count.
pub type Length = Int where 0 <= it <= 100_000_000_000_000_000

// The round mark that a shape's pen leaves at one of its points. The two ends of any measurement
// are on dots.
pub data Dot { center: Point, width: Millimeters }

pub fn dots_of(shape: Shape) -> List<Dot> {
  shape.points().map(center => Dot { center, width: shape.pen_width() })
}

// Whether it's at most `span` from the far side of one dot to the far side of the other.
pub spec fn fit_in(span: Int, a: Dot, b: Dot) -> Bool {
  room = 2 * span - a.width - b.width
  (x, y) = (a.center.x - b.center.x, a.center.y - b.center.y)
  room >= 0 and 4 * (x * x + y * y) <= room * room
}

// The longest distance across the dots, rounded up to a whole millimeter, or 0 if there are none.
pub fn span_of(dots: [Dot]) -> Span {
  claim every a in dots {
    every b in dots { fit_in(result, a, b) }
  }

  claim result == 0 or any a in dots {
    any b in dots { not fit_in(result - 1, a, b) }
  }

  var span: Span = 0
  for a in dots {
    for b in dots { span = widened(span, a, b) }
  }

  span
}

// The least span that's no less than this one and holds both dots.
fn widened(span: Span, a: Dot, b: Dot) -> Span {
  claim result >= span and fit_in(result, a, b)
  claim result == span or not fit_in(result - 1, a, b)

  // Distances are in half millimeters here, since a dot's radius needn't be whole.
  squared = 4 * a.center.squared_distance(b.center)
  room = 2 * span - a.width - b.width
  if room >= 0 and squared <= room * room { return span }
  (root_rounded_up(squared) + a.width + b.width).ceil_div(2)
}

// A stretch's length in hundredths of a millimeter, rounded up.
pub spec fn hundredths_of(stretch: Segment) -> Int {
  ceiling_root(100 * 100 * stretch.from.squared_distance(stretch.to))
}

// The sum of a line's stretches, whatever its width. Other shapes have no length along them.
pub spec fn hundredths_along(shape: Shape) -> Int {
  opaque

  claim result >= 0

  :line(line) = shape else return 0
  segments_through(line.points).sum(stretch => hundredths_of(stretch))
}

// The length along all the shapes that are lines, rounded up to a whole millimeter.
pub fn length_along(shapes: [Shape]) -> Length {
  claim result == shapes.sum(shape => hundredths_along(shape)).ceil_div(100)

  var total = 0
  for at, shape in shapes {
    invariant total == shapes[..at].sum(done => hundredths_along(done))

    if shape is not :line(_) { continue }
    spec before = total
    stretches = shape.edges()
    for count, stretch in stretches {
      invariant total == before + stretches[..count].sum(done => hundredths_of(done))

      hundredths = root_rounded_up(100 * 100 * stretch.from.squared_distance(stretch.to))
      total = total.checked_add(hundredths) else panic("a panel has fewer than 30 billion points")
    }
  }

  total.ceil_div(100)
}

fn root_rounded_up(squared: Int) -> Int {
  proved require squared >= 0
  claim result == ceiling_root(squared)

  root = squared.isqrt()
  if root * root == squared { root } else { root + 1 }
}
