import random
import ./drawing { circle, crease, dent, line, rectangle, tear }
import ./random_cars { random_mark }
import ./whole_model { model_damage }

fn groups(marks: [Mark], gap: Millimeters) -> List<List<Size>> {
  merge(marks, gap).map(damage => damage.marks)
}

test "marks merge when the gap between their edges is no more than the shop's" {
  marks = [dent(circle(0, 0, 20)), dent(circle(45, 0, 20))]
  expect groups(marks, 25) == [[0, 1]]
  expect groups(marks, 24) == [[0], [1]]
  expect groups([], 25) == []
}

test "a later mark links two earlier ones" {
  marks = [0, 500, 40, 20].map(x => dent(circle(x, 0, 20)))
  expect groups(marks, 0) == [[0, 2, 3], [1]]
}

test "merged damage has the size of the whole, and the depth of its deepest mark" {
  marks = [dent(circle(0, 0, 20), depth: 1.5), dent(circle(30, 0, 20), depth: 4.2)]
  expect merge(marks, 10)
    == [Damage { marks: [0, 1], size: 50, depth: 4.2, crease_length: 0, tear_length: 0 }]
}

test "creases and tears in a dent keep lengths of their own" {
  marks = [
    dent(circle(0, 0, 100)),
    crease(line([(-30, 0), (30, 0)])),
    tear(line([(0, 10), (5, 10)])),
    tear(line([(15, 10), (20, 10)])),
  ]
  (gap, tear_length) = each((10, 20), (9, 10))
  expect merge(marks, gap)
    == [Damage { marks: [0, 1, 2, 3], size: 100, depth: 1, crease_length: 60, tear_length }]
}

test "only a mark of their own kind links two others into a run" {
  (kind, between) = (each(Kind.crease, Kind.tear), each(Kind.all))
  marks = [(kind, 0), (kind, 60), (between, 30)].map(((drawn, x)) => Mark {
    kind: drawn,
    depth: 1,
    shape: circle(x, 0, 20),
  })

  [piece] = merge(marks, 10) else panic("the marks make one piece")
  length: Int = if kind == :crease { piece.crease_length } else { piece.tear_length }
  expect piece.size == 80 and length == if between == kind { 80 } else { 20 }
}

type Small = Int where 0 <= it <= 40
type Gap = Int where 0 <= it <= 5
data Spot { x: Small, y: Small, diameter: Int } where 1 <= diameter <= 12

fn Spot.distance(self, other: Spot) -> F64 {
  F64((@x - other.x).pow(2) + (@y - other.y).pow(2)).sqrt()
}

// Grows a group from one spot until nothing more is in reach.
fn flood(spots: [Spot], start: Size, gap: Gap) -> List<Size> {
  var group: List<Size> = [start]
  for _ in spots {
    for at, spot in spots {
      if group.any(
        i => spot.distance(spots[i]) - F64(spot.diameter + spots[i].diameter) / 2.0 <= F64(gap)
      ) {
        group.push_unique(at)
      }
    }
  }

  group.sorted()
}

test "round dents are grouped and measured as a simple model does it" (
  spots: List<Spot>,
  gap: Gap,
) {
  var expected = List<(List<Size>, F64)>()
  for start in 0..spots.size {
    if expected.any(((group, _)) => group.has(start)) { continue }
    group = flood(spots, start, gap)
    var widest = 0.0
    for i in group {
      for j in group {
        widest = max(
          widest,
          spots[i].distance(spots[j]) + F64(spots[i].diameter + spots[j].diameter) / 2.0,
        )
      }
    }

    expected.push((group, widest.ceil()))
  }

  marks = spots.map(spot => dent(circle(spot.x, spot.y, spot.diameter)))
  expect merge(marks, gap).map(damage => (damage.marks, F64(damage.size))) == expected
}

test "a round dent that's drawn as two overlapping halves is no smaller" {
  left = dent(rectangle(-25, -25, 2, 25))
  right = dent(rectangle(-2, -25, 25, 25))
  expect merge([dent(circle(0, 0, 50))], 0).map(damage => damage.size) == [50]
  expect merge([left, right], 0).map(damage => damage.size) == [71]
}

test "cutting a mark into two that overlap changes no measurement" (
  kind: Kind,
  depth: Depth,
  cut: Small,
  overlap: Gap,
  height: Small,
) {
  whole = Mark { kind, depth, shape: rectangle(-1, -1, 50, height) }
  left = Mark { kind, depth, shape: rectangle(-1, -1, cut + overlap, height) }
  right = Mark { kind, depth: 0, shape: rectangle(cut, -1, 50, height) }
  expect merge([left, right], 0) == [Damage { ..merge([whole], 0)[0], marks: [0, 1] }]
}

// One large dent makes them a single piece, which seldom happens on the made-up cars.
test "the tears and creases in a dent are measured by their runs, as the whole model does it" (
  seed: u64,
) {
  var rng = random.new(seed)
  var marks = List.filled_by(rng.below(12), _ => random_mark(edit rng))
  marks.insert(rng.below(marks.size + 1), dent(rectangle(0, 0, 60, 60)))
  gap = each(0, 1 + rng.below(20))
  expect merge(marks, gap) == model_damage(marks, gap)
}
