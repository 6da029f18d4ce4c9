import ./drawing { circle, crease, dent, ding, line, tear }
import ./money { Money }
import ./shop { PriceRow }

const terms = Paintless {
  size: 60,
  depth: 3,
  prices: [PriceRow { up_to: 2, price: 125 }, PriceRow { up_to: 4, price: 250 }],
  oversize_above: 30,
  oversize_cost: 40,
}

// One dent for each diameter, far apart.
fn hail(diameters: [Int]) -> List<Mark> {
  List.filled_by(diameters.size, at => ding(circle(200 * at, 0, diameters[at])))
}

fn failure_of(marks: [Mark]) -> Failure? { assess(marks, terms).failure }
fn cost_of(marks: [Mark]) -> Price { paintless_cost(assess(marks, terms), terms) }

test "marks that touch, even through a chain, are one dent, and those a millimeter apart aren't" {
  marks = [0, 61, 40, 20].map(x => ding(circle(x, 0, 20)))
  assessment = assess(marks, terms)
  expect assessment.dents.map(found => found.marks) == [[0, 2, 3], [1]]
  expect assessment.dents.map(found => found.size) == [60, 20]
  expect assessment.oversize == 1 and assessment.failure is none
}

test "in a dent, only the creases that touch are a run" {
  (start, length) = each((10, 25), (11, 14))
  marks = [
    ding(circle(0, 0, 60)),
    crease(line([(0, 0), (10, 0)])),
    crease(line([(start, 0), (25, 0)])),
  ]
  expect assess(marks, terms).dents.map(found => Int(found.crease_length)) == [length]
}

test "the price is that of the first row with room, plus each dent that's oversize" {
  expect cost_of(hail([30, 30])) == 125
  expect cost_of(hail([30, 30, 30])) == 250
  expect cost_of(hail([31, 30, 60, 1])) == 250 + 2 * 40
}

test "broken paint, a crease or a tear forbids it, before any limit does" {
  scratch = line([(0, 500), (10, 500)])
  bad = each(
    dent(circle(0, 500, 10)),
    Mark { ..crease(scratch), paint_intact: true },
    Mark { ..tear(scratch), paint_intact: true },
  )

  expect failure_of(hail([61]) + [bad, bad]) == :unsuitable_mark(UnsuitableMark { mark: 1 })
}

test "of the dents over a limit, the one with the lowest mark is named, by size before depth" {
  (deep, both) = (ding(circle(0, 500, 60), depth: 3.1), ding(circle(0, 900, 61), depth: 4))
  expect failure_of([ding(circle(0, 0, 60), depth: 3)]) is none
  expect failure_of([deep, both])
    == :over_limit(Excess { marks: [0], measure: :depth, found: 3.1, limit: 3 })
  expect failure_of(hail([9, 9, 9, 9]) + [both, deep])
    == :over_limit(Excess { marks: [4], measure: :size, found: 61, limit: 60 })
}

test "there may be no more dents than the last row takes" {
  expect failure_of(hail([9, 9, 9, 9]) + hail([9])) is none
  expect failure_of(hail([9, 9, 9, 9, 9])) == :too_many_dents(TooManyDents { found: 5, limit: 4 })
}

test "a price that's too large to hold is refused" {
  costly = Paintless { ..terms, oversize_cost: Money.units(Int.max_value()) }
  expect paintless_cost(assess(hail([9]), costly), costly) == 125
  expect paintless_cost(assess(hail([40, each(9, 40)]), costly), costly) fails TooCostly {}
}
