// Draws the marks on made-up cars again in halves, and compares the whole estimates.
import random { Rng }
import ./damage { Mark, Tenths }
import ./drawing { circle, dent, line, polygon, rectangle, tear }
import ./estimate { estimate }
import ./geometry { Point }
import ./job { Job }
import ./money { Money }
import ./random_cars { hail_car, random_job, random_keep, random_mark, random_shop }
import ./results { Estimate, Reason, Verdict }
import ./sample { job_with, sample_shop }
import ./shapes { Line, Shape }
import ./shop { Shop }
import ./tracing { traced_length, traced_run }

// Two shapes that overlap, and between them cover just what this one does.
fn exact_halves(edit rng: Rng, shape: Shape) -> (Shape, Shape) {
  match shape {
    :circle(drawn) => (shape, circle(drawn.center.x, drawn.center.y, 1 + rng.below(drawn.diameter)))
    :polygon(corners) => (shape, :line(Line { points: corners }))
    :line(drawn) => {
      at = rng.below(drawn.points.size)
      (head, tail) = (drawn.points[..at + 1], drawn.points[at..])
      if Set.of(head).size == 1 or Set.of(tail).size == 1 { return (shape, shape) }
      (:line(Line { ..drawn, points: head }), :line(Line { ..drawn, points: tail }))
    }
  }
}

// The two halves of a box around the shape, as a hurried estimator might draw them.
fn rough_halves(shape: Shape) -> (Shape, Shape) {
  margin = shape.pen_width() / 2 + 1
  (xs, ys) =
    (shape.points().map(point => point.x).sorted(), shape.points().map(point => point.y).sorted())
  (left, right) = (xs[0] - margin, xs[xs.size - 1] + margin)
  (top, bottom) = (ys[0] - margin, ys[ys.size - 1] + margin)
  middle = (left + right) / 2
  (rectangle(left, top, middle + 1, bottom), rectangle(middle, top, right, bottom))
}

// Only one half need be as deep as the whole, and the halves may come anywhere among the marks.
fn add_halves(edit rng: Rng, edit marks: List<Mark>, whole: Mark, halves: (Shape, Shape)) {
  shallower = Tenths.units(rng.below(whole.depth.units + 1))
  depths = if rng.below(2) == 0 { (whole.depth, shallower) } else { (shallower, whole.depth) }
  marks.insert(rng.below(marks.size + 1), Mark { ..whole, depth: depths.0, shape: halves.0 })
  marks.insert(rng.below(marks.size + 1), Mark { ..whole, depth: depths.1, shape: halves.1 })
}

fn redrawn(edit rng: Rng, job: Job, is_exact: Bool) -> Job {
  var result = copy job
  for name, marks in job.marks {
    var drawn = List<Mark>()
    for mark in marks {
      if rng.below(2) == 0 {
        drawn.push(mark)
      } else {
        halves = if is_exact {
          exact_halves(edit rng, mark.shape)
        } else {
          rough_halves(mark.shape)
        }

        add_halves(edit rng, edit drawn, mark, halves)
      }
    }

    result.marks[name] = drawn
  }

  result
}

fn tears_in(group: [Size], marks: [Mark]) -> List<Shape> {
  group.filter(at => marks[at].kind == :tear).map(at => marks[at].shape)
}

// The last of the four is the distance across the longest run of tears. Only the length along the
// tears may add to it.
fn measurements(verdict: Verdict, job: Job, gap: Int) -> List<(Int, Int, Int, Int)> {
  var rows = List<(Int, Int, Int, Int)>()
  for piece in verdict.damage {
    tears = tears_in(piece.marks, job.marks[verdict.panel])
    expect piece.tear_length == max(traced_run(tears, gap), traced_length(tears))
    rows.push((piece.size, piece.depth.units, piece.crease_length, traced_run(tears, gap)))
  }

  rows.sorted()
}

// The length along a tear may have grown past its limit. The redrawn job then has to come out as
// the first would if a zone forbade that panel's repair.
fn expect_alike(shop: Shop, job: Job, redrawn: Job) {
  second = estimate(shop, redrawn)
  var stricter = copy shop
  for verdict in second.verdicts {
    (name, limit) = (verdict.panel, shop.material_of(verdict.panel).limits.tear_length)
    if verdict.damage.any(
      piece => traced_length(tears_in(piece.marks, redrawn.marks[name])) > limit
    ) {
      stricter.panels[name].forbidden_zones["all of it"] = shop.panels[name].outline
    }
  }

  first = estimate(stricter, job)
  expect second.bill == first.bill and second.is_total_loss == first.is_total_loss
  expect second.verdicts.map(
    verdict => (verdict.task(), measurements(verdict, redrawn, shop.merge_within))
  )
    == first.verdicts.map(
      verdict => (verdict.task(), measurements(verdict, job, shop.merge_within))
    )
}

test "halves that cover just what the marks did change nothing but the length along a tear" (
  seed: u64,
) {
  var rng = random.new(seed)
  (shop, job) = (random_shop(edit rng), random_job(edit rng))
  expect_alike(shop, job, redrawn(edit rng, job, is_exact: true))
}

test "cutting a triangle in two, among other marks, changes no measurement or bill" (seed: u64) {
  var rng = random.new(seed)
  (shop, job) = (random_shop(edit rng), random_job(edit rng))
  (x, y, dx, dy) = (rng.below(40), rng.below(40), 1 + rng.below(6), rng.below(6))
  tip = (rng.below(60), rng.below(60))
  wedge = [(0, 3), (0, 2), (1, 3)].map(((from, to)) => polygon([
    tip,
    (x + from * dx, y + from * dy),
    (x + to * dx, y + to * dy),
  ]))
  whole = Mark { ..random_mark(edit rng), shape: wedge[0] }

  var before = copy job, after = copy job
  before.marks["door"].push(whole)
  add_halves(edit rng, edit after.marks["door"], whole, (wedge[1], wedge[2]))
  expect_alike(shop, before, after)
}

// For each panel: its count of dents, how many are oversize, and the bill with paintless repair.
fn paintless_outcomes(result: Estimate) -> List<(Int?, Int?, Money?)> {
  result.verdicts.map(
    verdict => (
      verdict.paintless.map(assessment => Int(assessment.dents.size)),
      verdict.paintless.map(assessment => Int(assessment.oversize)),
      if verdict.reasons is [:cost(comparison)] { comparison.bill_if_paintless } else { none },
    )
  )
}

test "exact halves of dents change neither the count of dents nor the paintless price" (seed: u64) {
  var rng = random.new(seed)
  var (shop, job) = hail_car(edit rng)
  for name in job.marks.keys() {
    for edit mark in job.marks[name] { mark.kind = :dent }
  }

  if each(false, true) { job.keep = random_keep(edit rng, shop) }
  (first, second) = (estimate(shop, job), estimate(shop, redrawn(edit rng, job, is_exact: true)))
  expect paintless_outcomes(second) == paintless_outcomes(first) and second.bill == first.bill
}

// Whether the reason forbids a repair, and would if runs of tears were only measured straight
// across.
fn forbids_straight_across(reason: Reason, marks: [Mark], gap: Int) -> Bool {
  match reason {
    :over_limit(excess) if excess.measure == :tear_length =>
      Tenths(traced_run(tears_in(excess.marks, marks), gap)) > excess.limit
    :over_limit(_) | :forbidden_zone(_) => true
    :cost(_) => false
  }
}

test "halves that are drawn too large shrink nothing across, and allow no repair that it forbade" (
  seed: u64,
) {
  var rng = random.new(seed)
  (shop, job) = (random_shop(edit rng), random_job(edit rng))
  after = estimate(shop, redrawn(edit rng, job, is_exact: false)).verdicts
  for at, verdict in estimate(shop, job).verdicts {
    marks = job.marks[verdict.panel]
    if verdict.reasons.any(reason => forbids_straight_across(reason, marks, shop.merge_within)) {
      expect after[at].action == :replace and after[at].reasons is not [:cost(_)]
    }

    for was in verdict.damage {
      expect after[at].damage.any(
        piece => piece.size >= was.size
          and piece.depth >= was.depth
          and piece.crease_length >= was.crease_length
          and piece.tear_length >= traced_run(tears_in(was.marks, marks), shop.merge_within)
      )
    }
  }
}

// Each point of the grid on the line's path, in order, with the stretch that it's on.
fn stops_along(points: [Point]) -> List<(Int, Point)> {
  var stops = List<(Int, Point)>()
  for at in 0..points.size - 1 {
    (from, to) = (points[at], points[at + 1])
    steps = max((to.x - from.x).gcd(to.y - from.y), 1)
    (dx, dy) = ((to.x - from.x) / steps, (to.y - from.y) / steps)
    for step in 0..=steps {
      stops.push((at, Point { x: from.x + step * dx, y: from.y + step * dy }))
    }
  }

  stops
}

// The halves meet or overlap anywhere on the path, and each may be drawn from either end.
fn cut_in_two(edit rng: Rng, drawn: Line) -> (Shape, Shape)? {
  stops = stops_along(drawn.points)
  end = rng.below(stops.size)
  start = if rng.below(2) == 0 { end } else { rng.below(end + 1) }
  var head = drawn.points[..stops[end].0 + 1] + [stops[end].1]
  var tail = [stops[start].1] + drawn.points[stops[start].0 + 1..]
  if Set.of(head).size == 1 or Set.of(tail).size == 1 { return none }
  if rng.below(2) == 0 { head.reverse() }
  if rng.below(2) == 0 { tail.reverse() }
  (:line(Line { ..drawn, points: head }), :line(Line { ..drawn, points: tail }))
}

test "cutting lines in two shortens no tear, and allows no repair that was forbidden" (seed: u64) {
  var rng = random.new(seed)
  (shop, job) = (random_shop(edit rng), random_job(edit rng))
  var cut = copy job
  for name, marks in job.marks {
    cut.marks[name].clear()
    for mark in marks {
      if mark.shape is :line(drawn) and cut_in_two(edit rng, drawn) is some(halves) {
        add_halves(edit rng, edit cut.marks[name], mark, halves)
      } else {
        cut.marks[name].push(mark)
      }
    }
  }

  expect_alike(shop, job, cut)
  after = estimate(shop, cut).verdicts
  for at, verdict in estimate(shop, job).verdicts {
    if verdict.reasons is not [:cost(_)] { expect after[at].reasons is not [:cost(_)] }
    (was, now) = (sorted_tear_lengths(verdict), sorted_tear_lengths(after[at]))
    for rank, length in was { expect now[rank] >= length }
  }
}

fn sorted_tear_lengths(verdict: Verdict) -> List<Int> {
  verdict.damage.map(piece => Int(piece.tear_length)).sorted()
}

// NOTES.md allows this.
test "halves that are drawn too large can join a neighbor, and save a base price" {
  (whole, neighbor) = (circle(100, 100, 20), dent(circle(146, 100, 20)))
  apart = estimate(sample_shop(), job_with([("left door", [dent(whole), neighbor])]))
  expect apart.verdicts[0].damage.map(piece => piece.size) == [20, 20]
  expect apart.bill.total == 2 * (60 + 30) + 75

  (left, right) = rough_halves(whole)
  joined = estimate(sample_shop(), job_with([("left door", [dent(left), dent(right), neighbor])]))
  expect joined.verdicts[0].damage.map(piece => piece.size) == [69]
  expect joined.bill.total == 238.50  // That is 60 + 103.50 + 75.
}

// README.md gives this limit.
test "a torn line that's drawn again as polygons has no length along it" {
  whole = line([(100, 100), (114, 100), (114, 114)])
  halves = [rectangle(100, 100, 114, 101), rectangle(113, 100, 114, 114)]
  as_line = estimate(sample_shop(), job_with([("left door", [tear(whole)])]))
  as_polygons = estimate(sample_shop(), job_with([("left door", halves.map(half => tear(half)))]))
  expect sorted_tear_lengths(as_line.verdicts[0]) == [28]
  expect sorted_tear_lengths(as_polygons.verdicts[0]) == [20]
}
