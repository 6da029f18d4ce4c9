// Proves that no tear is repaired if its line is longer than the limit.
import ../damage { Damage, Mark }
import ../estimate { estimate }
import ../geometry { Millimeters, Segment }
import ../job { Job }
import ../measure { hundredths_along, hundredths_of }
import ../shapes { Line, segments_through }
import ../shop { Shop }
import ../specs/measuring { torn_hundredths, torn_length }
import ../specs/merging { is_merged }
import ../specs/verdicts { may_repair }
import ./roots { floor_root, products_grow, squares_grow }

// How many whole steps of 1 / `per` millimeters fit along the segment.
spec fn steps_along(segment: Segment, per: Int) -> Int {
  (x, y) = (per * (segment.to.x - segment.from.x), per * (segment.to.y - segment.from.y))
  floor_root(x * x + y * y)
}

// Whether the line's true length is within the limit. That needn't be a fraction, so this says that
// no ruler finds it longer, however fine its steps are.
pub spec fn is_no_longer(line: Line, limit: Int) -> Bool {
  opaque
  every per: Int {
    per <= 0
      or segments_through(line.points).sum(segment => steps_along(segment, per)) <= per * limit
  }
}

pub spec fn has_no_long_tear(shop: Shop, job: Job, name: Text) -> Bool {
  shop.panels.get(name) is some(panel)
    and shop.materials.get(panel.material) is some(material)
    and every mark in job.marks_on(name) {
      if mark.kind == :tear and mark.shape is :line(line) {
        is_no_longer(line, material.limits.tear_length)
      }
    }
}

pub proof fn long_tear_is_never_repaired(shop: Shop, job: Job) {
  claim if estimate(shop, job) returns result {
    every verdict in result.verdicts {
      verdict.action == :replace or has_no_long_tear(shop, job, verdict.panel)
    }
  }

  prove every name: Text, damage: [Damage] {
    if is_merged(damage, job.marks_on(name), shop.merge_within)
        and may_repair(shop, job, name, damage) {
      has_no_long_tear(shop, job, name)
    }
  } by {
    if shop.panels.get(name) is some(panel)
        and shop.materials.get(panel.material) is some(material) {
      tears_are_no_longer(
        job.marks_on(name),
        damage,
        shop.merge_within,
        material.limits.tear_length,
      )
    }
  }
}

proof fn tears_are_no_longer(marks: [Mark], damage: [Damage], gap: Millimeters, limit: Int) {
  require is_merged(damage, marks, gap), every piece in damage { piece.tear_length <= limit }
  claim every at, mark in marks {
    if mark.kind == :tear and mark.shape is :line(line) { is_no_longer(line, limit) }
  } by {
    if damage.first_where(piece => piece.marks.has(at)) is some(piece) {
      prove torn_length(piece.marks, marks) <= limit
      each_tear_is_within_the_sum(piece.marks, marks, at, limit)
      if mark.shape is :line(line) { rounding_shortens_no_line(line, limit) }
    }
  }
}

proof fn each_tear_is_within_the_sum(group: [Size], marks: [Mark], at: Size, limit: Int) {
  require group.has(at), at < marks.size, torn_length(group, marks) <= limit
  claim torn_hundredths(marks[at]) <= 100 * limit
}

proof fn rounding_shortens_no_line(line: Line, limit: Int) {
  require hundredths_along(:line(line)) <= 100 * limit
  claim is_no_longer(line, limit)

  stretches = segments_through(line.points)
  prove every per: Int {
    if per > 0 {
      stretches.sum(segment => steps_along(segment, per)) <= per * limit
    }
  } by {
    rounding_shortens_no_stretch(stretches, per)
  }
}

proof fn rounding_shortens_no_stretch(stretches: [Segment], per: Int) {
  require per > 0
  claim 100 * stretches.sum(segment => steps_along(segment, per))
    <= per * stretches.sum(stretch => hundredths_of(stretch))

  if stretches.last() is some(last) {
    rounding_shortens_no_stretch(stretches[..stretches.size - 1], per)
    (steps, hundredths) = (steps_along(last, per), hundredths_of(last))
    products_grow(
      per * per,
      per * per,
      100 * 100 * last.from.squared_distance(last.to),
      hundredths * hundredths,
    )
    if 100 * steps > per * hundredths { squares_grow(per * hundredths, 100 * steps) }
  }
}
