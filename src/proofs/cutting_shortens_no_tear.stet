// Proves that cutting any of a panel's lines in two makes no tear or crease count as shorter,
// whatever it had merged with.
import ../damage { Damage, Mark }
import ../estimate { estimate }
import ../geometry { Millimeters }
import ../job { Job }
import ../plane { Place }
import ../results { Verdict }
import ../shapes { overlaps_itself, touching_is_within }
import ../shop { Shop }
import ../specs/halves { is_no_smaller, is_redrawn, is_split }
import ../specs/measuring { is_measured, torn_hundredths, torn_length, wider_span_holds_all }
import ../specs/merging { is_merged }
import ../specs/verdicts { may_repair }
import ./close_marks_are_measured_as_one { close_marks_are_together }
import ./cut_line_loses_nothing { cut_line_loses_nothing, is_cut }
import ./halves_shrink_no_piece {
  halves_shrink_no_piece, holds, kept_mark_is_split, near_places_are_together, takes_over,
}
import ./halves_soften_no_verdict { is_judged, zones_stay_touched }

pub spec data Cut { whole: Mark, first: Mark, second: Mark }

// Whether some of the marks were cut, and the others kept. The order may change.
pub spec fn are_cut(before: [Mark], after: [Mark], kept: [Mark], cuts: [Cut]) -> Bool {
  opaque
  is_permutation(before, kept + cuts.map(cut => cut.whole))
    and is_permutation(after, kept + cuts.map(cut => cut.first) + cuts.map(cut => cut.second))
    and every cut in cuts { is_cut(cut.whole, cut.first, cut.second) }
}

pub spec fn is_no_less_torn(verdict: Verdict, than: Verdict, shop: Shop, job: Job) -> Bool {
  opaque
  (every was in than.damage {
    any piece in verdict.damage {
      is_no_smaller(piece, was, job.marks_on(than.panel), shop.merge_within)
        and piece.tear_length >= was.tear_length
    }
  }) and (may_repair(shop, job, than.panel, than.damage) or verdict.action == :replace)
}

pub proof fn cutting_shortens_no_tear(
  shop: Shop,
  job: Job,
  redrawn: Job,
  name: Text,
  kept: [Mark],
  cuts: [Cut],
) {
  require are_cut(job.marks_on(name), redrawn.marks_on(name), kept, cuts)
  claim if estimate(shop, job) returns first and estimate(shop, redrawn) returns second {
    every was in first.verdicts {
      if was.panel == name {
        any verdict in second.verdicts {
          verdict.panel == name and is_no_less_torn(verdict, was, shop, job)
        }
      }
    }
  }

  cut_marks_are_redrawn(job.marks_on(name), redrawn.marks_on(name), kept, cuts)

  prove if estimate(shop, redrawn) returns second and redrawn.marks_on(name).size > 0 {
    any verdict in second.verdicts { is_judged(verdict, name, shop, redrawn) }
  }

  prove every was: Verdict, verdict: Verdict {
    if is_judged(was, name, shop, job) and is_judged(verdict, name, shop, redrawn) {
      is_no_less_torn(verdict, was, shop, job)
    }
  } by {
    (before, after) = (job.marks_on(name), redrawn.marks_on(name))
    no_piece_is_less_torn(before, was.damage, after, verdict.damage, shop.merge_within, kept, cuts)
    if shop.panels.get(name) is some(panel) {
      zones_stay_touched(before, after, panel.forbidden_zones)
    }
  }
}

proof fn cut_marks_are_redrawn(before: [Mark], after: [Mark], kept: [Mark], cuts: [Cut]) {
  require are_cut(before, after, kept, cuts)
  claim every cut in cuts {
    after.has(cut.first) and after.has(cut.second) and is_split(cut.whole, cut.first, cut.second)
  } by {
    cut_line_loses_nothing(cut.whole, cut.first, cut.second)
  }

  claim is_redrawn(before, after)
}

proof fn no_piece_is_less_torn(
  before: [Mark],
  earlier: [Damage],
  after: [Mark],
  later: [Damage],
  gap: Millimeters,
  kept: [Mark],
  cuts: [Cut],
) {
  require are_cut(before, after, kept, cuts),
    is_merged(earlier, before, gap),
    is_merged(later, after, gap)
  claim every was in earlier {
    any piece in later {
      is_no_smaller(piece, was, before, gap) and piece.tear_length >= was.tear_length
    }
  } by {
    if later.first_where(
      piece => takes_over(piece, after, was, before) and is_no_smaller(piece, was, before, gap)
    ) is some(piece) {
      earlier_length_is_held(was, before, earlier, gap, piece, after)
      cuts_add_to_what_is_held(before, after, later, gap, piece, kept, cuts)
      held_length_is_the_pieces(after, later, gap, piece)
      prove torn_length(was.marks, before) <= torn_length(piece.marks, after)
      longer_along_is_no_less_torn(was, before, piece, after, gap)
    }
  }

  cut_marks_are_redrawn(before, after, kept, cuts)
  halves_shrink_no_piece(before, earlier, after, later, gap)
}

proof fn longer_along_is_no_less_torn(
  was: Damage,
  before: [Mark],
  piece: Damage,
  after: [Mark],
  gap: Millimeters,
) {
  require is_measured(was, before, gap),
    is_measured(piece, after, gap),
    is_no_smaller(piece, was, before, gap)
  require torn_length(was.marks, before) <= torn_length(piece.marks, after)
  claim piece.tear_length >= was.tear_length

  if piece.tear_length < was.tear_length {
    wider_span_holds_all(piece.tear_length, was.tear_length - 1, :tear, was.marks, before, gap)
  }
}

// Marks have no positions in common before and after, so the sums are compared by way of this. It's
// the mark's length along if the piece shows all of it, and else 0.
spec fn held_length(piece: Damage, marks: [Mark], mark: Mark) -> Int {
  if holds(piece, marks, mark) { torn_hundredths(mark) } else { 0 }
}

spec fn torn_at(marks: [Mark], at: Size) -> Int {
  if at < marks.size { torn_hundredths(marks[at]) } else { 0 }
}

proof fn earlier_length_is_held(
  was: Damage,
  before: [Mark],
  earlier: [Damage],
  gap: Millimeters,
  piece: Damage,
  after: [Mark],
) {
  require is_merged(earlier, before, gap), earlier.has(was), takes_over(piece, after, was, before)
  claim was.marks.sum(at => torn_at(before, at))
    <= before.sum(mark => held_length(piece, after, mark))

  group_adds_up(was.marks, before)
}

proof fn held_length_is_the_pieces(
  after: [Mark],
  later: [Damage],
  gap: Millimeters,
  piece: Damage,
) {
  require is_merged(later, after, gap), later.has(piece)
  claim after.sum(mark => held_length(piece, after, mark))
    <= piece.marks.sum(at => torn_at(after, at))

  group_adds_up(piece.marks, after)
  prove every at, mark in after {
    if holds(piece, after, mark) { piece.marks.has(at) }
  } by {
    halves_are_in_the_piece(mark, at, at, after, later, gap, piece)
  }

  sum_le(
    range_list(0, after.size),
    at => held_length(piece, after, after[at]),
    at => member_length(piece.marks, after, at),
  )
}

spec fn member_length(group: [Size], marks: [Mark], at: Int) -> Int {
  if 0 <= at < marks.size and group.any(member => member == at) {
    torn_hundredths(marks[at])
  } else {
    0
  }
}

proof fn group_adds_up(group: [Size], marks: [Mark]) {
  require group.all_distinct(at => at), every at in group { at < marks.size }
  claim group.sum(at => torn_at(marks, at))
    == range_list(0, marks.size).sum(at => member_length(group, marks, at))

  if group.last() is some(last) {
    rest = group[..group.size - 1]
    group_adds_up(rest, marks)
    sum_differs_at(
      range_list(0, marks.size),
      last,
      at => member_length(group, marks, at),
      at => member_length(rest, marks, at),
    )
  }
}

proof fn cuts_add_to_what_is_held(
  before: [Mark],
  after: [Mark],
  later: [Damage],
  gap: Millimeters,
  piece: Damage,
  kept: [Mark],
  cuts: [Cut],
) {
  require are_cut(before, after, kept, cuts), is_merged(later, after, gap), later.has(piece)
  claim before.sum(mark => held_length(piece, after, mark))
    <= after.sum(mark => held_length(piece, after, mark))

  cut_marks_are_redrawn(before, after, kept, cuts)
  prove every cut in cuts {
    held_length(piece, after, cut.whole)
      <= held_length(piece, after, cut.first) + held_length(piece, after, cut.second)
  } by {
    cut_line_loses_nothing(cut.whole, cut.first, cut.second)
    kept_mark_is_split(cut.first)
    kept_mark_is_split(cut.second)
    if holds(piece, after, cut.whole)
        and after.find(cut.first) is some(i)
        and after.find(cut.second) is some(j) {
      halves_are_in_the_piece(cut.whole, i, j, after, later, gap, piece)
    }
  }

  permutation_sum(
    before,
    kept + cuts.map(cut => cut.whole),
    mark => held_length(piece, after, mark),
  )
  permutation_sum(
    after,
    kept + cuts.map(cut => cut.first) + cuts.map(cut => cut.second),
    mark => held_length(piece, after, mark),
  )
}

// Just one piece can show a mark, so it has any two halves of it.
proof fn halves_are_in_the_piece(
  whole: Mark,
  i: Size,
  j: Size,
  after: [Mark],
  later: [Damage],
  gap: Millimeters,
  piece: Damage,
) {
  require is_merged(later, after, gap), later.has(piece), holds(piece, after, whole)
  require i < after.size, j < after.size, is_split(whole, after[i], after[j])
  claim piece.marks.has(i) and piece.marks.has(j)

  touching_is_within(after[i].shape, after[j].shape, gap)
  close_marks_are_together(after, later, gap, i, j)
  overlaps_itself(whole.shape)
  if later.first_where(other => other.marks.has(i)) is some(other) {
    prove every place: Place {
      if whole.shape.covers(place) { other == piece }
    } by {
      near_places_are_together(after, later, gap, other, place, piece, place)
    }
  }
}
