// Proves that drawing any of a panel's marks as two that overlap makes no piece of damage measure
// less, whatever it had merged with. The length along a tear is left out, since any shapes may be
// drawn over a line.
import ../damage { Damage, Kind, Mark }
import ../geometry { Millimeters }
import ../plane { Place, is_near }
import ../shapes { overlaps_itself, touching_is_within }
import ../specs/halves { is_no_smaller, is_redrawn, is_split }
import ../specs/measuring { count_together, is_measured, is_needed, spans, spans_all }
import ../specs/merging { are_close, is_chained, is_merged, share_a_run, stands_apart }
import ./calipers { spans_all_that_is_covered }
import ./close_marks_are_measured_as_one { close_marks_are_together, close_marks_share_a_run }
import ./distances { near_itself, near_with_more_room }

// Whether the piece has two marks that show all of `whole`.
pub spec fn holds(piece: Damage, marks: [Mark], whole: Mark) -> Bool {
  opaque
  any i in piece.marks {
    any j in piece.marks {
      i < marks.size and j < marks.size and is_split(whole, marks[i], marks[j])
    }
  }
}

// Whether the piece shows all of the earlier one's marks, and is no smaller across.
pub spec fn takes_over(piece: Damage, marks: [Mark], earlier: Damage, before: [Mark]) -> Bool {
  piece.size >= earlier.size
    and every at in earlier.marks { at < before.size and holds(piece, marks, before[at]) }
}

// Every verdict's damage is proved to meet `is_merged`.
pub proof fn halves_shrink_no_piece(
  before: [Mark],
  earlier: [Damage],
  after: [Mark],
  later: [Damage],
  gap: Millimeters,
) {
  require is_redrawn(before, after), is_merged(earlier, before, gap), is_merged(later, after, gap)
  claim every was in earlier {
    any piece in later {
      takes_over(piece, after, was, before) and is_no_smaller(piece, was, before, gap)
    }
  } by {
    first = before[was.marks[0]]
    some_piece_holds(first, before, after, later, gap)
    if later.first_where(piece => holds(piece, after, first)) is some(piece) {
      chain_is_held(was, before, piece, after, later, gap)
      held_piece_is_no_larger(was, before, piece, after, gap)
    }
  }
}

pub proof fn kept_mark_is_split(mark: Mark) {
  claim is_split(mark, mark, mark)

  overlaps_itself(mark.shape)
}

proof fn some_piece_holds(
  whole: Mark,
  before: [Mark],
  after: [Mark],
  later: [Damage],
  gap: Millimeters,
) {
  require is_redrawn(before, after), before.has(whole), is_merged(later, after, gap)
  claim any piece in later { holds(piece, after, whole) }

  kept_mark_is_split(whole)
  prove every i, a in after {
    every j, b in after {
      if is_split(whole, a, b) {
        any piece in later { holds(piece, after, whole) }
      }
    }
  } by {
    touching_is_within(a.shape, b.shape, gap)
    close_marks_are_together(after, later, gap, i, j)
  }
}

// Whether the piece has a mark that covers the place.
pub spec fn has_place(piece: Damage, marks: [Mark], place: Place) -> Bool {
  any at in piece.marks { at < marks.size and marks[at].shape.covers(place) }
}

pub proof fn near_places_are_together(
  marks: [Mark],
  pieces: [Damage],
  gap: Millimeters,
  one: Damage,
  p: Place,
  other: Damage,
  q: Place,
) {
  require is_merged(pieces, marks, gap), pieces.has(one), pieces.has(other)
  require has_place(one, marks, p), has_place(other, marks, q), is_near(p, q, 2 * gap)
  claim one == other

  if one.marks.first_where(at => at < marks.size and marks[at].shape.covers(p)) is some(i) {
    if other.marks.first_where(at => at < marks.size and marks[at].shape.covers(q)) is some(j) {
      close_marks_are_together(marks, pieces, gap, i, j)
    }
  }
}

// What was close to a mark is close to one of its halves.
proof fn neighbor_is_held(
  a: Mark,
  b: Mark,
  before: [Mark],
  after: [Mark],
  later: [Damage],
  gap: Millimeters,
  piece: Damage,
) {
  require is_redrawn(before, after), is_merged(later, after, gap), later.has(piece)
  require before.has(a), before.has(b), a.shape.comes_within(gap, b.shape)
  claim holds(piece, after, a) == holds(piece, after, b)

  some_piece_holds(a, before, after, later, gap)
  some_piece_holds(b, before, after, later, gap)
  prove every one in later {
    every other in later {
      every p: Place, q: Place {
        if holds(one, after, a)
            and holds(other, after, b)
            and a.shape.covers(p)
            and b.shape.covers(q)
            and is_near(p, q, 2 * gap) {
          one == other
        }
      }
    }
  } by {
    near_places_are_together(after, later, gap, one, p, other, q)
  }
}

proof fn chain_is_held(
  was: Damage,
  before: [Mark],
  piece: Damage,
  after: [Mark],
  later: [Damage],
  gap: Millimeters,
) {
  require is_redrawn(before, after), is_merged(later, after, gap), later.has(piece)
  require is_chained(was.marks, before, gap),
    was.marks.size > 0,
    every at in was.marks { at < before.size }
  require holds(piece, after, before[was.marks[0]])
  claim every at in was.marks { holds(piece, after, before[at]) }

  held = SpecSet.of(range_list(0, before.size).filter(at => holds(piece, after, before[at])))
  prove every at in 0..before.size { held.has(at) == holds(piece, after, before[at]) }
  prove every j in 0..before.size {
    every i in 0..j {
      if before[i].shape.comes_within(gap, before[j].shape) { held.has(i) == held.has(j) }
    }
  } by {
    neighbor_is_held(before[i], before[j], before, after, later, gap, piece)
  }

  prove stands_apart(held, before, gap, :pieces)
}

proof fn held_piece_is_no_larger(
  was: Damage,
  before: [Mark],
  piece: Damage,
  after: [Mark],
  gap: Millimeters,
) {
  require is_redrawn(before, after), is_measured(was, before, gap), is_measured(piece, after, gap)
  require every at in was.marks { at < before.size and holds(piece, after, before[at]) }
  claim is_no_smaller(piece, was, before, gap)

  held_span_is_no_larger(was.size, piece.size, none, was.marks, before, piece, after, gap)
  held_span_is_no_larger(
    was.crease_length, piece.crease_length, :crease, was.marks, before, piece, after, gap,
  )
  held_group_is_spanned(
    piece.tear_length, piece.tear_length, :tear, was.marks, before, piece, after, gap,
  )
}

proof fn held_span_is_no_larger(
  was: Int,
  span: Int,
  kind: Kind?,
  group: [Size],
  before: [Mark],
  piece: Damage,
  after: [Mark],
  gap: Millimeters,
) {
  require is_redrawn(before, after), is_needed(was, kind, group, before, gap)
  require span >= 0, spans_all(span, kind, piece.marks, after, gap)
  require every at in group { 0 <= at < before.size and holds(piece, after, before[at]) }
  claim was <= span

  if was > span {
    held_group_is_spanned(span, was - 1, kind, group, before, piece, after, gap)
  }
}

proof fn held_group_is_spanned(
  span: Int,
  wider: Int,
  kind: Kind?,
  group: [Size],
  before: [Mark],
  piece: Damage,
  after: [Mark],
  gap: Millimeters,
) {
  require is_redrawn(before, after), spans_all(span, kind, piece.marks, after, gap), span <= wider
  require every at in group { 0 <= at < before.size and holds(piece, after, before[at]) }
  claim every i in group {
    every j in group {
      if count_together(kind, i, j, before, gap) { spans(wider, before[i].shape, before[j].shape) }
    }
  } by {
    held_marks_are_spanned(span, wider, kind, i, j, before, piece, after, gap)
  }
}

proof fn held_marks_are_spanned(
  span: Int,
  wider: Int,
  kind: Kind?,
  i: Size,
  j: Size,
  before: [Mark],
  piece: Damage,
  after: [Mark],
  gap: Millimeters,
) {
  require is_redrawn(before, after), spans_all(span, kind, piece.marks, after, gap), span <= wider
  require count_together(kind, i, j, before, gap)
  require holds(piece, after, before[i]), holds(piece, after, before[j])
  claim spans(wider, before[i].shape, before[j].shape)

  (a, b) = (before[i], before[j])
  prove every p: Place, q: Place {
    if a.shape.covers(p) and b.shape.covers(q) { is_near(p, q, 2 * wider) }
  } by {
    if piece.marks.first_where(at => shows(after, at, a.kind, p)) is some(x) {
      if piece.marks.first_where(at => shows(after, at, b.kind, q)) is some(y) {
        // Each of these shares a place with its earlier mark, and so is close to it.
        near_itself(p, 2 * gap)
        near_itself(q, 2 * gap)
        if kind is not none { run_stays_whole(i, j, before, x, y, after, gap) }
        spans_all_that_is_covered(span, after[x].shape, after[y].shape)
        near_with_more_room(p, q, 2 * span, 2 * wider)
      }
    }
  }

  // What holds every place of the two marks holds their dots too.
  spans_all_that_is_covered(wider, a.shape, b.shape)
}

spec fn shows(marks: [Mark], at: Int, kind: Kind, place: Place) -> Bool {
  0 <= at < marks.size and marks[at].kind == kind and marks[at].shape.covers(place)
}

// Whether one of the later marks in this part is close to `whole`, and of its kind.
spec fn reaches(part: SpecSet<Int>, after: [Mark], whole: Mark, gap: Millimeters) -> Bool {
  opaque
  any at in 0..after.size { part.has(at) and are_close(after[at], whole, gap, :runs) }
}

// Later marks that are close to two marks of an earlier run are in one run too. A part that stood
// apart with just one of them would reach just some of the earlier run.
proof fn run_stays_whole(
  i: Size,
  j: Size,
  before: [Mark],
  x: Size,
  y: Size,
  after: [Mark],
  gap: Millimeters,
) {
  require is_redrawn(before, after),
    i < before.size,
    j < before.size,
    share_a_run(i, j, before, gap)
  require x < after.size, are_close(after[x], before[i], gap, :runs)
  require y < after.size, are_close(after[y], before[j], gap, :runs)
  claim share_a_run(x, y, after, gap)

  prove every part: SpecSet<Int> {
    if stands_apart(part, after, gap, :runs) { part.has(x) == part.has(y) }
  } by {
    reached =
      SpecSet.of(range_list(0, before.size).filter(at => reaches(part, after, before[at], gap)))
    prove every at in 0..before.size { reached.has(at) == reaches(part, after, before[at], gap) }
    prove every b in 0..before.size {
      every a in 0..b {
        if are_close(before[a], before[b], gap, :runs) { reached.has(a) == reached.has(b) }
      }
    } by {
      neighbor_is_reached(part, before[a], before[b], before, after, gap)
    }

    prove stands_apart(reached, before, gap, :runs)
    any_close_mark_tells(part, x, before[i], before, after, gap)
    any_close_mark_tells(part, y, before[j], before, after, gap)
  }
}

proof fn neighbor_is_reached(
  part: SpecSet<Int>,
  a: Mark,
  b: Mark,
  before: [Mark],
  after: [Mark],
  gap: Millimeters,
) {
  require is_redrawn(before, after), stands_apart(part, after, gap, :runs)
  require before.has(a), before.has(b), are_close(a, b, gap, :runs)
  claim reaches(part, after, a, gap) == reaches(part, after, b, gap)

  prove every p: Place, q: Place {
    if a.shape.covers(p) and b.shape.covers(q) and is_near(p, q, 2 * gap) {
      reaches(part, after, a, gap) == reaches(part, after, b, gap)
    }
  } by {
    if after.find_where(half => half.kind == a.kind and half.shape.covers(p)) is some(at) {
      any_close_mark_tells(part, at, a, before, after, gap)
      any_close_mark_tells(part, at, b, before, after, gap)
    }
  }
}

// The marks of its kind that are close to `whole` are all linked through its halves.
proof fn any_close_mark_tells(
  part: SpecSet<Int>,
  at: Size,
  whole: Mark,
  before: [Mark],
  after: [Mark],
  gap: Millimeters,
) {
  require is_redrawn(before, after), stands_apart(part, after, gap, :runs)
  require before.has(whole), at < after.size, are_close(after[at], whole, gap, :runs)
  claim reaches(part, after, whole, gap) == part.has(at)

  kept_mark_is_split(whole)
  prove every i, a in after {
    every j, b in after {
      if is_split(whole, a, b) {
        every x, mark in after {
          if are_close(mark, whole, gap, :runs) { part.has(x) == part.has(i) }
        }
      }
    }
  } by {
    touching_is_within(a.shape, b.shape, gap)
    close_marks_share_a_run(after, gap, i, j)
    prove every x, mark in after {
      if are_close(mark, whole, gap, :runs) { part.has(x) == part.has(i) }
    } by {
      close_marks_share_a_run(after, gap, x, if are_close(mark, a, gap, :runs) { i } else { j })
    }
  }
}
