// Proves that drawing any of a panel's marks as two that overlap makes no piece of damage measure
// less, whatever it had merged with. The length along a tear is left out, since any shapes may be
// drawn over a line.
import ../damage {
  Damage, Kind, Mark, is_chained, is_merged, is_needed, share_no_mark, spans, stands_apart,
}
import ../geometry { Millimeters }
import ../plane { Place, is_near }
import ../shapes { overlaps_itself, touching_is_within }
import ./calipers { lie_within, spans_all_that_is_covered }
import ./distances { near_both_ways, near_with_more_room }

// Whether two marks overlap, and between them show all that `whole` does. They may be the same one.
pub spec fn is_split(whole: Mark, a: Mark, b: Mark) -> Bool {
  opaque
  a.kind == whole.kind
    and b.kind == whole.kind
    and max(a.depth, b.depth) >= whole.depth
    and a.shape.overlaps(b.shape)
    and every place: Place {
      if whole.shape.covers(place) { a.shape.covers(place) or b.shape.covers(place) }
    }
}

// Whether each mark was kept or split. The order may change, and there may be new marks too.
pub spec fn is_redrawn(before: [Mark], after: [Mark]) -> Bool {
  every whole in before {
    after.has(whole) or any a in after {
      any b in after { is_split(whole, a, b) }
    }
  }
}

// `marks` are those of the second piece, whose tears are only measured straight across.
pub spec fn is_no_smaller(piece: Damage, than: Damage, marks: [Mark]) -> Bool {
  piece.size >= than.size
    and piece.depth >= than.depth
    and piece.crease_length >= than.crease_length
    and spans_all(piece.tear_length, :tear, than, marks)
}

// Whether the piece has two marks that show all of `whole`.
pub spec fn holds(piece: Damage, marks: [Mark], whole: Mark) -> Bool {
  opaque
  any i in piece.marks {
    any j in piece.marks {
      i < marks.size and j < marks.size and is_split(whole, marks[i], marks[j])
    }
  }
}

// Whether the piece shows all of the earlier one's marks, and measures no less.
pub spec fn takes_over(piece: Damage, marks: [Mark], earlier: Damage, before: [Mark]) -> Bool {
  is_no_smaller(piece, earlier, before)
    and every at in earlier.marks { at < before.size and holds(piece, marks, before[at]) }
}

// Every verdict's damage is proved to meet `is_merged`.
pub proof fn redrawing_never_shrinks(
  before: [Mark],
  earlier: [Damage],
  after: [Mark],
  later: [Damage],
  gap: Millimeters,
) {
  require is_redrawn(before, after), is_merged(earlier, before, gap), is_merged(later, after, gap)
  claim every was in earlier {
    any piece in later { takes_over(piece, after, was, before) }
  } by {
    first = before[was.marks[0]]
    some_piece_holds(first, before, after, later, gap)
    if later.first_where(piece => holds(piece, after, first)) is some(piece) {
      chain_is_held(was, before, piece, after, later, gap)
      held_piece_is_no_larger(was, before, piece, after)
    }
  }
}

pub proof fn kept_mark_is_split(mark: Mark) {
  claim is_split(mark, mark, mark)

  overlaps_itself(mark.shape)
}

// `is_merged` only speaks of a mark and a later one.
pub proof fn close_marks_are_together(
  marks: [Mark],
  pieces: [Damage],
  gap: Millimeters,
  i: Size,
  j: Size,
) {
  require is_merged(pieces, marks, gap), i < marks.size, j < marks.size
  require marks[i].shape.comes_within(gap, marks[j].shape)
  claim every piece in pieces { piece.marks.has(i) == piece.marks.has(j) }

  prove every p: Place, q: Place { is_near(p, q, 2 * gap) == is_near(q, p, 2 * gap) }
}

proof fn some_piece_holds(
  whole: Mark,
  before: [Mark],
  after: [Mark],
  later: [Damage],
  gap: Millimeters,
) {
  require is_redrawn(before, after), before.has(whole), is_merged(later, after, gap)
  claim any piece in later { holds(piece, after, whole) }

  kept_mark_is_split(whole)
  prove every i, a in after {
    every j, b in after {
      if is_split(whole, a, b) {
        any piece in later { holds(piece, after, whole) }
      }
    }
  } by {
    touching_is_within(a.shape, b.shape, gap)
    close_marks_are_together(after, later, gap, i, j)
  }
}

// Whether the piece has a mark that covers the place.
pub spec fn has_place(piece: Damage, marks: [Mark], place: Place) -> Bool {
  any at in piece.marks { at < marks.size and marks[at].shape.covers(place) }
}

pub proof fn near_places_are_together(
  marks: [Mark],
  pieces: [Damage],
  gap: Millimeters,
  one: Damage,
  p: Place,
  other: Damage,
  q: Place,
) {
  require is_merged(pieces, marks, gap), pieces.has(one), pieces.has(other)
  require has_place(one, marks, p), has_place(other, marks, q), is_near(p, q, 2 * gap)
  claim one == other

  if one.marks.first_where(at => at < marks.size and marks[at].shape.covers(p)) is some(i) {
    if other.marks.first_where(at => at < marks.size and marks[at].shape.covers(q)) is some(j) {
      close_marks_are_together(marks, pieces, gap, i, j)
    }
  }
}

// What was close to a mark is close to one of its halves.
proof fn neighbor_is_held(
  a: Mark,
  b: Mark,
  before: [Mark],
  after: [Mark],
  later: [Damage],
  gap: Millimeters,
  piece: Damage,
) {
  require is_redrawn(before, after), is_merged(later, after, gap), later.has(piece)
  require before.has(a), before.has(b), a.shape.comes_within(gap, b.shape)
  claim holds(piece, after, a) == holds(piece, after, b)

  some_piece_holds(a, before, after, later, gap)
  some_piece_holds(b, before, after, later, gap)
  prove every one in later {
    every other in later {
      every p: Place, q: Place {
        if holds(one, after, a)
            and holds(other, after, b)
            and a.shape.covers(p)
            and b.shape.covers(q)
            and is_near(p, q, 2 * gap) {
          one == other
        }
      }
    }
  } by {
    near_places_are_together(after, later, gap, one, p, other, q)
  }
}

proof fn chain_is_held(
  was: Damage,
  before: [Mark],
  piece: Damage,
  after: [Mark],
  later: [Damage],
  gap: Millimeters,
) {
  require is_redrawn(before, after), is_merged(later, after, gap), later.has(piece)
  require is_chained(was.marks, before, gap),
    was.marks.size > 0,
    every at in was.marks { at < before.size }
  require holds(piece, after, before[was.marks[0]])
  claim every at in was.marks { holds(piece, after, before[at]) }

  held = SpecSet.of(range_list(0, before.size).filter(at => holds(piece, after, before[at])))
  prove every at in 0..before.size { held.has(at) == holds(piece, after, before[at]) }
  prove every j in 0..before.size {
    every i in 0..j {
      if before[i].shape.comes_within(gap, before[j].shape) { held.has(i) == held.has(j) }
    }
  } by {
    neighbor_is_held(before[i], before[j], before, after, later, gap, piece)
  }

  prove stands_apart(held, before, gap)
}

proof fn held_piece_is_no_larger(was: Damage, before: [Mark], piece: Damage, after: [Mark]) {
  require was.measures(before), piece.measures(after)
  require every at in was.marks { at < before.size and holds(piece, after, before[at]) }
  claim is_no_smaller(piece, was, before)

  held_span_is_no_larger(was.size, piece.size, none, was.marks, before, piece, after)
  held_span_is_no_larger(
    was.crease_length, piece.crease_length, :crease, was.marks, before, piece, after,
  )
  held_group_is_spanned(
    piece.tear_length, piece.tear_length, :tear, was.marks, before, piece, after,
  )
}

spec fn counts_toward(mark: Mark, kind: Kind?) -> Bool { kind is none or kind == mark.kind }

pub spec fn spans_all(span: Int, kind: Kind?, piece: Damage, marks: [Mark]) -> Bool {
  every i in piece.marks {
    every j in piece.marks {
      i < marks.size
        and j < marks.size
        and if counts_toward(marks[i], kind) and counts_toward(marks[j], kind) {
          spans(span, marks[i].shape, marks[j].shape)
        }
    }
  }
}

proof fn held_span_is_no_larger(
  was: Int,
  span: Int,
  kind: Kind?,
  group: [Size],
  before: [Mark],
  piece: Damage,
  after: [Mark],
) {
  require is_needed(was, kind, group, before), span >= 0, spans_all(span, kind, piece, after)
  require every at in group { 0 <= at < before.size and holds(piece, after, before[at]) }
  claim was <= span

  if was > span {
    held_group_is_spanned(span, was - 1, kind, group, before, piece, after)
  }
}

proof fn held_group_is_spanned(
  span: Int,
  wider: Int,
  kind: Kind?,
  group: [Size],
  before: [Mark],
  piece: Damage,
  after: [Mark],
) {
  require spans_all(span, kind, piece, after), span <= wider
  require every at in group { 0 <= at < before.size and holds(piece, after, before[at]) }
  claim every i in group {
    every j in group {
      if counts_toward(before[i], kind) and counts_toward(before[j], kind) {
        spans(wider, before[i].shape, before[j].shape)
      }
    }
  } by {
    held_marks_are_spanned(span, wider, kind, before[i], before[j], piece, after)
  }
}

proof fn held_marks_are_spanned(
  span: Int,
  wider: Int,
  kind: Kind?,
  a: Mark,
  b: Mark,
  piece: Damage,
  after: [Mark],
) {
  require spans_all(span, kind, piece, after), span <= wider
  require holds(piece, after, a),
    holds(piece, after, b),
    counts_toward(a, kind),
    counts_toward(b, kind)
  claim spans(wider, a.shape, b.shape)

  prove every p: Place, q: Place {
    if a.shape.covers(p) and b.shape.covers(q) { is_near(p, q, 2 * wider) }
  } by {
    if piece.marks.first_where(at => counts_toward(after[at], kind) and after[at].shape.covers(p))
        is some(i) {
      if piece.marks.first_where(at => counts_toward(after[at], kind) and after[at].shape.covers(q))
          is some(j) {
        spans_all_that_is_covered(span, after[i].shape, after[j].shape)
        near_with_more_room(p, q, 2 * span, 2 * wider)
      }
    }
  }

  // What holds every place of the two marks holds their dots too.
  spans_all_that_is_covered(wider, a.shape, b.shape)
}
