// The terms in which claims say that a piece of damage is measured exactly.
import ../damage { Damage, Kind, Mark }
import ../geometry { Millimeters }
import ../measure { dots_of, fit_in, hundredths_along }
import ../shapes { Shape }
import ./merging { share_a_run }

// Whether the measurements take in all of the piece's marks, and no smaller ones would.
pub spec fn is_measured(piece: Damage, marks: [Mark], gap: Millimeters) -> Bool {
  opaque
  (every at in piece.marks { at < marks.size and marks[at].depth <= piece.depth })
    and (any at in piece.marks { marks[at].depth == piece.depth })
    and spans_all(piece.size, none, piece.marks, marks, gap)
    and is_needed(piece.size, none, piece.marks, marks, gap)
    and spans_all(piece.crease_length, :crease, piece.marks, marks, gap)
    and is_needed(piece.crease_length, :crease, piece.marks, marks, gap)
    and spans_all(piece.tear_length, :tear, piece.marks, marks, gap)
    and piece.tear_length >= torn_length(piece.marks, marks)
    and (piece.tear_length == torn_length(piece.marks, marks)
      or is_needed(piece.tear_length, :tear, piece.marks, marks, gap))
}

// Whether it's at most `span` across the two shapes. That's the same as that no two places in them
// are further apart (proofs/calipers.stet).
pub spec fn spans(span: Int, a: Shape, b: Shape) -> Bool {
  every one in dots_of(a) {
    every other in dots_of(b) { fit_in(span, one, other) }
  }
}

// Whether a measurement goes across both of these marks, which may be the same one. A size, which
// has no kind, goes across any two of a piece's. A length goes across two of its kind in one run.
pub spec fn count_together(kind: Kind?, i: Int, j: Int, marks: [Mark], gap: Millimeters) -> Bool {
  0 <= i < marks.size
    and 0 <= j < marks.size
    and (kind is none
      or (kind == marks[i].kind and kind == marks[j].kind and share_a_run(i, j, marks, gap)))
}

// Whether the span holds any two of the group's marks that count together.
pub spec fn spans_all(
  span: Int,
  kind: Kind?,
  group: [Size],
  marks: [Mark],
  gap: Millimeters,
) -> Bool {
  every i in group {
    every j in group {
      if count_together(kind, i, j, marks, gap) { spans(span, marks[i].shape, marks[j].shape) }
    }
  }
}

// Whether a smaller span wouldn't hold some two of the group's marks that count together.
pub spec fn is_needed(
  span: Int,
  kind: Kind?,
  group: [Size],
  marks: [Mark],
  gap: Millimeters,
) -> Bool {
  span == 0 or any i in group {
    any j in group {
      count_together(kind, i, j, marks, gap) and not spans(span - 1, marks[i].shape, marks[j].shape)
    }
  }
}

// What a mark adds to the length along its piece's tears, in hundredths of a millimeter.
pub spec fn torn_hundredths(mark: Mark) -> Int {
  if mark.kind == :tear { hundredths_along(mark.shape) } else { 0 }
}

// The length along the group's tears, rounded up to a whole millimeter.
pub spec fn torn_length(group: [Size], marks: [Mark]) -> Int {
  opaque
  group.sum(at => if at < marks.size { torn_hundredths(marks[at]) } else { 0 }).ceil_div(100)
}

pub proof fn wider_span_holds(span: Int, wider: Int, a: Shape, b: Shape) {
  require spans(span, a, b), span <= wider
  claim spans(wider, a, b)
}

pub proof fn wider_span_holds_all(
  span: Int,
  wider: Int,
  kind: Kind?,
  group: [Size],
  marks: [Mark],
  gap: Millimeters,
) {
  require spans_all(span, kind, group, marks, gap), span <= wider
  claim every i in group {
    every j in group {
      if count_together(kind, i, j, marks, gap) { spans(wider, marks[i].shape, marks[j].shape) }
    }
  }
}
