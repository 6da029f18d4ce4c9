// Proves that sound metal between far-off tears or creases isn't counted in their length.
import ../damage { Damage, Kind, Mark }
import ../geometry { Millimeters }
import ../shapes { Shape }
import ../specs/measuring { is_measured, spans, torn_length }
import ../specs/merging { are_close, is_merged, share_a_run, stands_apart }

// Whether each of the piece's marks of this kind fits in the span, and has no other of its kind
// close by.
pub spec fn are_short_and_alone(
  kind: Kind,
  span: Int,
  piece: Damage,
  marks: [Mark],
  gap: Millimeters,
) -> Bool {
  every i in piece.marks {
    if i < marks.size and marks[i].kind == kind {
      spans(span, marks[i].shape, marks[i].shape) and is_alone(i, marks, gap)
    }
  }
}

pub spec fn is_alone(i: Size, marks: [Mark], gap: Millimeters) -> Bool {
  i < marks.size and every j, other in marks {
    if are_close(marks[i], other, gap, :runs) or are_close(other, marks[i], gap, :runs) { j == i }
  }
}

// Every verdict's damage is proved to meet `is_merged`.
pub proof fn gaps_are_not_damage(
  marks: [Mark],
  pieces: [Damage],
  gap: Millimeters,
  piece: Damage,
  span: Size,
) {
  require is_merged(pieces, marks, gap), pieces.has(piece)
  claim if are_short_and_alone(:crease, span, piece, marks, gap) { piece.crease_length <= span }
  claim if are_short_and_alone(:tear, span, piece, marks, gap) {
    piece.tear_length <= max(span, torn_length(piece.marks, marks))
  }

  prove is_measured(piece, marks, gap)
  prove every i in piece.marks {
    every j in piece.marks {
      if is_alone(i, marks, gap) and share_a_run(i, j, marks, gap) { i == j }
    }
  } by {
    prove if is_alone(i, marks, gap) { stands_apart(SpecSet.of([Int(i)]), marks, gap, :runs) }
  }

  prove every shape: Shape, wider: Int {
    if spans(span, shape, shape) and span <= wider { spans(wider, shape, shape) }
  }
}
