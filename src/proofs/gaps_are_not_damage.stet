// Proves what runs mean for the marks as they were drawn: sound metal between far-off tears or
// creases isn't counted as damage, and close ones are never measured apart.
import ../damage { Damage, Kind, Mark }
import ../geometry { Millimeters }
import ../shapes { Shape }
import ../specs/measuring { is_measured, spans, torn_length }
import ../specs/merging { are_close, is_merged, share_a_run, stands_apart }
import ./halves_shrink_no_piece { close_marks_are_together, close_marks_share_a_run }

// Whether each of the piece's marks of this kind fits in the span, and has no other of its kind
// close by.
pub spec fn are_short_and_alone(
  kind: Kind,
  span: Int,
  piece: Damage,
  marks: [Mark],
  gap: Millimeters,
) -> Bool {
  every i in piece.marks {
    if i < marks.size and marks[i].kind == kind {
      spans(span, marks[i].shape, marks[i].shape) and is_alone(i, marks, gap)
    }
  }
}

pub spec fn is_alone(i: Size, marks: [Mark], gap: Millimeters) -> Bool {
  i < marks.size and every j, other in marks {
    if are_close(marks[i], other, gap, :runs) or are_close(other, marks[i], gap, :runs) { j == i }
  }
}

// Every verdict's damage is proved to meet `is_merged`.
pub proof fn gaps_are_not_damage(
  marks: [Mark],
  pieces: [Damage],
  gap: Millimeters,
  piece: Damage,
  span: Size,
) {
  require is_merged(pieces, marks, gap), pieces.has(piece)
  claim if are_short_and_alone(:crease, span, piece, marks, gap) { piece.crease_length <= span }
  claim if are_short_and_alone(:tear, span, piece, marks, gap) {
    piece.tear_length <= max(span, torn_length(piece.marks, marks))
  }

  prove is_measured(piece, marks, gap)
  prove every i in piece.marks {
    every j in piece.marks {
      if is_alone(i, marks, gap) and share_a_run(i, j, marks, gap) { i == j }
    }
  } by {
    prove if is_alone(i, marks, gap) { stands_apart(SpecSet.of([Int(i)]), marks, gap, :runs) }
  }

  prove every shape: Shape, wider: Int {
    if spans(span, shape, shape) and span <= wider { spans(wider, shape, shape) }
  }
}

pub proof fn close_marks_are_measured_as_one(
  marks: [Mark],
  pieces: [Damage],
  gap: Millimeters,
  i: Size,
  j: Size,
) {
  require is_merged(pieces, marks, gap), i < marks.size, j < marks.size
  require marks[i].kind == marks[j].kind, marks[i].shape.comes_within(gap, marks[j].shape)
  claim any piece in pieces {
    piece.marks.has(i) and match marks[i].kind {
      :dent => spans(piece.size, marks[i].shape, marks[j].shape)
      :crease => spans(piece.crease_length, marks[i].shape, marks[j].shape)
      :tear => spans(piece.tear_length, marks[i].shape, marks[j].shape)
    }
  }

  close_marks_are_together(marks, pieces, gap, i, j)
  close_marks_share_a_run(marks, gap, i, j)
}
