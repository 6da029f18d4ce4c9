// Proves that two close marks of one kind are never measured apart.
import ../damage { Damage, Mark }
import ../geometry { Millimeters }
import ../plane { Place, is_near }
import ../specs/measuring { spans }
import ../specs/merging { are_close, is_merged, share_a_run }

pub proof fn close_marks_are_measured_as_one(
  marks: [Mark],
  pieces: [Damage],
  gap: Millimeters,
  i: Size,
  j: Size,
) {
  require is_merged(pieces, marks, gap), i < marks.size, j < marks.size
  require marks[i].kind == marks[j].kind, marks[i].shape.comes_within(gap, marks[j].shape)
  claim any piece in pieces {
    piece.marks.has(i) and match marks[i].kind {
      :dent => spans(piece.size, marks[i].shape, marks[j].shape)
      :crease => spans(piece.crease_length, marks[i].shape, marks[j].shape)
      :tear => spans(piece.tear_length, marks[i].shape, marks[j].shape)
    }
  }

  close_marks_are_together(marks, pieces, gap, i, j)
  close_marks_share_a_run(marks, gap, i, j)
}

// `is_merged` only speaks of a mark and a later one.
pub proof fn close_marks_are_together(
  marks: [Mark],
  pieces: [Damage],
  gap: Millimeters,
  i: Size,
  j: Size,
) {
  require is_merged(pieces, marks, gap), i < marks.size, j < marks.size
  require marks[i].shape.comes_within(gap, marks[j].shape)
  claim every piece in pieces { piece.marks.has(i) == piece.marks.has(j) }

  prove every p: Place, q: Place { is_near(p, q, 2 * gap) == is_near(q, p, 2 * gap) }
}

// `stands_apart` only speaks of a mark and a later one.
pub proof fn close_marks_share_a_run(marks: [Mark], gap: Millimeters, i: Size, j: Size) {
  require i < marks.size, j < marks.size, are_close(marks[i], marks[j], gap, :runs)
  claim share_a_run(i, j, marks, gap)
}
