// The terms in which claims say which marks make one piece of damage, or one run.
import ../damage { Damage, Mark }
import ../geometry { Millimeters }
import ./measuring { is_measured }

// Whether each mark is in one piece, two marks are in the same one just if a chain of close marks
// links them, and each piece is measured exactly.
pub spec fn is_merged(pieces: [Damage], marks: [Mark], gap: Millimeters) -> Bool {
  opaque
  (every at in 0..marks.size {
    any damage in pieces { damage.marks.has(at) }
  })
    and share_no_mark(pieces)
    and (every j in 0..marks.size {
      every i in 0..j {
        if marks[i].shape.comes_within(gap, marks[j].shape) {
          any damage in pieces { damage.marks.has(i) and damage.marks.has(j) }
        }
      }
    })
    and (every damage in pieces { is_chained(damage.marks, marks, gap) })
    and (every damage in pieces { is_measured(damage, marks, gap) })
}

// Whether no mark is in two pieces, or twice in one.
pub spec fn share_no_mark(pieces: [Damage]) -> Bool {
  opaque
  (every piece in pieces { piece.marks.all_distinct(at => at) }) and every j in 0..pieces.size {
    every i in 0..j {
      every at in pieces[i].marks { not pieces[j].marks.has(at) }
    }
  }
}

// Whether a chain of close marks links any two of the group. That's so just if no part that stands
// apart has one of them without the other.
pub spec fn is_chained(group: [Size], marks: [Mark], gap: Millimeters) -> Bool {
  opaque
  every part: SpecSet<Int> {
    if stands_apart(part, marks, gap, :pieces) {
      every i in group {
        every j in group { part.has(i) == part.has(j) }
      }
    }
  }
}

// Whether a chain of close marks, all of one kind, links these two.
pub spec fn share_a_run(i: Int, j: Int, marks: [Mark], gap: Millimeters) -> Bool {
  opaque
  every part: SpecSet<Int> {
    if stands_apart(part, marks, gap, :runs) { part.has(i) == part.has(j) }
  }
}

// Whether none of the marks at these positions is close to any of the others.
pub spec fn stands_apart(
  part: SpecSet<Int>,
  marks: [Mark],
  gap: Millimeters,
  grouping: Grouping,
) -> Bool {
  opaque
  every j in 0..marks.size {
    every i in 0..j {
      if are_close(marks[i], marks[j], gap, grouping) { part.has(i) == part.has(j) }
    }
  }
}

// Marks of any kind can be linked into a piece, but only those of one kind into a run.
pub spec type Grouping = pieces | runs

pub spec fn are_close(a: Mark, b: Mark, gap: Millimeters, grouping: Grouping) -> Bool {
  a.shape.comes_within(gap, b.shape) and (grouping == :pieces or a.kind == b.kind)
}
