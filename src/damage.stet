// Merges the marks on one panel into pieces of damage, and measures each piece.
import graph
import json { Json }
import ./geometry { Millimeters }
import ./measure { Length, Span, dots_of, fit_in, hundredths_along, length_along, span_of }
import ./shapes { Shape }

must only panic explicitly

pub type Kind = dent | crease | tear

pub type Tenths = Decimal(1)
pub type Depth = Tenths where 0 <= it <= 1_000_000  // In millimeters.

// What an estimator draws. The depth has no default, since a forgotten one would pass any limit.
pub data Mark { kind: Kind, depth: Depth, shape: Shape, paint_intact: Bool = false }

pub Mark is Json

// Marks that lie close enough together to be worked on as one.
pub data Damage {
  marks: List<Size>,    // Their positions among the panel's marks, from 0.
  size: Span,           // Across all of them.
  depth: Depth,         // Of the deepest.
  crease_length: Span,  // Across its longest run of creases, or 0 if there are none.
  tear_length: Length,  // Across its longest run of tears, or along all their lines if that's more.
}

// Whether it's at most `span` across the two shapes. That's the same as that no two places in them
// are further apart (proofs/calipers.stet).
pub spec fn spans(span: Int, a: Shape, b: Shape) -> Bool {
  every one in dots_of(a) {
    every other in dots_of(b) { fit_in(span, one, other) }
  }
}

pub proof fn wider_span_holds(span: Int, wider: Int, a: Shape, b: Shape) {
  require spans(span, a, b), span <= wider
  claim spans(wider, a, b)
}

// Whether a measurement goes across both of these marks, which may be the same one. A size, which
// has no kind, goes across any two of a piece's. A length goes across two of its kind in one run.
pub spec fn count_together(kind: Kind?, i: Int, j: Int, marks: [Mark], gap: Millimeters) -> Bool {
  0 <= i < marks.size
    and 0 <= j < marks.size
    and (kind is none
      or (kind == marks[i].kind and kind == marks[j].kind and share_a_run(i, j, marks, gap)))
}

// Whether the span holds any two of the group's marks that count together.
pub spec fn spans_all(
  span: Int,
  kind: Kind?,
  group: [Size],
  marks: [Mark],
  gap: Millimeters,
) -> Bool {
  every i in group {
    every j in group {
      if count_together(kind, i, j, marks, gap) { spans(span, marks[i].shape, marks[j].shape) }
    }
  }
}

pub proof fn wider_span_holds_all(
  span: Int,
  wider: Int,
  kind: Kind?,
  group: [Size],
  marks: [Mark],
  gap: Millimeters,
) {
  require spans_all(span, kind, group, marks, gap), span <= wider
  claim every i in group {
    every j in group {
      if count_together(kind, i, j, marks, gap) { spans(wider, marks[i].shape, marks[j].shape) }
    }
  } by {
    wider_span_holds(span, wider, marks[i].shape, marks[j].shape)
  }
}

// Whether the measurements take in all of this piece's marks, and no smaller ones would.
internal spec fn Damage.measures(self, marks: [Mark], gap: Millimeters) -> Bool {
  opaque
  (every at in @marks { at < marks.size and marks[at].depth <= @depth })
    and (any at in @marks { marks[at].depth == @depth })
    and spans_all(@size, none, @marks, marks, gap)
    and is_needed(@size, none, @marks, marks, gap)
    and spans_all(@crease_length, :crease, @marks, marks, gap)
    and is_needed(@crease_length, :crease, @marks, marks, gap)
    and spans_all(@tear_length, :tear, @marks, marks, gap)
    and @tear_length >= torn_length(@marks, marks)
    and (@tear_length == torn_length(@marks, marks)
      or is_needed(@tear_length, :tear, @marks, marks, gap))
}

// What a mark adds to the length along its piece's tears, in hundredths of a millimeter.
pub spec fn torn_hundredths(mark: Mark) -> Int {
  if mark.kind == :tear { hundredths_along(mark.shape) } else { 0 }
}

// The length along the group's tears, rounded up to a whole millimeter.
pub spec fn torn_length(group: [Size], marks: [Mark]) -> Int {
  opaque
  group.sum(at => if at < marks.size { torn_hundredths(marks[at]) } else { 0 }).ceil_div(100)
}

// Whether a smaller span wouldn't hold some two of the group's marks that count together.
pub spec fn is_needed(
  span: Int,
  kind: Kind?,
  group: [Size],
  marks: [Mark],
  gap: Millimeters,
) -> Bool {
  span == 0 or any i in group {
    any j in group {
      count_together(kind, i, j, marks, gap) and not spans(span - 1, marks[i].shape, marks[j].shape)
    }
  }
}

pub spec fn are_close(a: Mark, b: Mark, gap: Millimeters, by_kind: Bool) -> Bool {
  a.shape.comes_within(gap, b.shape) and (not by_kind or a.kind == b.kind)
}

// Whether none of the marks at these positions is close to any of the others, or if it's by kind,
// to any of the others of its own kind.
pub spec fn stands_apart(
  part: SpecSet<Int>,
  marks: [Mark],
  gap: Millimeters,
  by_kind: Bool,
) -> Bool {
  opaque
  every j in 0..marks.size {
    every i in 0..j {
      if are_close(marks[i], marks[j], gap, by_kind) { part.has(i) == part.has(j) }
    }
  }
}

// Whether a chain of close marks, all of one kind, links these two.
pub spec fn share_a_run(i: Int, j: Int, marks: [Mark], gap: Millimeters) -> Bool {
  opaque
  every part: SpecSet<Int> {
    if stands_apart(part, marks, gap, by_kind: true) { part.has(i) == part.has(j) }
  }
}

// Whether a chain of close marks links any two of the group. That's so just if no part that stands
// apart has one of them without the other.
pub spec fn is_chained(group: [Size], marks: [Mark], gap: Millimeters) -> Bool {
  opaque
  every part: SpecSet<Int> {
    if stands_apart(part, marks, gap, by_kind: false) {
      every i in group {
        every j in group { part.has(i) == part.has(j) }
      }
    }
  }
}

// Whether no mark is in two pieces, or twice in one.
pub spec fn share_no_mark(pieces: [Damage]) -> Bool {
  opaque
  (every piece in pieces { piece.marks.all_distinct(at => at) }) and every j in 0..pieces.size {
    every i in 0..j {
      every at in pieces[i].marks { not pieces[j].marks.has(at) }
    }
  }
}

// Whether each mark is in one piece, two marks are in the same one just if a chain of close marks
// links them, and each piece is measured exactly.
pub spec fn is_merged(pieces: [Damage], marks: [Mark], gap: Millimeters) -> Bool {
  opaque
  (every at in 0..marks.size {
    any damage in pieces { damage.marks.has(at) }
  })
    and share_no_mark(pieces)
    and (every j in 0..marks.size {
      every i in 0..j {
        if marks[i].shape.comes_within(gap, marks[j].shape) {
          any damage in pieces { damage.marks.has(i) and damage.marks.has(j) }
        }
      }
    })
    and (every damage in pieces { is_chained(damage.marks, marks, gap) })
    and (every damage in pieces { damage.measures(marks, gap) })
}

// Marks belong together if they're within `gap` of each other, or a chain of such marks links them.
// The pieces come in the order of their first marks.
pub fn merge(marks: [Mark], gap: Millimeters) -> List<Damage> {
  claim is_merged(result, marks, gap)

  groups_of(marks, gap).map(group => measured(marks, gap, group))
}

fn groups_of(marks: [Mark], gap: Millimeters) -> List<List<Size>> {
  claim every group in result {
    group.size > 0 and every at in group { at < marks.size }
  }

  claim every at in 0..marks.size {
    any group in result { group.has(at) }
  }

  claim every j in 0..marks.size {
    every i in 0..j {
      if marks[i].shape.comes_within(gap, marks[j].shape) {
        any group in result { group.has(i) and group.has(j) }
      }
    }
  }

  claim every group in result { is_chained(group, marks, gap) }
  claim every group in result { group.all_distinct(at => at) }
  claim every j in 0..result.size {
    every i in 0..j {
      every at in result[i] { not result[j].has(at) }
    }
  }

  labels = group_labels(marks, gap)
  positions: List<Size> = List.filled_by(marks.size, at => at)
  positions.group_by(at => labels[at]).values()
}

// Gives each mark a number, which it shares with just the marks that it belongs with.
fn group_labels(marks: [Mark], gap: Millimeters) -> List<Size> {
  claim result.size == marks.size
  claim every j in 0..marks.size {
    every i in 0..j {
      if marks[i].shape.comes_within(gap, marks[j].shape) { result[i] == result[j] }
    }
  }

  claim every part: SpecSet<Int> {
    if stands_apart(part, marks, gap, by_kind: false) {
      every at in 0..marks.size { part.has(at) == part.has(result[at]) }
    }
  }

  if marks.size > 1 << 32 { panic("a panel has fewer than four billion marks") }
  var groups = graph.UnionFind.new()
  for j in 0..marks.size {
    for i in 0..j {
      invariant every later in 0..j { is_linked(groups, marks, gap, later, later) }
      invariant is_linked(groups, marks, gap, j, i)
      invariant links_only_chains(groups, marks, gap)

      if marks[i].shape.is_within(gap, marks[j].shape) { _ = groups.union(i, j) }
    }
  }

  groups.labels(marks.size)
}

// Whether the mark at `at` is grouped with all that are close to it among the first `count`.
spec fn is_linked(
  groups: graph.UnionFind,
  marks: [Mark],
  gap: Millimeters,
  at: Int,
  count: Int,
) -> Bool {
  0 <= count <= at < marks.size and every i in 0..count {
    if marks[i].shape.comes_within(gap, marks[at].shape) {
      groups.smallest_in_set(i) == groups.smallest_in_set(at)
    }
  }
}

spec fn links_only_chains(groups: graph.UnionFind, marks: [Mark], gap: Millimeters) -> Bool {
  every part: SpecSet<Int> {
    if stands_apart(part, marks, gap, by_kind: false) {
      every at in 0..marks.size { part.has(at) == part.has(groups.smallest_in_set(at)) }
    }
  }
}

fn measured(marks: [Mark], gap: Millimeters, group: [Size]) -> Damage {
  proved require group.size > 0 and every at in group { at < marks.size }
  claim result.marks == group and result.measures(marks, gap)

  members = group.map(at => marks[at])
  Damage {
    marks: group,
    size: span_across(members),
    depth: members.map(mark => mark.depth).max() else 0,
    crease_length: span_across(members.filter(mark => mark.kind == :crease)),
    tear_length: tear_length_of(marks, gap, group),
  }
}

fn tear_length_of(marks: [Mark], gap: Millimeters, group: [Size]) -> Length {
  proved require every at in group { at < marks.size }
  claim every i in group {
    every j in group {
      marks[i].kind != :tear
        or marks[j].kind != :tear
        or spans(result, marks[i].shape, marks[j].shape)
    }
  }

  claim result >= torn_length(group, marks)
  claim result == torn_length(group, marks) or is_needed(result, :tear, group, marks, gap)

  tears = group.filter(at => marks[at].kind == :tear).map(at => marks[at])
  (across, along) = (span_across(tears), length_along(tears.map(tear => tear.shape)))
  prove along == torn_length(group, marks)
  prove is_needed(across, :tear, group, marks, gap)
  prove every a in tears {
    every b in tears { spans(max(across, along), a.shape, b.shape) }
  } by {
    wider_span_holds(across, max(across, along), a.shape, b.shape)
  }

  max(across, along)
}

fn span_across(marks: [Mark]) -> Span {
  claim every a in marks {
    every b in marks { spans(result, a.shape, b.shape) }
  }

  claim result == 0 or any a in marks {
    any b in marks { not spans(result - 1, a.shape, b.shape) }
  }

  span_of(marks.flat_map(mark => dots_of(mark.shape)))
}
