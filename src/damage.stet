// Merges the marks on one panel into pieces of damage, and measures each piece.
import graph
import json { Json }
import ./geometry { Millimeters }
import ./measure { Length, Span, dots_of, length_along, span_of }
import ./shapes { Shape }
import ./specs/measuring {
  count_together, is_measured, is_needed, spans, spans_all, torn_length, wider_span_holds_all,
}
import ./specs/merging { are_close, is_chained, is_merged, share_a_run, stands_apart }

must only panic explicitly

pub type Kind = dent | crease | tear

pub type Tenths = Decimal(1)
pub type Depth = Tenths where 0 <= it <= 1_000_000  // In millimeters.

// What an estimator draws. The depth has no default, since a forgotten one would pass any limit.
pub data Mark { kind: Kind, depth: Depth, shape: Shape, paint_intact: Bool = false }

pub Mark is Json

// Marks that lie close enough together to be worked on as one.
pub data Damage {
  marks: List<Size>,    // Their positions among the panel's marks, from 0.
  size: Span,           // Across all of them.
  depth: Depth,         // Of the deepest.
  crease_length: Span,  // Across its longest run of creases, or 0 if there are none.
  tear_length: Length,  // Across its longest run of tears, or along all their lines if that's more.
}

// Marks belong together if they're within `gap` of each other, or a chain of such marks links them.
// The pieces come in the order of their first marks.
pub fn merge(marks: [Mark], gap: Millimeters) -> List<Damage> {
  claim is_merged(result, marks, gap)

  (pieces, runs) = label_marks(marks, gap)
  proof labels_tell_runs(runs, marks, gap)
  groups_of(marks, gap, pieces).map(group => measured(marks, gap, group, runs))
}

fn groups_of(marks: [Mark], gap: Millimeters, labels: [Size]) -> List<List<Size>> {
  proved require are_labeled(labels, marks, gap, by_kind: false)
  claim every group in result {
    group.size > 0 and every at in group { at < marks.size }
  }

  claim every at in 0..marks.size {
    any group in result { group.has(at) }
  }

  claim every j in 0..marks.size {
    every i in 0..j {
      if marks[i].shape.comes_within(gap, marks[j].shape) {
        any group in result { group.has(i) and group.has(j) }
      }
    }
  }

  claim every group in result { is_chained(group, marks, gap) }
  claim every group in result { group.all_distinct(at => at) }
  claim every j in 0..result.size {
    every i in 0..j {
      every at in result[i] { not result[j].has(at) }
    }
  }

  positions: List<Size> = List.filled_by(marks.size, at => at)
  positions.group_by(at => labels[at]).values()
}

// Whether each mark has a number, which it shares with just those that a chain links it to.
spec fn are_labeled(labels: [Size], marks: [Mark], gap: Millimeters, by_kind: Bool) -> Bool {
  labels.size == marks.size
    and (every j in 0..marks.size {
      every i in 0..j {
        if are_close(marks[i], marks[j], gap, by_kind) { labels[i] == labels[j] }
      }
    })
    and every part: SpecSet<Int> {
      if stands_apart(part, marks, gap, by_kind) {
        every at in 0..marks.size { part.has(at) == part.has(labels[at]) }
      }
    }
}

// Gives each mark a number for its piece, and one for its run.
fn label_marks(marks: [Mark], gap: Millimeters) -> (List<Size>, List<Size>) {
  claim are_labeled(result.0, marks, gap, by_kind: false)
  claim are_labeled(result.1, marks, gap, by_kind: true)

  if marks.size > 1 << 32 { panic("a panel has fewer than four billion marks") }
  var pieces = graph.UnionFind.new(), runs = graph.UnionFind.new()
  for j in 0..marks.size {
    for i in 0..j {
      invariant every later in 0..j { is_linked(pieces, marks, gap, false, later, later) }
      invariant every later in 0..j { is_linked(runs, marks, gap, true, later, later) }
      invariant is_linked(pieces, marks, gap, false, j, i)
      invariant is_linked(runs, marks, gap, true, j, i)
      invariant links_only_chains(pieces, marks, gap, false)
      invariant links_only_chains(runs, marks, gap, true)

      if marks[i].shape.is_within(gap, marks[j].shape) {
        _ = pieces.union(i, j)
        if marks[i].kind == marks[j].kind { _ = runs.union(i, j) }
      }
    }
  }

  (pieces.labels(marks.size), runs.labels(marks.size))
}

// Whether the mark at `at` is grouped with all that are close to it among the first `count`.
spec fn is_linked(
  groups: graph.UnionFind,
  marks: [Mark],
  gap: Millimeters,
  by_kind: Bool,
  at: Int,
  count: Int,
) -> Bool {
  0 <= count <= at < marks.size and every i in 0..count {
    if are_close(marks[i], marks[at], gap, by_kind) {
      groups.smallest_in_set(i) == groups.smallest_in_set(at)
    }
  }
}

spec fn links_only_chains(
  groups: graph.UnionFind,
  marks: [Mark],
  gap: Millimeters,
  by_kind: Bool,
) -> Bool {
  every part: SpecSet<Int> {
    if stands_apart(part, marks, gap, by_kind) {
      every at in 0..marks.size { part.has(at) == part.has(groups.smallest_in_set(at)) }
    }
  }
}

spec fn tell_runs(labels: [Size], marks: [Mark], gap: Millimeters) -> Bool {
  labels.size == marks.size and every i in 0..marks.size {
    every j in 0..marks.size { (labels[i] == labels[j]) == share_a_run(i, j, marks, gap) }
  }
}

proof fn labels_tell_runs(labels: [Size], marks: [Mark], gap: Millimeters) {
  require are_labeled(labels, marks, gap, by_kind: true)
  claim tell_runs(labels, marks, gap)

  prove every i in 0..marks.size {
    every j in 0..marks.size { (labels[i] == labels[j]) == share_a_run(i, j, marks, gap) }
  } by {
    run = SpecSet.of(range_list(0, marks.size).filter(at => labels[at] == labels[i]))
    prove every at in 0..marks.size { run.has(at) == (labels[at] == labels[i]) }
    prove stands_apart(run, marks, gap, by_kind: true)
  }
}

fn measured(marks: [Mark], gap: Millimeters, group: [Size], runs: [Size]) -> Damage {
  proved require group.size > 0 and every at in group { at < marks.size }
  proved require tell_runs(runs, marks, gap)
  claim result.marks == group and is_measured(result, marks, gap)

  members = group.map(at => marks[at])
  Damage {
    marks: group,
    size: span_across(members),
    depth: members.map(mark => mark.depth).max() else 0,
    crease_length: longest_run(:crease, marks, gap, group, runs),
    tear_length: tear_length_of(marks, gap, group, runs),
  }
}

fn tear_length_of(marks: [Mark], gap: Millimeters, group: [Size], runs: [Size]) -> Length {
  proved require every at in group { at < marks.size }
  proved require tell_runs(runs, marks, gap)
  claim spans_all(result, :tear, group, marks, gap)
  claim result >= torn_length(group, marks)
  claim result == torn_length(group, marks) or is_needed(result, :tear, group, marks, gap)

  tears = group.filter(at => marks[at].kind == :tear).map(at => marks[at])
  across = longest_run(:tear, marks, gap, group, runs)
  along = length_along(tears.map(tear => tear.shape))
  prove along == torn_length(group, marks)
  proof wider_span_holds_all(across, max(across, along), :tear, group, marks, gap)
  max(across, along)
}

// The greatest distance across any one run of this kind in the group, or 0 if it has none.
fn longest_run(kind: Kind, marks: [Mark], gap: Millimeters, group: [Size], runs: [Size]) -> Span {
  proved require every at in group { at < marks.size }
  proved require tell_runs(runs, marks, gap)
  claim spans_all(result, kind, group, marks, gap) and is_needed(result, kind, group, marks, gap)

  found = runs_in(kind, marks, gap, group, runs)
  lengths = found.map(run => span_across(run.map(at => marks[at])))
  longest = lengths.max() else 0
  prove every at, run in found {
    spans_all(longest, none, run, marks, gap) and is_needed(lengths[at], none, run, marks, gap)
  } by {
    wider_span_holds_all(lengths[at], longest, none, run, marks, gap)
  }

  longest
}

fn runs_in(
  kind: Kind,
  marks: [Mark],
  gap: Millimeters,
  group: [Size],
  runs: [Size],
) -> List<List<Size>> {
  proved require every at in group { at < marks.size }
  proved require tell_runs(runs, marks, gap)
  claim every run in result {
    every i in run {
      group.has(i) and every j in run { count_together(kind, i, j, marks, gap) }
    }
  }

  claim every i in group {
    every j in group {
      if count_together(kind, i, j, marks, gap) {
        any run in result { run.has(i) and run.has(j) }
      }
    }
  }

  group.filter(at => marks[at].kind == kind).group_by(at => runs[at]).values()
}

fn span_across(marks: [Mark]) -> Span {
  claim every a in marks {
    every b in marks { spans(result, a.shape, b.shape) }
  }

  claim result == 0 or any a in marks {
    any b in marks { not spans(result - 1, a.shape, b.shape) }
  }

  span_of(marks.flat_map(mark => dots_of(mark.shape)))
}
