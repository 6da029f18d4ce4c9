// Sorts a panel's marks into pieces and runs. Each mark gets a label for each, and a group is the
// positions of the marks that share a label. damage.stet measures the groups.
import graph
import ./damage { Kind, Mark }
import ./geometry { Millimeters }
import ./specs/measuring { count_together }
import ./specs/merging { Grouping, are_close, is_chained, share_a_run, stands_apart }

must only panic explicitly

// Two numbers for each mark, which it shares with just the others in its piece, or in its run.
pub data Labels {
  by_piece: List<Size>,
  by_run: List<Size>,
  gap: ProofOnly<Millimeters>,  // What they were made with. Only claims need it from there on.
}

pub fn label_marks(marks: [Mark], gap: Millimeters) -> Labels {
  claim result.gap == gap
  claim are_labeled(result.by_piece, marks, gap, :pieces)
  claim are_labeled(result.by_run, marks, gap, :runs)

  if marks.size > 1 << 32 { panic("a panel has fewer than four billion marks") }
  var piece_links = graph.UnionFind.new(), run_links = graph.UnionFind.new()
  for j in 0..marks.size {
    for i in 0..j {
      invariant every later in 0..j { is_linked(piece_links, marks, gap, :pieces, later, later) }
      invariant every later in 0..j { is_linked(run_links, marks, gap, :runs, later, later) }
      invariant is_linked(piece_links, marks, gap, :pieces, j, i)
      invariant is_linked(run_links, marks, gap, :runs, j, i)
      invariant links_only_chains(piece_links, marks, gap, :pieces)
      invariant links_only_chains(run_links, marks, gap, :runs)

      if marks[i].shape.is_within(gap, marks[j].shape) {
        _ = piece_links.union(i, j)
        if marks[i].kind == marks[j].kind { _ = run_links.union(i, j) }
      }
    }
  }

  Labels {
    by_piece: piece_links.labels(marks.size),
    by_run: run_links.labels(marks.size),
    gap: proof_only(gap),
  }
}

// The positions of the marks in each piece, in the order of their first marks.
pub fn piece_groups(marks: [Mark], labels: Labels) -> List<List<Size>> {
  proved require are_labeled(labels.by_piece, marks, labels.gap, :pieces)
  claim every group in result {
    group.size > 0 and every at in group { at < marks.size }
  }

  claim every at in 0..marks.size {
    any group in result { group.has(at) }
  }

  claim every j in 0..marks.size {
    every i in 0..j {
      if marks[i].shape.comes_within(labels.gap, marks[j].shape) {
        any group in result { group.has(i) and group.has(j) }
      }
    }
  }

  claim every group in result { is_chained(group, marks, labels.gap) }
  claim every group in result { group.all_distinct(at => at) }
  claim every j in 0..result.size {
    every i in 0..j {
      every at in result[i] { not result[j].has(at) }
    }
  }

  positions: List<Size> = List.filled_by(marks.size, at => at)
  positions.group_by(at => labels.by_piece[at]).values()
}

// The positions of the marks in each run of this kind, within one piece's group.
pub fn run_groups(kind: Kind, group: [Size], marks: [Mark], labels: Labels) -> List<List<Size>> {
  proved require every at in group { at < marks.size }
  proved require labels.tell_runs(marks)
  claim every run in result {
    every i in run {
      group.has(i) and every j in run { count_together(kind, i, j, marks, labels.gap) }
    }
  }

  claim every i in group {
    every j in group {
      if count_together(kind, i, j, marks, labels.gap) {
        any run in result { run.has(i) and run.has(j) }
      }
    }
  }

  group.filter(at => marks[at].kind == kind).group_by(at => labels.by_run[at]).values()
}

// Whether each mark has a number, which it shares with just those that a chain links it to.
pub spec fn are_labeled(
  labels: [Size],
  marks: [Mark],
  gap: Millimeters,
  grouping: Grouping,
) -> Bool {
  labels.size == marks.size
    and (every j in 0..marks.size {
      every i in 0..j {
        if are_close(marks[i], marks[j], gap, grouping) { labels[i] == labels[j] }
      }
    })
    and every part: SpecSet<Int> {
      if stands_apart(part, marks, gap, grouping) {
        every at in 0..marks.size { part.has(at) == part.has(labels[at]) }
      }
    }
}

// Whether the mark at `at` is grouped with all that are close to it among the first `count`.
spec fn is_linked(
  groups: graph.UnionFind,
  marks: [Mark],
  gap: Millimeters,
  grouping: Grouping,
  at: Int,
  count: Int,
) -> Bool {
  0 <= count <= at < marks.size and every i in 0..count {
    if are_close(marks[i], marks[at], gap, grouping) {
      groups.smallest_in_set(i) == groups.smallest_in_set(at)
    }
  }
}

// Whether marks are only grouped where a chain links them.
spec fn links_only_chains(
  groups: graph.UnionFind,
  marks: [Mark],
  gap: Millimeters,
  grouping: Grouping,
) -> Bool {
  every part: SpecSet<Int> {
    if stands_apart(part, marks, gap, grouping) {
      every at in 0..marks.size { part.has(at) == part.has(groups.smallest_in_set(at)) }
    }
  }
}

// Whether two marks have the same run label just if they share a run.
internal spec fn Labels.tell_runs(self, marks: [Mark]) -> Bool {
  @by_run.size == marks.size and every i in 0..marks.size {
    every j in 0..marks.size { (@by_run[i] == @by_run[j]) == share_a_run(i, j, marks, @gap) }
  }
}

pub proof fn labels_tell_runs(labels: Labels, marks: [Mark]) {
  require are_labeled(labels.by_run, marks, labels.gap, :runs)
  claim labels.tell_runs(marks)

  (by_run, gap) = (labels.by_run, labels.gap)
  prove every i in 0..marks.size {
    every j in 0..marks.size { (by_run[i] == by_run[j]) == share_a_run(i, j, marks, gap) }
  } by {
    run = SpecSet.of(range_list(0, marks.size).filter(at => by_run[at] == by_run[i]))
    prove every at in 0..marks.size { run.has(at) == (by_run[at] == by_run[i]) }
    prove stands_apart(run, marks, gap, :runs)
  }
}
