// Merges the marks on one panel into pieces of damage, and measures each piece.
import json { Json }
import ./geometry { Millimeters }
import ./labels { Labels, label_marks, labels_tell_runs, piece_groups, run_groups }
import ./measure { Length, Span, dots_of, length_along, span_of }
import ./shapes { Shape }
import ./specs/measuring {
  is_measured, is_needed, spans, spans_all, torn_length, wider_span_holds_all,
}
import ./specs/merging { is_merged }

must only panic explicitly

pub type Kind = dent | crease | tear

pub type Tenths = Decimal(1)
pub type Depth = Tenths where 0 <= it <= 1_000_000  // In millimeters.

// What an estimator draws. The depth has no default, since a forgotten one would pass any limit.
pub data Mark { kind: Kind, depth: Depth, shape: Shape, paint_intact: Bool = false }

pub Mark is Json

// Marks that lie close enough together to be worked on as one.
pub data Damage {
  marks: List<Size>,    // Their positions among the panel's marks, from 0.
  size: Span,           // Across all of them.
  depth: Depth,         // Of the deepest.
  crease_length: Span,  // Across its longest run of creases, or 0 if there are none.
  tear_length: Length,  // Across its longest run of tears, or along all their lines if that's more.
}

// Marks belong together if they're within `gap` of each other, or a chain of such marks links them.
// The pieces come in the order of their first marks.
pub fn merge(marks: [Mark], gap: Millimeters) -> List<Damage> {
  claim is_merged(result, marks, gap)

  labels = label_marks(marks, gap)
  proof labels_tell_runs(labels, marks)
  piece_groups(marks, labels).map(group => measured(group, marks, labels))
}

// `group` has the positions of one piece's marks.
fn measured(group: [Size], marks: [Mark], labels: Labels) -> Damage {
  proved require group.size > 0 and every at in group { at < marks.size }
  proved require labels.tell_runs(marks)
  claim result.marks == group and is_measured(result, marks, labels.gap)

  members = group.map(at => marks[at])
  Damage {
    marks: group,
    size: span_across(members),
    depth: members.map(mark => mark.depth).max() else 0,
    crease_length: longest_run(:crease, group, marks, labels),
    tear_length: tear_length_of(group, marks, labels),
  }
}

fn tear_length_of(group: [Size], marks: [Mark], labels: Labels) -> Length {
  proved require every at in group { at < marks.size }
  proved require labels.tell_runs(marks)
  claim spans_all(result, :tear, group, marks, labels.gap)
  claim result >= torn_length(group, marks)
  claim result == torn_length(group, marks) or is_needed(result, :tear, group, marks, labels.gap)

  tears = group.filter(at => marks[at].kind == :tear).map(at => marks[at])
  across = longest_run(:tear, group, marks, labels)
  along = length_along(tears.map(tear => tear.shape))
  prove along == torn_length(group, marks)
  proof wider_span_holds_all(across, max(across, along), :tear, group, marks, labels.gap)
  max(across, along)
}

// The greatest distance across any one run of this kind in the group, or 0 if it has none.
fn longest_run(kind: Kind, group: [Size], marks: [Mark], labels: Labels) -> Span {
  proved require every at in group { at < marks.size }
  proved require labels.tell_runs(marks)
  claim spans_all(result, kind, group, marks, labels.gap)
    and is_needed(result, kind, group, marks, labels.gap)

  runs = run_groups(kind, group, marks, labels)
  lengths = runs.map(run => span_across(run.map(at => marks[at])))
  longest = lengths.max() else 0
  prove every at, run in runs {
    spans_all(longest, none, run, marks, labels.gap)
      and is_needed(lengths[at], none, run, marks, labels.gap)
  } by {
    wider_span_holds_all(lengths[at], longest, none, run, marks, labels.gap)
  }

  longest
}

fn span_across(marks: [Mark]) -> Span {
  claim every a in marks {
    every b in marks { spans(result, a.shape, b.shape) }
  }

  claim result == 0 or any a in marks {
    any b in marks { not spans(result - 1, a.shape, b.shape) }
  }

  span_of(marks.flat_map(mark => dots_of(mark.shape)))
}
