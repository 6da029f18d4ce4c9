// Proves that two overlapping marks measure no less across than a lone dent, if they stick out as
// far as it does. They needn't cover it, as they must in halves_shrink_no_piece.stet.
import ../damage { Damage, Mark }
import ../geometry { Millimeters }
import ../measure { Dot, dots_of, fit_in }
import ../shapes { Shape, touching_is_within }
import ../specs/measuring { spans, wider_span_holds }
import ../specs/merging { is_merged }
import ./roots { bounds_add, is_at_most, shadow_is_shorter }

pub spec data Direction { x: Int, y: Int }

// Whether a ruler that slides in against this direction meets `dot` no later than it meets `other`.
pub spec fn sticks_out_as_far(dot: Dot, other: Dot, toward: Direction) -> Bool {
  lead = toward.x * (other.center.x - dot.center.x) + toward.y * (other.center.y - dot.center.y)
  is_at_most(2 * lead, dot.width - other.width, toward.x * toward.x + toward.y * toward.y)
}

// Whether, in every direction, one of the two shapes sticks out at least as far as `whole` does.
// Any two shapes that cover it between them do, whatever their forms.
pub spec fn reach_around(a: Shape, b: Shape, whole: Shape) -> Bool {
  every toward: Direction {
    every edge in dots_of(whole) {
      any dot in dots_of(a) + dots_of(b) { sticks_out_as_far(dot, edge, toward) }
    }
  }
}

// `before` is the damage that `whole` makes by itself. `after` is the damage on a panel where marks
// i and j stand for it, among any others. Every verdict's damage is proved to meet `is_merged`.
pub proof fn lone_dent_is_no_smaller(
  whole: Mark,
  before: [Damage],
  marks: [Mark],
  after: [Damage],
  i: Size,
  j: Size,
  gap: Millimeters,
) {
  require is_merged(before, [whole], gap), is_merged(after, marks, gap)
  require i < j < marks.size
  require marks[i].shape.overlaps(marks[j].shape)
  require reach_around(marks[i].shape, marks[j].shape, whole.shape)
  claim every alone in before {
    any split in after {
      split.marks.has(i) and split.marks.has(j) and split.size >= alone.size
    }
  }

  touching_is_within(marks[i].shape, marks[j].shape, gap)
  if after.first_where(piece => piece.marks.has(i) and piece.marks.has(j)) is some(split) {
    span_holds_whole(split.size, marks[i].shape, marks[j].shape, whole.shape)
    prove every alone in before { split.size >= alone.size } by {
      if alone.size > split.size {
        wider_span_holds(split.size, alone.size - 1, whole.shape, whole.shape)
      }
    }
  }
}

// The rule above isn't empty: its condition holds when a line or a polygon is cut in two, for one.
pub proof fn halves_reach_around(a: Shape, b: Shape, whole: Shape) {
  require every dot in dots_of(whole) { dots_of(a).has(dot) or dots_of(b).has(dot) }
  claim reach_around(a, b, whole)
}

// A span that holds the two shapes holds whatever they reach around.
proof fn span_holds_whole(span: Int, a: Shape, b: Shape, whole: Shape) {
  require spans(span, a, a), spans(span, a, b), spans(span, b, b), reach_around(a, b, whole)
  claim spans(span, whole, whole)

  dots = dots_of(a) + dots_of(b)
  prove every one in dots {
    every other in dots { fit_in(span, one, other) }
  }

  prove every p in dots_of(whole) {
    every q in dots_of(whole) { fit_in(span, p, q) }
  } by {
    // Measure along the line through the two dots, or along any line if they share a center.
    toward = direction_between(p, q)
    away = Direction { x: -toward.x, y: -toward.y }
    prove any dot in dots { sticks_out_as_far(dot, p, toward) }
    prove any dot in dots { sticks_out_as_far(dot, q, away) }
    if dots.first_where(dot => sticks_out_as_far(dot, p, toward)) is some(past_p) {
      if dots.first_where(dot => sticks_out_as_far(dot, q, away)) is some(past_q) {
        span_holds_inner_dots(span, p, q, past_p, past_q)
      }
    }
  }
}

spec fn direction_between(p: Dot, q: Dot) -> Direction {
  if p.center == q.center { return Direction { x: 1, y: 0 } }
  Direction { x: p.center.x - q.center.x, y: p.center.y - q.center.y }
}

proof fn span_holds_inner_dots(span: Int, p: Dot, q: Dot, past_p: Dot, past_q: Dot) {
  spec u = direction_between(p, q)

  require sticks_out_as_far(past_p, p, u)
  require sticks_out_as_far(past_q, q, Direction { x: -u.x, y: -u.y })
  require fit_in(span, past_p, past_q)

  claim fit_in(span, p, q)

  n = u.x * u.x + u.y * u.y
  lead_p = u.x * (p.center.x - past_p.center.x) + u.y * (p.center.y - past_p.center.y)
  lead_q = u.x * (past_q.center.x - q.center.x) + u.y * (past_q.center.y - q.center.y)
  (x, y) = (past_p.center.x - past_q.center.x, past_p.center.y - past_q.center.y)
  room = 2 * span - past_p.width - past_q.width
  shadow_is_shorter(u.x, u.y, 2 * x, 2 * y, room)

  // Along u, the way from q to p is the way between the outer dots, plus the two leads.
  bounds_add(2 * lead_p, past_p.width - p.width, 2 * lead_q, past_q.width - q.width, n)
  bounds_add(
    2 * lead_p + 2 * lead_q,
    past_p.width - p.width + past_q.width - q.width,
    2 * (u.x * x + u.y * y),
    room,
    n,
  )
  prove n > 0
  inner_room = 2 * span - p.width - q.width
  if p.center == q.center {
    prove is_at_most(0, inner_room, n)
  } else {
    prove is_at_most(2 * n, inner_room, n)
    prove inner_room >= 0 and 4 * n <= inner_room * inner_room
  }
}
