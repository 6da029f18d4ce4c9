// Proves that drawing marks as overlapping halves allows no repair that a zone or a measurement
// across forbade, and that halves which cover nothing new make no repair cheaper.
import ../damage { Damage, Mark }
import ../estimate { estimate }
import ../geometry { Millimeters }
import ../inspection { is_clear_of }
import ../job { Job }
import ../results { Verdict }
import ../shapes { Shape, overlaps_itself, touching_is_within }
import ../shop { Material, Shop }
import ../specs/halves { adds_nothing, is_no_smaller, is_redrawn, lies_in }
import ../specs/measuring { spans_all }
import ../specs/merging { is_chained, is_merged, share_no_mark, stands_apart }
import ../specs/prices { repair_price }
import ../specs/verdicts { may_repair }
import ./close_marks_are_measured_as_one { close_marks_are_together }
import ./halves_shrink_no_piece { halves_shrink_no_piece, holds, takes_over }

// Whether the panel could be repaired if its runs of tears were only measured straight across.
pub spec fn may_repair_straight_across(shop: Shop, job: Job, name: Text, damage: [Damage]) -> Bool {
  shop.panels.get(name) is some(panel)
    and shop.materials.get(panel.material) is some(material)
    and is_clear_of(job.marks_on(name), panel.forbidden_zones)
    and every piece in damage {
      piece.size <= material.limits.size
        and piece.depth <= material.limits.depth
        and piece.crease_length <= material.limits.crease_length
        and spans_all(
          material.limits.tear_length,
          :tear,
          piece.marks,
          job.marks_on(name),
          shop.merge_within,
        )
    }
}

pub spec fn is_no_milder(
  verdict: Verdict,
  than: Verdict,
  shop: Shop,
  job: Job,
  redrawn: Job,
) -> Bool {
  opaque
  name = verdict.panel
  (every was in than.damage {
    any piece in verdict.damage {
      is_no_smaller(piece, was, job.marks_on(name), shop.merge_within)
    }
  })
    and (may_repair_straight_across(shop, job, name, than.damage) or verdict.action == :replace)
    and if adds_nothing(job.marks_on(name), redrawn.marks_on(name)) {
      every _, material in shop.materials {
        repair_price(material, verdict.damage) >= repair_price(material, than.damage)
      }
    }
}

pub proof fn halves_soften_no_verdict(shop: Shop, job: Job, redrawn: Job, name: Text) {
  require is_redrawn(job.marks_on(name), redrawn.marks_on(name))
  claim if estimate(shop, job) returns first and estimate(shop, redrawn) returns second {
    every was in first.verdicts {
      if was.panel == name {
        any verdict in second.verdicts {
          verdict.panel == name and is_no_milder(verdict, was, shop, job, redrawn)
        }
      }
    }
  }

  prove if job.marks_on(name).size > 0 { redrawn.marks_on(name).size > 0 }

  prove if estimate(shop, redrawn) returns second and redrawn.marks_on(name).size > 0 {
    any verdict in second.verdicts { is_judged(verdict, name, shop, redrawn) }
  }

  prove every was: Verdict, verdict: Verdict {
    if is_judged(was, name, shop, job) and is_judged(verdict, name, shop, redrawn) {
      is_no_milder(verdict, was, shop, job, redrawn)
    }
  } by {
    verdict_is_no_milder(verdict, was, name, shop, job, redrawn)
  }
}

// These are two of the things that `estimate` claims of each verdict.
pub spec fn is_judged(verdict: Verdict, name: Text, shop: Shop, job: Job) -> Bool {
  verdict.panel == name
    and job.marks.get(name) is some(marks)
    and is_merged(verdict.damage, marks, shop.merge_within)
    and (verdict.action == :replace or may_repair(shop, job, name, verdict.damage))
}

proof fn verdict_is_no_milder(
  verdict: Verdict,
  was: Verdict,
  name: Text,
  shop: Shop,
  job: Job,
  redrawn: Job,
) {
  spec (before, after) = (job.marks_on(name), redrawn.marks_on(name))

  require is_judged(was, name, shop, job),
    is_judged(verdict, name, shop, redrawn),
    is_redrawn(before, after)

  claim is_no_milder(verdict, was, shop, job, redrawn)

  halves_shrink_no_piece(before, was.damage, after, verdict.damage, shop.merge_within)
  if shop.panels.get(name) is some(panel) {
    zones_stay_touched(before, after, panel.forbidden_zones)
  }

  if adds_nothing(before, after) {
    pieces_stay_apart(before, was.damage, after, verdict.damage, shop.merge_within)
    prove every material: Material {
      repair_price(material, verdict.damage) >= repair_price(material, was.damage)
    } by {
      price_is_no_lower(material, before, was.damage, after, verdict.damage)
    }
  }
}

pub proof fn zones_stay_touched(before: [Mark], after: [Mark], zones: Map<Text, Shape>) {
  require is_redrawn(before, after)
  claim if is_clear_of(after, zones) { is_clear_of(before, zones) }
}

// Whether no later piece takes over from two earlier ones.
pub spec fn stay_apart(before: [Mark], earlier: [Damage], after: [Mark], later: [Damage]) -> Bool {
  every j in 0..earlier.size {
    every i in 0..j {
      every piece in later {
        not (takes_over(piece, after, earlier[i], before)
          and takes_over(piece, after, earlier[j], before))
      }
    }
  }
}

pub proof fn pieces_stay_apart(
  before: [Mark],
  earlier: [Damage],
  after: [Mark],
  later: [Damage],
  gap: Millimeters,
) {
  require is_merged(earlier, before, gap), is_merged(later, after, gap), adds_nothing(before, after)
  claim stay_apart(before, earlier, after, later)

  prove share_no_mark(earlier)
  prove every j in 0..earlier.size {
    every i in 0..j {
      every piece in later {
        not (takes_over(piece, after, earlier[i], before)
          and takes_over(piece, after, earlier[j], before))
      }
    }
  } by {
    (ours, theirs) = (earlier[i].marks[0], earlier[j].marks[0])
    held_marks_were_together(before, earlier, earlier[i], ours, theirs, after, piece, gap)
  }
}

pub spec fn lies_in_piece(mark: Mark, piece: Damage, marks: [Mark]) -> Bool {
  any at in piece.marks { at < marks.size and lies_in(mark, marks[at]) }
}

proof fn held_marks_were_together(
  before: [Mark],
  earlier: [Damage],
  was: Damage,
  ours: Size,
  theirs: Size,
  after: [Mark],
  piece: Damage,
  gap: Millimeters,
) {
  require is_merged(earlier, before, gap),
    adds_nothing(before, after),
    is_chained(piece.marks, after, gap)
  require earlier.has(was), was.marks.has(ours), ours < before.size, theirs < before.size
  require holds(piece, after, before[ours]), holds(piece, after, before[theirs])
  claim was.marks.has(theirs)

  piece_lies_in_one(before, earlier, was, after, piece, gap)
  half_lies_in_piece(before, earlier, was, ours, after, piece, gap)
  half_lies_in_piece(before, earlier, was, theirs, after, piece, gap)
}

// The later marks that lie in one earlier piece stand apart from the rest.
pub proof fn piece_lies_in_one(
  before: [Mark],
  earlier: [Damage],
  was: Damage,
  after: [Mark],
  piece: Damage,
  gap: Millimeters,
) {
  require is_merged(earlier, before, gap), earlier.has(was)
  require adds_nothing(before, after), is_chained(piece.marks, after, gap)
  claim every i in piece.marks {
    every j in piece.marks {
      if i < after.size and j < after.size {
        lies_in_piece(after[i], was, before) == lies_in_piece(after[j], was, before)
      }
    }
  }

  inside = SpecSet.of(range_list(0, after.size).filter(at => lies_in_piece(after[at], was, before)))
  prove every at in 0..after.size { inside.has(at) == lies_in_piece(after[at], was, before) }
  prove every j in 0..after.size {
    every i in 0..j {
      if after[i].shape.comes_within(gap, after[j].shape) { inside.has(i) == inside.has(j) }
    }
  } by {
    if before.find_where(whole => lies_in(after[j], whole)) is some(at) {
      prove after[i].shape.comes_within(gap, before[at].shape)
      close_mark_lies_in_piece(before, earlier, was, at, after[i], gap)
      overlaps_itself(after[j].shape)
      touching_is_within(after[j].shape, before[at].shape, gap)
      close_mark_lies_in_piece(before, earlier, was, at, after[j], gap)
    }
  }

  prove stands_apart(inside, after, gap, :pieces)
}

proof fn half_lies_in_piece(
  before: [Mark],
  earlier: [Damage],
  was: Damage,
  at: Size,
  after: [Mark],
  piece: Damage,
  gap: Millimeters,
) {
  require is_merged(earlier, before, gap), adds_nothing(before, after), earlier.has(was)
  require at < before.size, holds(piece, after, before[at])
  claim any half in piece.marks {
    half < after.size and lies_in_piece(after[half], was, before) == was.marks.has(at)
  }

  overlaps_itself(before[at].shape)
  touching_is_within(before[at].shape, before[at].shape, gap)

  if piece.marks.first_where(
    half => half < after.size and after[half].shape.comes_within(gap, before[at].shape)
  ) is some(half) {
    close_mark_lies_in_piece(before, earlier, was, at, after[half], gap)
  }
}

proof fn close_mark_lies_in_piece(
  before: [Mark],
  earlier: [Damage],
  was: Damage,
  at: Size,
  mark: Mark,
  gap: Millimeters,
) {
  require is_merged(earlier, before, gap),
    earlier.has(was),
    any whole in before { lies_in(mark, whole) }
  require at < before.size, mark.shape.comes_within(gap, before[at].shape)
  claim lies_in_piece(mark, was, before) == was.marks.has(at)

  prove every other, whole in before {
    if lies_in(mark, whole) { was.marks.has(other) == was.marks.has(at) }
  } by {
    close_marks_are_together(before, earlier, gap, other, at)
  }
}

// Each earlier piece has a later one of its own, which costs no less.
proof fn price_is_no_lower(
  material: Material,
  before: [Mark],
  earlier: [Damage],
  after: [Mark],
  later: [Damage],
) {
  require every was in earlier {
    any piece in later { takes_over(piece, after, was, before) }
  }

  require stay_apart(before, earlier, after, later)
  decreases earlier.size
  claim repair_price(material, later) >= repair_price(material, earlier)

  if earlier.last() is some(was) {
    if later.find_where(piece => takes_over(piece, after, was, before)) is some(at) {
      price_is_no_lower(material, before, earlier[..earlier.size - 1], after, later.without(at))
    }
  }
}
