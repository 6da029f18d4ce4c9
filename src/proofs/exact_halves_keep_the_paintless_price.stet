// Proves that drawing dents again in exact halves changes neither their count nor their price.
import ../damage { Damage, Mark }
import ../estimate { estimate }
import ../job { Job }
import ../paintless { count_over, paintless_price }
import ../plane { Place }
import ../shapes { overlaps_itself }
import ../shop { Paintless, Shop }
import ../specs/halves { adds_nothing, is_redrawn, lies_in }
import ../specs/measuring { is_measured, spans, wider_span_holds }
import ../specs/merging { is_merged }
import ./calipers { spans_all_that_is_covered }
import ./halves_shrink_no_piece {
  halves_shrink_no_piece, holds, near_places_are_together, takes_over,
}
import ./halves_soften_no_verdict {
  lies_in_piece, piece_lies_in_one, pieces_stay_apart, stay_apart,
}

// Whether there are as many dents, and any shop's terms give them the same price.
pub spec fn count_and_cost_the_same(earlier: [Damage], later: [Damage]) -> Bool {
  opaque
  later.size == earlier.size and every terms: Paintless {
    paintless_price(later, terms) == paintless_price(earlier, terms)
  }
}

pub proof fn exact_halves_keep_the_paintless_price(shop: Shop, job: Job, redrawn: Job, name: Text) {
  spec (before, after) = (job.marks_on(name), redrawn.marks_on(name))

  require is_redrawn(before, after), adds_nothing(before, after)

  claim if estimate(shop, job) returns first and estimate(shop, redrawn) returns second {
    every was in first.verdicts {
      every verdict in second.verdicts {
        if was.panel == name
            and verdict.panel == name
            and was.paintless is some(earlier)
            and verdict.paintless is some(later) {
          count_and_cost_the_same(earlier.dents, later.dents)
        }
      }
    }
  }

  prove every earlier: [Damage], later: [Damage] {
    if is_merged(earlier, before, 0) and is_merged(later, after, 0) {
      count_and_cost_the_same(earlier, later)
    }
  } by {
    dents_pair_off(before, earlier, after, later)
    paired_dents_count_the_same(before, earlier, after, later, 0)
    prove every terms: Paintless {
      paintless_price(later, terms) == paintless_price(earlier, terms)
    } by {
      paired_dents_count_the_same(before, earlier, after, later, terms.oversize_above)
    }
  }
}

// Whether each earlier dent has become just one later one of the same size, and there are no
// others.
spec fn pair_off(before: [Mark], earlier: [Damage], after: [Mark], later: [Damage]) -> Bool {
  (every was in earlier {
    any dent in later { takes_over(dent, after, was, before) }
  })
    and (every dent in later {
      any was in earlier {
        takes_over(dent, after, was, before) and dent.size == was.size
      }
    })
    and stay_apart(before, earlier, after, later)
    and stay_whole(before, earlier, after, later)
}

// Whether no two later dents take over from the same earlier one.
spec fn stay_whole(before: [Mark], earlier: [Damage], after: [Mark], later: [Damage]) -> Bool {
  every j in 0..later.size {
    every i in 0..j {
      every was in earlier {
        not (takes_over(later[i], after, was, before) and takes_over(later[j], after, was, before))
      }
    }
  }
}

proof fn paired_dents_count_the_same(
  before: [Mark],
  earlier: [Damage],
  after: [Mark],
  later: [Damage],
  size: Int,
) {
  require pair_off(before, earlier, after, later)
  decreases earlier.size
  claim later.size == earlier.size and count_over(size, later) == count_over(size, earlier)

  if earlier.last() is some(was) {
    if later.find_where(dent => takes_over(dent, after, was, before)) is some(at) {
      paired_dents_count_the_same(
        before,
        earlier[..earlier.size - 1],
        after,
        later.without(at),
        size,
      )
    }
  }
}

proof fn dents_pair_off(before: [Mark], earlier: [Damage], after: [Mark], later: [Damage]) {
  require is_redrawn(before, after), adds_nothing(before, after)
  require is_merged(earlier, before, 0), is_merged(later, after, 0)
  claim pair_off(before, earlier, after, later)

  halves_shrink_no_piece(before, earlier, after, later, 0)
  pieces_stay_apart(before, earlier, after, later, 0)
  dents_stay_whole(before, earlier, after, later)
  prove every dent in later {
    any was in earlier {
      takes_over(dent, after, was, before) and dent.size == was.size
    }
  } by {
    dent_was_there(before, earlier, after, later, dent)
  }
}

proof fn dents_stay_whole(before: [Mark], earlier: [Damage], after: [Mark], later: [Damage]) {
  require is_merged(earlier, before, 0), is_merged(later, after, 0)
  claim stay_whole(before, earlier, after, later)

  prove every j in 0..later.size {
    every i in 0..j {
      every was in earlier {
        not (takes_over(later[i], after, was, before) and takes_over(later[j], after, was, before))
      }
    }
  } by {
    if takes_over(later[i], after, was, before) and takes_over(later[j], after, was, before) {
      whole = before[was.marks[0]]
      overlaps_itself(whole.shape)
      prove every place: Place {
        if whole.shape.covers(place) { later[i] == later[j] }
      } by {
        near_places_are_together(after, later, 0, later[i], place, later[j], place)
      }
    }
  }
}

proof fn dent_was_there(
  before: [Mark],
  earlier: [Damage],
  after: [Mark],
  later: [Damage],
  dent: Damage,
) {
  require is_redrawn(before, after), adds_nothing(before, after)
  require is_merged(earlier, before, 0), is_merged(later, after, 0), later.has(dent)
  claim any was in earlier {
    takes_over(dent, after, was, before) and dent.size == was.size
  }

  prove is_measured(dent, after, 0)

  half = dent.marks[0]
  if before.find_where(whole => lies_in(after[half], whole)) is some(at) {
    if earlier.first_where(was => was.marks.has(at)) is some(was) {
      piece_lies_in_one(before, earlier, was, after, dent, 0)
      inner_dent_is_no_larger(was, before, dent, after)
      halves_shrink_no_piece(before, earlier, after, later, 0)
      if later.first_where(other => takes_over(other, after, was, before)) is some(other) {
        holder_has_the_half(before[at], half, after, later, dent, other)
      }
    }
  }
}

proof fn holder_has_the_half(
  whole: Mark,
  half: Size,
  after: [Mark],
  later: [Damage],
  dent: Damage,
  holder: Damage,
) {
  require is_merged(later, after, 0),
    later.has(dent),
    later.has(holder),
    holds(holder, after, whole)
  require dent.marks.has(half), half < after.size, lies_in(after[half], whole)
  claim dent == holder

  overlaps_itself(after[half].shape)
  prove every place: Place {
    if after[half].shape.covers(place) { dent == holder }
  } by {
    near_places_are_together(after, later, 0, dent, place, holder, place)
  }
}

proof fn inner_dent_is_no_larger(was: Damage, before: [Mark], dent: Damage, after: [Mark]) {
  require is_measured(was, before, 0), is_measured(dent, after, 0)
  require every at in dent.marks { at < after.size and lies_in_piece(after[at], was, before) }
  claim dent.size <= was.size

  if dent.size > was.size {
    prove every i in dent.marks {
      every j in dent.marks { spans(dent.size - 1, after[i].shape, after[j].shape) }
    } by {
      if was.marks.first_where(at => at < before.size and lies_in(after[i], before[at]))
          is some(a) {
        if was.marks.first_where(at => at < before.size and lies_in(after[j], before[at]))
            is some(b) {
          inner_marks_are_spanned(was.size, after[i], before[a], after[j], before[b])
          wider_span_holds(was.size, dent.size - 1, after[i].shape, after[j].shape)
        }
      }
    }
  }
}

proof fn inner_marks_are_spanned(span: Int, a: Mark, around_a: Mark, b: Mark, around_b: Mark) {
  require lies_in(a, around_a), lies_in(b, around_b), spans(span, around_a.shape, around_b.shape)
  claim spans(span, a.shape, b.shape)

  spans_all_that_is_covered(span, around_a.shape, around_b.shape)

  // What holds every place of the inner marks holds their dots too.
  spans_all_that_is_covered(span, a.shape, b.shape)
}
