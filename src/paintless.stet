// Counts a panel's dents, finds whether they can be pushed out from behind, and prices that. It
// doesn't look at zones or the material's limits, which have to allow an ordinary repair too.
import json { Json }
import ./damage { Damage, Mark, Tenths, merge }
import ./inspection { Excess }
import ./money { Price, TooCostly }
import ./shop { Paintless }
import ./specs/merging { is_merged }

must only panic explicitly

pub data Assessment {
  dents: List<Damage>,  // Marks that touch are one dent.
  oversize: Size,       // How many of the dents are charged extra.
  failure: Failure?,    // The first thing that forbids paintless repair, or none if it's allowed.
}

pub type Failure =
  | unsuitable_mark(UnsuitableMark)
  | over_limit(Excess)
  | too_many_dents(TooManyDents)

pub Failure is Json { tag = :member("reason") }

// A mark that isn't a dent with its paint intact, by its position among the panel's marks, from 0.
pub data UnsuitableMark { mark: Size }

pub data TooManyDents { found: Size, limit: Int }

pub spec fn is_suitable(mark: Mark) -> Bool { mark.kind == :dent and mark.paint_intact }

pub spec fn is_within_terms(dent: Damage, terms: Paintless) -> Bool {
  dent.size <= terms.size and dent.depth <= terms.depth
}

// Whether the marks, and the dents that they make, meet the three conditions.
pub spec fn meet_terms(marks: [Mark], dents: [Damage], terms: Paintless) -> Bool {
  (every mark in marks { is_suitable(mark) })
    and (every dent in dents { is_within_terms(dent, terms) })
    and terms.prices.last() is some(last)
    and dents.size <= last.up_to
}

// Whether this is so, with the right figures.
spec fn Failure.is_true(self, marks: [Mark], dents: [Damage], terms: Paintless) -> Bool {
  opaque
  match self {
    :unsuitable_mark(unsuitable) =>
      marks.get(unsuitable.mark) is some(mark) and not is_suitable(mark)
    :over_limit(excess) => excess.found > excess.limit and any dent in dents {
      excess.marks == dent.marks and match excess.measure {
        :size => excess.found.units == 10 * dent.size and excess.limit.units == 10 * terms.size
        :depth => excess.found == dent.depth and excess.limit == terms.depth
        :crease_length | :tear_length => false
      }
    }
    :too_many_dents(count) => terms.prices.last() is some(last)
      and count.limit == last.up_to
      and count.found == dents.size
      and count.found > count.limit
  }
}

pub spec fn count_over(size: Int, dents: [Damage]) -> Int { dents.count(dent => dent.size > size) }

// Whether the dents are the marks that touch, measured exactly, and there's a true failure just if
// they don't meet the terms.
internal spec fn Assessment.is_true(self, marks: [Mark], terms: Paintless) -> Bool {
  opaque
  is_merged(@dents, marks, 0)
    and @oversize == count_over(terms.oversize_above, @dents)
    and (@failure is none) == meet_terms(marks, @dents, terms)
    and if @failure is some(failure) { failure.is_true(marks, @dents, terms) }
}

// What the shop charges to push out these dents, in cents, or none if no row has room for them.
pub spec fn paintless_price(dents: [Damage], terms: Paintless) -> Int? {
  row = try terms.prices.first_where(other => other.up_to >= dents.size)
  row.price.units + terms.oversize_cost.units * count_over(terms.oversize_above, dents)
}

// The shop has to have passed its `check`.
pub fn assess(marks: [Mark], terms: Paintless) -> Assessment {
  claim result.is_true(marks, terms)

  dents = merge(marks, 0)
  Assessment {
    dents,
    oversize: dents.count(dent => dent.size > terms.oversize_above),
    failure: first_failure(marks, dents, terms),
  }
}

fn first_failure(marks: [Mark], dents: [Damage], terms: Paintless) -> Failure? {
  claim (result is none) == meet_terms(marks, dents, terms)
  claim if result is some(failure) { failure.is_true(marks, dents, terms) }

  if marks.find_where(mark => mark.kind != :dent or not mark.paint_intact) is some(at) {
    return :unsuitable_mark(UnsuitableMark { mark: at })
  }

  for dent in dents {
    if dent.size > terms.size {
      (found, limit) = (Tenths(dent.size), Tenths(terms.size))
      return :over_limit(Excess { marks: dent.marks, measure: :size, found, limit })
    }

    if dent.depth > terms.depth {
      (found, limit) = (dent.depth, terms.depth)
      return :over_limit(Excess { marks: dent.marks, measure: :depth, found, limit })
    }
  }

  last = terms.prices.last() else panic("the shop's prices were checked")
  if dents.size <= last.up_to { return none }
  :too_many_dents(TooManyDents { found: dents.size, limit: last.up_to })
}

// The assessment has to have no failure.
pub fn paintless_cost(assessment: Assessment, terms: Paintless) -> Price {
  claim if succeeds and assessment.oversize == count_over(terms.oversize_above, assessment.dents) {
    paintless_price(assessment.dents, terms) == result.units
  }

  row = terms.prices.first_where(other => other.up_to >= assessment.dents.size)
    else panic("the dents were counted against the last row")
  extra = terms.oversize_cost.mul_div(assessment.oversize, 1, :down) else fail TooCostly {}
  row.price.checked_add(extra) else fail TooCostly {}
}
