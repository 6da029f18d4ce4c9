// Counts a panel's dents, finds whether they can be pushed out from behind, and prices that. It
// doesn't look at zones or the material's limits, which have to allow an ordinary repair too.
import json { Json }
import ./damage { Damage, Mark, Tenths, is_merged, merge }
import ./inspection { Excess }
import ./money { Price, TooCostly }
import ./shop { Paintless, PriceRow }

must only panic explicitly

pub data Assessment {
  dents: List<Damage>,  // Marks that touch are one dent.
  oversize: Size,       // How many of the dents are charged extra.
  failure: Failure?,    // The first thing that forbids paintless repair, or none if it's allowed.
}

pub type Failure =
  | unsuitable_mark(UnsuitableMark)
  | over_limit(Excess)
  | too_many_dents(TooManyDents)

pub Failure is Json { tag = :member("reason") }

// A mark that isn't a dent with its paint intact, by its position among the panel's marks, from 0.
pub data UnsuitableMark { mark: Size }

pub data TooManyDents { found: Size, limit: Int }

// The shop has to have passed its `check`.
pub fn assess(marks: [Mark], terms: Paintless) -> Assessment {
  dents = merge(marks, 0)
  Assessment {
    dents,
    oversize: dents.count(dent => dent.size > terms.oversize_above),
    failure: first_failure(marks, dents, terms),
  }
}

fn first_failure(marks: [Mark], dents: [Damage], terms: Paintless) -> Failure? {
  if marks.find_where(mark => mark.kind != :dent or not mark.paint_intact) is some(at) {
    return :unsuitable_mark(UnsuitableMark { mark: at })
  }

  for dent in dents {
    if dent.size > terms.size {
      (found, limit) = (Tenths(dent.size), Tenths(terms.size))
      return :over_limit(Excess { marks: dent.marks, measure: :size, found, limit })
    }

    if dent.depth > terms.depth {
      (found, limit) = (dent.depth, terms.depth)
      return :over_limit(Excess { marks: dent.marks, measure: :depth, found, limit })
    }
  }

  last = terms.prices.last() else panic("the shop's prices were checked")
  if dents.size <= last.up_to { return none }
  :too_many_dents(TooManyDents { found: dents.size, limit: last.up_to })
}

// The assessment has to have no failure.
pub fn paintless_cost(assessment: Assessment, terms: Paintless) -> Price {
  row = terms.prices.first_where(other => other.up_to >= assessment.dents.size)
    else panic("the dents were counted against the last row")
  extra = terms.oversize_cost.mul_div(assessment.oversize, 1, :down) else fail TooCostly {}
  row.price.checked_add(extra) else fail TooCostly {}
}
