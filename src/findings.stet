// Gathers the facts about one damaged panel, and settles which actions the shop permits on it. Cost
// plays no part here.
import ./damage { Damage }
import ./inspection { Inspection, inspect }
import ./job { Job }
import ./orders { Action, Choice }
import ./paintless { Assessment, assess }
import ./results { Reason }
import ./shop { Shop }
import ./specs/merging { is_merged }
import ./specs/verdicts { allows_paintless, are_objections, is_assessed, may_repair }

must only panic explicitly

pub data Finding {
  choice: Choice,  // The panel's name, and the actions that it may get.
  damage: List<Damage>,
  objections: List<Reason>,  // All that forbids its repair.
  paintless: Assessment?,    // As in its verdict.
}

// Whether all of this is so of its panel in this job.
internal spec fn Finding.is_true(self, shop: Shop, job: Job) -> Bool {
  name = @choice.panel
  job.marks.get(name) is some(marks)
    and is_merged(@damage, marks, shop.merge_within)
    and are_objections(@objections, shop, job, name, @damage)
    and is_assessed(@paintless, shop, job, name, @damage)
    and @choice.permits(:repair) == may_repair(shop, job, name, @damage)
    and @choice.permits(:paintless) == allows_paintless(@paintless)
    and @choice.is_kept == job.keep.has(name)
}

// The shop and the job have to have passed their checks.
pub fn examine(shop: Shop, job: Job, name: Text) -> Finding {
  claim result.choice.panel == name and result.is_true(shop, job)

  inspection = inspect_panel(shop, job, name)
  paintless = assess_panel(shop, job, name, inspection)
  mildest: Action = if not inspection.allows_repair() {
    :replace
  } else if paintless is some(assessment) and assessment.failure is none {
    :paintless
  } else {
    :repair
  }

  Finding {
    choice: Choice { panel: name, mildest, is_kept: job.keep.has(name) },
    objections: objections(inspection),
    damage: inspection.damage,
    paintless,
  }
}

fn inspect_panel(shop: Shop, job: Job, name: Text) -> Inspection {
  claim job.marks.get(name) is some(marks) and is_merged(result.damage, marks, shop.merge_within)
  claim result.allows_repair() == may_repair(shop, job, name, result.damage)
  claim if objections(result) returns reasons {
    are_objections(reasons, shop, job, name, result.damage)
  }

  marks = job.marks.get(name) else panic("a damaged panel has marks")
  inspect(marks, shop.merge_within, shop.panel(name).forbidden_zones, shop.material_of(name).limits)
}

fn assess_panel(shop: Shop, job: Job, name: Text, inspection: Inspection) -> Assessment? {
  claim if inspection.allows_repair() == may_repair(shop, job, name, inspection.damage) {
    is_assessed(result, shop, job, name, inspection.damage)
  }

  terms = try shop.panel(name).paintless
  marks = job.marks_on(name)
  if not inspection.allows_repair() or not marks.any(mark => mark.paint_intact) { return none }
  assess(marks, terms)
}

fn objections(inspection: Inspection) -> List<Reason> {
  claim every reason: Reason {
    result.has(reason) == match reason {
      :forbidden_zone(contact) => inspection.zone_contacts.has(contact)
      :over_limit(excess) => inspection.excesses.has(excess)
      :cost(_) => false
    }
  }

  inspection.zone_contacts.map(contact => Reason.forbidden_zone(contact))
    + inspection.excesses.map(excess => Reason.over_limit(excess))
}
