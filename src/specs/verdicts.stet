// The terms in which claims say whether a panel may be repaired, with or without paint, and why
// not.
import ../damage { Damage }
import ../inspection { is_clear_of, is_within_limits }
import ../job { Job }
import ../paintless { Assessment }
import ../results { Reason }
import ../shop { Shop }

// Whether the panel's marks are clear of its zones, and this damage is within its limits.
pub spec fn may_repair(shop: Shop, job: Job, name: Text, damage: [Damage]) -> Bool {
  shop.panels.get(name) is some(panel)
    and shop.materials.get(panel.material) is some(material)
    and job.marks.get(name) is some(marks)
    and is_clear_of(marks, panel.forbidden_zones)
    and every piece in damage { is_within_limits(piece, material.limits) }
}

// Whether a zone or a limit forbids the panel's repair, just as the reason says.
spec fn forbids(reason: Reason, shop: Shop, job: Job, name: Text, damage: [Damage]) -> Bool {
  shop.panels.get(name) is some(panel)
    and shop.materials.get(panel.material) is some(material)
    and job.marks.get(name) is some(marks)
    and match reason {
      :forbidden_zone(contact) => contact.is_true(marks, panel.forbidden_zones)
      :over_limit(excess) => any piece in damage { excess.is_true(piece, material.limits) }
      :cost(_) => false
    }
}

// Whether the reasons are all that forbids the panel's repair, and nothing else.
pub spec fn are_objections(
  reasons: [Reason],
  shop: Shop,
  job: Job,
  name: Text,
  damage: [Damage],
) -> Bool {
  opaque
  every reason: Reason {
    reasons.has(reason) == forbids(reason, shop, job, name, damage)
  }
}

// Whether there's a true assessment if the panel has a paintless entry, may be repaired and has a
// mark with intact paint, and else none.
pub spec fn is_assessed(
  paintless: Assessment?,
  shop: Shop,
  job: Job,
  name: Text,
  damage: [Damage],
) -> Bool {
  opaque
  if shop.panels.get(name) is some(panel)
      and panel.paintless is some(terms)
      and may_repair(shop, job, name, damage)
      and job.marks.get(name) is some(marks)
      and any mark in marks { mark.paint_intact } {
    paintless is some(assessment) and assessment.is_true(marks, terms)
  } else {
    paintless is none
  }
}

pub spec fn allows_paintless(paintless: Assessment?) -> Bool {
  paintless is some(assessment) and assessment.failure is none
}
