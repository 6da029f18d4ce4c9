// Proves that no paintless repair is approved where it would do harm.
import ../damage { Damage, Mark }
import ../estimate { estimate }
import ../job { Job }
import ../results { Verdict }
import ../shop { Paintless, Shop }
import ../specs/measuring { wider_span_holds }
import ../specs/merging { is_merged }
import ../specs/verdicts { allows_paintless, is_assessed }
import ./calipers { lie_within, spans_all_that_is_covered }
import ./close_marks_are_measured_as_one { close_marks_are_together }

// This speaks only of the marks as they were drawn, and not of what was measured.
pub spec fn can_be_pushed_out(shop: Shop, job: Job, name: Text) -> Bool {
  opaque
  shop.panels.get(name) is some(panel)
    and panel.paintless is some(terms)
    and every mark in job.marks_on(name) {
      mark.kind == :dent
        and mark.paint_intact
        and mark.depth <= terms.depth
        and (every _, zone in panel.forbidden_zones { not mark.shape.overlaps(zone) })
        and every other in job.marks_on(name) {
          if mark.shape.overlaps(other.shape) { lie_within(terms.size, mark.shape, other.shape) }
        }
    }
}

pub proof fn paintless_repair_does_no_harm(shop: Shop, job: Job) {
  claim if estimate(shop, job) returns result {
    every verdict in result.verdicts {
      verdict.action != :paintless or can_be_pushed_out(shop, job, verdict.panel)
    }
  }

  prove every verdict: Verdict {
    if is_assessed(verdict.paintless, shop, job, verdict.panel, verdict.damage)
        and allows_paintless(verdict.paintless) {
      can_be_pushed_out(shop, job, verdict.panel)
    }
  } by {
    if verdict.paintless is some(assessment)
        and shop.panels.get(verdict.panel) is some(panel)
        and panel.paintless is some(terms) {
      marks_are_within_terms(job.marks_on(verdict.panel), assessment.dents, terms)
    }
  }
}

proof fn marks_are_within_terms(marks: [Mark], dents: [Damage], terms: Paintless) {
  require is_merged(dents, marks, 0)
  require every dent in dents { dent.size <= terms.size and dent.depth <= terms.depth }
  claim every mark in marks { mark.depth <= terms.depth }
  claim every i, a in marks {
    every j, b in marks {
      if a.shape.overlaps(b.shape) { lie_within(terms.size, a.shape, b.shape) }
    }
  } by {
    close_marks_are_together(marks, dents, 0, i, j)
    if dents.first_where(dent => dent.marks.has(i)) is some(dent) {
      wider_span_holds(dent.size, terms.size, a.shape, b.shape)
      spans_all_that_is_covered(terms.size, a.shape, b.shape)
    }
  }
}
