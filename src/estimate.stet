// The library's entry point: `estimate` judges each damaged panel of a job, and prices the result.
import ./billing { Task, bill_for, is_total_for, is_work_for, work_for }
import ./choosing { are_permitted, choose, compare, total_of }
import ./findings { Finding, examine }
import ./job { Job }
import ./money { Money, Price, TooCostly }
import ./orders { Choice, Order }
import ./pricing { price_repairs }
import ./results { Estimate, Outcome, Reason, Verdict }
import ./shop { Shop }
import ./specs/merging { is_merged }
import ./specs/prices { are_repair_costs, follows_costs, is_permitted_total }
import ./specs/verdicts { allows_paintless, are_objections, is_assessed, may_repair }

must only panic explicitly

// Fails with a ShopError or a JobError if the data has a mistake, or with TooCostly. The claims
// come in five groups, and most of their terms are defined in specs/.
pub fn estimate(shop: Shop, job: Job) -> Estimate {
  // 1. Mistakes

  // A mistake is always refused, and sound data only if it's too costly.
  claim if shop.is_sound() and job.fits(shop) { succeeds or fails TooCostly } else { fails }

  // No zone is a loop of line, which would seem to protect what's inside it.
  claim if succeeds {
    every _, panel in shop.panels {
      every _, zone in panel.forbidden_zones {
        if zone is :line(line) { line.points.first() != line.points.last() }
      }
    }
  }

  // A share that's written as a fraction never gets an estimate, so no trifle writes a car off.
  claim if succeeds {
    job.total_loss_percent > 1
      and if result.is_total_loss { 100 * result.bill.total.units > job.vehicle_value.units }
  }

  // 2. The verdicts

  // Each damaged panel has one verdict, and no other panel has any.
  claim if succeeds {
    job.has_damage_on_just(result.verdicts.map(verdict => verdict.panel))
  }

  // Each verdict's damage is its panel's marks, merged and measured.
  claim if succeeds {
    every verdict in result.verdicts {
      job.marks.get(verdict.panel) is some(marks)
        and is_merged(verdict.damage, marks, shop.merge_within)
    }
  }

  // Whatever the prices, nothing is repaired that touches a zone or is over a limit.
  claim if succeeds {
    every verdict in result.verdicts {
      verdict.action == :replace or may_repair(shop, job, verdict.panel, verdict.damage)
    }
  }

  // A panel that may not be repaired is given all the true reasons, and no others.
  claim if succeeds {
    every verdict in result.verdicts {
      may_repair(shop, job, verdict.panel, verdict.damage)
        or are_objections(verdict.reasons, shop, job, verdict.panel, verdict.damage)
    }
  }

  // Paintless repair is only chosen if the panel's dents were assessed, and nothing forbids it.
  claim if succeeds {
    every verdict in result.verdicts {
      is_assessed(verdict.paintless, shop, job, verdict.panel, verdict.damage)
        and (verdict.action != :paintless or allows_paintless(verdict.paintless))
    }
  }

  // 3. The bill

  // Each verdict has all the work that follows from it, once each, and nothing else.
  claim if succeeds {
    every verdict in result.verdicts { is_work_for(verdict.work, [verdict.task()], shop) }
  }

  // The bill has the same for all the verdicts together.
  claim if succeeds {
    result.bill.is_for(result.verdicts.map(verdict => verdict.task()), shop)
  }

  // Every charge is at the shop's price, and by those prices, a panel that may be repaired
  // gets the action with the lowest bill that the job's list allows. A bill with none kept is at
  // those prices too.
  claim if succeeds {
    any costs: Map<Task, Price> {
      are_repair_costs(costs, result.verdicts, shop, job)
        and result.bill.is_priced(result.verdicts.map(verdict => verdict.task()), shop, costs)
        and every at, verdict in result.verdicts {
          not may_repair(shop, job, verdict.panel, verdict.damage)
            or follows_costs(
              verdict,
              at,
              result.verdicts.map(other => other.order()),
              shop,
              costs,
              job.keep,
            )
        }
        and if result.with_none_kept is some(other) {
          is_permitted_total(other.total, result.verdicts, shop, job, costs)
        }
    }
  }

  // 4. The total loss

  // The car is written off exactly when the bill reaches the insurer's share of its value.
  claim if succeeds {
    result.is_total_loss == job.is_written_off_by(result.bill.total)
  }

  // The threshold is the lowest bill that would do that.
  claim if succeeds {
    every cost: Money { (cost >= result.threshold) == job.is_written_off_by(cost) }
  }

  // 5. Kept panels

  // Whatever the prices, the customer only loses a kept panel if it may not be repaired.
  claim if succeeds {
    every verdict in result.verdicts {
      if job.keep.has(verdict.panel) and verdict.action == :replace {
        not may_repair(shop, job, verdict.panel, verdict.damage)
      }
    }
  }

  // The customer never loses a kept panel in silence.
  claim if succeeds {
    every verdict in result.verdicts {
      verdict.is_keep_overruled == (job.keep.has(verdict.panel) and verdict.action == :replace)
    }
  }

  // The list is only blamed for a bill that it has raised.
  claim if succeeds and result.with_none_kept is some(other) {
    not job.keep.is_empty()
      and other.total < result.bill.total
      and other.is_total_loss == job.is_written_off_by(other.total)
  }

  shop.check()
  job.check(shop)

  findings = job.damaged_panels().map(name => examine(shop, job, name))
  choices = findings.map(finding => finding.choice)
  repair_costs = price_repairs(shop, findings)
  orders = choose(shop, choices, repair_costs)
  verdicts =
    List.filled_by(findings.size, at => verdict_for(findings[at], at, orders, shop, repair_costs))
  prove verdicts.map(verdict => verdict.order()) == orders

  bill = bill_for(shop, verdicts.map(verdict => verdict.task()), repair_costs)
  threshold = job.threshold()
  is_total_loss = bill.total >= threshold
  with_none_kept = lower_total_with_none_kept(shop, choices, repair_costs, bill.total)
    .map(total => Outcome { total, is_total_loss: total >= threshold })

  // The costs that the claim about prices asks for are `repair_costs`.
  prove are_repair_costs(repair_costs, verdicts, shop, job)
  prove every at, verdict in verdicts {
    not choices[at].permits(:repair)
      or follows_costs(verdict, at, orders, shop, repair_costs, job.keep)
  }

  prove if with_none_kept is some(other) {
    is_permitted_total(other.total, verdicts, shop, job, repair_costs)
  } by {
    prove every at, verdict in verdicts {
      choices[at].panel == verdict.panel
        and choices[at].permits(:repair) == may_repair(shop, job, verdict.panel, verdict.damage)
        and choices[at].permits(:paintless) == allows_paintless(verdict.paintless)
    }
  }

  Estimate { verdicts, bill, threshold, is_total_loss, with_none_kept }
}

// Explains the order at this position, which is for this finding's panel.
fn verdict_for(
  finding: Finding,
  at: Size,
  orders: [Order],
  shop: Shop,
  repair_costs: Map<Task, Price>,
) -> Verdict {
  require at < orders.size

  (choice, order) = (finding.choice, orders[at])
  reasons: List<Reason> = if choice.permits(:repair) {
    [:cost(compare(shop, orders, at, choice, repair_costs))]
  } else {
    finding.objections
  }

  Verdict {
    panel: order.panel,
    action: order.action,
    reasons,
    damage: finding.damage,
    work: work_for(shop, [order.task()]),
    paintless: finding.paintless,
    is_keep_overruled: choice.is_kept and not choice.permits(:repair),
  }
}

// The list can change other panels' verdicts too, so this takes a search of its own.
fn lower_total_with_none_kept(
  shop: Shop,
  choices: [Choice],
  repair_costs: Map<Task, Price>,
  than: Money,
) -> Money? {
  claim if result is some(total) {
    total < than and choices.any(choice => choice.is_kept) and any orders: [Order] {
      are_permitted(orders, choices)
        and is_total_for(total, orders.map(order => order.task()), shop, repair_costs)
    }
  }

  if choices.all(choice => choice.allows(:replace)) { return none }  // This only saves time.

  // If the job would be refused without its list, it has no other bill.
  unlisted = choices.map(choice => Choice { ..choice, is_kept: false })
  total = total_of(shop, choose(shop, unlisted, repair_costs), repair_costs) catch TooCostly {} {
    return none
  }

  if total < than { total } else { none }
}
