// Words an estimate for people. Marks are numbered from 1 here.
import printf
import unicode
import ./billing { Charge, Task }
import ./choosing { Comparison }
import ./damage { Damage, Tenths }
import ./inspection { Excess, Measure }
import ./money { Money }
import ./orders { Action }
import ./paintless { Assessment, Failure }
import ./results { Estimate, Outcome, Reason, Verdict }

must only panic explicitly

pub fn as_text(estimate: Estimate) -> Text {
  var text = ""
  for verdict in estimate.verdicts {
    // Names come from files, and one with a line break in it could pass for another verdict.
    for line in verdict_lines(verdict) { text.add("{printf.replace_control_chars(line)}\n") }
    text.add("\n")
  }

  text.add("{bill_table(estimate)}\n{conclusion(estimate)}\n")
  if estimate.with_none_kept is some(outcome) { text.add("{describe_none_kept(outcome)}\n") }
  text
}

fn verdict_lines(verdict: Verdict) -> List<Text> {
  var lines: List<Text> = ["{verdict.panel}: {name_action(verdict.action)}"]
  if verdict.action == :paintless and verdict.paintless is some(assessment) {
    lines.push("  {describe_dents(assessment)}")
  } else {
    for piece in verdict.damage { lines.push("  {describe_damage(piece)}") }
  }

  for reason in verdict.reasons {
    lines.push("  because {describe_reason(reason, verdict.action)}")
  }

  if verdict.paintless?.failure is some(failure) {
    lines.push("  no paintless repair: {describe_failure(failure)}")
  }

  if verdict.is_keep_overruled { lines.push("  it was to be kept, but may not be repaired") }
  lines
}

table name_action(action: Action) -> Str {
  :paintless => "PAINTLESS REPAIR"
  :repair    => "REPAIR"
  :replace   => "REPLACE"
}

fn describe_dents(assessment: Assessment) -> Text {
  dents = assessment.dents
  size = dents.map(dent => dent.size).max() else panic("a damaged panel has a dent")
  depth = dents.map(dent => dent.depth).max() else panic("a damaged panel has a dent")
  count = if dents.size == 1 { "1 dent" } else { "{dents.size} dents" }
  "{count}, {assessment.oversize} oversize, up to {size} mm across and {in_mm(depth)} deep"
}

fn describe_failure(failure: Failure) -> Text {
  match failure {
    :unsuitable_mark(unsuitable) =>
      "{name_marks([unsuitable.mark])} isn't a dent with its paint intact"
    :over_limit(excess) => describe_excess(excess)
    :too_many_dents(count) => "there are {count.found} dents, and the limit is {count.limit}"
  }
}

fn describe_damage(damage: Damage) -> Text {
  var text = "{name_marks(damage.marks)}: {damage.size} mm across, {in_mm(damage.depth)} deep"
  if damage.crease_length > 0 { text.add(", creased for {damage.crease_length} mm") }
  if damage.tear_length > 0 { text.add(", torn for {damage.tear_length} mm") }
  text
}

fn describe_reason(reason: Reason, action: Action) -> Text {
  match reason {
    :forbidden_zone(contact) =>
      "{name_marks([contact.mark])} touches a forbidden zone: {contact.zone}"
    :over_limit(excess) => describe_excess(excess)
    :cost(comparison) => describe_comparison(comparison, action)
  }
}

fn describe_excess(excess: Excess) -> Text {
  "the {name_measure(excess.measure)} of {name_marks(excess.marks)} is {in_mm(excess.found)}, and the limit is {in_mm(excess.limit)}"
}

fn describe_comparison(comparison: Comparison, action: Action) -> Text {
  (repaired, replaced) = (comparison.bill_if_repaired, comparison.bill_if_replaced)
  if comparison.passes_up_a_saving(action) {
    "it's to be kept, though a replacement would lower the bill to {amount(replaced)}"
  } else if comparison.bill_if_paintless is some(paintless) {
    "the bill is {amount(paintless)} with paintless repair, {amount(repaired)} with repair and {amount(replaced)} with replacement"
  } else if replaced < repaired {
    "a repair, though allowed, would raise the bill to {amount(repaired)}"
  } else if replaced > repaired {
    "a repair is allowed, and a replacement would raise the bill to {amount(replaced)}"
  } else {
    "a repair is allowed, and a replacement would cost the same"
  }
}

table name_measure(measure: Measure) -> Str {
  :size          => "size"
  :depth         => "depth"
  :crease_length => "crease length"
  :tear_length   => "tear length"
}

fn name_marks(marks: [Size]) -> Text {
  numbers = marks.map(at => "{at + 1}").join(" + ")
  if marks.size == 1 { "mark {numbers}" } else { "marks {numbers}" }
}

fn bill_table(estimate: Estimate) -> Text {
  var rows = estimate.bill.charges.map(charge => charge_row(charge, estimate.verdicts))
  rows.push(["Total", amount(estimate.bill.total)])
  rows.push(["Total-loss threshold", amount(estimate.threshold)])
  unicode.format_table(rows, [:left, :right])
}

fn charge_row(charge: Charge, verdicts: [Verdict]) -> List<Text> {
  [describe_task(charge.task), amount(charge.cost), explain_task(charge.task, verdicts)]
}

fn describe_task(task: Task) -> Text {
  match task {
    :paintless(panel) => "paintless repair {panel}"
    :repair(panel) => "repair {panel}"
    :replace(panel) => "replace {panel}"
    :refit(part) => "remove and refit {part}"
    :operation(name) => name
  }
}

fn explain_task(task: Task, verdicts: [Verdict]) -> Text {
  match task {
    :paintless(_) | :repair(_) | :replace(_) => ""
    :refit(part) if verdicts.any(verdict => verdict.task() == :replace(part)) =>
      "included in its replacement"
    :refit(_) | :operation(_) => {
      panels =
        verdicts.filter_map(verdict => if verdict.work.has(task) { verdict.panel } else { none })
      if panels.size > 1 { "once for {panels.join(", ")}" } else { "for {panels.join(", ")}" }
    }
  }
}

fn conclusion(estimate: Estimate) -> Text {
  (total, threshold) = (estimate.bill.total, estimate.threshold)
  if not estimate.is_total_loss {
    "Not a total loss: the bill is {difference(threshold, total)} under the threshold."
  } else if total == threshold {
    "TOTAL LOSS: the bill is exactly at the threshold."
  } else {
    "TOTAL LOSS: the bill is {difference(total, threshold)} over the threshold."
  }
}

fn describe_none_kept(outcome: Outcome) -> Text {
  verb = if outcome.is_total_loss { "is" } else { "is not" }
  "With no panels kept, the bill would be {amount(outcome.total)}, which {verb} a total loss."
}

fn difference(larger: Money, smaller: Money) -> Text {
  amount(larger.checked_sub(smaller) else panic("an estimate has no negative amounts"))
}

fn amount(money: Money) -> Text { money.text().with_commas() }

fn in_mm(length: Tenths) -> Text { "{length.text().without_trailing_zeros()} mm" }
