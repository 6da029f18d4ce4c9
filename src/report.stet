// Words an estimate for people. Marks are numbered from 1 here.
import printf
import unicode
import ./billing { Charge, Task }
import ./choosing { Comparison }
import ./damage { Damage, Tenths }
import ./estimate { Estimate, Reason, Verdict }
import ./inspection { Measure }
import ./money { Money }

must only panic explicitly

pub fn as_text(estimate: Estimate) -> Text {
  var text = ""
  for verdict in estimate.verdicts {
    // Names come from files, and one with a line break in it could pass for another verdict.
    for line in verdict_lines(verdict) { text.add("{printf.replace_control_chars(line)}\n") }
    text.add("\n")
  }

  text + bill_table(estimate) + "\n" + conclusion(estimate) + "\n"
}

fn verdict_lines(verdict: Verdict) -> List<Text> {
  var lines: List<Text> = ["{verdict.panel}: {verdict.action.name.upper_ascii()}"]
  for piece in verdict.damage { lines.push("  {describe_damage(piece)}") }
  for reason in verdict.reasons { lines.push("  because {describe_reason(reason)}") }
  lines
}

fn describe_damage(damage: Damage) -> Text {
  var text = "{name_marks(damage.marks)}: {damage.size} mm across, {in_mm(damage.depth)} deep"
  if damage.crease_length > 0 { text.add(", creased for {damage.crease_length} mm") }
  if damage.tear_length > 0 { text.add(", torn for {damage.tear_length} mm") }
  text
}

fn describe_reason(reason: Reason) -> Text {
  match reason {
    :forbidden_zone(contact) =>
      "{name_marks([contact.mark])} touches a forbidden zone: {contact.zone}"
    :over_limit(excess) => "the {name_measure(excess.measure)} of {name_marks(excess.marks)} is {in_mm(excess.found)}, and the limit is {in_mm(excess.limit)}"
    :cost(comparison) => describe_comparison(comparison)
  }
}

fn describe_comparison(comparison: Comparison) -> Text {
  (repaired, replaced) = (comparison.bill_if_repaired, comparison.bill_if_replaced)
  if replaced < repaired {
    "a repair, though allowed, would raise the bill to {amount(repaired)}"
  } else if replaced > repaired {
    "a repair is allowed, and a replacement would raise the bill to {amount(replaced)}"
  } else {
    "a repair is allowed, and a replacement would cost the same"
  }
}

table name_measure(measure: Measure) -> Str {
  :size          => "size"
  :depth         => "depth"
  :crease_length => "crease length"
  :tear_length   => "tear length"
}

fn name_marks(marks: [Size]) -> Text {
  numbers = marks.map(at => "{at + 1}").join(" + ")
  if marks.size == 1 { "mark {numbers}" } else { "marks {numbers}" }
}

fn bill_table(estimate: Estimate) -> Text {
  var rows = estimate.bill.charges.map(charge => charge_row(charge, estimate.verdicts))
  rows.push(["Total", amount(estimate.bill.total)])
  rows.push(["Total-loss threshold", amount(estimate.threshold)])
  unicode.format_table(rows, [:left, :right])
}

fn charge_row(charge: Charge, verdicts: [Verdict]) -> List<Text> {
  [describe_task(charge.task), amount(charge.cost), explain_task(charge.task, verdicts)]
}

fn describe_task(task: Task) -> Text {
  match task {
    :paintless(panel) => "paintless repair {panel}"
    :repair(panel) => "repair {panel}"
    :replace(panel) => "replace {panel}"
    :refit(part) => "remove and refit {part}"
    :operation(name) => name
  }
}

fn explain_task(task: Task, verdicts: [Verdict]) -> Text {
  match task {
    :paintless(_) | :repair(_) | :replace(_) => ""
    :refit(part) if verdicts.any(verdict => verdict.task() == :replace(part)) =>
      "included in its replacement"
    :refit(_) | :operation(_) => {
      panels =
        verdicts.filter_map(verdict => if verdict.work.has(task) { verdict.panel } else { none })
      if panels.size > 1 { "once for {panels.join(", ")}" } else { "for {panels.join(", ")}" }
    }
  }
}

fn conclusion(estimate: Estimate) -> Text {
  (total, threshold) = (estimate.bill.total, estimate.threshold)
  if not estimate.is_total_loss {
    "Not a total loss: the bill is {difference(threshold, total)} under the threshold."
  } else if total == threshold {
    "TOTAL LOSS: the bill is exactly at the threshold."
  } else {
    "TOTAL LOSS: the bill is {difference(total, threshold)} over the threshold."
  }
}

fn difference(larger: Money, smaller: Money) -> Text {
  amount(larger.checked_sub(smaller) else panic("an estimate has no negative amounts"))
}

fn amount(money: Money) -> Text { money.text().with_commas() }

fn in_mm(length: Tenths) -> Text { "{length.text().without_trailing_zeros()} mm" }
