import ./damage { Mark }
import ./drawing { circle, dent }
import ./estimate { estimate }
import ./job { Job, Value }
import ./sample { sample_job, sample_report, sample_shop }

test "the sample job" {
  expect as_text(estimate(sample_shop(), sample_job())) == sample_report
}

fn report_on_door(marks: [Mark], vehicle_value: Value = 1000) -> Text {
  job = Job { vehicle_value, total_loss_percent: 100, marks: Map.of_pairs([("left door", marks)]) }
  as_text(estimate(sample_shop(), job))
}

test "the conclusion says how far the bill is from the threshold" {
  marks = [dent(circle(100, 100, 40))]  // This costs 195.
  expect report_on_door(marks, 195.01)
    .ends_with("Not a total loss: the bill is 0.01 under the threshold.\n")
  expect report_on_door(marks, 195).ends_with("TOTAL LOSS: the bill is exactly at the threshold.\n")
  expect report_on_door(marks, 194.99)
    .ends_with("TOTAL LOSS: the bill is 0.01 over the threshold.\n")
}

test "a choice by cost gives the bill that was avoided" {
  small = List.filled_by(10, at => dent(circle(50 + 100 * at, 100, 15)))
  expect report_on_door(small)
    .contains("because a repair, though allowed, would raise the bill to 900.00\n")
  tied = List.filled_by(10, at => dent(circle(50 + 100 * at, 100, 10)))
  expect report_on_door(tied)
    .contains("because a repair is allowed, and a replacement would cost the same\n")
}

test "a name can't add a line to the report" {
  var shop = sample_shop()
  shop.panels["hood"].forbidden_zones["x\nhood: REPAIR"] = circle(350, 250, 10)
  expect not as_text(estimate(shop, sample_job())).lines().has("hood: REPAIR")
}
