// Jobs that list panels to keep: first whole reports, and then rules that hold on made-up cars.
import json
import ./damage { Mark }
import ./drawing { circle, dent, ding, line, tear }
import ./estimate { estimate }
import ./job { Job }
import ./money { Money, TooCostly }
import ./random_cars { car_with_list }
import ./report { as_text }
import ./sample { hail_shop, job_with, report_on, sample_shop }

fn dented_door(diameter: Int = 250) -> (Text, List<Mark>) {
  ("left door", [dent(circle(200, 200, diameter), 3), dent(circle(700, 200, diameter), 3)])
}

fn dented_bumper() -> (Text, List<Mark>) {
  ("front bumper", [dent(circle(300, 250, 350), 3), dent(circle(1400, 250, 350), 3)])
}

test "a kept panel is repaired, and the report says what a replacement would save" {
  report = """
    left door: REPAIR
      mark 1: 250 mm across, 3 mm deep
      mark 2: 250 mm across, 3 mm deep
      because it's to be kept, though a replacement would lower the bill to 825.00

    repair left door        870.00
    mix paint                75.00  for left door
    Total                   945.00
    Total-loss threshold  6,000.00

    Not a total loss: the bill is 5,055.00 under the threshold.
    With no panels kept, the bill would be 825.00, which is not a total loss.

    """

  job = job_with([dented_door()], keep: ["left door"], value: 8000, percent: 75)
  expect report_on(sample_shop(), job) == report
}

test "a name may be repeated or have no marks, and a panel that isn't listed goes by cost" {
  report = """
    hood: REPAIR
      mark 1: 60 mm across, 3 mm deep
      because a repair is allowed, and a replacement would raise the bill to 1,730.00

    left door: REPLACE
      mark 1: 250 mm across, 3 mm deep
      mark 2: 250 mm across, 3 mm deep
      because a repair, though allowed, would raise the bill to 1,185.00

    repair hood                     240.00
    replace left door               720.00
    mix paint                        75.00  once for hood, left door
    remove and refit left mirror     30.00  for left door
    Total                         1,065.00
    Total-loss threshold          6,000.00

    Not a total loss: the bill is 4,935.00 under the threshold.

    """

  marks: List<(Text, List<Mark>)> = [
    dented_door(),
    ("hood", [dent(circle(400, 200, 60), 3)]),
    ("left fender", []),
  ]
  job = job_with(marks, keep: ["hood", "left fender", "hood"], value: 8000, percent: 75)
  expect report_on(sample_shop(), job) == report
}

test "keeping one panel can change another's verdict" {
  report = """
    front bumper: REPAIR
      mark 1: 350 mm across, 3 mm deep
      mark 2: 350 mm across, 3 mm deep
      because it's to be kept, though a replacement would lower the bill to 1,300.00

    left fender: REPAIR
      mark 1: 150 mm across, 3 mm deep
      mark 2: 150 mm across, 3 mm deep
      because a repair is allowed, and a replacement would raise the bill to 1,645.00

    repair front bumper     800.00
    repair left fender      570.00
    mix paint                75.00  once for front bumper, left fender
    Total                 1,445.00
    Total-loss threshold  6,000.00

    Not a total loss: the bill is 4,555.00 under the threshold.
    With no panels kept, the bill would be 1,115.00, which is not a total loss.

    """

  fender: List<Mark> = [dent(circle(250, 260, 150), 3), dent(circle(600, 230, 150), 3)]
  marks: List<(Text, List<Mark>)> = [dented_bumper(), ("left fender", fender)]
  job = job_with(marks, keep: ["front bumper"], value: 8000, percent: 75)
  expect report_on(sample_shop(), job) == report
}

test "a kept panel still comes off where other work disturbs it" {
  report = """
    front bumper: REPAIR
      mark 1: 350 mm across, 3 mm deep
      mark 2: 350 mm across, 3 mm deep
      because it's to be kept, though a replacement would lower the bill to 1,115.00

    left fender: REPLACE
      mark 1: 150 mm across, 16 mm deep
      because the depth of mark 1 is 16 mm, and the limit is 15 mm

    repair front bumper               800.00
    replace left fender               310.00
    mix paint                          75.00  once for front bumper, left fender
    remove and refit front bumper     110.00  for left fender
    remove and refit left headlamp     35.00  for left fender
    remove and refit radar             25.00  for left fender
    aim headlamps                      40.00  for left fender
    calibrate radar                   250.00  for left fender
    Total                           1,645.00
    Total-loss threshold            6,000.00

    Not a total loss: the bill is 4,355.00 under the threshold.
    With no panels kept, the bill would be 1,115.00, which is not a total loss.

    """

  fender: List<Mark> = [dent(circle(500, 230, 150), 16)]
  marks: List<(Text, List<Mark>)> = [dented_bumper(), ("left fender", fender)]
  job = job_with(marks, keep: ["front bumper"], value: 8000, percent: 75)
  expect report_on(sample_shop(), job) == report
}

test "keeping a panel can make the car a total loss" {
  report = """
    left door: REPAIR
      mark 1: 250 mm across, 3 mm deep
      mark 2: 250 mm across, 3 mm deep
      because it's to be kept, though a replacement would lower the bill to 825.00

    repair left door      870.00
    mix paint              75.00  for left door
    Total                 945.00
    Total-loss threshold  945.00

    TOTAL LOSS: the bill is exactly at the threshold.
    With no panels kept, the bill would be 825.00, which is not a total loss.

    """

  job = job_with([dented_door()], keep: ["left door"], value: 1260, percent: 75)
  expect report_on(sample_shop(), job) == report
}

test "the report gives the bill with no list, even where no single verdict shows a cost" {
  report = """
    front bumper: REPAIR
      mark 1: 250 mm across, 1 mm deep
      mark 2: 250 mm across, 1 mm deep
      because a repair is allowed, and a replacement would raise the bill to 1,450.00

    left fender: REPAIR
      mark 1: 200 mm across, 1 mm deep
      mark 2: 200 mm across, 1 mm deep
      because a repair is allowed, and a replacement would raise the bill to 1,445.00

    repair front bumper     600.00
    repair left fender      720.00
    mix paint                75.00  once for front bumper, left fender
    Total                 1,395.00
    Total-loss threshold  1,200.00

    TOTAL LOSS: the bill is 195.00 over the threshold.
    With no panels kept, the bill would be 1,115.00, which is not a total loss.

    """

  marks: List<(Text, List<Mark>)> = [
    ("left fender", [dent(circle(100, 300, 200)), dent(circle(900, 300, 200))]),
    ("front bumper", [dent(circle(200, 200, 250)), dent(circle(1500, 200, 250))]),
  ]

  job = job_with(marks, keep: ["left fender"], value: 1600, percent: 75)
  expect report_on(sample_shop(), job) == report
}

test "a kept panel gets paintless or ordinary repair, with the same line for either" {
  report = """
    left door: REPAIR
      mark 1: 20 mm across, 1 mm deep
      mark 2: 20 mm across, 1 mm deep
      mark 3: 20 mm across, 1 mm deep
      because it's to be kept, though a replacement would lower the bill to 455.00
      no paintless repair: there are 3 dents, and the limit is 2

    roof rail: PAINTLESS REPAIR
      3 dents, 0 oversize, up to 20 mm across and 1 mm deep
      because it's to be kept, though a replacement would lower the bill to 445.00

    repair left door              270.00
    paintless repair roof rail     70.00
    mix paint                      75.00  for left door
    remove and refit headliner    120.00  for roof rail
    check airbags                  30.00  for roof rail
    Total                         565.00
    Total-loss threshold        6,000.00

    Not a total loss: the bill is 5,435.00 under the threshold.
    With no panels kept, the bill would be 335.00, which is not a total loss.

    """

  var shop = hail_shop()
  shop.panels["left door"].replacement_cost = 160
  shop.panels["roof rail"].replacement_cost = 100
  rail = List.filled_by(3, at => ding(circle(200 + 400 * at, 75, 20)))
  door = List.filled_by(3, at => ding(circle(200 + 300 * at, 300, 20)))
  marks: List<(Text, List<Mark>)> = [("roof rail", rail), ("left door", door)]
  job = job_with(marks, keep: ["roof rail", "left door"], value: 8000, percent: 75)
  expect report_on(shop, job) == report
}

test "a kept panel reads as any other if a replacement would cost the same" {
  report = """
    left door: REPAIR
      mark 1: 210 mm across, 3 mm deep
      mark 2: 210 mm across, 3 mm deep
      because a repair is allowed, and a replacement would cost the same

    repair left door        750.00
    mix paint                75.00  for left door
    Total                   825.00
    Total-loss threshold  6,000.00

    Not a total loss: the bill is 5,175.00 under the threshold.

    """

  job = job_with([dented_door(210)], keep: ["left door"], value: 8000, percent: 75)
  expect report_on(sample_shop(), job) == report
}

test "a replacement has to beat the repair that's chosen, and not just the other one" {
  // Paintless repair costs 80, a repair 165, and a replacement needs paint for 75.
  (price, reason) = each(
    (4_99, "it's to be kept, though a replacement would lower the bill to 79.99"),
    (
      5_00,
      "the bill is 80.00 with paintless repair, 165.00 with repair and 80.00 with replacement",
    ),
    (
      5_01,
      "the bill is 80.00 with paintless repair, 165.00 with repair and 80.01 with replacement",
    ),
  )

  var shop = hail_shop()
  shop.panels["left door"].replacement_cost = Money.units(price)
  job = job_with([("left door", [ding(circle(100, 100, 20))])], keep: ["left door"])
  expect report_on(shop, job).contains("\n  because {reason}\n")
}

test "the report says when a kept panel may not be repaired" {
  report = """
    left door: REPLACE
      mark 1: 50 mm across, 1 mm deep
      because mark 1 touches a forbidden zone: impact beam
      it was to be kept, but may not be repaired

    replace left door               720.00
    remove and refit left mirror     30.00  for left door
    mix paint                        75.00  for left door
    Total                           825.00
    Total-loss threshold          1,500.00

    Not a total loss: the bill is 675.00 under the threshold.

    """

  marks: List<(Text, List<Mark>)> = [("left door", [dent(circle(200, 460, 50))])]
  job = job_with(marks, keep: ["left door"], value: 2000, percent: 75)
  expect report_on(sample_shop(), job) == report
}

test "a list may be overruled for one panel, and raise the bill for another" {
  report = """
    hood: REPLACE
      mark 1: 50 mm across, 7 mm deep
      because the depth of mark 1 is 7 mm, and the limit is 6 mm
      it was to be kept, but may not be repaired

    left door: REPAIR
      mark 1: 250 mm across, 3 mm deep
      mark 2: 250 mm across, 3 mm deep
      because it's to be kept, though a replacement would lower the bill to 1,730.00

    replace hood                    890.00
    repair left door                870.00
    remove and refit washer jets     15.00  for hood
    mix paint                        75.00  once for hood, left door
    Total                         1,850.00
    Total-loss threshold          1,730.00

    TOTAL LOSS: the bill is 120.00 over the threshold.
    With no panels kept, the bill would be 1,730.00, which is a total loss.

    """

  marks: List<(Text, List<Mark>)> = [dented_door(), ("hood", [dent(circle(400, 250, 50), 7)])]
  job = job_with(marks, keep: ["hood", "left door"], value: 1730, percent: 100)
  expect report_on(sample_shop(), job) == report
}

test "a listed panel is still replaced for a zone or a limit, and the rest of the list holds" {
  mark = each(
    dent(circle(700, 550, 10)),
    dent(circle(400, 200, 151)),
    dent(circle(400, 200, 20), depth: 6.1),
    tear(line([(300, 200), (301, 200)])),
  )

  marks: List<(Text, List<Mark>)> = [dented_door(), ("hood", [mark])]
  result = estimate(sample_shop(), job_with(marks, keep: ["hood", "left door"]))
  expect result.verdicts.map(verdict => verdict.action) == [:replace, :repair]
  var unlisted = estimate(sample_shop(), job_with(marks, keep: ["left door"]))
  expect not json.encode(unlisted).contains("overruled")
  unlisted.verdicts[0].is_keep_overruled = true
  expect result == unlisted
  expect json.encode(result).contains(`,"is_keep_overruled":true},{"panel":"left door",`)
}

test "a kept panel's JSON has the bill each way, and the bill with none kept" {
  job = job_with([dented_door()], keep: ["left door"], value: 8000, percent: 75)
  result = estimate(sample_shop(), job)
  expect json.encode(result).starts_with(
    `{"verdicts":[{"panel":"left door","action":"repair","reasons":`
      + `[{"reason":"cost","bill_if_repaired":945.00,"bill_if_replaced":825.00}],"damage":`
  )
  expect json.encode(result)
    .ends_with(`"is_total_loss":false,"with_none_kept":{"total":825.00,"is_total_loss":false}}`)
}

test "a list that costs nothing adds nothing to the JSON" {
  marks: List<(Text, List<Mark>)> = [dented_door(each(200, 210))]
  encoded = json.encode(estimate(sample_shop(), job_with(marks, keep: ["left door", "hood"])))
  expect encoded == json.encode(estimate(sample_shop(), job_with(marks)))
  expect not encoded.contains("kep") and not encoded.contains("keep")
}

test "the bill with no list is a total loss from the cent at which it reaches the threshold" {
  (value, verb) = each((1100_00, "is"), (1100_01, "is not"))
  job = job_with([dented_door()], keep: ["left door"], value: Money.units(value), percent: 75)
  expect report_on(sample_shop(), job)
    .ends_with("\nWith no panels kept, the bill would be 825.00, which {verb} a total loss.\n")
}

test "a job that's only too costly without its list still gets its estimate" {
  // Any one replacement fits on a bill, but no two do.
  var shop = sample_shop()
  names: List<Text> = ["hood", "left door", "left fender"]
  for at, name in names {
    shop.operations["crane {at}"] = Money.units(Int.max_value() / 10 * 4)
    shop.panels[name].replacement_cost = 0
    shop.panels[name].replacement_needs = ["crane {at}", "crane {(at + 1) % 3}"]
  }

  marks: List<(Text, List<Mark>)> = names.map(name => (name, [dent(circle(400, 200, 60))]))
  expect estimate(shop, job_with(marks)) fails TooCostly {}
  result = estimate(shop, job_with(marks, keep: names))
  expect result.bill.total == 240 + 150 + 150 + 75 and result.with_none_kept is none
}

// What the report has after its conclusion, checked against a run of the same job with no list.
fn checked_last_line(seed: u64) -> Text? {
  (shop, job) = car_with_list(seed)
  (result, unlisted) = (estimate(shop, job), estimate(shop, Job { ..job, keep: [] }))
  var expected = List<Text>()
  if unlisted.bill.total < result.bill.total {
    bill = unlisted.bill.total.text().with_commas()
    verb = if unlisted.is_total_loss { "is" } else { "is not" }
    expected.push("With no panels kept, the bill would be {bill}, which {verb} a total loss.")
  }

  expect (result.with_none_kept is not none) == (expected.size == 1)
  text = as_text(result)
  last_block = text.split_text("\n\n").last() else panic("a report isn't empty")
  expect last_block.lines()[1..].map(line => "{line}") == expected
  expected.first()
}

test "the report gives the bill with no list just if that's lower" (seed: u64) {
  _ = checked_last_line(seed)
}

test "the made-up lists reach each way for a report to end" {
  var seen = Map<Text, Int>()
  for seed in 0..300 {
    seen.increment(match checked_last_line(u64(seed)) {
      none => "no line"
      some(line) => if line.ends_with("is a total loss.") { "total loss" } else { "worth mending" }
    })
  }

  expect seen.size == 3 and seen.values().all(count => count >= 10)
}

test "keeping one more panel never lowers a bill, or changes how damage is judged" (seed: u64) {
  var (shop, job) = car_with_list(seed)
  var result = estimate(shop, job)
  while job.keep.pop() is not none {
    without = estimate(shop, job)
    expect without.bill.total <= result.bill.total
    expect without.verdicts.map(verdict => (verdict.damage, verdict.paintless))
      == result.verdicts.map(verdict => (verdict.damage, verdict.paintless))
    result = without
  }
}
