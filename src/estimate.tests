import ./choosing { Comparison }
import ./damage { Mark }
import ./drawing { circle, dent, line, tear }
import ./inspection { Excess, ZoneContact }
import ./job { JobError }
import ./sample { job_with, report_on, sample_shop }
import ./shop { Panel, ShopError }

fn verdict_on(panel: Str, marks: [Mark]) -> Verdict {
  estimate(sample_shop(), job_with([(panel, marks)])).verdicts[0]
}

test "a repair is priced for each piece of damage, by its size" {
  verdict = verdict_on("left door", [dent(circle(100, 100, 40)), dent(circle(500, 100, 20))])
  expect verdict.action == :repair
  expect verdict.reasons
    == [:cost(Comparison { bill_if_repaired: 120 + 90 + 75, bill_if_replaced: 720 + 30 + 75 })]
  expect verdict.work == [:repair("left door"), :operation("mix paint")]
}

test "a tiny dent at the edge of a zone means replacement, even if repair is free" {
  var shop = sample_shop()
  shop.materials["plastic"].repair_base = 0
  shop.materials["plastic"].repair_per_mm = 0
  result = estimate(shop, job_with([("front bumper", [dent(circle(1021, 250, 2))])]))
  expect result.verdicts[0].action == :replace
  expect result.verdicts[0].reasons
    == [:forbidden_zone(ZoneContact { mark: 0, zone: "radar window" })]
  expect result.bill.total == 730
}

test "the same damage is judged by each panel's material" {
  marks = [tear(line([(300, 200), (310, 200)]))]
  expect verdict_on("left door", marks).action == :repair
  expect verdict_on("hood", marks).action == :replace
}

test "tears are measured across only within the shop's gap, but their lengths along all add up" {
  around = dent(circle(300, 200, 200))
  (first, second, length) = each(
    (line([(270, 200), (273, 200)]), line([(298, 200), (301, 200)]), 31),
    (line([(270, 200), (273, 200)]), line([(299, 200), (302, 200)]), 6),
    (line([(240, 170), (240, 230)]), line([(360, 170), (360, 230)]), 120),
  )

  verdict = verdict_on("left door", [around, tear(first), tear(second)])
  expect verdict.damage.map(piece => Int(piece.tear_length)) == [length]
  expect verdict.action == if length > 25 { :replace } else { :repair }
}

test "every objection is given" {
  verdict = verdict_on("hood", [dent(circle(700, 500, 200), depth: 7)])
  expect verdict.reasons == [
    :forbidden_zone(ZoneContact { mark: 0, zone: "crush line" }),
    :over_limit(Excess { marks: [0], measure: :size, found: 200, limit: 150 }),
    :over_limit(Excess { marks: [0], measure: :depth, found: 7, limit: 6 }),
  ]
}

test "a panel with many small dents is replaced when that's cheaper" {
  verdict = verdict_on("left door", List.filled_by(10, at => dent(circle(50 + 100 * at, 100, 20))))
  expect verdict.action == :replace
  expect verdict.reasons == [:cost(Comparison { bill_if_repaired: 975, bill_if_replaced: 825 })]
}

test "the car is a total loss from the cent at which the bill reaches the threshold" {
  // This costs 195.
  marks: List<(Text, List<Mark>)> = [("left door", [dent(circle(100, 100, 40))])]
  expect estimate(sample_shop(), job_with(marks, value: 390, percent: 50)).is_total_loss
  expect not estimate(sample_shop(), job_with(marks, value: 390.01, percent: 50)).is_total_loss
}

test "a car isn't written off if some mix of repairs and replacements is under the threshold" {
  // The bumper and the fender only pay to replace together, and the others to repair together.
  var shop = sample_shop()
  shop.operations["rent a puller"] = 900
  for name in ["hood", "left door"] { shop.panels[name].repair_needs.push("rent a puller") }
  result = estimate(
    shop,
    job_with(
      [
        ("front bumper", [dent(circle(200, 250, 200)), dent(circle(500, 250, 200))]),
        ("hood", [dent(circle(300, 200, 4))]),
        ("left door", [dent(circle(100, 100, 20))]),
        ("left fender", [dent(circle(400, 240, 160)), dent(circle(700, 240, 160))]),
      ],
      value: 4500,
      percent: 50,
    ),
  )

  expect result.bill.total == 2205 and not result.is_total_loss
  expect result.verdicts.map(verdict => verdict.action) == [:replace, :repair, :repair, :replace]
}

test "what the panels are called doesn't change the bill" {
  names: List<Text> = each(["a", "b", "c"], ["c", "b", "a"])
  var shop = sample_shop(), marks = List<(Text, List<Mark>)>()
  for (name, price) in [("frame bench", 250), ("weld", 150), ("puller", 150)] {
    shop.operations[name] = Money(price)
  }

  for at, (diameter, to_repair, to_replace) in [
    (180, "frame bench", "weld"),
    (20, "puller", "frame bench"),
    (80, "puller", "frame bench"),
  ] {
    shop.panels[names[at]] = Panel {
      ..shop.panels["left door"],
      repair_needs: [to_repair],
      replacement_cost: 100,
      replacement_needs: [to_replace],
      disturbs: [],
    }

    marks.push((names[at], [dent(circle(200, 200, diameter))]))
  }

  // The first is replaced and welded, and the others are repaired with the puller.
  expect estimate(shop, job_with(marks)).bill.total == 100 + 150 + 90 + 180 + 150
}

test "a car with no marks costs nothing" {
  result = estimate(sample_shop(), job_with([("hood", [])], value: 0.01, percent: 50))
  expect result.verdicts.is_empty() and result.bill.total == 0 and not result.is_total_loss
}

test "a mistake in the shop or the job, or a cost that's too large, is a failure" {
  var shop = sample_shop()
  expect estimate(shop, job_with([("roof", [])])) fails JobError.unknown_panel("roof")
  shop.materials["steel"].repair_per_mm = Money.units(Int.max_value() / 2)
  expect estimate(shop, job_with([("left door", [dent(circle(9, 9, 3))])])) fails TooCostly {}
  shop.parts.clear()
  expect estimate(shop, job_with([])) fails ShopError.unknown_part("hood", "washer jets")
}

test "of two mixes that tie in every way, the panels' names decide" {
  report = """
    left door: REPLACE
      mark 1: 20 mm across, 1 mm deep
      because a repair, though allowed, would raise the bill to 580.00

    right door: REPAIR
      mark 1: 20 mm across, 1 mm deep
      because a repair is allowed, and a replacement would raise the bill to 700.00

    replace left door       150.00
    repair right door        90.00
    welder                  200.00  once for left door, right door
    Total                   440.00
    Total-loss threshold  1,500.00

    Not a total loss: the bill is 1,060.00 under the threshold.

    """

  var shop = sample_shop()
  door = Panel { ..shop.panels["left door"], replacement_cost: 150, disturbs: [] }
  for (name, to_repair, to_replace) in [
    ("left door", "frame bench", "welder"),
    ("right door", "welder", "frame bench"),
  ] {
    shop.operations[to_repair] = 200
    shop.panels[name] = Panel { ..door, repair_needs: [to_repair], replacement_needs: [to_replace] }
  }

  marks = [dent(circle(200, 200, 20))]
  job = job_with([("right door", marks), ("left door", marks)], value: 2000, percent: 75)
  expect report_on(shop, job) == report
}

test "a dent that just touches a zone is replaced, and one that's just at its limits is repaired" {
  report = """
    front bumper: REPLACE
      mark 1: 20 mm across, 1 mm deep
      because mark 1 touches a forbidden zone: radar window

    hood: REPAIR
      mark 1: 150 mm across, 6 mm deep
      because a repair is allowed, and a replacement would raise the bill to 1,635.00

    replace front bumper             380.00
    repair hood                      465.00
    mix paint                         75.00  once for front bumper, hood
    remove and refit front bumper      0.00  included in its replacement
    remove and refit radar            25.00  for front bumper
    calibrate radar                  250.00  for front bumper
    Total                          1,195.00
    Total-loss threshold           1,500.00

    Not a total loss: the bill is 305.00 under the threshold.

    """

  marks: List<(Text, List<Mark>)> = [
    ("front bumper", [dent(circle(1030, 250, 20))]),
    ("hood", [dent(circle(400, 200, 150), depth: 6)]),
  ]

  expect report_on(sample_shop(), job_with(marks, value: 2000, percent: 75)) == report
}

// README.md warns of this.
test "what a panel's own replacement disturbs stays on when it comes off for a neighbor" {
  report = """
    left fender: REPLACE
      mark 1: 50 mm across, 20 mm deep
      because the depth of mark 1 is 20 mm, and the limit is 15 mm

    replace left fender             310.00
    remove and refit front bumper   110.00  for left fender
    remove and refit left headlamp   35.00  for left fender
    mix paint                        75.00  for left fender
    aim headlamps                    40.00  for left fender
    Total                           570.00
    Total-loss threshold            750.00

    Not a total loss: the bill is 180.00 under the threshold.

    """

  var shop = sample_shop()
  shop.parts["front bumper"].disturbs = []
  shop.panels["front bumper"].disturbs = ["radar"]
  marks = [dent(circle(500, 250, 50), depth: 20)]
  expect report_on(shop, job_with([("left fender", marks)], value: 1000, percent: 75)) == report
}

test "a job is too costly if a bill that's weighed overflows, though it wouldn't be chosen" {
  var shop = sample_shop()
  shop.panels["left door"].replacement_cost = 92_233_720_368_547_758
  expect estimate(shop, job_with([("left door", [dent(circle(200, 200, 20))])])) fails TooCostly {}
}
