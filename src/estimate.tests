import ./damage { Mark }
import ./drawing { circle, dent, line, tear }
import ./job { JobError }
import ./sample { job_with, sample_shop }
import ./shop { Panel, ShopError }

fn verdict_on(panel: Str, marks: [Mark]) -> Verdict {
  estimate(sample_shop(), job_with([(panel, marks)])).verdicts[0]
}

test "a repair is priced for each piece of damage, by its size" {
  verdict = verdict_on("left door", [dent(circle(100, 100, 40)), dent(circle(500, 100, 20))])
  expect verdict.action == :repair
  expect verdict.reasons
    == [:cost(Comparison { bill_if_repaired: 120 + 90 + 75, bill_if_replaced: 720 + 30 + 75 })]
  expect verdict.work == [:repair("left door"), :operation("mix paint")]
}

test "a tiny dent at the edge of a zone means replacement, even if repair is free" {
  var shop = sample_shop()
  shop.materials["plastic"].repair_base = 0
  shop.materials["plastic"].repair_per_mm = 0
  result = estimate(shop, job_with([("front bumper", [dent(circle(1021, 250, 2))])]))
  expect result.verdicts[0].action == :replace
  expect result.verdicts[0].reasons
    == [:forbidden_zone(ZoneContact { mark: 0, zone: "radar window" })]
  expect result.bill.total == 730
}

test "the same damage is judged by each panel's material" {
  marks = [tear(line([(300, 200), (310, 200)]))]
  expect verdict_on("left door", marks).action == :repair
  expect verdict_on("hood", marks).action == :replace
}

test "tears are measured across only within the shop's gap, but their lengths along all add up" {
  around = dent(circle(300, 200, 200))
  (first, second, length) = each(
    (line([(270, 200), (273, 200)]), line([(298, 200), (301, 200)]), 31),
    (line([(270, 200), (273, 200)]), line([(299, 200), (302, 200)]), 6),
    (line([(240, 170), (240, 230)]), line([(360, 170), (360, 230)]), 120),
  )

  verdict = verdict_on("left door", [around, tear(first), tear(second)])
  expect verdict.damage.map(piece => Int(piece.tear_length)) == [length]
  expect verdict.action == if length > 25 { :replace } else { :repair }
}

test "every objection is given" {
  verdict = verdict_on("hood", [dent(circle(700, 500, 200), depth: 7)])
  expect verdict.reasons == [
    :forbidden_zone(ZoneContact { mark: 0, zone: "crush line" }),
    :over_limit(Excess { marks: [0], measure: :size, found: 200, limit: 150 }),
    :over_limit(Excess { marks: [0], measure: :depth, found: 7, limit: 6 }),
  ]
}

test "a panel with many small dents is replaced when that's cheaper" {
  verdict = verdict_on("left door", List.filled_by(10, at => dent(circle(50 + 100 * at, 100, 20))))
  expect verdict.action == :replace
  expect verdict.reasons == [:cost(Comparison { bill_if_repaired: 975, bill_if_replaced: 825 })]
}

test "the car is a total loss from the cent at which the bill reaches the threshold" {
  // This costs 195.
  marks: List<(Text, List<Mark>)> = [("left door", [dent(circle(100, 100, 40))])]
  expect estimate(sample_shop(), job_with(marks, value: 390, percent: 50)).is_total_loss
  expect not estimate(sample_shop(), job_with(marks, value: 390.01, percent: 50)).is_total_loss
}

test "a car isn't written off if some mix of repairs and replacements is under the threshold" {
  // The bumper and the fender only pay to replace together, and the others to repair together.
  var shop = sample_shop()
  shop.operations["rent a puller"] = 900
  for name in ["hood", "left door"] { shop.panels[name].repair_needs.push("rent a puller") }
  result = estimate(
    shop,
    job_with(
      [
        ("front bumper", [dent(circle(200, 250, 200)), dent(circle(500, 250, 200))]),
        ("hood", [dent(circle(300, 200, 4))]),
        ("left door", [dent(circle(100, 100, 20))]),
        ("left fender", [dent(circle(400, 240, 160)), dent(circle(700, 240, 160))]),
      ],
      value: 4500,
      percent: 50,
    ),
  )

  expect result.bill.total == 2205 and not result.is_total_loss
  expect result.verdicts.map(verdict => verdict.action) == [:replace, :repair, :repair, :replace]
}

test "what the panels are called doesn't change the bill" {
  names: List<Text> = each(["a", "b", "c"], ["c", "b", "a"])
  var shop = sample_shop(), marks = List<(Text, List<Mark>)>()
  for (name, price) in [("frame bench", 250), ("weld", 150), ("puller", 150)] {
    shop.operations[name] = Money(price)
  }

  for at, (diameter, to_repair, to_replace) in [
    (180, "frame bench", "weld"),
    (20, "puller", "frame bench"),
    (80, "puller", "frame bench"),
  ] {
    shop.panels[names[at]] = Panel {
      ..shop.panels["left door"],
      repair_needs: [to_repair],
      replacement_cost: 100,
      replacement_needs: [to_replace],
      disturbs: [],
    }

    marks.push((names[at], [dent(circle(200, 200, diameter))]))
  }

  // The first is replaced and welded, and the others are repaired with the puller.
  expect estimate(shop, job_with(marks)).bill.total == 100 + 150 + 90 + 180 + 150
}

test "a car with no marks costs nothing" {
  result = estimate(sample_shop(), job_with([("hood", [])], value: 0.01, percent: 50))
  expect result.verdicts.is_empty() and result.bill.total == 0 and not result.is_total_loss
}

test "a mistake in the shop or the job, or a cost that's too large, is a failure" {
  var shop = sample_shop()
  expect estimate(shop, job_with([("roof", [])])) fails JobError.unknown_panel("roof")
  shop.materials["steel"].repair_per_mm = Money.units(Int.max_value() / 2)
  expect estimate(shop, job_with([("left door", [dent(circle(9, 9, 3))])])) fails TooCostly {}
  shop.parts.clear()
  expect estimate(shop, job_with([])) fails ShopError.unknown_part("hood", "washer jets")
}
