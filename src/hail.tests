// Cars with hail damage: first whole reports, most of them from the shop in
// examples/hail-shop.json, and then rules that hold on made-up cars.
import random
import ./damage { Mark }
import ./drawing { circle, crease, dent, ding, line }
import ./estimate { estimate }
import ./random_cars { hail_car, random_keep }
import ./sample { hail_shop, job_with, report_on, sample_shop }
import ./shop { Paintless, Panel, Part, PriceRow }

// Small dents in a row, with their paint intact.
fn row_of(count: Size, y: Int, step: Int) -> List<Mark> {
  List.filled_by(count, at => ding(circle(100 + step * at, y, 20)))
}

test "a mark that rules it out is named, unless a zone does or no paint is intact" {
  report = """
    hood: REPLACE
      mark 1: 20 mm across, 1 mm deep
      because mark 1 touches a forbidden zone: crush line

    left door: REPAIR
      mark 1: 20 mm across, 1 mm deep
      mark 2: 20 mm across, 1 mm deep
      because a repair is allowed, and a replacement would raise the bill to 1,985.00
      no paintless repair: mark 2 isn't a dent with its paint intact

    roof: REPAIR
      mark 1: 40 mm across, 1 mm deep, creased for 40 mm
      mark 2: 20 mm across, 1 mm deep
      because a repair is allowed, and a replacement would raise the bill to 3,635.00
      no paintless repair: mark 1 isn't a dent with its paint intact

    roof rail: REPAIR
      mark 1: 20 mm across, 1 mm deep
      because a repair is allowed, and a replacement would raise the bill to 2,255.00

    replace hood            890.00
    repair left door        180.00
    repair roof             210.00
    repair roof rail         90.00
    mix paint                75.00  once for hood, left door, roof, roof rail
    Total                 1,445.00
    Total-loss threshold  3,000.00

    Not a total loss: the bill is 1,555.00 under the threshold.

    """

  creased = Mark { ..crease(line([(100, 100), (140, 100)])), paint_intact: true }
  marks: List<(Text, List<Mark>)> = [
    ("hood", [ding(circle(300, 510, 20))]),
    ("left door", [ding(circle(100, 100, 20)), dent(circle(500, 100, 20))]),
    ("roof", [creased, dent(circle(600, 600, 20))]),
    ("roof rail", [dent(circle(100, 70, 20))]),
  ]

  expect report_on(hail_shop(), job_with(marks, value: 4000, percent: 75)) == report
}

test "the first limit that rules it out is named" {
  report = """
    hood: REPLACE
      mark 1: 20 mm across, 1 mm deep
      mark 2: 20 mm across, 1 mm deep
      mark 3: 20 mm across, 1 mm deep
      mark 4: 20 mm across, 1 mm deep
      mark 5: 20 mm across, 1 mm deep
      mark 6: 20 mm across, 1 mm deep
      mark 7: 20 mm across, 1 mm deep
      because a repair, though allowed, would raise the bill to 1,461.50
      no paintless repair: there are 7 dents, and the limit is 6

    left door: REPAIR
      mark 1: 20 mm across, 3.1 mm deep
      mark 2: 61 mm across, 1 mm deep
      because a repair is allowed, and a replacement would raise the bill to 1,850.00
      no paintless repair: the depth of mark 1 is 3.1 mm, and the limit is 3 mm

    roof: REPAIR
      marks 1 + 2: 70 mm across, 4 mm deep
      because a repair is allowed, and a replacement would raise the bill to 3,606.50
      no paintless repair: the size of marks 1 + 2 is 70 mm, and the limit is 60 mm

    replace hood            890.00
    repair left door        241.50
    repair roof             165.00
    mix paint                75.00  once for hood, left door, roof
    Total                 1,371.50
    Total-loss threshold  3,000.00

    Not a total loss: the bill is 1,628.50 under the threshold.

    """

  marks: List<(Text, List<Mark>)> = [
    ("hood", row_of(7, y: 200, step: 100)),
    ("left door", [ding(circle(100, 100, 20), depth: 3.1), ding(circle(500, 100, 61))]),
    ("roof", [ding(circle(100, 100, 40)), ding(circle(130, 100, 40), depth: 4)]),
  ]

  expect report_on(hail_shop(), job_with(marks, value: 4000, percent: 75)) == report
}

test "two paintless repairs share the headliner" {
  report = """
    roof: PAINTLESS REPAIR
      2 dents, 0 oversize, up to 20 mm across and 1 mm deep
      because the bill is 365.00 with paintless repair, 475.00 with repair and 2,695.00 with replacement

    roof rail: PAINTLESS REPAIR
      2 dents, 0 oversize, up to 20 mm across and 1 mm deep
      because the bill is 365.00 with paintless repair, 550.00 with repair and 1,270.00 with replacement

    paintless repair roof         125.00
    paintless repair roof rail     70.00
    remove and refit headliner    120.00  once for roof, roof rail
    polish                         20.00  for roof
    check airbags                  30.00  once for roof, roof rail
    Total                         365.00
    Total-loss threshold        3,000.00

    Not a total loss: the bill is 2,635.00 under the threshold.

    """

  marks: List<(Text, List<Mark>)> = [
    ("roof", row_of(2, y: 100, step: 500)),
    ("roof rail", row_of(2, y: 70, step: 500)),
  ]

  expect report_on(hail_shop(), job_with(marks, value: 4000, percent: 75)) == report
}

test "paintless repair wins a tie, and where it loses, all three bills are still given" {
  report = """
    left door: PAINTLESS REPAIR
      1 dent, 0 oversize, up to 20 mm across and 1 mm deep
      because the bill is 255.00 with paintless repair, 255.00 with repair and 885.00 with replacement

    roof: REPAIR
      mark 1: 20 mm across, 1 mm deep
      because the bill is 385.00 with paintless repair, 255.00 with repair and 2,565.00 with replacement

    paintless repair left door     90.00
    repair roof                    90.00
    mix paint                      75.00  for roof
    Total                         255.00
    Total-loss threshold        3,000.00

    Not a total loss: the bill is 2,745.00 under the threshold.

    """

  var shop = hail_shop()
  if edit shop.panels["left door"].paintless is some(terms) { terms.prices[0].price = 90 }
  marks = [ding(circle(100, 100, 20))]
  job = job_with([("roof", marks), ("left door", marks)], value: 4000, percent: 75)
  expect report_on(shop, job) == report
}

test "small dents that merge into too large a piece mean replacement, which covers a refit" {
  report = """
    hood: REPLACE
      marks 1 + 2 + 3 + 4 + 5: 180 mm across, 1 mm deep
      because the size of marks 1 + 2 + 3 + 4 + 5 is 180 mm, and the limit is 150 mm

    roof rail: PAINTLESS REPAIR
      1 dent, 0 oversize, up to 20 mm across and 1 mm deep
      because the bill is 1,035.00 with paintless repair, 1,055.00 with repair and 1,865.00 with replacement

    replace hood                  890.00
    paintless repair roof rail     70.00
    mix paint                      75.00  for hood
    remove and refit hood           0.00  included in its replacement
    Total                       1,035.00
    Total-loss threshold        3,000.00

    Not a total loss: the bill is 1,965.00 under the threshold.

    """

  var shop = hail_shop()
  shop.parts["hood"] = Part { refit_cost: 55 }
  shop.parts["roof rail"] = Part { refit_cost: 500 }
  if edit shop.panels["roof rail"].paintless is some(terms) { terms.disturbs = ["hood"] }
  marks: List<(Text, List<Mark>)> = [
    ("hood", row_of(5, y: 200, step: 40)),
    ("roof rail", [ding(circle(100, 70, 20))]),
  ]
  expect report_on(shop, job_with(marks, value: 4000, percent: 75)) == report
}

test "the greatest size and the greatest depth may be those of different dents" {
  marks = [ding(circle(100, 100, 42)), ding(circle(300, 100, 9), depth: 2)]
  expect report_on(hail_shop(), job_with([("left door", marks)]))
    .contains("\n  2 dents, 1 oversize, up to 42 mm across and 2 mm deep\n")
}

test "of two mixes with paintless repair that tie in every way, the panels' names decide" {
  report = """
    left door: PAINTLESS REPAIR
      1 dent, 0 oversize, up to 20 mm across and 1 mm deep
      because the bill is 370.00 with paintless repair, 580.00 with repair and 1,115.00 with replacement

    right door: REPAIR
      mark 1: 20 mm across, 1 mm deep
      because the bill is 560.00 with paintless repair, 370.00 with repair and 1,105.00 with replacement

    paintless repair left door     80.00
    repair right door              90.00
    heat lamp                     200.00  once for left door, right door
    Total                         370.00
    Total-loss threshold        1,500.00

    Not a total loss: the bill is 1,130.00 under the threshold.

    """

  var shop = sample_shop()
  for (name, to_repair, to_push_out) in [
    ("left door", "glue puller", "heat lamp"),
    ("right door", "heat lamp", "glue puller"),
  ] {
    paintless = Paintless {
      size: 60,
      depth: 3,
      prices: [PriceRow { up_to: 5, price: 80 }],
      oversize_above: 30,
      oversize_cost: 40,
      needs: [to_push_out],
    }

    shop.operations[to_repair] = 200
    shop.panels[name] = Panel { ..shop.panels["left door"], repair_needs: [to_repair], paintless }
  }

  marks = [ding(circle(200, 200, 20))]
  job = job_with([("right door", marks), ("left door", marks)], value: 2000, percent: 75)
  expect report_on(shop, job) == report
}

test "offering paintless repair never raises a bill" (seed: u64) {
  var rng = random.new(seed)
  var (shop, job) = hail_car(edit rng)
  if each(false, true) { job.keep = random_keep(edit rng, shop) }
  var total = estimate(shop, job).bill.total
  for name in shop.panels.keys() {
    shop.panels[name].paintless = none
    without = estimate(shop, job).bill.total
    expect total <= without
    total = without
  }
}

test "an entry changes nothing without intact paint, and nor does intact paint without an entry" (
  seed: u64,
) {
  var rng = random.new(seed)
  (shop, job) = hail_car(edit rng)
  var plain_shop = copy shop, plain_job = copy job
  for name in shop.panels.keys() {
    plain_shop.panels[name].paintless = none
    for edit mark in plain_job.marks[name] { mark.paint_intact = false }
  }

  plain = estimate(plain_shop, plain_job)
  expect estimate(shop, plain_job) == plain and estimate(plain_shop, job) == plain
}
