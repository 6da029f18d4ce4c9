import json
import random
import ./drawing { circle, dent }
import ./estimate { estimate }
import ./job { Job }
import ./random_cars { hail_car, random_job, random_keep, random_shop }
import ./sample { job_json, job_with, report_on, sample_job, sample_report, sample_shop, shop_json }
import ./shop { Shop }

test "the sample job" {
  expect report_on(sample_shop(), sample_job()) == sample_report
}

test "the conclusion says how far the bill is from the threshold" {
  marks = [dent(circle(100, 100, 40))]  // This costs 195.
  (cents, conclusion) = each(
    (195_01, "Not a total loss: the bill is 0.01 under the threshold.\n"),
    (195_00, "TOTAL LOSS: the bill is exactly at the threshold.\n"),
    (194_99, "TOTAL LOSS: the bill is 0.01 over the threshold.\n"),
  )

  job = job_with([("left door", marks)], value: Money.units(cents), percent: 100)
  expect report_on(sample_shop(), job).ends_with(conclusion)
}

test "a job with no marks has just the totals and the conclusion" {
  report = """
    Total                   0.00
    Total-loss threshold  625.01

    Not a total loss: the bill is 625.01 under the threshold.

    """

  expect report_on(sample_shop(), job_with([("hood", [])], value: 1000.01, percent: 62.5)) == report
}

test "a choice by cost gives the bill that was avoided" {
  small = List.filled_by(10, at => dent(circle(50 + 100 * at, 100, 15)))
  expect report_on(sample_shop(), job_with([("left door", small)]))
    .contains("because a repair, though allowed, would raise the bill to 900.00\n")
  tied = List.filled_by(10, at => dent(circle(50 + 100 * at, 100, 10)))
  expect report_on(sample_shop(), job_with([("left door", tied)]))
    .contains("because a repair is allowed, and a replacement would cost the same\n")
}

test "a zone's name can't add a line to the report" {
  var shop = sample_shop()
  shop.panels["hood"].forbidden_zones["x\nhood: REPAIR"] = circle(350, 250, 10)
  expect not report_on(shop, sample_job()).lines().has("hood: REPAIR")
}

test "the name of a panel, a part or an operation can't add a line to the report" {
  (name, forged) = (each("left fender", "left headlamp", "mix paint"), `x\nhood: REPAIR\n`)
  shop = json.decode_strict<Shop>(shop_json.replace(name, forged))
  job = json.decode_strict<Job>(job_json.replace(name, forged))
  expect report_on(shop, job).lines().size == sample_report.lines().size
}

fn cents_in(row: Str) -> Int? {
  amount = try row.words().first_where(word => word.contains("."))
  amount.replace(",", "").replace(".", "").to_int()
}

test "the report and the JSON say what the estimate does" (seed: u64) {
  var rng = random.new(seed)
  var (shop, job) = if each(false, true) {
    hail_car(edit rng)
  } else {
    (random_shop(edit rng), random_job(edit rng))
  }

  if each(false, true) { job.keep = random_keep(edit rng, shop) }
  result = estimate(shop, job)
  expect json.decode_strict<Estimate>(json.encode(result)) == result

  text = as_text(result)
  blocks = text.split_text("\n\n").map(block => block.lines())
  count = result.verdicts.size
  expect blocks.size == count + 2
  for at, verdict in result.verdicts {
    (action, pieces) = match verdict.action {
      :paintless => ("PAINTLESS REPAIR", 0)
      :repair => ("REPAIR", verdict.damage.size)
      :replace => ("REPLACE", verdict.damage.size)
    }

    expect blocks[at][0] == "{verdict.panel}: {action}"
    expect blocks[at].count(line => line.starts_with("  mark")) == pieces
    expect blocks[at].any(line => line.starts_with("  no paintless repair: "))
      == (verdict.paintless?.failure is not none)
    expect blocks[at].count(line => line.starts_with("  because")) == verdict.reasons.size

    kept_lines = blocks[at].filter(line => line.contains("to be kept"))
    if job.keep.has(verdict.panel)
        and verdict.reasons is [:cost(comparison)]
        and comparison.bill_if_replaced < result.bill.total {
      expect kept_lines.map(line => cents_in(line)) == [some(comparison.bill_if_replaced.units)]
    } else if job.keep.has(verdict.panel) and verdict.action == :replace {
      overruled = "  it was to be kept, but may not be repaired"
      expect kept_lines == [overruled] and blocks[at].last() == overruled
    } else {
      expect kept_lines.is_empty()
    }
  }

  amounts =
    result.bill.charges.map(charge => Money(charge.cost)) + [result.bill.total, result.threshold]
  expect blocks[count].map(row => cents_in(row)) == amounts.map(money => some(money.units))
  expect blocks[count + 1][0].starts_with("TOTAL LOSS") == result.is_total_loss
}
