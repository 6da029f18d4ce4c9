// The shops and the jobs in examples/, and short ways for tests to make a job and its report.
import json
import ./damage { Mark }
import ./estimate { estimate }
import ./job { Job, Percent, Value }
import ./report { as_text }
import ./shop { Shop }

pub const shop_json: Str = embed "../examples/shop.json"
pub const job_json: Str = embed "../examples/job.json"
pub const sample_report: Str = embed "../examples/report.txt"
pub const hail_shop_json: Str = embed "../examples/hail-shop.json"
pub const hail_job_json: Str = embed "../examples/hail-job.json"
pub const hail_report: Str = embed "../examples/hail-report.txt"

pub fn sample_shop() -> Shop {
  json.decode_strict<Shop>(shop_json) catch e { panic("the sample can be read: {e}") }
}

pub fn sample_job() -> Job {
  json.decode_strict<Job>(job_json) catch e { panic("the sample can be read: {e}") }
}

pub fn hail_shop() -> Shop {
  json.decode_strict<Shop>(hail_shop_json) catch e { panic("the sample can be read: {e}") }
}

// A test that looks at the threshold or the total loss gives its own value and percentage.
pub fn job_with(
  marks: [(Text, List<Mark>)],
  keep: [Text] = [],
  value: Value = 4000,
  percent: Percent = 75,
) -> Job {
  Job { vehicle_value: value, total_loss_percent: percent, marks: Map.of_pairs(marks), keep }
}

pub fn report_on(shop: Shop, job: Job) -> Text { as_text(estimate(shop, job)) }
