// The shops and the jobs from the README, for tests to share.
import json
import ./job { Job }
import ./shop { Shop }

pub const shop_json: Str = embed "../examples/shop.json"
pub const job_json: Str = embed "../examples/job.json"
pub const sample_report: Str = embed "../examples/report.txt"
pub const hail_shop_json: Str = embed "../examples/hail-shop.json"
pub const hail_job_json: Str = embed "../examples/hail-job.json"
pub const hail_report: Str = embed "../examples/hail-report.txt"

pub fn sample_shop() -> Shop {
  json.decode_strict<Shop>(shop_json) catch e { panic("the sample can be read: {e}") }
}

pub fn sample_job() -> Job {
  json.decode_strict<Job>(job_json) catch e { panic("the sample can be read: {e}") }
}

pub fn hail_shop() -> Shop {
  json.decode_strict<Shop>(hail_shop_json) catch e { panic("the sample can be read: {e}") }
}
