import ./drawing { circle, dent }
import ./sample { job_with, sample_shop }

test "the threshold is rounded up, so a bill below the exact share never reaches it" {
  expect job_with([], value: 4000, percent: 75).threshold() == 3000
  expect job_with([], value: 1000.01, percent: 62.5).threshold() == 625.01
  expect job_with([], value: 0.01, percent: 1.01).threshold() == 0.01
}

test "the damaged panels are those with marks, by name" {
  marks = [dent(circle(200, 200, 10))]
  job = job_with([("left door", marks), ("front bumper", []), ("hood", marks)])
  expect job.damaged_panels() == ["hood", "left door"]
}

test "an unknown panel is refused" {
  expect job_with([("roof", [])]).check(sample_shop()) fails JobError.unknown_panel("roof")
}

test "a mark may hang over the edge of its panel, but may not miss it" {
  overhanging = dent(circle(-5, 300, 20))
  in_wheel_arch = dent(circle(500, 600, 20))
  job_with([("left fender", [overhanging])]).check(sample_shop())
  expect job_with([("left fender", [overhanging, in_wheel_arch])])
    .check(sample_shop()) fails JobError.mark_off_panel("left fender", 1)
}

test "only a panel may be kept, by its exact name, and it needn't have marks" {
  job_with([], keep: ["hood", "hood"]).check(sample_shop())
  name: Text = each("left mirror", "mix paint", "Hood", "hood ", "")
  job = job_with([], keep: ["hood", name])
  expect job.check(sample_shop()) fails JobError.unknown_panel(name)
}
