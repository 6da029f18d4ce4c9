// These tests run the real main on a simulated machine.
import panels { Estimate }
import server/scenarios { CommandResult, run_command, write_file }
import ./sample {
  hail_job_json, hail_report, hail_shop_json, job_json, sample_job, sample_report, sample_shop,
  shop_json,
}

fn with_samples(scene: fn()) {
  files = [("shop.json", shop_json.bytes), ("job.json", job_json.bytes)]
  scenarios.run(main, autostart: false, files: files, scene)
}

fn refusal(message: Str) -> CommandResult {
  CommandResult { exit_code: 2, stderr: "panels: {message}\n" }
}

test "the sample's report is printed" with scenarios {
  with_samples(() => {
    expect run_command("shop.json job.json") == CommandResult { stdout: sample_report }
  })
}

test "a file that's missing or malformed is named" with scenarios {
  with_samples(() => {
    expect run_command("shop.json").exit_code == 2
    expect run_command("x job.json") == refusal("x: no such file or folder")
    write_file("bad.json", job_json.replace(`"depth": 3, `, ""))
    expect run_command("shop.json bad.json")
      == refusal(`bad.json: "marks.*[0].depth, line 7": is needed`)
  })
}

test "a panel that's listed twice is refused, so that neither list of marks is lost"
    with scenarios {
  with_samples(() => {
    write_file("bad.json", job_json.replace("left fender", "hood"))
    expect run_command("shop.json bad.json")
      == refusal(`bad.json: "marks.*, line 17": appears twice`)
  })
}

test "a mistake is blamed on the file that has it" with scenarios {
  with_samples(() => {
    write_file("bad.json", job_json.replace("hood", "roof"))
    expect run_command("shop.json bad.json")
      == refusal("bad.json: the shop has no panel called roof")
    write_file("bad.json", job_json.replace("[1040, 250]", "[1040, 2500]"))
    expect run_command("shop.json bad.json")
      == refusal("bad.json: mark 1 lies outside the outline of front bumper")
    write_file("bad.json", shop_json.replace(`["radar"]`, `["sonar"]`))
    expect run_command("bad.json job.json")
      == refusal("bad.json: front bumper disturbs sonar, which isn't among the parts")
    write_file("bad.json", shop_json.replace("380,\n", "92233720368547758,\n"))
    expect run_command("bad.json job.json") == refusal("the costs are too large to add up")
  })
}

test "--json prints the whole estimate" with scenarios {
  with_samples(() => {
    printed = run_command("--json shop.json job.json").stdout
    expect json.decode_strict<Estimate>(printed) == estimate(sample_shop(), sample_job())

    // Other programs rely on these names.
    doc = json.parse(printed)
    expect doc.at("is_total_loss").bool() and doc.at("bill").at("total").json() == "1557.50"
    expect doc.at("verdicts").item(0).at("reasons").json()
      == `[{"reason":"forbidden_zone","mark":0,"zone":"radar window"}]`
    expect doc.at("bill").at("charges").item(1).json() == `{"task":{"repair":"hood"},"cost":442.50}`
  })
}

test "a repeated zone, or a measurement that would have to be rounded, is refused" with scenarios {
  with_samples(() => {
    second_zone = `"radar window": {"circle": {"center": [1, 1], "diameter": 2}}, "radar window"`
    write_file("bad.json", shop_json.replace(`"radar window"`, second_zone))
    expect run_command("bad.json job.json")
      == refusal(`bad.json: "panels.*.forbidden_zones.*, line 24": appears twice`)
    write_file("bad.json", job_json.replace(`"depth": 3,`, `"depth": 3.04,`))
    expect run_command("shop.json bad.json")
      == refusal(`bad.json: "marks.*[0].depth, line 6": must have at most 1 digits after the point`)
    write_file("bad.json", job_json.replace(`"diameter": 50`, `"diameter": 50.4`))
    expect run_command("shop.json bad.json")
      == refusal(`bad.json: "marks.*[0].shape.circle.diameter, line 6": must be a whole number`)
  })
}

test "a percentage of 1 or less is refused, since it was likely meant as a fraction"
    with scenarios {
  with_samples(() => {
    field = `"total_loss_percent": `
    write_file("bad.json", job_json.replace(field + "75", field + each("0.75", "1", "1.00", "0")))
    expect run_command("shop.json bad.json")
      == refusal(`bad.json: "total_loss_percent": must be more than 1 and at most 100`)
    write_file("low.json", job_json.replace(field + "75", field + "1.01"))
    expect run_command("shop.json low.json").stdout
      .contains("Total-loss threshold               20.20\n")
  })
}

// Each argument is JSON. The car is worth 9,000 and is written off at 75%, which is 6,750.
fn run_on(shop: Str, marks: Str, keep: Str? = none) -> CommandResult {
  var fields = `"vehicle_value": 9000, "total_loss_percent": 75, "marks": ` + marks
  if keep is some(names) { fields += `, "keep": ` + names }
  write_file("s.json", shop)
  write_file("j.json", "\{{fields}}")
  run_command("s.json j.json")
}

test "a bent tear is as long as its line" with scenarios {
  marks = `
    {"front bumper": [
      {"kind": "tear", "depth": 0,
        "shape": {"line": {"points": [[200, 100], [270, 100], [270, 170]]}}}
    ]}
    `

  stdout = """
    front bumper: REPLACE
      mark 1: 99 mm across, 0 mm deep, torn for 140 mm
      because the tear length of mark 1 is 140 mm, and the limit is 100 mm

    replace front bumper             380.00
    mix paint                         75.00  for front bumper
    remove and refit front bumper      0.00  included in its replacement
    remove and refit radar            25.00  for front bumper
    calibrate radar                  250.00  for front bumper
    Total                            730.00
    Total-loss threshold           6,750.00

    Not a total loss: the bill is 6,020.00 under the threshold.

    """

  with_samples(() => { expect run_on(shop_json, marks) == CommandResult { stdout } })
}

test "a piece's torn lines add up, and no other measurement or price follows a line"
    with scenarios {
  marks = `
    {"left door": [
      {"kind": "tear", "depth": 0,
        "shape": {"line": {"points": [[100, 100], [110, 100]]}}},
      {"kind": "tear", "depth": 0,
        "shape": {"line": {"points": [[95, 105], [100, 100], [105, 105]]}}},
      {"kind": "tear", "depth": 0,
        "shape": {"line": {"points": [[300, 100], [320, 100]], "width": 4}}},
      {"kind": "crease", "depth": 1,
        "shape": {"line": {"points": [[500, 100], [620, 100], [620, 190]]}}},
      {"kind": "tear", "depth": 0,
        "shape": {"polygon": [[800, 100], [816, 100], [816, 112]]}}
    ]}
    `

  stdout = """
    left door: REPAIR
      marks 1 + 2: 16 mm across, 0 mm deep, torn for 25 mm
      mark 3: 24 mm across, 0 mm deep, torn for 24 mm
      mark 4: 150 mm across, 1 mm deep, creased for 150 mm
      mark 5: 20 mm across, 0 mm deep, torn for 20 mm
      because a repair is allowed, and a replacement would raise the bill to 825.00

    repair left door        555.00
    mix paint                75.00  for left door
    Total                   630.00
    Total-loss threshold  6,750.00

    Not a total loss: the bill is 6,120.00 under the threshold.

    """

  with_samples(() => { expect run_on(shop_json, marks) == CommandResult { stdout } })
}

test "where two torn lines overlap, both count" with scenarios {
  marks = `
    {"left door": [
      {"kind": "tear", "depth": 0,
        "shape": {"line": {"points": [[100, 100], [113, 100]]}}},
      {"kind": "tear", "depth": 0,
        "shape": {"line": {"points": [[107, 100], [120, 100]]}}}
    ]}
    `

  stdout = """
    left door: REPLACE
      marks 1 + 2: 20 mm across, 0 mm deep, torn for 26 mm
      because the tear length of marks 1 + 2 is 26 mm, and the limit is 25 mm

    replace left door               720.00
    remove and refit left mirror     30.00  for left door
    mix paint                        75.00  for left door
    Total                           825.00
    Total-loss threshold          6,750.00

    Not a total loss: the bill is 5,925.00 under the threshold.

    """

  with_samples(() => { expect run_on(shop_json, marks) == CommandResult { stdout } })
}

test "tears or creases that are far apart in one dent aren't measured as one" with scenarios {
  marks = `
    {
      "left door": [
        {"kind": "dent", "depth": 1, "shape": {"circle": {"center": [300, 200], "diameter": 200}}},
        {"kind": "tear", "depth": 1, "shape": {"line": {"points": [[220, 200], [223, 200]]}}},
        {"kind": "tear", "depth": 1, "shape": {"line": {"points": [[377, 200], [380, 200]]}}}
      ],
      "hood": [
        {"kind": "dent", "depth": 1, "shape": {"circle": {"center": [400, 250], "diameter": 120}}},
        {"kind": "crease", "depth": 1, "shape": {"line": {"points": [[345, 250], [355, 250]]}}},
        {"kind": "crease", "depth": 1, "shape": {"line": {"points": [[440, 250], [455, 250]]}}}
      ]
    }
    `

  stdout = """
    hood: REPAIR
      marks 1 + 2 + 3: 120 mm across, 1 mm deep, creased for 15 mm
      because a repair is allowed, and a replacement would raise the bill to 1,340.00

    left door: REPAIR
      marks 1 + 2 + 3: 200 mm across, 1 mm deep, torn for 6 mm
      because a repair is allowed, and a replacement would raise the bill to 1,215.00

    repair hood             390.00
    repair left door        360.00
    mix paint                75.00  once for hood, left door
    Total                   825.00
    Total-loss threshold  6,750.00

    Not a total loss: the bill is 5,925.00 under the threshold.

    """

  with_samples(() => { expect run_on(shop_json, marks) == CommandResult { stdout } })
}

const door_dent = `
  {"left door": [
    {"kind": "dent", "depth": 2, "shape": {"circle": {"center": [120, 200], "diameter": 20}}}
  ]}
  `

const door_zone = `"impact beam": {"line": {"points": [[0, 450], [1100, 520]], "width": 80}}`

test "a twisted zone or outline is refused, even on a panel with no marks" with scenarios {
  with_samples(() => {
    latch = `"latch": {"polygon": [[100, 100], [300, 100], [100, 300], [300, 300]]}`
    expect run_on(shop_json.replace(door_zone, "{door_zone}, {latch}"), each(door_dent, "\{}"))
      == refusal("s.json: the zone latch on left door has two sides that cross")
    twisted_hood = shop_json.replace("[1500, 1100], [0, 1100]", "[0, 1100], [1500, 1100]")
    expect run_on(twisted_hood, door_dent)
      == refusal("s.json: the outline of hood has two sides that cross")
  })
}

test "a zone that's a closed line is refused, whatever the job marks" with scenarios {
  latch =
    `"latch": {"line": {"points": [[100, 100], [300, 100], [300, 300], [100, 300], [100, 100]]}}`
  inside = `
    {"left door": [
      {"kind": "dent", "depth": 1, "shape": {"circle": {"center": [200, 200], "diameter": 20}}}
    ]}
    `

  advice = "draw an area as a polygon, or a ring as two zones"
  with_samples(() => {
    expect run_on(shop_json.replace(door_zone, "{door_zone}, {latch}"), each(inside, "\{}"))
      == refusal("s.json: the zone latch on left door is a closed line: {advice}")
  })
}

test "a ring may be drawn as two zones, and a mark as a closed line" with scenarios {
  zones = `
    "upper seam": {"line": {"points": [[100, 100], [300, 100], [300, 300]]}},
    "lower seam": {"line": {"points": [[300, 300], [100, 300], [100, 100]]}}
    `

  marks = `
    {"left door": [
      {"kind": "dent", "depth": 1,
        "shape": {"line": {"points": [[190, 200], [210, 200], [200, 210], [190, 200]]}}}
    ]}
    `

  with_samples(() => {
    expect run_on(shop_json.replace(door_zone, "{door_zone}, {zones}"), marks).stdout
      .starts_with("left door: REPAIR\n  mark 1: 20 mm across, 1 mm deep\n")
  })
}

test "a zone's sides may touch, and a line or a mark may cross itself" with scenarios {
  zones = `
    "rim": {"polygon": [
      [0, 0], [1100, 0], [1100, 700], [0, 700], [0, 0],
      [30, 30], [30, 670], [1070, 670], [1070, 30], [30, 30], [0, 0]
    ]},
    "Rim": {"line": {"points": [[900, 500], [1000, 600], [1000, 500], [900, 600]], "width": 10}}
    `

  marks = `
    {"left door": [
      {"kind": "dent", "depth": 2,
        "shape": {"polygon": [[100, 100], [140, 100], [100, 130], [140, 130]]}}
    ]}
    `

  stdout = """
    left door: REPAIR
      mark 1: 50 mm across, 2 mm deep
      because a repair is allowed, and a replacement would raise the bill to 825.00

    repair left door        135.00
    mix paint                75.00  for left door
    Total                   210.00
    Total-loss threshold  6,750.00

    Not a total loss: the bill is 6,540.00 under the threshold.

    """

  with_samples(() => {
    expect run_on(shop_json.replace(door_zone, zones), marks) == CommandResult { stdout }
  })
}

test "a part with a capital letter isn't taken for something other than its panel" with scenarios {
  shop = shop_json
    .replace(`"front bumper": {"refit_cost"`, `"Front bumper": {"refit_cost"`)
    .replace(`["front bumper",`, `["Front bumper",`)

  marks = `
    {"front bumper": [
      {"kind": "dent", "depth": 2, "shape": {"circle": {"center": [900, 250], "diameter": 20}}}
    ]}
    `

  message =
    `the names "front bumper" and "Front bumper" differ only in capitals or in spaces at an end`
  with_samples(() => {
    expect run_on(shop, each(marks, "\{}")) == refusal("s.json: {message}")
  })
}

test "an operation that's spelled two ways isn't charged twice" with scenarios {
  other = each("mix paint ", "Mix paint")
  on_the_hood = ",\n      \"replacement_cost\": 890"
  shop = shop_json
    .replace(`["mix paint"]` + on_the_hood, "[\"{other}\"]" + on_the_hood)
    .replace(`"mix paint": 75`, "\"mix paint\": 75, \"{other}\": 75")

  marks = `
    {
      "left door": [
        {"kind": "dent", "depth": 2, "shape": {"circle": {"center": [120, 200], "diameter": 20}}}
      ],
      "hood": [
        {"kind": "dent", "depth": 2, "shape": {"circle": {"center": [300, 200], "diameter": 20}}}
      ]
    }
    `

  message = "the names \"mix paint\" and \"{other}\" differ only in capitals or in spaces at an end"
  with_samples(() => { expect run_on(shop, marks) == refusal("s.json: {message}") })
}

test "light hail is repaired without paint, and doesn't write the car off" with scenarios {
  with_samples(() => {
    write_file("s.json", hail_shop_json)
    write_file("j.json", hail_job_json)
    expect run_command("s.json j.json") == CommandResult { stdout: hail_report }
  })
}

test "a mistake in a paintless entry names its panel, even one with no marks" with scenarios {
  (before, after, message) = each(
    (`"price": 200`, `"price": 149.99`, "the paintless prices of hood fall from a row to the next"),
    (`[{"up_to": 5, "price": 70}]`, "[]", "the paintless prices of roof rail have no rows"),
    (
      `"up_to": 6`,
      `"up_to": -6`,
      "in the paintless prices of hood, up_to must start at 1 or more and always rise",
    ),
    (
      `  "disturbs": ["headliner"]`,
      `  "disturbs": ["sun visor"]`,
      "roof rail disturbs sun visor, which isn't among the parts",
    ),
  )

  with_samples(() => {
    expect run_on(hail_shop_json.replace(before, after), door_dent) == refusal("s.json: {message}")
  })
}

// Other programs rely on these names.
test "--json gives the dents and the failure, but only where paint is intact" with scenarios {
  with_samples(() => {
    write_file("s.json", hail_shop_json)
    write_file("j.json", hail_job_json.replace(`"hood"`, `"left door"`))
    doc = json.parse(run_command("--json s.json j.json").stdout)
    (door, roof) = (doc.at("verdicts").item(0), doc.at("verdicts").item(1))
    expect door.at("paintless").at("failure").json()
      == `{"reason":"too_many_dents","found":5,"limit":2}`
    expect not door.at("reasons").json().contains("paintless")
    expect roof.at("action").json() == `"paintless"`
    expect roof.at("work").item(0).json() == `{"paintless":"roof"}`
    expect roof.at("reasons").item(0).at("bill_if_paintless").json() == "1062.50"
    expect roof.at("damage").item(1).at("marks").json() == "[2,3]"
    expect roof.at("paintless").at("oversize").int() == 2
    expect roof.at("paintless").at("dents").item(1).json()
      == `{"marks":[2],"size":20,"depth":1.0,"crease_length":0,"tear_length":0}`

    write_file("j.json", hail_job_json.replace("true", "false"))
    expect not run_command("--json s.json j.json").stdout.contains("paintless")
  })
}

test "the job's list of panels to keep is read, and a name that isn't a panel's is refused"
    with scenarios {
  marks = `
    {"left door": [
      {"kind": "dent", "depth": 3, "shape": {"circle": {"center": [200, 200], "diameter": 250}}},
      {"kind": "dent", "depth": 3, "shape": {"circle": {"center": [700, 200], "diameter": 250}}}
    ]}
    `

  with_samples(() => {
    plain = run_on(shop_json, marks)
    expect plain.stdout.starts_with("left door: REPLACE\n")
    expect run_on(shop_json, marks, keep: `[]`) == plain
    expect run_on(shop_json, marks, keep: `["left door", "hood", "left door"]`).stdout
      .starts_with("left door: REPAIR\n")
    expect run_on(shop_json, marks, keep: `["left door", "left mirror"]`)
      == refusal("j.json: the shop has no panel called left mirror")
  })
}

test "of two marks at a panel's edge, the one that misses it is named" with scenarios {
  marks = `
    {"left fender": [
      {"kind": "dent", "depth": 1, "shape": {"circle": {"center": [-5, 300], "diameter": 20}}},
      {"kind": "dent", "depth": 1, "shape": {"circle": {"center": [500, 600], "diameter": 20}}}
    ]}
    `

  with_samples(() => {
    expect run_on(shop_json, marks)
      == refusal("j.json: mark 2 lies outside the outline of left fender")
  })
}

// Other programs rely on these names, and on which fields are left out.
test "--json prints just these fields, in this order" with scenarios {
  job = `
    {"vehicle_value": 2000, "total_loss_percent": 75, "keep": ["hood", "roof rail"], "marks": {
      "hood": [
        {"kind": "dent", "depth": 1, "paint_intact": true,
          "shape": {"circle": {"center": [300, 510], "diameter": 20}}}
      ],
      "left door": [
        {"kind": "dent", "depth": 1, "paint_intact": true,
          "shape": {"circle": {"center": [100, 100], "diameter": 20}}},
        {"kind": "dent", "depth": 1, "shape": {"circle": {"center": [500, 100], "diameter": 20}}}
      ],
      "roof rail": [
        {"kind": "dent", "depth": 1, "paint_intact": true,
          "shape": {"circle": {"center": [200, 75], "diameter": 20}}},
        {"kind": "dent", "depth": 1, "paint_intact": true,
          "shape": {"circle": {"center": [600, 75], "diameter": 20}}},
        {"kind": "dent", "depth": 1, "paint_intact": true,
          "shape": {"circle": {"center": [1000, 75], "diameter": 20}}}
      ]
    }}
    `

  expected = `
    {"verdicts":[
      {"panel":"hood","action":"replace",
        "reasons":[{"reason":"forbidden_zone","mark":0,"zone":"crush line"}],
        "damage":[{"marks":[0],"size":20,"depth":1.0,"crease_length":0,"tear_length":0}],
        "work":[{"replace":"hood"},{"operation":"mix paint"}],
        "is_keep_overruled":true},
      {"panel":"left door","action":"repair",
        "reasons":[{"reason":"cost","bill_if_repaired":1365.00,"bill_if_replaced":1905.00}],
        "damage":[
          {"marks":[0],"size":20,"depth":1.0,"crease_length":0,"tear_length":0},
          {"marks":[1],"size":20,"depth":1.0,"crease_length":0,"tear_length":0}],
        "work":[{"repair":"left door"},{"operation":"mix paint"}],
        "paintless":{
          "dents":[
            {"marks":[0],"size":20,"depth":1.0,"crease_length":0,"tear_length":0},
            {"marks":[1],"size":20,"depth":1.0,"crease_length":0,"tear_length":0}],
          "oversize":0,
          "failure":{"reason":"unsuitable_mark","mark":1}}},
      {"panel":"roof rail","action":"paintless",
        "reasons":[{"reason":"cost","bill_if_repaired":1415.00,"bill_if_replaced":1245.00,
          "bill_if_paintless":1365.00}],
        "damage":[
          {"marks":[0],"size":20,"depth":1.0,"crease_length":0,"tear_length":0},
          {"marks":[1],"size":20,"depth":1.0,"crease_length":0,"tear_length":0},
          {"marks":[2],"size":20,"depth":1.0,"crease_length":0,"tear_length":0}],
        "work":[{"paintless":"roof rail"},{"refit":"headliner"},{"operation":"check airbags"}],
        "paintless":{
          "dents":[
            {"marks":[0],"size":20,"depth":1.0,"crease_length":0,"tear_length":0},
            {"marks":[1],"size":20,"depth":1.0,"crease_length":0,"tear_length":0},
            {"marks":[2],"size":20,"depth":1.0,"crease_length":0,"tear_length":0}],
          "oversize":0}}],
    "bill":{
      "charges":[
        {"task":{"replace":"hood"},"cost":890.00},
        {"task":{"repair":"left door"},"cost":180.00},
        {"task":{"paintless":"roof rail"},"cost":70.00},
        {"task":{"operation":"mix paint"},"cost":75.00},
        {"task":{"refit":"headliner"},"cost":120.00},
        {"task":{"operation":"check airbags"},"cost":30.00}],
      "total":1365.00},
    "threshold":1500.00,
    "is_total_loss":false,
    "with_none_kept":{"total":1245.00,"is_total_loss":false}}
    `

  stdout = "{json.pretty(expected.lines().map(line => line.trim()).join(""))}\n"
  with_samples(() => {
    write_file(
      "s.json",
      hail_shop_json.replace(`"replacement_cost": 900`, `"replacement_cost": 100`),
    )
    write_file("j.json", job)
    expect run_command("s.json j.json --json") == CommandResult { stdout }
  })
}
