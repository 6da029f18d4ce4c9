// These tests run the real main on a simulated machine.
import panels { Estimate }
import server/scenarios { CommandResult, run_command, write_file }
import ./sample { job_json, sample_job, sample_report, sample_shop, shop_json }

fn with_samples(scene: fn()) {
  files = [("shop.json", shop_json.bytes), ("job.json", job_json.bytes)]
  scenarios.run(main, autostart: false, files: files, scene)
}

fn refusal(message: Str) -> CommandResult {
  CommandResult { exit_code: 2, stderr: "panels: {message}\n" }
}

test "the sample's report is printed" with scenarios {
  with_samples(() => {
    expect run_command("shop.json job.json") == CommandResult { stdout: sample_report }
  })
}

test "a file that's missing or malformed is named" with scenarios {
  with_samples(() => {
    expect run_command("shop.json").exit_code == 2
    expect run_command("x job.json") == refusal("x: no such file or folder")
    write_file("bad.json", job_json.replace(`"depth": 3, `, ""))
    expect run_command("shop.json bad.json")
      == refusal(`bad.json: "marks.*[0].depth, line 7": is needed`)
  })
}

test "a panel that's listed twice is refused, so that neither list of marks is lost"
    with scenarios {
  with_samples(() => {
    write_file("bad.json", job_json.replace("left fender", "hood"))
    expect run_command("shop.json bad.json")
      == refusal(`bad.json: "marks.*, line 17": appears twice`)
  })
}

test "a mistake is blamed on the file that has it" with scenarios {
  with_samples(() => {
    write_file("bad.json", job_json.replace("hood", "roof"))
    expect run_command("shop.json bad.json")
      == refusal("bad.json: the shop has no panel called roof")
    write_file("bad.json", job_json.replace("[1040, 250]", "[1040, 2500]"))
    expect run_command("shop.json bad.json")
      == refusal("bad.json: mark 1 lies outside the outline of front bumper")
    write_file("bad.json", shop_json.replace(`["radar"]`, `["sonar"]`))
    expect run_command("bad.json job.json")
      == refusal("bad.json: front bumper disturbs sonar, which isn't among the parts")
    write_file("bad.json", shop_json.replace("380,\n", "92233720368547758,\n"))
    expect run_command("bad.json job.json") == refusal("the costs are too large to add up")
  })
}

test "--json prints the whole estimate" with scenarios {
  with_samples(() => {
    printed = run_command("--json shop.json job.json").stdout
    expect json.decode_strict<Estimate>(printed) == estimate(sample_shop(), sample_job())

    // Other programs rely on these names.
    doc = json.parse(printed)
    expect doc.at("is_total_loss").bool() and doc.at("bill").at("total").json() == "1557.50"
    expect doc.at("verdicts").item(0).at("reasons").json()
      == `[{"reason":"forbidden_zone","mark":0,"zone":"radar window"}]`
    expect doc.at("bill").at("charges").item(1).json() == `{"task":{"repair":"hood"},"cost":442.50}`
  })
}

test "a repeated zone, or a measurement that would have to be rounded, is refused" with scenarios {
  with_samples(() => {
    second_zone = `"radar window": {"circle": {"center": [1, 1], "diameter": 2}}, "radar window"`
    write_file("bad.json", shop_json.replace(`"radar window"`, second_zone))
    expect run_command("bad.json job.json")
      == refusal(`bad.json: "panels.*.forbidden_zones.*, line 24": appears twice`)
    write_file("bad.json", job_json.replace(`"depth": 3,`, `"depth": 3.04,`))
    expect run_command("shop.json bad.json")
      == refusal(`bad.json: "marks.*[0].depth, line 6": must have at most 1 digits after the point`)
    write_file("bad.json", job_json.replace(`"diameter": 50`, `"diameter": 50.4`))
    expect run_command("shop.json bad.json")
      == refusal(`bad.json: "marks.*[0].shape.circle.diameter, line 6": must be a whole number`)
  })
}
