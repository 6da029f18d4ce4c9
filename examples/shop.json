{
  "merge_within": 25,
  "materials": {
    "steel": {
      "limits": {"size": 300, "depth": 15, "crease_length": 200, "tear_length": 25},
      "repair_base": 60,
      "repair_per_mm": 1.50
    },
    "aluminum": {
      "limits": {"size": 150, "depth": 6, "crease_length": 80, "tear_length": 0},
      "repair_base": 90,
      "repair_per_mm": 2.50
    },
    "plastic": {
      "limits": {"size": 400, "depth": 30, "crease_length": 250, "tear_length": 100},
      "repair_base": 50,
      "repair_per_mm": 1.00
    }
  },
  "panels": {
    "front bumper": {
      "material": "plastic",
      "outline": {"polygon": [[0, 0], [1800, 0], [1800, 500], [0, 500]]},
      "forbidden_zones": {"radar window": {"circle": {"center": [900, 250], "diameter": 240}}},
      "repair_needs": ["mix paint"],
      "replacement_cost": 380,
      "replacement_needs": ["mix paint"]
    },
    "hood": {
      "material": "aluminum",
      "outline": {"polygon": [[100, 0], [1400, 0], [1500, 1100], [0, 1100]]},
      "forbidden_zones": {"crush line": {"line": {"points": [[50, 550], [1450, 550]], "width": 60}}},
      "repair_needs": ["mix paint"],
      "replacement_cost": 890,
      "replacement_needs": ["mix paint"],
      "disturbs": ["washer jets"]
    },
    "left door": {
      "material": "steel",
      "outline": {"polygon": [[0, 0], [1100, 0], [1100, 700], [0, 700]]},
      "forbidden_zones": {"impact beam": {"line": {"points": [[0, 450], [1100, 520]], "width": 80}}},
      "repair_needs": ["mix paint"],
      "replacement_cost": 720,
      "replacement_needs": ["mix paint"],
      "disturbs": ["left mirror"]
    },
    "left fender": {
      "material": "steel",
      "outline": {
        "polygon": [
          [0, 150], [1000, 0], [1000, 700], [850, 700], [750, 380], [300, 380], [200, 700], [0, 700]
        ]
      },
      "forbidden_zones": {"mounting flange": {"line": {"points": [[0, 150], [1000, 0]], "width": 40}}},
      "repair_needs": ["mix paint"],
      "replacement_cost": 310,
      "replacement_needs": ["mix paint"],
      "disturbs": ["front bumper", "left headlamp"]
    }
  },
  "parts": {
    "front bumper": {"refit_cost": 110, "disturbs": ["radar"]},
    "left headlamp": {"refit_cost": 35, "needs": ["aim headlamps"]},
    "left mirror": {"refit_cost": 30},
    "radar": {"refit_cost": 25, "needs": ["calibrate radar"]},
    "washer jets": {"refit_cost": 15}
  },
  "operations": {"aim headlamps": 40, "calibrate radar": 250, "mix paint": 75}
}
