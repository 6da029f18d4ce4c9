{
  "merge_within": 25,
  "materials": {
    "steel": {
      "limits": {"size": 300, "depth": 15, "crease_length": 200, "tear_length": 25},
      "repair_base": 60,
      "repair_per_mm": 1.50
    },
    "aluminum": {
      "limits": {"size": 150, "depth": 6, "crease_length": 80, "tear_length": 0},
      "repair_base": 90,
      "repair_per_mm": 2.50
    }
  },
  "panels": {
    "roof": {
      "material": "steel",
      "outline": {"polygon": [[0, 0], [1200, 0], [1200, 1800], [0, 1800]]},
      "forbidden_zones": {},
      "repair_needs": ["mix paint"],
      "replacement_cost": 2400,
      "replacement_needs": ["mix paint"],
      "paintless": {
        "size": 60, "depth": 3,
        "prices": [{"up_to": 5, "price": 125}, {"up_to": 30, "price": 250}],
        "oversize_above": 30, "oversize_cost": 40,
        "needs": ["polish"], "disturbs": ["headliner"]
      }
    },
    "hood": {
      "material": "aluminum",
      "outline": {"polygon": [[0, 0], [1500, 0], [1500, 1100], [0, 1100]]},
      "forbidden_zones": {"crush line": {"line": {"points": [[0, 550], [1500, 550]], "width": 60}}},
      "repair_needs": ["mix paint"],
      "replacement_cost": 890,
      "replacement_needs": ["mix paint"],
      "paintless": {
        "size": 60, "depth": 3,
        "prices": [{"up_to": 5, "price": 150}, {"up_to": 6, "price": 200}],
        "oversize_above": 30, "oversize_cost": 40,
        "needs": ["polish"]
      }
    },
    "left door": {
      "material": "steel",
      "outline": {"polygon": [[0, 0], [1100, 0], [1100, 700], [0, 700]]},
      "forbidden_zones": {},
      "repair_needs": ["mix paint"],
      "replacement_cost": 720,
      "replacement_needs": ["mix paint"],
      "paintless": {
        "size": 60, "depth": 3,
        "prices": [{"up_to": 2, "price": 80}],
        "oversize_above": 30, "oversize_cost": 40
      }
    },
    "roof rail": {
      "material": "steel",
      "outline": {"polygon": [[0, 0], [1800, 0], [1800, 150], [0, 150]]},
      "forbidden_zones": {},
      "repair_needs": ["mix paint"],
      "replacement_cost": 900,
      "replacement_needs": ["mix paint"],
      "paintless": {
        "size": 60, "depth": 3,
        "prices": [{"up_to": 5, "price": 70}],
        "oversize_above": 30, "oversize_cost": 40,
        "disturbs": ["headliner"]
      }
    }
  },
  "parts": {
    "headliner": {"refit_cost": 120, "needs": ["check airbags"]}
  },
  "operations": {"mix paint": 75, "polish": 20, "check airbags": 30}
}
