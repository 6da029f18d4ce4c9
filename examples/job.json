{
  "vehicle_value": 2000,
  "total_loss_percent": 75,
  "marks": {
    "front bumper": [
      {"kind": "dent", "depth": 3, "shape": {"circle": {"center": [1040, 250], "diameter": 50}}}
    ],
    "hood": [
      {"kind": "dent", "depth": 2.5, "shape": {"polygon": [[300, 200], [380, 210], [350, 270]]}},
      {"kind": "crease", "depth": 1, "shape": {"line": {"points": [[370, 250], [420, 270]], "width": 4}}}
    ],
    "left fender": [
      {"kind": "dent", "depth": 8, "shape": {"circle": {"center": [400, 240], "diameter": 180}}},
      {"kind": "dent", "depth": 11, "shape": {"circle": {"center": [550, 240], "diameter": 160}}},
      {"kind": "tear", "depth": 0, "shape": {"line": {"points": [[100, 500], [112, 516]]}}}
    ]
  }
}
