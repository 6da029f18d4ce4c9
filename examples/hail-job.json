{
  "vehicle_value": 1500,
  "total_loss_percent": 75,
  "marks": {
    "roof": [
      {"kind": "dent", "depth": 1, "paint_intact": true, "shape": {"circle": {"center": [100, 100], "diameter": 20}}},
      {"kind": "dent", "depth": 1, "paint_intact": true, "shape": {"circle": {"center": [120, 100], "diameter": 20}}},
      {"kind": "dent", "depth": 1, "paint_intact": true, "shape": {"circle": {"center": [400, 100], "diameter": 20}}},
      {"kind": "dent", "depth": 1, "paint_intact": true, "shape": {"circle": {"center": [421, 100], "diameter": 20}}},
      {"kind": "dent", "depth": 1, "paint_intact": true, "shape": {"circle": {"center": [700, 100], "diameter": 30}}},
      {"kind": "dent", "depth": 3, "paint_intact": true, "shape": {"circle": {"center": [100, 600], "diameter": 60}}},
      {"kind": "dent", "depth": 0.5, "paint_intact": true, "shape": {"circle": {"center": [600, 900], "diameter": 15}}}
    ],
    "hood": [
      {"kind": "dent", "depth": 1.5, "paint_intact": true, "shape": {"circle": {"center": [100, 200], "diameter": 25}}},
      {"kind": "dent", "depth": 1.5, "paint_intact": true, "shape": {"circle": {"center": [200, 200], "diameter": 25}}},
      {"kind": "dent", "depth": 1.5, "paint_intact": true, "shape": {"circle": {"center": [300, 200], "diameter": 25}}},
      {"kind": "dent", "depth": 1.5, "paint_intact": true, "shape": {"circle": {"center": [400, 200], "diameter": 25}}},
      {"kind": "dent", "depth": 1.5, "paint_intact": true, "shape": {"circle": {"center": [500, 200], "diameter": 25}}}
    ]
  }
}
