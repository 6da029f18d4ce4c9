import ./drawing { circle, crease, dent, line, rectangle, tear }

const limits = Limits { size: 100, depth: 5, crease_length: 60, tear_length: 0 }

fn inspected(marks: [Mark]) -> Inspection {
  zones = Map<Text, Shape>.of_pairs([
    ("hinge", rectangle(500, 0, 600, 100)),
    ("edge", line([(0, 100), (900, 100)])),
  ])
  inspect(marks, 10, zones, limits)
}

fn exceeded(marks: [Mark]) -> List<Measure> {
  inspected(marks).excesses.map(excess => excess.measure)
}

test "damage that's exactly at its limits may be repaired" {
  expect inspected([dent(circle(0, 0, 100), depth: 5), crease(line([(-30, 0), (30, 0)]))])
    .allows_repair()
}

test "each limit forbids a repair by itself" {
  expect exceeded([dent(circle(0, 0, 101))]) == [:size]
  expect exceeded([dent(circle(0, 0, 10), depth: 5.1)]) == [:depth]
  expect exceeded([crease(line([(0, 0), (61, 0)]))]) == [:crease_length]
  expect exceeded([tear(line([(0, 0), (1, 0)]))]) == [:tear_length]
}

test "two dents that would each pass are too large together" {
  inspection =
    inspected([dent(circle(0, 0, 60)), dent(circle(300, 0, 60)), dent(circle(70, 0, 60))])
  expect inspection.excesses == [Excess { marks: [0, 2], measure: :size, found: 130, limit: 100 }]
  expect not inspection.allows_repair()
}

test "every zone that a mark touches is named" {
  inspection = inspected([dent(circle(0, 0, 10)), dent(circle(495, 95, 10))])
  expect inspection.zone_contacts
    == [ZoneContact { mark: 1, zone: "hinge" }, ZoneContact { mark: 1, zone: "edge" }]
  expect not inspection.allows_repair()
  expect inspected([dent(circle(495, 95, 9))]).allows_repair()
}

test "a zone between two merged marks doesn't count as touched" {
  inspection = inspected([dent(circle(0, 90, 10)), dent(circle(0, 110, 10))])
  expect inspection.damage.size == 1 and inspection.allows_repair()
}
