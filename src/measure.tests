import ./drawing { circle, line, rectangle }

fn size(drawn: [Shape]) -> Span { span_of(drawn.flat_map(shape => dots_of(shape))) }

test "a shape is measured across its widest part" {
  expect size([circle(7, 7, 25)]) == 25
  expect size([rectangle(0, 0, 30, 40)]) == 50
  expect size([line([(0, 0), (30, 40)], width: 3)]) == 53
  expect size([line([(0, 0), (20, 10), (40, 0)])]) == 40
  expect size([]) == 0
}

test "several shapes are measured across them all" {
  expect size([circle(0, 0, 20), circle(15, 0, 30)]) == 40
  expect size([circle(0, 0, 50), circle(5, 0, 10)]) == 50
}

test "a part of a millimeter is rounded up" {
  expect size([line([(0, 0), (1000, 1)])]) == 1001
  expect size([circle(0, 0, 10), circle(10, 0, 11)]) == 21
}

test "the largest drawing can be measured" {
  far = 1_000_000
  expect size([line([(-far, -far), (far, far)], width: far)]) == 3_828_428
}

test "only a line has a length along it, and its width adds nothing" {
  expect length_along([line([(0, 0), (30, 40), (30, 50)], width: each(0, 9))]) == 60
  expect length_along([circle(7, 7, 25), rectangle(0, 0, 30, 40)]) == 0
  expect length_along([]) == 0
}

test "a stretch that's drawn twice counts twice, and a repeated point counts for nothing" {
  expect length_along([line([(0, 0), (10, 0), (10, 0), (0, 0)])]) == 20
  expect length_along(List.filled(2, line([(0, 0), (10, 0)]))) == 20
}

test "each stretch is rounded up to a hundredth, and then the sum to a millimeter" {
  // Each of these is 1.4142 mm, and counts as 1.42.
  diagonal = line([(0, 0), (1, 1)])
  expect length_along(List.filled(2, diagonal)) == 3
  expect length_along(List.filled(100, diagonal)) == 142
  expect length_along(List.filled(101, diagonal)) == 144
  expect length_along([line(List.filled_by(1001, at => (at, at)))]) == 1420
}

test "a line can be longer than any distance across the diagram" {
  far = 1_000_000
  expect length_along([line([(-far, -far), (far, far), (-far, -far), (far, far)])]) == 8_485_282
}
