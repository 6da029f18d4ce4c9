import ./drawing { circle, line, rectangle }

fn size(drawn: [Shape]) -> Span { span_of(drawn.flat_map(shape => dots_of(shape))) }

test "a shape is measured across its widest part" {
  expect size([circle(7, 7, 25)]) == 25
  expect size([rectangle(0, 0, 30, 40)]) == 50
  expect size([line([(0, 0), (30, 40)], width: 3)]) == 53
  expect size([line([(0, 0), (20, 10), (40, 0)])]) == 40
  expect size([]) == 0
}

test "several shapes are measured across them all" {
  expect size([circle(0, 0, 20), circle(15, 0, 30)]) == 40
  expect size([circle(0, 0, 50), circle(5, 0, 10)]) == 50
}

test "a part of a millimeter is rounded up" {
  expect size([line([(0, 0), (1000, 1)])]) == 1001
  expect size([circle(0, 0, 10), circle(10, 0, 11)]) == 21
}

test "the largest drawing can be measured" {
  far = 1_000_000
  expect size([line([(-far, -far), (far, far)], width: far)]) == 3_828_428
}
