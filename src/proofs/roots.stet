// Lemmas about squares, and about bounds that have a square root in them.

// Whether x <= k * sqrt(n), said without the root.
pub spec fn is_at_most(x: Int, k: Int, n: Int) -> Bool {
  if k >= 0 { x <= 0 or x * x <= k * k * n } else { x <= 0 and x * x >= k * k * n }
}

// The Cauchy-Schwarz inequality: no shadow of (x, y) on a line is longer than it is.
pub proof fn shadow_is_shorter(ux: Int, uy: Int, x: Int, y: Int, length: Int) {
  require length >= 0, x * x + y * y <= length * length
  claim is_at_most(ux * x + uy * y, length, ux * ux + uy * uy)

  (along, across, n) = (ux * x + uy * y, ux * y - uy * x, ux * ux + uy * uy)

  // This is Lagrange's identity.
  prove along * along + across * across == (x * x + y * y) * n
  prove across * across >= 0
}

pub proof fn bounds_add(x: Int, k: Int, y: Int, m: Int, n: Int) {
  require n >= 0, is_at_most(x, k, n), is_at_most(y, m, n)
  claim is_at_most(x + y, k + m, n)

  if k >= 0 and m >= 0 {
    upper_bounds_add(max(x, 0), k, max(y, 0), m, n)
  } else if k < 0 and m < 0 {
    lower_bounds_add(-x, -k, -y, -m, n)
  } else if k >= 0 {
    mixed_bounds_add(max(x, 0), k, y, m, n)
  } else {
    mixed_bounds_add(max(y, 0), m, x, k, n)
  }
}

proof fn mixed_bounds_add(x: Int, k: Int, y: Int, m: Int, n: Int) {
  require n >= 0, x >= 0, k >= 0, y <= 0, m < 0, x * x <= k * k * n, y * y >= m * m * n
  claim is_at_most(x + y, k + m, n)

  // If the sum broke its bound, then adding one of the terms back would break the other's.
  (sum, bound) = (x + y, k + m)
  if bound >= 0 {
    if sum > 0 and sum * sum > bound * bound * n { lower_bounds_add(sum, bound, -y, -m, n) }
  } else if sum <= 0 and sum * sum < bound * bound * n {
    upper_bounds_add(-sum, -bound, x, k, n)
  }
}

proof fn upper_bounds_add(x: Int, k: Int, y: Int, m: Int, n: Int) {
  require x >= 0, k >= 0, y >= 0, m >= 0, n >= 0, x * x <= k * k * n, y * y <= m * m * n
  claim (x + y) * (x + y) <= (k + m) * (k + m) * n
  claim if x * x < k * k * n { (x + y) * (x + y) < (k + m) * (k + m) * n }

  products_grow(x * x, k * k * n, y * y, m * m * n)
  if x * y > k * m * n { squares_grow(k * m * n, x * y) }
}

proof fn lower_bounds_add(x: Int, k: Int, y: Int, m: Int, n: Int) {
  require x >= 0, k >= 0, y >= 0, m >= 0, n >= 0, x * x >= k * k * n, y * y >= m * m * n
  claim (x + y) * (x + y) >= (k + m) * (k + m) * n
  claim if x * x > k * k * n { (x + y) * (x + y) > (k + m) * (k + m) * n }

  products_grow(k * k * n, x * x, m * m * n, y * y)
  if x * y < k * m * n { squares_grow(x * y, k * m * n) }
}

pub proof fn squares_grow(a: Int, b: Int) {
  require 0 <= a <= b
  claim a * a <= b * b and (a == b or a * a < b * b)
}

pub proof fn products_grow(a: Int, b: Int, c: Int, d: Int) {
  require 0 <= a <= b, 0 <= c <= d
  claim a * c <= b * d
}

pub spec fn floor_root(n: Int) -> Int {
  require n >= 0
  claim result >= 0 and result * result <= n < (result + 1) * (result + 1)

  if n == 0 { return 0 }
  root = floor_root(n - 1)
  if (root + 1) * (root + 1) == n { root + 1 } else { root }
}

pub spec fn ceiling_root(n: Int) -> Int {
  opaque

  require n >= 0
  claim result >= 0 and n <= result * result
  claim result == 0 or (result - 1) * (result - 1) < n

  if n == 0 { 0 } else { floor_root(n - 1) + 1 }
}
