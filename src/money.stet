// Amounts in whichever currency the shop uses.

must only panic explicitly

pub type Money = Decimal(2)
pub type Price = Money where it >= 0

// An amount came to more than a Money can hold, which is about 92 quadrillion.
pub data TooCostly {}

pub TooCostly is Shown {
  fn text(self) -> LogLine { "the costs are too large to add up" }
}
