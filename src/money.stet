// Exact money. Arithmetic on amounts from a case fails with TooLarge, and never wraps or panics.

pub type Money = Decimal(2)
pub type Amount = Money where it >= 0, "can't be negative"

pub data TooLarge {}

TooLarge is Shown {
  fn text(self) -> Text { "the figures are too large to calculate exactly" }
}

pub fn add(a: Amount, b: Amount) -> Amount {
  claim if succeeds { result.units == a.units + b.units }
  claim fails == (a.units + b.units > Int.max_value())

  a.checked_add(b) else fail TooLarge {}
}

pub fn total<T>(items: [T], amount_of: pure fn(T) -> Amount) -> Amount {
  claim if succeeds { result.units == items.sum(item => amount_of(item).units) }
  claim fails == (items.sum(item => amount_of(item).units) > Int.max_value())

  var sum: Amount = 0
  for item in items { sum = add(sum, amount_of(item)) }
  sum
}

pub fn times(amount: Amount, count: Size) -> Amount {
  claim if succeeds { result.units == amount.units * count }
  claim fails == (amount.units * count > Int.max_value())

  Money.units(amount.units.checked_mul(count) else fail TooLarge {})
}

// Returns how far `a` is above `b`, or 0 if it isn't.
pub fn excess(a: Amount, b: Amount) -> Amount {
  claim result.units == max(0, a.units - b.units)

  if a > b { a - b } else { 0 }
}
