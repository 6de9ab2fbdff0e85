// What the earth from a pit is worth.
import ./money { Amount, TooLarge }

pub type Length = Decimal(3)
pub type Metres = Length where it >= 0, "can't be negative"

// Nine places hold the product of three lengths, so a volume is never rounded.
pub type CubicMetres = Decimal(9)

pub fn volume(length: Metres, width: Metres, depth: Metres) -> CubicMetres {
  claim if succeeds { result.units == length.units * width.units * depth.units }
  claim fails == (length.units * width.units * max(1, depth.units) > Int.max_value())

  area = length.units.checked_mul(width.units) else fail TooLarge {}
  CubicMetres.units(area.checked_mul(depth.units) else fail TooLarge {})
}

// Rounds to the nearest paisa. Half a paisa goes to the workers.
pub fn value(volume: CubicMetres, rate_per_cubic_metre: Amount) -> Amount {
  require volume >= 0
  spec exact = volume.units * rate_per_cubic_metre.units
  claim if succeeds {
    -500_000_000 < result.units * 1_000_000_000 - exact <= 500_000_000
  }

  claim fails == ((exact + 500_000_000) / 1_000_000_000 > Int.max_value())

  rate_per_cubic_metre.mul(volume, :half_up) else fail TooLarge {}
}
