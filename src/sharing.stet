// How a crew's earnings become each worker's wage. Attendance is counted in half days.
import ./money { Amount, Money, TooLarge }

// Whether a share is less than a paisa from its exact fraction of the earnings.
pub spec fn is_fair(share: Int, earnings: Int, half_days: Int, crew_half_days: Int) -> Bool {
  -crew_half_days < share * crew_half_days - earnings * half_days < crew_half_days
}

// Returns a share for each worker. The odd paise go to the shares that rounding cut the most, and
// in a tie to the earlier worker.
pub fn shares(earnings: Amount, half_days: [Int]) -> List<Amount> {
  require half_days.all(count => count >= 0)
  require earnings == 0 or half_days.any(count => count > 0)
  claim result.size == half_days.size
  claim result.sum(share => share.units) == earnings.units
  claim if half_days.sum() > 0 {
    every i, share in result {
      is_fair(share.units, earnings.units, half_days[i], half_days.sum())
    }
  }

  if earnings == 0 { return List.filled(half_days.size, 0) }
  split = earnings.split_by_weights(half_days) else never
  split.map(share => Amount.of(share) else never)
}

// Returns the share, topped up to the minimum wage if it falls short. The minimum is rounded up, so
// that half of an odd daily wage isn't underpaid.
pub fn wage(share: Amount, half_days: Size, minimum_daily_wage: Amount) -> Amount {
  spec twice_minimum = minimum_daily_wage.units * half_days
  claim if succeeds { result >= share and 2 * result.units >= twice_minimum }
  claim if succeeds { result == share or 2 * (result.units - 1) < twice_minimum }
  claim fails == (twice_minimum > 2 * Int.max_value())

  minimum = minimum_daily_wage.mul_div(half_days, 2, :up) else fail TooLarge {}
  max(share, minimum)
}
