// One genuine worker's wage in one crew, set against what they were paid there.
import ./lateness { Terms }
import ./money { Amount }
import ./records { Payment, Refund, WorkerId }
import ./sharing

pub data Account {
  worker: WorkerId,
  half_days: Size,
  share: Amount,
  top_up: Amount,
  wage: Amount,      // The share and the top-up.
  paid: Amount,      // Wages alone, without compensation.
  refunded: Amount,  // What the worker gave back, which `paid` still includes.
  // What they've had of compensation, even if less was due.
  compensation_paid: Amount,
  arrears: Amount,
  compensation: Amount,  // What's still owed of it.
  overpaid: Amount,      // What's still to be given back.
}

// Whether the account rests on just these payments and refunds, and paying or recovering what it
// says leaves the worker with exactly their wage.
pub spec fn is_balanced(account: Account, payments: [Payment], refunds: [Refund]) -> Bool {
  kept = account.paid.units - account.refunded.units
  account.paid.units == payments.sum(payment => payment.wages.units)
    and account.refunded.units == refunds.sum(refund => refund.amount.units)
    and kept + account.arrears.units - account.overpaid.units == account.wage.units
    and (account.arrears == 0 or account.overpaid == 0)
}

// Whether the wage is the share or the minimum for the days, whichever is more.
pub spec fn is_topped_up(account: Account, minimum_daily_wage: Amount) -> Bool {
  twice_minimum = minimum_daily_wage.units * account.half_days
  account.wage.units == account.share.units + account.top_up.units
    and 2 * account.wage.units >= twice_minimum
    and (account.top_up == 0 or 2 * (account.wage.units - 1) < twice_minimum)
}

// Whether the compensation is what the late days earned, to the nearest paisa, less what was paid.
pub spec fn is_compensated(
  account: Account,
  payments: [Payment],
  refunds: [Refund],
  terms: Terms,
) -> Bool {
  unpaid =
    lateness.unpaid_over(account.wage, payments, refunds, terms, terms.days_late(terms.as_of))
  earned = (unpaid * terms.percent_per_day.units + 500_000).floor_div(1_000_000)
  account.compensation_paid.units == payments.sum(payment => payment.compensation.units)
    and account.compensation.units == max(0, earned - account.compensation_paid.units)
}

// Takes the worker's own payments and refunds. Compensation that they've had already counts toward
// what they've earned of it, and is never taken back.
internal fn Account.new(
  take worker: WorkerId,
  half_days: Size,
  share: Amount,
  payments: [Payment],
  refunds: [Refund],
  minimum_daily_wage: Amount,
  terms: Terms,
) -> Account {
  require payments.all(payment => payment.date <= terms.as_of)
  proved require every refund in refunds { refund.date <= terms.as_of }
  claim if succeeds {
    result.worker == old worker and result.half_days == half_days and result.share == share
  }

  claim if succeeds {
    is_balanced(result, payments, refunds) and is_topped_up(result, minimum_daily_wage)
  }

  claim if succeeds { is_compensated(result, payments, refunds, terms) }

  wage = sharing.wage(share, half_days, minimum_daily_wage)
  paid = money.total(payments, payment => payment.wages)
  refunded = money.total(refunds, refund => refund.amount)
  due = money.add(wage, refunded)
  compensation_earned = lateness.compensation(wage, payments, refunds, terms)
  compensation_paid = money.total(payments, payment => payment.compensation)
  Account {
    worker,
    half_days,
    share,
    top_up: money.excess(wage, share),
    wage,
    paid,
    refunded,
    compensation_paid,
    arrears: money.excess(due, paid),
    compensation: money.excess(compensation_earned, compensation_paid),
    overpaid: money.excess(paid, due),
  }
}
