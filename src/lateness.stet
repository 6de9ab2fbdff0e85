// Compensation for wages that were, or still are, late.
import time { Date }
import ./ledger { Entry }
import ./money { Amount, Money, TooLarge }
import ./records { Crew, Payment, Percent, Refund, Schedule }

// The terms on which one crew's wages are paid.
pub data Terms { last_day: Date, days_to_pay: Size, percent_per_day: Percent, as_of: Date }

// The terms that a case sets. Claims use this, and not Terms.new, so that a slip there can't change
// both the code and its claims.
pub spec fn scheduled_terms(crew: Crew, schedule: Schedule, as_of: Date) -> Terms {
  Terms {
    last_day: crew.last_day,
    days_to_pay: schedule.days_to_pay,
    percent_per_day: schedule.compensation_percent_per_day,
    as_of,
  }
}

pub fn Terms.new(crew: Crew, schedule: Schedule, as_of: Date) -> Terms {
  claim result == scheduled_terms(crew, schedule, as_of)

  Terms {
    last_day: crew.last_day,
    days_to_pay: schedule.days_to_pay,
    percent_per_day: schedule.compensation_percent_per_day,
    as_of,
  }
}

// How late a payment on this date is.
pub fn Terms.days_late(self, date: Date) -> Size {
  spec due = @last_day.day_number() + @days_to_pay
  claim result == max(0, date.day_number() - due)

  max(0, time.days_between(@last_day, date) - @days_to_pay)
}

// What was still unpaid of the wage once it was `days` late, in paise.
pub spec fn unpaid_after(
  wage: Amount,
  payments: [Payment],
  refunds: [Refund],
  terms: Terms,
  days: Int,
) -> Int {
  paid = payments.sum(payment => if terms.days_late(payment.date) <= days {
    payment.wages.units
  } else {
    0
  })

  refunded = refunds.sum(refund => if terms.days_late(refund.date) <= days {
    refund.amount.units
  } else {
    0
  })

  max(0, wage.units - paid + refunded)
}

// What was unpaid on each of the first `days` late days, added up.
pub spec fn unpaid_over(
  wage: Amount,
  payments: [Payment],
  refunds: [Refund],
  terms: Terms,
  days: Int,
) -> Int {
  if days <= 0 { return 0 }
  unpaid_over(wage, payments, refunds, terms, days - 1)
    + unpaid_after(wage, payments, refunds, terms, days - 1)
}

// Returns the daily percentage of what was unpaid on each late day, rounded once to the nearest
// paisa. It isn't compounded.
pub fn compensation(wage: Amount, payments: [Payment], refunds: [Refund], terms: Terms) -> Amount {
  require payments.all(payment => payment.date <= terms.as_of)
  proved require every refund in refunds { refund.date <= terms.as_of }
  spec unpaid = unpaid_over(wage, payments, refunds, terms, terms.days_late(terms.as_of))
  spec exact = unpaid * terms.percent_per_day.units
  claim if succeeds { -500_000 < result.units * 1_000_000 - exact <= 500_000 }
  claim fails == (max(unpaid, (exact + 500_000) / 1_000_000) > Int.max_value())

  // A Percent counts ten-thousandths of one percent.
  money_days(wage, payments, refunds, terms)
      .mul_div(terms.percent_per_day.units, 1_000_000, :half_up)
    else fail TooLarge {}
}

// What's unpaid only changes at a payment or a refund, so this steps from one to the next.
fn money_days(wage: Amount, payments: [Payment], refunds: [Refund], terms: Terms) -> Amount {
  require payments.all(payment => payment.date <= terms.as_of)
  proved require every refund in refunds { refund.date <= terms.as_of }
  spec exact = unpaid_over(wage, payments, refunds, terms, terms.days_late(terms.as_of))
  claim if succeeds { result.units == exact }
  claim fails == (exact > Int.max_value())

  var in_order = ledger.entries(payments, refunds, with_compensation: false)
  spec history = in_order
  in_order.sort_by(entry => terms.days_late(entry.date))
  prove every days: Int {
    unpaid_after(wage, payments, refunds, terms, days)
      == max(0, wage.units - history.sum(entry => counted_after(entry, terms, days)))
  } by {
    unpaid_by_entries(wage, payments, refunds, history, terms, days)
  }

  prove every entry in history { entry.date <= terms.as_of }
  prove every entry in in_order { terms.days_late(entry.date) <= terms.days_late(terms.as_of) }

  prove every days: Int {
    history.sum(entry => counted_after(entry, terms, days))
      == in_order.sum(entry => counted_after(entry, terms, days))
  } by {
    permutation_sum(history, in_order, entry => counted_after(entry, terms, days))
  }

  // This goes below 0 while the worker is overpaid, so that giving the excess back earns nothing.
  var shortfall = i128(wage.units)
  var total: Amount = 0, counted: Size = 0
  for at, entry in in_order {
    invariant total.units == unpaid_over(wage, payments, refunds, terms, counted)
    invariant shortfall == wage.units - in_order[..at].sum(each => each.paise)

    days = terms.days_late(entry.date)
    proof between_entries(wage, payments, refunds, in_order, terms, at, counted, days)
    total = money.add(total, unpaid_for(shortfall, days - counted))
    shortfall -= entry.paise
    counted = days
  }

  days = terms.days_late(terms.as_of)
  proof between_entries(wage, payments, refunds, in_order, terms, in_order.size, counted, days)
  money.add(total, unpaid_for(shortfall, days - counted))
}

fn unpaid_for(shortfall: i128, days: Size) -> Amount {
  claim if succeeds { result.units == max(0, shortfall) * days }
  claim fails == (max(0, shortfall) * days > Int.max_value())

  if shortfall <= 0 or days == 0 { return 0 }
  money.times(Money.units(Int.of(shortfall) else fail TooLarge {}), days)
}

// From day `from` to day `to`, just the first `made` entries count, so each day adds the same.
proof fn between_entries(
  wage: Amount,
  payments: [Payment],
  refunds: [Refund],
  in_order: [Entry],
  terms: Terms,
  made: Int,
  from: Int,
  to: Int,
) {
  require every days: Int {
    unpaid_after(wage, payments, refunds, terms, days)
      == max(0, wage.units - in_order.sum(entry => counted_after(entry, terms, days)))
  }

  require 0 <= made <= in_order.size, 0 <= from <= to
  require every entry in in_order[..made] { terms.days_late(entry.date) <= from }
  require every entry in in_order[made..] { terms.days_late(entry.date) >= to }
  claim unpaid_over(wage, payments, refunds, terms, to)
    == unpaid_over(wage, payments, refunds, terms, from)
      + (to - from) * max(0, wage.units - in_order[..made].sum(each => each.paise))

  if from < to {
    between_entries(wage, payments, refunds, in_order, terms, made, from, to - 1)
    sum_join(in_order[..made], in_order[made..], entry => counted_after(entry, terms, to - 1))
  }
}

spec fn counted_after(entry: Entry, terms: Terms, days: Int) -> Int {
  if terms.days_late(entry.date) <= days { entry.paise } else { 0 }
}

proof fn unpaid_by_entries(
  wage: Amount,
  payments: [Payment],
  refunds: [Refund],
  history: [Entry],
  terms: Terms,
  days: Int,
) {
  spec paid = payments.map(payment => ledger.paid_out(payment, false))
  spec refunded = refunds.map(refund => ledger.given_back(refund))

  require history == paid + refunded

  claim unpaid_after(wage, payments, refunds, terms, days)
    == max(0, wage.units - history.sum(entry => counted_after(entry, terms, days)))

  // The entries' sum splits into one for the payments and one for the refunds.
  sum_join(paid, refunded, entry => counted_after(entry, terms, days))

  // A payment counts as its wages.
  prove paid.sum(entry => counted_after(entry, terms, days))
    == payments.sum(payment => if terms.days_late(payment.date) <= days {
      payment.wages.units
    } else {
      0
    })

  // A refund counts against what was paid.
  prove refunded.sum(entry => counted_after(entry, terms, days))
    == -refunds.sum(refund => if terms.days_late(refund.date) <= days {
      refund.amount.units
    } else {
      0
    })
}
