// The money that went out in one name and came back, date by date.
import time { Date }
import ./records { Payment, Refund }

// This has room for a payment's wages and compensation together.
pub type Paise = i128 where -(1 << 64) <= it <= 1 << 64

// Money that was paid out, or if it's negative, given back.
pub data Entry { date: Date, paise: Paise }

pub spec fn paid_out_by(payments: [Payment], with_compensation: Bool, date: Date) -> Int {
  payments.sum(payment => if payment.date <= date {
    payment.wages.units + if with_compensation { payment.compensation.units } else { 0 }
  } else {
    0
  })
}

pub spec fn given_back_by(refunds: [Refund], date: Date) -> Int {
  refunds.sum(refund => if refund.date <= date { refund.amount.units } else { 0 })
}

pub fn entries(payments: [Payment], refunds: [Refund], with_compensation: Bool) -> List<Entry> {
  claim result
    == payments.map(payment => paid_out(payment, with_compensation))
      + refunds.map(refund => given_back(refund))
  claim every date: Date {
    balance_on(result, date)
      == paid_out_by(payments, with_compensation, date) - given_back_by(refunds, date)
  }

  payments.map(payment => paid_out(payment, with_compensation))
    + refunds.map(refund => given_back(refund))
}

pub fn paid_out(payment: Payment, with_compensation: Bool) -> Entry {
  compensation = if with_compensation { payment.compensation.units } else { 0 }
  Entry { date: payment.date, paise: i128(payment.wages.units) + compensation }
}

pub fn given_back(refund: Refund) -> Entry {
  Entry { date: refund.date, paise: -refund.amount.units }
}

// What had been paid out by the end of the date, less what had been given back.
pub spec fn balance_on(history: [Entry], date: Date) -> Int {
  history.sum(entry => if entry.date <= date { entry.paise } else { 0 })
}

// Returns the first date by whose end more had come back than had gone out.
pub fn first_overdrawn(history: [Entry]) -> Date? {
  claim if result is some(first) { balance_on(history, first) < 0 }
  claim every date: Date {
    balance_on(history, date) >= 0 or (result is some(first) and first <= date)
  }

  in_order = history.sorted_by(entry => entry.date)
  var balance: i128 = 0
  for at, entry in in_order {
    // The balance is that of the entries so far, and no earlier date ended below 0.
    invariant balance == in_order[..at].sum(each => each.paise)
    invariant every date: Date {
      if at == in_order.size or date < in_order[at].date { balance_on(history, date) >= 0 }
    }

    balance += entry.paise
    is_last_of_date = at + 1 == in_order.size or in_order[at + 1].date > entry.date
    prove every date: Date {
      if entry.date <= date and (at + 1 == in_order.size or date < in_order[at + 1].date) {
        balance_on(history, date) == balance
      }
    } by {
      balance_between(history, in_order, at + 1, date)
    }

    if is_last_of_date and balance < 0 { return entry.date }
  }

  none
}

// On a date between two entries, just the first `made` of them count.
proof fn balance_between(history: [Entry], in_order: [Entry], made: Int, date: Date) {
  require is_permutation(history, in_order), 0 <= made <= in_order.size
  require every entry in in_order[..made] { entry.date <= date }
  require every entry in in_order[made..] { entry.date > date }
  claim balance_on(history, date) == in_order[..made].sum(each => each.paise)

  sum_join(in_order[..made], in_order[made..], entry => if entry.date <= date {
    entry.paise
  } else {
    0
  })
}
