// The money that went out in one name and came back, date by date.
import time { Date }
import ./records { Payment, Refund }

// This has room for a payment's wages and compensation together.
pub type Paise = i128 where -(1 << 64) <= it <= 1 << 64

// Money that was paid out, or if it's negative, given back.
pub data Entry { date: Date, paise: Paise }

pub fn entries(payments: [Payment], refunds: [Refund], with_compensation: Bool) -> List<Entry> {
  paid_out = payments.map(payment => {
    compensation = if with_compensation { payment.compensation.units } else { 0 }
    Entry { date: payment.date, paise: i128(payment.wages.units) + compensation }
  })

  paid_out + refunds.map(refund => Entry { date: refund.date, paise: -refund.amount.units })
}

// What had been paid out by the end of the date, less what had been given back.
pub spec fn balance_on(history: [Entry], date: Date) -> Int {
  history.sum(entry => if entry.date <= date { entry.paise } else { 0 })
}

// Returns the first date by whose end more had come back than had gone out.
pub fn first_overdrawn(history: [Entry]) -> Date? {
  claim if result is some(first) { balance_on(history, first) < 0 }
  claim every date: Date {
    balance_on(history, date) >= 0 or (result is some(first) and first <= date)
  }

  in_order = history.sorted_by(entry => entry.date)
  var balance: i128 = 0
  for at, entry in in_order {
    balance += entry.paise
    is_last_of_date = at + 1 == in_order.size or in_order[at + 1].date > entry.date
    if is_last_of_date and balance < 0 { return entry.date }
  }

  none
}
