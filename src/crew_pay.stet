// One crew's earnings, shared again among its genuine workers.
import time { Date }
import ./accounts { Account, is_balanced, is_topped_up }
import ./false_names { FalseNames }
import ./lateness { Terms }
import ./money { Amount }
import ./pits { ValuedPit }
import ./records { Crew, Mark, Payment, Schedule, WorkerId }
import ./sharing

pub data CrewPay {
  crew: Crew,
  pits: List<ValuedPit>,
  // The value of the pits, or 0 if no genuine worker attended.
  earnings: Amount,
  // How late the crew's arrears are on the date of the statement.
  days_late: Size,
  // One for each genuine worker who attended or was paid, in order of id.
  accounts: List<Account>,
  // These are in no account.
  false_payments: List<Payment>,
}

pub spec fn half_days_of(marks: [Mark], worker: WorkerId) -> Int {
  marks.filter(mark => mark.worker == worker).sum(mark => mark.presence.half_days)
}

// Takes the crew's own pits, credited marks and payments.
pub fn CrewPay.new(
  crew: Crew,
  pits: [ValuedPit],
  marks: [Mark],
  payments: [Payment],
  false_names: FalseNames,
  schedule: Schedule,
  as_of: Date,
) -> CrewPay {
  require payments.all(payment => payment.date <= as_of)

  marks_by_worker = marks.group_by(mark => mark.worker)
  payments_by_worker = payments.group_by(payment => payment.worker)
  workers = members(marks, payments).filter(worker => not false_names.has(crew.id, worker))
  half_days =
    workers.map(worker => group(marks_by_worker, worker).sum(mark => mark.presence.half_days))

  is_attended = half_days.any(count => count > 0)
  earnings: Amount = if is_attended { money.total(pits, pit => pit.value) } else { 0 }
  shares = sharing.shares(earnings, half_days)

  terms = Terms {
    last_day: crew.last_day,
    days_to_pay: schedule.days_to_pay,
    percent_per_day: schedule.compensation_percent_per_day,
    as_of,
  }

  var accounts = List<Account>()
  for at, worker in workers {
    own_payments = group(payments_by_worker, worker)
    accounts.push(
      Account(worker, half_days[at], shares[at], own_payments, schedule.minimum_daily_wage, terms)
    )
  }

  false_payments = payments.filter(payment => false_names.has(crew.id, payment.worker))
  CrewPay {
    crew,
    pits: copy pits,
    earnings,
    days_late: terms.days_late(as_of),
    accounts,
    false_payments,
  }
}

// They're sorted so that the order of the records can't decide who gets an odd paisa.
fn members(marks: [Mark], payments: [Payment]) -> List<WorkerId> {
  Set.of(marks.map(mark => mark.worker) + payments.map(payment => payment.worker)).keys().sorted()
}

// Returns one of the groups that `group_by` made, which has none for a key with no items.
pub fn group<K: Key, T>(groups: Map<K, List<T>>, key: K) -> [T] {
  if groups.get(key) is some(items) { items } else { [] }
}
