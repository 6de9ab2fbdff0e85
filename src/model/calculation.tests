// A slow, plain model of the calculation. It counts in paise and day by day, and calls none of the
// library's calculations. Keep it that way, or one slip would change both.
import time { Date }
import ../money { Money }
import ../records { Case, CrewId, FalseName, Payment, Pit, PitId, Presence, Refund, WorkerId }
import ../samples { march }

// There are few of each thing, so that records and findings often meet.
pub table Who | id: WorkerId {
  w1          | "W1"
  w2          | "W2"
  w3          | "W3"
  w4          | "W4"
}

pub table Gang | id: CrewId | pit: PitId {
  north        | "north"    | "P1"
  south        | "south"    | "P2"
}

pub fn goes_by(case: Case, id: WorkerId) -> WorkerId {
  var shown_as = id
  for finding in case.findings {
    if finding is :same_person(found) and found.worker == id { shown_as = found.same_as }
  }

  shown_as
}

pub fn is_struck(case: Case, gang: Gang, who: Who) -> Bool {
  case.findings.has(:false_name(FalseName { worker: who.id }))
    or case.findings.has(:false_name(FalseName { worker: who.id, crew: gang.id }))
}

// The ids whose records in this crew count under `id`.
pub fn counted_under(case: Case, gang: Gang, id: WorkerId) -> List<Who> {
  Who.all.filter(who => goes_by(case, who.id) == id and not is_struck(case, gang, who))
}

table halves_in(presence: Presence) -> Int {
  :absent => 0
  :half   => 1
  :full   => 2
}

pub fn halves_on(case: Case, gang: Gang, who: Who, day: Int) -> Int {
  if is_struck(case, gang, who) { return 0 }
  slot = (gang.id, who.id, march(day))
  var halves = case.attendance
    .filter(mark => (mark.crew, mark.worker, mark.date) == slot)
    .sum(mark => halves_in(mark.presence))
  for finding in case.findings {
    if finding is :attendance(mark) and (mark.crew, mark.worker, mark.date) == slot {
      halves = halves_in(mark.presence)
    }
  }

  halves
}

// A person's half days in the crew on one date, under all of their ids.
pub fn all_halves_on(case: Case, gang: Gang, person: Who, day: Int) -> Int {
  counted_under(case, gang, person.id).sum(who => halves_on(case, gang, who, day))
}

pub fn dug(case: Case, gang: Gang) -> List<Pit> {
  missed = case.findings.filter_map(f => if f is :missed_pit(p) { p } else { none })
  var pits = (case.pits + missed).filter(pit => pit.crew == gang.id)
  for edit pit in pits {
    for finding in case.findings {
      if finding is :soil(found) and found.pit == pit.id { pit.soil = found.soil }
      if finding is :measurement(found) and found.pit == pit.id {
        if found.length is some(length) { pit.length = length }
        if found.width is some(width) { pit.width = width }
        if found.depth is some(depth) { pit.depth = depth }
      }
    }
  }

  pits
}

pub fn cubic_millimetres(pit: Pit) -> Int { pit.length.units * pit.width.units * pit.depth.units }

pub fn worth(case: Case, pit: Pit) -> Int {
  (cubic_millimetres(pit) * case.schedule.soil_rates[pit.soil].units + 500_000_000) / 1_000_000_000
}

// Rounds each share down, and hands out the odd paise one at a time.
fn shared_out(earnings: Int, halves: [Int]) -> List<Int> {
  whole = halves.sum()
  if whole == 0 { return halves.map(_ => 0) }
  var shares = halves.map(count => earnings * count / whole)
  while shares.sum() < earnings {
    shortfalls = List.filled_by(halves.size, at => earnings * halves[at] - shares[at] * whole)
    shares[shortfalls.find(shortfalls.max() else 0) else 0] += 1
  }

  shares
}

pub fn is_same_day(a: Payment, b: Payment) -> Bool {
  a.crew == b.crew and a.worker == b.worker and a.date == b.date
}

// All that's recorded for this payment's crew, worker and date, as one payment.
pub fn paid_that_day(case: Case, payment: Payment) -> Payment {
  same_day = case.payments.filter(p => is_same_day(p, payment))
  Payment {
    ..payment,
    wages: Money.units(same_day.sum(p => p.wages.units)),
    compensation: Money.units(same_day.sum(p => p.compensation.units)),
  }
}

// What the meeting last said that someone else drew of this worker's pay, in order of date.
fn not_received_by(case: Case, gang: Gang, who: Who) -> List<Payment> {
  var standing = List<Payment>()
  for finding in case.findings {
    if finding is :not_received(found) and found.crew == gang.id and found.worker == who.id {
      standing.retain(p => p.date != found.date)
      standing.push(found)
    }
  }

  standing.sorted_by(p => p.date)
}

pub fn paid_to_struck_names(case: Case, gang: Gang) -> List<Payment> {
  struck = Who.all.filter(who => is_struck(case, gang, who)).map(who => who.id)
  case.payments.filter(p => p.crew == gang.id and struck.has(p.worker))
}

pub fn false_payments(case: Case, gang: Gang) -> List<Payment> {
  genuine = Who.all.filter(who => not is_struck(case, gang, who))
  not_received = genuine.flat_map(who => not_received_by(case, gang, who))
  paid_to_struck_names(case, gang)
    + not_received.filter(p => p.wages.units + p.compensation.units > 0)
}

pub fn expected_from_false_names(case: Case) -> Int {
  Gang.all.sum(gang => false_payments(case, gang).sum(p => p.wages.units + p.compensation.units))
}

pub fn drawer_refunds(case: Case, gang: Gang) -> List<Refund> {
  var in_order = List<Refund>()
  for who in Who.all {
    own = case.refunds.filter(r => r.crew == gang.id and r.worker == who.id and r.from is :drawer)
    for date in march(1).through(case.as_of) { in_order += own.filter(r => r.date == date) }
  }

  in_order
}

// The dates after the crew's wages were due, up to the date of the statement.
pub fn late_dates(case: Case, gang: Gang) -> List<Date> {
  from_last_day = case.crews[Int(gang)].last_day.through(case.as_of)
  copy from_last_day[min(from_last_day.size, 1 + case.schedule.days_to_pay)..]
}

fn earned_compensation(
  case: Case,
  gang: Gang,
  wage: Int,
  payments: [Payment],
  not_received: [Payment],
  refunds: [Refund],
) -> Int {
  var paise_days = 0
  for date in late_dates(case, gang) {
    recorded = payments.filter(p => p.date < date).sum(p => p.wages.units)
    lost = not_received.filter(p => p.date < date).sum(p => p.wages.units)
    given_back = refunds.filter(r => r.date < date).sum(r => r.amount.units)
    paise_days += max(0, wage - recorded + lost + given_back)
  }

  (paise_days * case.schedule.compensation_percent_per_day.units + 500_000) / 1_000_000
}

// One person's row in one crew, in half days and paise.
pub data ExpectedAccount {
  worker: WorkerId,
  halves: Int,
  share: Int,
  wage: Int,
  paid: Int,
  refunded: Int,
  compensated: Int,
  arrears: Int,
  compensation: Int,
  overpaid: Int,
}

pub fn expected_accounts(case: Case, gang: Gang) -> List<ExpectedAccount> {
  halves = Who.all.map(who => [2, 3, 4].sum(day => all_halves_on(case, gang, who, day)))
  shares = shared_out(dug(case, gang).sum(pit => worth(case, pit)), halves)
  var accounts = List<ExpectedAccount>()
  for at, who in Who.all {
    own = counted_under(case, gang, who.id)
    ids = own.map(each => each.id)
    payments = case.payments.filter(p => p.crew == gang.id and ids.has(p.worker))
    if halves[at] == 0 and payments.is_empty() { continue }
    wage = max(shares[at], (case.schedule.minimum_daily_wage.units * halves[at] + 1) / 2)
    not_received = own.flat_map(each => not_received_by(case, gang, each))
    paid = payments.sum(p => p.wages.units) - not_received.sum(p => p.wages.units)
    compensated =
      payments.sum(p => p.compensation.units) - not_received.sum(p => p.compensation.units)
    refunds =
      case.refunds.filter(r => r.crew == gang.id and ids.has(r.worker) and r.from is :worker)
    refunded = refunds.sum(r => r.amount.units)
    earned = earned_compensation(case, gang, wage, payments, not_received, refunds)
    accounts.push(ExpectedAccount {
      worker: who.id,
      halves: halves[at],
      share: shares[at],
      wage,
      paid,
      refunded,
      compensated,
      arrears: max(0, wage - (paid - refunded)),
      compensation: max(0, earned - compensated),
      overpaid: max(0, paid - refunded - wage),
    })
  }

  accounts
}
