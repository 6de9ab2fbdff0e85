// Compares the library with a slow, plain model on small generated villages. The model counts in
// paise and day by day, and calls none of the library's calculations.
import ./earthwork { Length }
import ./money { Money }
import ./problems { Problem }
import ./records {
  Case, CrewId, FalseName, Finding, Mark, Measurement, Payment, Pit, PitId, Presence, SoilType,
  WorkerId,
}
import ./samples { march, pond }
import ./statement { Statement }

// There are few of each thing, so that records and findings often meet.
table Who | id: WorkerId {
  w1      | "W1"
  w2      | "W2"
  w3      | "W3"
  w4      | "W4"
}

table Gang | id: CrewId | pit: PitId {
  north    | "north"    | "P1"
  south    | "south"    | "P2"
}

type Soil = soft | hard
type WorkDay = Int where 2 <= it <= 4
type PayDay = Int where 1 <= it <= 60
type Paise = Int where 0 <= it <= 200_000
type Millimetres = Int where 0 <= it <= 3_000

// Where the records put one worker on one date.
table Booking   | north: Presence | south: Presence {
  away          | :absent         | :absent
  north_all_day | :full           | :absent
  south_all_day | :absent         | :full
  north_morning | :half           | :absent
  split         | :half           | :half
}

type Event =
  | paid(Gang, Who, PayDay, wages: Paise, compensation: u8)
  | remeasured(Gang, depth: Millimetres)
  | reclassified(Gang, Soil)
  | missed(Gang, depth: Millimetres)
  | marked(Gang, Who, WorkDay, Presence)
  | exposed(Who, Gang?)

fn village(bookings: [Booking; 12], events: [Event]) -> Case {
  var case = Case { ..pond(), as_of: march(60), attendance: [], payments: [], findings: [] }
  case.schedule.minimum_daily_wage = 250.01
  for at, booking in bookings {
    worker = Who.all[at % 4].id
    date = march(2 + at / 4)
    case.attendance.push(Mark { crew: "north", worker, date, presence: booking.north })
    case.attendance.push(Mark { crew: "south", worker, date, presence: booking.south })
  }

  for at, event in events {
    match event {
      :paid(gang, who, day, wages, compensation) => case.payments.push(Payment {
        crew: gang.id,
        worker: who.id,
        date: march(day),
        wages: Money.units(wages),
        compensation: Money.units(compensation),
      })
      :remeasured(gang, depth) =>
        case.findings.push(:measurement(Measurement { pit: gang.pit, depth: Length.units(depth) }))
      :reclassified(gang, soil) =>
        case.findings.push(:soil(SoilType { pit: gang.pit, soil: soil.name }))
      :missed(gang, depth) => case.findings.push(:missed_pit(Pit {
        id: PitId("M{at}"),
        crew: gang.id,
        length: 1.234,
        width: 2.5,
        depth: Length.units(depth),
        soil: "hard",
      }))
      :marked(gang, who, day, presence) => case.findings.push(:attendance(Mark {
        crew: gang.id,
        worker: who.id,
        date: march(day),
        presence,
      }))
      :exposed(who, gang) =>
        case.findings.push(:false_name(FalseName { worker: who.id, crew: gang?.id }))
    }
  }

  case
}

fn is_struck(case: Case, gang: Gang, who: Who) -> Bool {
  case.findings.has(:false_name(FalseName { worker: who.id }))
    or case.findings.has(:false_name(FalseName { worker: who.id, crew: gang.id }))
}

fn halves_on(case: Case, gang: Gang, who: Who, day: Int) -> Int {
  if is_struck(case, gang, who) { return 0 }
  var presence = Presence.absent
  for mark in case.attendance
      + case.findings.filter_map(f => if f is :attendance(m) { m } else { none }) {
    if (mark.crew, mark.worker, mark.date) == (gang.id, who.id, march(day)) {
      presence = mark.presence
    }
  }

  match presence {
    :absent => 0
    :half => 1
    :full => 2
  }
}

fn dug_value(case: Case, gang: Gang) -> Int {
  var total = 0
  for pit in case.pits + case.findings.filter_map(f => if f is :missed_pit(p) { p } else { none }) {
    if pit.crew != gang.id { continue }
    var depth = pit.depth, soil = pit.soil
    for finding in case.findings {
      if finding is :measurement(found) and found.pit == pit.id { depth = found.depth else depth }
      if finding is :soil(found) and found.pit == pit.id { soil = found.soil }
    }

    rate = if soil == "soft" { 11_000 } else { 16_000 }
    total += (pit.length.units * pit.width.units * depth.units * rate + 500_000_000) / 1_000_000_000
  }

  total
}

// Rounds each share down, and hands out the odd paise one at a time.
fn shared_out(earnings: Int, halves: [Int]) -> List<Int> {
  whole = halves.sum()
  if whole == 0 { return halves.map(_ => 0) }
  var shares = halves.map(count => earnings * count / whole)
  while shares.sum() < earnings {
    shortfalls = List.filled_by(halves.size, at => earnings * halves[at] - shares[at] * whole)
    shares[shortfalls.find(shortfalls.max() else 0) else 0] += 1
  }

  shares
}

// The crews end on 4 March, so the 20th is the first late day.
fn earned_compensation(wage: Int, payments: [Payment]) -> Int {
  var paise_days = 0
  for day in 20..=60 {
    paise_days += max(0, wage - payments.filter(p => p.date < march(day)).sum(p => p.wages.units))
  }

  (paise_days * 5 + 5_000) / 10_000
}

data Figures {
  worker: WorkerId,
  halves: Int,
  share: Int,
  wage: Int,
  arrears: Int,
  compensation: Int,
  overpaid: Int,
}

fn expected_accounts(case: Case, gang: Gang) -> List<Figures> {
  halves = Who.all.map(who => [2, 3, 4].sum(day => halves_on(case, gang, who, day)))
  shares = shared_out(dug_value(case, gang), halves)
  var accounts = List<Figures>()
  for at, who in Who.all {
    payments = case.payments.filter(p => p.crew == gang.id and p.worker == who.id)
    if is_struck(case, gang, who) or (halves[at] == 0 and payments.is_empty()) { continue }
    wage = max(shares[at], (25_001 * halves[at] + 1) / 2)
    paid = payments.sum(p => p.wages.units)
    accounts.push(Figures {
      worker: who.id,
      halves: halves[at],
      share: shares[at],
      wage,
      arrears: max(0, wage - paid),
      compensation: max(
        0,
        earned_compensation(wage, payments) - payments.sum(p => p.compensation.units),
      ),
      overpaid: max(0, paid - wage),
    })
  }

  accounts
}

fn is_double_booked(case: Case) -> Bool {
  Who.all.any(
    who => [2, 3, 4].any(day => Gang.all.sum(gang => halves_on(case, gang, who, day)) > 2)
  )
}

fn expected_from_false_names(case: Case) -> Int {
  var total = 0
  for gang in Gang.all {
    for who in Who.all.filter(each => is_struck(case, gang, each)) {
      payments = case.payments.filter(p => p.crew == gang.id and p.worker == who.id)
      total += payments.sum(p => p.wages.units + p.compensation.units)
    }
  }

  total
}

test "a statement matches the model" (bookings: [Booking; 12], events: List<Event>) {
  case = village(bookings, events)
  if is_double_booked(case) {
    expect Statement(case) fails Problem.double_booked(_)
    return
  }

  statement = Statement(case)
  expected = Gang.all.map(gang => expected_accounts(case, gang))
  expect expected == statement.crews.map(pay => pay.accounts.map(account => Figures {
    worker: account.worker,
    halves: account.half_days,
    share: account.share.units,
    wage: account.wage.units,
    arrears: account.arrears.units,
    compensation: account.compensation.units,
    overpaid: account.overpaid.units,
  }))

  everyone = expected[0] + expected[1]
  totals = statement.totals
  expect totals.arrears.units == everyone.sum(each => each.arrears)
  expect totals.compensation.units == everyone.sum(each => each.compensation)
  expect totals.overpaid.units == everyone.sum(each => each.overpaid)
  expect totals.paid_to_false_names.units == expected_from_false_names(case)
}

test "the order of the records changes nobody's money" (
  bookings: [Booking; 12],
  events: List<Event>,
) {
  case = village(bookings, events)
  if is_double_booked(case) { return }
  reordered = Case {
    ..case,
    workers: case.workers.reversed(),
    pits: case.pits.reversed(),
    attendance: case.attendance.reversed(),
    payments: case.payments.reversed(),
  }

  expect Statement(reordered).crews.map(pay => pay.accounts)
    == Statement(case).crews.map(pay => pay.accounts)
}

test "once a statement is paid, nothing more is ever owed" (
  bookings: [Booking; 12],
  events: List<Event>,
) {
  var case = village(bookings, events)
  if is_double_booked(case) { return }
  first = Statement(case)
  for pay in first.crews {
    for account in pay.accounts {
      case.payments.push(Payment {
        crew: pay.crew.id,
        worker: account.worker,
        date: case.as_of,
        wages: account.arrears,
        compensation: account.compensation,
      })
    }
  }

  case.as_of = march(500)
  expect Statement(case).totals == statement.Totals { ..first.totals, arrears: 0, compensation: 0 }
}
