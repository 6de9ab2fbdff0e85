// Compares the library with a slow, plain model on small generated villages. The model counts in
// paise and day by day, and calls none of the library's calculations.
import time { Date }
import ./earthwork { Length }
import ./money { Money }
import ./problems { Problem }
import ./records {
  Case, Crew, CrewId, FalseName, Finding, Fraction, Mark, Measurement, Payer, Payment, Pit, PitId,
  Presence, Refund, Schedule, SoilType, WorkerId,
}
import ./report
import ./samples { march, pond, same_person }
import ./statement { Statement }
import ./summaries { ByWorker, Slip }

// There are few of each thing, so that records and findings often meet.
table Who | id: WorkerId {
  w1      | "W1"
  w2      | "W2"
  w3      | "W3"
  w4      | "W4"
}

table Gang | id: CrewId | pit: PitId {
  north    | "north"    | "P1"
  south    | "south"    | "P2"
}

type Soil = soft | hard
type WorkDay = Int where 2 <= it <= 4
type PayDay = Int where 1 <= it <= 60
type Paise = Int where 0 <= it <= 200_000
type Millimetres = Int where 0 <= it <= 3_000
type Days = Int where 0 <= it <= 45
type Raise = Int where -10_000 <= it <= 10_000

// How the village's schedule and dates differ from the pond's. Small values keep it near the pond,
// where some shares fall below the minimum wage and others don't.
data Setting {
  soft_raise: Raise,
  hard_raise: Raise,
  minimum_raise: Raise,
  days_to_pay: Days,
  percent_units: u16,
  north_ends_later: Days,
  south_ends_later: Days,
  statement_later: Days,
}

// Where the records put one worker on one date.
table Booking   | north: Presence | south: Presence {
  away          | :absent         | :absent
  north_all_day | :full           | :absent
  south_all_day | :absent         | :full
  north_morning | :half           | :absent
  split         | :half           | :half
}

// How much of what was paid on one date someone else drew.
type Thirds = Int where 0 <= it <= 3

type Event =
  | paid(Gang, Who, PayDay, wages: Paise, compensation: u8)
  | paid_again
  | intercepted(payment: u8, wages: Thirds, compensation: Thirds)
  | remeasured(Gang, length: Millimetres?, width: Millimetres?, depth: Millimetres?)
  | reclassified(Gang, Soil)
  | missed(Gang, depth: Millimetres)
  | marked(Gang, Who, WorkDay, Presence)
  | entered_twice(Gang, Who, WorkDay)
  | padded(Gang, Who, is_after: Bool, gap: Days, Presence)
  | exposed(Who, Gang?)

// Some of a recorded payment, or of one on the false names' list, comes back on its date or later.
data Return { payment: u8, from: Payer, part: Thirds, days_later: u8, as_person: Bool }

// One id is found to be another's. Nothing else keeps the two from working on the same dates, so
// the clerk may have written only one of them down on each.
data Join { worker: Who, same_as: Who, place: u8, takes_turns: Bool }

data Village {
  setting: Setting,
  bookings: [Booking; 12],
  events: List<Event>,
  joins: [Join?; 3],
  returns: List<Return>,
}

fn case_without_records(setting: Setting) -> Case {
  schedule = Schedule {
    soil_rates: Map.of_pairs([
      ("soft", Money.units(11_000 + setting.soft_raise)),
      ("hard", Money.units(16_000 + setting.hard_raise)),
    ]),
    minimum_daily_wage: Money.units(25_001 + setting.minimum_raise),
    days_to_pay: setting.days_to_pay,
    compensation_percent_per_day: Fraction.units(setting.percent_units),
  }

  crews: List<Crew> = [
    Crew { id: "north", first_day: march(2), last_day: march(4 + setting.north_ends_later) },
    Crew { id: "south", first_day: march(1), last_day: march(4 + setting.south_ends_later) },
  ]
  as_of = march(60 + setting.statement_later)
  Case { ..pond(), as_of, schedule, crews, attendance: [], payments: [], findings: [] }
}

fn Village.case(self) -> Case {
  var case = case_without_records(@setting)
  for at, booking in @bookings {
    worker = Who.all[at % 4].id
    date = march(2 + at / 4)
    case.attendance.push(Mark { crew: "north", worker, date, presence: booking.north })
    case.attendance.push(Mark { crew: "south", worker, date, presence: booking.south })
  }

  for at, event in @events {
    match event {
      :paid(gang, who, day, wages, compensation) => case.payments.push(Payment {
        crew: gang.id,
        worker: who.id,
        // An advance goes on the first day.
        date: max(march(day), case.crews[Int(gang)].first_day),
        wages: Money.units(wages),
        compensation: Money.units(compensation),
      })
      :paid_again => if case.payments.last() is some(payment) { case.payments.push(payment) }
      :intercepted(which, wages, compensation) => if not case.payments.is_empty() {
        whole = paid_that_day(case, case.payments[Int(which) % case.payments.size])
        case.findings.push(:not_received(Payment {
          ..whole,
          wages: Money.units(whole.wages.units * wages / 3),
          compensation: Money.units(whole.compensation.units * compensation / 3),
        }))
      }
      :remeasured(_, none, none, none) => {}  // This would be refused.
      :remeasured(gang, length, width, depth) => case.findings.push(:measurement(Measurement {
        pit: gang.pit,
        length: length.map(size => Length.units(size)),
        width: width.map(size => Length.units(size)),
        depth: depth.map(size => Length.units(size)),
      }))
      :reclassified(gang, soil) =>
        case.findings.push(:soil(SoilType { pit: gang.pit, soil: soil.name }))
      :missed(gang, depth) => case.findings.push(:missed_pit(Pit {
        id: PitId("M{at}"),
        crew: gang.id,
        length: 1.234,
        width: 2.5,
        depth: Length.units(depth),
        soil: "hard",
      }))
      :marked(gang, who, day, presence) => case.findings.push(:attendance(Mark {
        crew: gang.id,
        worker: who.id,
        date: march(day),
        presence,
      }))
      :entered_twice(gang, who, day) => case.attendance.push(Mark {
        crew: gang.id,
        worker: who.id,
        date: march(day),
        presence: :half,
      })
      // A line outside the crew's dates, which the meeting strikes unless the name is already
      // false.
      :padded(gang, who, is_after, gap, presence) => {
        crew = case.crews[Int(gang)]
        outside = if is_after {
          crew.last_day.plus_days(1 + gap)
        } else {
          crew.first_day.plus_days(-1 - gap)
        }

        date = outside else panic("that's a date")
        line = Mark { crew: gang.id, worker: who.id, date, presence }
        case.attendance.push(line)
        if not is_struck(case, gang, who) {
          case.findings.push(:attendance(Mark { ..line, presence: :absent }))
        }
      }
      :exposed(who, gang) =>
        case.findings.push(:false_name(FalseName { worker: who.id, crew: gang?.id }))
    }
  }

  for join in @joins {
    if join is some(found) { add_join(edit case, found) }
  }

  for back in @returns {
    sources = match back.from {
      :worker => case.payments.map(p => Payment { ..p, compensation: 0 })
      :drawer => Gang.all.flat_map(gang => false_payments(case, gang))
    }

    if sources.is_empty() { continue }
    payment = sources[Int(back.payment) % sources.size]
    later = payment.date.plus_days(Int(back.days_later) / 2) else panic("that's a date")
    refund = Refund {
      crew: payment.crew,
      worker: if back.from is :worker and back.as_person {
        goes_by(case, payment.worker)
      } else {
        payment.worker
      },
      date: min(later, case.as_of),
      amount: Money.units((payment.wages.units + payment.compensation.units) * back.part / 3),
      from: back.from,
    }

    if allows(case, refund) { case.refunds.push(refund) }
  }

  case
}

// Puts the finding anywhere among the others, unless the case would be refused because of it.
fn add_join(edit case: Case, join: Join) {
  var joined = case
  at = Int(join.place) % (case.findings.size + 1)
  joined.findings.insert(at, same_person(join.worker.id, join.same_as.id))
  if join.worker == join.same_as or has_chain(joined) { return }
  if join.takes_turns {
    for edit mark in joined.attendance {
      resting = if mark.date == march(3) { join.same_as } else { join.worker }
      if mark.worker == resting.id { mark.presence = :absent }
    }
  }

  if not joins_to_false_names(joined).is_empty() { return }
  if is_double_booked(case) or not is_double_booked(joined) { case = joined }
}

fn goes_by(case: Case, id: WorkerId) -> WorkerId {
  var shown_as = id
  for finding in case.findings {
    if finding is :same_person(found) and found.worker == id { shown_as = found.same_as }
  }

  shown_as
}

fn has_chain(case: Case) -> Bool {
  Who.all.any(who => goes_by(case, goes_by(case, who.id)) != goes_by(case, who.id))
}

// Each crew, genuine id and same_as where that id has a day or a payment, and its same_as is false.
fn joins_to_false_names(case: Case) -> List<(CrewId, WorkerId, WorkerId)> {
  var found = List<(CrewId, WorkerId, WorkerId)>()
  for gang in Gang.all {
    for same_as in Who.all.filter(who => is_struck(case, gang, who)) {
      for who in counted_under(case, gang, same_as.id) {
        is_paid = case.payments.any(p => p.crew == gang.id and p.worker == who.id)
        if is_paid or [2, 3, 4].any(day => halves_on(case, gang, who, day) > 0) {
          found.push((gang.id, who.id, same_as.id))
        }
      }
    }
  }

  found
}

// The ids whose records in this crew count under `id`.
fn counted_under(case: Case, gang: Gang, id: WorkerId) -> List<Who> {
  Who.all.filter(who => goes_by(case, who.id) == id and not is_struck(case, gang, who))
}

// Whether this refund can be added to those that the case has.
fn allows(case: Case, refund: Refund) -> Bool {
  gang = Gang.from_name(Str(refund.crew)) else panic("that's a crew")
  who = Who.all.first_where(each => each.id == refund.worker) else panic("that's a worker")
  if refund.amount == 0 or refund.date > case.as_of { return false }
  if refund.from is :worker and is_struck(case, gang, who) { return false }

  ids: List<WorkerId> = match refund.from {
    :worker => counted_under(case, gang, goes_by(case, who.id)).map(each => each.id)
    :drawer => [who.id]
  }

  given = (case.refunds + [refund]).filter(
    r => r.crew == gang.id and ids.has(r.worker) and r.from == refund.from
  )
  march(0).through(case.as_of).all(date => {
    limit = match refund.from {
      :worker => case.payments
        .filter(p => p.crew == gang.id and ids.has(p.worker) and p.date <= date)
        .sum(p => p.wages.units)
      :drawer => false_payments(case, gang)
        .filter(p => p.worker == who.id and p.date <= date)
        .sum(p => p.wages.units + p.compensation.units)
    }

    given.filter(r => r.date <= date).sum(r => r.amount.units) <= limit
  })
}

fn is_same_day(a: Payment, b: Payment) -> Bool {
  a.crew == b.crew and a.worker == b.worker and a.date == b.date
}

// All that's recorded for this payment's crew, worker and date, as one payment.
fn paid_that_day(case: Case, payment: Payment) -> Payment {
  same_day = case.payments.filter(p => is_same_day(p, payment))
  Payment {
    ..payment,
    wages: Money.units(same_day.sum(p => p.wages.units)),
    compensation: Money.units(same_day.sum(p => p.compensation.units)),
  }
}

// What the meeting last said that someone else drew of this worker's pay, in order of date.
fn not_received_by(case: Case, gang: Gang, who: Who) -> List<Payment> {
  var standing = List<Payment>()
  for finding in case.findings {
    if finding is :not_received(found) and found.crew == gang.id and found.worker == who.id {
      standing.retain(p => p.date != found.date)
      standing.push(found)
    }
  }

  standing.sorted_by(p => p.date)
}

fn is_struck(case: Case, gang: Gang, who: Who) -> Bool {
  case.findings.has(:false_name(FalseName { worker: who.id }))
    or case.findings.has(:false_name(FalseName { worker: who.id, crew: gang.id }))
}

table halves_in(presence: Presence) -> Int {
  :absent => 0
  :half   => 1
  :full   => 2
}

fn halves_on(case: Case, gang: Gang, who: Who, day: Int) -> Int {
  if is_struck(case, gang, who) { return 0 }
  slot = (gang.id, who.id, march(day))
  var halves = case.attendance
    .filter(mark => (mark.crew, mark.worker, mark.date) == slot)
    .sum(mark => halves_in(mark.presence))
  for finding in case.findings {
    if finding is :attendance(mark) and (mark.crew, mark.worker, mark.date) == slot {
      halves = halves_in(mark.presence)
    }
  }

  halves
}

// A person's half days in the crew on one date, under all of their ids.
fn all_halves_on(case: Case, gang: Gang, person: Who, day: Int) -> Int {
  counted_under(case, gang, person.id).sum(who => halves_on(case, gang, who, day))
}

fn dug(case: Case, gang: Gang) -> List<Pit> {
  missed = case.findings.filter_map(f => if f is :missed_pit(p) { p } else { none })
  var pits = (case.pits + missed).filter(pit => pit.crew == gang.id)
  for edit pit in pits {
    for finding in case.findings {
      if finding is :soil(found) and found.pit == pit.id { pit.soil = found.soil }
      if finding is :measurement(found) and found.pit == pit.id {
        if found.length is some(length) { pit.length = length }
        if found.width is some(width) { pit.width = width }
        if found.depth is some(depth) { pit.depth = depth }
      }
    }
  }

  pits
}

fn cubic_millimetres(pit: Pit) -> Int { pit.length.units * pit.width.units * pit.depth.units }

fn worth(case: Case, pit: Pit) -> Int {
  (cubic_millimetres(pit) * case.schedule.soil_rates[pit.soil].units + 500_000_000) / 1_000_000_000
}

// Rounds each share down, and hands out the odd paise one at a time.
fn shared_out(earnings: Int, halves: [Int]) -> List<Int> {
  whole = halves.sum()
  if whole == 0 { return halves.map(_ => 0) }
  var shares = halves.map(count => earnings * count / whole)
  while shares.sum() < earnings {
    shortfalls = List.filled_by(halves.size, at => earnings * halves[at] - shares[at] * whole)
    shares[shortfalls.find(shortfalls.max() else 0) else 0] += 1
  }

  shares
}

// The dates after the crew's wages were due, up to the date of the statement.
fn late_dates(case: Case, gang: Gang) -> List<Date> {
  from_last_day = case.crews[Int(gang)].last_day.through(case.as_of)
  copy from_last_day[min(from_last_day.size, 1 + case.schedule.days_to_pay)..]
}

fn earned_compensation(
  case: Case,
  gang: Gang,
  wage: Int,
  payments: [Payment],
  not_received: [Payment],
  refunds: [Refund],
) -> Int {
  var paise_days = 0
  for date in late_dates(case, gang) {
    recorded = payments.filter(p => p.date < date).sum(p => p.wages.units)
    lost = not_received.filter(p => p.date < date).sum(p => p.wages.units)
    given_back = refunds.filter(r => r.date < date).sum(r => r.amount.units)
    paise_days += max(0, wage - recorded + lost + given_back)
  }

  (paise_days * case.schedule.compensation_percent_per_day.units + 500_000) / 1_000_000
}

// One person's row in one crew, in half days and paise.
data ExpectedAccount {
  worker: WorkerId,
  halves: Int,
  share: Int,
  wage: Int,
  paid: Int,
  refunded: Int,
  compensated: Int,
  arrears: Int,
  compensation: Int,
  overpaid: Int,
}

fn expected_accounts(case: Case, gang: Gang) -> List<ExpectedAccount> {
  halves = Who.all.map(who => [2, 3, 4].sum(day => all_halves_on(case, gang, who, day)))
  shares = shared_out(dug(case, gang).sum(pit => worth(case, pit)), halves)
  var accounts = List<ExpectedAccount>()
  for at, who in Who.all {
    own = counted_under(case, gang, who.id)
    ids = own.map(each => each.id)
    payments = case.payments.filter(p => p.crew == gang.id and ids.has(p.worker))
    if halves[at] == 0 and payments.is_empty() { continue }
    wage = max(shares[at], (case.schedule.minimum_daily_wage.units * halves[at] + 1) / 2)
    not_received = own.flat_map(each => not_received_by(case, gang, each))
    paid = payments.sum(p => p.wages.units) - not_received.sum(p => p.wages.units)
    compensated =
      payments.sum(p => p.compensation.units) - not_received.sum(p => p.compensation.units)
    refunds =
      case.refunds.filter(r => r.crew == gang.id and ids.has(r.worker) and r.from is :worker)
    refunded = refunds.sum(r => r.amount.units)
    earned = earned_compensation(case, gang, wage, payments, not_received, refunds)
    accounts.push(ExpectedAccount {
      worker: who.id,
      halves: halves[at],
      share: shares[at],
      wage,
      paid,
      refunded,
      compensated,
      arrears: max(0, wage - (paid - refunded)),
      compensation: max(0, earned - compensated),
      overpaid: max(0, paid - refunded - wage),
    })
  }

  accounts
}

fn double_days(case: Case) -> List<(WorkerId, Date)> {
  var found = List<(WorkerId, Date)>()
  for who in Who.all {
    for day in 2..=4 {
      if Gang.all.sum(gang => all_halves_on(case, gang, who, day)) > 2 {
        found.push((who.id, march(day)))
      }
    }
  }

  found
}

fn is_double_booked(case: Case) -> Bool { not double_days(case).is_empty() }

fn paid_to_struck_names(case: Case, gang: Gang) -> List<Payment> {
  struck = Who.all.filter(who => is_struck(case, gang, who)).map(who => who.id)
  case.payments.filter(p => p.crew == gang.id and struck.has(p.worker))
}

fn false_payments(case: Case, gang: Gang) -> List<Payment> {
  genuine = Who.all.filter(who => not is_struck(case, gang, who))
  not_received = genuine.flat_map(who => not_received_by(case, gang, who))
  paid_to_struck_names(case, gang)
    + not_received.filter(p => p.wages.units + p.compensation.units > 0)
}

fn expected_from_false_names(case: Case) -> Int {
  Gang.all.sum(gang => false_payments(case, gang).sum(p => p.wages.units + p.compensation.units))
}

fn drawer_refunds(case: Case, gang: Gang) -> List<Refund> {
  var in_order = List<Refund>()
  for who in Who.all {
    own = case.refunds.filter(r => r.crew == gang.id and r.worker == who.id and r.from is :drawer)
    for date in march(1).through(case.as_of) { in_order += own.filter(r => r.date == date) }
  }

  in_order
}

fn rupees(paise: Int) -> Text {
  sign = if paise < 0 { "-" } else { "" }
  "{sign}{paise.abs() / 100}.{(paise.abs() % 100).zero_pad(2)}"
}

// Writes a number that has this many decimal places, without any zeros at its end.
fn shortest(units: Int, places: Size) -> Text {
  one = Int(10).pow(places)
  "{units / one}.{(units % one).zero_pad(places)}".without_trailing_zeros()
}

fn named(case: Case, id: WorkerId) -> Text {
  worker = case.workers.first_where(each => each.id == id) else panic("the pond lists everyone")
  "{id} {worker.name}"
}

fn expected_working(case: Case, gang: Gang) -> List<Text> {
  crew = case.crews[Int(gang)]
  pits = dug(case, gang)
  var lines: List<Text> = [
    "CREW {crew.id}, {crew.first_day} to {crew.last_day}",
    "Pit Soil Metres Cubic metres Rate Value",
  ]
  for pit in pits {
    size = [pit.length, pit.width, pit.depth].map(side => shortest(side.units, 3)).join(" x ")
    volume = shortest(cubic_millimetres(pit), 9)
    rate = rupees(case.schedule.soil_rates[pit.soil].units)
    lines.push("{pit.id} {pit.soil} {size} {volume} {rate} {rupees(worth(case, pit))}")
  }

  accounts = expected_accounts(case, gang)
  lines.push(
    if accounts.all(each => each.halves == 0) {
      "Earnings: none, as no genuine worker attended"
    } else {
      "Earnings: {rupees(pits.sum(pit => worth(case, pit)))}"
    }
  )

  has_refunds = case.refunds.any(r => r.crew == gang.id and r.from is :worker)
  has_compensation = accounts.any(each => each.compensated > 0)
  var heading = ""
  if has_refunds { heading.add(" Refunded") }
  if has_compensation { heading.add(" Compensation paid") }
  if not accounts.is_empty() { lines.push("Worker Days Share Top-up Wage Paid{heading}") }
  for each in accounts {
    var amounts: List<Int> = [each.share, each.wage - each.share, each.wage, each.paid]
    if has_refunds { amounts.push(each.refunded) }
    if has_compensation { amounts.push(each.compensated) }
    days = shortest(5 * each.halves, 1)
    lines.push("{named(case, each.worker)} {days} {amounts.map(rupees).join(" ")}")
  }

  lines
}

// A line of one of the three lists: its words, and then amounts that are totalled.
data ListLine { words: Text, amounts: List<Int> }

// Each total is the sum of the lines above it, so a line can't leave out what its total counts.
fn expected_list(title: Text, heading: Text, rows: [ListLine]) -> List<Text> {
  first = rows.first() else return [title, "None"]
  totals = List.filled_by(first.amounts.size, at => rows.sum(row => row.amounts[at]))
  var lines: List<Text> = [title, heading]
  for row in rows + [ListLine { words: "Total", amounts: totals }] {
    lines.push("{row.words} {row.amounts.map(rupees).join(" ")}")
  }

  lines
}

fn expected_lists(case: Case) -> List<Text> {
  var owed = List<ListLine>(), overpaid = List<ListLine>(), stolen = List<ListLine>()
  for gang in Gang.all {
    for each in expected_accounts(case, gang) {
      words = "{named(case, each.worker)} {gang.id}"
      amounts: List<Int> = [each.arrears, each.compensation, each.arrears + each.compensation]
      if each.arrears > 0 and each.refunded == 0 {
        owed.push(ListLine { words: "{words} {late_dates(case, gang).size}", amounts })
      } else if each.arrears + each.compensation > 0 {
        owed.push(ListLine { words, amounts })
      }

      if each.overpaid > 0 { overpaid.push(ListLine { words, amounts: [each.overpaid] }) }
    }

    for payment in false_payments(case, gang) {
      stolen.push(ListLine {
        words: "{named(case, payment.worker)} {gang.id} {payment.date}",
        amounts: [payment.wages.units + payment.compensation.units],
      })
    }

    for refund in drawer_refunds(case, gang) {
      stolen.push(ListLine {
        words: "{named(case, refund.worker)} {gang.id} {refund.date}",
        amounts: [-refund.amount.units],
      })
    }
  }

  expected_list("ARREARS TO PAY", "Worker Crew Days late Arrears Compensation Total", owed)
    + expected_list("TO RECOVER FROM WORKERS WHO WERE OVERPAID", "Worker Crew Amount", overpaid)
    + expected_list(
      "TO RECOVER FROM WHOEVER DREW PAY IN A FALSE NAME, AND NOT FROM THE WORKERS",
      "Name used Crew Paid on Amount",
      stolen,
    )
}

// A line of the tables for settling up, which adds up these accounts.
fn summed_line(words: Text, accounts: [ExpectedAccount]) -> Text {
  amounts = [
    accounts.sum(each => each.wage),
    accounts.sum(each => each.paid),
    accounts.sum(each => each.refunded),
    accounts.sum(each => each.arrears),
    accounts.sum(each => each.compensation),
    accounts.sum(each => each.arrears + each.compensation),
    accounts.sum(each => each.overpaid),
  ]
  "{words} {shortest(5 * accounts.sum(each => each.halves), 1)} {amounts.map(rupees).join(" ")}"
}

// Takes each line's first cell and its accounts, and leaves out the lines that have none.
fn expected_summary(
  case: Case,
  title: Text,
  first_column: Str,
  rows: [(Text, List<ExpectedAccount>)],
) -> List<Text> {
  top: List<Text> = ["Wages as corrected on {case.as_of}", "", title]
  all = rows.flat_map(row => row.1)
  if all.is_empty() { return top + ["None"] }
  top
    + ["{first_column} Days Wage Paid Refunded Arrears Compensation To pay To recover"]
    + rows.filter(row => not row.1.is_empty()).map(row => summed_line(row.0, row.1))
    + [summed_line("Total", all)]
}

fn single_spaced(text: Str) -> List<Text> {
  text.lines().map(line => line.words().list().join(" "))
}

test "everyone's totals match the model" (village: Village) {
  case = village.case()
  if is_double_booked(case) { return }
  accounts = Gang.all.flat_map(gang => expected_accounts(case, gang))
  rows = Who.all.map(who => (named(case, who.id), accounts.filter(each => each.worker == who.id)))
  expect single_spaced(report.render_by_worker(ByWorker(Statement(case))))
    == expected_summary(case, "BY WORKER", "Worker", rows)
}

test "each person's slip matches the model" (village: Village, who: Who) {
  case = village.case()
  if is_double_booked(case) { return }
  person = goes_by(case, who.id)
  var rows = List<(Text, List<ExpectedAccount>)>()
  for gang in Gang.all {
    rows.push(("{gang.id}", expected_accounts(case, gang).filter(each => each.worker == person)))
  }

  expect single_spaced(report.render_slip(Slip(Statement(case), who.id)))
    == expected_summary(case, "WORKER {named(case, person)}", "Crew", rows)
}

test "a statement matches the model" (village: Village) {
  case = village.case()
  if is_double_booked(case) {
    expect Statement(case) fails Problem.double_booked(_)
    _ = Statement(case) catch Problem.double_booked(bookings) {
      expect bookings.map(each => (each.worker, each.date)).sorted() == double_days(case)
      return
    }

    return
  }

  statement = Statement(case)
  expected = Gang.all.map(gang => expected_accounts(case, gang))
  expect expected == statement.crews.map(pay => pay.accounts.map(account => ExpectedAccount {
    worker: account.worker,
    halves: account.half_days,
    share: account.share.units,
    wage: account.wage.units,
    paid: account.paid.units,
    refunded: account.refunded.units,
    compensated: account.compensation_paid.units,
    arrears: account.arrears.units,
    compensation: account.compensation.units,
    overpaid: account.overpaid.units,
  }))

  for gang in Gang.all {
    pay = statement.crews[Int(gang)]
    expect pay.pits.map(valued => valued.pit) == dug(case, gang)
    expect pay.days_late == late_dates(case, gang).size
    expect pay.false_payments == false_payments(case, gang)
    expect pay.drawer_refunds == drawer_refunds(case, gang)
  }

  everyone = expected[0] + expected[1]
  totals = statement.totals
  expect totals.arrears.units == everyone.sum(each => each.arrears)
  expect totals.compensation.units == everyone.sum(each => each.compensation)
  expect totals.overpaid.units == everyone.sum(each => each.overpaid)
  expect totals.paid_to_false_names.units == expected_from_false_names(case)
  expect totals.to_recover_from_drawers() >= 0
}

test "every printed line matches the model, apart from its spacing" (village: Village) {
  case = village.case()
  if is_double_booked(case) { return }
  printed = report.render(Statement(case)).lines().filter(line => not line.is_empty())
  title: List<Text> = ["Wages as corrected on {case.as_of}"]
  expect printed.map(line => line.words().list().join(" "))
    == title + Gang.all.flat_map(gang => expected_working(case, gang)) + expected_lists(case)
}

// Reads the amount at the end of a printed line.
fn last_paise(line: Str) -> Int {
  (line.cut_last(' ').1 else "").replace(".", "").to_int() else panic("it ends with an amount")
}

test "every paisa of compensation that was paid is printed exactly once" (village: Village) {
  // With no wages and no refunds, the false names' list has only compensation.
  var case = Case { ..village.case(), refunds: [] }
  for edit payment in case.payments { payment.wages = 0 }
  for edit finding in case.findings {
    if edit finding is :not_received(found) { found.wages = 0 }
  }

  if is_double_booked(case) { return }
  var printed = 0
  for section in report.render(Statement(case)).split_text("\n\n") {
    if section.cut_text("Compensation paid\n").1 is some(rows) {
      printed += rows.lines().sum(last_paise)
    } else if section.contains("WHOEVER") and section.cut_text("\nTotal").1 is some(total) {
      printed += last_paise(total.trim_end())
    }
  }

  expect printed == case.payments.sum(p => p.compensation.units)
}

test "the order of the records changes nobody's money" (village: Village) {
  case = village.case()
  if is_double_booked(case) { return }
  reordered = Case {
    ..case,
    workers: case.workers.reversed(),
    pits: case.pits.reversed(),
    attendance: case.attendance.reversed(),
    payments: case.payments.reversed(),
    refunds: case.refunds.reversed(),
  }

  expect Statement(reordered).crews.map(pay => pay.accounts)
    == Statement(case).crews.map(pay => pay.accounts)
}

test "once a statement is paid, nothing more is ever owed" (village: Village) {
  var case = village.case()
  if is_double_booked(case) { return }
  first = Statement(case)
  for pay in first.crews {
    for account in pay.accounts {
      case.payments.push(Payment {
        crew: pay.crew.id,
        worker: account.worker,
        date: case.as_of,
        wages: account.arrears,
        compensation: account.compensation,
      })
    }
  }

  case.as_of = march(500)
  expect Statement(case).totals == statement.Totals { ..first.totals, arrears: 0, compensation: 0 }
}

test "what was paid against false names changes no worker's account" (village: Village) {
  case = village.case()
  if is_double_booked(case) { return }
  stolen = Gang.all.flat_map(gang => paid_to_struck_names(case, gang))
  honest = Case {
    ..case,
    payments: case.payments.filter(payment => not stolen.has(payment)),
    // These would be refused, with no payment left to give back or to correct.
    refunds: case.refunds.filter(
      r => not stolen.any(p => p.crew == r.crew and p.worker == r.worker)
    ),
    findings: case.findings.filter(finding => {
      not (finding is :not_received(found) and stolen.any(p => is_same_day(p, found)))
    }),
  }

  expect Statement(honest).crews.map(pay => pay.accounts)
    == Statement(case).crews.map(pay => pay.accounts)
}

test "a drawer's refund changes no account, and a worker's no false name's row" (village: Village) {
  case = village.case()
  if is_double_booked(case) { return }
  both = Statement(case)
  workers_only = Statement(Case { ..case, refunds: case.refunds.filter(r => r.from is :worker) })
  drawers_only = Statement(Case { ..case, refunds: case.refunds.filter(r => r.from is :drawer) })
  expect workers_only.crews.map(pay => pay.accounts) == both.crews.map(pay => pay.accounts)
  expect report.render(workers_only).cut_text("WHOEVER").0
    == report.render(both).cut_text("WHOEVER").0
  expect report.render(drawers_only).cut_text("WHOEVER").1
    == report.render(both).cut_text("WHOEVER").1
}

test "one more refund is accepted just if the model allows it" (
  village: Village,
  near: u8,
  from: Payer,
  part: Thirds,
) {
  var case = village.case()
  if is_double_booked(case) or case.payments.is_empty() { return }
  payment = case.payments[Int(near) % case.payments.size]
  refund = Refund {
    crew: payment.crew,
    worker: payment.worker,
    date: payment.date.plus_days(each(-1, 0, 70)) else panic("that's a date"),
    amount: Money.units(payment.wages.units * part / 3 + each(0, 1)),
    from,
  }

  is_allowed = allows(case, refund)
  case.refunds.push(refund)
  if is_allowed { _ = Statement(case) } else { expect Statement(case) fails Problem(_) }
}

test "once all is paid and given back, nothing is owed either way" (village: Village) {
  var case = village.case()
  if is_double_booked(case) { return }
  date = case.as_of
  for pay in Statement(case).crews {
    crew = pay.crew.id
    for account in pay.accounts {
      worker = account.worker
      compensation = account.compensation
      case.payments.push(Payment { crew, worker, date, wages: account.arrears, compensation })
      if account.overpaid > 0 {
        case.refunds.push(Refund { crew, worker, date, amount: account.overpaid })
      }
    }
  }

  case.as_of = march(500)
  expect Statement(case).totals is statement.Totals { arrears: 0, compensation: 0, overpaid: 0, .. }
}

test "joining ids changes no crew's earnings or total paid, and no false row" (village: Village) {
  case = Case { ..village.case(), refunds: [] }
  if is_double_booked(case) { return }
  apart = Statement(Case { ..case, findings: case.findings.filter(f => f is not :same_person(_)) })
  for at, pay in Statement(case).crews {
    before = apart.crews[at]
    expect pay.earnings == before.earnings
    expect pay.accounts.sum(each => each.paid.units) == before.accounts.sum(each => each.paid.units)
    expect pay.false_payments == before.false_payments
  }
}

test "one more join is refused just if the model says so" (village: Village, a: Who, b: Who) {
  var case = Case { ..village.case(), refunds: [] }
  case.findings.push(same_person(a.id, b.id))
  if a == b {
    expect Statement(case) fails :joined_to_itself(_)
  } else if has_chain(case) {
    expect Statement(case) fails :chained_join(_)
  } else if not joins_to_false_names(case).is_empty() {
    expect Statement(case) fails :joined_to_false_name(_, _, _)
    _ = Statement(case) catch Problem.joined_to_false_name(crew, worker, same_as) {
      expect joins_to_false_names(case).has((crew, worker, same_as))
      return
    }
  } else if is_double_booked(case) {
    expect Statement(case) fails :double_booked(_)
  } else {
    _ = Statement(case)
  }
}

// Whether the finding at this place is an absence or a false name with nothing to strike.
fn strikes_nothing(case: Case, at: Int) -> Bool {
  match case.findings[at] {
    :attendance(found) => found.presence is :absent
      and lines_in(case, case.findings[..at])
        .all(mark => (mark.crew, mark.worker, mark.date) != (found.crew, found.worker, found.date))
    :false_name(name) => {
      lines = lines_in(case, case.findings).filter(mark => mark.worker == name.worker)
      payments = case.payments.filter(p => p.worker == name.worker)
      crews = lines.map(mark => mark.crew) + payments.map(p => p.crew)
      if name.crew is some(crew) { not crews.has(crew) } else { crews.is_empty() }
    }
    else => false
  }
}

fn lines_in(case: Case, findings: [Finding]) -> List<Mark> {
  case.attendance + findings.filter_map(f => if f is :attendance(mark) { mark } else { none })
}

// A village has a line for everyone on every day. These are drawn one at a time instead, for two
// ids and two dates, so that a finding often just misses.
data Spot { gang: Gang, is_second_id: Bool, is_second_day: Bool }

type Entered =
  | line(Spot, Presence)
  | payment(Spot)
  | found(Spot, Presence, is_first: Bool)
  | exposed(Spot, is_everywhere: Bool)
  | joined

fn Spot.mark(self, presence: Presence = :full) -> Mark {
  worker: WorkerId = if @is_second_id { "W2" } else { "W1" }
  Mark { crew: @gang.id, worker, date: march(if @is_second_day { 3 } else { 2 }), presence }
}

fn with_entry(take case: Case, entry: Entered) -> Case {
  match entry {
    :line(spot, presence) => case.attendance.push(spot.mark(presence))
    :payment(spot) => {
      Mark { crew, worker, date, .. } = spot.mark()
      case.payments.push(Payment { crew, worker, date, wages: 0 })
    }
    :found(spot, presence, is_first) => {
      at = if is_first { 0 } else { case.findings.size }
      case.findings.insert(at, :attendance(spot.mark(presence)))
    }
    :exposed(spot, is_everywhere) => case.findings.push(:false_name(FalseName {
      worker: spot.mark().worker,
      crew: if is_everywhere { none } else { spot.gang.id },
    }))
    :joined => case.findings.push(same_person("W2", "W1"))
  }

  case
}

test "a finding is refused if it strikes nothing, whatever is joined" (entries: List<Entered>) {
  var case = Case { ..pond(), attendance: [], payments: [], findings: [] }
  for entry in entries {
    next = with_entry(case, entry)
    is_refused = List.filled_by(next.findings.size, at => strikes_nothing(next, at)).has(true)
      or is_double_booked(next)
      or not joins_to_false_names(next).is_empty()
    if is_refused {
      expect Statement(next) fails Problem(_)
    } else {
      _ = Statement(next)
      case = next
    }
  }
}

// How a double day's refusal should give the crews and ids that this person's lines are under.
fn expected_places(case: Case, person: WorkerId, day: Int) -> Set<Text> {
  var places = Set<Text>()
  for gang in Gang.all {
    for who in counted_under(case, gang, person) {
      if halves_on(case, gang, who, day) == 0 { continue }
      places.add(if who.id == person { "crew {gang.id}" } else { "crew {gang.id} (as {who.id})" })
    }
  }

  places
}

test "a double day's refusal says where each line is" (village: Village, a: Who, b: Who) {
  var case = village.case()
  case.findings.push(same_person(a.id, b.id))
  _ = Statement(case) catch e {
    Problem(:double_booked(bookings)) = e else return
    for booking in bookings {
      text = "{booking}"
      places = text.strip_prefix("worker {booking.worker} on {booking.date}, in ") else ""
      expect Set.of(places.split_text(" and ").map(place => "{place}"))
        == expected_places(case, booking.worker, booking.date.day)
    }

    return
  }
}
