// Generates small villages, with every kind of record and finding.
import ../earthwork { Length }
import ../money { Money }
import ../records {
  Case, Crew, FalseName, Fraction, Mark, Measurement, Payer, Payment, Pit, PitId, Presence, Refund,
  Schedule, SoilType,
}
import ../samples { march, pond, same_person }
import ./calculation { Gang, Who, counted_under, false_payments, goes_by, is_struck, paid_that_day }
import ./faults { allows, double_days, has_chain, is_double_booked, joins_to_false_names }

type Soil = soft | hard
type WorkDay = Int where 2 <= it <= 4
type PayDay = Int where 1 <= it <= 60
type Paise = Int where 0 <= it <= 200_000
type Millimetres = Int where 0 <= it <= 3_000
type Days = Int where 0 <= it <= 45
type Raise = Int where -10_000 <= it <= 10_000

// How the village's schedule and dates differ from the pond's. Small values keep it near the pond,
// where some shares fall below the minimum wage and others don't.
data Setting {
  soft_raise: Raise,
  hard_raise: Raise,
  minimum_raise: Raise,
  days_to_pay: Days,
  percent_units: u16,
  north_ends_later: Days,
  south_ends_later: Days,
  statement_later: Days,
}

// Where the records put one worker on one date.
table Booking   | north: Presence | south: Presence {
  away          | :absent         | :absent
  north_all_day | :full           | :absent
  south_all_day | :absent         | :full
  north_morning | :half           | :absent
  split         | :half           | :half
}

// How much of what was paid on one date someone else drew.
pub type Thirds = Int where 0 <= it <= 3

type Event =
  | paid(Gang, Who, PayDay, wages: Paise, compensation: u8)
  | paid_again
  | intercepted(payment: u8, wages: Thirds, compensation: Thirds)
  | remeasured(Gang, length: Millimetres?, width: Millimetres?, depth: Millimetres?)
  | reclassified(Gang, Soil)
  | missed(Gang, depth: Millimetres)
  | marked(Gang, Who, WorkDay, Presence)
  | entered_twice(Gang, Who, WorkDay)
  | padded(Gang, Who, is_after: Bool, gap: Days, Presence)
  | exposed(Who, Gang?)

// Some of a recorded payment, or of one on the false names' list, comes back on its date or later.
data Return { payment: u8, from: Payer, part: Thirds, days_later: u8, as_person: Bool }

// One id is found to be another's. Nothing else keeps the two from working on the same dates, so
// the clerk may have written only one of them down on each.
data Join { worker: Who, same_as: Who, place: u8, takes_turns: Bool }

pub data Village {
  setting: Setting,
  bookings: [Booking; 12],
  events: List<Event>,
  joins: [Join?; 3],
  returns: List<Return>,
}

fn case_without_records(setting: Setting) -> Case {
  schedule = Schedule {
    soil_rates: Map.of_pairs([
      ("soft", Money.units(11_000 + setting.soft_raise)),
      ("hard", Money.units(16_000 + setting.hard_raise)),
    ]),
    minimum_daily_wage: Money.units(25_001 + setting.minimum_raise),
    days_to_pay: setting.days_to_pay,
    compensation_percent_per_day: Fraction.units(setting.percent_units),
  }

  crews: List<Crew> = [
    Crew { id: "north", first_day: march(2), last_day: march(4 + setting.north_ends_later) },
    Crew { id: "south", first_day: march(1), last_day: march(4 + setting.south_ends_later) },
  ]
  as_of = march(60 + setting.statement_later)
  Case { ..pond(), as_of, schedule, crews, attendance: [], payments: [], findings: [] }
}

// The only fault that this case can have is a double day.
pub fn Village.case(self) -> Case {
  var case = case_without_records(@setting)
  for at, booking in @bookings {
    worker = Who.all[at % 4].id
    date = march(2 + at / 4)
    case.attendance.push(Mark { crew: "north", worker, date, presence: booking.north })
    case.attendance.push(Mark { crew: "south", worker, date, presence: booking.south })
  }

  for at, event in @events {
    match event {
      :paid(gang, who, day, wages, compensation) => case.payments.push(Payment {
        crew: gang.id,
        worker: who.id,
        // An advance goes on the first day.
        date: max(march(day), case.crews[Int(gang)].first_day),
        wages: Money.units(wages),
        compensation: Money.units(compensation),
      })
      :paid_again => if case.payments.last() is some(payment) { case.payments.push(payment) }
      :intercepted(which, wages, compensation) => if not case.payments.is_empty() {
        whole = paid_that_day(case, case.payments[Int(which) % case.payments.size])
        case.findings.push(:not_received(Payment {
          ..whole,
          wages: Money.units(whole.wages.units * wages / 3),
          compensation: Money.units(whole.compensation.units * compensation / 3),
        }))
      }
      :remeasured(_, none, none, none) => {}  // This would be refused.
      :remeasured(gang, length, width, depth) => case.findings.push(:measurement(Measurement {
        pit: gang.pit,
        length: length.map(size => Length.units(size)),
        width: width.map(size => Length.units(size)),
        depth: depth.map(size => Length.units(size)),
      }))
      :reclassified(gang, soil) =>
        case.findings.push(:soil(SoilType { pit: gang.pit, soil: soil.name }))
      :missed(gang, depth) => case.findings.push(:missed_pit(Pit {
        id: PitId("M{at}"),
        crew: gang.id,
        length: 1.234,
        width: 2.5,
        depth: Length.units(depth),
        soil: "hard",
      }))
      :marked(gang, who, day, presence) => case.findings.push(:attendance(Mark {
        crew: gang.id,
        worker: who.id,
        date: march(day),
        presence,
      }))
      :entered_twice(gang, who, day) => case.attendance.push(Mark {
        crew: gang.id,
        worker: who.id,
        date: march(day),
        presence: :half,
      })
      // A line outside the crew's dates, which the meeting strikes unless the name is already
      // false.
      :padded(gang, who, is_after, gap, presence) => {
        crew = case.crews[Int(gang)]
        outside = if is_after {
          crew.last_day.plus_days(1 + gap)
        } else {
          crew.first_day.plus_days(-1 - gap)
        }

        date = outside else panic("that's a date")
        line = Mark { crew: gang.id, worker: who.id, date, presence }
        case.attendance.push(line)
        if not is_struck(case, gang, who) {
          case.findings.push(:attendance(Mark { ..line, presence: :absent }))
        }
      }
      :exposed(who, gang) =>
        case.findings.push(:false_name(FalseName { worker: who.id, crew: gang?.id }))
    }
  }

  for join in @joins {
    if join is some(found) { add_join(edit case, found) }
  }

  for back in @returns {
    sources = match back.from {
      :worker => case.payments.map(p => Payment { ..p, compensation: 0 })
      :drawer => Gang.all.flat_map(gang => false_payments(case, gang))
    }

    if sources.is_empty() { continue }
    payment = sources[Int(back.payment) % sources.size]
    later = payment.date.plus_days(Int(back.days_later) / 2) else panic("that's a date")
    refund = Refund {
      crew: payment.crew,
      worker: if back.from is :worker and back.as_person {
        goes_by(case, payment.worker)
      } else {
        payment.worker
      },
      date: min(later, case.as_of),
      amount: Money.units((payment.wages.units + payment.compensation.units) * back.part / 3),
      from: back.from,
    }

    if allows(case, refund) { case.refunds.push(refund) }
  }

  case
}

// The village's case, once the meeting has struck out the lines of any double day.
pub fn Village.accepted_case(self) -> Case {
  var case = @case()
  for (person, date) in double_days(case) {
    for gang in Gang.all {
      for who in counted_under(case, gang, person) {
        line = Mark { crew: gang.id, worker: who.id, date, presence: :absent }
        case.findings.push(:attendance(line))
      }
    }
  }

  case
}

// Puts the finding anywhere among the others, unless the case would be refused because of it.
fn add_join(edit case: Case, join: Join) {
  var joined = case
  at = Int(join.place) % (case.findings.size + 1)
  joined.findings.insert(at, same_person(join.worker.id, join.same_as.id))
  if join.worker == join.same_as or has_chain(joined) { return }
  if join.takes_turns {
    for edit mark in joined.attendance {
      resting = if mark.date == march(3) { join.same_as } else { join.worker }
      if mark.worker == resting.id { mark.presence = :absent }
    }
  }

  if not joins_to_false_names(joined).is_empty() { return }
  if is_double_booked(case) or not is_double_booked(joined) { case = joined }
}
