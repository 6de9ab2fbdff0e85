// The attendance that's credited, once the meeting's findings are applied.
import time { Date }
import ./false_names { FalseNames, is_false }
import ./problems { DoubleBooking, Problem }
import ./records { CrewId, Finding, Mark, WorkerId }

pub spec fn half_days_on(marks: [Mark], worker: WorkerId, date: Date) -> Int {
  marks
    .filter(mark => (mark.worker, mark.date) == (worker, date))
    .sum(mark => mark.presence.half_days)
}

// Returns the marks of genuine workers who were present. Fails if anyone is left with more than a
// day on one date.
pub fn credited(recorded: [Mark], findings: [Finding]) -> List<Mark> {
  claim if succeeds {
    every mark in result { not is_false(findings, mark.crew, mark.worker) }
  }

  claim if succeeds {
    every worker: WorkerId, date: Date { half_days_on(result, worker, date) <= 2 }
  }

  false_names = FalseNames(findings)
  marks = corrected(recorded, findings)
    .filter(mark => mark.presence is not :absent and not false_names.has(mark.crew, mark.worker))
  bookings = double_bookings(marks)
  if not bookings.is_empty() { fail Problem.double_booked(bookings) }
  marks
}

fn corrected(recorded: [Mark], findings: [Finding]) -> List<Mark> {
  var found = Map<(CrewId, WorkerId, Date), Mark>()
  for finding in findings {
    if finding is :attendance(mark) { found[(mark.crew, mark.worker, mark.date)] = mark }
  }

  recorded.filter(mark => not found.has((mark.crew, mark.worker, mark.date))) + found.values()
}

fn double_bookings(marks: [Mark]) -> List<DoubleBooking> {
  claim every booking in result { half_days_on(marks, booking.worker, booking.date) > 2 }
  claim if result.is_empty() {
    every worker: WorkerId, date: Date { half_days_on(marks, worker, date) <= 2 }
  }

  by_day = marks.group_by(mark => (mark.worker, mark.date))
  var bookings = List<DoubleBooking>()
  for (worker, date), same_day in by_day {
    invariant every booking in bookings { half_days_on(marks, booking.worker, booking.date) > 2 }
    invariant if bookings.is_empty() {
      every day, _ in by_day { _rest.has(day) or half_days_on(marks, day.0, day.1) <= 2 }
    }

    prove same_day.sum(mark => mark.presence.half_days) == half_days_on(marks, worker, date)
    if same_day.sum(mark => mark.presence.half_days) > 2 {
      bookings.push(DoubleBooking { worker, date, crews: same_day.map(mark => mark.crew) })
    }
  }

  prove every worker: WorkerId, date: Date {
    by_day.has((worker, date)) or half_days_on(marks, worker, date) == 0
  }

  bookings
}
