// Checks that making and printing everyone's slip takes about as long as the statement does. It
// compares the two times with each other, so that it doesn't depend on the speed of the machine.
import remeasure {
  ByWorker, Case, Crew, CrewId, Mark, Payment, Pit, PitId, Schedule, Slip, Statement, Worker,
  WorkerId,
}
import time { Date }

fn day(number: Int) -> Date {
  Date.of(2026, 1, 5)?.plus_days(number) else panic("that's a date")
}

// Each group of workers is a new crew every week, with a pit, and six days and a payment for each.
fn season(workers: Int, crew_size: Int, weeks: Int) -> Case {
  var case = Case {
    as_of: day(7 * weeks + 30),
    schedule: Schedule {
      soil_rates: Map.of_pairs([("soft", 110)]),
      minimum_daily_wage: 200,
      days_to_pay: 15,
      compensation_percent_per_day: 0.05,
    },
    workers: List.filled_by(workers, n => Worker { id: WorkerId("W{n}"), name: "Asha" }),
    crews: [],
    pits: [],
    attendance: [],
    payments: [],
    findings: [],
  }

  for week in 0..weeks {
    for group, members in case.workers.chunks(crew_size).list() {
      crew = CrewId("C{week}-{group}")
      case.crews.push(Crew { id: crew, first_day: day(7 * week), last_day: day(7 * week + 5) })
      case.pits.push(Pit {
        id: PitId("{crew}"),
        crew,
        length: 20,
        width: 10,
        depth: 1,
        soil: "soft",
      })

      for worker in members {
        for n in 0..6 {
          case.attendance.push(Mark { crew, worker: worker.id, date: day(7 * week + n) })
        }

        case.payments.push(Payment {
          crew,
          worker: worker.id,
          date: day(7 * week + 10),
          wages: 1200,
        })
      }
    }
  }

  case
}

fn check(workers: Int, crew_size: Int, weeks: Int) {
  case = season(workers, crew_size, weeks)
  started = Clock.monotonic()
  statement = Statement(case)
  _ = remeasure.render(statement)
  rows = ByWorker(statement).rows
  printed = Clock.monotonic()

  var lines = 0
  for row in rows {
    lines += remeasure.render_slip(Slip(statement, row.worker)).count("\n")
  }

  (for_statement, for_slips) = (printed - started, Clock.monotonic() - printed)

  Console.print(
    "crews of {crew_size} for {weeks} weeks: statement {for_statement}, slips {for_slips}"
  )
  if lines != workers * (weeks + 5) { panic("a slip has a row for each week") }
  if for_slips > for_statement * 2 { panic("the slips took over twice as long as the statement") }
}

// A slip mustn't cost more for there being other people in its crews, or other crews in the case.
fn main() {
  check(50_000, crew_size: 50_000, weeks: 2)
  check(50_000, crew_size: 1, weeks: 2)
  check(15_000, crew_size: 15, weeks: 16)
}
