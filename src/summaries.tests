import ./money { Money }
import ./records { Case, Mark, Payment, Worker }
import ./samples { march, pond }

test "what's to pay in one crew isn't set off against what's to recover in another" {
  expect ByWorker(Statement(pond())).rows[2] is WorkerRow {
    worker: "W3",
    name: "Chandra",
    figures: Figures { half_days: 6, to_pay: 630, to_recover: 80, .. },
  }
}

test "rows are in order of id, whichever crew a worker is first met in" {
  var case = pond()
  case.workers.push(Worker { id: "W10", name: "Hari" })
  case.attendance.push(Mark { crew: "south", worker: "W10", date: march(2) })
  expect ByWorker(Statement(case)).rows.map(row => row.worker)
    == ["W1", "W10", "W2", "W3", "W4", "W5"]
}

// Two workers were each paid about 2^62 paise, and one was owed that. So the statement's totals
// fit, but the sum of Paid doesn't.
fn lavish() -> Case {
  var case = pond()
  huge = Money.units(1 << 62)
  case.schedule.minimum_daily_wage = huge
  case.attendance = [Mark { crew: "north", worker: "W1", date: march(2) }]
  case.findings = []
  case.payments = [
    Payment { ..case.payments[0], wages: huge },
    Payment { ..case.payments[1], wages: huge },
  ]
  case
}

test "a sum that's too large refuses the table, but not the statement or a slip" {
  statement = Statement(lavish())
  expect ByWorker(statement) fails TooLarge {}
  expect Slip(statement, "W2").total.to_recover == Money.units(1 << 62)
}

test "a slip's rows are in the case's order of crews, and add up to that worker's row" {
  case = pond()
  statement = Statement(Case { ..case, crews: case.crews.reversed() })
  slip = Slip(statement, "W3")
  expect slip.rows.map(row => row.crew) == ["south", "north"]
  expect slip.total == ByWorker(statement).rows[2].figures
}

test "there's no slip for an unlisted id, which can't add a line to the reason" {
  expect Slip(Statement(pond()), "w3") fails UnlistedWorker { worker: "w3" }
  unlisted = UnlistedWorker { worker: "W7\nW3" }
  expect "{unlisted}" == "the case lists no worker W7\u{FFFD}W3"
}
