import ./records { Case, FalseName, Payment, Refund }
import ./samples { march, pond, pond_json }

test "a list with nothing in it says so" {
  expect render(Statement(Case { ..pond(), findings: [] })).count("\nNone\n") == 3
}

test "with no accounts, None replaces everyone's totals" {
  case = Case { ..pond(), attendance: [], payments: [], findings: [] }
  expect render_by_worker(ByWorker(Statement(case)))
    == "Wages as corrected on 2026-06-27\n\nBY WORKER\nNone\n"
}

test "a crew with no genuine worker still shows what its pits are worth" {
  var case = pond()
  for payment in case.payments.filter(each => each.crew == "south") {
    case.findings.push(:false_name(FalseName { worker: payment.worker, crew: "south" }))
  }

  expect render(Statement(case))
    .contains("1584.00\nEarnings: none, as no genuine worker attended\n\n")
}

test "someone who was paid in full, but late, is listed for compensation" {
  var case = Case { ..pond(), findings: [] }
  case.payments[0].date = march(29)
  expect render(Statement(case)).contains("""
    Worker   Crew   Days late  Arrears  Compensation  Total
    W1 Asha  north                0.00          4.50   4.50
    Total                         0.00          4.50   4.50
    """)
}

test "each line of arrears shows its own crew's days late" {
  var case = Case { ..pond(), findings: [] }
  case.crews[1].last_day = march(34)
  case.payments.retain(payment => payment.worker != "W3")
  expect render(Statement(case)).contains("""
    Worker      Crew   Days late  Arrears  Compensation   Total
    W3 Chandra  north        100   600.00         30.00  630.00
    W3 Chandra  south         70   330.00         11.55  341.55
    Total                          930.00         41.55  971.55
    """)
}

test "a false name's line includes the compensation that was paid to it" {
  var case = pond()
  case.payments.push(Payment {
    crew: "south",
    worker: "W9",
    date: march(20),
    wages: 100,
    compensation: 7.25,
  })

  expect render(Statement(case)).contains("""
    Name used  Crew   Paid on      Amount
    W9 Gopal   north  2026-03-16   900.00
    W9 Gopal   south  2026-03-20   107.25
    Total                         1007.25
    """)
}

test "drawers' refunds follow their crew's other rows, by id, then date, then as entered" {
  var case = pond()
  case.findings.push(:not_received(Payment { ..case.payments[0], wages: 5 }))
  refund = Refund { crew: "north", worker: "W9", date: march(20), amount: 800, from: :drawer }
  case.refunds = [
    refund,
    Refund { ..refund, amount: 1 },
    Refund { ..refund, amount: 90 },
    Refund { ..refund, date: march(17), amount: 9 },
    Refund { ..refund, worker: "W1", date: march(30), amount: 5 },
  ]
  expect render(Statement(case)).contains("""
    W9 Gopal   north  2026-03-16   900.00
    W1 Asha    north  2026-03-16     5.00
    W1 Asha    north  2026-03-30    -5.00
    W9 Gopal   north  2026-03-17    -9.00
    W9 Gopal   north  2026-03-20  -800.00
    W9 Gopal   north  2026-03-20    -1.00
    W9 Gopal   north  2026-03-20   -90.00
    Total                            0.00
    """)
}

test "a name or an id can't forge a line of the statement" {
  var case = pond()
  case.workers[0].name = "Asha\nFORGED"
  case.crews.push(records.Crew { ..case.crews[0], id: "east\nFORGED" })
  expect not render(Statement(case)).contains("\nFORGED")
  expect not render_by_worker(ByWorker(Statement(case))).contains("\nFORGED")
  expect not render_slip(Slip(Statement(case), "W1")).contains("\nFORGED")
}

test "a page of text that's pasted into one name leaves the other lines readable" {
  var case = pond()
  case.workers[0].name = "Asha ".repeat(400) + "Devi"
  printed = render(Statement(case))
  expect printed.contains("\nW2 Bhanu    north        100   900.00         45.00   945.00\n")
  expect printed.contains("\nW1 {case.workers[0].name}  north  100  900.00  45.00  945.00\n")
}

type Stretch = Int where 1 <= it <= 2_000

test "a name, an id or a soil type of any length loses no word, and keeps other lines short" (
  stretch: Stretch,
) {
  word = each("Asha", "Gopal", "W3", "north", "P1", "hard")
  tail = "~".repeat(stretch)
  printed = render(Statement(Case.from_json(pond_json.replace(word, word + tail))))
  expect printed.words().list()
    == render(Statement(pond())).replace(word, word + tail).words().list()
  expect printed.lines().filter(line => not line.contains(tail)).all(line => line.size <= 200)
}

fn all_printed(source: [u8]) -> Text {
  statement = Statement(Case.from_json(source))
  render(statement) + render_by_worker(ByWorker(statement)) + render_slip(Slip(statement, "W3"))
}

test "an invisible mark in any cell is printed as U+FFFD, even in a row that's out of line" {
  word = each("Asha", "Gopal", "W1", "north", "P1", "hard")
  longer = word + "~".repeat(each(0, widest_cell))
  expect all_printed(pond_json.replace(word, longer + each("\u{200E}", "\u{200F}", "\u{61C}")))
    == all_printed(pond_json.replace(word, longer + "\u{FFFD}"))
}
