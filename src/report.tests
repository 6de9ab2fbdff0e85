import ./records { Case, FalseName }
import ./samples { march, pond }

test "a list with nothing in it says so" {
  expect render(Statement(Case { ..pond(), findings: [] })).count("\nNone\n") == 3
}

test "a crew with no genuine worker still shows what its pits are worth" {
  var case = pond()
  for worker in case.workers {
    case.findings.push(:false_name(FalseName { worker: worker.id, crew: "south" }))
  }

  expect render(Statement(case))
    .contains("1584.00\nEarnings: none, as no genuine worker attended\n\n")
}

test "someone who was paid in full, but late, is listed for compensation" {
  var case = Case { ..pond(), findings: [] }
  case.payments[0].date = march(29)
  expect render(Statement(case)).contains("""
    Worker   Crew   Days late  Arrears  Compensation  Total
    W1 Asha  north                0.00          4.50   4.50
    Total                         0.00          4.50   4.50
    """)
}

test "a name or an id can't forge a line of the statement" {
  var case = pond()
  case.workers[0].name = "Asha\nFORGED"
  case.crews.push(records.Crew { ..case.crews[0], id: "east\nFORGED" })
  expect not render(Statement(case)).contains("\nFORGED")
}
