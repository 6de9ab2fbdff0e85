import ./records { Case, FalseName, Mark, Pit, WorkerId }
import ./samples { march, paid, pond }
import ./statement { Statement }

fn day(worker: WorkerId, date: Int) -> Mark { Mark { crew: "north", worker, date: march(date) } }

// The crew dug two pits, which are worth 1,100 in all. The name W9 is false.
fn pay(marks: [Mark], payments: [Payment]) -> CrewPay {
  pit = Pit { id: "P1", crew: "north", length: 5, width: 1, depth: 1, soil: "soft" }
  case = Case {
    ..pond(),
    pits: [pit, Pit { ..pit, id: "P2" }],
    attendance: marks + [day("W9", 2)],
    payments: copy payments,
    findings: [:false_name(FalseName { worker: "W9" })],
  }

  Statement(case).crews[0]
}

test "the pits' value is shared by days, and a tie for an odd paisa goes to the first id" {
  crew = pay([day("W3", 2), day("W1", 2), day("W2", 2)], [])
  expect crew.earnings == 1100
  expect crew.accounts.map(account => "{account.worker} {account.share}")
    == ["W1 366.67", "W2 366.67", "W3 366.66"]
}

test "a payment to a false name is kept out of every account" {
  crew = pay([day("W1", 2)], [paid("W1", 16, 550), paid("W9", 16, 550)])
  expect crew.accounts is [Account { paid: 550, arrears: 550, overpaid: 0, .. }]
  expect crew.false_payments == [paid("W9", 16, 550)]
}

test "a genuine worker who was paid but never came has to give it back" {
  expect pay([day("W1", 2)], [paid("W2", 16, 550)]).accounts[1]
    is Account { half_days: 0, wage: 0, overpaid: 550, .. }
}

test "a crew with no genuine worker earns nothing" {
  crew = pay([], [paid("W9", 16, 1100)])
  expect crew.earnings == 0 and crew.accounts.is_empty() and crew.pits.size == 2
  expect crew.false_payments == [paid("W9", 16, 1100)]
}
