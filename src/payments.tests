import ./records { FalseName }
import ./samples { paid }

test "payments on one date count together, and other dates and crews don't" {
  others: List<Payment> = [
    paid("W1", 17, 50, 5),
    Payment { ..paid("W1", 16, 50, 5), crew: "south" },
  ]
  recorded = others + [paid("W1", 16, 100, 1), paid("W1", 16, 200, 2)]
  expect received(recorded, Meeting([:not_received(paid("W1", 16, 250, 3))]))
    == others + [paid("W1", 16, 50)]

  too_much = each(paid("W1", 16, 300.01), paid("W1", 16, 0, 3.01))
  expect received(recorded, Meeting([:not_received(too_much)])) fails :more_than_paid(
    "north",
    "W1",
    _,
  )
}

test "only the finding that stands has to fit the records" {
  recorded = [paid("W1", 16, 100)]
  findings: List<Finding> = [:not_received(paid("W1", 16, 999)), :not_received(paid("W1", 16, 30))]
  expect received(recorded, Meeting(findings)) == [paid("W1", 16, 70)]
  expect paid_to_drawers(recorded, Meeting(findings)) == [paid("W1", 16, 30)]
  expect received(recorded, Meeting(findings.reversed())) fails :more_than_paid("north", "W1", _)
}

test "a finding has to fit even if it's for nothing, or its name is false" {
  recorded = [paid("W9", 16, 100)]
  expect received(recorded, Meeting([:not_received(paid("W9", 17, 0))])) fails :unknown_payment(
    "north",
    "W9",
    _,
  )

  findings: List<Finding> = [
    :false_name(FalseName { worker: "W9" }),
    :not_received(paid("W9", 16, 101)),
  ]
  expect received(recorded, Meeting(findings)) fails :more_than_paid("north", "W9", _)
}

test "what others drew is listed after the false names, in order of id and date" {
  drawn: List<Payment> = [paid("W2", 16, 1), paid("W1", 40, 0, 2), paid("W1", 17, 3)]
  findings =
    drawn.map(found => Finding.not_received(found)) + [:false_name(FalseName { worker: "W9" })]
  expect paid_to_drawers(drawn + [paid("W9", 50, 4)], Meeting(findings))
    == [paid("W9", 50, 4)] + drawn.reversed()
}
