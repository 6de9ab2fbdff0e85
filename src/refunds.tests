import ./money { Amount }
import ./payments { paid_to_drawers }
import ./records { FalseName }
import ./samples { march, pond, same_person }

fn checked(case: Case, refunds: List<Refund>) {
  meeting = Meeting(case.findings)
  check(Case { ..case, refunds }, meeting, paid_to_drawers(case.payments, meeting))
}

// The pond's payments were on 16 March: 990 to W4 in south, and 900 to the false W9 in north.
fn from_devi(day: Int, amount: Amount) -> Refund {
  Refund { crew: "south", worker: "W4", date: march(day), amount }
}

fn for_gopal(day: Int, amount: Amount) -> Refund {
  Refund { crew: "north", worker: "W9", date: march(day), amount, from: :drawer }
}

test "all of a payment can come back, from its own date to that of the statement" {
  day = each(16, 119)
  checked(pond(), [from_devi(day, 900), for_gopal(day, 900), from_devi(day, 90)])
}

test "a drawer's refund can't be for nothing, or be outside those dates" {
  expect checked(pond(), [for_gopal(20, 0)]) fails :empty_refund("W9", _)
  expect checked(pond(), [for_gopal(120, 1)]) fails :future_refund("W9", _)
  expect checked(pond(), [for_gopal(15, 1)]) fails :refunds_exceed_drawn("north", "W9", _)
}

test "a worker's limit is their wages in that crew, without compensation or later pay" {
  var case = pond()
  case.payments.push(Payment { ..case.payments[5], wages: 0, compensation: 50 })
  case.payments.push(Payment { ..case.payments[5], crew: "north" })
  case.payments.push(Payment { ..case.payments[5], date: march(21) })
  expect checked(case, [from_devi(20, 990.01)]) fails :refunds_exceed_paid("south", "W4", _)
  checked(case, [from_devi(21, 1980)])
}

test "a drawer's limit is what was drawn, with its compensation, whatever the worker gave back" {
  var case = pond()
  case.payments[5].compensation = 9
  case.findings.push(:not_received(Payment { ..case.payments[5], wages: 330, compensation: 3 }))
  drawer = Refund { ..from_devi(20, 333), from: :drawer }
  checked(case, [from_devi(20, 990), drawer])
  expect checked(case, [Refund { ..drawer, amount: 333.01 }]) fails :refunds_exceed_drawn(
    "south",
    "W4",
    _,
  )
}

test "a pay finding adds nothing to the limit of a false name, whose payments are listed whole" {
  var case = pond()
  case.findings.push(:not_received(case.payments[3]))
  expect checked(case, [for_gopal(20, 900.01)]) fails :refunds_exceed_drawn("north", "W9", _)
}

test "a name that's false in one crew can still refund in another" {
  var case = pond()
  case.findings.push(:false_name(FalseName { worker: "W3", crew: "south" }))
  refund = Refund { crew: "north", worker: "W3", date: march(20), amount: 1 }
  checked(case, [refund])
  expect checked(case, [Refund { ..refund, crew: "south" }]) fails :refund_from_false_name(
    "south",
    "W3",
    _,
  )
}

// The 660 that south paid to W5 is now Devi's too.
fn joined_pond() -> Case {
  var case = pond()
  case.findings.push(same_person("W5", "W4"))
  case
}

test "a person's limit counts their wages and refunds under both ids" {
  first = Refund { ..from_devi(20, 1000), worker: each("W4", "W5") }
  second = Refund { ..from_devi(21, 650), worker: each("W4", "W5") }
  checked(joined_pond(), [first, second])
  too_much = [first, Refund { ..second, amount: 650.01 }]
  expect checked(joined_pond(), too_much) fails :refunds_exceed_paid("south", "W4", _)
}

test "a joined id that's false can't refund, and its pay raises only its drawer's limit" {
  var case = joined_pond()
  (struck, genuine) =
    each((case.payments[5], case.payments[6]), (case.payments[6], case.payments[5]))
  case.findings.push(:false_name(FalseName { worker: struck.worker, crew: "south" }))
  own = Refund { ..from_devi(20, genuine.wages), worker: genuine.worker }
  drawers = Refund { ..own, worker: struck.worker, amount: struck.wages, from: :drawer }
  checked(case, [own, drawers])
  expect checked(case, [own, Refund { ..own, amount: 0.01 }]) fails :refunds_exceed_paid(_, _, _)
  expect checked(case, [Refund { ..drawers, from: :worker }]) fails :refund_from_false_name(_, _, _)
  expect checked(case, [Refund { ..own, from: :drawer }]) fails :refunds_exceed_drawn(_, _, _)
}
