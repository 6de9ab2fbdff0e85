import ./records { FalseName, Payment, Pit, Refund }
import ./samples { march, pond, same_person }

fn registered(case: Case) -> Register { Register(case, Meeting(case.findings)) }

test "a consistent case has a register" { expect registered(pond()).names.get("W3") == "Chandra" }

test "ids have to be unique" {
  case = pond()
  expect registered(Case {
    ..case,
    workers: case.workers + [case.workers[1]],
  }) fails :repeated_worker("W2")

  expect registered(Case { ..case, crews: case.crews + [case.crews[0]] }) fails :repeated_crew(
    "north"
  )
}

test "a record or a finding can't name an unknown worker" {
  var case = pond()
  match each(0..8) {
    0 => case.attendance[0].worker = "w1"
    1 => case.payments[0].worker = "w1"
    2 => case.findings.push(:false_name(FalseName { worker: "w1" }))
    3 => case.findings.push(:not_received(Payment { ..case.payments[0], worker: "w1" }))
    4 => case.refunds.push(Refund { crew: "north", worker: "w1", date: march(20), amount: 1 })
    5 => case.findings.push(same_person("w1", "W1"))
    6 => case.findings.push(same_person("W1", "w1"))
    else => case.findings.push(:attendance(Mark { ..case.attendance[0], worker: "w1" }))
  }

  expect registered(case) fails :unknown_worker("w1")
}

test "a record or a finding can't name an unknown crew" {
  var case = pond()
  match each(0..8) {
    0 => case.attendance[0].crew = "east"
    1 => case.payments[0].crew = "east"
    2 => case.pits[0].crew = "east"
    3 => case.findings.push(:false_name(FalseName { worker: "W1", crew: "east" }))
    4 => case.findings.push(:missed_pit(Pit { ..case.pits[0], id: "P3", crew: "east" }))
    5 => case.findings.push(:not_received(Payment { ..case.payments[0], crew: "east" }))
    6 => case.refunds.push(Refund { crew: "east", worker: "W1", date: march(20), amount: 1 })
    else => case.findings.push(:attendance(Mark { ..case.attendance[0], crew: "east" }))
  }

  expect registered(case) fails :unknown_crew("east")
}

test "attendance has to be within its crew's dates" {
  var case = pond()
  mark = Mark { crew: "north", worker: "W1", date: march(each(1, 5)), presence: :absent }
  if each(true, false) { case.attendance.push(mark) } else { case.findings.push(:attendance(mark)) }
  expect registered(case) fails :outside_crew_dates("north", "W1", _)
}

test "a line outside its crew's dates is struck only by its own absence or false name" {
  var case = pond()
  line = Mark { crew: "north", worker: "W1", date: march(each(1, 5, 500)) }
  case.attendance.push(line)
  absence = Mark { ..line, presence: :absent }
  striking =
    each(Finding.attendance(absence), :false_name(FalseName { worker: "W1", crew: "north" }))
  _ = registered(Case { ..case, findings: [striking] })

  case.findings = [
    :false_name(FalseName { worker: "W1", crew: "south" }),
    :attendance(Mark { ..absence, date: march(4) }),
    :attendance(Mark { ..absence, worker: "W2" }),
    :attendance(Mark { ..absence, crew: "south" }),
  ]
  expect registered(case) fails :outside_crew_dates("north", "W1", _)
}

test "no finding can put anyone at work outside the dates, even where a line is struck" {
  var case = pond()
  line = Mark {
    crew: "north",
    worker: each("W1", "W9"),
    date: march(5),
    presence: each(:half, :full),
  }

  case.attendance.push(line)
  case.findings.push(:attendance(Mark { ..line, presence: :absent }))
  case.findings.insert(each(0, case.findings.size), :attendance(line))
  expect registered(case) fails :outside_crew_dates("north", _, _)
}

test "an absence outside the dates needs a line to strike, even for a false name" {
  var case = pond()
  case.findings.push(:attendance(Mark {
    crew: "north",
    worker: "W9",
    date: march(5),
    presence: :absent,
  }))

  expect registered(case) fails :outside_crew_dates("north", "W9", _)
}

test "work and payments can be on the date of the statement, but not after it" {
  _ = registered(Case { ..pond(), as_of: march(16) })
  expect registered(Case { ..pond(), as_of: march(15) }) fails :future_payment("W1", _)
  _ = registered(Case { ..pond(), as_of: march(4), payments: [] })
  expect registered(Case { ..pond(), as_of: march(3), payments: [] }) fails :unfinished_crew(
    "north"
  )
}

test "a payment can't be before its own crew's first day, even to a false name" {
  var case = pond()
  case.crews[1].first_day = march(1)
  edit payment = case.payments[each(0..7)]
  payment.date = march(1)
  if payment.crew == "south" {
    _ = registered(case)
  } else {
    expect registered(case) fails :early_payment("north", _, _)
  }
}

test "a crew can work for one day, but can't end before it starts" {
  var case = pond()
  case.crews.push(Crew { id: "east", first_day: march(9), last_day: march(9) })
  _ = registered(case)
  case.crews[2].last_day = march(8)
  expect registered(case) fails :ends_before_it_starts("east")
}

test "a same_person finding needs two listed ids, even if a later one replaces it" {
  later = same_person("W1", "W2")
  unknown = Case { ..pond(), findings: [same_person("W1", "W8"), later] }
  expect registered(unknown) fails :unknown_worker("W8")
  twice = Case { ..pond(), findings: [same_person("W1", "W1"), later] }
  expect registered(twice) fails :joined_to_itself("W1")
}
