import ./corrections { Corrected }
import ./records { Case, Crew, CrewId, FalseName, Presence }
import ./samples { march, pond, same_person }

fn mark(crew: CrewId, worker: WorkerId, day: Int, presence: Presence = :full) -> Mark {
  Mark { crew, worker, date: march(day), presence }
}

// The attendance that's credited in a case with the crews A and B, and no pits or payments.
fn credited(recorded: [Mark], findings: [Finding]) -> List<Mark> {
  north = pond().crews[0]
  case = Case {
    ..pond(),
    crews: [Crew { ..north, id: "A" }, Crew { ..north, id: "B" }],
    pits: [],
    attendance: copy recorded,
    payments: [],
    findings: copy findings,
  }

  Corrected(case).attendance
}

test "a finding adds, shortens or strikes out a day, and the last one stands" {
  recorded = [mark("A", "W1", 2), mark("A", "W1", 3), mark("A", "W2", 2)]
  findings: List<Finding> = [
    :attendance(mark("A", "W1", 2, :absent)),
    :attendance(mark("A", "W1", 3, :absent)),
    :attendance(mark("A", "W1", 3, :half)),
    :attendance(mark("A", "W3", 2)),
  ]
  expect credited(recorded, findings)
    == [mark("A", "W2", 2), mark("A", "W1", 3, :half), mark("A", "W3", 2)]
}

test "a false name is struck from one crew or from all, whatever the other findings say" {
  recorded = [mark("A", "W1", 2), mark("B", "W1", 3)]
  expect credited(recorded, [:false_name(FalseName { worker: "W1", crew: "A" })]) == [recorded[1]]
  expect credited(recorded, [:false_name(FalseName { worker: "W1" }), :attendance(recorded[0])])
    .is_empty()
}

test "a day can be split between two crews" {
  recorded = [mark("A", "W1", 2, :half), mark("B", "W1", 2, :half)]
  expect credited(recorded, []) == recorded
}

test "more than a day on one date is refused, in one crew or in several" {
  other = mark(each("A", "B"), "W1", 2, each(:half, :full))
  expect credited([mark("A", "W1", 2), other], []) fails :double_booked([
    DoubleBooking { worker: "W1", date: march(2), crews: ["A", other.crew], ids: ["W1", "W1"] },
  ])
}

test "a finding can't create a double booking" {
  expect credited([mark("A", "W1", 2)], [:attendance(mark("B", "W1", 2))]) fails :double_booked(_)
}

test "a finding settles a double booking" {
  twice = [mark("A", "W1", 2), mark("A", "W1", 2)]
  expect credited(twice, [:attendance(twice[0])]) == [twice[0]]

  apart = [mark("A", "W1", 2), mark("B", "W1", 2)]
  expect credited(apart, [:attendance(mark("A", "W1", 2, :absent))]) == [apart[1]]
  expect credited(apart, [:false_name(FalseName { worker: "W1" })]).is_empty()
}

test "every double booking is listed" {
  marks = [mark("A", "W1", 2), mark("B", "W1", 2), mark("A", "W2", 3), mark("A", "W2", 3)]
  expect "{Problem.double_booked(double_bookings(marks, Joins([])))}" == """
    these workers have more than one day on a date, so a finding must correct each:
      worker W1 on 2026-03-02, in crew A and crew B
      worker W2 on 2026-03-03, in crew A and crew A
    """
}

test "a person's ids together can't have more than a day on a date, and any that's left is theirs" {
  join = same_person("W2", "W1")
  crew: CrewId = each("A", "B")
  recorded = [mark("A", "W1", 2), mark(crew, "W2", 2, each(:half, :full))]
  expect credited(recorded, [join]) fails :double_booked([
    DoubleBooking { worker: "W1", ids: ["W1", "W2"], .. },
  ])

  halves = [mark("A", "W1", 2, :half), mark(crew, "W2", 2, :half)]
  expect credited(halves, [join]) == [halves[0], mark(crew, "W1", 2, :half)]
}

test "an absence or a false name strikes only the id that it names, before or after a join" {
  recorded = [mark("A", "W1", 2), mark("B", "W2", 2)]
  (struck, left) = each((recorded[0], recorded[1]), (recorded[1], recorded[0]))
  striking = each(
    Finding.attendance(Mark { ..struck, presence: :absent }),
    :false_name(FalseName { worker: struck.worker }),
  )
  findings: List<Finding> = [striking, same_person("W2", "W1")]
  in_order = each(findings, findings.reversed())
  if striking == :false_name(FalseName { worker: "W1" }) {
    expect credited(recorded, in_order) fails :joined_to_false_name("B", "W2", "W1")
  } else {
    expect credited(recorded, in_order) == [Mark { ..left, worker: "W1" }]
  }
}
