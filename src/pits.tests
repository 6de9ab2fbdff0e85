import ./records { Measurement, SoilType }
import ./samples { pond }

fn pit(id: PitId) -> Pit {
  Pit { id, crew: "north", length: 10, width: 4, depth: 1, soil: "soft" }
}

test "a finding changes only what it names, and a later one replaces an earlier" {
  findings: List<Finding> = [
    :measurement(Measurement { pit: "A", length: 9, depth: 2 }),
    :soil(SoilType { pit: "A", soil: "rock" }),
    :measurement(Measurement { pit: "A", width: 3, depth: 0 }),
    :soil(SoilType { pit: "A", soil: "hard" }),
  ]
  expect corrected([pit("A"), pit("B")], findings)
    == [Pit { ..pit("A"), length: 9, width: 3, depth: 0, soil: "hard" }, pit("B")]
}

test "a missed pit is added, and can be corrected afterward" {
  expect corrected([pit("A")], [:missed_pit(pit("B")), :soil(SoilType { pit: "B", soil: "hard" })])
    == [pit("A"), Pit { ..pit("B"), soil: "hard" }]
}

test "a pit can't be counted twice" {
  expect corrected([pit("A"), pit("A")], []) fails :repeated_pit("A")
  expect corrected([pit("A")], [:missed_pit(pit("A"))]) fails :repeated_pit("A")
}

test "a finding about an unknown pit is refused" {
  expect corrected([pit("A")], [:measurement(Measurement { pit: "B" })]) fails :unknown_pit("B")
  expect corrected([pit("A")], [:soil(SoilType { pit: "B", soil: "hard" })]) fails :unknown_pit("B")
}

test "a measurement needs a dimension, even if a later one has some, and 0 is one" {
  found = Measurement {
    pit: "A",
    length: each(none, 0),
    width: each(none, 0),
    depth: each(none, 0),
  }

  findings: List<Finding> = [:measurement(found), :measurement(Measurement { pit: "A", depth: 2 })]
  if found == (Measurement { pit: "A" }) {
    expect corrected([pit("A")], findings) fails :empty_measurement("A")
  } else {
    expect corrected([pit("A")], findings)[0].depth == 2
  }
}

test "a pit is valued at its soil's rate" {
  schedule = pond().schedule
  expect valued(pit("A"), schedule)
    == ValuedPit { pit: pit("A"), volume: 40, rate: 110, value: 4400 }
  expect valued(Pit { ..pit("A"), soil: "hard" }, schedule).value == 6400
  expect valued(Pit { ..pit("A"), soil: "rock" }, schedule) fails Problem.unknown_soil("A", "rock")
}
