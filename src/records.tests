import ./samples { march, pond, pond_json }

fn pond_with(from: Str, to: Str) -> Case { Case.from_json(pond_json.replace(from, to)) }

test "a case is read from JSON" {
  case = pond()
  expect case.schedule.soil_rates.get("hard") == 160
  expect case.schedule.compensation_percent_per_day == 0.05
  expect case.attendance[0] == Mark { crew: "north", worker: "W1", date: march(2), presence: :full }
  expect case.findings[1] == :measurement(Measurement { pit: "P2", depth: 0.8 })
  expect case.findings[2] == :false_name(FalseName { worker: "W9" })
}

test "a misspelled field, a negative figure, a part of a paisa or a bad date is refused" {
  expect pond_with(`"depth": 0.8`, `"dept": 0.8`) fails json.Error { path: "findings[1].dept", .. }
  expect pond_with("0.8", "-0.8") fails json.Error { path: "findings[1].depth", .. }
  expect pond_with("660", "-660") fails json.Error { path: "payments[6].wages", .. }
  expect pond_with("660", "660.001") fails json.Error { path: "payments[6].wages", .. }
  expect pond_with("06-27", "06-31") fails json.Error { path: "as_of", .. }
}

test "no figure in the schedule can be negative" {
  expect pond_with("110", "-0.01") fails json.Error { .. }
  expect pond_with("250", "-0.01") fails json.Error { path: "schedule.minimum_daily_wage", .. }
  expect pond_with(": 15", ": -1") fails json.Error { path: "schedule.days_to_pay", .. }
  expect pond_with("0.05", "-0.0001") fails json.Error {
    path: "schedule.compensation_percent_per_day",
    ..,
  }
}

test "a rate or a wage that's given twice is refused, since either could be the one that's meant" {
  expect pond_with(`"soft": 110`, `"soft": 110, "soft": 1`) fails json.Error { .. }
  expect pond_with(`"wages": 660`, `"wages": 660, "wages": 1`) fails json.Error {
    path: "payments[6].wages",
    ..,
  }
}

test "pay not received has wages, may have compensation, and has no negative figure" {
  fields = `"not_received", "crew": "north", "date": "2026-03-16", `
  found = Payment { crew: "north", worker: "W9", date: march(16), wages: 3 }
  expect pond_with(`"false_name",`, fields + `"wages": 3,`).findings[2] == :not_received(found)
  expect pond_with(`"false_name",`, fields + `"wages": 3, "compensation": 1,`).findings[2]
    == :not_received(Payment { ..found, compensation: 1 })
  amounts = each(`"compensation": 1,`, `"wages": -3,`, `"wages": 3, "compensation": -1,`)
  expect pond_with(`"false_name",`, fields + amounts) fails json.Error { .. }
}

test "a missed pit, a name that's false in one crew, and paid compensation are read" {
  pit = `"id": "P3", "crew": "south", "length": 1, "width": 2, "depth": 3, "soil": "hard"`
  expect pond_with(`"false_name", "worker": "W9"`, `"missed_pit", ` + pit).findings[2]
    == :missed_pit(Pit { id: "P3", crew: "south", length: 1, width: 2, depth: 3, soil: "hard" })
  expect pond_with(`"worker": "W9"}`, `"worker": "W9", "crew": "north"}`).findings[2]
    == :false_name(FalseName { worker: "W9", crew: "north" })
  expect pond_with("660", `660, "compensation": 4.5`).payments[6].compensation == 4.50
}

test "a refund is from the worker unless it says otherwise, and has no unknown or negative field" {
  start = `"refunds": [{"crew": "south", "worker": "W4", "date": "2026-03-20", `
  end = `}], "findings"`
  refund = Refund { crew: "south", worker: "W4", date: march(20), amount: 3, from: :worker }
  expect pond().refunds.is_empty()
  expect pond_with(`"findings"`, start + `"amount": 3` + end).refunds == [refund]
  expect pond_with(`"findings"`, start + `"amount": 3, "from": "drawer"` + end).refunds
    == [Refund { ..refund, from: :drawer }]

  fields = each(
    `"amount": -3`,
    `"from": "worker"`,
    `"amount": 3, "from": "clerk"`,
    `"amount": 3, "form": "drawer"`,
  )
  expect pond_with(`"findings"`, start + fields + end) fails json.Error { .. }
}

test "a same_person finding has both ids, and no crew" {
  expect pond_with(`"false_name",`, `"same_person", "same_as": "W4",`).findings[2]
    == :same_person(SamePerson { worker: "W9", same_as: "W4" })
  fields = each(`"same_person",`, `"same_person", "same_as": "W4", "crew": "north",`)
  expect pond_with(`"false_name",`, fields) fails json.Error { .. }
}
