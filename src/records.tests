import ./samples { march, pond, pond_json }

fn pond_with(from: Str, to: Str) -> Case { Case.from_json(pond_json.replace(from, to)) }

test "a case is read from JSON" {
  case = pond()
  expect case.schedule.soil_rates.get("hard") == 160
  expect case.schedule.compensation_percent_per_day == 0.05
  expect case.attendance[0] == Mark { crew: "north", worker: "W1", date: march(2), presence: :full }
  expect case.findings[1] == :measurement(Measurement { pit: "P2", depth: 0.8 })
  expect case.findings[2] == :false_name(FalseName { worker: "W9" })
}

test "a misspelled field, a negative figure, a part of a paisa or a bad date is refused" {
  expect pond_with(`"depth": 0.8`, `"dept": 0.8`) fails json.Error { path: "findings[1].dept", .. }
  expect pond_with("0.8", "-0.8") fails json.Error { path: "findings[1].depth", .. }
  expect pond_with("660", "-660") fails json.Error { path: "payments[6].wages", .. }
  expect pond_with("660", "660.001") fails json.Error { path: "payments[6].wages", .. }
  expect pond_with("06-27", "06-31") fails json.Error { path: "as_of", .. }
}
