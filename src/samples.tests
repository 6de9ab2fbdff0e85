// Cases and parts of cases that several modules' tests use.
import time { Date }
import ./records { Case, Finding, SamePerson, WorkerId }

pub const pond_json: [u8] = embed "../examples/pond.json"

pub fn pond() -> Case {
  Case.from_json(pond_json) catch e { panic("the example is valid: {e}") }
}

// A day of March 2026, when the pond was dug. Days past 31 run on into the following months.
pub fn march(day: Int) -> Date {
  Date.of(2026, 3, 1)?.plus_days(day - 1) else panic("that's a date")
}

pub fn same_person(take worker: WorkerId, take same_as: WorkerId) -> Finding {
  :same_person(SamePerson { worker, same_as })
}
