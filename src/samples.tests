// Cases and parts of cases that several modules' tests use.
import time { Date }
import ./money { Amount }
import ./records { Case, Finding, Payment, Refund, SamePerson, WorkerId }

pub const pond_json: [u8] = embed "../examples/pond.json"

pub fn pond() -> Case {
  Case.from_json(pond_json) catch e { panic("the example is valid: {e}") }
}

// A day of March 2026, when the pond was dug. Days past 31 run on into the following months.
pub fn march(day: Int) -> Date {
  Date.of(2026, 3, 1)?.plus_days(day - 1) else panic("that's a date")
}

// A payment in the crew north, on that day of March.
pub fn paid(take worker: WorkerId, day: Int, wages: Amount, compensation: Amount = 0) -> Payment {
  Payment { crew: "north", worker, date: march(day), wages, compensation }
}

// A worker's own refund in the crew north, on that day of March.
pub fn gave_back(take worker: WorkerId, day: Int, amount: Amount) -> Refund {
  Refund { crew: "north", worker, date: march(day), amount }
}

pub fn same_person(take worker: WorkerId, take same_as: WorkerId) -> Finding {
  :same_person(SamePerson { worker, same_as })
}
