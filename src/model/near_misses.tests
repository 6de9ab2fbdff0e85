// Generates records and findings one at a time, for two ids and two dates, so that a finding often
// just misses. A village can't do that, since it has a line for everyone on every day.
import ../records { Case, FalseName, Mark, Payment, Presence, WorkerId }
import ../samples { march, same_person }
import ./calculation { Gang }

data Spot { gang: Gang, is_second_id: Bool, is_second_day: Bool }

pub type Entered =
  | line(Spot, Presence)
  | payment(Spot)
  | found(Spot, Presence, is_first: Bool)
  | exposed(Spot, is_everywhere: Bool)
  | joined

fn Spot.mark(self, presence: Presence = :full) -> Mark {
  worker: WorkerId = if @is_second_id { "W2" } else { "W1" }
  Mark { crew: @gang.id, worker, date: march(if @is_second_day { 3 } else { 2 }), presence }
}

pub fn with_entry(take case: Case, entry: Entered) -> Case {
  match entry {
    :line(spot, presence) => case.attendance.push(spot.mark(presence))
    :payment(spot) => {
      Mark { crew, worker, date, .. } = spot.mark()
      case.payments.push(Payment { crew, worker, date, wages: 0 })
    }
    :found(spot, presence, is_first) => {
      at = if is_first { 0 } else { case.findings.size }
      case.findings.insert(at, :attendance(spot.mark(presence)))
    }
    :exposed(spot, is_everywhere) => case.findings.push(:false_name(FalseName {
      worker: spot.mark().worker,
      crew: if is_everywhere { none } else { spot.gang.id },
    }))
    :joined => case.findings.push(same_person("W2", "W1"))
  }

  case
}
