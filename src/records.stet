// A case: the office's records of some works, and what the open meeting found wrong with them.
import json { Json }
import time { Date }
import ./earthwork { Metres }
import ./money { Amount }

pub type WorkerId = distinct Text
pub type CrewId = distinct Text
pub type PitId = distinct Text

pub type Fraction = Decimal(4)
pub type Percent = Fraction where it >= 0, "can't be negative"

pub data Case {
  // The date of the statement. Compensation runs up to it.
  as_of: Date,
  schedule: Schedule,
  workers: List<Worker>,
  crews: List<Crew>,
  pits: List<Pit>,
  attendance: List<Mark>,
  payments: List<Payment>,
  refunds: List<Refund> = [],
  // In the order that they were made, since a later finding replaces an earlier one.
  findings: List<Finding>,
}

pub Case is Json

pub data Schedule {
  // The pay for a cubic metre of each type of soil.
  soil_rates: Map<Text, Amount>,
  minimum_daily_wage: Amount,
  // Wages are due this many days after a crew's last day.
  days_to_pay: Size,
  compensation_percent_per_day: Percent,
}

pub data Worker { id: WorkerId, name: Text }

// One spell of work that's measured and paid as a whole. The same people in another week are
// another crew.
pub data Crew { id: CrewId, first_day: Date, last_day: Date }

pub data Pit { id: PitId, crew: CrewId, length: Metres, width: Metres, depth: Metres, soil: Text }

pub table Presence | half_days: Size {
  absent           | 0
  half             | 1
  full             | 2
}

// The other claims count attendance by this table, so it has a claim of its own.
claim Presence.absent.half_days == 0
  and Presence.half.half_days == 1
  and Presence.full.half_days == 2

// A line of the attendance list.
pub data Mark { crew: CrewId, worker: WorkerId, date: Date, presence: Presence = :full }

pub data Payment {
  crew: CrewId,
  worker: WorkerId,
  date: Date,
  wages: Amount,
  compensation: Amount = 0,
}

// Money that came back, from the worker or from whoever drew pay in their name.
pub data Refund {
  crew: CrewId,
  worker: WorkerId,
  date: Date,
  amount: Amount,
  from: Payer = :worker,
}

pub type Payer = worker | drawer

// What a finding about attendance or a payment is about.
pub type Slot = (CrewId, WorkerId, Date)

pub type Finding =
  | measurement(Measurement)
  | soil(SoilType)
  | missed_pit(Pit)
  | attendance(Mark)  // This replaces every mark for its crew, worker and date.
  | false_name(FalseName)
  // Someone else drew this much of all that's recorded as paid for its crew, worker and date.
  | not_received(Payment)
  | same_person(SamePerson)

pub Finding is Json { tag = :member("type") }

// A dimension that's left out stays as it was, but at least one has to be given.
pub data Measurement {
  pit: PitId,
  length: Metres? = none,
  width: Metres? = none,
  depth: Metres? = none,
}

pub data SoilType { pit: PitId, soil: Text }

// With a crew, the name is false on that crew's list alone, as when a real person's card was
// misused. Without one, it's false on every list.
pub data FalseName { worker: WorkerId, crew: CrewId? = none }

// Says that `worker` is another id for `same_as`, in every crew.
pub data SamePerson { worker: WorkerId, same_as: WorkerId }

// An unknown field is refused, since a misspelled one would silently drop a correction.
pub fn Case.from_json(source: [u8]) -> Case fails json.Error { json.decode_strict<Case>(source) }
