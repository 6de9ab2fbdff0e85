// The reasons for refusing a case. Each is something that only the people who hold the records can
// put right, and where a guess would move someone's money.
import printf
import time { Date }
import ./records { CrewId, PitId, WorkerId }

pub type Problem =
  | repeated_worker(WorkerId)
  | repeated_crew(CrewId)
  | repeated_pit(PitId)
  | unknown_worker(WorkerId)
  | unknown_crew(CrewId)
  | unknown_pit(PitId)
  | unknown_soil(PitId, Text)
  | empty_measurement(PitId)
  | unmatched_absence(CrewId, WorkerId, Date)
  | unmatched_false_name(CrewId?, WorkerId)
  | joined_to_itself(WorkerId)
  | chained_join(WorkerId)
  | joined_to_false_name(CrewId, worker: WorkerId, same_as: WorkerId)
  | ends_before_it_starts(CrewId)
  | unfinished_crew(CrewId)
  | outside_crew_dates(CrewId, WorkerId, Date)
  | early_payment(CrewId, WorkerId, Date)
  | future_payment(WorkerId, Date)
  | unknown_payment(CrewId, WorkerId, Date)
  | more_than_paid(CrewId, WorkerId, Date)
  | empty_refund(WorkerId, Date)
  | future_refund(WorkerId, Date)
  | refund_from_false_name(CrewId, WorkerId, Date)
  | refunds_exceed_paid(CrewId, WorkerId, Date)
  | refunds_exceed_drawn(CrewId, WorkerId, Date)
  | double_booked(List<DoubleBooking>)

// A worker whose marks on one date, in these crews, come to more than a day.
pub data DoubleBooking {
  worker: WorkerId,
  date: Date,
  crews: List<CrewId>,
  // The id that each of those marks is under, which a finding has to name to correct it.
  ids: List<WorkerId>,
} where ids.size == crews.size

// Ids and soil types come from the case, so they mustn't add a line or send a code to the terminal.
Problem is Shown {
  fn text(self) -> Text {
    reason = printf.replace_control_chars(@reason())
    :double_booked(bookings) = self else return reason
    reason + bookings.map(booking => "\n  {booking}").join("")
  }
}

fn Problem.reason(self) -> Text {
  match self {
    :repeated_worker(id) => "two workers have the id {id}"
    :repeated_crew(id) => "two crews have the id {id}"
    :repeated_pit(id) => "two pits have the id {id}"
    :unknown_worker(id) => "worker {id} isn't in the list of workers"
    :unknown_crew(id) => "crew {id} isn't in the list of crews"
    :unknown_pit(id) => "pit {id} isn't in the list of pits, or in an earlier finding"
    :unknown_soil(pit, soil) => "the schedule has no rate for pit {pit}'s soil, {soil}"
    :empty_measurement(pit) => "a measurement of pit {pit} gives no length, width or depth"
    :unmatched_absence(crew, worker, date) =>
      "worker {worker} is found absent in crew {crew} on {date}, but has no line to strike"
    :unmatched_false_name(crew, worker) => {
      place = if crew is some(id) { "crew {id}" } else { "any crew" }
      "worker {worker} is found false, but has no attendance or payment in {place}"
    }
    :joined_to_itself(id) => "a same_person finding gives worker {id} twice"
    :chained_join(id) => "an id is joined to worker {id}, which is itself joined to another id"
    :joined_to_false_name(crew, worker, same_as) => "worker {worker} has days or pay in crew {crew}, but is joined to worker {same_as}, whose name is false there"
    :ends_before_it_starts(id) => "crew {id}'s last day is before its first"
    :unfinished_crew(id) => "crew {id}'s last day is after the date of the statement"
    :outside_crew_dates(crew, worker, date) =>
      "worker {worker} is marked on {date}, which isn't one of crew {crew}'s days"
    :early_payment(crew, worker, date) =>
      "the payment to worker {worker} on {date} is before crew {crew}'s first day"
    :future_payment(worker, date) =>
      "the payment to worker {worker} on {date} is after the date of the statement"
    :unknown_payment(crew, worker, date) =>
      "crew {crew} has no payment to worker {worker} on {date} for a finding to correct"
    :more_than_paid(crew, worker, date) => "a finding says that someone else drew more than crew {crew} paid to worker {worker} on {date}"
    :empty_refund(worker, date) => "the refund for worker {worker} on {date} has an amount of 0"
    :future_refund(worker, date) =>
      "the refund for worker {worker} on {date} is after the date of the statement"
    :refund_from_false_name(crew, worker, date) =>
      "the refund on {date} is from worker {worker}, whose name is false in crew {crew}"
    :refunds_exceed_paid(crew, worker, date) =>
      "by {date}, worker {worker} has refunded more than the wages that crew {crew} had paid them"
    :refunds_exceed_drawn(crew, worker, date) =>
      "by {date}, drawers have refunded more than they had drawn as worker {worker} in crew {crew}"
    :double_booked(_) =>
      "these workers have more than one day on a date, so a finding must correct each:"
  }
}

DoubleBooking is Shown {
  fn text(self) -> Text {
    var places = List<Text>()
    for at, crew in @crews {
      id = @ids[at]
      places.push(if id == @worker { "crew {crew}" } else { "crew {crew} (as {id})" })
    }

    printf.replace_control_chars("worker {@worker} on {@date}, in {places.join(" and ")}")
  }
}
