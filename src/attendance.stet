// The attendance that's credited, once the meeting's findings are applied.
import time { Date }
import ./false_names { is_false }
import ./joins { Joins, joined_marks }
import ./meeting { Meeting }
import ./problems { DoubleBooking, Problem }
import ./records { CrewId, Finding, Mark, Slot, WorkerId }

pub spec fn slot_of(mark: Mark) -> Slot { (mark.crew, mark.worker, mark.date) }

// Whether the finding says that the worker was absent from this line's crew on its date.
pub spec fn finds_absent(finding: Finding, line: Mark) -> Bool {
  finding is :attendance(found) and found.presence is :absent and slot_of(found) == slot_of(line)
}

pub spec fn marks_of(marks: [Mark], crew: CrewId) -> [Mark] {
  marks.filter(mark => mark.crew == crew)
}

pub spec fn half_days_on(marks: [Mark], worker: WorkerId, date: Date) -> Int {
  marks
    .filter(mark => (mark.worker, mark.date) == (worker, date))
    .sum(mark => mark.presence.half_days)
}

// The attendance list, as someone would correct it by hand: each finding in turn crosses out every
// line for its crew, worker and date, and is written in their place.
pub spec fn amended(recorded: [Mark], findings: [Finding]) -> [Mark] {
  last = findings.last() else return recorded
  before = amended(recorded, findings[..findings.size - 1])
  :attendance(found) = last else return before
  before.filter(mark => slot_of(mark) != slot_of(found)) + [found]
}

// The lines of the amended list that say that a genuine worker was present.
pub spec fn genuine_marks(recorded: [Mark], findings: [Finding]) -> [Mark] {
  amended(recorded, findings)
    .filter(mark => mark.presence is not :absent and not is_false(findings, mark.crew, mark.worker))
}

// Those lines, each under the id that its person goes by.
pub spec fn people_present(recorded: [Mark], findings: [Finding]) -> [Mark] {
  joined_marks(genuine_marks(recorded, findings), findings)
}

pub spec fn has_no_double_day(marks: [Mark]) -> Bool {
  every worker: WorkerId, date: Date { half_days_on(marks, worker, date) <= 2 }
}

// Returns the lines of genuine workers who were present, still under the ids that they name.
pub fn genuine_lines(recorded: [Mark], meeting: Meeting) -> List<Mark> {
  claim is_permutation(result, genuine_marks(recorded, meeting.findings))

  corrected(recorded, meeting.findings).filter(
    mark => mark.presence is not :absent and not meeting.false_names.has(mark.crew, mark.worker)
  )
}

// Fails if these lines would leave anyone with more than a day on one date, once ids are joined.
pub fn check_no_double_day(lines: [Mark], meeting: Meeting) {
  spec joined = joined_marks(lines, meeting.findings)

  claim succeeds == has_no_double_day(joined)

  bookings = double_bookings(lines, meeting.joins)
  prove every worker: WorkerId, date: Date {
    half_days_on(joined, worker, date) == half_days_as(lines, meeting.joins, worker, date)
  } by {
    joined_half_days(lines, meeting.joins, worker, date)
  }

  if not bookings.is_empty() { fail Problem.double_booked(bookings) }
}

// Returns the crew, id and date of each finding of absence.
pub fn absences(findings: [Finding]) -> Set<Slot> {
  claim every line: Mark {
    result.has(slot_of(line)) == any finding in findings { finds_absent(finding, line) }
  }

  var slots = Set<Slot>()
  for finding in findings {
    if finding is :attendance(mark) and mark.presence is :absent {
      slots.add((mark.crew, mark.worker, mark.date))
    }
  }

  slots
}

fn corrected(recorded: [Mark], findings: [Finding]) -> List<Mark> {
  claim is_permutation(result, amended(recorded, findings))

  var found = Map<Slot, Mark>()
  for at, finding in findings {
    invariant every slot: Slot { found.get(slot) == last_found(findings[..at], slot) }

    if finding is :attendance(mark) { found[(mark.crew, mark.worker, mark.date)] = mark }
  }

  prove every slot, mark in found { slot == slot_of(mark) }
  prove every mark: Mark {
    amended(recorded, findings).count_of(mark)
      == if found.has(slot_of(mark)) {
        found.values().count_of(mark)
      } else {
        recorded.count_of(mark)
      }
  } by {
    count_in_amended(recorded, findings, mark)
    count_in_values(found, mark)
  }

  recorded.filter(mark => not found.has((mark.crew, mark.worker, mark.date))) + found.values()
}

// A person's half days on one date, among marks that are still under their own ids.
spec fn half_days_as(marks: [Mark], people: Joins, worker: WorkerId, date: Date) -> Int {
  marks
    .filter(mark => (people.person(mark.worker), mark.date) == (worker, date))
    .sum(mark => mark.presence.half_days)
}

// Takes the marks before their ids are joined, so that a booking can say which id each is under.
fn double_bookings(marks: [Mark], people: Joins) -> List<DoubleBooking> {
  claim every booking in result {
    half_days_as(marks, people, booking.worker, booking.date) > 2
  }

  claim if result.is_empty() {
    every worker: WorkerId, date: Date { half_days_as(marks, people, worker, date) <= 2 }
  }

  by_day = marks.group_by(mark => (people.person(mark.worker), mark.date))
  var bookings = List<DoubleBooking>()
  for (worker, date), same_day in by_day {
    invariant every booking in bookings {
      half_days_as(marks, people, booking.worker, booking.date) > 2
    }

    invariant if bookings.is_empty() {
      every day, _ in by_day {
        _rest.has(day) or half_days_as(marks, people, day.0, day.1) <= 2
      }
    }

    prove same_day.sum(mark => mark.presence.half_days) == half_days_as(marks, people, worker, date)
    if same_day.sum(mark => mark.presence.half_days) > 2 {
      crews = same_day.map(mark => mark.crew)
      bookings.push(DoubleBooking { worker, date, crews, ids: same_day.map(mark => mark.worker) })
    }
  }

  prove every worker: WorkerId, date: Date {
    by_day.has((worker, date)) or half_days_as(marks, people, worker, date) == 0
  }

  bookings
}

// The order of the lines makes no difference to who was present, or to who has a double day.
pub proof fn in_any_order(lines: [Mark], recorded: [Mark], findings: [Finding]) {
  spec joined = joined_marks(lines, findings)
  spec present = people_present(recorded, findings)

  require is_permutation(lines, genuine_marks(recorded, findings))

  claim is_permutation(joined, present)
  claim has_no_double_day(joined) == has_no_double_day(present)

  prove every worker: WorkerId, date: Date {
    half_days_on(joined, worker, date) == half_days_on(present, worker, date)
  }
}

proof fn joined_half_days(marks: [Mark], people: Joins, worker: WorkerId, date: Date) {
  spec joined = marks.map(mark => Mark { ..mark, worker: people.person(mark.worker) })

  claim half_days_on(joined, worker, date) == half_days_as(marks, people, worker, date)

  if marks.size > 0 {
    joined_half_days(marks[..marks.size - 1], people, worker, date)
  }
}

spec fn last_found(findings: [Finding], slot: Slot) -> Mark? {
  claim if result is some(mark) { slot_of(mark) == slot }

  last = findings.last() else return none
  if last is :attendance(mark) and slot_of(mark) == slot { return mark }
  last_found(findings[..findings.size - 1], slot)
}

// Where there are findings, the last one is the only line left. Elsewhere the records stand.
proof fn count_in_amended(recorded: [Mark], findings: [Finding], mark: Mark) {
  claim amended(recorded, findings).count_of(mark) == match last_found(findings, slot_of(mark)) {
    some(found) => if found == mark { 1 } else { 0 }
    none => recorded.count_of(mark)
  }

  if findings.size > 0 {
    count_in_amended(recorded, findings[..findings.size - 1], mark)
  }
}

// A mark can only be kept under its own slot, so it's there at most once.
proof fn count_in_values(found: Map<Slot, Mark>, mark: Mark) {
  require every slot, each in found { slot == slot_of(each) }
  claim found.values().count_of(mark) == if found.get(slot_of(mark)) == mark { 1 } else { 0 }
}

// Each line of the amended list is a finding, or else a recorded line that no finding is about.
pub proof fn found_or_untouched(recorded: [Mark], findings: [Finding]) {
  claim every mark in amended(recorded, findings) {
    (any finding in findings { finding is :attendance(found) and found == mark })
      or (recorded.has(mark) and every finding in findings {
        not (finding is :attendance(found) and slot_of(found) == slot_of(mark))
      })
  }

  if findings.size > 0 { found_or_untouched(recorded, findings[..findings.size - 1]) }
}
