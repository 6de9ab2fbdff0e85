// The workers and crews of a case, and the check that its records and findings refer to them
// properly. A mistyped id would otherwise make one person look unpaid and another overpaid.
import ./attendance { finds_absent, slot_of }
import ./false_names { is_false }
import ./meeting { Meeting }
import ./problems { Problem }
import ./records { Case, Crew, CrewId, Finding, Mark, Slot, WorkerId }

pub type Register { pub readonly names: Map<WorkerId, Text>, crews: Map<CrewId, Crew> }

pub spec fn lists_worker(case: Case, id: WorkerId) -> Bool {
  any worker in case.workers { worker.id == id }
}

pub spec fn lists_crew(case: Case, id: CrewId) -> Bool {
  any crew in case.crews { crew.id == id }
}

pub spec fn is_within_dates(case: Case, mark: Mark) -> Bool {
  any crew in case.crews {
    crew.id == mark.crew and crew.first_day <= mark.date <= crew.last_day
  }
}

spec fn is_listed(case: Case, mark: Mark) -> Bool {
  lists_worker(case, mark.worker) and lists_crew(case, mark.crew)
}

// A recorded line can only be outside its crew's dates if the meeting struck it out.
spec fn is_proper_line(case: Case, line: Mark) -> Bool {
  is_listed(case, line)
    and (is_within_dates(case, line)
      or is_false(case.findings, line.crew, line.worker)
      or any finding in case.findings { finds_absent(finding, line) })
}

spec fn is_proper_finding(case: Case, finding: Finding) -> Bool {
  match finding {
    :measurement(_) | :soil(_) => true
    :missed_pit(pit) => lists_crew(case, pit.crew)
    :attendance(mark) => is_listed(case, mark)
      and (is_within_dates(case, mark)
        or any line in case.attendance { finds_absent(finding, line) })
    :false_name(name) => lists_worker(case, name.worker)
      and if name.crew is some(crew) { lists_crew(case, crew) }
    :not_received(found) => lists_crew(case, found.crew) and lists_worker(case, found.worker)
    :same_person(found) => lists_worker(case, found.worker)
      and lists_worker(case, found.same_as)
      and found.worker != found.same_as
  }
}

spec fn has_proper_records(case: Case) -> Bool {
  every pit in case.pits { lists_crew(case, pit.crew) }
    and every line in case.attendance { is_proper_line(case, line) }
    and every payment in case.payments {
      lists_worker(case, payment.worker) and any crew in case.crews {
        crew.id == payment.crew and crew.first_day <= payment.date <= case.as_of
      }
    }
}

// Whether each worker and crew is listed once, all that's named is listed, and the dates are in
// order.
pub spec fn is_consistent(case: Case) -> Bool {
  case.workers.all_distinct(worker => worker.id)
    and case.crews.all_distinct(crew => crew.id)
    and every crew in case.crews { crew.first_day <= crew.last_day <= case.as_of }
    and has_proper_records(case)
    and every finding in case.findings { is_proper_finding(case, finding) }
    and every refund in case.refunds {
      lists_crew(case, refund.crew) and lists_worker(case, refund.worker)
    }
}

spec fn Register.is_of(self, case: Case) -> Bool {
  every id: WorkerId { @names.has(id) == lists_worker(case, id) }
    and every crew in case.crews { @crews.get(crew.id) == crew }
    and every id, crew in @crews { crew.id == id and case.crews.has(crew) }
}

// Fails at the first thing in the case that's inconsistent.
pub fn Register.new(case: Case, meeting: Meeting) -> Register {
  proved require meeting.is_of(case)
  claim succeeds == is_consistent(case)
  claim if succeeds {
    every worker in case.workers { result.names.get(worker.id) == worker.name }
  }

  claim if succeeds {
    every id: WorkerId { result.names.has(id) == lists_worker(case, id) }
  }

  var register = Register { names: Map(), crews: Map() }
  for at, worker in case.workers {
    invariant case.workers[..at].all_distinct(each => each.id)
    invariant every each in case.workers[..at] { register.names.get(each.id) == each.name }
    invariant every id, _ in register.names {
      any each in case.workers[..at] { each.id == id }
    }

    if register.names.has(worker.id) { fail Problem.repeated_worker(worker.id) }
    register.names[worker.id] = worker.name
  }

  for at, crew in case.crews {
    invariant every each in case.crews[..at] {
      register.crews.get(each.id) == each and each.first_day <= each.last_day <= case.as_of
    }

    invariant every id, each in register.crews { each.id == id and case.crews[..at].has(each) }

    if register.crews.has(crew.id) { fail Problem.repeated_crew(crew.id) }
    if crew.last_day < crew.first_day { fail Problem.ends_before_it_starts(crew.id) }
    if crew.last_day > case.as_of { fail Problem.unfinished_crew(crew.id) }
    register.crews[crew.id] = crew
  }

  register.check_records(case, meeting)
  register.check_findings(case)
  for refund in case.refunds {
    register.check_crew(refund.crew)
    register.check_worker(refund.worker)
  }

  register
}

fn Register.check_records(self, case: Case, meeting: Meeting) {
  proved require meeting.is_of(case)
  claim if @is_of(case) { succeeds == has_proper_records(case) }

  for pit in case.pits { @check_crew(pit.crew) }

  struck = attendance.absences(case.findings)
  for line in case.attendance {
    @check_mark(line, () => {
      meeting.false_names.has(line.crew, line.worker)
        or struck.has((line.crew, line.worker, line.date))
    })
  }

  for payment in case.payments {
    crew = @crews.get(payment.crew) else fail Problem.unknown_crew(payment.crew)
    @check_worker(payment.worker)
    if payment.date < crew.first_day {
      fail Problem.early_payment(payment.crew, payment.worker, payment.date)
    }

    if payment.date > case.as_of { fail Problem.future_payment(payment.worker, payment.date) }
  }
}

fn Register.check_findings(self, case: Case) {
  claim if @is_of(case) {
    succeeds == every finding in case.findings { is_proper_finding(case, finding) }
  }

  strays = @stray_lines(case.attendance)
  for finding in case.findings {
    match finding {
      :measurement(_) | :soil(_) => {}  // Pits are looked up as they're corrected.
      :missed_pit(pit) => @check_crew(pit.crew)
      :attendance(mark) => @check_mark(mark, () => {
        mark.presence is :absent and strays.has((mark.crew, mark.worker, mark.date))
      })
      :false_name(name) => {
        @check_worker(name.worker)
        if name.crew is some(crew) { @check_crew(crew) }
      }
      :not_received(found) => {
        @check_crew(found.crew)
        @check_worker(found.worker)
      }
      :same_person(found) => {
        @check_worker(found.worker)
        @check_worker(found.same_as)
        if found.worker == found.same_as { fail Problem.joined_to_itself(found.worker) }
      }
    }
  }
}

fn Register.check_mark(self, mark: Mark, may_be_outside: pure fn() -> Bool) {
  @check_worker(mark.worker)
  crew = @crews.get(mark.crew) else fail Problem.unknown_crew(mark.crew)
  if not crew.first_day <= mark.date <= crew.last_day and not may_be_outside() {
    fail Problem.outside_crew_dates(mark.crew, mark.worker, mark.date)
  }
}

// Returns the slots of the lines that are outside their crews' dates.
fn Register.stray_lines(self, lines: [Mark]) -> Set<Slot> {
  claim every slot: Slot {
    result.has(slot)
      == (@crews.get(slot.0) is some(crew)
        and not crew.first_day <= slot.2 <= crew.last_day
        and any line in lines { slot_of(line) == slot })
  }

  var slots = Set<Slot>()
  for line in lines {
    if @crews.get(line.crew) is some(crew) and not crew.first_day <= line.date <= crew.last_day {
      slots.add((line.crew, line.worker, line.date))
    }
  }

  slots
}

fn Register.check_worker(self, worker: WorkerId) {
  if not @names.has(worker) { fail Problem.unknown_worker(worker) }
}

fn Register.check_crew(self, crew: CrewId) {
  if not @crews.has(crew) { fail Problem.unknown_crew(crew) }
}
