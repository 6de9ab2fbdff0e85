// The workers and crews of a case, and the check that its records and findings refer to them
// properly. A mistyped id would otherwise make one person look unpaid and another overpaid.
import ./problems { Problem }
import ./records { Case, Crew, CrewId, Mark, WorkerId }

pub type Register { pub readonly names: Map<WorkerId, Text>, crews: Map<CrewId, Crew> }

// Fails at the first thing in the case that's inconsistent.
pub fn Register.new(case: Case) -> Register {
  claim if succeeds { case.crews.all_distinct(crew => crew.id) }

  var register = Register { names: Map(), crews: Map() }
  for worker in case.workers {
    if register.names.has(worker.id) { fail Problem.repeated_worker(worker.id) }
    register.names[worker.id] = worker.name
  }

  for crew in case.crews {
    if register.crews.has(crew.id) { fail Problem.repeated_crew(crew.id) }
    if crew.last_day < crew.first_day { fail Problem.ends_before_it_starts(crew.id) }
    if crew.last_day > case.as_of { fail Problem.unfinished_crew(crew.id) }
    register.crews[crew.id] = crew
  }

  register.check_records(case)
  register.check_findings(case)
  register
}

fn Register.check_records(self, case: Case) {
  for pit in case.pits { @check_crew(pit.crew) }
  for mark in case.attendance { @check_mark(mark) }
  for payment in case.payments {
    @check_crew(payment.crew)
    @check_worker(payment.worker)
    if payment.date > case.as_of { fail Problem.future_payment(payment.worker, payment.date) }
  }
}

fn Register.check_findings(self, case: Case) {
  for finding in case.findings {
    match finding {
      :measurement(_) | :soil(_) => {}  // Pits are looked up as they're corrected.
      :missed_pit(pit) => @check_crew(pit.crew)
      :attendance(mark) => @check_mark(mark)
      :false_name(name) => {
        @check_worker(name.worker)
        if name.crew is some(crew) { @check_crew(crew) }
      }
    }
  }
}

fn Register.check_mark(self, mark: Mark) {
  @check_worker(mark.worker)
  crew = @crews.get(mark.crew) else fail Problem.unknown_crew(mark.crew)
  if not crew.first_day <= mark.date <= crew.last_day {
    fail Problem.outside_crew_dates(mark.crew, mark.worker, mark.date)
  }
}

fn Register.check_worker(self, worker: WorkerId) {
  if not @names.has(worker) { fail Problem.unknown_worker(worker) }
}

fn Register.check_crew(self, crew: CrewId) {
  if not @crews.has(crew) { fail Problem.unknown_crew(crew) }
}
