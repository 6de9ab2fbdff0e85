// Which ids the meeting found to be one person. A person goes by the id that the others are joined
// to.
import ./false_names { FalseNames, is_false }
import ./problems { Problem }
import ./records { CrewId, Finding, Mark, Payment, Refund, WorkerId }

// The `same_as` of the last finding that joins this id, or else the id itself.
pub spec fn person(findings: [Finding], id: WorkerId) -> WorkerId {
  claim result == id
    or any finding in findings { finding is :same_person(found) and found.same_as == result }

  last = findings.last() else return id
  if last is :same_person(found) and found.worker == id { return found.same_as }
  person(findings[..findings.size - 1], id)
}

// Whether no `same_as` that stands is itself joined to another id.
pub spec fn has_no_chain(findings: [Finding]) -> Bool {
  every id: WorkerId {
    person(findings, person(findings, id)) == person(findings, id)
  }
}

// Whether the id is genuine in the crew, but the one that it's joined to is false there.
pub spec fn is_joined_to_false_name(findings: [Finding], crew: CrewId, id: WorkerId) -> Bool {
  not is_false(findings, crew, id) and is_false(findings, crew, person(findings, id))
}

pub spec fn joined_marks(marks: [Mark], findings: [Finding]) -> [Mark] {
  marks.map(mark => Mark { ..mark, worker: person(findings, mark.worker) })
}

pub spec fn joined_payments(payments: [Payment], findings: [Finding]) -> [Payment] {
  payments.map(payment => Payment { ..payment, worker: person(findings, payment.worker) })
}

// A drawer's refund stays under the id that it names.
pub spec fn joined_refunds(refunds: [Refund], findings: [Finding]) -> [Refund] {
  refunds.map(refund => match refund.from {
    :worker => Refund { ..refund, worker: person(findings, refund.worker) }
    :drawer => refund
  })
}

pub type Joins { same_as: Map<WorkerId, WorkerId> }

Joins is Equal

pub fn Joins.new(findings: [Finding]) -> Joins {
  claim every id: WorkerId { result.person(id) == person(findings, id) }

  var same_as = Map<WorkerId, WorkerId>()
  for finding in findings {
    if finding is :same_person(found) { same_as[found.worker] = found.same_as }
  }

  Joins { same_as }
}

pub fn Joins.person(self, id: WorkerId) -> WorkerId { @same_as.get(id) else id }

pub fn Joins.marks(self, take marks: List<Mark>) -> List<Mark> {
  claim result == (old marks).map(mark => Mark { ..mark, worker: @person(mark.worker) })

  for edit mark in marks {
    if @same_as.get(mark.worker) is some(id) { mark.worker = id }
  }

  marks
}

pub fn Joins.payments(self, take payments: List<Payment>) -> List<Payment> {
  claim result
    == (old payments).map(payment => Payment { ..payment, worker: @person(payment.worker) })

  for edit payment in payments {
    if @same_as.get(payment.worker) is some(id) { payment.worker = id }
  }

  payments
}

pub fn Joins.refunds(self, take refunds: List<Refund>) -> List<Refund> {
  claim result == (old refunds).map(refund => match refund.from {
    :worker => Refund { ..refund, worker: @person(refund.worker) }
    :drawer => refund
  })

  for edit refund in refunds {
    if refund.from is :worker and @same_as.get(refund.worker) is some(id) { refund.worker = id }
  }

  refunds
}

// Fails if a `same_as` is itself joined to another id.
pub fn Joins.check_no_chain(self) {
  claim succeeds == every id: WorkerId { @person(@person(id)) == @person(id) }

  for _, id in @same_as {
    if @person(id) != id { fail Problem.chained_join(id) }
  }
}

// Fails if one of these payments, or else one of these lines, is a genuine id's and would go to a
// false name.
pub fn Joins.check_none_to_false_name(
  self,
  payments: [Payment],
  lines: [Mark],
  false_names: FalseNames,
) {
  claim succeeds
    == (every payment in payments {
      not @leads_to_false_name(payment.crew, payment.worker, false_names)
    }
      and every line in lines {
        not @leads_to_false_name(line.crew, line.worker, false_names)
      })

  for payment in payments { @check_same_as(payment.crew, payment.worker, false_names) }
  for line in lines { @check_same_as(line.crew, line.worker, false_names) }
}

spec fn Joins.leads_to_false_name(
  self,
  crew: CrewId,
  id: WorkerId,
  false_names: FalseNames,
) -> Bool {
  not false_names.has(crew, id) and false_names.has(crew, @person(id))
}

fn Joins.check_same_as(self, crew: CrewId, worker: WorkerId, false_names: FalseNames) {
  same_as = @same_as.get(worker) else return
  if false_names.has(crew, same_as) and not false_names.has(crew, worker) {
    fail Problem.joined_to_false_name(crew, worker, same_as)
  }
}
