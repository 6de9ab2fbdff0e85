// What the model says that a case is refused for.
import time { Date }
import ../records { Case, CrewId, Finding, Mark, Refund, WorkerId }
import ../samples { march }
import ./calculation {
  Gang, Who, all_halves_on, counted_under, false_payments, goes_by, halves_on, is_struck,
}

// Whether the finding at this place is an absence or a false name with nothing to strike.
pub fn strikes_nothing(case: Case, at: Int) -> Bool {
  match case.findings[at] {
    :attendance(found) => found.presence is :absent
      and lines_in(case, case.findings[..at])
        .all(mark => (mark.crew, mark.worker, mark.date) != (found.crew, found.worker, found.date))
    :false_name(name) => {
      lines = lines_in(case, case.findings).filter(mark => mark.worker == name.worker)
      payments = case.payments.filter(p => p.worker == name.worker)
      crews = lines.map(mark => mark.crew) + payments.map(p => p.crew)
      if name.crew is some(crew) { not crews.has(crew) } else { crews.is_empty() }
    }
    else => false
  }
}

fn lines_in(case: Case, findings: [Finding]) -> List<Mark> {
  case.attendance + findings.filter_map(f => if f is :attendance(mark) { mark } else { none })
}

pub fn has_chain(case: Case) -> Bool {
  Who.all.any(who => goes_by(case, goes_by(case, who.id)) != goes_by(case, who.id))
}

// Each crew, genuine id and same_as where that id has a day or a payment, and its same_as is false.
pub fn joins_to_false_names(case: Case) -> List<(CrewId, WorkerId, WorkerId)> {
  var found = List<(CrewId, WorkerId, WorkerId)>()
  for gang in Gang.all {
    for same_as in Who.all.filter(who => is_struck(case, gang, who)) {
      for who in counted_under(case, gang, same_as.id) {
        is_paid = case.payments.any(p => p.crew == gang.id and p.worker == who.id)
        if is_paid or [2, 3, 4].any(day => halves_on(case, gang, who, day) > 0) {
          found.push((gang.id, who.id, same_as.id))
        }
      }
    }
  }

  found
}

pub fn double_days(case: Case) -> List<(WorkerId, Date)> {
  var found = List<(WorkerId, Date)>()
  for who in Who.all {
    for day in 2..=4 {
      if Gang.all.sum(gang => all_halves_on(case, gang, who, day)) > 2 {
        found.push((who.id, march(day)))
      }
    }
  }

  found
}

pub fn is_double_booked(case: Case) -> Bool { not double_days(case).is_empty() }

// Whether this refund can be added to those that the case has.
pub fn allows(case: Case, refund: Refund) -> Bool {
  gang = Gang.from_name(Str(refund.crew)) else panic("that's a crew")
  who = Who.all.first_where(each => each.id == refund.worker) else panic("that's a worker")
  if refund.amount == 0 or refund.date > case.as_of { return false }
  if refund.from is :worker and is_struck(case, gang, who) { return false }

  ids: List<WorkerId> = match refund.from {
    :worker => counted_under(case, gang, goes_by(case, who.id)).map(each => each.id)
    :drawer => [who.id]
  }

  given = (case.refunds + [refund]).filter(
    r => r.crew == gang.id and ids.has(r.worker) and r.from == refund.from
  )
  march(0).through(case.as_of).all(date => {
    limit = match refund.from {
      :worker => case.payments
        .filter(p => p.crew == gang.id and ids.has(p.worker) and p.date <= date)
        .sum(p => p.wages.units)
      :drawer => false_payments(case, gang)
        .filter(p => p.worker == who.id and p.date <= date)
        .sum(p => p.wages.units + p.compensation.units)
    }

    given.filter(r => r.date <= date).sum(r => r.amount.units) <= limit
  })
}
