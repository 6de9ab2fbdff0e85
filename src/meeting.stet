// The meeting's findings, with the two lookups that most steps need. Those are built only here.
import ./false_names { FalseNames, is_false }
import ./joins { Joins, person }
import ./records { Case, CrewId, Finding, WorkerId }

pub type Meeting {
  pub readonly findings: [Finding],
  pub readonly false_names: FalseNames,
  pub readonly joins: Joins,
}
  claim every crew: CrewId, worker: WorkerId {
    @false_names.has(crew, worker) == is_false(@findings, crew, worker)
  }

  claim every id: WorkerId { @joins.person(id) == person(@findings, id) }

pub fn Meeting.new(findings: [Finding]) -> Meeting {
  claim identical(result.findings, findings)

  Meeting { findings, false_names: FalseNames(findings), joins: Joins(findings) }
}

pub spec fn Meeting.is_of(self, case: Case) -> Bool { identical(@findings, case.findings) }
