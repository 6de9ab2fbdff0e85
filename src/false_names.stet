// Which names the meeting found to be false.
import ./records { CrewId, FalseName, Finding, WorkerId }

pub spec fn is_false(findings: [Finding], crew: CrewId, worker: WorkerId) -> Bool {
  any finding in findings {
    finding is :false_name(name)
      and name.worker == worker
      and (name.crew is none or name.crew == crew)
  }
}

pub type FalseNames { names: Set<FalseName> }

pub fn FalseNames.new(findings: [Finding]) -> FalseNames {
  claim every crew: CrewId, worker: WorkerId {
    result.has(crew, worker) == is_false(findings, crew, worker)
  }

  var names = Set<FalseName>()
  for finding in findings {
    if finding is :false_name(name) { names.add(name) }
  }

  FalseNames { names }
}

pub fn FalseNames.has(self, crew: CrewId, worker: WorkerId) -> Bool {
  @names.has(FalseName { worker, crew: none }) or @names.has(FalseName { worker, crew })
}
