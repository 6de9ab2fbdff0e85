// The check that each absence and false name has something to strike. One that's under the wrong id
// or crew would otherwise do nothing, while the meeting believed that it had corrected the records.
import ./attendance { slot_of }
import ./records { Case, CrewId, FalseName, Finding, Mark, Slot, WorkerId }

// Whether a recorded line, or one of these findings, is for this crew, id and date.
spec fn has_line(recorded: [Mark], findings: [Finding], slot: Slot) -> Bool {
  (any line in recorded { slot_of(line) == slot })
    or any finding in findings { finding is :attendance(mark) and slot_of(mark) == slot }
}

spec fn absences_match(recorded: [Mark], findings: [Finding]) -> Bool {
  every at, finding in findings {
    if finding is :attendance(mark) and mark.presence is :absent {
      has_line(recorded, findings[..at], slot_of(mark))
    }
  }
}

spec fn covers(name: FalseName, crew: CrewId, worker: WorkerId) -> Bool {
  name.worker == worker and (name.crew is none or name.crew == crew)
}

spec fn has_record(case: Case, name: FalseName) -> Bool {
  (any line in case.attendance { covers(name, line.crew, line.worker) })
    or (any payment in case.payments { covers(name, payment.crew, payment.worker) })
    or any finding in case.findings {
      finding is :attendance(mark) and covers(name, mark.crew, mark.worker)
    }
}

spec fn false_names_match(case: Case) -> Bool {
  every finding in case.findings {
    if finding is :false_name(name) { has_record(case, name) }
  }
}

// Whether each absence and false name matches a record under the very id that it names.
pub spec fn all_match(case: Case) -> Bool {
  opaque
  absences_match(case.attendance, case.findings) and false_names_match(case)
}
