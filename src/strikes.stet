// The check that each absence and false name has something to strike. One that's under the wrong id
// or crew would otherwise do nothing, while the meeting believed that it had corrected the records.
import ./attendance { slot_of }
import ./problems { Problem }
import ./records { Case, CrewId, FalseName, Finding, Mark, Slot, WorkerId }

// Whether a recorded line, or one of these findings, is for this crew, id and date.
spec fn has_line(recorded: [Mark], findings: [Finding], slot: Slot) -> Bool {
  (any line in recorded { slot_of(line) == slot })
    or any finding in findings { finding is :attendance(mark) and slot_of(mark) == slot }
}

spec fn absences_match(recorded: [Mark], findings: [Finding]) -> Bool {
  every at, finding in findings {
    if finding is :attendance(mark) and mark.presence is :absent {
      has_line(recorded, findings[..at], slot_of(mark))
    }
  }
}

spec fn covers(name: FalseName, crew: CrewId, worker: WorkerId) -> Bool {
  name.worker == worker and (name.crew is none or name.crew == crew)
}

spec fn has_record(case: Case, name: FalseName) -> Bool {
  (any line in case.attendance { covers(name, line.crew, line.worker) })
    or (any payment in case.payments { covers(name, payment.crew, payment.worker) })
    or any finding in case.findings {
      finding is :attendance(mark) and covers(name, mark.crew, mark.worker)
    }
}

spec fn false_names_match(case: Case) -> Bool {
  every finding in case.findings {
    if finding is :false_name(name) { has_record(case, name) }
  }
}

// Whether each absence and false name matches a record under the very id that it names.
pub spec fn all_match(case: Case) -> Bool {
  opaque
  absences_match(case.attendance, case.findings) and false_names_match(case)
}

// Fails if an absence or a false name matches no record.
pub fn check(case: Case) {
  claim succeeds == all_match(case)

  check_absences(case.attendance, case.findings)
  check_false_names(case)
}

fn check_absences(recorded: [Mark], findings: [Finding]) {
  claim succeeds == absences_match(recorded, findings)

  var unmatched = attendance.absences(findings)
  spec absent = unmatched
  for at, line in recorded {
    invariant every slot: Slot {
      unmatched.has(slot) == (absent.has(slot) and not has_line(recorded[..at], [], slot))
    }

    unmatched.swap_remove((line.crew, line.worker, line.date))
  }

  for at, finding in findings {
    invariant absences_match(recorded, findings[..at])
    invariant every slot: Slot {
      unmatched.has(slot) == (absent.has(slot) and not has_line(recorded, findings[..at], slot))
    }

    :attendance(mark) = finding else continue
    has_nothing_to_replace = unmatched.swap_remove((mark.crew, mark.worker, mark.date))
    if has_nothing_to_replace and mark.presence is :absent {
      fail Problem.unmatched_absence(mark.crew, mark.worker, mark.date)
    }
  }
}

fn check_false_names(case: Case) {
  claim succeeds == false_names_match(case)

  var unmatched = Set<FalseName>()
  for finding in case.findings {
    if finding is :false_name(name) { unmatched.add(name) }
  }

  prove every finding in case.findings {
    if finding is :false_name(name) { unmatched.has(name) }
  }

  spec named = unmatched
  for at, line in case.attendance {
    invariant every name: FalseName {
      unmatched.has(name)
        == (named.has(name)
          and not any each in case.attendance[..at] { covers(name, each.crew, each.worker) })
    }

    tick_off(edit unmatched, line.crew, line.worker)
  }

  spec unlisted = unmatched
  for at, payment in case.payments {
    invariant every name: FalseName {
      unmatched.has(name)
        == (unlisted.has(name)
          and not any each in case.payments[..at] { covers(name, each.crew, each.worker) })
    }

    tick_off(edit unmatched, payment.crew, payment.worker)
  }

  spec unpaid = unmatched
  for at, finding in case.findings {
    invariant every name: FalseName {
      unmatched.has(name)
        == (unpaid.has(name) and not any each in case.findings[..at] {
          each is :attendance(mark) and covers(name, mark.crew, mark.worker)
        })
    }

    if finding is :attendance(mark) { tick_off(edit unmatched, mark.crew, mark.worker) }
  }

  for finding in case.findings {
    if finding is :false_name(name) and unmatched.has(name) {
      fail Problem.unmatched_false_name(name.crew, name.worker)
    }
  }
}

// Removes the names that a record for this crew and id matches.
fn tick_off(edit names: Set<FalseName>, crew: CrewId, worker: WorkerId) {
  claim every name: FalseName {
    names.has(name) == ((old names).has(name) and not covers(name, crew, worker))
  }

  if names.is_empty() { return }
  names.swap_remove(FalseName { worker, crew: none })
  names.swap_remove(FalseName { worker, crew })
}
