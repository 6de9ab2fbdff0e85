// Who had the money that's recorded as paid, once the meeting's findings are applied. A drawer is
// whoever drew pay in a false name or in someone else's, and the false payments are all that they
// drew: the payments to false names, and the genuine workers' pay not received.
part payment_sums

import ./false_names { is_false }
import ./groups { group }
import ./joins { joined_payments, person }
import ./meeting { Meeting }
import ./money { TooLarge }
import ./problems { Problem }
import ./records { CrewId, Finding, Payment, Slot, WorkerId }

// A payment's wages and its compensation are each counted in the same way.
pub spec type Part = wages | compensation

pub spec fn paise(payment: Payment, part: Part) -> Int {
  if part is :wages { payment.wages.units } else { payment.compensation.units }
}

spec fn slot_of(payment: Payment) -> Slot { (payment.crew, payment.worker, payment.date) }

// The findings of pay not received that stand, as someone would list them by hand: each is written
// over any earlier one for its crew, worker and date.
pub spec fn standing(findings: [Finding]) -> [Payment] {
  claim result.all_distinct(found => slot_of(found))
  claim every found in result {
    any finding in findings { finding is :not_received(each) and each == found }
  }

  last = findings.last() else return []
  before = standing(findings[..findings.size - 1])
  :not_received(found) = last else return before
  if every each in before { slot_of(each) != slot_of(found) } { return before + [found] }
  before.map(each => if slot_of(each) == slot_of(found) { found } else { each })
}

spec fn at_slot(payments: [Payment], slot: Slot) -> [Payment] {
  payments.filter(payment => slot_of(payment) == slot)
}

// The wages or compensation in the payments for one crew, worker and date, in paise.
spec fn paid_at(payments: [Payment], part: Part, slot: Slot) -> Int {
  at_slot(payments, slot).sum(payment => paise(payment, part))
}

spec fn paid_where(payments: [Payment], part: Part, keep: fn(Slot) -> Bool) -> Int {
  payments.sum(payment => if keep(slot_of(payment)) { paise(payment, part) } else { 0 })
}

spec fn is_own(findings: [Finding], slot: Slot, crew: CrewId, worker: WorkerId) -> Bool {
  slot.0 == crew and person(findings, slot.1) == worker and not is_false(findings, crew, slot.1)
}

// The wages or compensation in one crew under those of a person's ids that aren't false there.
pub spec fn paid_to(
  payments: [Payment],
  part: Part,
  findings: [Finding],
  crew: CrewId,
  worker: WorkerId,
) -> Int {
  paid_where(payments, part, slot => is_own(findings, slot, crew, worker))
}

spec fn has_slot(payments: [Payment], slot: Slot) -> Bool {
  any payment in payments { slot_of(payment) == slot }
}

// Whether the finding is about a recorded payment, and gives no more than was recorded.
spec fn fits(found: Payment, recorded: [Payment]) -> Bool {
  has_slot(recorded, slot_of(found))
    and found.wages.units <= paid_at(recorded, :wages, slot_of(found))
    and found.compensation.units <= paid_at(recorded, :compensation, slot_of(found))
}

pub spec fn can_amend(recorded: [Payment], findings: [Finding]) -> Bool {
  opaque
  every found in standing(findings) { fits(found, recorded) }
}

// Whether these are the genuine workers' payments, each date's less what someone else drew of it.
pub spec fn is_received(payments: [Payment], recorded: [Payment], findings: [Finding]) -> Bool {
  opaque
  not_received = standing(findings)
  every payment in payments {
    not is_false(findings, payment.crew, payment.worker) and has_slot(recorded, slot_of(payment))
  }
    and every payment in recorded {
      is_false(findings, payment.crew, payment.worker) or has_slot(payments, slot_of(payment))
    }
    and every slot: Slot, part: Part {
      if not is_false(findings, slot.0, slot.1) {
        paid_at(payments, part, slot)
          == paid_at(recorded, part, slot) - paid_at(not_received, part, slot)
      }
    }
}

// Whether these are such payments, each put under the id that its person goes by.
pub spec fn is_received_by_people(
  payments: [Payment],
  recorded: [Payment],
  findings: [Finding],
) -> Bool {
  any by_id: List<Payment> {
    is_received(by_id, recorded, findings) and payments == joined_payments(by_id, findings)
  }
}

spec fn to_false_names(recorded: [Payment], findings: [Finding]) -> [Payment] {
  recorded.filter(payment => is_false(findings, payment.crew, payment.worker))
}

spec fn not_received_by_genuine(findings: [Finding]) -> [Payment] {
  standing(findings)
    .filter(found => not is_false(findings, found.crew, found.worker))
    .filter(found => found.wages.units + found.compensation.units > 0)
}

// The false payments of all crews, in no particular order.
pub spec fn all_false_payments(recorded: [Payment], findings: [Finding]) -> [Payment] {
  to_false_names(recorded, findings) + not_received_by_genuine(findings)
}

pub spec fn of_crew(payments: [Payment], crew: CrewId) -> [Payment] {
  payments.filter(payment => payment.crew == crew)
}

// Whether the list has each of the crew's payments to a false name, as often as it was made, then
// each sum that someone else drew in the name of one of its genuine workers, and nothing else.
pub spec fn is_false_list(
  list: [Payment],
  crew: CrewId,
  recorded: [Payment],
  findings: [Finding],
) -> Bool {
  opaque
  whole = of_crew(to_false_names(recorded, findings), crew)
  list.size >= whole.size
    and list[..whole.size] == whole
    and is_permutation(list[whole.size..], of_crew(not_received_by_genuine(findings), crew))
}

// Returns what the genuine workers received. Where a finding stands, the payments on its date
// become one, of what's left, even if that's nothing.
pub fn received(recorded: [Payment], meeting: Meeting) -> List<Payment> {
  spec findings = meeting.findings

  claim if can_amend(recorded, findings) { succeeds or fails TooLarge } else { fails }
  claim if succeeds { is_received(result, recorded, findings) }

  false_names = meeting.false_names
  not_received = standing_by_slot(meeting.findings)
  by_slot = recorded.group_by(payment => (payment.crew, payment.worker, payment.date))
  var kept =
    recorded.filter(payment => not not_received.has((payment.crew, payment.worker, payment.date)))
  spec all = standing(findings)
  prove every slot: Slot { not_received.has(slot) == has_slot(all, slot) }
  prove every slot: Slot {
    identical(
      at_slot(kept, slot),
      if not_received.has(slot) { [] } else { at_slot(recorded, slot) },
    )
  } by {
    filter_by_slot(recorded, each => not not_received.has(each), slot)
  }

  for at, found in not_received.values() {
    invariant every each in all[..at] { fits(each, recorded) }
    invariant every payment in kept { has_slot(recorded, slot_of(payment)) }
    invariant every payment in recorded {
      has_slot(all[at..], slot_of(payment)) or has_slot(kept, slot_of(payment))
    }

    invariant every slot: Slot, part: Part {
      paid_at(kept, part, slot) + paid_at(all[..at], part, slot)
        == if has_slot(all[at..], slot) { 0 } else { paid_at(recorded, part, slot) }
    }

    same_day = group(by_slot, (found.crew, found.worker, found.date))
    prove identical(
      same_day,
      recorded.filter(
        payment => (payment.crew, payment.worker, payment.date)
          == (found.crew, found.worker, found.date)
      ),
    )
    prove identical(same_day, at_slot(recorded, slot_of(found)))
    prove same_day.is_empty() == not has_slot(recorded, slot_of(found))
    prove same_day.sum(payment => payment.wages.units) == paid_at(recorded, :wages, slot_of(found))
    prove same_day.sum(payment => payment.compensation.units)
      == paid_at(recorded, :compensation, slot_of(found))
    prove found == all[at]
    prove not has_slot(all[at + 1..], slot_of(found))
    kept.push(remainder(same_day, found))
  }

  genuine = kept.filter(payment => not false_names.has(payment.crew, payment.worker))
  prove every slot: Slot {
    if not is_false(findings, slot.0, slot.1) {
      identical(at_slot(genuine, slot), at_slot(kept, slot))
    }
  } by {
    filter_by_slot(kept, each => not false_names.has(each.0, each.1), slot)
  }

  genuine
}

// Returns the false payments: each payment to a false name, and then the genuine workers' pay not
// received, in order of id and date.
pub fn paid_to_drawers(recorded: [Payment], meeting: Meeting) -> List<Payment> {
  spec findings = meeting.findings

  claim every crew: CrewId {
    is_false_list(of_crew(result, crew), crew, recorded, findings)
  }

  claim is_permutation(result, all_false_payments(recorded, findings))
  claim every payment in result { recorded.has(payment) or standing(findings).has(payment) }

  false_names = meeting.false_names
  whole = recorded.filter(payment => false_names.has(payment.crew, payment.worker))
  not_received = standing_by_slot(meeting.findings)
    .values()
    .filter(found => not false_names.has(found.crew, found.worker))
    .filter(found => found.wages > 0 or found.compensation > 0)
    .sorted_by(found => (found.worker, found.date))
  whole + not_received
}

pub fn by_crew(take payments: List<Payment>) -> Map<CrewId, List<Payment>> {
  claim every crew: CrewId { identical(group(result, crew), of_crew(old payments, crew)) }

  payments.group_by(payment => payment.crew)
}

fn standing_by_slot(findings: [Finding]) -> Map<Slot, Payment> {
  claim result.values() == standing(findings)
  claim every slot, found in result { slot == slot_of(found) }

  var not_received = Map<Slot, Payment>()
  for at, finding in findings {
    invariant every slot, found in not_received { slot == slot_of(found) }
    invariant not_received.values() == standing(findings[..at])

    if finding is :not_received(found) {
      not_received[(found.crew, found.worker, found.date)] = found
    }
  }

  not_received
}

// Takes the payments for the finding's crew, worker and date.
fn remainder(same_day: [Payment], found: Payment) -> Payment {
  if same_day.is_empty() {
    fail Problem.unknown_payment(found.crew, found.worker, found.date)
  }

  wages = money.total(same_day, payment => payment.wages)
  compensation = money.total(same_day, payment => payment.compensation)
  if found.wages > wages or found.compensation > compensation {
    fail Problem.more_than_paid(found.crew, found.worker, found.date)
  }

  Payment { ..found, wages: wages - found.wages, compensation: compensation - found.compensation }
}
