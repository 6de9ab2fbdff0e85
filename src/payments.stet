// Who had the money that's recorded as paid, once the meeting's findings are applied.
import ./records { Finding, Payment, Slot }

spec fn slot_of(payment: Payment) -> Slot { (payment.crew, payment.worker, payment.date) }

// The findings of pay not received that stand, as someone would list them by hand: each is written
// over any earlier one for its crew, worker and date.
pub spec fn standing(findings: [Finding]) -> [Payment] {
  last = findings.last() else return []
  before = standing(findings[..findings.size - 1])
  :not_received(found) = last else return before
  if every each in before { slot_of(each) != slot_of(found) } { return before + [found] }
  before.map(each => if slot_of(each) == slot_of(found) { found } else { each })
}
