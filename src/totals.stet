// A statement's totals, over all of its crews.
import ./crew_pay { CrewPay }
import ./money { Amount, Money, TooLarge }

// What's owed is never set off against what's to be recovered.
pub data Totals {
  arrears: Amount,
  compensation: Amount,
  overpaid: Amount,
  paid_to_false_names: Amount,  // All that was drawn, even if some has come back.
  refunded_by_drawers: Amount = 0,
}

// Whether each total is the sum of that figure over all the crews.
pub spec fn adds_up(totals: Totals, crews: [CrewPay]) -> Bool {
  accounts = crews.flat_map(pay => pay.accounts)
  false_payments = crews.flat_map(pay => pay.false_payments)
  totals.arrears.units == accounts.sum(account => account.arrears.units)
    and totals.compensation.units == accounts.sum(account => account.compensation.units)
    and totals.overpaid.units == accounts.sum(account => account.overpaid.units)
    and totals.paid_to_false_names.units
      == false_payments.sum(payment => payment.wages.units + payment.compensation.units)
    and totals.refunded_by_drawers.units
      == crews.flat_map(pay => pay.drawer_refunds).sum(refund => refund.amount.units)
}

internal fn Totals.new(crews: [CrewPay]) -> Totals {
  claim if succeeds { adds_up(result, crews) }

  accounts = crews.flat_map(pay => pay.accounts)
  false_payments = crews.flat_map(pay => pay.false_payments)
  drawer_refunds = crews.flat_map(pay => pay.drawer_refunds)
  Totals {
    arrears: money.total(accounts, account => account.arrears),
    compensation: money.total(accounts, account => account.compensation),
    overpaid: money.total(accounts, account => account.overpaid),
    paid_to_false_names: money.add(
      money.total(false_payments, payment => payment.wages),
      money.total(false_payments, payment => payment.compensation),
    ),
    refunded_by_drawers: money.total(drawer_refunds, refund => refund.amount),
  }
}

pub fn Totals.to_pay(self) -> Amount fails TooLarge { money.add(@arrears, @compensation) }

pub fn Totals.to_recover_from_drawers(self) -> Money {
  claim result.units == @paid_to_false_names.units - @refunded_by_drawers.units

  @paid_to_false_names - @refunded_by_drawers
}
