// One crew's part of a statement.
import ./accounts { Account }
import ./money { Amount }
import ./pits { ValuedPit }
import ./records { Crew, Payment, Refund }

pub data CrewPay {
  crew: Crew,
  pits: List<ValuedPit>,
  // The value of the pits, or 0 if no genuine worker attended.
  earnings: Amount,
  // How late the crew's arrears are on the date of the statement.
  days_late: Size,
  // One for each genuine worker who attended or was paid, in order of id.
  accounts: List<Account>,
  // The payments to false names, and then what others drew in genuine workers' names, in order of
  // id and date. These are in no account.
  false_payments: List<Payment>,
  // What has come back of those, in order of id, then date, then as entered.
  drawer_refunds: List<Refund>,
}
