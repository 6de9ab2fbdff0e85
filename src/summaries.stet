// Each person's totals over all crews, for settling up. They're worked out only when asked for, so
// a sum that's too large here can't refuse a statement.
import printf
import time { Date }
import ./account_index { CrewAccount, index_entry }
import ./accounts { Account }
import ./crew_pay { CrewPay }
import ./groups { group }
import ./money { Amount, TooLarge }
import ./records { CrewId, WorkerId }
import ./statement { Statement }

// Some accounts, added up. What's to pay is never set off against what's to recover.
pub data Figures {
  half_days: Size,
  wage: Amount,
  paid: Amount,
  refunded: Amount,
  arrears: Amount,
  compensation: Amount,
  to_pay: Amount,  // The arrears and the compensation.
  to_recover: Amount,
}

pub data WorkerRow { worker: WorkerId, name: Text, figures: Figures }

pub type ByWorker {
  pub readonly as_of: Date,
  // One for each worker who has an account in any crew, in order of id.
  pub readonly rows: List<WorkerRow>,
  pub readonly total: Figures,
}

pub data CrewRow { crew: CrewId, figures: Figures }

// One person's totals. It holds nothing of anyone else, so it can be handed to them.
pub type Slip {
  pub readonly as_of: Date,
  pub readonly worker: WorkerId,
  pub readonly name: Text,
  // One for each crew where they have an account, in the order of the case's crews.
  pub readonly rows: List<CrewRow>,
  pub readonly total: Figures,
}

// A slip was asked for, with an id that the case doesn't list.
pub data UnlistedWorker { worker: WorkerId }

UnlistedWorker is Shown {
  fn text(self) -> Text {
    printf.replace_control_chars("the case lists no worker {@worker}")
  }
}

// One for each field of Figures.
spec type Column = half_days | wage | paid | refunded | arrears | compensation | to_pay | to_recover

spec fn in_figures(figures: Figures, column: Column) -> Int {
  match column {
    :half_days => figures.half_days
    :wage => figures.wage.units
    :paid => figures.paid.units
    :refunded => figures.refunded.units
    :arrears => figures.arrears.units
    :compensation => figures.compensation.units
    :to_pay => figures.to_pay.units
    :to_recover => figures.to_recover.units
  }
}

// What one account adds to a column.
spec fn in_account(account: Account, column: Column) -> Int {
  match column {
    :half_days => account.half_days
    :wage => account.wage.units
    :paid => account.paid.units
    :refunded => account.refunded.units
    :arrears => account.arrears.units
    :compensation => account.compensation.units
    :to_pay => account.arrears.units + account.compensation.units
    :to_recover => account.overpaid.units
  }
}

spec fn is_sum(figures: Figures, accounts: [Account]) -> Bool {
  every column: Column {
    in_figures(figures, column) == accounts.sum(account => in_account(account, column))
  }
}

spec fn is_total(total: Figures, rows: [Figures]) -> Bool {
  every column: Column {
    in_figures(total, column) == rows.sum(row => in_figures(row, column))
  }
}

spec fn all_accounts(statement: Statement) -> [Account] {
  statement.crews.flat_map(pay => pay.accounts)
}

spec fn accounts_of(accounts: [Account], worker: WorkerId) -> [Account] {
  accounts.filter(account => account.worker == worker)
}

// Whether the rows are the worker's accounts in just those crews where they have one, in order.
spec fn are_own_rows(rows: [CrewRow], crews: [CrewPay], worker: WorkerId) -> Bool {
  own_crews = crews.filter(pay => accounts_of(pay.accounts, worker).size > 0)
  rows.size == own_crews.size and every i, row in rows {
    row.crew == own_crews[i].crew.id
      and is_sum(row.figures, accounts_of(own_crews[i].accounts, worker))
  }
}

pub fn ByWorker.new(statement: Statement) -> ByWorker fails TooLarge {
  claim if succeeds {
    every row in result.rows {
      is_sum(row.figures, accounts_of(all_accounts(statement), row.worker))
        and statement.names.get(row.worker) == row.name
    }
  }

  claim if succeeds {
    every worker: WorkerId {
      (any row in result.rows { row.worker == worker })
        == any account in all_accounts(statement) { account.worker == worker }
    }
  }

  claim if succeeds {
    every i in 1..result.rows.size { result.rows[i - 1].worker < result.rows[i].worker }
  }

  claim if succeeds { is_total(result.total, result.rows.map(row => row.figures)) }
  claim if succeeds {
    result.as_of == statement.as_of
      and is_sum(result.total, all_accounts(statement))
      and result.total.arrears == statement.totals.arrears
      and result.total.compensation == statement.totals.compensation
      and result.total.to_recover == statement.totals.overpaid
  }

  accounts = statement.crews.flat_map(pay => pay.accounts)
  by_worker = accounts.group_by(account => account.worker)
  var rows = List<WorkerRow>()
  workers = by_worker.keys().sorted()
  prove every account in accounts { statement.names.has(account.worker) }
  prove every worker: WorkerId {
    workers.has(worker) == any account in accounts { account.worker == worker }
  }

  for at, worker in workers {
    invariant rows.map(row => row.worker) == workers[..at]
    invariant every row in rows {
      is_sum(row.figures, accounts_of(all_accounts(statement), row.worker))
        and statement.names.get(row.worker) == row.name
    }

    prove identical(group(by_worker, worker), accounts_of(all_accounts(statement), worker))
    figures = Figures(group(by_worker, worker))
    rows.push(WorkerRow { worker, name: statement.names[worker], figures })
  }

  total = Figures(accounts)
  proof rows_add_up(total, rows, accounts)
  proof has_the_statements_totals(total, statement)
  ByWorker { as_of: statement.as_of, rows, total }
}

// Takes any of the person's joined ids.
pub fn Slip.new(statement: Statement, worker: WorkerId) -> Slip fails UnlistedWorker | TooLarge {
  claim if statement.names.has(worker) { succeeds or fails TooLarge } else { fails }
  claim if succeeds {
    result.as_of == statement.as_of
      and result.worker == statement.person(worker)
      and statement.names.get(result.worker) == result.name
  }

  claim if succeeds { are_own_rows(result.rows, statement.crews, result.worker) }
  claim if succeeds {
    is_sum(result.total, accounts_of(all_accounts(statement), result.worker))
  }

  claim if succeeds { is_total(result.total, result.rows.map(row => row.figures)) }

  // If this is too large, the statement is refused as it's printed, and so is every slip from it.
  _ = statement.totals.to_pay()
  if not statement.names.has(worker) { fail UnlistedWorker { worker } }
  person = statement.person(worker)
  name = statement.names[person]

  own = statement.index.get(person)
  accounts = own.map(each => each.account)
  var rows = List<CrewRow>()
  for at, each in own {
    invariant rows.size == at
    invariant every i, row in rows {
      row.crew == own[i].crew and is_sum(row.figures, [own[i].account])
    }

    invariant every column: Column {
      rows.map(row => row.figures).sum(row => in_figures(row, column))
        == accounts[..at].sum(account => in_account(account, column))
    }

    rows.push(CrewRow { crew: each.crew, figures: Figures([each.account]) })
  }

  proof one_for_each_crew(statement.crews, person)
  Slip { as_of: statement.as_of, worker: person, name, rows, total: Figures(accounts) }
}

fn Figures.new(accounts: [Account]) -> Figures {
  claim if succeeds { is_sum(result, accounts) }

  arrears = money.total(accounts, account => account.arrears)
  compensation = money.total(accounts, account => account.compensation)
  Figures {
    half_days: Size.of(accounts.sum(account => i128(account.half_days))) else fail TooLarge {},
    wage: money.total(accounts, account => account.wage),
    paid: money.total(accounts, account => account.paid),
    refunded: money.total(accounts, account => account.refunded),
    arrears,
    compensation,
    to_pay: money.add(arrears, compensation),
    to_recover: money.total(accounts, account => account.overpaid),
  }
}

// Nobody has two accounts in a crew, so a person's accounts pair off with the crews that have one.
proof fn one_for_each_crew(crews: [CrewPay], worker: WorkerId) {
  spec own = index_entry(crews, worker)
  spec own_crews = crews.filter(pay => accounts_of(pay.accounts, worker).size > 0)

  require every pay in crews { pay.accounts.all_distinct(account => account.worker) }

  claim own.map(each => each.account) == accounts_of(crews.flat_map(pay => pay.accounts), worker)
  claim own.size == own_crews.size and every i, each in own {
    each.crew == own_crews[i].crew.id
      and accounts_of(own_crews[i].accounts, worker) == [each.account]
  }

  if crews.last() is some(last) {
    before = crews[..crews.size - 1]
    one_for_each_crew(before, worker)
    at_most_one(last.accounts, last.crew.id, worker)
  }
}

proof fn at_most_one(accounts: [Account], crew: CrewId, worker: WorkerId) {
  spec own = accounts_of(accounts, worker)

  require accounts.all_distinct(account => account.worker)

  claim own.size <= 1
  claim accounts
      .map(account => CrewAccount { crew, account })
      .filter(each => each.account.worker == worker)
    == own.map(account => CrewAccount { crew, account })

  if accounts.size > 0 { at_most_one(accounts[..accounts.size - 1], crew, worker) }
}

// Each account is in just one worker's row.
proof fn rows_add_up(total: Figures, rows: [WorkerRow], accounts: [Account]) {
  require is_sum(total, accounts), rows.all_distinct(row => row.worker)
  require every account in accounts {
    any row in rows { row.worker == account.worker }
  }

  require every row in rows { is_sum(row.figures, accounts_of(accounts, row.worker)) }

  claim is_total(total, rows.map(row => row.figures))

  prove every column: Column {
    rows.map(row => row.figures).sum(row => in_figures(row, column))
      == accounts.sum(account => in_account(account, column))
  } by {
    column_adds_up(
      rows,
      accounts,
      row => in_figures(row, column),
      account => in_account(account, column),
    )
  }
}

proof fn column_adds_up(
  rows: [WorkerRow],
  accounts: [Account],
  of_row: fn(Figures) -> Int,
  of_account: fn(Account) -> Int,
) {
  require rows.all_distinct(row => row.worker)
  require every account in accounts {
    any row in rows { row.worker == account.worker }
  }

  require every row in rows {
    of_row(row.figures) == accounts_of(accounts, row.worker).sum(of_account)
  }

  claim rows.map(row => row.figures).sum(of_row) == accounts.sum(of_account)
  decreases rows.size

  if rows.last() is some(last) {
    column_adds_up(
      rows[..rows.size - 1],
      accounts.filter(account => account.worker != last.worker),
      of_row,
      of_account,
    )
  }
}

proof fn has_the_statements_totals(total: Figures, statement: Statement) {
  spec accounts = all_accounts(statement)

  require is_sum(total, accounts)

  claim total.arrears == statement.totals.arrears
    and total.compensation == statement.totals.compensation
    and total.to_recover == statement.totals.overpaid
}
