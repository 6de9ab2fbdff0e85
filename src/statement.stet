// The library's entry point: `Statement.new(case)` recalculates a whole case.
import time { Date }
import ./account_index { AccountIndex, index_entry }
import ./corrections { Corrected, is_sound }
import ./crew_pay { CrewPay }
import ./joins { Joins }
import ./money { TooLarge }
import ./problems { Problem }
import ./records { Case, Mark, Payment, WorkerId }
import ./rules
import ./totals { Totals, adds_up }

// Only `Statement.new` can make one, so what's printed is what was proved.
pub type Statement {
  pub readonly as_of: Date,
  pub readonly names: Map<WorkerId, Text>,
  joins: Joins,
  // The attendance that was credited, under the id that each person goes by.
  pub readonly attendance: List<Mark>,
  // What the genuine workers received, under those same ids.
  pub readonly payments: List<Payment>,
  // In the order of the case's crews.
  pub readonly crews: List<CrewPay>,
  pub readonly totals: Totals,
  internal readonly index: AccountIndex,
}
  claim every pay in @crews { rules.lists_nobody_twice(pay) }
  claim every pay in @crews { rules.names_everyone(pay, @names) }
  claim every id, _ in @names { @names.has(@joins.person(id)) }
  claim adds_up(@totals, @crews)
  claim every worker: WorkerId { identical(@index.get(worker), index_entry(@crews, worker)) }

Statement is Equal

// Fails with a Problem if the case is inconsistent, or with TooLarge.
pub fn Statement.new(case: Case) -> Statement fails Problem | TooLarge {
  claim if is_sound(case) { succeeds or fails TooLarge } else { fails }

  // The rules that must always hold. The first three are the brief's.
  claim if succeeds { rules.shares_add_up_to_earnings(result) }
  claim if succeeds { rules.credits_no_double_day(result) }
  claim if succeeds { rules.wrongs_no_worker(result, case) }
  claim if succeeds { rules.pays_by_days(result, case) }
  claim if succeeds { rules.balances_every_account(result, case) }
  claim if succeeds { rules.compensates_every_late_day(result, case) }
  claim if succeeds { rules.shows_every_paisa_once(result, case) }
  claim if succeeds { rules.credits_only_crew_dates(result, case) }
  claim if succeeds { rules.favours_no_false_name(result, case) }
  claim if succeeds { rules.shows_one_id_each(result, case) }

  // What those rules rest on is just the case's records, as its findings amend them.
  claim if succeeds { rules.has_the_workers(result, case) }
  claim if succeeds { rules.has_the_crews_and_pits(result, case) }
  claim if succeeds { rules.has_the_attendance_and_payments(result, case) }
  claim if succeeds { rules.has_the_false_payments(result, case) }
  claim if succeeds { rules.has_the_right_accounts(result, case) }

  corrected = Corrected(case)
  crews = crew_pay.for_every_crew(case, corrected)
  totals = Totals(crews)
  index = AccountIndex(crews)

  // The statement takes the corrected records, so the proofs keep a copy of their own.
  spec source = corrected
  proof rules.crews_fit_a_statement(crews, case, source)
  statement = Statement {
    as_of: case.as_of,
    names: corrected.names,
    joins: corrected.joins,
    attendance: corrected.attendance,
    payments: corrected.payments,
    crews,
    totals,
    index,
  }

  proof {
    rules.records_are_kept(statement, case, source)
    rules.members_have_accounts(statement, case, source)
    rules.accounts_are_settled(statement, case, source)
    rules.money_is_traced(statement, case, source)
  }

  statement
}

// Returns the id that this person is shown under: the one that theirs is joined to, or else their
// own.
pub fn Statement.person(self, id: WorkerId) -> WorkerId { @joins.person(id) }
