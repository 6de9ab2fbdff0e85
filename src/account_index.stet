// Each person's accounts, kept together so that their slip needn't look through anyone else's.
import ./accounts { Account }
import ./crew_pay { CrewPay }
import ./groups { group }
import ./records { CrewId, WorkerId }

pub data CrewAccount { crew: CrewId, account: Account }

spec fn all_with_crews(crews: [CrewPay]) -> [CrewAccount] {
  crews.flat_map(pay => pay.accounts.map(account => CrewAccount { crew: pay.crew.id, account }))
}

// What the index has to hold for this person.
pub spec fn index_entry(crews: [CrewPay], worker: WorkerId) -> [CrewAccount] {
  all_with_crews(crews).filter(each => each.account.worker == worker)
}

pub type AccountIndex { by_worker: Map<WorkerId, List<CrewAccount>> }

AccountIndex is Equal

pub fn AccountIndex.new(crews: [CrewPay]) -> AccountIndex {
  claim every worker: WorkerId { identical(result.get(worker), index_entry(crews, worker)) }

  all = crews.flat_map(pay => pay.accounts.map(account => CrewAccount {
    crew: pay.crew.id,
    account,
  }))

  prove identical(all, all_with_crews(crews))
  AccountIndex { by_worker: all.group_by(each => each.account.worker) }
}

// Takes the id that the person goes by, and returns their accounts in the order of the crews.
pub fn AccountIndex.get(self, worker: WorkerId) -> [CrewAccount] { group(@by_worker, worker) }
