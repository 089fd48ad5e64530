// The facts that the counselor enters about a household.
import json { Json }
import time { Date }
import ./values { Amount, Name }

pub data Household {
  date: Date,    // the day that the options are worked out for
  client: Name,  // the member who would apply for relief
  members: List<Member>,
  others: List<Name> = [],  // borrowers, owners and parties outside the household
  debts: List<Debt>,
  belongings: List<Belonging>,
  income: List<Flow>,
  spending: List<Flow>,
  transactions: List<Transaction>,
}

pub Household is Json

pub data Member {
  name: Name,
  is_child: Bool = false,
  resident_since: Date? = none,
  earlier_relief: List<EarlierRelief> = [],
}

pub data EarlierRelief { kind: Name, date: Date }

pub data Debt {
  name: Name,
  kind: Name,
  balance: Amount,
  borrowers: List<Name>,  // everyone who's liable, including any guarantor
  owed_since: Date? = none,
  secured_on: Name? = none,  // a belonging
}

pub type Percent = Decimal(2) where 0 < it <= 100, "must be above 0 and at most 100"

pub data Belonging {
  name: Name,
  kind: Name,
  value: Amount,
  owners: Map<Name, Percent>,
  must_keep: Bool = false,  // The client would keep it even if less is then protected in total.
}

// A regular income or expense of the whole household.
pub data Flow { kind: Name, amount: Amount, per: Frequency }

pub table Frequency | times_a_year: Int {
  week              | 52
  fortnight         | 26
  month             | 12
  quarter           | 4
  year              | 1
}

// A repayment, a gift, a sale or anything else that a procedure may ask about.
pub data Transaction {
  date: Date,
  kind: Name,
  by: List<Name>,
  party: Name,
  is_connected: Bool,    // The party is a relative, a friend or a business associate.
  amount: Amount,        // what was paid, or the worth of what was handed over
  received: Amount = 0,  // what came back in exchange
}

pub fn Household.has_member(self, name: Str) -> Bool { @members.any(member => member.name == name) }
