// Small inputs for tests to start from, and a short way to screen them.
import time { Date }
import ./comparison { Comparison }
import ./household { Belonging, Debt, EarlierRelief, Flow, Household, Member, Transaction }
import ./screening { ReliefOption }
import ./tables { Allowance, Cost, Coverage, Fate, Kinds, Procedure, Tables }
import ./values { Amount, Money, Name }

pub fn day(text: Str) -> Date { Date.read(text) else panic("a test's date is valid") }

// A debt of Ana's alone.
pub fn debt(name: Name, kind: Name, balance: Amount) -> Debt {
  Debt { name, kind, balance, borrowers: ["Ana"] }
}

pub fn secured_loan(name: Name, balance: Amount, security: Name) -> Debt {
  Debt { ..debt(name, "loan", balance), secured_on: security }
}

// A belonging of Ana's alone.
pub fn belonging(name: Name, kind: Name, value: Amount) -> Belonging {
  Belonging { name, kind, value, owners: Map.of_pairs([("Ana", 100)]) }
}

pub fn repayment(date: Str, party: Name, amount: Amount) -> Transaction {
  Transaction {
    date: day(date),
    kind: "repayment",
    by: ["Ana"],
    party,
    is_connected: false,
    amount,
  }
}

// Ana is the client, Ben lives with her, and Rosa lives elsewhere. Bank is a lender.
pub fn owing(debts: [Debt]) -> Household {
  Household {
    date: day("2027-01-09"),
    client: "Ana",
    members: [Member { name: "Ana" }, Member { name: "Ben" }],
    others: ["Rosa", "Bank"],
    debts: copy debts,
    belongings: [],
    income: [],
    spending: [],
    transactions: [],
  }
}

// A procedure that covers cards and loans, and has no other rules.
pub fn order() -> Procedure {
  Procedure {
    name: "Order",
    covers: [Coverage { kinds: ["card", "loan"] }],
    unprotected_belongings: :sold,
  }
}

pub fn tables_of(procedures: [Procedure]) -> Tables {
  kinds = Kinds {
    debts: ["card", "loan", "tax", "fine"],
    belongings: ["home", "vehicle", "tools", "savings"],
    income: ["wages", "benefit"],
    spending: ["rent", "food"],
    transactions: ["repayment", "transfer"],
    earlier_relief: ["order", "bankruptcy"],
  }

  Tables { kinds, procedures: copy procedures }
}

// Ana has these debts and savings, and this much left each month after her rent.
pub fn with_means(debts: [Debt], savings: Amount, surplus: Money) -> Household {
  Household {
    ..owing(debts),
    belongings: [belonging("Savings", "savings", savings)],
    income: [Flow { kind: "wages", amount: 2000 + surplus, per: :month }],
    spending: [Flow { kind: "rent", amount: 2000, per: :month }],
  }
}

// A procedure that covers cards, loans and tax, and allows for rent.
pub fn plan(fate: Fate, cost: Cost) -> Procedure {
  Procedure {
    ..order(),
    covers: [Coverage { kinds: ["card", "loan", "tax"] }],
    unprotected_belongings: fate,
    allowances: [Allowance { name: "Housing", kinds: ["rent"], allows: :actual }],
    cost,
  }
}

// Ana owes 1,200, of which `order` covers 1,000. She has 300 of savings, and a surplus of 80.
pub const saver = Household {
  ..owing([
    debt("Visa", "card", 1000),
    debt("Parking", "fine", 200),
    Debt { ..debt("Ben's card", "card", 5000), borrowers: ["Ben"] },
  ]),
  belongings: [
    belonging("Savings", "savings", 300),
    Belonging { ..belonging("House", "home", 9000), owners: Map.of_pairs([("Ben", 100)]) },
  ],
  income: [Flow { kind: "wages", amount: 80, per: :month }],
}

pub const earlier_order = EarlierRelief { kind: "order", date: day("2021-03-10") }

// Ana moved here lately, after earlier relief. Ben's own history has no bearing on hers.
pub const newcomer = Household {
  ..saver,
  members: [
    Member { name: "Ben", earlier_relief: [EarlierRelief { ..earlier_order, date: saver.date }] },
    Member { name: "Ana", resident_since: day("2026-10-01"), earlier_relief: [earlier_order] },
  ],
}

pub fn gap(actual: Money, limit: Money) -> Comparison { Comparison { actual, limit } }

pub fn option_for(household: Household, procedure: Procedure) -> ReliefOption {
  screening.screen(household, tables_of([procedure])).options[0]
}

pub fn unprotected_in(option: ReliefOption) -> Money {
  option.belongings.sum(outcome => outcome.unprotected)
}
