// Small inputs for tests to start from, and a short way to screen them.
import time { Date }
import ./household { Belonging, Debt, Flow, Household, Member, Transaction }
import ./screening { ReliefOption }
import ./tables { Allowance, Cost, Coverage, Fate, Kinds, Procedure, Tables }
import ./values { Amount, Money, Name }

pub fn day(text: Str) -> Date { Date.read(text) else panic("a test's date is valid") }

// A debt of Ana's alone.
pub fn debt(name: Name, kind: Name, balance: Amount) -> Debt {
  Debt { name, kind, balance, borrowers: ["Ana"] }
}

pub fn secured_loan(name: Name, balance: Amount, security: Name) -> Debt {
  Debt { ..debt(name, "loan", balance), secured_on: security }
}

// A belonging of Ana's alone.
pub fn belonging(name: Name, kind: Name, value: Amount) -> Belonging {
  Belonging { name, kind, value, owners: Map.of_pairs([("Ana", 100)]) }
}

pub fn repayment(date: Str, party: Name, amount: Amount) -> Transaction {
  Transaction {
    date: day(date),
    kind: "repayment",
    by: ["Ana"],
    party,
    is_connected: false,
    amount,
  }
}

// Ana is the client, Ben lives with her, and Rosa lives elsewhere. Bank is a lender.
pub fn owing(debts: [Debt]) -> Household {
  Household {
    date: day("2027-01-09"),
    client: "Ana",
    members: [Member { name: "Ana" }, Member { name: "Ben" }],
    others: ["Rosa", "Bank"],
    debts: copy debts,
    belongings: [],
    income: [],
    spending: [],
    transactions: [],
  }
}

// A procedure that covers cards and loans, and has no other rules.
pub fn order() -> Procedure {
  Procedure {
    name: "Order",
    covers: [Coverage { kinds: ["card", "loan"] }],
    unprotected_belongings: :sold,
  }
}

pub fn tables_of(procedures: [Procedure]) -> Tables {
  kinds = Kinds {
    debts: ["card", "loan", "tax", "fine"],
    belongings: ["home", "vehicle", "tools", "savings"],
    income: ["wages", "benefit"],
    spending: ["rent", "food"],
    transactions: ["repayment", "transfer"],
    earlier_relief: ["order", "bankruptcy"],
  }

  Tables { kinds, procedures: copy procedures }
}

// Ana has these debts and savings, and this much left each month after her rent.
pub fn with_means(debts: [Debt], savings: Amount, surplus: Money) -> Household {
  Household {
    ..owing(debts),
    belongings: [belonging("Savings", "savings", savings)],
    income: [Flow { kind: "wages", amount: 2000 + surplus, per: :month }],
    spending: [Flow { kind: "rent", amount: 2000, per: :month }],
  }
}

// A procedure that covers cards, loans and tax, and allows for rent.
pub fn plan(fate: Fate, cost: Cost) -> Procedure {
  Procedure {
    ..order(),
    covers: [Coverage { kinds: ["card", "loan", "tax"] }],
    unprotected_belongings: fate,
    allowances: [Allowance { name: "Housing", kinds: ["rent"], allows: :actual }],
    cost,
  }
}

pub fn option_for(household: Household, procedure: Procedure) -> ReliefOption {
  screening.screen(household, tables_of([procedure])).options[0]
}

pub fn unprotected_in(option: ReliefOption) -> Money {
  option.belongings.sum(outcome => outcome.unprotected)
}
