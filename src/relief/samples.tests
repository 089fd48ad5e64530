// Small inputs for tests to start from.
import time { Date }
import ./household { Debt, Household, Member }
import ./tables { Coverage, Kinds, Procedure, Tables }
import ./values { Amount, Name }

pub fn day(text: Str) -> Date { Date.read(text) else panic("a test's date is valid") }

// A debt of Ana's alone.
pub fn debt(name: Name, kind: Name, balance: Amount) -> Debt {
  Debt { name, kind, balance, borrowers: ["Ana"] }
}

// Ana is the client, Ben lives with her, and Rosa lives elsewhere.
pub fn owing(debts: [Debt]) -> Household {
  Household {
    date: day("2027-01-09"),
    client: "Ana",
    members: [Member { name: "Ana" }, Member { name: "Ben" }],
    others: ["Rosa"],
    debts: copy debts,
  }
}

// A procedure that covers cards and loans, and has no other rules.
pub fn order() -> Procedure {
  Procedure { name: "Order", covers: [Coverage { kinds: ["card", "loan"] }] }
}

pub fn tables_of(procedures: [Procedure]) -> Tables {
  Tables { kinds: Kinds { debts: ["card", "loan", "tax", "fine"] }, procedures: copy procedures }
}
