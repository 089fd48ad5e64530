// Small inputs for tests to start from.
import ./household { Debt, Household }
import ./tables { Coverage, Kinds, Procedure, Tables }
import ./values { Amount, Name }

pub fn debt(name: Name, kind: Name, balance: Amount) -> Debt { Debt { name, kind, balance } }

pub fn owing(debts: [Debt]) -> Household { Household { debts: copy debts } }

// A procedure that covers cards and loans, and has no other rules.
pub fn order() -> Procedure {
  Procedure { name: "Order", covers: [Coverage { kinds: ["card", "loan"] }] }
}

pub fn tables_of(procedures: [Procedure]) -> Tables {
  Tables { kinds: Kinds { debts: ["card", "loan", "tax", "fine"] }, procedures: copy procedures }
}
