// Decides how much of each debt a procedure covers, and how much survives it.
import ./household { Debt, Household }
import ./tables { Procedure }
import ./values { Amount, Name }

pub data DebtOutcome {
  name: Name,
  balance: Amount,
  covered: Amount,
  surviving: Amount,
  survives_because: List<Reason>,
}

pub type Reason = kind_not_covered

// Returns an outcome for each of the household's debts, in the same order.
pub fn classify(household: Household, procedure: Procedure) -> List<DebtOutcome> {
  household.debts.map(debt => classify_debt(debt, procedure))
}

fn classify_debt(debt: Debt, procedure: Procedure) -> DebtOutcome {
  claim result.covered + result.surviving == debt.balance

  is_covered = procedure.covers.any(coverage => coverage.kinds.has(debt.kind))
  covered: Amount = if is_covered { debt.balance } else { 0 }
  DebtOutcome {
    name: debt.name,
    balance: debt.balance,
    covered,
    surviving: debt.balance - covered,
    survives_because: if is_covered { [] } else { [:kind_not_covered] },
  }
}
