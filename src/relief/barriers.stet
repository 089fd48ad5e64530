// Finds everything that keeps the client out of a procedure.
import ./belongings { BelongingOutcome }
import ./budget { Budget }
import ./debts { DebtOutcome }
import ./household { Household }
import ./tables { Entry }
import ./values { Money, Name }

pub data Barrier { cause: Cause }

pub type Cause =
  | nothing_covered
  | debt_too_small(Comparison)
  | debt_too_large(Comparison)
  | too_much_unprotected(Comparison)
  | barred_belonging(Name)
  | income_too_high(Comparison)
  | surplus_too_low(Comparison)
  | surplus_too_high(Comparison)

pub data Comparison { actual: Money, limit: Money }

// What the procedure makes of the household, which its entry conditions are then tested against.
pub data Findings { debts: List<DebtOutcome>, belongings: List<BelongingOutcome>, budget: Budget }

pub fn find(household: Household, entry: Entry, findings: Findings) -> List<Barrier> {
  debt_barriers(household, entry, findings.debts)
    + belonging_barriers(household, entry, findings.belongings)
    + budget_barriers(household, entry, findings.budget)
}

fn debt_barriers(household: Household, entry: Entry, outcomes: [DebtOutcome]) -> List<Barrier> {
  covered = outcomes.sum(debt => debt.covered)
  counted = match entry.debt_counted {
    :covered => covered
    :all =>
      household.debts.filter(debt => debt.borrowers.has(household.client)).sum(debt => debt.balance)
  }

  var found = List<Barrier>()
  if covered == 0 { found.push(Barrier { cause: :nothing_covered }) }
  if below(counted, entry.min_debt) is some(gap) {
    found.push(Barrier { cause: :debt_too_small(gap) })
  }

  if above(counted, entry.max_debt) is some(gap) {
    found.push(Barrier { cause: :debt_too_large(gap) })
  }

  found
}

fn belonging_barriers(
  household: Household,
  entry: Entry,
  outcomes: [BelongingOutcome],
) -> List<Barrier> {
  var found = List<Barrier>()
  if above(outcomes.sum(outcome => outcome.unprotected), entry.max_unprotected) is some(gap) {
    found.push(Barrier { cause: :too_much_unprotected(gap) })
  }

  for belonging in household.belongings {
    if entry.barred_belongings.has(belonging.kind) and belonging.owners.has(household.client) {
      found.push(Barrier { cause: :barred_belonging(belonging.name) })
    }
  }

  found
}

fn budget_barriers(household: Household, entry: Entry, budget: Budget) -> List<Barrier> {
  max_income = entry.max_income.map(scale => scale.amount_for(household.members))
  var causes = List<Cause>()
  if above(budget.income, max_income) is some(gap) { causes.push(:income_too_high(gap)) }
  if below(budget.surplus, entry.min_surplus) is some(gap) { causes.push(:surplus_too_low(gap)) }
  if above(budget.surplus, entry.max_surplus) is some(gap) { causes.push(:surplus_too_high(gap)) }
  causes.map(cause => Barrier { cause })
}

// An amount that's exactly on a limit meets it.
fn above(actual: Money, most: Money?) -> Comparison? {
  limit = try most
  if actual > limit { Comparison { actual, limit } } else { none }
}

fn below(actual: Money, least: Money?) -> Comparison? {
  limit = try least
  if actual < limit { Comparison { actual, limit } } else { none }
}
