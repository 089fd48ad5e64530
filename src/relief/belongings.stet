// Says what a procedure's exemptions protect of each belonging, and which are at risk.
import ./equity
import ./household { Belonging, Household }
import ./ledger { Ledger }
import ./protection
import ./tables { Exemption, Procedure }
import ./values { Amount, Money, Name }

pub data BelongingOutcome {
  name: Name,
  stake: Amount,         // the client's share of its value, after secured debts
  exempt: List<Amount>,  // what each exemption protects, in the procedure's order
  unprotected: Amount,
  risks: List<Risk>,
  other_owners: List<Name>,
}

pub type Risk =
  | sale
  | buyout                    // The client keeps it by paying creditors its unprotected value.
  | repossession(debt: Name)  // The lender can take it if that debt isn't paid.

pub data ExemptionUse { name: Name, cap: Amount?, used: Money }

// Returns an outcome for each of the household's belongings, in the same order.
internal fn assess(
  household: Household,
  procedure: Procedure,
  ledger: Ledger,
) -> List<BelongingOutcome> {
  proved require protection.has_terms(ledger, household.belongings, procedure.exemptions)
  proved require every at, item in household.belongings {
    ledger.rows.get(at)?.stake == equity.stake_in(item, household)
  }

  proved require protection.spreads_nothing(ledger, procedure.exemptions)
  claim accounts_for_all(result, household, procedure)

  List.filled_by(ledger.rows.size, at => {
    belonging = household.belongings[at]
    unprotected = ledger.unprotected(at)
    BelongingOutcome {
      name: belonging.name,
      stake: ledger.rows[at].stake,
      exempt: ledger.rows[at].draws,
      unprotected,
      risks: risks_to(belonging, unprotected, household, procedure),
      other_owners: belonging.owners.keys().filter(owner => owner != household.client),
    }
  })
}

internal fn exemption_uses(
  outcomes: [BelongingOutcome],
  exemptions: [Exemption],
) -> List<ExemptionUse> {
  claim are_true_uses(result, outcomes, exemptions)

  List.filled_by(exemptions.size, at => ExemptionUse {
    name: exemptions[at].name,
    cap: exemptions[at].cap,
    used: outcomes.sum(outcome => outcome.exempt[at]),
  })
}

fn risks_to(
  belonging: Belonging,
  unprotected: Amount,
  household: Household,
  procedure: Procedure,
) -> List<Risk> {
  claim are_the_risks(result, belonging, unprotected, household, procedure)

  var risks = List<Risk>()
  if unprotected > 0 {
    match procedure.unprotected_belongings {
      :sold => risks.push(:sale)
      :paid_for => risks.push(:buyout)
      :kept => {}
    }
  }

  // No exemption stops a secured lender.
  for debt in household.debts {
    if debt.secured_on == belonging.name and debt.balance > 0 {
      risks.push(:repossession(debt.name))
    }
  }

  risks
}

pub spec fn accounts_for_all(
  outcomes: [BelongingOutcome],
  household: Household,
  procedure: Procedure,
) -> Bool {
  outcomes.size == household.belongings.size
    and (every at, item in household.belongings {
      accounts_for(outcomes[at], item, household, procedure)
    })
    and every column, exemption in procedure.exemptions {
      is_not_overused(exemption, column, outcomes)
    }
}

// The client's stake is exactly what's exempt plus what's unprotected.
spec fn accounts_for(
  outcome: BelongingOutcome,
  item: Belonging,
  household: Household,
  procedure: Procedure,
) -> Bool {
  outcome.name == item.name
    and outcome.stake == equity.stake_in(item, household)
    and outcome.exempt.sum() + outcome.unprotected == outcome.stake
    and outcome.exempt.size == procedure.exemptions.size
    and (every column, exemption in procedure.exemptions {
      exemption.allows(outcome.exempt[column], item)
    })
    and are_the_risks(outcome.risks, item, outcome.unprotected, household, procedure)
}

spec fn is_not_overused(exemption: Exemption, column: Int, outcomes: [BelongingOutcome]) -> Bool {
  (if exemption.cap is some(cap) { outcomes.sum(outcome => outcome.exempt_by(column)) <= cap })
    and if exemption.one_item {
      outcomes.count(outcome => outcome.exempt_by(column) > 0) <= 1
    }
}

spec fn are_the_risks(
  risks: [Risk],
  item: Belonging,
  unprotected: Money,
  household: Household,
  procedure: Procedure,
) -> Bool {
  fate = procedure.unprotected_belongings
  loans = household.debts.filter(debt => debt.secured_on == item.name and debt.balance > 0)
  risks.has(:sale) == (unprotected > 0 and fate == :sold)
    and risks.has(:buyout) == (unprotected > 0 and fate == :paid_for)
    and loans.all(loan => risks.has(:repossession(loan.name)))
    and every risk in risks {
      if risk is :repossession(name) { loans.any(loan => loan.name == name) }
    }
}

pub spec fn are_true_uses(
  reported: [ExemptionUse],
  outcomes: [BelongingOutcome],
  exemptions: [Exemption],
) -> Bool {
  reported.size == exemptions.size and every column, use in reported {
    use.name == exemptions[column].name
      and use.cap == exemptions[column].cap
      and use.used == outcomes.sum(outcome => outcome.exempt_by(column))
  }
}

spec fn BelongingOutcome.exempt_by(self, exemption: Int) -> Money { @exempt.get(exemption) else 0 }
