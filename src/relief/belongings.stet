// Says what a procedure's exemptions protect of each belonging, and which are at risk.
import ./household { Belonging, Household }
import ./ledger { Ledger }
import ./protection
import ./tables { Exemption, Procedure }
import ./values { Amount, Money, Name }

pub data BelongingOutcome {
  name: Name,
  stake: Amount,         // the client's share of its value, after secured debts
  exempt: List<Amount>,  // what each exemption protects, in the procedure's order
  unprotected: Amount,
  risks: List<Risk>,
  other_owners: List<Name>,
}

pub type Risk =
  | sale
  | buyout                    // The client keeps it by paying creditors its unprotected value.
  | repossession(debt: Name)  // The lender can take it if that debt isn't paid.

pub data ExemptionUse { name: Name, cap: Amount?, used: Money }

// Returns an outcome for each of the household's belongings, in the same order.
internal fn assess(
  household: Household,
  procedure: Procedure,
  ledger: Ledger,
) -> List<BelongingOutcome> {
  proved require protection.has_terms(ledger, household.belongings, procedure.exemptions)
  claim result.size == household.belongings.size
  claim respects_exemptions(result, procedure.exemptions)

  List.filled_by(ledger.rows.size, at => {
    belonging = household.belongings[at]
    unprotected = ledger.unprotected(at)
    BelongingOutcome {
      name: belonging.name,
      stake: ledger.rows[at].stake,
      exempt: ledger.rows[at].draws,
      unprotected,
      risks: risks_to(belonging, unprotected, household, procedure),
      other_owners: belonging.owners.keys().filter(owner => owner != household.client),
    }
  })
}

internal fn exemption_uses(
  outcomes: [BelongingOutcome],
  exemptions: [Exemption],
) -> List<ExemptionUse> {
  List.filled_by(exemptions.size, at => ExemptionUse {
    name: exemptions[at].name,
    cap: exemptions[at].cap,
    used: outcomes.sum(outcome => outcome.exempt[at]),
  })
}

fn risks_to(
  belonging: Belonging,
  unprotected: Amount,
  household: Household,
  procedure: Procedure,
) -> List<Risk> {
  var risks = List<Risk>()
  if unprotected > 0 {
    match procedure.unprotected_belongings {
      :sold => risks.push(:sale)
      :paid_for => risks.push(:buyout)
      :kept => {}
    }
  }

  // No exemption stops a secured lender.
  for debt in household.debts {
    if debt.secured_on == belonging.name and debt.balance > 0 {
      risks.push(:repossession(debt.name))
    }
  }

  risks
}

// No cap is exceeded, and each stake is exactly what's exempt plus what's unprotected.
pub spec fn respects_exemptions(outcomes: [BelongingOutcome], exemptions: [Exemption]) -> Bool {
  outcomes.all(outcome => outcome.exempt.sum() + outcome.unprotected == outcome.stake)
    and every at in 0..exemptions.size { is_within_caps(outcomes, at, exemptions[at]) }
}

spec fn is_within_caps(outcomes: [BelongingOutcome], at: Int, exemption: Exemption) -> Bool {
  (if exemption.cap is some(cap) { outcomes.sum(outcome => outcome.exempt_by(at)) <= cap })
    and if exemption.item_cap is some(cap) { outcomes.all(outcome => outcome.exempt_by(at) <= cap) }
}

spec fn BelongingOutcome.exempt_by(self, exemption: Int) -> Money { @exempt.get(exemption) else 0 }
