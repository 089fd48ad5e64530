// Applies a procedure's exemptions, and says which belongings it puts at risk.
import ./allocation
import ./equity { Equity }
import ./household { Belonging, Household }
import ./ledger { Ledger }
import ./tables { Exemption, Procedure }
import ./values { Amount, Money, Name }

pub data BelongingOutcome {
  name: Name,
  stake: Amount,         // the client's share of its value, after secured debts
  exempt: List<Amount>,  // what each exemption protects, in the procedure's order
  unprotected: Amount,
  risks: List<Risk>,
  other_owners: List<Name>,
}

pub type Risk =
  | sale
  | buyout                    // The client keeps it by paying creditors its unprotected value.
  | repossession(debt: Name)  // The lender can take it if that debt isn't paid.

pub data ExemptionUse { name: Name, cap: Amount?, used: Money }

// Returns an outcome for each of the household's belongings, in the same order.
internal fn assess(
  household: Household,
  procedure: Procedure,
  equity: Equity,
) -> List<BelongingOutcome> {
  require equity.stakes.size == household.belongings.size
  claim result.size == household.belongings.size
  claim respects_exemptions(result, procedure.exemptions)

  chosen = choose_single_items(household.belongings, equity.stakes, procedure.exemptions)
  ledger = protect(household.belongings, equity.stakes, procedure.exemptions, chosen)
  List.filled_by(ledger.rows.size, at => {
    belonging = household.belongings[at]
    unprotected = ledger.unprotected(at)
    BelongingOutcome {
      name: belonging.name,
      stake: ledger.rows[at].stake,
      exempt: ledger.rows[at].draws,
      unprotected,
      risks: risks_to(belonging, unprotected, household, procedure),
      other_owners: belonging.owners.keys().filter(owner => owner != household.client),
    }
  })
}

internal fn exemption_uses(
  outcomes: [BelongingOutcome],
  exemptions: [Exemption],
) -> List<ExemptionUse> {
  List.filled_by(exemptions.size, at => ExemptionUse {
    name: exemptions[at].name,
    cap: exemptions[at].cap,
    used: outcomes.sum(outcome => outcome.exempt[at]),
  })
}

// `chosen` has the belonging that each exemption goes to, if it's for one item.
fn protect(
  belongings: [Belonging],
  stakes: [Amount],
  exemptions: [Exemption],
  chosen: [Size?],
) -> Ledger {
  claim result.rows.size == belongings.size and result.caps.size == exemptions.size
  claim every column, exemption in exemptions {
    (if exemption.cap is some(cap) { result.caps[column] == cap })
      and if exemption.item_cap is some(cap) {
        every row in result.rows { row.limits[column] <= cap }
      }
  }

  // An exemption with no cap can protect everything that the client has.
  everything: Amount = stakes.sum()
  var ledger = Ledger.new(exemptions.map(exemption => exemption.cap else everything))
  for at, belonging in belongings {
    limits = List<Amount>.filled_by(exemptions.size, column => {
      exemption = exemptions[column]
      applies = if exemption.one_item {
        chosen[column] == at
      } else {
        qualifies(belonging, exemption)
      }

      if applies { exemption.item_cap else stakes[at] } else { 0 }
    })

    ledger.add_item(stakes[at], limits)
  }

  allocation.allocate(edit ledger)
  ledger
}

fn qualifies(belonging: Belonging, exemption: Exemption) -> Bool {
  is_too_valuable = exemption.max_item_value is some(most) and belonging.value > most
  exemption.kinds.has(belonging.kind) and not is_too_valuable
}

// Picks a belonging for each exemption that's for one item, and changes one pick at a time for as
// long as that helps. Trying every combination would take exponential time.
fn choose_single_items(
  belongings: [Belonging],
  stakes: [Amount],
  exemptions: [Exemption],
) -> List<Size?> {
  candidates = exemptions.map(exemption => candidates_for(exemption, belongings, stakes))
  var chosen = candidates.map(positions => positions.first())
  var best = merit(protect(belongings, stakes, exemptions, chosen))
  loop {
    before = copy chosen
    for column, positions in candidates {
      for position in positions {
        if chosen[column] == position { continue }
        var trial = chosen
        trial[column] = position
        result = merit(protect(belongings, stakes, exemptions, trial))
        if result > best {
          best = result
          chosen = trial
        }
      }
    }

    if chosen == before { return chosen }
  }
}

fn candidates_for(exemption: Exemption, belongings: [Belonging], stakes: [Amount]) -> List<Size> {
  var positions = List<Size>()
  for at, belonging in belongings {
    if exemption.one_item and stakes[at] > 0 and qualifies(belonging, exemption) {
      positions.push(at)
    }
  }

  positions
}

// Protecting more is better, and after that, keeping earlier belongings whole.
fn merit(ledger: Ledger) -> (Money, List<Bool>) {
  protected = ledger.rows.sum(row => row.draws.sum())
  (protected, List.filled_by(ledger.rows.size, item => ledger.unprotected(item) == 0))
}

fn risks_to(
  belonging: Belonging,
  unprotected: Amount,
  household: Household,
  procedure: Procedure,
) -> List<Risk> {
  var risks = List<Risk>()
  if unprotected > 0 {
    match procedure.unprotected_belongings {
      :sold => risks.push(:sale)
      :paid_for => risks.push(:buyout)
      :kept => {}
    }
  }

  // No exemption stops a secured lender.
  for debt in household.debts {
    if debt.secured_on == belonging.name and debt.balance > 0 {
      risks.push(:repossession(debt.name))
    }
  }

  risks
}

// No cap is exceeded, and each stake is exactly what's exempt plus what's unprotected.
pub spec fn respects_exemptions(outcomes: [BelongingOutcome], exemptions: [Exemption]) -> Bool {
  outcomes.all(outcome => outcome.exempt.sum() + outcome.unprotected == outcome.stake)
    and every at in 0..exemptions.size { is_within_caps(outcomes, at, exemptions[at]) }
}

spec fn is_within_caps(outcomes: [BelongingOutcome], at: Int, exemption: Exemption) -> Bool {
  (if exemption.cap is some(cap) { outcomes.sum(outcome => outcome.exempt_by(at)) <= cap })
    and if exemption.item_cap is some(cap) { outcomes.all(outcome => outcome.exempt_by(at) <= cap) }
}

spec fn BelongingOutcome.exempt_by(self, exemption: Int) -> Money { @exempt.get(exemption) else 0 }
