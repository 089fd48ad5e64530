// Shares what's left after the administrator's charge among the lenders.
import decimal
import ./debts { DebtOutcome }
import ./household { Household }
import ./values { Amount, Name }

pub data Payout {
  name: Name,
  paid: Amount,
  written_off: Amount,  // for the client alone
}

// Returns a payout for each of the household's debts, in the same order. Debts of the `priority`
// kinds are paid first.
internal fn share_out(
  amount: Amount,
  priority: [Name],
  outcomes: [DebtOutcome],
  household: Household,
) -> List<Payout> {
  proved require outcomes.size == household.debts.size
  proved require amount <= outcomes.sum(outcome => outcome.covered)
  claim result.sum(payout => payout.paid) == amount
  claim accounts_for_all(result, priority, outcomes, household)

  first: List<Amount> = List.filled_by(outcomes.size, at => {
    if priority.has(household.debts[at].kind) { outcomes[at].covered } else { 0 }
  })

  rest: List<Amount> = List.filled_by(outcomes.size, at => outcomes[at].covered - first[at])
  for_first = min(amount, first.sum())
  to_first = in_proportion(for_first, first)
  to_rest = in_proportion(amount - for_first, rest)

  // So nothing that's written off is negative, without relying on the test of an Amount's range.
  prove every at, outcome in outcomes { to_first[at] + to_rest[at] <= outcome.covered }
  List.filled_by(outcomes.size, at => {
    paid = to_first[at] + to_rest[at]
    Payout { name: outcomes[at].name, paid, written_off: outcomes[at].covered - paid }
  })
}

// Spare cents go to the largest remainders, and to the earlier on a tie.
fn in_proportion(amount: Amount, owed: [Amount]) -> List<Amount> {
  proved require amount <= owed.sum()
  claim result.size == owed.size and result.sum() == amount
  claim every at, share in result { share <= owed[at] }
  claim if amount == owed.sum() { result == owed }

  if amount == owed.sum() { return copy owed }
  shares = decimal.split_by_weights(amount.units, owed.map(each_one => each_one.units))
    else panic("more is owed than is paid")
  shares.map(cents => Amount.units(cents))
}

// What's paid and what's written off add up to each debt's cover. No other debt gets anything until
// the priority debts are paid in full.
pub spec fn accounts_for_all(
  shared: [Payout],
  priority: [Name],
  outcomes: [DebtOutcome],
  household: Household,
) -> Bool {
  shared.size == outcomes.size
    and shared.size == household.debts.size
    and (every at, payout in shared {
      payout.name == outcomes[at].name and payout.paid + payout.written_off == outcomes[at].covered
    })
    and ((every at, debt in household.debts {
      if priority.has(debt.kind) { shared[at].written_off == 0 }
    })
      or every at, debt in household.debts {
        if not priority.has(debt.kind) { shared[at].paid == 0 }
      })
}
