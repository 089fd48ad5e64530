// Shares what's left after the administrator's charge among the lenders.
import decimal
import ./debts { DebtOutcome }
import ./household { Household }
import ./values { Amount, Name }

pub data Payout {
  name: Name,
  paid: Amount,
  written_off: Amount,  // for the client alone
}

// Returns a payout for each of the household's debts, in the same order. Debts of the `priority`
// kinds are paid first.
internal fn share_out(
  amount: Amount,
  priority: [Name],
  outcomes: [DebtOutcome],
  household: Household,
) -> List<Payout> {
  first: List<Amount> = List.filled_by(outcomes.size, at => {
    if priority.has(household.debts[at].kind) { outcomes[at].covered } else { 0 }
  })

  rest: List<Amount> = List.filled_by(outcomes.size, at => outcomes[at].covered - first[at])
  for_first = min(amount, first.sum())
  to_first = in_proportion(for_first, first)
  to_rest = in_proportion(amount - for_first, rest)
  List.filled_by(outcomes.size, at => {
    paid = to_first[at] + to_rest[at]
    Payout { name: outcomes[at].name, paid, written_off: outcomes[at].covered - paid }
  })
}

// Spare cents go to the largest remainders, and to the earlier on a tie.
fn in_proportion(amount: Amount, owed: [Amount]) -> List<Amount> {
  if amount == owed.sum() { return copy owed }
  shares = decimal.split_by_weights(amount.units, owed.map(each_one => each_one.units))
    else panic("more is owed than is paid")
  shares.map(cents => Amount.units(cents))
}
