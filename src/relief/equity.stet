// Divides each belonging's value among the lenders that it's pledged to, and then its owners.
import ./household { Belonging, Household }
import ./values { Amount }

pub data Equity {
  collateral: List<Amount>,  // for each debt, the value that earlier lenders leave for it
  stakes: List<Amount>,      // for each belonging, the client's share of what all lenders leave
}

// Debts that are secured on the same belonging rank in the order that they're listed.
internal fn divide(household: Household) -> Equity {
  claim result.collateral.size == household.debts.size
  claim result.stakes.size == household.belongings.size

  var unpledged = Map<Text, Amount>(), collateral = List<Amount>()
  for belonging in household.belongings { unpledged[belonging.name] = belonging.value }
  for debt in household.debts {
    if debt.secured_on is some(name) {
      edit left = unpledged.get(name) else panic("validation found the belonging")
      collateral.push(left)
      left -= min(left, debt.balance)
    } else {
      collateral.push(0)
    }
  }

  stakes = household.belongings.map(item => share_of(unpledged[item.name], item, household.client))
  Equity { collateral, stakes }
}

// Rounds up, so that what's at risk is never understated.
fn share_of(amount: Amount, belonging: Belonging, owner: Str) -> Amount {
  percent = belonging.owners.get(owner) else return 0
  amount.mul_div(percent.units, 100_00, :up) else panic("a share is no more than the whole")
}
