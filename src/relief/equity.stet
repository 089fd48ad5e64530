// Divides each belonging's value among the lenders that it's pledged to, and then its owners.
import ./household { Belonging, Debt, Household }
import ./values { Amount, Money }

pub data Equity {
  collateral: List<Amount>,  // for each debt, the value that earlier lenders leave for it
  stakes: List<Amount>,      // for each belonging, the client's share of what all lenders leave
}

// Debts that are secured on the same belonging rank in the order that they're listed.
internal fn divide(household: Household) -> Equity {
  proved require household.belongings.all_distinct(belonging => belonging.name)
  claim result.is_for(household)

  var unpledged = Map<Text, Amount>(), collateral = List<Amount>()
  for done, belonging in household.belongings {
    invariant every item in household.belongings[..done] { unpledged.get(item.name) == item.value }

    unpledged[belonging.name] = belonging.value
  }

  for done, debt in household.debts {
    invariant every name, _ in unpledged { household.belongings.any(item => item.name == name) }
    invariant collateral.size == done
    invariant every at in 0..done { collateral[at] == collateral_for(at, household) }
    invariant every item in household.belongings {
      unpledged.get(item.name) == left_by(household.debts[..done], item)
    }

    if debt.secured_on is some(name) {
      edit left = unpledged.get(name) else panic("validation found the belonging")
      collateral.push(left)
      left -= min(left, debt.balance)
    } else {
      collateral.push(0)
    }
  }

  stakes = household.belongings.map(item => share_of(unpledged[item.name], item, household.client))
  Equity { collateral, stakes }
}

// Rounds up, so that what's at risk is never understated.
fn share_of(amount: Amount, belonging: Belonging, owner: Str) -> Amount {
  claim result == exact_share(amount, belonging, owner)

  percent = belonging.owners.get(owner) else return 0
  amount.mul_div(percent.units, 100_00, :up) else panic("a share is no more than the whole")
}

pub spec fn Equity.is_for(self, household: Household) -> Bool {
  @collateral.size == household.debts.size
    and @stakes.size == household.belongings.size
    and (every at in 0..household.debts.size { @collateral[at] == collateral_for(at, household) })
    and every at, item in household.belongings { @stakes[at] == stake_in(item, household) }
}

// What the debts before this one leave of its security, or 0 if it has none.
pub spec fn collateral_for(at: Int, household: Household) -> Money {
  claim result >= 0

  debt = household.debts.get(at) else return 0
  item = household.belongings.first_where(item => debt.secured_on == item.name) else return 0
  left_by(household.debts[..at], item)
}

// The client's percentage of what secured lenders leave.
pub spec fn stake_in(item: Belonging, household: Household) -> Money {
  // Rounding up never gives the client value that's pledged, or that isn't there.
  claim 0 <= result <= left_by(household.debts, item)
  claim result <= item.value

  exact_share(left_by(household.debts, item), item, household.client)
}

spec fn left_by(debts: [Debt], item: Belonging) -> Money {
  max(
    item.value - debts.sum(debt => if debt.secured_on == item.name { debt.balance } else { 0 }),
    0,
  )
}

spec fn exact_share(amount: Money, item: Belonging, owner: Str) -> Money {
  percent = item.owners.get(owner) else return 0
  Money.units((amount.units * percent.units).ceil_div(100_00))
}
