// The exact arithmetic of the administrator's charge, for claims.
import ./tables { Cost }
import ./values { Money }

pub spec fn exact_charge(sum: Money, cost: Cost) -> Money {
  Money.units((sum.units * cost.charge_percent.units).ceil_div(100_00))
}

pub spec fn least_to_pay(owed: Money, cost: Cost) -> Money {
  Money.units((owed.units * 100_00).ceil_div(100_00 - cost.charge_percent.units))
}

// `least_to_pay` is what its name says: after the charge, it's enough, and nothing less is.
pub proof fn is_least(sum: Money, owed: Money, cost: Cost) {
  claim (least_to_pay(owed, cost) <= sum) == (owed <= sum - exact_charge(sum, cost))
}

pub proof fn leaves_just_enough(owed: Money, cost: Cost) {
  claim least_to_pay(owed, cost) < least_to_pay(owed + 0.01, cost)
}

pub proof fn more_owed_takes_more(owed: Money, more: Money, cost: Cost) {
  claim if owed <= more { least_to_pay(owed, cost) <= least_to_pay(more, cost) }
}
