// Works out how much a procedure needs from the client, and how much their surplus can pay.
import ./charges
import ./comparison { Comparison, above }
import ./debts { Cover }
import ./eligibility
import ./tables { Cost, Fate, Months }
import ./values { Amount, Money }

// What a procedure's cost is applied to, apart from the debts, which can age into cover.
pub data Plan {
  cost: Cost,
  fate: Fate,
  unprotected: Amount,
  surplus: Amount,  // the counted monthly surplus, or 0 if that's negative
}

// Returns the least that the payments may come to.
fn Plan.minimum(self, cover: Cover) -> Amount {
  claim result == eligibility.minimum_for(cover.total, cover.priority, @unprotected, @fate, @cost)

  for_priority = before_charge(cover.priority, @cost)
  match @fate {
    :sold => 0
    :kept => for_priority
    :paid_for => min(max(for_priority, @unprotected), before_charge(cover.total, @cost))
  }
}

// Compares the minimum with what the longest term of surplus can pay, if that isn't enough.
internal fn Plan.unaffordable(self, cover: Cover) -> Comparison? {
  minimum = @minimum(cover)
  above(minimum, @surplus_over(@cost.longest_term(), minimum))
}

// Returns what sales bring in, and what the payments come to.
internal fn Plan.sales_and_payments(self, cover: Cover) -> (Amount, Amount) {
  full_sum = before_charge(cover.total, @cost)
  sales = if @fate == :sold { min(@unprotected, full_sum) } else { 0 }
  (sales, max(@surplus_over(@cost.months, full_sum - sales), @minimum(cover)))
}

// Returns so many months of surplus, stopping once it comes to `needed`.
internal fn Plan.surplus_over(self, months: Months, needed: Amount) -> Amount {
  claim result == min(@surplus * months, needed)

  Amount.units(Int(min(i128(@surplus.units) * months, needed.units)))
}

// Returns the part of the fee that joins these payments. Nobody pays for longer than the longest
// term, so what doesn't fit in it is due on applying.
internal fn Plan.fee_to_spread(self, payments: Amount) -> Amount {
  proved require payments <= @surplus * @cost.longest_term()

  if not @cost.spread_fee { return 0 }
  @surplus_over(@cost.longest_term(), payments + @cost.fee) - payments
}

// Returns the administrator's share of sales and payments that come to this amount.
internal fn charge_on(amount: Amount, cost: Cost) -> Amount {
  claim result == charges.exact_charge(amount, cost)

  amount.mul_div(cost.charge_percent.units, 100_00, :up)
    else panic("a share is no more than the whole")
}

// Returns the least that leaves this amount once the administrator's share is taken.
internal fn before_charge(amount: Amount, cost: Cost) -> Amount {
  claim result == charges.least_to_pay(amount, cost)

  amount.mul_div(100_00, 100_00 - cost.charge_percent.units, :up)
    else panic("validation limits the debts, and this at most doubles them")
}
