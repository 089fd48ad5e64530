// Says what an option costs a client who applies on the day of the screening.
import ./barriers { Findings }
import ./debts
import ./household { Household }
import ./payments
import ./payouts { Payout }
import ./tables { Months, Procedure }
import ./values { Amount }

pub data CostOutcome {
  fee: Amount,
  sales: Amount,
  payments: Amount,
  total: Amount,
  monthly: Amount,  // the first payment, and every other but the last
  months: Months,
  last_payment: Amount,
  charge: Amount,  // the administrator's share of sales and payments
  written_off: Amount,
  debts: List<Payout>,
}

// Returns none if the procedure has no cost, or the client couldn't pay its minimum.
internal fn work_out(
  household: Household,
  procedure: Procedure,
  findings: Findings,
) -> CostOutcome? {
  proved require debts.accounts_for_all(findings.debts, household, procedure)

  plan = try findings.plan(procedure)
  cost = plan.cost
  covered = findings.debts.sum(debt => debt.covered)
  priority_debts = debts.of_kinds(cost.priority, findings.debts, household)
  priority = priority_debts.sum(debt => debt.covered)
  proof debts.promises_add_up(household.date, findings.debts, household, procedure)
  proof debts.promises_of_kinds_add_up(
    household.date, cost.priority, findings.debts, household, procedure,
  )
  proof debts.nothing_is_added_yet(priority_debts, findings.debts, household, procedure)
  proof debts.cover_is_within_balances(household.date, cost.priority, household, procedure)
  minimum = plan.minimum(covered, priority)
  if plan.surplus_over(cost.longest_term(), minimum) < minimum { return none }

  full_sum = payments.before_charge(covered, cost)
  sales = if plan.fate == :sold { min(plan.unprotected, full_sum) } else { 0 }
  paid = max(plan.surplus_over(cost.months, full_sum - sales), minimum)
  (monthly, months, last_payment) = schedule(paid, plan.surplus)
  charge = payments.charge_on(sales + paid, cost)
  shared = payouts.share_out(sales + paid - charge, cost.priority, findings.debts, household)
  CostOutcome {
    fee: cost.fee,
    sales,
    payments: paid,
    total: cost.fee + sales + paid,
    monthly,
    months,
    last_payment,
    charge,
    written_off: shared.sum(payout => payout.written_off),
    debts: shared,
  }
}

// Returns the monthly payment, the number of payments and the last of them.
fn schedule(total: Amount, surplus: Amount) -> (Amount, Months, Amount) {
  if total == 0 { return (0, 0, 0) }
  months = total.units.ceil_div(surplus.units)
  (min(surplus, total), months, total - surplus * (months - 1))
}
