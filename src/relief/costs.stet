// Says what an option costs a client who applies on the day of the screening, and what it comes to
// on the day that it opens.
import ./barriers { Status }
import ./budget { Budget }
import ./charges
import ./coverage
import ./debts { Cover, DebtOutcome }
import ./eligibility
import ./findings { Findings }
import ./household { Household }
import ./payments { Plan }
import ./payouts { Payout }
import ./tables { Cost, Fate, Months, Procedure }
import ./values { Amount, Money }

pub data CostOutcome {
  fee: Amount,
  fee_due: Amount?,  // the part that's due on applying, or none if the procedure doesn't spread it
  sales: Amount,
  payments: Amount,
  total: Amount,
  total_on_opening: Amount?,  // if the option opens later, and the total is different then
  monthly: Amount,            // the first payment, and every other but the last
  months: Months,
  last_payment: Amount,
  charge: Amount,  // the administrator's share of sales and payments
  written_off: Amount,
  debts: List<Payout>,
}

// Returns none if the procedure has no cost, or the client couldn't pay its minimum.
internal fn work_out(
  status: Status,
  household: Household,
  procedure: Procedure,
  findings: Findings,
) -> CostOutcome? {
  proved require findings.is_for(household, procedure)
  proved require if procedure.cost is some(cost) { cost.months <= cost.longest_term() }
  proved require if status is :opens_on(day) { day >= household.date }
  claim is_true_cost(
    result, findings.debts, household, procedure, findings.unprotected, findings.budget,
  )
  claim has_true_opening_total(
    result, status, household, procedure, findings.unprotected, findings.budget,
  )

  plan = try findings.plan(procedure)
  cost = plan.cost
  if plan.unaffordable(findings.cover) is not none { return none }

  (sales, paid) = plan.sales_and_payments(findings.cover)
  total = cost.fee + sales + paid

  // Debts that age into cover during a wait can raise the total.
  later_total = if status is :opens_on(day) {
    total_cost(plan, Cover.on(day, findings.debts, household, procedure))
  } else {
    total
  }

  spread = plan.fee_to_spread(paid)
  (monthly, months, last_payment) = schedule(paid + spread, plan.surplus)

  // Even the full sum leaves lenders no more than what's covered.
  spec covered = findings.cover.total
  proof debts.promises_add_up(household.date, findings.debts, household, procedure)
  proof charges.is_least(sales + paid, covered + 0.01, cost)
  proof charges.leaves_just_enough(covered, cost)  // A cent more would take a larger sum.
  charge = payments.charge_on(sales + paid, cost)
  shared = payouts.share_out(sales + paid - charge, cost.priority, findings.debts, household)
  CostOutcome {
    fee: cost.fee,
    fee_due: if cost.spread_fee { cost.fee - spread } else { none },
    sales,
    payments: paid,
    total,
    total_on_opening: if later_total != total { later_total } else { none },
    monthly,
    months,
    last_payment,
    charge,
    written_off: shared.sum(payout => payout.written_off),
    debts: shared,
  }
}

fn total_cost(plan: Plan, cover: Cover) -> Amount {
  claim result
    == total_for(cover.total, cover.priority, plan.unprotected, plan.surplus, plan.fate, plan.cost)

  (sales, paid) = plan.sales_and_payments(cover)
  plan.cost.fee + sales + paid
}

// Returns the monthly payment, the number of payments and the last of them.
fn schedule(total: Amount, surplus: Amount) -> (Amount, Months, Amount) {
  claim is_schedule(result.0, result.1, result.2, total, surplus)

  if total == 0 { return (0, 0, 0) }
  months = total.units.ceil_div(surplus.units)
  (min(surplus, total), months, total - surplus * (months - 1))
}

// A cost is shown just where the procedure has one that the client could pay today.
pub spec fn is_true_cost(
  given: CostOutcome?,
  outcomes: [DebtOutcome],
  household: Household,
  procedure: Procedure,
  unprotected: Money,
  budget: Budget,
) -> Bool {
  opaque
  cost = procedure.cost else return given is none
  is_affordable = eligibility.can_pay(household.date, household, procedure, unprotected, budget)
  shown = given else return not is_affordable
  surplus = max(budget.surplus, 0)
  by_month = shown.fee + shown.payments - (shown.fee_due else shown.fee)
  is_affordable
    and has_right_amounts(shown, cost, household, procedure, unprotected, surplus)
    and has_right_fee_due(shown, cost, surplus)
    and is_schedule(shown.monthly, shown.months, shown.last_payment, by_month, surplus)
    and shown.months <= (cost.max_months else cost.months)
    and loses_no_cent(shown, cost)
    and payouts.accounts_for_all(shown.debts, cost.priority, outcomes, household)
}

spec fn has_right_amounts(
  shown: CostOutcome,
  cost: Cost,
  household: Household,
  procedure: Procedure,
  unprotected: Money,
  surplus: Money,
) -> Bool {
  full_sum =
    charges.least_to_pay(coverage.total_cover_on(household.date, household, procedure), cost)
  minimum = eligibility.minimum_on(household.date, household, procedure, cost, unprotected)
  is_sold = procedure.unprotected_belongings == :sold
  shown.fee == cost.fee
    and shown.sales == (if is_sold { min(unprotected, full_sum) } else { 0 })
    and shown.payments == min(max(surplus * cost.months, minimum), full_sum - shown.sales)
    and shown.total == shown.fee + shown.sales + shown.payments
}

// The total for an opening day is shown just where it isn't today's.
pub spec fn has_true_opening_total(
  given: CostOutcome?,
  status: Status,
  household: Household,
  procedure: Procedure,
  unprotected: Money,
  budget: Budget,
) -> Bool {
  opaque
  shown = given else return true
  cost = procedure.cost else return false
  :opens_on(day) = status else return shown.total_on_opening is none
  total = total_for(
    coverage.total_cover_on(day, household, procedure),
    coverage.cover_of_kinds_on(day, cost.priority, household, procedure),
    unprotected,
    max(budget.surplus, 0),
    procedure.unprotected_belongings,
    cost,
  )

  if shown.total_on_opening is some(other) {
    other == total and other != shown.total
  } else {
    shown.total == total
  }
}

spec fn total_for(
  covered: Money,
  priority: Money,
  unprotected: Money,
  surplus: Money,
  fate: Fate,
  cost: Cost,
) -> Money {
  minimum = eligibility.minimum_for(covered, priority, unprotected, fate, cost)
  offered = max(surplus * cost.months, minimum) + if fate == :sold { unprotected } else { 0 }
  cost.fee + min(offered, charges.least_to_pay(covered, cost))
}

// Of a fee that's spread, just what the longest term can't pay is due on applying. That's never
// more than the fee, so spreading it never asks for more on the day.
spec fn has_right_fee_due(shown: CostOutcome, cost: Cost, surplus: Money) -> Bool {
  due = shown.fee_due else return not cost.spread_fee
  cost.spread_fee
    and due == max(shown.fee + shown.payments - surplus * (cost.max_months else cost.months), 0)
    and due <= cost.fee
}

// The payments add up to the total. Each is the whole surplus, except that the last may be smaller.
spec fn is_schedule(
  monthly: Money,
  months: Int,
  last: Money,
  total: Money,
  surplus: Money,
) -> Bool {
  if months == 0 { return total == 0 and monthly == 0 and last == 0 }
  0 < last <= surplus
    and surplus * (months - 1) + last == total
    and monthly == if months == 1 { last } else { surplus }
}

spec fn loses_no_cent(shown: CostOutcome, cost: Cost) -> Bool {
  shown.charge == charges.exact_charge(shown.sales + shown.payments, cost)
    and shown.total == shown.fee + shown.charge + shown.debts.sum(payout => payout.paid)
    and shown.written_off == shown.debts.sum(payout => payout.written_off)
}
