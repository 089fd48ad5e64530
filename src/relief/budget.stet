// Applies a procedure's spending allowances, to find what the household could spare each month.
import ./household { Flow, Household }
import ./tables { Allowance, Procedure }
import ./values { Money, Name }

// Every amount is for a month.
pub data Budget {
  income: Money,  // what the procedure counts
  ignored_income: Money,
  spending: List<SpendingLine>,
  surplus: Money,  // `income` less the spending that's allowed, which may be negative
}

// One allowance, or one kind of spending that no allowance covers.
pub data SpendingLine { name: Name, spent: Money, allowed: Money }

internal fn work_out(household: Household, procedure: Procedure) -> Budget {
  claim result.is_for(household, procedure)

  var spending = procedure.allowances.map(allowance => apply(allowance, household))
  for kind, flows in household.spending.group_by(flow => flow.kind) {
    invariant spending.sum(line => line.allowed)
      == procedure.allowances.sum(allowance => allowed_by(allowance, household))

    if not procedure.allowances.any(allowance => allowance.kinds.has(kind)) {
      spending.push(SpendingLine { name: kind, spent: flows.sum(monthly), allowed: 0 })
    }
  }

  ignored_income = total_of(household.income, procedure.ignored_income)
  income = household.income.sum(monthly) - ignored_income
  prove income + ignored_income == household.income.sum(exact_monthly)
  Budget { income, ignored_income, surplus: income - spending.sum(line => line.allowed), spending }
}

fn apply(allowance: Allowance, household: Household) -> SpendingLine {
  claim result.allowed == allowed_by(allowance, household)

  spent = total_of(household.spending, allowance.kinds)
  allowed = match allowance.allows {
    :actual => spent
    :up_to(scale) => min(spent, scale.amount_for(household.members))
    :standard(scale) => scale.amount_for(household.members)
  }

  SpendingLine { name: allowance.name, spent, allowed }
}

fn total_of(flows: [Flow], kinds: [Name]) -> Money {
  claim result == exact_total(flows, kinds)

  flows.filter(flow => kinds.has(flow.kind)).sum(monthly)
}

// Each entry is rounded by itself, so that the same entries always have the same total, however a
// procedure groups them.
fn monthly(flow: Flow) -> Money {
  claim result == exact_monthly(flow)

  (flow.amount * flow.per.times_a_year).div(12, :half_up)
}

pub spec fn Budget.is_for(self, household: Household, procedure: Procedure) -> Bool {
  @ignored_income == exact_total(household.income, procedure.ignored_income)
    and @income + @ignored_income == household.income.sum(exact_monthly)
    and @surplus
      == @income - procedure.allowances.sum(allowance => allowed_by(allowance, household))
}

spec fn allowed_by(allowance: Allowance, household: Household) -> Money {
  spent = exact_total(household.spending, allowance.kinds)
  match allowance.allows {
    :actual => spent
    :up_to(scale) => min(spent, scale.exact_amount_for(household.members))
    :standard(scale) => scale.exact_amount_for(household.members)
  }
}

spec fn exact_total(flows: [Flow], kinds: [Name]) -> Money {
  flows.sum(flow => if kinds.has(flow.kind) { exact_monthly(flow) } else { 0 })
}

// A twelfth of a year's amount, to the nearest cent.
spec fn exact_monthly(flow: Flow) -> Money {
  Money.units((flow.amount.units * flow.per.times_a_year + 6) / 12)
}
