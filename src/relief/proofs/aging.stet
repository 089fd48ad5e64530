// The terms and lemmas for claims about when an option closes.
part of aging

pub spec fn is_under_max(
  day: Date,
  household: Household,
  entry: Entry,
  outcomes: [DebtOutcome],
) -> Bool {
  eligibility.has_little_enough_debt(debts.promised_total(day, outcomes), household, entry)
}

pub spec fn can_pay_on(
  day: Date,
  household: Household,
  procedure: Procedure,
  findings: Findings,
) -> Bool {
  eligibility.can_pay(day, household, procedure, findings.unprotected, findings.budget)
}

// The debt that's covered by this day is neither over the limit nor unaffordable.
pub spec fn is_not_closed(
  day: Date,
  household: Household,
  procedure: Procedure,
  findings: Findings,
) -> Bool {
  is_under_max(day, household, procedure.entry, findings.debts)
    and can_pay_on(day, household, procedure, findings)
}

pub spec fn needs_no_dates(household: Household, procedure: Procedure, findings: Findings) -> Bool {
  if coverage.may_hide_cover(household, procedure) {
    eligibility.never_closes(household, procedure, findings.unprotected, findings.budget)
  }
}

pub proof fn stays_closed(
  day: Date,
  later: Date,
  household: Household,
  procedure: Procedure,
  findings: Findings,
) {
  claim if day <= later and is_not_closed(later, household, procedure, findings) {
    is_not_closed(day, household, procedure, findings)
  }

  eligibility.minimum_only_grows(
    day, later, household, procedure, findings.unprotected, findings.budget,
  )
}

// Turns the limit on the payments into a limit on the debts that have to be paid in full.
proof fn is_within_reach(
  day: Date,
  reach: Money,
  cost: Cost,
  household: Household,
  procedure: Procedure,
  findings: Findings,
) {
  spec owed = household.debts.sum(debt => debt.balance)
  spec covered = coverage.total_cover_on(day, household, procedure)
  spec priority = coverage.cover_of_kinds_on(day, cost.priority, household, procedure)
  spec fate = procedure.unprotected_belongings

  require procedure.cost == cost, fate != :sold
  require reach
    == min(max(findings.budget.surplus, 0) * cost.longest_term(), charges.least_to_pay(owed, cost))

  claim can_pay_on(day, household, procedure, findings)
    == ((if fate == :paid_for and findings.unprotected > reach { covered } else { priority })
      <= reach - charges.exact_charge(reach, cost))

  coverage.cover_is_within_balances(day, cost.priority, household, procedure)
  charges.is_least(reach, covered, cost)
  charges.is_least(reach, priority, cost)
}
