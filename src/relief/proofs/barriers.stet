// The steps from each kind of barrier to the claim on `find`.
part of barriers

spec fn have_lapsed(found: [Barrier], day: Date) -> Bool {
  found.all(barrier => barrier.lapses_on is some(lapse) and lapse <= day)
}

proof fn lapse_together(first: [Barrier], second: [Barrier], day: Date) {
  claim have_lapsed(first + second, day) == (have_lapsed(first, day) and have_lapsed(second, day))
}

proof fn never_lapse(found: [Barrier], day: Date) {
  require found.all(barrier => barrier.lapses_on is none)
  claim have_lapsed(found, day) == found.is_empty()
}

spec fn all_stand(found: [Barrier], day: Date) -> Bool {
  found.all(barrier => if barrier.lapses_on is some(lapse) { day < lapse })
}

spec fn is_under_max(
  day: Date,
  household: Household,
  entry: Entry,
  outcomes: [DebtOutcome],
) -> Bool {
  eligibility.has_little_enough_debt(debts.promised_total(day, outcomes), household, entry)
}

spec fn may_enter_on(
  day: Date,
  household: Household,
  procedure: Procedure,
  findings: Findings,
) -> Bool {
  unprotected = findings.belongings.sum(outcome => outcome.unprotected)
  eligibility.may_enter(day, household, procedure, unprotected, findings.budget)
}

spec fn can_pay_on(
  day: Date,
  household: Household,
  procedure: Procedure,
  findings: Findings,
) -> Bool {
  unprotected = findings.belongings.sum(outcome => outcome.unprotected)
  eligibility.can_pay(day, household, procedure, unprotected, findings.budget)
}

spec fn needs_no_dates(household: Household, procedure: Procedure, findings: Findings) -> Bool {
  unprotected = findings.belongings.sum(outcome => outcome.unprotected)
  if debts.may_hide_cover(household, procedure) {
    eligibility.never_closes(household, procedure, unprotected, findings.budget)
  }
}

// The debt that's covered by this day is neither over the limit nor unaffordable.
spec fn is_not_closed(
  day: Date,
  household: Household,
  procedure: Procedure,
  findings: Findings,
) -> Bool {
  is_under_max(day, household, procedure.entry, findings.debts)
    and can_pay_on(day, household, procedure, findings)
}

// The client may enter once these barriers have lapsed, unless the option has closed by then.
spec fn explains(
  found: [Barrier],
  day: Date,
  household: Household,
  procedure: Procedure,
  findings: Findings,
) -> Bool {
  may_enter_on(day, household, procedure, findings)
      == (have_lapsed(found, day) and is_not_closed(day, household, procedure, findings))
    and if have_lapsed(found, day) {
      is_under_max(household.date, household, procedure.entry, findings.debts)
    }
}

// Once an option has opened, only debts that age into cover can close it.
spec fn opens_until_closed(
  given: Status,
  household: Household,
  procedure: Procedure,
  findings: Findings,
) -> Bool {
  every day: Date {
    if day >= household.date {
      may_enter_on(day, household, procedure, findings)
        == (given.has_opened_by(day) and is_not_closed(day, household, procedure, findings))
    }
  }
}

proof fn stays_closed(
  day: Date,
  later: Date,
  household: Household,
  procedure: Procedure,
  findings: Findings,
) {
  claim if day <= later and is_not_closed(later, household, procedure, findings) {
    is_not_closed(day, household, procedure, findings)
  }

  unprotected = findings.belongings.sum(outcome => outcome.unprotected)
  eligibility.minimum_only_grows(day, later, household, procedure, unprotected, findings.budget)
}

// Turns the limit on the payments into a limit on the debts that have to be paid in full.
proof fn is_within_reach(
  day: Date,
  reach: Money,
  cost: Cost,
  household: Household,
  procedure: Procedure,
  findings: Findings,
) {
  spec owed = household.debts.sum(debt => debt.balance)
  spec unprotected = findings.belongings.sum(outcome => outcome.unprotected)
  spec covered = debts.total_cover_on(day, household, procedure)
  spec priority = debts.cover_of_kinds_on(day, cost.priority, household, procedure)
  spec fate = procedure.unprotected_belongings

  require procedure.cost == cost, fate != :sold
  require reach == min(
    max(findings.budget.surplus, 0) * cost.longest_term(),
    eligibility.least_to_pay(owed, cost),
  )

  claim can_pay_on(day, household, procedure, findings)
    == ((if fate == :paid_for and unprotected > reach { covered } else { priority })
      <= reach - eligibility.exact_charge(reach, cost))

  debts.cover_is_within_balances(day, cost.priority, household, procedure)
  eligibility.is_least(reach, covered, cost)
  eligibility.is_least(reach, priority, cost)
}

// The option opens when its wait ends, unless something blocks it for good or has closed it by
// then.
proof fn settle_status(
  end_of_wait: Date,
  found: [Barrier],
  by_then: [Barrier],
  household: Household,
  procedure: Procedure,
  findings: Findings,
) {
  spec unprotected = findings.belongings.sum(outcome => outcome.unprotected)

  require all_stand(found, household.date)
  require every day: Date {
    if day >= household.date { explains(found, day, household, procedure, findings) }
  }

  require end_of_wait >= household.date
  require end_of_wait == household.date or found.any(barrier => barrier.lapses_on == end_of_wait)
  require found.all(barrier => if barrier.lapses_on is some(lapse) { lapse <= end_of_wait })
  require by_then.all(barrier => barrier.lapses_on is none)
  require if is_under_max(household.date, household, procedure.entry, findings.debts) {
    by_then.is_empty() == is_not_closed(end_of_wait, household, procedure, findings)
  }

  claim every given: Status {
    if agrees_with(given, found + by_then) {
      eligibility.is_true(given, household, procedure, unprotected, findings.budget)
        and opens_until_closed(given, household, procedure, findings)
        and (given == :blocked or is_not_closed(household.date, household, procedure, findings))
    }
  }

  if by_then.is_empty() and have_lapsed(found, end_of_wait) {
    stays_closed(household.date, end_of_wait, household, procedure, findings)
  } else {
    prove every given: Status {
      if agrees_with(given, found + by_then) { given == :blocked }
    }
  }
}

proof fn added_around(day: Date, additions: [(Date, Amount)], at: Int) {
  require debts.is_earliest_first(additions), 0 <= at < additions.size
  claim if additions[at].0 <= day {
    debts.added_up_to(day, additions) >= additions[..at + 1].sum(addition => addition.1)
  } else {
    debts.added_up_to(day, additions) <= additions[..at].sum(addition => addition.1)
  }
}
