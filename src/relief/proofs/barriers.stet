// The steps from each kind of barrier to the claim on `find`.
part of barriers

spec fn have_lapsed(found: [Barrier], day: Date) -> Bool {
  found.all(barrier => barrier.lapses_on is some(lapse) and lapse <= day)
}

spec fn all_stand(found: [Barrier], day: Date) -> Bool {
  found.all(barrier => if barrier.lapses_on is some(lapse) { day < lapse })
}

spec fn is_under_max(
  day: Date,
  household: Household,
  entry: Entry,
  outcomes: [DebtOutcome],
) -> Bool {
  eligibility.has_little_enough_debt(debts.promised_total(day, outcomes), household, entry)
}

spec fn may_enter_on(
  day: Date,
  household: Household,
  procedure: Procedure,
  findings: Findings,
) -> Bool {
  unprotected = findings.belongings.sum(outcome => outcome.unprotected)
  eligibility.may_enter(day, household, procedure, unprotected, findings.budget)
}

// The client may enter once these barriers have lapsed, unless too much debt is covered by then.
spec fn explains(
  found: [Barrier],
  day: Date,
  household: Household,
  procedure: Procedure,
  findings: Findings,
) -> Bool {
  may_enter_on(day, household, procedure, findings)
      == (have_lapsed(found, day) and is_under_max(day, household, procedure.entry, findings.debts))
    and if have_lapsed(found, day) {
      is_under_max(household.date, household, procedure.entry, findings.debts)
    }
}

// Once an option has opened, only too much debt can close it.
spec fn opens_until_too_large(
  given: Status,
  household: Household,
  procedure: Procedure,
  findings: Findings,
) -> Bool {
  every day: Date {
    if day >= household.date {
      may_enter_on(day, household, procedure, findings)
        == (given.has_opened_by(day)
          and is_under_max(day, household, procedure.entry, findings.debts))
    }
  }
}

proof fn never_opens(
  first: Date,
  found: [Barrier],
  household: Household,
  procedure: Procedure,
  findings: Findings,
) {
  require every day: Date {
    if day >= household.date { explains(found, day, household, procedure, findings) }
  }

  require agrees_with(:opens_on(first), found)
  require not is_under_max(first, household, procedure.entry, findings.debts)
  claim every day: Date {
    if day >= household.date { not may_enter_on(day, household, procedure, findings) }
  } by {
    debts.cover_only_grows(first, day, findings.debts)
  }
}

proof fn added_around(day: Date, additions: [(Date, Amount)], at: Int) {
  require debts.is_earliest_first(additions), 0 <= at < additions.size
  claim if additions[at].0 <= day {
    debts.added_up_to(day, additions) >= additions[..at + 1].sum(addition => addition.1)
  } else {
    debts.added_up_to(day, additions) <= additions[..at].sum(addition => addition.1)
  }
}
