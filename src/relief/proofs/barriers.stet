// The steps from each kind of barrier to the claim on `find`.
part of barriers

spec fn have_lapsed(found: [Barrier], day: Date) -> Bool {
  found.all(barrier => barrier.lapses_on is some(lapse) and lapse <= day)
}

proof fn lapse_together(first: [Barrier], second: [Barrier], day: Date) {
  claim have_lapsed(first + second, day) == (have_lapsed(first, day) and have_lapsed(second, day))
}

proof fn never_lapse(found: [Barrier], day: Date) {
  require found.all(barrier => barrier.lapses_on is none)
  claim have_lapsed(found, day) == found.is_empty()
}

spec fn all_stand(found: [Barrier], day: Date) -> Bool {
  found.all(barrier => if barrier.lapses_on is some(lapse) { day < lapse })
}

spec fn may_enter_on(
  day: Date,
  household: Household,
  procedure: Procedure,
  findings: Findings,
) -> Bool {
  eligibility.may_enter(day, household, procedure, findings.unprotected, findings.budget)
}

// The client may enter once these barriers have lapsed, unless the option has closed by then.
spec fn explains(
  found: [Barrier],
  day: Date,
  household: Household,
  procedure: Procedure,
  findings: Findings,
) -> Bool {
  may_enter_on(day, household, procedure, findings)
      == (have_lapsed(found, day) and is_not_closed(day, household, procedure, findings))
    and if have_lapsed(found, day) {
      is_under_max(household.date, household, procedure.entry, findings.debts)
    }
}

// The same, for a list that leaves out the barriers about debts with no date.
spec fn explains_entry(
  found: [Barrier],
  day: Date,
  household: Household,
  procedure: Procedure,
  findings: Findings,
) -> Bool {
  may_enter_on(day, household, procedure, findings)
      == (have_lapsed(found, day)
        and aging.needs_no_dates(household, procedure, findings)
        and is_not_closed(day, household, procedure, findings))
    and if have_lapsed(found, day) {
      is_under_max(household.date, household, procedure.entry, findings.debts)
    }
}

proof fn add_undated(
  of_dates: [Barrier],
  of_entry: [Barrier],
  household: Household,
  procedure: Procedure,
  findings: Findings,
) {
  require of_dates.all(barrier => barrier.lapses_on is none)
  require if is_not_closed(household.date, household, procedure, findings) {
    of_dates.is_empty() == aging.needs_no_dates(household, procedure, findings)
  }

  require every day: Date {
    if day >= household.date {
      explains_entry(of_entry, day, household, procedure, findings)
    }
  }

  claim every day: Date {
    if day >= household.date {
      explains(of_dates + of_entry, day, household, procedure, findings)
    }
  } by {
    aging.stays_closed(household.date, day, household, procedure, findings)
    never_lapse(of_dates, day)
  }
}

// Once an option has opened, only debts that age into cover can close it.
spec fn opens_until_closed(
  given: Status,
  household: Household,
  procedure: Procedure,
  findings: Findings,
) -> Bool {
  every day: Date {
    if day >= household.date {
      may_enter_on(day, household, procedure, findings)
        == (given.has_opened_by(day) and is_not_closed(day, household, procedure, findings))
    }
  }
}

// The option opens when its wait ends, unless something blocks it for good or has closed it by
// then.
proof fn settle_status(
  end_of_wait: Date,
  found: [Barrier],
  by_then: [Barrier],
  household: Household,
  procedure: Procedure,
  findings: Findings,
) {
  require all_stand(found, household.date)
  require every day: Date {
    if day >= household.date { explains(found, day, household, procedure, findings) }
  }

  require end_of_wait >= household.date
  require end_of_wait == household.date or found.any(barrier => barrier.lapses_on == end_of_wait)
  require found.all(barrier => if barrier.lapses_on is some(lapse) { lapse <= end_of_wait })
  require by_then.all(barrier => barrier.lapses_on is none)
  require if is_under_max(household.date, household, procedure.entry, findings.debts) {
    by_then.is_empty() == is_not_closed(end_of_wait, household, procedure, findings)
  }

  claim every given: Status {
    if agrees_with(given, found + by_then) {
      eligibility.gives_first_open_day(
        given, household, procedure, findings.unprotected, findings.budget,
      )
        and opens_until_closed(given, household, procedure, findings)
        and (given == :blocked or is_not_closed(household.date, household, procedure, findings))
    }
  }

  if by_then.is_empty() and have_lapsed(found, end_of_wait) {
    aging.stays_closed(household.date, end_of_wait, household, procedure, findings)
  } else {
    prove every given: Status {
      if agrees_with(given, found + by_then) { given == :blocked }
    }
  }
}
