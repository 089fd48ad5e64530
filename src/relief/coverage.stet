// Says what a procedure's table covers on any day, for claims. It never looks at an outcome.
import time { Date }
import ./equity
import ./household { Debt, Household }
import ./periods
import ./tables { Procedure }
import ./values { Money, Name }

// What the procedure's table covers of a debt, if the client applies on this day.
pub spec fn cover_on(
  day: Date,
  debt: Debt,
  collateral: Money,
  client: Str,
  procedure: Procedure,
) -> Money {
  if not debt.borrowers.has(client) { return 0 }
  rule = procedure.covers.first_where(each_rule => each_rule.kinds.has(debt.kind)) else return 0
  if rule.older_than is some(age) {
    since = debt.owed_since else return 0
    if not age.is_over(since, day) { return 0 }
  }

  if debt.secured_on is none { return debt.balance }
  if procedure.covers_shortfalls { max(debt.balance - collateral, 0) } else { 0 }
}

pub spec fn total_cover_on(day: Date, household: Household, procedure: Procedure) -> Money {
  range_list(0, household.debts.size).sum(at => match household.debts.get(at) {
    some(debt) =>
      cover_on(day, debt, equity.collateral_for(at, household), household.client, procedure)
    none => 0
  })
}

pub spec fn cover_of_kinds_on(
  day: Date,
  kinds: [Name],
  household: Household,
  procedure: Procedure,
) -> Money {
  range_list(0, household.debts.size).sum(at => match household.debts.get(at) {
    some(debt) if kinds.has(debt.kind) =>
      cover_on(day, debt, equity.collateral_for(at, household), household.client, procedure)
    else => 0
  })
}

// What the table covers of a debt in the end, if one that has no date is as old as can be.
pub spec fn eventual_cover_of(at: Int, household: Household, procedure: Procedure) -> Money {
  debt = household.debts.get(at) else return 0
  aged = Debt { ..debt, owed_since: debt.owed_since else periods.first_day }
  cover_on(
    periods.final_day,
    aged,
    equity.collateral_for(at, household),
    household.client,
    procedure,
  )
}

pub spec fn eventual_total(household: Household, procedure: Procedure) -> Money {
  range_list(0, household.debts.size).sum(at => eventual_cover_of(at, household, procedure))
}

pub spec fn eventual_total_of_kinds(
  kinds: [Name],
  household: Household,
  procedure: Procedure,
) -> Money {
  range_list(0, household.debts.size).sum(at => match household.debts.get(at) {
    some(debt) if kinds.has(debt.kind) => eventual_cover_of(at, household, procedure)
    else => 0
  })
}

pub spec fn may_hide_cover(household: Household, procedure: Procedure) -> Bool {
  opaque
  any at in 0..household.debts.size { may_hide_cover_of(at, household, procedure) }
}

// The debt has no date, and would add to the cover if it were old enough.
pub spec fn may_hide_cover_of(at: Int, household: Household, procedure: Procedure) -> Bool {
  debt = household.debts.get(at) else return false
  collateral = equity.collateral_for(at, household)
  debt.owed_since is none
    and eventual_cover_of(at, household, procedure)
      > cover_on(household.date, debt, collateral, household.client, procedure)
}

pub proof fn cover_only_grows(
  day: Date,
  later: Date,
  kinds: [Name],
  household: Household,
  procedure: Procedure,
) {
  claim if day <= later {
    total_cover_on(day, household, procedure) <= total_cover_on(later, household, procedure)
  }

  claim if day <= later {
    cover_of_kinds_on(day, kinds, household, procedure)
      <= cover_of_kinds_on(later, kinds, household, procedure)
  }
}

pub proof fn cover_is_within_balances(
  day: Date,
  kinds: [Name],
  household: Household,
  procedure: Procedure,
) {
  claim 0 <= cover_of_kinds_on(day, kinds, household, procedure)
  claim cover_of_kinds_on(day, kinds, household, procedure)
    <= total_cover_on(day, household, procedure)
  claim total_cover_on(day, household, procedure) <= household.debts.sum(debt => debt.balance)
}
