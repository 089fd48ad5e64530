// Compares two screenings that differ in one thing, such as the day or how the fee is paid.
part of screening

// Spreading the fee never changes what the client pays in all, what any lender gets, or whether and
// when they can apply.
pub proof fn spreading_keeps_the_outcome(
  procedure: Procedure,
  cost: Cost,
  household: Household,
  divided: Equity,
) {
  spec spreading = with_cost(procedure, cost, true)
  spec not_spreading = with_cost(procedure, cost, false)

  require can_screen(spreading, household, divided)
  require screen_for(spreading, household, divided) returns _
  require screen_for(not_spreading, household, divided) returns _

  spec spread = screen_for(spreading, household, divided)
  spec up_front = screen_for(not_spreading, household, divided)
  claim spread.cost?.total == up_front.cost?.total
  claim spread.cost?.debts == up_front.cost?.debts
  claim spread.status == up_front.status and spread.apply_before == up_front.apply_before

  prove spread.belongings == up_front.belongings
  debts.cost_is_ignored(household, spreading, not_spreading, divided)
  open_on_same_days(spread, up_front, procedure, cost, household)
}

spec fn with_cost(procedure: Procedure, cost: Cost, spread_fee: Bool) -> Procedure {
  Procedure { ..procedure, cost: Cost { ..cost, spread_fee } }
}

// Each is open on just the days that the client may enter, and no entry condition reads the fee.
proof fn open_on_same_days(
  spread: ReliefOption,
  up_front: ReliefOption,
  procedure: Procedure,
  cost: Cost,
  household: Household,
) {
  require keeps_the_rules(spread, household, with_cost(procedure, cost, true))
  require keeps_the_rules(up_front, household, with_cost(procedure, cost, false))
  require spread.belongings == up_front.belongings
  claim every day: Date {
    if day >= household.date { spread.is_open_on(day) == up_front.is_open_on(day) }
  }

  claim spread.status == up_front.status and spread.apply_before == up_front.apply_before

  spec spreading = with_cost(procedure, cost, true)
  spec not_spreading = with_cost(procedure, cost, false)
  spec unprotected = spread.unprotected_total()
  prove coverage.may_hide_cover(household, spreading)
    == coverage.may_hide_cover(household, not_spreading)
  prove eligibility.never_closes(household, spreading, unprotected, spread.budget)
    == eligibility.never_closes(household, not_spreading, unprotected, up_front.budget)
  prove every day: Date {
    eligibility.may_enter(day, household, spreading, unprotected, spread.budget)
      == eligibility.may_enter(day, household, not_spreading, unprotected, up_front.budget)
  }
}

// The total that's shown for an option's opening day is what screening on that day gives.
pub proof fn opening_total_is_kept(
  procedure: Procedure,
  household: Household,
  day: Date,
  divided: Equity,
) {
  spec later = Household { ..household, date: day }

  require can_screen(procedure, household, divided)
  require screen_for(procedure, household, divided) returns _
  require screen_for(procedure, later, divided) returns _

  spec now = screen_for(procedure, household, divided)
  spec then = screen_for(procedure, later, divided)
  claim if now.status == :opens_on(day) {
    (now.cost?.total_on_opening else now.cost?.total) == then.cost?.total
  }

  if now.status == :opens_on(day) { priced_alike(now, then, day, procedure, household) }
}

proof fn priced_alike(
  now: ReliefOption,
  then: ReliefOption,
  day: Date,
  procedure: Procedure,
  household: Household,
) {
  spec later = Household { ..household, date: day }
  spec unprotected = now.unprotected_total()

  require keeps_the_rules(now, household, procedure), keeps_the_rules(then, later, procedure)
  require then.unprotected_total() == unprotected
  require now.status == :opens_on(day)

  claim (now.cost?.total_on_opening else now.cost?.total) == then.cost?.total

  prove eligibility.may_enter(day, household, procedure, unprotected, now.budget)
  eligibility.minimum_only_grows(household.date, day, household, procedure, unprotected, now.budget)

  prove costs.is_true_cost(then.cost, then.debts, later, procedure, unprotected, then.budget)
  prove costs.has_true_opening_total(
    now.cost, now.status, household, procedure, unprotected, now.budget,
  )
}
