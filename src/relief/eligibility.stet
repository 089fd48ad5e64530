// Says who may enter a procedure on a given day, for claims. It never looks at a barrier or a flag,
// so a status that's true by these rules is true however the barriers were found.
import time { Date }
import ./barriers { Status }
import ./budget { Budget }
import ./charges
import ./coverage
import ./household { EarlierRelief, Household, Member }
import ./tables { Cost, Entry, Fate, Procedure }
import ./transactions
import ./values { Money }

// The status gives the first day, from the screening's on, that the client may enter.
pub spec fn gives_first_open_day(
  status: Status,
  household: Household,
  procedure: Procedure,
  unprotected: Money,
  budget: Budget,
) -> Bool {
  match status {
    :available => may_enter(household.date, household, procedure, unprotected, budget)
    :opens_on(first) => first > household.date
      and may_enter(first, household, procedure, unprotected, budget)
      and every day: Date {
        if household.date <= day and day < first {
          not may_enter(day, household, procedure, unprotected, budget)
        }
      }
    :blocked => every day: Date {
      if household.date <= day {
        not may_enter(day, household, procedure, unprotected, budget)
      }
    }
  }
}

pub spec fn may_enter(
  day: Date,
  household: Household,
  procedure: Procedure,
  unprotected: Money,
  budget: Budget,
) -> Bool {
  opaque
  covered = coverage.total_cover_on(day, household, procedure)
  has_enough_debt(covered, household, procedure.entry)
    and has_little_enough_debt(covered, household, procedure.entry)
    and owns_little_enough(unprotected, household, procedure.entry)
    and has_fitting_budget(budget, household, procedure.entry)
    and has_waited(day, household, procedure.entry)
    and not transactions.bars_entry_on(day, household, procedure)
    and can_pay(day, household, procedure, unprotected, budget)
    and if coverage.may_hide_cover(household, procedure) {
      never_closes(household, procedure, unprotected, budget)
    }
}

// `max_debt` is met, and the minimum can be paid, once every debt that can age into cover has.
pub spec fn never_closes(
  household: Household,
  procedure: Procedure,
  unprotected: Money,
  budget: Budget,
) -> Bool {
  opaque
  covered = coverage.eventual_total(household, procedure)
  has_little_enough_debt(covered, household, procedure.entry)
    and if procedure.cost is some(cost) {
      priority = coverage.eventual_total_of_kinds(cost.priority, household, procedure)
      minimum_for(covered, priority, unprotected, procedure.unprotected_belongings, cost)
        <= max(budget.surplus, 0) * (cost.max_months else cost.months)
    }
}

pub spec fn has_enough_debt(covered: Money, household: Household, entry: Entry) -> Bool {
  covered > 0
    and if entry.min_debt is some(least) { counted_debt(covered, household, entry) >= least }
}

pub spec fn has_little_enough_debt(covered: Money, household: Household, entry: Entry) -> Bool {
  if entry.max_debt is some(most) { counted_debt(covered, household, entry) <= most }
}

spec fn counted_debt(covered: Money, household: Household, entry: Entry) -> Money {
  match entry.debt_counted {
    :covered => covered
    :all => household.debts.sum(debt => if debt.borrowers.has(household.client) {
      debt.balance
    } else {
      0
    })
  }
}

pub spec fn owns_little_enough(unprotected: Money, household: Household, entry: Entry) -> Bool {
  (if entry.max_unprotected is some(most) { unprotected <= most })
    and every item in household.belongings {
      if item.owners.has(household.client) { not entry.barred_belongings.has(item.kind) }
    }
}

pub spec fn has_fitting_budget(budget: Budget, household: Household, entry: Entry) -> Bool {
  (if entry.max_income is some(scale) {
    budget.income <= scale.exact_amount_for(household.members)
  })
    and (if entry.min_surplus is some(least) { budget.surplus >= least })
    and if entry.max_surplus is some(most) { budget.surplus <= most }
}

pub spec fn has_waited(day: Date, household: Household, entry: Entry) -> Bool {
  client =
    household.members.first_where(member => member.name == household.client) else return false
  has_lived_here(day, client, entry)
    and client.earlier_relief.all(relief => has_waited_after(relief, day, entry))
}

pub spec fn has_lived_here(day: Date, client: Member, entry: Entry) -> Bool {
  if entry.residence is some(period) {
    client.resident_since is some(since) and period.is_over(since, day)
  }
}

// Valid tables have at most one wait for each kind of relief.
pub spec fn has_waited_after(relief: EarlierRelief, day: Date, entry: Entry) -> Bool {
  if entry.waits.first_where(wait => wait.after.has(relief.kind)) is some(wait) {
    wait.lasts.is_over(relief.date, day)
  }
}

// The longest term of surplus pays the minimum, for a client who applies on this day.
pub spec fn can_pay(
  day: Date,
  household: Household,
  procedure: Procedure,
  unprotected: Money,
  budget: Budget,
) -> Bool {
  if procedure.cost is some(cost) {
    minimum_on(day, household, procedure, cost, unprotected)
      <= max(budget.surplus, 0) * (cost.max_months else cost.months)
  }
}

pub spec fn minimum_on(
  day: Date,
  household: Household,
  procedure: Procedure,
  cost: Cost,
  unprotected: Money,
) -> Money {
  covered = coverage.total_cover_on(day, household, procedure)
  priority = coverage.cover_of_kinds_on(day, cost.priority, household, procedure)
  minimum_for(covered, priority, unprotected, procedure.unprotected_belongings, cost)
}

pub spec fn minimum_for(
  covered: Money,
  priority: Money,
  unprotected: Money,
  fate: Fate,
  cost: Cost,
) -> Money {
  needed: Money = match fate {
    :sold => return 0
    :kept => charges.least_to_pay(priority, cost)
    :paid_for => max(charges.least_to_pay(priority, cost), unprotected)
  }

  min(needed, charges.least_to_pay(covered, cost))
}

// Waiting never makes a plan affordable.
pub proof fn minimum_only_grows(
  day: Date,
  later: Date,
  household: Household,
  procedure: Procedure,
  unprotected: Money,
  budget: Budget,
) {
  claim if day <= later and can_pay(later, household, procedure, unprotected, budget) {
    can_pay(day, household, procedure, unprotected, budget)
  }

  if procedure.cost is some(cost) {
    coverage.cover_only_grows(day, later, cost.priority, household, procedure)
    charges.more_owed_takes_more(
      coverage.total_cover_on(day, household, procedure),
      coverage.total_cover_on(later, household, procedure),
      cost,
    )
    charges.more_owed_takes_more(
      coverage.cover_of_kinds_on(day, cost.priority, household, procedure),
      coverage.cover_of_kinds_on(later, cost.priority, household, procedure),
      cost,
    )
  }
}
