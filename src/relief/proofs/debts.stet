// The steps from each debt's outcome to the totals that the table covers.
part of debts

// Adds up the amounts for the debts of these kinds.
pub spec fn sum_of_kinds(kinds: [Name], amounts: [Amount], household: Household) -> Money {
  range_list(0, amounts.size).sum(at => match household.debts.get(at) {
    some(debt) if kinds.has(debt.kind) => amounts.get(at) else 0
    else => 0
  })
}

// What the client is told would be covered of the debts of these kinds, among the first `count`.
pub spec fn promised_of_kinds(
  day: Date,
  kinds: [Name],
  outcomes: [DebtOutcome],
  household: Household,
  count: Int,
) -> Money {
  range_list(0, count).sum(at => {
    if household.debts.get(at) is some(debt)
        and outcomes.get(at) is some(outcome)
        and kinds.has(debt.kind) {
      outcome.promised_for(day)
    } else {
      0
    }
  })
}

spec fn added_up_to(day: Date, additions: [(Date, Amount)]) -> Money {
  additions.sum(addition => if addition.0 <= day { addition.1 } else { 0 })
}

spec fn is_earliest_first(additions: [(Date, Amount)]) -> Bool {
  every later in 0..additions.size {
    every at in 0..later { additions[at].0 <= additions[later].0 }
  }
}

proof fn added_around(day: Date, additions: [(Date, Amount)], at: Int) {
  require is_earliest_first(additions), 0 <= at < additions.size
  claim if additions[at].0 <= day {
    added_up_to(day, additions) >= additions[..at + 1].sum(addition => addition.1)
  } else {
    added_up_to(day, additions) <= additions[..at].sum(addition => addition.1)
  }
}

pub proof fn promises_add_up(
  day: Date,
  outcomes: [DebtOutcome],
  household: Household,
  procedure: Procedure,
) {
  require accounts_for_all(outcomes, household, procedure), day >= household.date
  claim promised_total(day, outcomes) == coverage.total_cover_on(day, household, procedure)
  claim promised_total(household.date, outcomes) == outcomes.sum(outcome => outcome.covered)
}

pub proof fn promises_only_grow(day: Date, later: Date, outcomes: [DebtOutcome]) {
  claim if day <= later {
    promised_total(day, outcomes) <= promised_total(later, outcomes)
  }
}

pub proof fn promises_of_kinds_add_up(
  day: Date,
  kinds: [Name],
  outcomes: [DebtOutcome],
  household: Household,
  procedure: Procedure,
) {
  require accounts_for_all(outcomes, household, procedure), day >= household.date
  claim promised_of_kinds(day, kinds, outcomes, household, household.debts.size)
    == coverage.cover_of_kinds_on(day, kinds, household, procedure)
}

pub proof fn nothing_is_added_yet(
  chosen: [DebtOutcome],
  outcomes: [DebtOutcome],
  household: Household,
  procedure: Procedure,
) {
  require accounts_for_all(outcomes, household, procedure)
  require chosen.all(outcome => outcomes.has(outcome))
  claim promised_total(household.date, chosen) == chosen.sum(outcome => outcome.covered)
}

// A procedure's cost has no part in how its debts are classified.
pub proof fn cost_is_ignored(
  household: Household,
  one: Procedure,
  other: Procedure,
  divided: Equity,
) {
  require identical(other, Procedure { ..one, cost: other.cost })
  require divided.is_for(household)
  require household.debts.all(debt => debt.borrowers.all_distinct(name => name))
  require classify(household, one, divided) returns _, classify(household, other, divided) returns _

  claim identical(classify(household, one, divided), classify(household, other, divided))
}
