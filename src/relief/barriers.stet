// Finds everything that keeps the client out of a procedure, and when that will end.
import time { Date }
import ./belongings { BelongingOutcome }
import ./budget { Budget }
import ./debts { DebtOutcome }
import ./household { EarlierRelief, Household }
import ./tables { Entry }
import ./transactions { Flag }
import ./values { Money, Name }

pub data Barrier {
  cause: Cause,
  lapses_on: Date? = none,  // the first day without it, if waiting is enough
}

pub type Cause =
  | nothing_covered
  | debt_too_small(Comparison)
  | debt_too_large(Comparison)
  | debt_too_large_by_then(Comparison)  // once the other barriers have lapsed
  | too_much_unprotected(Comparison)
  | barred_belonging(Name)
  | income_too_high(Comparison)
  | surplus_too_low(Comparison)
  | surplus_too_high(Comparison)
  | residence_unknown
  | residence_too_short
  | earlier_relief(EarlierRelief)
  | flagged(Dealings)

pub data Comparison { actual: Money, limit: Money }
pub data Dealings { review: Name, party: Name }

// A date assumes that nothing but the date changes.
pub type Status = available | opens_on(Date) | blocked

// What the procedure makes of the household, which its entry conditions are then tested against.
pub data Findings {
  debts: List<DebtOutcome>,
  belongings: List<BelongingOutcome>,
  budget: Budget,
  flags: List<Flag>,
}

internal fn find(household: Household, entry: Entry, findings: Findings) -> List<Barrier> {
  var found = debt_barriers(household, entry, findings.debts)
    + belonging_barriers(household, entry, findings.belongings)
    + budget_barriers(household, entry, findings.budget)
    + history_barriers(household, entry)
    + findings.flags.filter(flag => flag.blocks_entry).map(flag_barrier)

  // Debts age into cover during a wait, and can take the total past the limit before it's over.
  if entry.debt_counted == :covered and status(found) is :opens_on(day) {
    if above(covered_on(day, findings.debts), entry.max_debt) is some(gap) {
      found.push(Barrier { cause: :debt_too_large_by_then(gap) })
    }
  }

  found
}

internal fn status(found: [Barrier]) -> Status {
  claim agrees_with(result, found)

  if found.any(barrier => barrier.lapses_on is none) { return :blocked }
  last = found.filter_map(barrier => barrier.lapses_on).max() else return :available
  :opens_on(last)
}

pub spec fn agrees_with(given: Status, found: [Barrier]) -> Bool {
  match given {
    :available => found.is_empty()
    :opens_on(day) => found.any(barrier => barrier.lapses_on == day)
      and found.all(barrier => barrier.lapses_on is some(lapse) and lapse <= day)
    :blocked => found.any(barrier => barrier.lapses_on is none)
  }
}

fn debt_barriers(household: Household, entry: Entry, outcomes: [DebtOutcome]) -> List<Barrier> {
  covered = outcomes.sum(debt => debt.covered)
  counted = match entry.debt_counted {
    :covered => covered
    :all =>
      household.debts.filter(debt => debt.borrowers.has(household.client)).sum(debt => debt.balance)
  }

  var found = List<Barrier>()
  if covered == 0 {
    found.push(Barrier { cause: :nothing_covered, lapses_on: day_cover_reaches(0.01, outcomes) })
  }

  if below(counted, entry.min_debt) is some(gap) {
    lapses_on = match entry.debt_counted {
      :covered => day_cover_reaches(gap.limit, outcomes)
      :all => none
    }

    found.push(Barrier { cause: :debt_too_small(gap), lapses_on })
  }

  if above(counted, entry.max_debt) is some(gap) {
    found.push(Barrier { cause: :debt_too_large(gap) })
  }

  found
}

fn covered_on(day: Date, outcomes: [DebtOutcome]) -> Money {
  added = debts.later_cover(outcomes).filter(((from, _)) => from <= day)
  outcomes.sum(debt => debt.covered) + added.sum(((_, amount)) => amount)
}

fn day_cover_reaches(wanted: Money, outcomes: [DebtOutcome]) -> Date? {
  var covered: Money = outcomes.sum(debt => debt.covered)
  for (day, amount) in debts.later_cover(outcomes) {
    covered += amount
    if covered >= wanted { return day }
  }

  none
}

fn belonging_barriers(
  household: Household,
  entry: Entry,
  outcomes: [BelongingOutcome],
) -> List<Barrier> {
  var found = List<Barrier>()
  if above(outcomes.sum(outcome => outcome.unprotected), entry.max_unprotected) is some(gap) {
    found.push(Barrier { cause: :too_much_unprotected(gap) })
  }

  for belonging in household.belongings {
    if entry.barred_belongings.has(belonging.kind) and belonging.owners.has(household.client) {
      found.push(Barrier { cause: :barred_belonging(belonging.name) })
    }
  }

  found
}

fn budget_barriers(household: Household, entry: Entry, budget: Budget) -> List<Barrier> {
  max_income = entry.max_income.map(scale => scale.amount_for(household.members))
  var causes = List<Cause>()
  if above(budget.income, max_income) is some(gap) { causes.push(:income_too_high(gap)) }
  if below(budget.surplus, entry.min_surplus) is some(gap) { causes.push(:surplus_too_low(gap)) }
  if above(budget.surplus, entry.max_surplus) is some(gap) { causes.push(:surplus_too_high(gap)) }
  causes.map(cause => Barrier { cause })
}

fn history_barriers(household: Household, entry: Entry) -> List<Barrier> {
  client = household.members.first_where(member => member.name == household.client)
    else panic("validation found the client")

  var found = List<Barrier>()
  if entry.residence is some(period) {
    match client.resident_since {
      none => found.push(Barrier { cause: :residence_unknown })
      some(since) => if not period.has_lapsed(since, household.date) {
        found.push(Barrier { cause: :residence_too_short, lapses_on: period.lapses_on(since) })
      }
    }
  }

  for relief in client.earlier_relief {
    wait = entry.waits.first_where(rule => rule.after.has(relief.kind)) else continue
    if wait.lasts.has_lapsed(relief.date, household.date) { continue }
    lapses_on = wait.lasts.lapses_on(relief.date)
    found.push(Barrier { cause: :earlier_relief(relief), lapses_on })
  }

  found
}

fn flag_barrier(flag: Flag) -> Barrier {
  dealings = Dealings { review: flag.review, party: flag.party }
  Barrier { cause: :flagged(dealings), lapses_on: flag.lapses_on }
}

// An amount that's exactly on a limit meets it.
fn above(actual: Money, most: Money?) -> Comparison? {
  limit = try most
  if actual > limit { Comparison { actual, limit } } else { none }
}

fn below(actual: Money, least: Money?) -> Comparison? {
  limit = try least
  if actual < limit { Comparison { actual, limit } } else { none }
}
