// Finds everything that keeps the client out of a procedure, and when that will end.
part proofs/barriers

import time { Date }
import ./aging { is_not_closed, is_under_max }
import ./budget { Budget }
import ./comparison { Comparison, above, below }
import ./debts { DebtOutcome }
import ./eligibility
import ./findings { Findings }
import ./household { EarlierRelief, Household }
import ./tables { Entry, Procedure }
import ./transactions { Flag }
import ./values { Amount, Name }

pub data Barrier {
  cause: Cause,
  lapses_on: Date? = none,  // the first day without it, if waiting is enough
}

pub type Cause =
  | age_unknown(Name)  // a debt with no date, which could close the option once it's covered
  | nothing_covered
  | debt_too_small(Comparison)
  | debt_too_large(Comparison)
  | debt_too_large_by_then(Comparison)  // on the last day that another barrier lapses
  | too_much_unprotected(Comparison)
  | barred_belonging(Name)
  | income_too_high(Comparison)
  | surplus_too_low(Comparison)
  | surplus_too_high(Comparison)
  | residence_unknown
  | residence_too_short
  | earlier_relief(EarlierRelief)
  | flagged(Dealings)
  | unaffordable(Comparison)  // the minimum payments, and what the surplus can pay
  | unaffordable_by_then(Comparison)

pub data Dealings { review: Name, party: Name }

// A date assumes that nothing but the date changes.
pub type Status = available | opens_on(Date) | blocked

pub fn Status.has_opened_by(self, day: Date) -> Bool {
  match self {
    :available => true
    :opens_on(first) => first <= day
    :blocked => false
  }
}

// Returns the barriers in the order that the report lists them.
internal fn find(household: Household, procedure: Procedure, findings: Findings) -> List<Barrier> {
  proved require findings.is_for(household, procedure)
  claim every given: Status {
    if agrees_with(given, result) {
      eligibility.gives_first_open_day(
        given, household, procedure, findings.unprotected, findings.budget,
      )
    }
  }

  claim every given: Status {
    if agrees_with(given, result) {
      opens_until_closed(given, household, procedure, findings)
        and (given == :blocked or is_not_closed(household.date, household, procedure, findings))
    }
  }

  of_dates = aging.debts_needing_dates(household, procedure, findings)
    .map(name => Barrier { cause: :age_unknown(name) })
  of_entry = entry_barriers(household, procedure, findings)
  end_of_wait = of_entry.filter_map(barrier => barrier.lapses_on).max() else household.date
  after_wait = barriers_after_wait(end_of_wait, household, procedure, findings)
  of_payments = payment_barriers(procedure, findings)
  proof add_undated(of_dates, of_entry, household, procedure, findings)
  proof aging.stays_closed(household.date, end_of_wait, household, procedure, findings)
  proof settle_status(
    end_of_wait,
    of_dates + of_entry,
    after_wait + of_payments,
    household,
    procedure,
    findings,
  )
  of_dates + of_entry + after_wait + of_payments
}

internal fn status(found: [Barrier]) -> Status {
  claim agrees_with(result, found)

  if found.any(barrier => barrier.lapses_on is none) { return :blocked }
  last = found.filter_map(barrier => barrier.lapses_on).max() else return :available
  :opens_on(last)
}

// Tests the procedure's `entry` conditions and its reviews, on the day of the screening.
fn entry_barriers(household: Household, procedure: Procedure, findings: Findings) -> List<Barrier> {
  proved require findings.is_for(household, procedure)
  claim all_stand(result, household.date)
  claim every day: Date {
    if day >= household.date { explains_entry(result, day, household, procedure, findings) }
  }

  proof debts.promises_add_up(household.date, findings.debts, household, procedure)
  entry = procedure.entry
  var found = debt_barriers(household, entry, findings.debts)
  spec of_debts = found
  of_means = belonging_barriers(household, entry, findings.unprotected)
    + budget_barriers(household, entry, findings.budget)
  of_history = history_barriers(household, entry)
  of_flags = flag_barriers(findings.flags)
  found.extend(of_means)
  found.extend(of_history)
  found.extend(of_flags)
  prove every day: Date {
    if day >= household.date { explains_entry(found, day, household, procedure, findings) }
  } by {
    debts.promises_add_up(day, findings.debts, household, procedure)
    debts.promises_only_grow(household.date, day, findings.debts)
    transactions.flags_say_what_bars_entry(day, findings.flags, household, procedure)
    lapse_together(of_debts, of_means, day)
    lapse_together(of_debts + of_means, of_history, day)
    lapse_together(of_debts + of_means + of_history, of_flags, day)
    never_lapse(of_means, day)
    prove have_lapsed(of_flags, day) == not transactions.bars_entry_on(day, household, procedure)
    prove have_lapsed(of_history, day) == eligibility.has_waited(day, household, entry)
    prove if is_under_max(day, household, entry, findings.debts) {
      is_under_max(household.date, household, entry, findings.debts)
    }
  }

  found
}

fn debt_barriers(household: Household, entry: Entry, outcomes: [DebtOutcome]) -> List<Barrier> {
  proved require debts.promised_total(household.date, outcomes)
    == outcomes.sum(debt => debt.covered)
  claim all_stand(result, household.date)
  claim every day: Date {
    if day >= household.date {
      have_lapsed(result, day)
        == (eligibility.has_enough_debt(debts.promised_total(day, outcomes), household, entry)
          and is_under_max(household.date, household, entry, outcomes))
    }
  }

  covered = outcomes.sum(debt => debt.covered)
  counted = match entry.debt_counted {
    :covered => covered
    :all =>
      household.debts.filter(debt => debt.borrowers.has(household.client)).sum(debt => debt.balance)
  }

  prove every day: Date {
    if day >= household.date { debts.promised_total(day, outcomes) >= covered }
  } by {
    debts.promises_only_grow(household.date, day, outcomes)
  }

  var found = List<Barrier>()
  if covered == 0 {
    found.push(Barrier { cause: :nothing_covered, lapses_on: debts.day_cover_passes(0, outcomes) })
  }

  if below(counted, entry.min_debt) is some(gap) {
    lapses_on = match entry.debt_counted {
      :covered => debts.day_cover_passes(gap.limit - 0.01, outcomes)
      :all => none
    }

    found.push(Barrier { cause: :debt_too_small(gap), lapses_on })
  }

  if above(counted, entry.max_debt) is some(gap) {
    found.push(Barrier { cause: :debt_too_large(gap) })
  }

  found
}

fn belonging_barriers(household: Household, entry: Entry, unprotected: Amount) -> List<Barrier> {
  claim result.all(barrier => barrier.lapses_on is none)
  claim result.is_empty() == eligibility.owns_little_enough(unprotected, household, entry)

  var found = List<Barrier>()
  if above(unprotected, entry.max_unprotected) is some(gap) {
    found.push(Barrier { cause: :too_much_unprotected(gap) })
  }

  for belonging in household.belongings {
    if entry.barred_belongings.has(belonging.kind) and belonging.owners.has(household.client) {
      found.push(Barrier { cause: :barred_belonging(belonging.name) })
    }
  }

  found
}

fn budget_barriers(household: Household, entry: Entry, budget: Budget) -> List<Barrier> {
  claim result.all(barrier => barrier.lapses_on is none)
  claim result.is_empty() == eligibility.has_fitting_budget(budget, household, entry)

  max_income = entry.max_income.map(scale => scale.amount_for(household.members))
  var causes = List<Cause>()
  if above(budget.income, max_income) is some(gap) { causes.push(:income_too_high(gap)) }
  if below(budget.surplus, entry.min_surplus) is some(gap) { causes.push(:surplus_too_low(gap)) }
  if above(budget.surplus, entry.max_surplus) is some(gap) { causes.push(:surplus_too_high(gap)) }
  causes.map(cause => Barrier { cause })
}

fn history_barriers(household: Household, entry: Entry) -> List<Barrier> {
  claim all_stand(result, household.date)
  claim every day: Date {
    if day >= household.date {
      have_lapsed(result, day) == eligibility.has_waited(day, household, entry)
    }
  }

  client = household.members.first_where(member => member.name == household.client)
    else panic("validation found the client")

  var found = List<Barrier>()
  if entry.residence is some(period) {
    match client.resident_since {
      none => found.push(Barrier { cause: :residence_unknown })
      some(since) => if not period.has_lapsed(since, household.date) {
        found.push(Barrier { cause: :residence_too_short, lapses_on: period.lapses_on(since) })
      }
    }
  }

  for done, relief in client.earlier_relief {
    invariant all_stand(found, household.date)
    invariant every day: Date {
      if day >= household.date {
        have_lapsed(found, day)
          == (eligibility.has_lived_here(day, client, entry)
            and client.earlier_relief[..done].all(
              earlier => eligibility.has_waited_after(earlier, day, entry)
            ))
      }
    }

    wait = entry.waits.first_where(rule => rule.after.has(relief.kind)) else continue
    if wait.lasts.has_lapsed(relief.date, household.date) { continue }
    lapses_on = wait.lasts.lapses_on(relief.date)
    found.push(Barrier { cause: :earlier_relief(relief), lapses_on })
  }

  found
}

fn flag_barriers(flags: [Flag]) -> List<Barrier> {
  claim every day: Date {
    have_lapsed(result, day) == not flags.any(flag => flag.blocks_entry and flag.stands_on(day))
  }

  claim every day: Date {
    if flags.all(flag => flag.stands_on(day)) { all_stand(result, day) }
  }

  flags.filter(flag => flag.blocks_entry).map(flag_barrier)
}

fn flag_barrier(flag: Flag) -> Barrier {
  dealings = Dealings { review: flag.review, party: flag.party }
  Barrier { cause: :flagged(dealings), lapses_on: flag.lapses_on }
}

// Debts age into cover during a wait, and can close the option before it's over.
fn barriers_after_wait(
  end_of_wait: Date,
  household: Household,
  procedure: Procedure,
  findings: Findings,
) -> List<Barrier> {
  proved require findings.is_for(household, procedure)
  proved require end_of_wait >= household.date
  claim result.all(barrier => barrier.lapses_on is none)
  claim if is_not_closed(household.date, household, procedure, findings) {
    result.is_empty() == is_not_closed(end_of_wait, household, procedure, findings)
  }

  overruns = aging.overruns_on(end_of_wait, household, procedure, findings)
  var causes = List<Cause>()
  if overruns.debt is some(gap) { causes.push(:debt_too_large_by_then(gap)) }
  if overruns.payments is some(gap) { causes.push(:unaffordable_by_then(gap)) }
  causes.map(cause => Barrier { cause })
}

fn payment_barriers(procedure: Procedure, findings: Findings) -> List<Barrier> {
  gap = findings.unaffordable(findings.cover, procedure) else return []
  [Barrier { cause: :unaffordable(gap) }]
}

pub spec fn agrees_with(given: Status, found: [Barrier]) -> Bool {
  match given {
    :available => found.is_empty()
    :opens_on(day) => found.any(barrier => barrier.lapses_on == day)
      and found.all(barrier => barrier.lapses_on is some(lapse) and lapse <= day)
    :blocked => found.any(barrier => barrier.lapses_on is none)
  }
}
