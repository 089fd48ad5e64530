// Finds everything that keeps the client out of a procedure, and when that will end.
part proofs/barriers

import time { Date }
import ./belongings { BelongingOutcome }
import ./budget { Budget }
import ./comparison { Comparison, above, below }
import ./debts { Cover, DebtOutcome }
import ./eligibility
import ./findings { Findings }
import ./household { EarlierRelief, Household }
import ./payments
import ./tables { Cost, Entry, Procedure }
import ./transactions { Flag }
import ./values { Amount, Money, Name }

pub data Barrier {
  cause: Cause,
  lapses_on: Date? = none,  // the first day without it, if waiting is enough
}

pub type Cause =
  | age_unknown(Name)  // a debt with no date, which could close the option once it's covered
  | nothing_covered
  | debt_too_small(Comparison)
  | debt_too_large(Comparison)
  | debt_too_large_by_then(Comparison)  // on the last day that another barrier lapses
  | too_much_unprotected(Comparison)
  | barred_belonging(Name)
  | income_too_high(Comparison)
  | surplus_too_low(Comparison)
  | surplus_too_high(Comparison)
  | residence_unknown
  | residence_too_short
  | earlier_relief(EarlierRelief)
  | flagged(Dealings)
  | unaffordable(Comparison)  // the minimum payments, and what the surplus can pay
  | unaffordable_by_then(Comparison)

pub data Dealings { review: Name, party: Name }

// A date assumes that nothing but the date changes.
pub type Status = available | opens_on(Date) | blocked

pub fn Status.has_opened_by(self, day: Date) -> Bool {
  match self {
    :available => true
    :opens_on(first) => first <= day
    :blocked => false
  }
}

// The day that debts which age into cover close an option, and how they do.
pub data Closing { day: Date, reason: ClosingReason }
pub type ClosingReason = debt_too_large | unaffordable

internal fn find(household: Household, procedure: Procedure, findings: Findings) -> List<Barrier> {
  proved require findings.is_for(household, procedure)
  spec unprotected = findings.belongings.sum(outcome => outcome.unprotected)
  claim every given: Status {
    if agrees_with(given, result) {
      eligibility.is_true(given, household, procedure, unprotected, findings.budget)
    }
  }

  claim every given: Status {
    if agrees_with(given, result) {
      opens_until_closed(given, household, procedure, findings)
        and (given == :blocked or is_not_closed(household.date, household, procedure, findings))
    }
  }

  found = barriers_today(household, procedure, findings)
  end_of_wait = found.filter_map(barrier => barrier.lapses_on).max() else household.date
  by_then = barriers_by_then(end_of_wait, household, procedure, findings)
  proof settle_status(end_of_wait, found, by_then, household, procedure, findings)
  found + by_then
}

// Debts age into cover during a wait, and can close the option before it's over. The minimum
// payments are tested here for today too, since their barrier always comes last.
fn barriers_by_then(
  day: Date,
  household: Household,
  procedure: Procedure,
  findings: Findings,
) -> List<Barrier> {
  proved require findings.is_for(household, procedure)
  proved require day >= household.date
  claim result.all(barrier => barrier.lapses_on is none)
  claim if is_under_max(household.date, household, procedure.entry, findings.debts) {
    result.is_empty() == is_not_closed(day, household, procedure, findings)
  }

  proof stays_closed(household.date, day, household, procedure, findings)
  var found = List<Barrier>()
  later = Cover.on(day, findings.debts, household, procedure)
  if newly_too_large(later, findings.cover, procedure.entry) is some(gap) {
    found.push(Barrier { cause: :debt_too_large_by_then(gap) })
  }

  if findings.unaffordable(findings.cover, procedure) is some(gap) {
    found.push(Barrier { cause: :unaffordable(gap) })
  } else if findings.unaffordable(later, procedure) is some(gap) {
    found.push(Barrier { cause: :unaffordable_by_then(gap) })
  }

  found
}

// Compares a later cover with `max_debt`, if that's met today and wouldn't be then.
fn newly_too_large(later: Cover, today: Cover, entry: Entry) -> Comparison? {
  if entry.debt_counted == :all or above(today.total, entry.max_debt) is not none { return none }
  above(later.total, entry.max_debt)
}

// Returns all of today's barriers but the one about payments.
fn barriers_today(household: Household, procedure: Procedure, findings: Findings) -> List<Barrier> {
  proved require findings.is_for(household, procedure)
  claim all_stand(result, household.date)
  claim every day: Date {
    if day >= household.date { explains(result, day, household, procedure, findings) }
  }

  proof debts.promises_add_up(household.date, findings.debts, household, procedure)
  entry = procedure.entry
  var found = age_barriers(household, procedure, findings)
  spec of_ages = found
  of_debts = debt_barriers(household, entry, findings.debts)
  of_means = belonging_barriers(household, entry, findings.belongings)
    + budget_barriers(household, entry, findings.budget)
  of_history = history_barriers(household, entry)
  of_flags = flag_barriers(findings.flags)
  found.extend(of_debts)
  found.extend(of_means)
  found.extend(of_history)
  found.extend(of_flags)
  prove every day: Date {
    if day >= household.date { explains(found, day, household, procedure, findings) }
  } by {
    debts.promises_add_up(day, findings.debts, household, procedure)
    debts.cover_only_grows(household.date, day, findings.debts)
    stays_closed(household.date, day, household, procedure, findings)
    prove if is_not_closed(day, household, procedure, findings) {
      of_ages.is_empty() == needs_no_dates(household, procedure, findings)
    }

    transactions.flags_say_what_bars_entry(day, findings.flags, household, procedure)
    lapse_together(of_ages, of_debts, day)
    lapse_together(of_ages + of_debts, of_means, day)
    lapse_together(of_ages + of_debts + of_means, of_history, day)
    lapse_together(of_ages + of_debts + of_means + of_history, of_flags, day)
    never_lapse(of_ages, day)
    never_lapse(of_means, day)
    prove have_lapsed(of_flags, day) == not transactions.bars_entry_on(day, household, procedure)
    prove have_lapsed(of_history, day) == eligibility.has_waited(day, household, entry)
    prove if is_under_max(day, household, entry, findings.debts) {
      is_under_max(household.date, household, entry, findings.debts)
    }
  }

  found
}

internal fn status(found: [Barrier]) -> Status {
  claim agrees_with(result, found)

  if found.any(barrier => barrier.lapses_on is none) { return :blocked }
  last = found.filter_map(barrier => barrier.lapses_on).max() else return :available
  :opens_on(last)
}

// Returns when and why waiting would close the option, unless it never opens.
internal fn closing(
  given: Status,
  household: Household,
  procedure: Procedure,
  findings: Findings,
) -> Closing? {
  proved require findings.is_for(household, procedure)
  proved require given == :blocked or is_not_closed(household.date, household, procedure, findings)
  claim if given == :blocked {
    result is none
  } else {
    every day: Date {
      if day >= household.date {
        (result is some(first) and first.day <= day)
          == not is_not_closed(day, household, procedure, findings)
      }
    }
  }

  if given == :blocked { return none }
  too_large = day_debt_too_large(household, procedure.entry, findings.debts)
  if day_unaffordable(household, procedure, findings) is some(day) {
    if not (too_large is some(first) and first <= day) {
      return Closing { day, reason: :unaffordable }
    }
  }

  Closing { day: try too_large, reason: :debt_too_large }
}

fn day_debt_too_large(household: Household, entry: Entry, outcomes: [DebtOutcome]) -> Date? {
  proved require debts.promised_total(household.date, outcomes)
    == outcomes.sum(debt => debt.covered)
  proved require is_under_max(household.date, household, entry, outcomes)
  claim every day: Date {
    (result is some(first) and first <= day) == not is_under_max(day, household, entry, outcomes)
  }

  if entry.debt_counted == :all { return none }
  day_cover_passes(try entry.max_debt, outcomes)
}

// The minimum is beyond reach once the debts that have to be paid in full come to more than the
// longest term leaves after the charge. Those are the priority debts, or else all of them if the
// client keeps belongings that cost more than that term can pay.
fn day_unaffordable(household: Household, procedure: Procedure, findings: Findings) -> Date? {
  proved require findings.is_for(household, procedure)
  proved require can_pay_on(household.date, household, procedure, findings)
  claim every day: Date {
    if day >= household.date {
      (result is some(first) and first <= day)
        == not can_pay_on(day, household, procedure, findings)
    }
  }

  plan = try findings.plan(procedure)
  if plan.fate == :sold { return none }

  for_every_debt = payments.before_charge(household.debts.sum(debt => debt.balance), plan.cost)
  reach = plan.surplus_over(plan.cost.longest_term(), for_every_debt)
  for_lenders = reach - payments.charge_on(reach, plan.cost)
  priority = debts.of_kinds(plan.cost.priority, findings.debts, household)
  in_full = if plan.fate == :paid_for and plan.unprotected > reach {
    findings.debts
  } else {
    priority
  }

  prove every day: Date {
    if day >= household.date {
      can_pay_on(day, household, procedure, findings)
        == (debts.promised_total(day, in_full) <= for_lenders)
    }
  } by {
    debts.promises_add_up(day, findings.debts, household, procedure)
    debts.promises_of_kinds_add_up(day, plan.cost.priority, findings.debts, household, procedure)
    is_within_reach(day, reach, plan.cost, household, procedure, findings)
  }

  proof debts.promises_add_up(household.date, findings.debts, household, procedure)
  proof debts.nothing_is_added_yet(priority, findings.debts, household, procedure)
  day_cover_passes(for_lenders, in_full)
}

pub spec fn agrees_with(given: Status, found: [Barrier]) -> Bool {
  match given {
    :available => found.is_empty()
    :opens_on(day) => found.any(barrier => barrier.lapses_on == day)
      and found.all(barrier => barrier.lapses_on is some(lapse) and lapse <= day)
    :blocked => found.any(barrier => barrier.lapses_on is none)
  }
}

// A debt with no date is shown as surviving, but may really be covered, today or on any later day.
fn age_barriers(household: Household, procedure: Procedure, findings: Findings) -> List<Barrier> {
  proved require findings.is_for(household, procedure)
  claim result.all(barrier => barrier.lapses_on is none)
  claim if is_not_closed(household.date, household, procedure, findings) {
    result.is_empty() == needs_no_dates(household, procedure, findings)
  }

  var found = List<Barrier>()
  for at, debt in household.debts {
    invariant found.is_empty()
      == not any done in 0..at { debts.may_hide_cover_of(done, household, procedure) }

    if debt.owed_since is none and findings.eventual_cover[at] > findings.debts[at].covered {
      found.push(Barrier { cause: :age_unknown(debt.name) })
    }
  }

  if found.is_empty() or would_age_past_a_limit(household, procedure, findings) {
    found
  } else {
    []
  }
}

// Returns whether the eventual cover would break a limit that's met today.
fn would_age_past_a_limit(household: Household, procedure: Procedure, findings: Findings) -> Bool {
  proved require findings.is_for(household, procedure)
  spec unprotected = findings.belongings.sum(outcome => outcome.unprotected)
  claim if is_not_closed(household.date, household, procedure, findings) {
    result == not eligibility.never_closes(household, procedure, unprotected, findings.budget)
  }

  eventual = Cover.of(findings.eventual_cover, household, procedure)
  prove eventual.total == debts.eventual_total(household, procedure)
  prove if procedure.cost is some(cost) {
    eventual.priority == debts.eventual_total_of_kinds(cost.priority, household, procedure)
  }

  proof debts.promises_add_up(household.date, findings.debts, household, procedure)
  if newly_too_large(eventual, findings.cover, procedure.entry) is not none { return true }
  findings.unaffordable(findings.cover, procedure) is none
    and findings.unaffordable(eventual, procedure) is not none
}

fn debt_barriers(household: Household, entry: Entry, outcomes: [DebtOutcome]) -> List<Barrier> {
  proved require debts.promised_total(household.date, outcomes)
    == outcomes.sum(debt => debt.covered)
  claim all_stand(result, household.date)
  claim every day: Date {
    if day >= household.date {
      have_lapsed(result, day)
        == (eligibility.has_enough_debt(debts.promised_total(day, outcomes), household, entry)
          and is_under_max(household.date, household, entry, outcomes))
    }
  }

  covered = outcomes.sum(debt => debt.covered)
  counted = match entry.debt_counted {
    :covered => covered
    :all =>
      household.debts.filter(debt => debt.borrowers.has(household.client)).sum(debt => debt.balance)
  }

  prove every day: Date {
    if day >= household.date { debts.promised_total(day, outcomes) >= covered }
  } by {
    debts.cover_only_grows(household.date, day, outcomes)
  }

  var found = List<Barrier>()
  if covered == 0 {
    found.push(Barrier { cause: :nothing_covered, lapses_on: day_cover_passes(0, outcomes) })
  }

  if below(counted, entry.min_debt) is some(gap) {
    lapses_on = match entry.debt_counted {
      :covered => day_cover_passes(gap.limit - 0.01, outcomes)
      :all => none
    }

    found.push(Barrier { cause: :debt_too_small(gap), lapses_on })
  }

  if above(counted, entry.max_debt) is some(gap) {
    found.push(Barrier { cause: :debt_too_large(gap) })
  }

  found
}

fn day_cover_passes(limit: Money, outcomes: [DebtOutcome]) -> Date? {
  proved require outcomes.sum(debt => debt.covered) <= limit
  claim every day: Date {
    (result is some(first) and first <= day) == (debts.promised_total(day, outcomes) > limit)
  }

  var covered: Money = outcomes.sum(debt => debt.covered)
  additions = debts.later_cover(outcomes)
  for at, (day, amount) in additions {
    invariant covered <= limit

    covered += amount
    if covered > limit {
      prove every other: Date {
        (day <= other) == (debts.promised_total(other, outcomes) > limit)
      } by {
        added_around(other, additions, at)
      }

      return day
    }
  }

  none
}

fn belonging_barriers(
  household: Household,
  entry: Entry,
  outcomes: [BelongingOutcome],
) -> List<Barrier> {
  claim result.all(barrier => barrier.lapses_on is none)
  claim result.is_empty() == eligibility.owns_little_enough(
    outcomes.sum(outcome => outcome.unprotected),
    household,
    entry,
  )

  var found = List<Barrier>()
  if above(outcomes.sum(outcome => outcome.unprotected), entry.max_unprotected) is some(gap) {
    found.push(Barrier { cause: :too_much_unprotected(gap) })
  }

  for belonging in household.belongings {
    if entry.barred_belongings.has(belonging.kind) and belonging.owners.has(household.client) {
      found.push(Barrier { cause: :barred_belonging(belonging.name) })
    }
  }

  found
}

fn budget_barriers(household: Household, entry: Entry, budget: Budget) -> List<Barrier> {
  claim result.all(barrier => barrier.lapses_on is none)
  claim result.is_empty() == eligibility.has_fitting_budget(budget, household, entry)

  max_income = entry.max_income.map(scale => scale.amount_for(household.members))
  var causes = List<Cause>()
  if above(budget.income, max_income) is some(gap) { causes.push(:income_too_high(gap)) }
  if below(budget.surplus, entry.min_surplus) is some(gap) { causes.push(:surplus_too_low(gap)) }
  if above(budget.surplus, entry.max_surplus) is some(gap) { causes.push(:surplus_too_high(gap)) }
  causes.map(cause => Barrier { cause })
}

fn history_barriers(household: Household, entry: Entry) -> List<Barrier> {
  claim all_stand(result, household.date)
  claim every day: Date {
    if day >= household.date {
      have_lapsed(result, day) == eligibility.has_waited(day, household, entry)
    }
  }

  client = household.members.first_where(member => member.name == household.client)
    else panic("validation found the client")

  var found = List<Barrier>()
  if entry.residence is some(period) {
    match client.resident_since {
      none => found.push(Barrier { cause: :residence_unknown })
      some(since) => if not period.has_lapsed(since, household.date) {
        found.push(Barrier { cause: :residence_too_short, lapses_on: period.lapses_on(since) })
      }
    }
  }

  for done, relief in client.earlier_relief {
    invariant all_stand(found, household.date)
    invariant every day: Date {
      if day >= household.date {
        have_lapsed(found, day)
          == (eligibility.has_lived_here(day, client, entry)
            and client.earlier_relief[..done].all(
              earlier => eligibility.has_waited_after(earlier, day, entry)
            ))
      }
    }

    wait = entry.waits.first_where(rule => rule.after.has(relief.kind)) else continue
    if wait.lasts.has_lapsed(relief.date, household.date) { continue }
    lapses_on = wait.lasts.lapses_on(relief.date)
    found.push(Barrier { cause: :earlier_relief(relief), lapses_on })
  }

  found
}

fn flag_barriers(flags: [Flag]) -> List<Barrier> {
  claim every day: Date {
    have_lapsed(result, day) == not flags.any(flag => flag.blocks_entry and flag.stands_on(day))
  }

  claim every day: Date {
    if flags.all(flag => flag.stands_on(day)) { all_stand(result, day) }
  }

  flags.filter(flag => flag.blocks_entry).map(flag_barrier)
}

fn flag_barrier(flag: Flag) -> Barrier {
  dealings = Dealings { review: flag.review, party: flag.party }
  Barrier { cause: :flagged(dealings), lapses_on: flag.lapses_on }
}
