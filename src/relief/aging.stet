// Debts that are too recent today age into cover. That can take the debt that counts past
// `max_debt`, or the minimum payments beyond reach, and either closes an option for good.
part proofs/aging

import time { Date }
import ./charges
import ./comparison { Comparison, above }
import ./coverage
import ./debts { Cover, DebtOutcome }
import ./eligibility
import ./findings { Findings }
import ./household { Household }
import ./payments
import ./tables { Cost, Entry, Procedure }
import ./values { Money, Name }

// The day that debts which age into cover close an option, and how they do.
pub data Closing { day: Date, reason: ClosingReason }
pub type ClosingReason = debt_too_large | unaffordable

// The limits that are met today, and that a later cover would break.
internal data Overruns { debt: Comparison?, payments: Comparison? }

fn Overruns.is_empty(self) -> Bool { @debt is none and @payments is none }

fn overruns(later: Cover, procedure: Procedure, findings: Findings) -> Overruns {
  entry = procedure.entry
  can_pass_max =
    entry.debt_counted == :covered and above(findings.cover.total, entry.max_debt) is none
  is_affordable = findings.unaffordable(findings.cover, procedure) is none
  Overruns {
    debt: if can_pass_max { above(later.total, entry.max_debt) } else { none },
    payments: if is_affordable { findings.unaffordable(later, procedure) } else { none },
  }
}

// Returns the limits that the client would break by waiting for this day.
internal fn overruns_on(
  day: Date,
  household: Household,
  procedure: Procedure,
  findings: Findings,
) -> Overruns {
  proved require findings.is_for(household, procedure)
  proved require day >= household.date
  claim if is_not_closed(household.date, household, procedure, findings) {
    result.is_empty() == is_not_closed(day, household, procedure, findings)
  }

  proof debts.promises_add_up(household.date, findings.debts, household, procedure)
  overruns(Cover.on(day, findings.debts, household, procedure), procedure, findings)
}

// A debt with no date is shown as surviving, but may really be covered, today or on any later day.
// Returns each one that would add to the cover, if the eventual cover would break a limit.
internal fn debts_needing_dates(
  household: Household,
  procedure: Procedure,
  findings: Findings,
) -> List<Name> {
  proved require findings.is_for(household, procedure)
  claim if is_not_closed(household.date, household, procedure, findings) {
    result.is_empty() == needs_no_dates(household, procedure, findings)
  }

  var undated = List<Name>()
  for at, debt in household.debts {
    invariant undated.is_empty()
      == not any done in 0..at { coverage.may_hide_cover_of(done, household, procedure) }

    if debt.owed_since is none and findings.eventual_cover[at] > findings.debts[at].covered {
      undated.push(debt.name)
    }
  }

  if undated.is_empty() or eventual_overruns(household, procedure, findings).is_empty() {
    return []
  }

  undated
}

// Returns the limits that would be broken once every debt that can age into cover has done so.
fn eventual_overruns(household: Household, procedure: Procedure, findings: Findings) -> Overruns {
  proved require findings.is_for(household, procedure)
  claim if is_not_closed(household.date, household, procedure, findings) {
    result.is_empty()
      == eligibility.never_closes(household, procedure, findings.unprotected, findings.budget)
  }

  eventual = Cover.of(findings.eventual_cover, household, procedure)
  prove eventual.total == coverage.eventual_total(household, procedure)
  prove if procedure.cost is some(cost) {
    eventual.priority == coverage.eventual_total_of_kinds(cost.priority, household, procedure)
  }

  proof debts.promises_add_up(household.date, findings.debts, household, procedure)
  overruns(eventual, procedure, findings)
}

// Returns when and why waiting would close an option that meets both limits today.
internal fn closing(household: Household, procedure: Procedure, findings: Findings) -> Closing? {
  proved require findings.is_for(household, procedure)
  proved require is_not_closed(household.date, household, procedure, findings)
  claim every day: Date {
    if day >= household.date {
      (result is some(first) and first.day <= day)
        == not is_not_closed(day, household, procedure, findings)
    }
  }

  too_large = day_debt_too_large(household, procedure.entry, findings.debts)
  if day_unaffordable(household, procedure, findings) is some(day) {
    if not (too_large is some(first) and first <= day) {
      return Closing { day, reason: :unaffordable }
    }
  }

  Closing { day: try too_large, reason: :debt_too_large }
}

fn day_debt_too_large(household: Household, entry: Entry, outcomes: [DebtOutcome]) -> Date? {
  proved require debts.promised_total(household.date, outcomes)
    == outcomes.sum(debt => debt.covered)
  proved require is_under_max(household.date, household, entry, outcomes)
  claim every day: Date {
    (result is some(first) and first <= day) == not is_under_max(day, household, entry, outcomes)
  }

  if entry.debt_counted == :all { return none }
  debts.day_cover_passes(try entry.max_debt, outcomes)
}

// The minimum is beyond reach once the debts that have to be paid in full come to more than the
// longest term leaves after the charge. Those are the priority debts, or else all of them if the
// client keeps belongings that cost more than that term can pay.
fn day_unaffordable(household: Household, procedure: Procedure, findings: Findings) -> Date? {
  proved require findings.is_for(household, procedure)
  proved require can_pay_on(household.date, household, procedure, findings)
  claim every day: Date {
    if day >= household.date {
      (result is some(first) and first <= day)
        == not can_pay_on(day, household, procedure, findings)
    }
  }

  plan = try findings.plan(procedure)
  if plan.fate == :sold { return none }

  for_every_debt = payments.before_charge(household.debts.sum(debt => debt.balance), plan.cost)
  reach = plan.surplus_over(plan.cost.longest_term(), for_every_debt)
  for_lenders = reach - payments.charge_on(reach, plan.cost)
  priority = debts.of_kinds(plan.cost.priority, findings.debts, household)
  in_full = if plan.fate == :paid_for and plan.unprotected > reach {
    findings.debts
  } else {
    priority
  }

  prove every day: Date {
    if day >= household.date {
      can_pay_on(day, household, procedure, findings)
        == (debts.promised_total(day, in_full) <= for_lenders)
    }
  } by {
    debts.promises_add_up(day, findings.debts, household, procedure)
    debts.promises_of_kinds_add_up(day, plan.cost.priority, findings.debts, household, procedure)
    is_within_reach(day, reach, plan.cost, household, procedure, findings)
  }

  proof debts.promises_add_up(household.date, findings.debts, household, procedure)
  proof debts.nothing_is_added_yet(priority, findings.debts, household, procedure)
  debts.day_cover_passes(for_lenders, in_full)
}
