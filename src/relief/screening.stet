// The library's entry point: screens a household for each procedure in the tables.
part proofs/screening, proofs/dates

import json { Json }
import time { Date }
import ./aging { ClosingReason }
import ./barriers { Barrier, Status }
import ./belongings { BelongingOutcome, ExemptionUse }
import ./budget { Budget }
import ./charges
import ./costs { CostOutcome }
import ./coverage
import ./debts { Cover, DebtOutcome }
import ./eligibility
import ./equity { Equity }
import ./findings { Findings }
import ./household { Debt, Household }
import ./marks
import ./protection
import ./tables { Cost, Entry, Procedure, Tables }
import ./transactions { Flag }
import ./validation
import ./validity
import ./values { Money, Name }

pub data Screening { client: Name, date: Date, total_owed: Money, options: List<ReliefOption> }

pub Screening is Json

// What one procedure would do for the client.
pub data ReliefOption {
  procedure: Name,
  status: Status,
  apply_before: Date?,  // the day that debts which age into cover close the option
  closes_because: ClosingReason?,
  barriers: List<Barrier>,
  covered: Money,
  surviving: Money,
  debts: List<DebtOutcome>,
  belongings: List<BelongingOutcome>,
  exemptions: List<ExemptionUse>,
  may_protect_more: Bool,  // The exemptions for one item had too many combinations to try.
  budget: Budget,
  flags: List<Flag>,
  cost: CostOutcome?,  // none if the procedure has no cost, or it's unaffordable today
}

pub ReliefOption is Json { skip closes_because }

// Returns whether the client may apply on this day, which is the screening's or a later one.
pub fn ReliefOption.is_open_on(self, day: Date) -> Bool {
  @status.has_opened_by(day) and not (@apply_before is some(closing) and closing <= day)
}

// Returns an option for each procedure, in the tables' order. Fails with a
// validation.InputError if the input is inconsistent.
pub fn screen(household: Household, tables: Tables) -> Screening {
  claim succeeds == validity.is_valid(household, tables)
  claim if succeeds {
    result.client == household.client
      and result.date == household.date
      and result.total_owed == household.debts.sum(debt => debt.balance)
      and result.options.size == tables.procedures.size
      and every at, option in result.options {
        keeps_the_rules(option, household, tables.procedures[at])
      }
  }

  // No mark decides whether the client is within the limit on unprotected belongings.
  claim if succeeds {
    every at, procedure in tables.procedures {
      meets_limit(result.options[at], procedure.entry) == marks.meets_limit(
        protection.find(
          household.belongings,
          equity.divide(household).stakes,
          procedure.exemptions,
        ).ledger,
        procedure.entry,
      )
    }
  }

  validation.check(household, tables)
  divided = equity.divide(household)
  Screening {
    client: household.client,
    date: household.date,
    total_owed: household.debts.sum(debt => debt.balance),
    options: tables.procedures.map(procedure => screen_for(procedure, household, divided)),
  }
}

fn screen_for(procedure: Procedure, household: Household, divided: Equity) -> ReliefOption {
  proved require can_screen(procedure, household, divided)
  claim keeps_the_rules(result, household, procedure)
  claim meets_limit(result, procedure.entry) == marks.meets_limit(
    protection.find(household.belongings, divided.stakes, procedure.exemptions).ledger,
    procedure.entry,
  )

  // What's unprotected depends on no date.
  claim result.unprotected_total()
    == marks.apply_exemptions(household.belongings, divided.stakes, procedure).ledger
      .unprotected_total()

  protected = marks.apply_exemptions(household.belongings, divided.stakes, procedure)
  outcomes = debts.classify(household, procedure, divided)
  assessed = belongings.assess(household, procedure, protected.ledger)
  findings = Findings {
    cover: Cover.on(household.date, outcomes, household, procedure),
    debts: outcomes,
    eventual_cover: debts.eventual_cover(household, procedure, divided),
    unprotected: assessed.sum(outcome => outcome.unprotected),
    budget: budget.work_out(household, procedure),
    flags: transactions.flags(household, procedure),
  }

  found = barriers.find(household, procedure, findings)
  status = barriers.status(found)
  closing = if status == :blocked { none } else { aging.closing(household, procedure, findings) }
  cost = costs.work_out(status, household, procedure, findings)
  proof debts.promises_add_up(household.date, findings.debts, household, procedure)
  ReliefOption {
    procedure: procedure.name,
    status,
    apply_before: closing?.day,
    closes_because: closing?.reason,
    barriers: found,
    covered: findings.cover.total,
    surviving: findings.debts.sum(debt => debt.surviving),
    debts: findings.debts,
    exemptions: belongings.exemption_uses(assessed, procedure.exemptions),
    belongings: assessed,
    may_protect_more: not protected.is_best,
    budget: findings.budget,
    flags: findings.flags,
    cost,
  }
}

// `screen` makes sure of these before it calls `screen_for`.
spec fn can_screen(procedure: Procedure, household: Household, divided: Equity) -> Bool {
  divided.is_for(household)
    and household.debts.all(debt => debt.borrowers.all_distinct(name => name))
    and if procedure.cost is some(cost) { cost.months <= cost.longest_term() }
}

spec fn ReliefOption.unprotected_total(self) -> Money {
  @belongings.sum(outcome => outcome.unprotected)
}

spec fn meets_limit(option: ReliefOption, entry: Entry) -> Bool {
  if entry.max_unprotected is some(most) { option.unprotected_total() <= most }
}

spec fn keeps_the_rules(option: ReliefOption, household: Household, procedure: Procedure) -> Bool {
  opaque
  unprotected = option.unprotected_total()
  option.procedure == procedure.name
    and option.covered + option.surviving == household.debts.sum(debt => debt.balance)
    and option.covered == option.debts.sum(debt => debt.covered)
    and debts.accounts_for_all(option.debts, household, procedure)
    and belongings.accounts_for_all(option.belongings, household, procedure)
    and belongings.are_true_uses(option.exemptions, option.belongings, procedure.exemptions)
    and option.budget.is_for(household, procedure)
    and transactions.are_the_flags(option.flags, household, procedure)
    and costs.is_true_cost(
      option.cost, option.debts, household, procedure, unprotected, option.budget,
    )
    and costs.has_true_opening_total(
      option.cost, option.status, household, procedure, unprotected, option.budget,
    )
    and barriers.agrees_with(option.status, option.barriers)
    and (option.status != :blocked or option.apply_before is none)
    and eligibility.gives_first_open_day(
      option.status, household, procedure, unprotected, option.budget,
    )
    and every day: Date {
      if day >= household.date {
        option.is_open_on(day)
          == eligibility.may_enter(day, household, procedure, unprotected, option.budget)
      }
    }
}
