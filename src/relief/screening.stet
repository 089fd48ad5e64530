// The library's entry point: screens a household for each procedure in the tables.
import json { Json }
import time { Date }
import ./belongings { BelongingOutcome, ExemptionUse }
import ./budget { Budget }
import ./debts { DebtOutcome }
import ./equity
import ./household { Household }
import ./tables { Procedure, Tables }
import ./transactions { Flag }
import ./validation
import ./values { Money, Name }

pub data Screening { client: Name, date: Date, total_owed: Money, options: List<ReliefOption> }

pub Screening is Json

// What one procedure would do for the client.
pub data ReliefOption {
  procedure: Name,
  covered: Money,
  surviving: Money,
  debts: List<DebtOutcome>,
  belongings: List<BelongingOutcome>,
  exemptions: List<ExemptionUse>,
  budget: Budget,
  flags: List<Flag>,
}

// Returns an option for each procedure, in the tables' order. Fails with a
// validation.InputError if the input is inconsistent.
pub fn screen(household: Household, tables: Tables) -> Screening {
  validation.check(household, tables)
  Screening {
    client: household.client,
    date: household.date,
    total_owed: household.debts.sum(debt => debt.balance),
    options: tables.procedures.map(procedure => screen_for(procedure, household)),
  }
}

fn screen_for(procedure: Procedure, household: Household) -> ReliefOption {
  divided = equity.divide(household)
  outcomes = debts.classify(household, procedure, divided)
  assessed = belongings.assess(household, procedure, divided)
  ReliefOption {
    procedure: procedure.name,
    covered: outcomes.sum(debt => debt.covered),
    surviving: outcomes.sum(debt => debt.surviving),
    debts: outcomes,
    exemptions: belongings.exemption_uses(assessed, procedure.exemptions),
    belongings: assessed,
    budget: budget.work_out(household, procedure),
    flags: transactions.flags(household, procedure),
  }
}
