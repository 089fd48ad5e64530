// Holds what a procedure makes of a household. Its barriers and its cost are worked out from that.
import ./budget { Budget }
import ./comparison { Comparison }
import ./debts { Cover, DebtOutcome }
import ./household { Household }
import ./payments { Plan }
import ./tables { Procedure }
import ./transactions { Flag }
import ./values { Amount }

pub data Findings {
  debts: List<DebtOutcome>,
  cover: Cover,                  // on the day of the screening
  eventual_cover: List<Amount>,  // of each debt, once all that can age into cover have done so
  unprotected: Amount,           // of all the belongings together
  budget: Budget,
  flags: List<Flag>,
}

// Returns none if the procedure has no cost.
internal fn Findings.plan(self, procedure: Procedure) -> Plan? {
  Plan {
    cost: try procedure.cost,
    fate: procedure.unprotected_belongings,
    unprotected: @unprotected,
    surplus: max(@budget.surplus, 0),
  }
}

// Compares the minimum payments for this cover with the surplus, if the client couldn't pay them.
internal fn Findings.unaffordable(self, cover: Cover, procedure: Procedure) -> Comparison? {
  plan = try @plan(procedure)
  plan.unaffordable(cover)
}

pub spec fn Findings.is_for(self, household: Household, procedure: Procedure) -> Bool {
  debts.accounts_for_all(@debts, household, procedure)
    and @cover.is_on(household.date, household, procedure)
    and debts.is_eventual_cover(@eventual_cover, household, procedure)
    and transactions.are_the_flags(@flags, household, procedure)
}
