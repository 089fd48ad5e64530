// Holds what a procedure makes of a household. Its barriers and its cost are worked out from that.
import ./belongings { BelongingOutcome }
import ./budget { Budget }
import ./debts { DebtOutcome }
import ./payments { Plan }
import ./tables { Procedure }
import ./transactions { Flag }
import ./values { Amount }

pub data Findings {
  debts: List<DebtOutcome>,
  eventual_cover: List<Amount>,  // of each debt, once all that can age into cover have done so
  belongings: List<BelongingOutcome>,
  budget: Budget,
  flags: List<Flag>,
}

// Returns none if the procedure has no cost.
internal fn Findings.plan(self, procedure: Procedure) -> Plan? {
  Plan {
    cost: try procedure.cost,
    fate: procedure.unprotected_belongings,
    unprotected: @belongings.sum(outcome => outcome.unprotected),
    surplus: max(@budget.surplus, 0),
  }
}
