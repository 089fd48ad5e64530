// The tables that describe the local relief procedures. No law is written into the code.
import json { Json }
import ./periods { Period }
import ./values { Name }

pub data Tables { kinds: Kinds, procedures: List<Procedure> }

pub Tables is Json

// Every kind that a household or a procedure may name, so that a misspelled one is noticed.
pub data Kinds { debts: List<Name>, belongings: List<Name> }

pub data Procedure {
  name: Name,
  covers: List<Coverage>,           // A debt of any other kind survives.
  covers_shortfalls: Bool = false,  // the part of a secured debt that its security wouldn't pay
  pauses_joint_collection: Bool = false,
}

pub data Coverage {
  kinds: List<Name>,
  older_than: Period? = none,  // A more recent debt survives.
}
