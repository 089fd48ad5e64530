// The tables that describe the local relief procedures. No law is written into the code.
import json { Json }
import ./periods { Period }
import ./values { Amount, Name }

pub data Tables { kinds: Kinds, procedures: List<Procedure> }

pub Tables is Json

// Every kind that a household or a procedure may name, so that a misspelled one is noticed.
pub data Kinds { debts: List<Name>, belongings: List<Name> }

pub data Procedure {
  name: Name,
  covers: List<Coverage>,           // A debt of any other kind survives.
  covers_shortfalls: Bool = false,  // the part of a secured debt that its security wouldn't pay
  pauses_joint_collection: Bool = false,
  exemptions: List<Exemption> = [],
  unprotected_belongings: Fate,
}

pub data Coverage {
  kinds: List<Name>,
  older_than: Period? = none,  // A more recent debt survives.
}

pub data Exemption {
  name: Name,
  kinds: List<Name>,
  cap: Amount? = none,             // for all belongings together
  item_cap: Amount? = none,        // for each belonging
  max_item_value: Amount? = none,  // A belonging that's worth more doesn't qualify at all.
  one_item: Bool = false,
}

// What happens to a belonging that the exemptions don't fully protect.
pub type Fate = sold | paid_for | kept
