// The facts that the counselor enters about a household.
import json { Json }
import ./values { Amount, Name }

pub data Household { debts: List<Debt> }

pub Household is Json

pub data Debt { name: Name, kind: Name, balance: Amount }
