// The tables that describe the local relief procedures. No law is written into the code.
import json { Json }
import ./household { Belonging, Member }
import ./periods { Period }
import ./values { Amount, Money, Name }

pub data Tables { kinds: Kinds, procedures: List<Procedure> }

pub Tables is Json

// Every kind that a household or a procedure may name, so that a misspelled one is noticed.
pub data Kinds {
  debts: List<Name>,
  belongings: List<Name>,
  income: List<Name>,
  spending: List<Name>,
  transactions: List<Name>,
  earlier_relief: List<Name>,
}

pub data Procedure {
  name: Name,
  covers: List<Coverage>,           // A debt of any other kind survives.
  covers_shortfalls: Bool = false,  // the part of a secured debt that its security wouldn't pay
  pauses_joint_collection: Bool = false,
  exemptions: List<Exemption> = [],
  unprotected_belongings: Fate,
  ignored_income: List<Name> = [],
  allowances: List<Allowance> = [],  // Spending of any other kind isn't allowed for.
  reviews: List<Review> = [],
  entry: Entry = Entry {},
  cost: Cost? = none,
}

pub data Coverage {
  kinds: List<Name>,
  older_than: Period? = none,  // A more recent debt survives.
}

pub data Exemption {
  name: Name,
  kinds: List<Name>,
  cap: Amount? = none,             // for all belongings together
  item_cap: Amount? = none,        // for each belonging
  max_item_value: Amount? = none,  // A belonging that's worth more doesn't qualify at all.
  one_item: Bool = false,
}

// This exemption may protect so much of the belonging, leaving aside what it gives to others.
pub spec fn Exemption.allows(self, amount: Money, item: Belonging) -> Bool {
  amount == 0
    or @kinds.has(item.kind)
      and (if @item_cap is some(cap) { amount <= cap })
      and if @max_item_value is some(most) { item.value <= most }
}

// What happens to a belonging that the exemptions don't fully protect.
pub type Fate = sold | paid_for | kept

pub data Allowance { name: Name, kinds: List<Name>, allows: Limit }

pub type Limit =
  | actual  // whatever is spent
  | up_to(Scale)
  | standard(Scale)  // this amount, whatever is spent

// A monthly amount that grows with the household.
pub data Scale { base: Amount = 0, per_adult: Amount = 0, per_child: Amount = 0 }

pub fn Scale.amount_for(self, members: [Member]) -> Money { @parts_for(members).sum() }

pub fn Scale.parts_for(self, members: [Member]) -> List<Amount> {
  claim result.sum() == @exact_amount_for(members)

  [@base] + members.map(member => if member.is_child { @per_child } else { @per_adult })
}

pub spec fn Scale.exact_amount_for(self, members: [Member]) -> Money {
  @base + members.sum(member => if member.is_child { @per_child } else { @per_adult })
}

// A rule for which transactions need explaining.
pub data Review {
  name: Name,
  kinds: List<Name>,
  within: Period,
  min_total: Amount = 0,  // for one party, over the whole window
  connected_only: Bool = false,
  blocks_entry: Bool = false,
}

// The conditions for entering a procedure. One that's left out doesn't apply.
pub data Entry {
  min_debt: Amount? = none,
  max_debt: Amount? = none,
  debt_counted: DebtCounted = :covered,
  max_unprotected: Amount? = none,
  barred_belongings: List<Name> = [],  // kinds that the client may not own any share of
  max_income: Scale? = none,
  min_surplus: Amount? = none,
  max_surplus: Amount? = none,
  residence: Period? = none,
  waits: List<Wait> = [],
}

// How long the client has to wait after earlier relief of these kinds.
pub data Wait { after: List<Name>, lasts: Period }

// Which of the client's debts count toward the limits.
pub type DebtCounted = covered | all

// What a procedure asks the client to pay, and who gets it.
pub data Cost {
  fee: Amount = 0,                    // on top of sales and payments
  months: Months = 0,                 // how long the client pays the monthly surplus
  max_months: Months? = none,         // how far that can stretch, if it can
  charge_percent: ChargePercent = 0,  // the administrator's share of sales and payments
  priority: List<Name> = [],          // kinds of debt that are paid first
  spread_fee: Bool = false,           // The fee joins the monthly payments.
}

pub fn Cost.longest_term(self) -> Months { @max_months else @months }

pub type Months = Int where 0 <= it <= 600, "must be from 0 to 600"
pub type ChargePercent = Decimal(2) where 0 <= it <= 50, "must be from 0 to 50"
