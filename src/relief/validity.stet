// Says which input is valid, for claims. `screen` accepts all of it, and refuses everything else.
import time { Date }
import ./household { Flow, Household, Member }
import ./tables { Allowance, Entry, Kinds, Procedure, Tables }
import ./values { Money, Name }

pub spec fn is_valid(household: Household, tables: Tables) -> Bool {
  has_distinct_kinds(tables.kinds)
    and has_no_repeats(tables.procedures.map(procedure => procedure.name))
    and tables.procedures.all(procedure => is_valid_procedure(procedure, tables.kinds, household))
    and is_valid_household(household, tables.kinds)
}

// Two different lists may share a name.
pub spec fn has_distinct_kinds(kinds: Kinds) -> Bool {
  has_no_repeats(kinds.debts)
    and has_no_repeats(kinds.belongings)
    and has_no_repeats(kinds.income)
    and has_no_repeats(kinds.spending)
    and has_no_repeats(kinds.transactions)
    and has_no_repeats(kinds.earlier_relief)
}

pub spec fn is_valid_procedure(procedure: Procedure, kinds: Kinds, household: Household) -> Bool {
  has_valid_rules(procedure, kinds)
    and has_valid_allowances(procedure, kinds, household)
    and is_valid_entry(procedure.entry, kinds, household)
    and has_valid_cost(procedure, kinds)
}

pub spec fn is_valid_household(household: Household, kinds: Kinds) -> Bool {
  has_valid_members(household, kinds)
    and has_valid_debts(household, kinds)
    and has_valid_belongings(household, kinds)
    and is_small_enough(household.debts.sum(debt => debt.balance))
    and is_small_enough(household.belongings.sum(belonging => belonging.value))
    and are_valid_flows(household.income, kinds.income)
    and are_valid_flows(household.spending, kinds.spending)
    and has_valid_transactions(household, kinds)
    and has_listed_parties(household)
}

pub spec fn has_valid_rules(procedure: Procedure, kinds: Kinds) -> Bool {
  are_valid_kinds(procedure.covers.flat_map(rule => rule.kinds), kinds.debts)
    and are_valid_kinds(procedure.ignored_income, kinds.income)
    and has_no_repeats(procedure.exemptions.map(exemption => exemption.name))
    and procedure.exemptions.all(exemption => are_valid_kinds(exemption.kinds, kinds.belongings))
    and has_no_repeats(procedure.reviews.map(review => review.name))
    and procedure.reviews.all(review => are_valid_kinds(review.kinds, kinds.transactions))
}

pub spec fn has_valid_allowances(procedure: Procedure, kinds: Kinds, household: Household) -> Bool {
  allowances = procedure.allowances
  has_no_repeats(allowances.map(allowance => allowance.name))
    and are_valid_kinds(allowances.flat_map(allowance => allowance.kinds), kinds.spending)
    and is_small_enough(allowances.sum(allowance => scaled_limit(allowance, household.members)))
}

pub spec fn is_valid_entry(entry: Entry, kinds: Kinds, household: Household) -> Bool {
  are_valid_kinds(entry.barred_belongings, kinds.belongings)
    and are_valid_kinds(entry.waits.flat_map(wait => wait.after), kinds.earlier_relief)
    and if entry.max_income is some(scale) {
      is_small_enough(scale.exact_amount_for(household.members))
    }
}

pub spec fn has_valid_cost(procedure: Procedure, kinds: Kinds) -> Bool {
  if procedure.cost is some(cost) {
    is_small_enough(cost.fee)
      and are_valid_kinds(cost.priority, kinds.debts)
      and if cost.max_months is some(most) { cost.months <= most }
  }
}

pub spec fn has_valid_members(household: Household, kinds: Kinds) -> Bool {
  has_no_repeats(household.members.map(member => member.name) + household.others)
    and is_member(household.client, household)
    and every member in household.members {
      is_past(member.resident_since, household) and every relief in member.earlier_relief {
        kinds.earlier_relief.has(relief.kind) and is_past(relief.date, household)
      }
    }
}

pub spec fn has_valid_debts(household: Household, kinds: Kinds) -> Bool {
  has_no_repeats(household.debts.map(debt => debt.name)) and every debt in household.debts {
    kinds.debts.has(debt.kind)
      and are_valid_people(debt.borrowers, household)
      and is_past(debt.owed_since, household)
      and if debt.secured_on is some(name) { household.belongings.any(item => item.name == name) }
  }
}

pub spec fn has_valid_belongings(household: Household, kinds: Kinds) -> Bool {
  has_no_repeats(household.belongings.map(belonging => belonging.name))
    and every belonging in household.belongings {
      kinds.belongings.has(belonging.kind)
        and are_valid_people(belonging.owners.keys(), household)
        and belonging.owners.values().sum() == 100
    }
}

pub spec fn are_valid_flows(flows: [Flow], declared: [Name]) -> Bool {
  flows.all(flow => declared.has(flow.kind)) and is_small_enough(flows.sum(flow => flow.amount))
}

pub spec fn has_valid_transactions(household: Household, kinds: Kinds) -> Bool {
  is_small_enough(household.transactions.sum(transaction => transaction.amount))
    and every transaction in household.transactions {
      kinds.transactions.has(transaction.kind)
        and are_valid_people(transaction.by, household)
        and is_past(transaction.date, household)
    }
}

pub spec fn has_listed_parties(household: Household) -> Bool {
  household.transactions.all(transaction => is_listed(transaction.party, household))
}

pub spec fn are_valid_people(names: [Name], household: Household) -> Bool {
  has_no_repeats(names)
    and names.all(name => is_member(name, household) or household.others.has(name))
    and names.any(name => is_member(name, household))
}

pub spec fn are_valid_kinds(named: [Name], declared: [Name]) -> Bool {
  has_no_repeats(named) and named.all(kind => declared.has(kind))
}

pub spec fn has_no_repeats(names: [Name]) -> Bool {
  names.all_distinct(name => values.name_key(name))
}

pub spec fn is_small_enough(total: Money) -> Bool { total <= 1_000_000_000_000_000 }

spec fn is_member(name: Str, household: Household) -> Bool {
  household.members.any(member => member.name == name)
}

spec fn is_listed(party: Str, household: Household) -> Bool {
  household.members.any(member => values.name_key(member.name) == values.name_key(party))
    or household.others.any(other => values.name_key(other) == values.name_key(party))
}

spec fn is_past(date: Date?, household: Household) -> Bool {
  if date is some(day) { day <= household.date }
}

pub spec fn scaled_limit(allowance: Allowance, members: [Member]) -> Money {
  match allowance.allows {
    :actual => 0
    :up_to(scale) | :standard(scale) => scale.exact_amount_for(members)
  }
}
