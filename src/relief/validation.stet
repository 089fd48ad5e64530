// Refuses input that has more than one meaning, or that names something that wasn't declared.
// Carrying on would turn a typing mistake into wrong advice.
import time { Date }
import ./household { Flow, Household, Member, Transaction }
import ./tables { Allowance, Kinds, Procedure, Tables }
import ./validity
import ./values { Amount, Money, Name }

// `place` says which entry is at fault, as in `debt "Visa"`.
pub data InputError { place: Text, problem: Problem }

pub type Problem =
  | unknown_kind(Text)
  | unknown_person(Text)
  | unknown_belonging(Text)
  | not_a_member(Text)
  | no_member
  | repeated(Text)
  | shares_not_whole
  | in_the_future(Date)
  | too_large
  | max_months_too_low

pub InputError is Shown {
  fn text(self) -> Text {
    explanation = match @problem {
      :unknown_kind(kind) => "\"{kind}\" isn't one of the kinds that the tables list for it"
      :unknown_person(name) => "\"{name}\" isn't listed in members or others"
      :unknown_belonging(name) => "\"{name}\" isn't listed in belongings"
      :not_a_member(name) => "\"{name}\" isn't a member of the household"
      :no_member => "no member of the household is named"
      :repeated(name) => "\"{name}\" is listed twice"
      :shares_not_whole => "the owners' percentages don't add up to 100"
      :in_the_future(date) => "{date} is after the date of the screening"
      :too_large => "the amounts add up to more than {max_total}"
      :max_months_too_low => "max_months is below months"
    }

    "{@place}: {explanation}"
  }
}

// Below this, no total can overflow, even when a weekly amount is multiplied into a yearly one.
const max_total: Money = 1_000_000_000_000_000

internal fn check(household: Household, tables: Tables) {
  claim succeeds == validity.is_valid(household, tables)

  check_declared_kinds(tables.kinds)
  check_distinct("procedures", tables.procedures.map(procedure => procedure.name))
  for procedure in tables.procedures {
    check_procedure(procedure, tables.kinds)
    check_allowances(procedure, tables.kinds, household)
    check_entry(procedure, tables.kinds, household)
    check_cost(procedure, tables.kinds)
  }

  check_members(household, tables.kinds)
  check_debts(household, tables.kinds)
  check_belongings(household, tables.kinds)
  check_total("debts", household.debts.map(debt => debt.balance))
  check_total("belongings", household.belongings.map(belonging => belonging.value))
  check_flows("income", household.income, tables.kinds.income)
  check_flows("spending", household.spending, tables.kinds.spending)
  check_transactions(household, tables.kinds)
  check_parties(household)
}

// A kind's second spelling would escape the rules for its first.
fn check_declared_kinds(kinds: Kinds) {
  claim succeeds == validity.has_distinct_kinds(kinds)

  check_distinct("kinds, debts", kinds.debts)
  check_distinct("kinds, belongings", kinds.belongings)
  check_distinct("kinds, income", kinds.income)
  check_distinct("kinds, spending", kinds.spending)
  check_distinct("kinds, transactions", kinds.transactions)
  check_distinct("kinds, earlier_relief", kinds.earlier_relief)
}

fn check_procedure(procedure: Procedure, kinds: Kinds) {
  claim succeeds == validity.has_valid_rules(procedure, kinds)

  place = "procedure \"{procedure.name}\""
  check_kinds("{place}, covers", procedure.covers.flat_map(rule => rule.kinds), kinds.debts)
  check_kinds("{place}, ignored_income", procedure.ignored_income, kinds.income)
  check_distinct("{place}, exemptions", procedure.exemptions.map(exemption => exemption.name))
  for exemption in procedure.exemptions {
    check_kinds("{place}, exemption \"{exemption.name}\"", exemption.kinds, kinds.belongings)
  }

  check_distinct("{place}, reviews", procedure.reviews.map(review => review.name))
  for review in procedure.reviews {
    check_kinds("{place}, review \"{review.name}\"", review.kinds, kinds.transactions)
  }
}

// A kind that was in two allowances would be deducted twice.
fn check_allowances(procedure: Procedure, kinds: Kinds, household: Household) {
  claim succeeds == validity.has_valid_allowances(procedure, kinds, household)

  place = "procedure \"{procedure.name}\", allowances"
  check_distinct(place, procedure.allowances.map(allowance => allowance.name))
  check_kinds(place, procedure.allowances.flat_map(allowance => allowance.kinds), kinds.spending)
  check_total(place, scaled_parts(procedure.allowances, household.members))
}

fn scaled_parts(allowances: [Allowance], members: [Member]) -> List<Amount> {
  claim result.sum() == allowances.sum(allowance => validity.scaled_limit(allowance, members))

  var parts = List<Amount>()
  for allowance in allowances {
    if allowance.allows is :up_to(scale) | :standard(scale) { parts += scale.parts_for(members) }
  }

  parts
}

fn check_entry(procedure: Procedure, kinds: Kinds, household: Household) {
  claim succeeds == validity.is_valid_entry(procedure.entry, kinds, household)

  place = "procedure \"{procedure.name}\", entry"
  entry = procedure.entry
  check_kinds(place, entry.barred_belongings, kinds.belongings)
  check_kinds(place, entry.waits.flat_map(wait => wait.after), kinds.earlier_relief)
  if entry.max_income is some(scale) { check_total(place, scale.parts_for(household.members)) }
}

fn check_cost(procedure: Procedure, kinds: Kinds) {
  claim succeeds == validity.has_valid_cost(procedure, kinds)

  cost = procedure.cost else return
  place = "procedure \"{procedure.name}\", cost"
  check_total("{place}, fee", [cost.fee])
  check_kinds("{place}, priority", cost.priority, kinds.debts)
  if cost.max_months is some(most) and most < cost.months {
    fail InputError { place, problem: :max_months_too_low }
  }
}

fn check_members(household: Household, kinds: Kinds) {
  claim succeeds == validity.has_valid_members(household, kinds)

  names = household.members.map(member => member.name)
  check_distinct("members and others", names + household.others)
  if not household.has_member(household.client) {
    fail InputError { place: "client", problem: :not_a_member(household.client) }
  }

  for member in household.members {
    place = "member \"{member.name}\""
    check_past(place, member.resident_since, household)
    for relief in member.earlier_relief {
      check_kinds(place, [relief.kind], kinds.earlier_relief)
      check_past(place, relief.date, household)
    }
  }
}

fn check_debts(household: Household, kinds: Kinds) {
  claim succeeds == validity.has_valid_debts(household, kinds)

  check_distinct("debts", household.debts.map(debt => debt.name))
  belongings = Set.of(household.belongings.map(belonging => belonging.name))
  for debt in household.debts {
    place = "debt \"{debt.name}\""
    check_kinds(place, [debt.kind], kinds.debts)
    check_people(place, debt.borrowers, household)
    check_past(place, debt.owed_since, household)
    if debt.secured_on is some(name) and not belongings.has(name) {
      fail InputError { place, problem: :unknown_belonging(name) }
    }
  }
}

fn check_belongings(household: Household, kinds: Kinds) {
  claim succeeds == validity.has_valid_belongings(household, kinds)

  check_distinct("belongings", household.belongings.map(belonging => belonging.name))
  for belonging in household.belongings {
    place = "belonging \"{belonging.name}\""
    check_kinds(place, [belonging.kind], kinds.belongings)
    check_people(place, belonging.owners.keys(), household)
    if belonging.owners.values().sum() != 100 {
      fail InputError { place, problem: :shares_not_whole }
    }
  }
}

fn check_flows(place: Str, flows: [Flow], declared: [Name]) {
  claim succeeds == validity.are_valid_flows(flows, declared)

  for flow in flows { check_kinds(place, [flow.kind], declared) }
  check_total(place, flows.map(flow => flow.amount))
}

fn check_transactions(household: Household, kinds: Kinds) {
  claim succeeds == validity.has_valid_transactions(household, kinds)

  for transaction in household.transactions {
    place = place_of(transaction)
    check_kinds(place, [transaction.kind], kinds.transactions)
    check_people(place, transaction.by, household)
    check_past(place, transaction.date, household)
  }

  check_total("transactions", household.transactions.map(transaction => transaction.amount))
}

// A misspelled party would split a total in two, and could hide a flag.
fn check_parties(household: Household) {
  claim succeeds == validity.has_listed_parties(household)

  members = Set.of(household.members.map(member => values.name_key(member.name)))
  others = Set.of(household.others.map(other => values.name_key(other)))
  for transaction in household.transactions {
    party = values.name_key(transaction.party)
    if not members.has(party) and not others.has(party) {
      fail InputError { place: place_of(transaction), problem: :unknown_person(transaction.party) }
    }
  }
}

fn place_of(transaction: Transaction) -> Text {
  "transaction with \"{transaction.party}\" on {transaction.date}"
}

// The people who share something have to be known, and to include a member of the household.
fn check_people(place: Str, names: [Name], household: Household) {
  claim succeeds == validity.are_valid_people(names, household)

  check_distinct(place, names)
  for name in names {
    if not household.has_member(name) and not household.others.has(name) {
      fail InputError { place, problem: :unknown_person(name) }
    }
  }

  if not names.any(name => household.has_member(name)) {
    fail InputError { place, problem: :no_member }
  }
}

fn check_past(place: Str, date: Date?, household: Household) {
  if date is some(day) and day > household.date {
    fail InputError { place, problem: :in_the_future(day) }
  }
}

fn check_kinds(place: Str, named: [Name], declared: [Name]) {
  claim succeeds == validity.are_valid_kinds(named, declared)

  check_distinct(place, named)
  if named.first_where(kind => not declared.has(kind)) is some(kind) {
    fail InputError { place, problem: :unknown_kind(kind) }
  }
}

fn check_distinct(place: Str, names: [Name]) {
  claim succeeds == validity.has_no_repeats(names)

  var seen = Set<Text>()
  for done, name in names {
    invariant every key in seen {
      any at in 0..done { values.name_key(names[at]) == key }
    }

    if not seen.add(values.name_key(name)) { fail InputError { place, problem: :repeated(name) } }
  }
}

fn check_total(place: Str, amounts: [Amount]) {
  claim succeeds == validity.is_small_enough(amounts.sum())

  var room = max_total
  for amount in amounts {
    if amount > room { fail InputError { place, problem: :too_large } }
    room -= amount
  }
}
