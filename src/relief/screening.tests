import random
import ./barriers { Cause }
import ./generated { any_household, any_procedure, any_procedure_or_plan, horizon }
import ./household { Belonging, Flow }
import ./report
import ./samples { belonging, debt, option_for, order, owing, repayment, tables_of }
import ./tables { Allowance, Coverage, Exemption, Review, Scale }
import ./values { Amount }

test "each procedure classifies the debts separately" {
  household = owing([debt("Visa", "card", 900.10), debt("Parking", "fine", 60.05)])
  wide = Procedure { ..order(), name: "Wide", covers: [Coverage { kinds: ["card", "fine"] }] }

  screening = screen(household, tables_of([order(), wide]))
  expect screening.total_owed == 960.15
  expect screening.options.map(option => "{option.covered} {option.surviving}")
    == ["900.10 60.05", "960.15 0.00"]
  expect screening.options[0].debts[1].survives_because == [:kind_not_covered]
}

// A barrier's amounts change as debts age, and a party's name is spelled as in the oldest
// transaction that still counts. It's still the same barrier.
fn is_same_barrier(a: Cause, b: Cause) -> Bool {
  if a is :flagged(one) and b is :flagged(other) {
    return one.review == other.review and values.name_key(one.party) == values.name_key(other.party)
  }

  a == b
    or (a is :debt_too_small(_) and b is :debt_too_small(_))
    or (a is :debt_too_large(_) and b is :debt_too_large(_))
    or (a is :unaffordable(_) and b is :unaffordable(_))
}

fn has_broken_a_limit(then: ReliefOption, now: ReliefOption) -> Bool {
  then.barriers.any(barrier => {
    barrier.cause is :debt_too_large(_) | :unaffordable(_)
      and not now.barriers.any(other => is_same_barrier(other.cause, barrier.cause))
  })
}

// The plain way to find out when things change is to screen again on every day.
test "every promised date is the day that a fresh screening would first agree" (seed: u64) {
  var rng = random.new(seed)
  household = any_household(edit rng)
  procedure = any_procedure(edit rng)
  now = option_for(household, procedure)

  var first_available: Date? = none
  for date in household.date.through(horizon(household)) {
    then = option_for(Household { ..household, date }, procedure)
    if then.status == :available and first_available is none { first_available = date }
    for barrier in now.barriers {
      if barrier.cause is :debt_too_large(_) | :debt_too_large_by_then(_) { continue }
      if barrier.cause is :unaffordable_by_then(_) { continue }

      // It's no longer in doubt once the dated debts alone have broken the limit.
      if barrier.cause is :age_unknown(_) and has_broken_a_limit(then, now) { continue }
      has_lapsed = barrier.lapses_on is some(lapse) and lapse <= date
      expect then.barriers.any(other => is_same_barrier(other.cause, barrier.cause)) != has_lapsed
    }
  }

  expect first_available == match now.status {
    :available => household.date
    :opens_on(date) => date
    :blocked => none
  }
}

// Leaves out some of the dates that don't have to be entered.
fn with_fewer_dates(edit rng: random.Rng, take household: Household) -> Household {
  var fewer = household
  for edit owed in fewer.debts {
    if rng.below(2) == 0 { owed.owed_since = none }
  }

  for edit member in fewer.members {
    if rng.below(4) == 0 { member.resident_since = none }
  }

  fewer
}

test "leaving out dates never opens an option on a day when they'd close it" (seed: u64) {
  var rng = random.new(seed)
  for at in 0..20 {
    household = any_household(edit rng)
    procedure = any_procedure_or_plan(edit rng, at)
    dated = option_for(household, procedure)
    undated = option_for(with_fewer_dates(edit rng, household), procedure)
    for date in household.date.through(horizon(household)) {
      expect dated.is_open_on(date) or not undated.is_open_on(date)
    }
  }
}

test "exemptions only protect what qualifies, and report what they used" (seed: u64) {
  var rng = random.new(seed)
  household = any_household(edit rng)
  procedure = any_procedure(edit rng)
  option = option_for(household, procedure)
  for column, exemption in procedure.exemptions {
    amounts = option.belongings.map(outcome => outcome.exempt[column])
    expect option.exemptions[column].used == amounts.sum()
    expect not exemption.one_item or amounts.count(amount => amount > 0) <= 1
    for at, item in household.belongings {
      if amounts[at] == 0 { continue }
      expect exemption.kinds.has(item.kind) and item.owners.has("Ana")
      expect item.value <= (exemption.max_item_value else item.value)
    }
  }
}

test "no value is both a lender's security and the client's stake, or is covered" (seed: u64) {
  var rng = random.new(seed)
  household = any_household(edit rng)
  option = option_for(household, any_procedure(edit rng))
  for at, item in household.belongings {
    loans = household.debts.filter(owed => owed.secured_on == item.name)
    pledged = min(item.value, loans.sum(loan => loan.balance))
    outcomes = option.debts.filter(outcome => loans.any(loan => loan.name == outcome.name))
    expect outcomes.sum(outcome => outcome.surviving) >= pledged
    expect option.belongings[at].stake <= item.value - pledged
  }
}

test "the largest amounts that are accepted don't overflow" {
  most: Amount = 1_000_000_000_000_000
  household = Household {
    ..owing([debt("Visa", "card", most)]),
    belongings: [
      Belonging {
        ..belonging("House", "home", most),
        owners: Map.of_pairs([("Ana", 99.99), ("Ben", 0.01)]),
      },
    ],
    income: [Flow { kind: "wages", amount: most, per: :week }],
    spending: [Flow { kind: "rent", amount: most, per: :week }],
    transactions: [repayment("2027-01-01", "Bank", most)],
  }

  procedure = Procedure {
    ..order(),
    exemptions: [Exemption { name: "Home", kinds: ["home"], cap: Amount.units(Int.max_value()) }],
    allowances: [
      Allowance { name: "Rent", kinds: ["rent"], allows: :actual },
      Allowance { name: "Food", kinds: ["food"], allows: :standard(Scale { base: most }) },
    ],
    reviews: [Review { name: "Any", kinds: ["repayment"], within: :forever }],
  }

  screening = screen(household, tables_of([procedure]))
  expect screening.options[0].budget.surplus == -most
  expect report.text(screening).contains("Home: 999,900,000,000,000.00 of ")
}
