// Screens households for procedures that have a cost.
import random
import ./barriers { Barrier, Cause }
import ./comparison { Comparison }
import ./generated { any_household, any_plan, any_procedure_or_plan, horizon }
import ./household { Debt, Household, Member }
import ./model
import ./report
import ./samples { day, debt, option_for, plan, unprotected_in, with_means }
import ./screening { ReliefOption }
import ./tables { Coverage, Entry, Procedure }
import ./values { Name }

fn unaffordable(actual: Money, limit: Money) -> Barrier {
  Barrier { cause: :unaffordable(Comparison { actual, limit }) }
}

const card_and_tax: List<Debt> = [debt("Card", "card", 20_000), debt("Tax", "tax", 10_800)]

test "a plan is blocked if its longest term is a cent short of paying for a belonging" {
  procedure = plan(:paid_for, Cost { months: 36, max_months: 60 })
  expect option_for(with_means(card_and_tax, 12_000, 200), procedure).status == :available

  option = option_for(with_means(card_and_tax, 12_000.01, 200), procedure)
  expect option.status == :blocked and option.barriers == [unaffordable(12_000.01, 12_000)]
  expect option.cost is none
}

test "priority debts have to be paid after the charge, unless belongings are sold" {
  household = with_means(card_and_tax, 11_000, 200)
  cost = Cost { months: 59, charge_percent: 10, priority: ["tax"] }
  fate = each(Fate.kept, Fate.paid_for)
  expect option_for(household, plan(fate, cost)).barriers == [unaffordable(12_000, 11_800)]
  expect option_for(household, plan(fate, Cost { ..cost, max_months: 60 })).barriers == []
  expect option_for(household, plan(:sold, cost)).barriers == []
}

test "a belonging never costs more than would pay every covered debt" {
  household = with_means([debt("Card", "card", 4500), debt("Parking", "fine", 900)], 40_000, 300)
  cost = Cost { months: 16, charge_percent: 7.25 }
  expect option_for(household, plan(:paid_for, cost)).barriers == [unaffordable(4851.76, 4800)]
  expect option_for(household, plan(:paid_for, Cost { ..cost, months: 17 })).barriers == []
}

test "a priority debt that isn't covered sets no minimum" {
  bens = Debt { ..debt("Ben's tax", "tax", 500), borrowers: ["Ben"] }
  household = with_means([debt("Card", "card", 100), debt("Parking", "fine", 900), bens], 0, 0)
  expect option_for(household, plan(:kept, Cost { priority: ["tax", "fine"] })).barriers == []
}

test "a surplus below zero pays nothing, which is enough if there's no minimum" {
  procedure = plan(:paid_for, Cost { fee: 90, months: 12 })
  expect option_for(with_means(card_and_tax, 0, -100), procedure).barriers == []
  expect option_for(with_means(card_and_tax, 5, -100), procedure).barriers == [unaffordable(5, 0)]
}

test "the barrier about payments comes after the others" {
  procedure = Procedure { ..plan(:paid_for, Cost {}), entry: Entry { min_surplus: 2 } }
  expect option_for(with_means(card_and_tax, 5, 1), procedure).barriers
    == [Barrier { cause: :surplus_too_low(Comparison { actual: 1, limit: 2 }) }, unaffordable(5, 0)]
}

// The tax is old enough from 2027-04-16, and the loan from 2027-06-16.
const aging: List<Debt> = [
  debt("Card", "card", 3000),
  Debt { ..debt("Loan", "loan", 2000), owed_since: day("2024-06-15") },
  Debt { ..debt("Tax", "tax", 5000), owed_since: day("2024-04-15") },
]

// Ana moves here on the day of the screening, with a surplus of 100.
fn aging_option(
  fate: Fate,
  cost: Cost,
  entry: Entry = Entry {},
  savings: Amount = 0,
) -> ReliefOption {
  household = with_means(aging, savings, 100)
  members: List<Member> = [Member { name: "Ana", resident_since: household.date }]
  covers: List<Coverage> = [
    Coverage { kinds: ["card"] },
    Coverage { kinds: ["tax", "loan"], older_than: :years(3) },
  ]
  option_for(Household { ..household, members }, Procedure { ..plan(fate, cost), covers, entry })
}

const tax_first = Cost { months: 36, priority: ["tax"] }

test "a plan closes when a priority debt that it couldn't pay is old enough" {
  option = aging_option(:kept, tax_first)
  expect option.status == :available and option.apply_before == day("2027-04-16")
  expect aging_option(:kept, Cost { ..tax_first, max_months: 50 }).apply_before is none
  expect aging_option(:kept, Cost {
    ..tax_first,
    max_months: 50,
    charge_percent: 0.01,
  }).apply_before == day("2027-04-16")

  expect aging_option(:sold, tax_first).apply_before is none
}

test "any debt can close a plan, if the client pays for more than the covered debts come to" {
  expect aging_option(:paid_for, Cost { months: 80 }, savings: 8000.01).apply_before
    == day("2027-06-16")
  expect aging_option(:paid_for, Cost { months: 80 }, savings: 8000).apply_before is none
  expect aging_option(:paid_for, Cost { months: 100 }, savings: 50_000).apply_before is none
}

test "a plan is blocked if it would be unaffordable by the day that it opened" {
  option = aging_option(:kept, tax_first, Entry { residence: :days(95) })
  expect option.status == :opens_on(day("2027-04-15")) and option.apply_before == day("2027-04-16")

  late = aging_option(:kept, tax_first, Entry { residence: :days(96) })
  expect late.status == :blocked and late.apply_before is none
  expect late.barriers.map(barrier => barrier.cause)
    == [:residence_too_short, :unaffordable_by_then(Comparison { actual: 5000, limit: 3600 })]
}

test "an option that never opens lists both things that would block it after the wait" {
  option = aging_option(:kept, tax_first, Entry { residence: :years(1), max_debt: 9000 })
  expect option.barriers.map(barrier => barrier.cause) == [
    :residence_too_short,
    :debt_too_large_by_then(Comparison { actual: 10_000, limit: 9000 }),
    :unaffordable_by_then(Comparison { actual: 5000, limit: 3600 }),
  ]
}

// Returns the line of the report that says why the option closes.
fn closing_for(priority: Name, max_debt: Amount) -> Text {
  option = aging_option(:kept, Cost { months: 12, priority: [priority] }, Entry { max_debt })
  screened = screening.Screening {
    client: "Ana",
    date: day("2027-01-09"),
    total_owed: 10_000,
    options: [option],
  }

  report.text(screened).lines().filter(line => line.starts_with("From ")).join("\n")
}

test "the earlier reason for closing is explained, or max_debt on a tie" {
  too_large = "debts that have aged into cover take the debt that counts above the maximum."
  expect closing_for("tax", 9000)
    == "From 2027-04-16, debts that have aged into cover make the payments unaffordable."
  expect closing_for("loan", 7000) == "From 2027-04-16, {too_large}"
  expect closing_for("loan", 9000) == "From 2027-06-16, {too_large}"
}

test "a plan is open on just the days that a plain model says, and for its reasons" (seed: u64) {
  var rng = random.new(seed)
  for _ in 0..20 {
    household = any_household(edit rng)
    procedure = any_plan(edit rng)
    option = option_for(household, procedure)
    unprotected = unprotected_in(option)
    for date in household.date.through(horizon(household)) {
      causes = model.causes_on(date, household, procedure, unprotected)
      expect option.is_open_on(date) == causes.is_empty()
      if option.apply_before == date {
        is_too_large = causes.any(cause => cause is :debt_too_large(_))
        expect option.closes_because == if is_too_large { :debt_too_large } else { :unaffordable }
      }
    }
  }
}

// A barrier's amounts change as debts age, and so can the spelling of a party. It's still the same
// sort of barrier.
fn sort_of(cause: Cause) -> Text { "{cause}".cut('(').0 }

test "whatever would block an option once its wait is over is listed today" (seed: u64) {
  var rng = random.new(seed)
  for at in 0..40 {
    household = any_household(edit rng)
    procedure = any_procedure_or_plan(edit rng, at)
    option = option_for(household, procedure)
    unprotected = unprotected_in(option)
    last = option.barriers.filter_map(barrier => barrier.lapses_on).max() else household.date
    now = model.causes_on(household.date, household, procedure, unprotected)
    then = model.causes_on(last, household, procedure, unprotected)
    expect option.barriers.filter_map(barrier => as_seen_then(barrier.cause))
      == then.filter(cause => not now.map(sort_of).has(sort_of(cause)))
    expect option.barriers.map(barrier => place_in_list(barrier.cause)).is_sorted()
  }
}

fn place_in_list(cause: Cause) -> Int {
  match cause {
    :age_unknown(_) => 0
    :debt_too_large_by_then(_) => 2
    :unaffordable(_) | :unaffordable_by_then(_) => 3
    else => 1
  }
}

fn as_seen_then(cause: Cause) -> Cause? {
  match cause {
    :debt_too_large_by_then(gap) => :debt_too_large(gap)
    :unaffordable_by_then(gap) => :unaffordable(gap)
    else => none
  }
}
