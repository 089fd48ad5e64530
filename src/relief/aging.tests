// Screens households whose debts are too recent to be covered, or have no date.
import random
import ./barriers { Barrier, Cause }
import ./demo { bankruptcy, income_tax, report_after }
import ./generated { any_household, any_plan, horizon }
import ./household { Debt, Member }
import ./model
import ./periods { Period }
import ./report
import ./samples {
  day, debt, gap, newcomer, option_for, order, plan, saver, secured_loan, unprotected_in,
  with_means,
}
import ./screening { ReliefOption }
import ./tables { Coverage, Fate }
import ./values { Amount }

// Tax is covered once it's a year old, which for these is from 2027-05-02 and 2027-02-02.
const taxed = Household {
  ..newcomer,
  debts: [
    Debt { ..debt("Newer", "tax", 700), owed_since: day("2026-05-01") },
    Debt { ..debt("Older", "tax", 400), owed_since: day("2026-02-01") },
  ],
}

fn tax_option(entry: Entry) -> ReliefOption {
  covers: List<Coverage> = [Coverage { kinds: ["tax"], older_than: :years(1) }]
  option_for(taxed, Procedure { ..order(), covers, entry })
}

test "an option opens when enough debt is old enough" {
  expect tax_option(Entry {}).status == :opens_on(day("2027-02-02"))
  expect tax_option(Entry { min_debt: 1100 }).status == :opens_on(day("2027-05-02"))
  expect tax_option(Entry { min_debt: 1100.01 }).status == :blocked
}

test "no opening day is promised if the debt will be over the limit by then" {
  expect tax_option(Entry { max_debt: 1000, residence: :months(6) }).status
    == :opens_on(day("2027-04-02"))

  option = tax_option(Entry { max_debt: 1000, residence: :months(7) })
  expect option.status == :blocked
  expect option.barriers.last() == Barrier { cause: :debt_too_large_by_then(gap(1100, 1000)) }
}

// The tax is old enough from 2027-04-16, and the loan from 2027-06-16.
const recent_debts: List<Debt> = [
  debt("Card", "card", 3000),
  Debt { ..debt("Loan", "loan", 2000), owed_since: day("2024-06-15") },
  Debt { ..debt("Tax", "tax", 5000), owed_since: day("2024-04-15") },
]

// Ana moves here on the day of the screening, with a surplus of 100.
fn aging_option(
  fate: Fate,
  cost: Cost,
  entry: Entry = Entry {},
  savings: Amount = 0,
) -> ReliefOption {
  household = with_means(recent_debts, savings, 100)
  members: List<Member> = [Member { name: "Ana", resident_since: household.date }]
  covers: List<Coverage> = [
    Coverage { kinds: ["card"] },
    Coverage { kinds: ["tax", "loan"], older_than: :years(3) },
  ]
  option_for(Household { ..household, members }, Procedure { ..plan(fate, cost), covers, entry })
}

const tax_first = Cost { months: 36, priority: ["tax"] }

test "a plan closes when a priority debt that it couldn't pay is old enough" {
  option = aging_option(:kept, tax_first)
  expect option.status == :available and option.apply_before == day("2027-04-16")
  expect aging_option(:kept, Cost { ..tax_first, max_months: 50 }).apply_before is none
  expect aging_option(:kept, Cost {
    ..tax_first,
    max_months: 50,
    charge_percent: 0.01,
  }).apply_before == day("2027-04-16")

  expect aging_option(:sold, tax_first).apply_before is none
}

test "any debt can close a plan, if the client pays for more than the covered debts come to" {
  expect aging_option(:paid_for, Cost { months: 80 }, savings: 8000.01).apply_before
    == day("2027-06-16")
  expect aging_option(:paid_for, Cost { months: 80 }, savings: 8000).apply_before is none
  expect aging_option(:paid_for, Cost { months: 100 }, savings: 50_000).apply_before is none
}

test "a plan is blocked if it would be unaffordable by the day that it opened" {
  option = aging_option(:kept, tax_first, Entry { residence: :days(95) })
  expect option.status == :opens_on(day("2027-04-15")) and option.apply_before == day("2027-04-16")

  late = aging_option(:kept, tax_first, Entry { residence: :days(96) })
  expect late.status == :blocked and late.apply_before is none
  expect late.barriers.map(barrier => barrier.cause)
    == [:residence_too_short, :unaffordable_by_then(gap(5000, 3600))]
}

test "an option that never opens lists both things that would block it after the wait" {
  option = aging_option(:kept, tax_first, Entry { residence: :years(1), max_debt: 9000 })
  expect option.barriers.map(barrier => barrier.cause) == [
    :residence_too_short,
    :debt_too_large_by_then(gap(10_000, 9000)),
    :unaffordable_by_then(gap(5000, 3600)),
  ]
}

// Returns the line of the report that says why the option closes.
fn closing_for(priority: Name, max_debt: Amount) -> Text {
  option = aging_option(:kept, Cost { months: 12, priority: [priority] }, Entry { max_debt })
  screened = screening.Screening {
    client: "Ana",
    date: day("2027-01-09"),
    total_owed: 10_000,
    options: [option],
  }

  report.text(screened).lines().filter(line => line.starts_with("From ")).join("\n")
}

test "the earlier reason for closing is explained, or max_debt on a tie" {
  too_large = "debts that have aged into cover take the debt that counts above the maximum."
  expect closing_for("tax", 9000)
    == "From 2027-04-16, debts that have aged into cover make the payments unaffordable."
  expect closing_for("loan", 7000) == "From 2027-04-16, {too_large}"
  expect closing_for("loan", 9000) == "From 2027-06-16, {too_large}"
}

test "a plan is open on just the days that a plain model says, and for its reasons" (seed: u64) {
  var rng = random.new(seed)
  for _ in 0..20 {
    household = any_household(edit rng)
    procedure = any_plan(edit rng)
    option = option_for(household, procedure)
    unprotected = unprotected_in(option)
    for date in household.date.through(horizon(household)) {
      causes = model.causes_on(date, household, procedure, unprotected)
      expect option.is_open_on(date) == causes.is_empty()
      if option.apply_before == date {
        is_too_large = causes.any(cause => cause is :debt_too_large(_))
        expect option.closes_because == if is_too_large { :debt_too_large } else { :unaffordable }
      }
    }
  }
}

// Ana owes 1,000 on a card. Her tax and loans are covered once they're so old.
fn causes_with(more: [Debt], max_debt: Amount, age: Period = :years(1)) -> List<Cause> {
  household = Household { ..saver, debts: [debt("Visa", "card", 1000)] + more }
  covers: List<Coverage> = [
    Coverage { kinds: ["card"] },
    Coverage { kinds: ["tax", "loan"], older_than: age },
  ]
  procedure = Procedure { ..order(), covers, covers_shortfalls: true, entry: Entry { max_debt } }
  option_for(household, procedure).barriers.map(barrier => barrier.cause)
}

const undated = debt("Undated", "tax", 50)

test "an undated debt blocks an option if, with those still aging, it could pass max_debt" {
  expect causes_with(taxed.debts + [undated], 2150) == []
  expect causes_with(taxed.debts + [undated], each(1000, 2149.99)) == [:age_unknown("Undated")]
  expect causes_with(taxed.debts + [undated], 999.99) == [:debt_too_large(gap(1000, 999.99))]
}

test "an undated debt that would add nothing to the cover is no barrier" {
  harmless = each(
    Debt { ..debt("Ben's tax", "tax", 50), borrowers: ["Ben"] },
    debt("Parking", "fine", 50),
    debt("Paid off", "tax", 0),
    secured_loan("Loan", 300, "Savings"),
  )
  expect causes_with([harmless, undated], 1049.99) == [:age_unknown("Undated")]
  expect causes_with([harmless, undated], 1050) == []
}

test "only the shortfall of an undated secured debt counts toward max_debt" {
  loan = secured_loan("Loan", 400, "Savings")
  expect causes_with([loan], 1100) == []
  expect causes_with([loan], 1099.99) == [:age_unknown("Loan")]
}

test "an undated debt is no barrier if no date would ever make it old enough" {
  expect causes_with([undated], 1000, each(Period.forever, :years(10_000))) == []
  expect causes_with([undated], 1000, :years(9999)) == [:age_unknown("Undated")]
}

const blocked_by_undated_tax = """
  == Bankruptcy: blocked ==

  What blocks entry
  - The age of Income tax could bar it, and owed_since wasn't entered.

  Debt
  """

test "a debt with no date blocks an option whose max_debt it could pass" {
  printed = report_after((edit household, edit tables) => {
    household.debts[income_tax].owed_since = none
    tables.procedures[bankruptcy].entry = Entry { max_debt: 16_000 }
  })

  expect printed.contains(blocked_by_undated_tax)
}

test "a debt with no date blocks a plan that it could make unaffordable" {
  printed = report_after((edit household, edit tables) => {
    household.debts[income_tax].owed_since = none
    tables.procedures[bankruptcy].unprotected_belongings = :kept
    tables.procedures[bankruptcy].cost = Cost { months: 6, priority: ["tax"] }
  })

  expect printed.contains(blocked_by_undated_tax)
}
