import random
import ./generated { any_household, any_procedure, any_procedure_or_plan, horizon }
import ./household { Belonging, Debt, Flow, Member }
import ./model
import ./periods { Period }
import ./samples {
  belonging, day, debt, option_for, order, owing, repayment, secured_loan, unprotected_in,
}
import ./screening
import ./tables { Coverage, Procedure, Review, Scale, Wait }
import ./values { Amount, Money }

// Ana owes 1,200, of which the order covers 1,000. She has 300 of savings, and a surplus of 80.
const saver = Household {
  ..owing([
    debt("Visa", "card", 1000),
    debt("Parking", "fine", 200),
    Debt { ..debt("Ben's card", "card", 5000), borrowers: ["Ben"] },
  ]),
  belongings: [
    belonging("Savings", "savings", 300),
    Belonging { ..belonging("House", "home", 9000), owners: Map.of_pairs([("Ben", 100)]) },
  ],
  income: [Flow { kind: "wages", amount: 80, per: :month }],
}

fn causes(entry: Entry, household: Household = saver) -> List<Cause> {
  option = option_for(household, Procedure { ..order(), entry })
  expect (option.status == :available) == option.barriers.is_empty()
  option.barriers.map(barrier => barrier.cause)
}

fn gap(actual: Money, limit: Money) -> Comparison { Comparison { actual, limit } }

test "an amount that's exactly on a limit meets it" {
  expect causes(Entry {
    min_debt: 1000,
    max_debt: 1000,
    max_unprotected: 300,
    max_income: Scale { per_adult: 40 },
    min_surplus: 80,
    max_surplus: 80,
  }) == []
}

test "every limit that's missed by a cent is reported" {
  expect causes(Entry { min_debt: 1000.01, min_surplus: 80.01 })
    == [:debt_too_small(gap(1000, 1000.01)), :surplus_too_low(gap(80, 80.01))]
  expect causes(Entry {
    max_debt: 999.99,
    max_unprotected: 299.99,
    max_income: Scale { base: 79.99 },
    max_surplus: 79.99,
  })
    == [
      :debt_too_large(gap(1000, 999.99)),
      :too_much_unprotected(gap(300, 299.99)),
      :income_too_high(gap(80, 79.99)),
      :surplus_too_high(gap(80, 79.99)),
    ]
}

test "a debt limit can count all that the client owes, but not what others do" {
  expect causes(Entry { max_debt: 1000, debt_counted: :all }) == [:debt_too_large(gap(1200, 1000))]
}

test "only the client's own belongings can bar them" {
  expect causes(Entry { barred_belongings: ["home", "savings"] }) == [:barred_belonging("Savings")]
}

test "a procedure that would cover nothing isn't an option" {
  expect causes(Entry {}, owing([debt("Parking", "fine", 200)])) == [:nothing_covered]
  expect causes(Entry {}, owing([])) == [:nothing_covered]
}

const earlier_order = EarlierRelief { kind: "order", date: day("2021-03-10") }
const six_years = Wait { after: ["order"], lasts: :years(6) }

// Ana moved here lately, after earlier relief. Ben's own history has no bearing on hers.
const newcomer = Household {
  ..saver,
  members: [
    Member { name: "Ben", earlier_relief: [EarlierRelief { ..earlier_order, date: saver.date }] },
    Member { name: "Ana", resident_since: day("2026-10-01"), earlier_relief: [earlier_order] },
  ],
}

test "an option opens when the last of its barriers lapses" {
  procedure = Procedure { ..order(), entry: Entry { residence: :months(6), waits: [six_years] } }
  option = option_for(newcomer, procedure)
  expect option.barriers == [
    Barrier { cause: :residence_too_short, lapses_on: day("2027-04-02") },
    Barrier { cause: :earlier_relief(earlier_order), lapses_on: day("2027-03-11") },
  ]
  expect option.status == :opens_on(day("2027-04-02"))
  expect option_for(Household { ..newcomer, date: day("2027-04-02") }, procedure).status
    == :available
}

test "waiting doesn't open an option that something else blocks" {
  entry = each(
    Entry { waits: [six_years], max_debt: 1 },
    Entry { waits: [Wait { ..six_years, lasts: :forever }] },
  )
  expect option_for(newcomer, Procedure { ..order(), entry }).status == :blocked
}

test "a wait only follows the kinds of relief that it names" {
  expect causes(Entry { waits: [Wait { ..six_years, after: ["bankruptcy"] }] }, newcomer) == []
}

test "residence that wasn't entered isn't assumed" {
  expect causes(Entry { residence: :months(6) }) == [:residence_unknown]
}

test "a flag blocks entry only if its rule says so" {
  household = Household { ..saver, transactions: [repayment("2027-01-01", "Bank", 50)] }
  review = Review { name: "Recent", kinds: ["repayment"], within: :days(30) }
  expect option_for(household, Procedure { ..order(), reviews: [review] }).status == :available

  strict = Procedure { ..order(), reviews: [Review { ..review, blocks_entry: true }] }
  expect option_for(household, strict).status == :opens_on(day("2027-02-01"))
}

// Tax is covered once it's a year old, which for these is from 2027-05-02 and 2027-02-02.
const taxed = Household {
  ..newcomer,
  debts: [
    Debt { ..debt("Newer", "tax", 700), owed_since: day("2026-05-01") },
    Debt { ..debt("Older", "tax", 400), owed_since: day("2026-02-01") },
  ],
}

fn tax_option(entry: Entry) -> screening.ReliefOption {
  covers: List<Coverage> = [Coverage { kinds: ["tax"], older_than: :years(1) }]
  option_for(taxed, Procedure { ..order(), covers, entry })
}

test "an option opens when enough debt is old enough" {
  expect tax_option(Entry {}).status == :opens_on(day("2027-02-02"))
  expect tax_option(Entry { min_debt: 1100 }).status == :opens_on(day("2027-05-02"))
  expect tax_option(Entry { min_debt: 1100.01 }).status == :blocked
}

test "no opening day is promised if the debt will be over the limit by then" {
  expect tax_option(Entry { max_debt: 1000, residence: :months(6) }).status
    == :opens_on(day("2027-04-02"))

  option = tax_option(Entry { max_debt: 1000, residence: :months(7) })
  expect option.status == :blocked
  expect option.barriers.last() == Barrier { cause: :debt_too_large_by_then(gap(1100, 1000)) }
}

// Ana owes 1,000 on a card. Her tax and loans are covered once they're so old.
fn causes_with(more: [Debt], max_debt: Amount, age: Period = :years(1)) -> List<Cause> {
  household = Household { ..saver, debts: [debt("Visa", "card", 1000)] + more }
  covers: List<Coverage> = [
    Coverage { kinds: ["card"] },
    Coverage { kinds: ["tax", "loan"], older_than: age },
  ]
  procedure = Procedure { ..order(), covers, covers_shortfalls: true, entry: Entry { max_debt } }
  option_for(household, procedure).barriers.map(barrier => barrier.cause)
}

const undated = debt("Undated", "tax", 50)

test "an undated debt blocks an option if, with those still aging, it could pass max_debt" {
  expect causes_with(taxed.debts + [undated], 2150) == []
  expect causes_with(taxed.debts + [undated], each(1000, 2149.99)) == [:age_unknown("Undated")]
  expect causes_with(taxed.debts + [undated], 999.99) == [:debt_too_large(gap(1000, 999.99))]
}

test "an undated debt that would add nothing to the cover is no barrier" {
  harmless = each(
    Debt { ..debt("Ben's tax", "tax", 50), borrowers: ["Ben"] },
    debt("Parking", "fine", 50),
    debt("Paid off", "tax", 0),
    secured_loan("Loan", 300, "Savings"),
  )
  expect causes_with([harmless, undated], 1049.99) == [:age_unknown("Undated")]
  expect causes_with([harmless, undated], 1050) == []
}

test "only the shortfall of an undated secured debt counts toward max_debt" {
  loan = secured_loan("Loan", 400, "Savings")
  expect causes_with([loan], 1100) == []
  expect causes_with([loan], 1099.99) == [:age_unknown("Loan")]
}

test "an undated debt is no barrier if no date would ever make it old enough" {
  expect causes_with([undated], 1000, each(Period.forever, :years(10_000))) == []
  expect causes_with([undated], 1000, :years(9999)) == [:age_unknown("Undated")]
}

// The claims fix the status, and not the reasons that are given for it.
test "the reasons given are those of a plain model, and so is the first day" (seed: u64) {
  var rng = random.new(seed)
  for _ in 0..10 {
    household = any_household(edit rng)
    procedure = any_procedure(edit rng)
    option = option_for(household, procedure)
    unprotected = unprotected_in(option)

    var expected = model.causes_on(household.date, household, procedure, unprotected)
    for barrier in option.barriers {
      if barrier.cause is :debt_too_large_by_then(_) | :unaffordable_by_then(_) { continue }
      expect expected.has(barrier.cause)
      expected.remove(expected.find(barrier.cause) else panic("it was just found"))
    }

    expect expected == []
    first = household.date.through(horizon(household))
      .first_where(date => model.causes_on(date, household, procedure, unprotected).is_empty())
    expect option.status == match first {
      none => Status.blocked
      some(date) => if date == household.date { Status.available } else { Status.opens_on(date) }
    }
  }
}

test "the generated cases reach every status and every kind of barrier" {
  var rng = random.new(1), seen = Set<Text>()
  for at in 0..1000 {
    procedure = any_procedure_or_plan(edit rng, at)
    option = option_for(any_household(edit rng), procedure)
    seen.add("{option.status}".cut('(').0)
    for barrier in option.barriers { seen.add("{barrier.cause}".cut('(').0) }
  }

  expect seen.size == 3 + 16
}
