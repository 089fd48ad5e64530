import random
import ./demo { bankruptcy, report_after }
import ./generated { any_household, any_procedure, any_procedure_or_plan, horizon }
import ./model
import ./samples {
  day, debt, earlier_order, gap, newcomer, option_for, order, owing, plan, repayment, saver,
  unprotected_in, with_means,
}
import ./tables { Cost, Review, Scale, Wait }

fn causes(entry: Entry, household: Household = saver) -> List<Cause> {
  option = option_for(household, Procedure { ..order(), entry })
  expect (option.status == :available) == option.barriers.is_empty()
  option.barriers.map(barrier => barrier.cause)
}

test "an amount that's exactly on a limit meets it" {
  expect causes(Entry {
    min_debt: 1000,
    max_debt: 1000,
    max_unprotected: 300,
    max_income: Scale { per_adult: 40 },
    min_surplus: 80,
    max_surplus: 80,
  }) == []
}

test "every limit that's missed by a cent is reported" {
  expect causes(Entry { min_debt: 1000.01, min_surplus: 80.01 })
    == [:debt_too_small(gap(1000, 1000.01)), :surplus_too_low(gap(80, 80.01))]
  expect causes(Entry {
    max_debt: 999.99,
    max_unprotected: 299.99,
    max_income: Scale { base: 79.99 },
    max_surplus: 79.99,
  })
    == [
      :debt_too_large(gap(1000, 999.99)),
      :too_much_unprotected(gap(300, 299.99)),
      :income_too_high(gap(80, 79.99)),
      :surplus_too_high(gap(80, 79.99)),
    ]
}

test "a debt limit can count all that the client owes, but not what others do" {
  expect causes(Entry { max_debt: 1000, debt_counted: :all }) == [:debt_too_large(gap(1200, 1000))]
}

test "only the client's own belongings can bar them" {
  expect causes(Entry { barred_belongings: ["home", "savings"] }) == [:barred_belonging("Savings")]
}

test "a procedure that would cover nothing isn't an option" {
  expect causes(Entry {}, owing([debt("Parking", "fine", 200)])) == [:nothing_covered]
  expect causes(Entry {}, owing([])) == [:nothing_covered]
}

test "the barrier about payments comes after the others" {
  owed = [debt("Card", "card", 20_000), debt("Tax", "tax", 10_800)]
  procedure = Procedure { ..plan(:paid_for, Cost {}), entry: Entry { min_surplus: 2 } }
  expect option_for(with_means(owed, 5, 1), procedure).barriers
    == [Barrier { cause: :surplus_too_low(gap(1, 2)) }, Barrier { cause: :unaffordable(gap(5, 0)) }]
}

const six_years = Wait { after: ["order"], lasts: :years(6) }

test "an option opens when the last of its barriers lapses" {
  procedure = Procedure { ..order(), entry: Entry { residence: :months(6), waits: [six_years] } }
  option = option_for(newcomer, procedure)
  expect option.barriers == [
    Barrier { cause: :residence_too_short, lapses_on: day("2027-04-02") },
    Barrier { cause: :earlier_relief(earlier_order), lapses_on: day("2027-03-11") },
  ]
  expect option.status == :opens_on(day("2027-04-02"))
  expect option_for(Household { ..newcomer, date: day("2027-04-02") }, procedure).status
    == :available
}

test "waiting doesn't open an option that something else blocks" {
  entry = each(
    Entry { waits: [six_years], max_debt: 1 },
    Entry { waits: [Wait { ..six_years, lasts: :forever }] },
  )
  expect option_for(newcomer, Procedure { ..order(), entry }).status == :blocked
}

test "a wait only follows the kinds of relief that it names" {
  expect causes(Entry { waits: [Wait { ..six_years, after: ["bankruptcy"] }] }, newcomer) == []
}

test "residence that wasn't entered isn't assumed" {
  expect causes(Entry { residence: :months(6) }) == [:residence_unknown]
}

test "a flag blocks entry only if its rule says so" {
  household = Household { ..saver, transactions: [repayment("2027-01-01", "Bank", 50)] }
  review = Review { name: "Recent", kinds: ["repayment"], within: :days(30) }
  expect option_for(household, Procedure { ..order(), reviews: [review] }).status == :available

  strict = Procedure { ..order(), reviews: [Review { ..review, blocks_entry: true }] }
  expect option_for(household, strict).status == :opens_on(day("2027-02-01"))
}

// The claims fix the status, and not the reasons that are given for it.
test "the reasons given are those of a plain model, and so is the first day" (seed: u64) {
  var rng = random.new(seed)
  for _ in 0..10 {
    household = any_household(edit rng)
    procedure = any_procedure(edit rng)
    option = option_for(household, procedure)
    unprotected = unprotected_in(option)

    var expected = model.causes_on(household.date, household, procedure, unprotected)
    for barrier in option.barriers {
      if barrier.cause is :debt_too_large_by_then(_) | :unaffordable_by_then(_) { continue }
      expect expected.has(barrier.cause)
      expected.remove(expected.find(barrier.cause) else panic("it was just found"))
    }

    expect expected == []
    first = household.date.through(horizon(household))
      .first_where(date => model.causes_on(date, household, procedure, unprotected).is_empty())
    expect option.status == match first {
      none => Status.blocked
      some(date) => if date == household.date { Status.available } else { Status.opens_on(date) }
    }
  }
}

test "an option that's blocked today lists the barrier that its wait brings" {
  printed = report_after((edit _household, edit tables) => {
    tables.procedures[bankruptcy].entry = Entry {
      max_debt: 16_000,
      min_surplus: 900,
      waits: [Wait { after: ["small debt order"], lasts: :years(6) }],
    }
  })

  expect printed.contains("""
    - The monthly surplus is 250.00, below the minimum of 900.00.
    - Earlier relief bars it: small debt order on 2021-06-30. This lapses on 2027-07-01.
    - After waiting, the debt that counts would be 17,220.55, above the maximum of 16,000.00.

    Debt
    """)
}

// A barrier's amounts change as debts age, and so can the spelling of a party. It's still the same
// sort of barrier.
fn sort_of(cause: Cause) -> Text { "{cause}".cut('(').0 }

test "whatever would block an option once its wait is over is listed today" (seed: u64) {
  var rng = random.new(seed)
  for at in 0..40 {
    household = any_household(edit rng)
    procedure = any_procedure_or_plan(edit rng, at)
    option = option_for(household, procedure)
    unprotected = unprotected_in(option)
    last = option.barriers.filter_map(barrier => barrier.lapses_on).max() else household.date
    now = model.causes_on(household.date, household, procedure, unprotected)
    then = model.causes_on(last, household, procedure, unprotected)
    expect option.barriers.filter_map(barrier => as_seen_then(barrier.cause))
      == then.filter(cause => not now.map(sort_of).has(sort_of(cause)))
    expect option.barriers.map(barrier => place_in_list(barrier.cause)).is_sorted()
  }
}

fn place_in_list(cause: Cause) -> Int {
  match cause {
    :age_unknown(_) => 0
    :debt_too_large_by_then(_) => 2
    :unaffordable(_) | :unaffordable_by_then(_) => 3
    else => 1
  }
}

fn as_seen_then(cause: Cause) -> Cause? {
  match cause {
    :debt_too_large_by_then(gap) => :debt_too_large(gap)
    :unaffordable_by_then(gap) => :unaffordable(gap)
    else => none
  }
}

test "the generated cases reach every status and every kind of barrier" {
  var rng = random.new(1), seen = Set<Text>()
  for at in 0..1000 {
    procedure = any_procedure_or_plan(edit rng, at)
    option = option_for(any_household(edit rng), procedure)
    seen.add("{option.status}".cut('(').0)
    for barrier in option.barriers { seen.add(sort_of(barrier.cause)) }
  }

  expect seen.size == 3 + 16
}
