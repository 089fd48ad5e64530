import ./household { Belonging, Debt, Flow }
import ./samples { belonging, debt, order, owing, tables_of }
import ./screening
import ./tables { Procedure, Scale }

// Ana owes 1,200, of which the order covers 1,000. She has 300 of savings, and a surplus of 80.
const ana = Household {
  ..owing([
    debt("Visa", "card", 1000),
    debt("Parking", "fine", 200),
    Debt { ..debt("Ben's card", "card", 5000), borrowers: ["Ben"] },
  ]),
  belongings: [
    belonging("Savings", "savings", 300),
    Belonging { ..belonging("House", "home", 9000), owners: Map.of_pairs([("Ben", 100)]) },
  ],
  income: [Flow { kind: "wages", amount: 80, per: :month }],
}

fn causes(entry: Entry, household: Household = ana) -> List<Cause> {
  option = screening.screen(household, tables_of([Procedure { ..order(), entry }])).options[0]
  expect (option.status == :available) == option.barriers.is_empty()
  option.barriers.map(barrier => barrier.cause)
}

fn gap(actual: Money, limit: Money) -> Comparison { Comparison { actual, limit } }

test "an amount that's exactly on a limit meets it" {
  expect causes(Entry {
    min_debt: 1000,
    max_debt: 1000,
    max_unprotected: 300,
    max_income: Scale { per_adult: 40 },
    min_surplus: 80,
    max_surplus: 80,
  }) == []
}

test "every limit that's missed by a cent is reported" {
  expect causes(Entry { min_debt: 1000.01, min_surplus: 80.01 })
    == [:debt_too_small(gap(1000, 1000.01)), :surplus_too_low(gap(80, 80.01))]
  expect causes(Entry {
    max_debt: 999.99,
    max_unprotected: 299.99,
    max_income: Scale { base: 79.99 },
    max_surplus: 79.99,
  })
    == [
      :debt_too_large(gap(1000, 999.99)),
      :too_much_unprotected(gap(300, 299.99)),
      :income_too_high(gap(80, 79.99)),
      :surplus_too_high(gap(80, 79.99)),
    ]
}

test "a debt limit can count all that the client owes, but not what others do" {
  expect causes(Entry { max_debt: 1000, debt_counted: :all }) == [:debt_too_large(gap(1200, 1000))]
}

test "only the client's own belongings can bar them" {
  expect causes(Entry { barred_belongings: ["home", "savings"] }) == [:barred_belonging("Savings")]
}

test "a procedure that would cover nothing isn't an option" {
  expect causes(Entry {}, owing([debt("Parking", "fine", 200)])) == [:nothing_covered]
  expect causes(Entry {}, owing([])) == [:nothing_covered]
}
