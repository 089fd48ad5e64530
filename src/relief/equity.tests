import ./samples { belonging, debt, owing, secured_loan }

fn with_two_mortgages(value: Amount) -> Equity {
  debts = [
    secured_loan("First", 700, "House"),
    debt("Visa", "card", 90),
    secured_loan("Second", 500, "House"),
  ]
  divide(Household { ..owing(debts), belongings: [belonging("House", "home", value)] })
}

test with_two_mortgages {
  1500 => Equity { collateral: [1500, 0, 800], stakes: [300] }
  1000 => Equity { collateral: [1000, 0, 300], stakes: [0] }
  600  => Equity { collateral: [600, 0, 0], stakes: [0] }
}

test "the client's stake is their share, rounded up to a cent" {
  shared = Belonging {
    ..belonging("Car", "vehicle", 100.01),
    owners: Map.of_pairs([("Ana", 25), ("Ben", 75)]),
  }

  bens = Belonging { ..belonging("Van", "vehicle", 500), owners: Map.of_pairs([("Ben", 100)]) }
  expect divide(Household { ..owing([]), belongings: [shared, bens] }).stakes == [25.01, 0]
}
