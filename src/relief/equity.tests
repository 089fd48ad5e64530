import ./samples { belonging, debt, option_for, order, owing, secured_loan }
import ./tables { Exemption, Procedure }

fn with_two_mortgages(value: Amount) -> Equity {
  debts = [
    secured_loan("First", 700, "House"),
    debt("Visa", "card", 90),
    secured_loan("Second", 500, "House"),
  ]
  divide(Household { ..owing(debts), belongings: [belonging("House", "home", value)] })
}

test with_two_mortgages {
  1500 => Equity { collateral: [1500, 0, 800], stakes: [300] }
  1000 => Equity { collateral: [1000, 0, 300], stakes: [0] }
  600  => Equity { collateral: [600, 0, 0], stakes: [0] }
}

test "the client's stake is their share, rounded up to a cent" {
  shared = Belonging {
    ..belonging("Car", "vehicle", 100.01),
    owners: Map.of_pairs([("Ana", 25), ("Ben", 75)]),
  }

  bens = Belonging { ..belonging("Van", "vehicle", 500), owners: Map.of_pairs([("Ben", 100)]) }
  expect divide(Household { ..owing([]), belongings: [shared, bens] }).stakes == [25.01, 0]
}

test "a debt on one owner's share spares the other's, if each is its own belonging" {
  anas = belonging("Ana's half of the house", "home", 100_000)
  bens = Belonging { ..anas, name: "Ben's half of the house", owners: Map.of_pairs([("Ben", 100)]) }
  loan = Debt { ..secured_loan("Ben's loan", 200_000, bens.name), borrowers: ["Ben"] }
  household = Household { ..owing([debt("Card", "card", 20_000), loan]), belongings: [anas, bens] }
  home = Exemption { name: "Home", kinds: ["home"], cap: 25_000 }

  option = option_for(household, Procedure { ..order(), exemptions: [home] })
  expect option.status == :available and option.covered == 20_000 and option.surviving == 200_000
  expect option.belongings.map(outcome => outcome.stake) == [100_000, 0]
  expect option.belongings.map(outcome => outcome.unprotected) == [75_000, 0]
  expect option.belongings.map(outcome => outcome.risks) == [[:sale], [:repossession("Ben's loan")]]
}
