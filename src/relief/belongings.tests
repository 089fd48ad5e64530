import ./equity
import ./samples { belonging, order, owing, secured_loan }

const cars: List<Belonging> = [belonging("Car", "vehicle", 3000), belonging("Van", "vehicle", 1500)]
const vehicles = Exemption { name: "Vehicles", kinds: ["vehicle"] }

fn outcomes(household: Household, procedure: Procedure) -> List<BelongingOutcome> {
  stakes = equity.divide(household).stakes
  assess(
    household,
    procedure,
    protection.find(household.belongings, stakes, procedure.exemptions).ledger,
  )
}

fn unprotected(items: [Belonging], exemptions: [Exemption]) -> List<Amount> {
  household = Household { ..owing([]), belongings: copy items }
  outcomes(household, Procedure { ..order(), exemptions: copy exemptions })
    .map(outcome => outcome.unprotected)
}

test "an exemption with no cap protects all of its kinds, and nothing else" {
  expect unprotected(cars + [belonging("Drill", "tools", 80)], [vehicles]) == [0, 0, 80]
}

test "a cap is shared by all the belongings" {
  expect unprotected(cars, [Exemption { ..vehicles, cap: 4000 }]) == [0, 500]
  expect unprotected(cars, [Exemption { ..vehicles, cap: 4500 }]) == [0, 0]
}

test "an item cap applies to each belonging, and a second exemption can add to it" {
  capped = Exemption { ..vehicles, item_cap: 2000 }
  wildcard = Exemption { name: "Anything", kinds: ["vehicle", "tools"], cap: 1000 }
  expect unprotected(cars, [capped]) == [1000, 0]
  expect unprotected(cars, [wildcard, capped]) == [0, 0]
}

test "a belonging that's worth too much gets nothing from the exemption" {
  expect unprotected(cars, [Exemption { ..vehicles, max_item_value: 2999.99 }]) == [3000, 0]
  expect unprotected(cars, [Exemption { ..vehicles, max_item_value: 3000 }]) == [0, 0]
}

test "an exemption for one item protects just one that qualifies" {
  single = Exemption { ..vehicles, one_item: true }
  bens = Belonging { ..belonging("Bike", "vehicle", 90), owners: Map.of_pairs([("Ben", 100)]) }
  expect unprotected([bens] + cars, [single]) == [0, 0, 1500]
  expect unprotected(cars, [Exemption { ..single, max_item_value: 2000 }]) == [3000, 0]
}

test "an exemption for one item goes where it protects the most, or else to the first listed" {
  bike_first = [belonging("Bike", "vehicle", 90), belonging("Car", "vehicle", 3000)]
  single = Exemption { ..vehicles, one_item: true }
  wildcard = Exemption { name: "Anything", kinds: ["vehicle"], cap: 100 }
  expect unprotected(bike_first, [single]) == [90, 0]
  expect unprotected(bike_first, [single, wildcard]) == [0, 0]
  expect unprotected(bike_first, [Exemption { ..single, cap: 90 }]) == [0, 3000]
}

test "two exemptions for one item go to different belongings" {
  single = Exemption { ..vehicles, one_item: true }
  expect unprotected(cars, [single, Exemption { ..single, name: "Second vehicle" }]) == [0, 0]
}

test "the procedure decides what happens to an unprotected belonging" {
  household = Household { ..owing([]), belongings: cars }
  expect outcomes(household, Procedure { ..order(), unprotected_belongings: :sold })[0].risks
    == [:sale]
  expect outcomes(household, Procedure { ..order(), unprotected_belongings: :paid_for })[0].risks
    == [:buyout]
  expect outcomes(household, Procedure { ..order(), unprotected_belongings: :kept })[0].risks == []
}

test "an exempt belonging is still at risk from its secured lender" {
  household = Household { ..owing([secured_loan("Car loan", 500, "Car")]), belongings: cars }
  assessed = outcomes(household, Procedure { ..order(), exemptions: [vehicles] })
  expect assessed.map(outcome => outcome.risks) == [[:repossession("Car loan")], []]
  expect exemption_uses(assessed, [vehicles])
    == [ExemptionUse { name: "Vehicles", cap: none, used: 4000 }]
}
