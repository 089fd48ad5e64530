import ./samples { belonging, day, debt, order, owing, secured_loan }
import ./tables { Coverage }

fn outcome_of(owed: Debt, procedure: Procedure = order()) -> DebtOutcome {
  household = Household { ..owing([owed]), belongings: [belonging("Car", "vehicle", 400)] }
  classify(household, procedure, equity.divide(household))[0]
}

test "joint borrowers still owe the whole of a debt that's covered for the client" {
  outcome = outcome_of(Debt { ..debt("Bank", "loan", 600), borrowers: ["Ben", "Ana", "Rosa"] })
  expect outcome.covered == 600
  expect outcome.still_liable == [
    Liability { borrower: "Ben", owes: 600, is_collection_paused: false },
    Liability { borrower: "Rosa", owes: 600, is_collection_paused: false },
  ]
}

test "another member's own debt survives" {
  outcome = outcome_of(Debt { ..debt("Visa", "card", 80), borrowers: ["Ben"] })
  expect outcome.covered == 0 and outcome.surviving == 80
  expect outcome.survives_because == [:not_the_clients]
}

test "a pause in collection releases nobody, and only applies to a covered debt" {
  pausing = Procedure { ..order(), pauses_joint_collection: true }
  loan = Debt { ..debt("Bank", "loan", 600), borrowers: ["Ana", "Ben"] }
  expect outcome_of(loan, pausing).still_liable
    == [Liability { borrower: "Ben", owes: 600, is_collection_paused: true }]
  expect outcome_of(Debt { ..loan, kind: "tax" }, pausing).still_liable
    == [Liability { borrower: "Ben", owes: 600, is_collection_paused: false }]
}

test "a debt that has to be old enough survives until it is" {
  procedure = Procedure { ..order(), covers: [Coverage { kinds: ["tax"], older_than: :years(3) }] }
  tax = debt("Tax", "tax", 50)
  expect outcome_of(Debt { ..tax, owed_since: day("2024-01-08") }, procedure).covered == 50
  expect outcome_of(Debt { ..tax, owed_since: day("2024-01-09") }, procedure).survives_because
    == [:too_recent(LaterCover { amount: 50, from: day("2027-01-10") })]
  expect outcome_of(tax, procedure).survives_because == [:age_unknown]
}

test "a secured debt survives, apart from a shortfall that the procedure covers" {
  generous = Procedure { ..order(), covers_shortfalls: true }
  loan = secured_loan("Car loan", 650, "Car")
  expect outcome_of(loan).surviving == 650
  expect outcome_of(loan, generous).surviving == 400
  expect outcome_of(loan, generous).survives_because == [:secured_on("Car")]
  expect outcome_of(secured_loan("Car loan", 300, "Car"), generous).surviving == 300
}

test "a shortfall of a kind that isn't covered survives too" {
  generous = Procedure { ..order(), covers_shortfalls: true }
  outcome = outcome_of(Debt { ..secured_loan("Lien", 650, "Car"), kind: "tax" }, generous)
  expect outcome.surviving == 650
  expect outcome.survives_because == [:secured_on("Car"), :kind_not_covered]
}
