import random
import ./costs { CostOutcome }
import ./generated { any_household, any_plan }
import ./household { Debt }
import ./model
import ./samples { debt, option_for, plan, with_means }
import ./tables { Cost }

// Ana's savings are sold, and she pays nothing else.
fn sale_of(savings: Amount, owed: [Debt], cost: Cost) -> CostOutcome {
  option_for(with_means(owed, savings, 0), plan(:sold, cost)).cost
    else panic("a sale has no minimum")
}

fn paid(shown: CostOutcome) -> List<Amount> { shown.debts.map(payout => payout.paid) }

const four_debts: List<Debt> = [
  debt("Card A", "card", 1000),
  debt("Card B", "card", 1000),
  debt("Loan", "loan", 1000),
  debt("Tax", "tax", 4000),
]

test "spare cents go to the largest remainders, and to earlier debts on a tie" {
  expect paid(sale_of(100.01, four_debts, Cost {})) == [14.29, 14.29, 14.28, 57.15]
}

test "priority debts are paid first, and share if there isn't enough" {
  expect paid(sale_of(100.01, four_debts, Cost { priority: ["card"] })) == [50.01, 50, 0, 0]
  expect paid(sale_of(2500, four_debts, Cost { priority: ["card"] })) == [1000, 1000, 100, 400]
}

test "the charge is rounded up, and no lender gets the fee" {
  shown = sale_of(1050, [debt("Card", "card", 9000)], Cost { fee: 50, charge_percent: 7.25 })
  expect shown.charge == 76.13 and shown.written_off == 8026.13
  expect shown.debts == [Payout { name: "Card", paid: 973.87, written_off: 8026.13 }]
}

test "a debt with no cover is listed, and never gets a spare cent" {
  owed = [debt("Parking", "fine", 500)] + four_debts
  shown = sale_of(0.01, owed, Cost { priority: each([], ["fine"]) })
  expect shown.debts[0] == Payout { name: "Parking", paid: 0, written_off: 0 }
  expect paid(shown) == [0, 0, 0, 0, 0.01]
}

test "the largest debts that are accepted are shared to the cent" {
  owed = [debt("Card", "card", 600_000_000_000_000), debt("Loan", "loan", 400_000_000_000_000)]
  expect paid(sale_of(999_999_999_999_999.99, owed, Cost {}))
    == [599_999_999_999_999.99, 400_000_000_000_000]
}

test "lenders get what a plain model gives them, and every cent goes somewhere" (seed: u64) {
  var rng = random.new(seed)
  for _ in 0..20 {
    household = any_household(edit rng)
    procedure = any_plan(edit rng)
    cost = procedure.cost else panic("a plan has a cost")
    option = option_for(household, procedure)
    shown = option.cost else continue
    expect paid(shown)
      == model.paid_to_lenders(shown.sales + shown.payments, household, procedure, cost)
    expect shown.total == shown.fee + shown.charge + paid(shown).sum()
    expect shown.written_off == option.covered - paid(shown).sum()
    for at, outcome in option.debts {
      payout = shown.debts[at]
      expect payout.name == outcome.name and payout.paid + payout.written_off == outcome.covered
    }
  }
}
