import random
import ./generated { any_household, any_plan }
import ./household { Flow }
import ./model
import ./samples { belonging, debt, option_for, order, owing, plan, unprotected_in, with_means }
import ./screening { ReliefOption }
import ./tables { Cost, Entry, Fate }

fn cost_for(household: Household, procedure: Procedure) -> CostOutcome {
  option_for(household, procedure).cost else panic("the test's plan can be paid")
}

// Describes what a client pays who owes 4,500 on a card.
fn bill(savings: Amount, surplus: Amount, fate: Fate, cost: Cost) -> Text {
  shown = cost_for(with_means([debt("Card", "card", 4500)], savings, surplus), plan(fate, cost))
  "{shown.sales} + {shown.months} x {shown.monthly}, last {shown.last_payment} = {shown.total}"
}

test "sales and then payments stop at the full sum" {
  cost = Cost { months: 36, charge_percent: 10 }
  expect bill(40_000, 300, :sold, cost) == "5000.00 + 0 x 0.00, last 0.00 = 5000.00"
  expect bill(4900, 300, :sold, cost) == "4900.00 + 1 x 100.00, last 100.00 = 5000.00"
  expect bill(1000, 100, :sold, cost) == "1000.00 + 36 x 100.00, last 100.00 = 4600.00"
}

test "payments stretch only as far as the minimum needs" {
  cost = Cost { fee: 50, months: 12, max_months: 24, charge_percent: 7.25 }
  expect bill(40_000, 300, :paid_for, cost) == "0.00 + 17 x 300.00, last 51.76 = 4901.76"
  expect bill(3600.01, 300, :paid_for, cost) == "0.00 + 13 x 300.00, last 0.01 = 3650.01"
  expect bill(40_000, 300, :kept, cost) == "0.00 + 12 x 300.00, last 300.00 = 3650.00"
}

test "without a surplus, a client who keeps everything pays just the fee" {
  household = with_means([debt("Card", "card", 4500)], 100, each(0, -100))
  shown = cost_for(household, plan(:kept, Cost { fee: 90, months: 12 }))
  expect shown.total == 90 and shown.months == 0 and shown.monthly == 0
}

test "an option that something else blocks still shows its cost" {
  procedure = Procedure { ..plan(:kept, Cost { fee: 90 }), entry: Entry { max_debt: 1 } }
  option = option_for(with_means([debt("Card", "card", 4500)], 0, 0), procedure)
  expect option.status == :blocked and option.cost?.total == 90
}

test "the largest amounts that are accepted don't overflow a cost" {
  most: Amount = 1_000_000_000_000_000
  household = Household {
    ..owing([debt("Visa", "card", most - 0.01), debt("Bank", "loan", 0.01)]),
    belongings: [belonging("House", "home", most)],
    income: [Flow { kind: "wages", amount: most, per: :week }],
  }

  cost = Cost {
    fee: most,
    months: 600,
    charge_percent: 50,
    priority: each([], ["card"]),
    spread_fee: each(false, true),
  }

  procedure = Procedure { ..order(), unprotected_belongings: each(Fate.all), cost }
  expect cost_for(household, procedure).total == most * 3
}

test "the client pays what a plain model does, month by month" (seed: u64) {
  var rng = random.new(seed)
  for _ in 0..20 {
    household = any_household(edit rng)
    procedure = any_plan(edit rng)
    cost = procedure.cost else panic("a plan has a cost")
    option = option_for(household, procedure)
    expect (option.cost is none)
      == option.barriers.any(barrier => barrier.cause is :unaffordable(_))

    shown = option.cost else continue
    unprotected = unprotected_in(option)
    (sales, paid) = model.sales_and_payments(household, procedure, cost, unprotected)
    expect (shown.fee, shown.sales, shown.payments) == (cost.fee, sales, paid.sum())
    expect shown.total == cost.fee + sales + paid.sum()

    (due, by_month) = model.with_the_fee(paid, household, procedure, cost)
    expect shown.fee_due == if cost.spread_fee { due } else { none }
    expect shown.months == by_month.size
    expect (shown.monthly, shown.last_payment) == (by_month.first() else 0, by_month.last() else 0)
  }
}

// Describes the schedule of a client who owes 4,500 on a card, if the fee is spread.
fn spread(surplus: Money, fee: Amount, months: Months, max_months: Months?) -> Text {
  cost = Cost { fee, months, max_months, spread_fee: true }
  shown = cost_for(with_means([debt("Card", "card", 4500)], 0, surplus), plan(:kept, cost))
  due = shown.fee_due else panic("the fee is spread")
  "{due} + {shown.months} x {shown.monthly}, last {shown.last_payment}"
}

test "a spread fee joins the monthly payments" {
  expect spread(100, 250, 6, 24) == "0.00 + 9 x 100.00, last 50.00"
  expect spread(100, 25.50, 0, 6) == "0.00 + 1 x 25.50, last 25.50"
  expect spread(100, 0, 6, 24) == "0.00 + 6 x 100.00, last 100.00"

  // The payments stop at the full sum, which leaves room in the last month.
  expect spread(400, 300, 12, none) == "0.00 + 12 x 400.00, last 400.00"
}

test "without a surplus, a spread fee is due on applying" {
  expect spread(each(0, -50), 90, 12, 36) == "90.00 + 0 x 0.00, last 0.00"
}

test "the part of a spread fee that doesn't fit in the longest term is due on applying" {
  expect spread(100, 200, 6, 8) == "0.00 + 8 x 100.00, last 100.00"
  expect spread(100, 200.01, 6, 8) == "0.01 + 8 x 100.00, last 100.00"
  expect spread(100, 250, 6, each(none, 6)) == "250.00 + 6 x 100.00, last 100.00"
  expect spread(100, 90, 0, none) == "90.00 + 0 x 0.00, last 0.00"
  expect spread(0.01, 90, 0, 600) == "84.00 + 600 x 0.01, last 0.01"
}

test "sales never pay a spread fee, and the administrator takes no charge on it" {
  cost = Cost { fee: 680, max_months: 36, charge_percent: 10, spread_fee: true }
  expect bill(40_000, 250, :sold, cost) == "5000.00 + 3 x 250.00, last 180.00 = 5680.00"
  expect cost_for(with_means([debt("Card", "card", 4500)], 40_000, 250), plan(:sold, cost)).charge
    == 500
}

fn option_if(spread_fee: Bool, household: Household, procedure: Procedure) -> ReliefOption {
  cost = procedure.cost else panic("a plan has a cost")
  option_for(household, Procedure { ..procedure, cost: Cost { ..cost, spread_fee } })
}

test "spreading the fee changes only the schedule and what's due on applying" (seed: u64) {
  var rng = random.new(seed)
  for _ in 0..20 {
    household = any_household(edit rng)
    procedure = any_plan(edit rng)
    up_front = option_if(false, household, procedure)
    var option = option_if(true, household, procedure)
    if option.cost is some(shown) and up_front.cost is some(before) {
      option.cost = CostOutcome {
        ..shown,
        fee_due: none,
        monthly: before.monthly,
        months: before.months,
        last_payment: before.last_payment,
      }
    }

    expect option == up_front
  }
}
