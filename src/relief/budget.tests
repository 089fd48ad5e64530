import ./household { Frequency, Member }
import ./samples { order, owing }
import ./tables { Limit, Scale }

const family = Household {
  ..owing([]),
  members: [Member { name: "Ana" }, Member { name: "Ben" }, Member { name: "Cy", is_child: true }],
  income: [
    Flow { kind: "wages", amount: 1000, per: :month },
    Flow { kind: "benefit", amount: 200, per: :month },
  ],
  spending: [
    Flow { kind: "food", amount: 300, per: :month },
    Flow { kind: "rent", amount: 450, per: :month },
    Flow { kind: "food", amount: 50, per: :month },
  ],
}

fn monthly_at(per: Frequency) -> Money { monthly(Flow { kind: "wages", amount: 100, per }) }

test monthly_at {
  :week      => 433.33
  :fortnight => 216.67
  :month     => 100
  :quarter   => 33.33
  :year      => 8.33
}

fn with_food(allows: Limit) -> Budget {
  food = Allowance { name: "Food", kinds: ["food"], allows }
  work_out(family, Procedure { ..order(), allowances: [food] })
}

fn food_allowed(allows: Limit) -> Money { with_food(allows).spending[0].allowed }

test food_allowed {
  :actual                             => 350
  :up_to(Scale { base: 100, per_adult: 50, per_child: 7 }) => 207
  :up_to(Scale { base: 400 })         => 350
  :standard(Scale { base: 400 })      => 400
  :standard(Scale { per_adult: 100 }) => 200
}

test "spending that has no allowance is shown, and isn't deducted" {
  expect with_food(:actual) == Budget {
    income: 1200,
    ignored_income: 0,
    spending: [
      SpendingLine { name: "Food", spent: 350, allowed: 350 },
      SpendingLine { name: "rent", spent: 450, allowed: 0 },
    ],
    surplus: 850,
  }
}

test "ignored income is left out, and a surplus can be negative" {
  living = Allowance { name: "Living", kinds: ["food", "rent"], allows: :actual }
  budget =
    work_out(family, Procedure { ..order(), ignored_income: ["wages"], allowances: [living] })
  expect (budget.income, budget.ignored_income, budget.surplus) == (200, 1000, -600)
}
