// Screens households for plans whose minimum payments may be beyond their surplus.
import ./barriers { Barrier }
import ./household { Debt }
import ./samples { debt, gap, option_for, plan, with_means }

fn unaffordable(actual: Money, limit: Money) -> Barrier {
  Barrier { cause: :unaffordable(gap(actual, limit)) }
}

const card_and_tax: List<Debt> = [debt("Card", "card", 20_000), debt("Tax", "tax", 10_800)]

test "a plan is blocked if its longest term is a cent short of paying for a belonging" {
  procedure = plan(:paid_for, Cost { months: 36, max_months: 60 })
  expect option_for(with_means(card_and_tax, 12_000, 200), procedure).status == :available

  option = option_for(with_means(card_and_tax, 12_000.01, 200), procedure)
  expect option.status == :blocked and option.barriers == [unaffordable(12_000.01, 12_000)]
  expect option.cost is none
}

test "priority debts have to be paid after the charge, unless belongings are sold" {
  household = with_means(card_and_tax, 11_000, 200)
  cost = Cost { months: 59, charge_percent: 10, priority: ["tax"] }
  fate = each(Fate.kept, Fate.paid_for)
  expect option_for(household, plan(fate, cost)).barriers == [unaffordable(12_000, 11_800)]
  expect option_for(household, plan(fate, Cost { ..cost, max_months: 60 })).barriers == []
  expect option_for(household, plan(:sold, cost)).barriers == []
}

test "a belonging never costs more than would pay every covered debt" {
  household = with_means([debt("Card", "card", 4500), debt("Parking", "fine", 900)], 40_000, 300)
  cost = Cost { months: 16, charge_percent: 7.25 }
  expect option_for(household, plan(:paid_for, cost)).barriers == [unaffordable(4851.76, 4800)]
  expect option_for(household, plan(:paid_for, Cost { ..cost, months: 17 })).barriers == []
}

test "a priority debt that isn't covered sets no minimum" {
  bens = Debt { ..debt("Ben's tax", "tax", 500), borrowers: ["Ben"] }
  household = with_means([debt("Card", "card", 100), debt("Parking", "fine", 900), bens], 0, 0)
  expect option_for(household, plan(:kept, Cost { priority: ["tax", "fine"] })).barriers == []
}

test "a surplus below zero pays nothing, which is enough if there's no minimum" {
  procedure = plan(:paid_for, Cost { fee: 90, months: 12 })
  expect option_for(with_means(card_and_tax, 0, -100), procedure).barriers == []
  expect option_for(with_means(card_and_tax, 5, -100), procedure).barriers == [unaffordable(5, 0)]
}
