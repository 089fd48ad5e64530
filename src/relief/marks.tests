// Screens households that have belongings marked `must_keep`.
import ./barriers { Comparison }
import ./household { Belonging, Household }
import ./samples { belonging, debt, order, owing, tables_of }
import ./screening { ReliefOption }
import ./tables { Entry, Exemption, Fate, Procedure }
import ./values { Amount }

const car = belonging("Car", "vehicle", 2500)
const van = belonging("Van", "vehicle", 10_000)
const vehicle = Exemption { name: "Vehicle", kinds: ["vehicle"], cap: 3000, one_item: true }
const bankruptcy = Procedure { ..order(), exemptions: [vehicle] }

fn marked(item: Belonging) -> Belonging { Belonging { ..item, must_keep: true } }

fn option_for(items: [Belonging], procedure: Procedure) -> ReliefOption {
  household = Household { ..owing([debt("Card", "card", 20_000)]), belongings: copy items }
  screening.screen(household, tables_of([procedure])).options[0]
}

fn exempt(option: ReliefOption) -> List<Amount> {
  option.belongings.map(outcome => outcome.exempt.sum())
}

test "a marked car is kept, though less is then protected in total" {
  expect exempt(option_for([car, van], bankruptcy)) == [0, 3000]

  option = option_for([marked(car), van], bankruptcy)
  expect exempt(option) == [2500, 0]
  expect option.belongings.map(outcome => outcome.risks) == [[], [:sale]]
}

test "a mark only counts where unprotected belongings are sold" {
  procedure = Procedure { ..bankruptcy, unprotected_belongings: each(Fate.paid_for, Fate.kept) }
  expect exempt(option_for([marked(car), van], procedure)) == [0, 3000]
}

fn under_limit(max_unprotected: Amount) -> ReliefOption {
  option_for([marked(car), van], Procedure { ..bankruptcy, entry: Entry { max_unprotected } })
}

test "marks are ignored just where that keeps the client under the limit" {
  expect exempt(under_limit(10_000)) == [2500, 0] and under_limit(10_000).status == :available
  expect exempt(under_limit(9500)) == [0, 3000] and under_limit(9500).status == :available
  expect exempt(under_limit(9000)) == [2500, 0] and under_limit(9000).status == :blocked
  expect under_limit(9000).barriers.map(barrier => barrier.cause)
    == [:too_much_unprotected(Comparison { actual: 10_000, limit: 9000 })]
}

test "marks are taken in the order listed, passing over any that can't be kept" {
  moped = belonging("Moped", "vehicle", 400)
  pickup = belonging("Pickup", "vehicle", 2900)
  expect exempt(option_for([marked(van), moped, marked(car), marked(pickup)], bankruptcy))
    == [0, 0, 2500, 0]
}

test "a marked belonging comes first for a shared cap too" {
  wildcard = Exemption { name: "Wildcard", kinds: ["tools", "savings"], cap: 1200 }
  items = [belonging("Savings", "savings", 1000), marked(belonging("Piano", "tools", 900))]
  expect exempt(option_for(items, Procedure { ..order(), exemptions: [wildcard] })) == [300, 900]
}
