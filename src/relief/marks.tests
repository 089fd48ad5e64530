// Screens households that have belongings marked `must_keep`.
import random { Rng }
import ./comparison { Comparison }
import ./exhaustive { all_outcomes, any_exemptions, any_items, best_by_trying_all }
import ./household { Belonging, Household }
import ./samples { belonging, debt, option_for, order, owing }
import ./screening { ReliefOption }
import ./tables { Entry, Exemption, Fate, Procedure }
import ./values { Money }

const car = belonging("Car", "vehicle", 2500)
const van = belonging("Van", "vehicle", 10_000)
const vehicle = Exemption { name: "Vehicle", kinds: ["vehicle"], cap: 3000, one_item: true }
const bankruptcy = Procedure { ..order(), exemptions: [vehicle] }

fn keep(item: Belonging) -> Belonging { Belonging { ..item, must_keep: true } }

fn option_owning(items: [Belonging], procedure: Procedure) -> ReliefOption {
  household = Household { ..owing([debt("Card", "card", 20_000)]), belongings: copy items }
  option_for(household, procedure)
}

fn exempt(option: ReliefOption) -> List<Amount> {
  option.belongings.map(outcome => outcome.exempt.sum())
}

test "a marked car is kept, though less is then protected in total" {
  expect exempt(option_owning([car, van], bankruptcy)) == [0, 3000]

  option = option_owning([keep(car), van], bankruptcy)
  expect exempt(option) == [2500, 0]
  expect option.belongings.map(outcome => outcome.risks) == [[], [:sale]]
}

test "a mark only counts where unprotected belongings are sold" {
  procedure = Procedure { ..bankruptcy, unprotected_belongings: each(Fate.paid_for, Fate.kept) }
  expect exempt(option_owning([keep(car), van], procedure)) == [0, 3000]
}

fn under_limit(max_unprotected: Amount) -> ReliefOption {
  option_owning([keep(car), van], Procedure { ..bankruptcy, entry: Entry { max_unprotected } })
}

test "marks are ignored just where that keeps the client under the limit" {
  expect exempt(under_limit(10_000)) == [2500, 0] and under_limit(10_000).status == :available
  expect exempt(under_limit(9500)) == [0, 3000] and under_limit(9500).status == :available
  expect exempt(under_limit(9000)) == [2500, 0] and under_limit(9000).status == :blocked
  expect under_limit(9000).barriers.map(barrier => barrier.cause)
    == [:too_much_unprotected(Comparison { actual: 10_000, limit: 9000 })]
}

test "marks are taken in the order listed, passing over any that can't be kept" {
  moped = belonging("Moped", "vehicle", 400)
  pickup = belonging("Pickup", "vehicle", 2900)
  expect exempt(option_owning([keep(van), moped, keep(car), keep(pickup)], bankruptcy))
    == [0, 0, 2500, 0]
}

test "a marked belonging comes first for a shared cap too" {
  wildcard = Exemption { name: "Wildcard", kinds: ["tools", "savings"], cap: 1200 }
  items = [belonging("Savings", "savings", 1000), keep(belonging("Piano", "tools", 900))]
  expect exempt(option_owning(items, Procedure { ..order(), exemptions: [wildcard] })) == [300, 900]
}

fn with_any_marks(edit rng: Rng, items: [Belonging]) -> List<Belonging> {
  items.map(item => Belonging { ..item, must_keep: rng.below(2) == 0 })
}

fn cents_left(items: [Belonging], protected: [Int]) -> Int {
  items.sum(item => item.value.units) - protected.sum()
}

test "no other way to use the exemptions follows the marks better" (seed: u64) {
  var rng = random.new(seed)
  for _ in 0..5 {
    plain = any_items(edit rng)
    items = with_any_marks(edit rng, plain)
    exemptions = any_exemptions(edit rng)
    followed = best_by_trying_all(items, exemptions)
    ignored = best_by_trying_all(plain, exemptions)
    for limit in 0..=cents_left(items, followed) {
      entry = Entry { max_unprotected: Amount.units(limit) }
      option = option_owning(items, Procedure { ..order(), exemptions, entry })
      is_ignored = cents_left(items, followed) > limit and cents_left(items, ignored) <= limit
      expect exempt(option).map(amount => amount.units)
        == if is_ignored { ignored } else { followed }
      expect not option.may_protect_more
    }
  }
}

test "if all that's marked can be kept, none of it could be sold" (seed: u64) {
  var rng = random.new(seed)
  for _ in 0..5 {
    var items = any_items(edit rng)
    exemptions = any_exemptions(edit rng)
    outcomes = all_outcomes(items, exemptions)
    possible = outcomes[rng.below(outcomes.size)]
    for at, edit item in items { item.must_keep = possible[at] == item.value.units }

    option = option_owning(items, Procedure { ..order(), exemptions })
    for at, item in items {
      expect not item.must_keep or option.belongings[at].risks == []
    }
  }
}

test "one more mark never changes a status, and changes nothing unless it's kept" (seed: u64) {
  var rng = random.new(seed)
  for _ in 0..20 {
    items = with_any_marks(edit rng, any_items(edit rng))
    procedure = Procedure { ..order(), exemptions: any_exemptions(edit rng) }
    entry = Entry { max_unprotected: Amount.units(rng.below(8)) }
    limited = Procedure { ..procedure, entry }
    for at in 0..items.size {
      var more = copy items
      more[at].must_keep = true
      expect option_owning(more, limited).status == option_owning(items, limited).status

      option = option_owning(more, procedure)
      if option.belongings[at].unprotected > 0 { expect option == option_owning(items, procedure) }
    }
  }
}

// The stakes are the belongings' values.
fn protected_within(max_rows: Size, items: [Belonging], procedure: Procedure) -> Protection {
  apply_exemptions(items, items.map(item => item.value), procedure, max_rows)
}

fn draws(found: Protection) -> List<Money> { found.ledger.rows.map(row => row.draws.sum()) }

fn expect_honest_within(
  max_rows: Size,
  items: [Belonging],
  exemptions: [Exemption],
  limit: Amount,
) {
  procedure = Procedure {
    ..order(),
    exemptions: copy exemptions,
    entry: Entry { max_unprotected: limit },
  }

  plain = items.map(item => Belonging { ..item, must_keep: false })
  hurried = protected_within(max_rows, items, procedure)
  unmarked = protected_within(max_rows, plain, procedure)
  total = items.sum(item => item.value)
  expect (total - draws(hurried).sum() <= limit) == (total - draws(unmarked).sum() <= limit)
  if hurried.is_best {
    expect draws(hurried) == exempt(option_owning(items, procedure))
  }
}

test "if a search is cut short, marks never decide entry, and a worse answer says so" (seed: u64) {
  var rng = random.new(seed)
  for _ in 0..20 {
    items = with_any_marks(edit rng, any_items(edit rng))
    exemptions = any_exemptions(edit rng)
    max_rows = rng.below(24)
    for cents in 0..=items.sum(item => item.value).units {
      expect_honest_within(max_rows, items, exemptions, Amount.units(cents))
    }
  }
}

// Few of the cases above are hard enough for a search that's cut short to go wrong.
test "the same holds when exemptions for one item compete" (seed: u64) {
  var rng = random.new(seed)
  for _ in 0..10 {
    plain = List.filled_by(5, at => belonging("Item {at}", "vehicle", Amount(1 + rng.below(20))))
    items = with_any_marks(edit rng, plain)
    exemptions = List.filled_by(4, at => Exemption {
      ..vehicle,
      name: "Exemption {at}",
      cap: Amount(1 + rng.below(12)),
    })

    max_rows = rng.below(150)
    for some_items in [plain, items] {
      found = protected_within(protection.max_search_rows, some_items, Procedure {
        ..order(),
        exemptions,
      })

      limit = items.sum(item => item.value) - draws(found).sum()
      expect_honest_within(max_rows, items, exemptions, limit)
    }
  }
}

test "a marked belonging that needs several exemptions is kept by a search that's cut short" {
  exemptions = ["First", "Second", "Third"].map(name => Exemption { ..vehicle, name, cap: 1000 })
  items = [van, Belonging { ..van, name: "Truck" }, keep(car)]
  hurried = protected_within(1, items, Procedure { ..order(), exemptions: copy exemptions })
  expect draws(hurried) == [0, 0, 2500] and not hurried.is_best
}
