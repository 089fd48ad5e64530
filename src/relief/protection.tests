import random
import ./exhaustive { any_exemptions, any_items, best_by_trying_all }
import ./household { Household }
import ./samples { belonging, debt, option_for, order, owing }
import ./tables { Entry, Procedure }

// The stakes are the belongings' values.
fn found_for(
  items: [Belonging],
  exemptions: [Exemption],
  max_rows: Size = max_search_rows,
) -> Protection {
  find(items, items.map(item => item.value), exemptions, max_rows: max_rows)
}

fn protected_cents(found: Protection) -> List<Int> {
  found.ledger.rows.map(row => row.draws.sum().units)
}

test "no other way to use the exemptions is better" (seed: u64) {
  var rng = random.new(seed)
  for _ in 0..5 {
    items = any_items(edit rng)
    exemptions = any_exemptions(edit rng)
    found = found_for(items, exemptions)
    expect protected_cents(found) == best_by_trying_all(items, exemptions)
    expect found.is_best
  }
}

test "a search that's cut short never passes a worse answer off as the best" (seed: u64) {
  var rng = random.new(seed)
  items = any_items(edit rng)
  exemptions = any_exemptions(edit rng)
  hurried = found_for(items, exemptions, max_rows: rng.below(12))
  if exemptions.count(exemption => exemption.one_item) <= 1 or hurried.is_best {
    expect protected_cents(hurried) == protected_cents(found_for(items, exemptions))
  }
}

test "a search that's cut short still improves each pick, and says that it stopped" {
  items = [10, 20, 30, 40].map(value => belonging("Worth {value}", "vehicle", Amount(value)))
  first = Exemption { name: "First", kinds: ["vehicle"], one_item: true }
  hurried = found_for(items, [first, Exemption { ..first, name: "Second" }], max_rows: 0)
  expect protected_cents(hurried) == [0, 0, 30_00, 40_00]
  expect not hurried.is_best
}

test "two exemptions for one item are swapped if that keeps both belongings" {
  household = Household {
    ..owing([debt("Visa", "card", 900)]),
    belongings: [belonging("Car", "vehicle", 2200), belonging("Van", "vehicle", 1400)],
  }

  vehicle = Exemption { name: "Vehicle", kinds: ["vehicle"], cap: 4000, one_item: true }
  any_item = Exemption { ..vehicle, name: "Any one item", cap: 1500 }
  exemptions: List<Exemption> = each([vehicle, any_item], [any_item, vehicle])
  procedure = Procedure { ..order(), exemptions, entry: Entry { max_unprotected: 500 } }
  option = option_for(household, procedure)
  expect option.belongings.all(outcome => outcome.unprotected == 0 and outcome.risks == [])
  expect option.status == :available and not option.may_protect_more
}
