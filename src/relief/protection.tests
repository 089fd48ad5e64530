import random { Rng }
import ./samples { belonging }
import ./values { Name }

// The stakes are the belongings' values.
fn found_for(
  items: [Belonging],
  exemptions: [Exemption],
  max_rows: Size = row_limit,
) -> Protection {
  find(items, items.map(item => item.value), exemptions, max_rows)
}

fn protected_cents(found: Protection) -> List<Int> {
  found.ledger.rows.map(row => row.draws.sum().units)
}

// NOTES.md's order of preference, for the cents that are protected of each belonging.
fn preference(cents: [Int], items: [Belonging]) -> (Int, List<Bool>, List<Int>) {
  (cents.sum(), List.filled_by(items.size, at => cents[at] == items[at].value.units), copy cents)
}

// Every way to use one more exemption, on top of what's protected already.
fn ways_to_use(exemption: Exemption, items: [Belonging], already: [Int]) -> List<List<Int>> {
  var ways: List<List<Int>> = [[]]
  for at, item in items {
    var most = if exemption.kinds.has(item.kind) { item.value.units - already[at] } else { 0 }
    if exemption.item_cap is some(cap) { most = min(most, cap.units) }
    if exemption.max_item_value is some(value) and item.value > value { most = 0 }
    ways = ways
      .flat_map(way => List.filled_by(most + 1, cents => way + [cents]))
      .filter(way => way.sum() <= (exemption.cap?.units else way.sum()))
      .filter(way => not exemption.one_item or way.count(cents => cents > 0) <= 1)
  }

  ways.map(way => List.filled_by(items.size, at => already[at] + way[at]))
}

// The best outcome, found by trying every way to hand out every cent, with no ledger or flow.
fn best_by_trying_all(items: [Belonging], exemptions: [Exemption]) -> List<Int> {
  var outcomes: List<List<Int>> = [List.filled(items.size, 0)]
  for exemption in exemptions {
    outcomes = Set.of(outcomes.flat_map(cents => ways_to_use(exemption, items, cents))).keys()
  }

  outcomes.max_by(cents => preference(cents, items)) else panic("using nothing is always a way")
}

fn few_cents(edit rng: Rng) -> Amount { Amount.units(1 + rng.below(5)) }

fn any_items(edit rng: Rng) -> List<Belonging> {
  List.filled_by(2 + rng.below(3), at => {
    kind: Name = if rng.below(4) == 0 { "tools" } else { "vehicle" }
    belonging("Item {at}", kind, Amount.units(rng.below(6)))
  })
}

fn any_exemptions(edit rng: Rng) -> List<Exemption> {
  List.filled_by(1 + rng.below(4), at => Exemption {
    name: "Exemption {at}",
    kinds: if rng.below(3) == 0 { ["vehicle"] } else { ["vehicle", "tools"] },
    cap: if rng.below(5) == 0 { none } else { few_cents(edit rng) },
    item_cap: if rng.below(4) == 0 { few_cents(edit rng) } else { none },
    max_item_value: if rng.below(5) == 0 { few_cents(edit rng) } else { none },
    one_item: rng.below(4) > 0,
  })
}

test "no other way to use the exemptions is better" (seed: u64) {
  var rng = random.new(seed)
  for _ in 0..5 {
    items = any_items(edit rng)
    exemptions = any_exemptions(edit rng)
    found = found_for(items, exemptions)
    expect protected_cents(found) == best_by_trying_all(items, exemptions)
    expect found.is_best
  }
}

test "a search that's cut short never passes a worse answer off as the best" (seed: u64) {
  var rng = random.new(seed)
  items = any_items(edit rng)
  exemptions = any_exemptions(edit rng)
  hurried = found_for(items, exemptions, max_rows: rng.below(12))
  if exemptions.count(exemption => exemption.one_item) <= 1 or hurried.is_best {
    expect protected_cents(hurried) == protected_cents(found_for(items, exemptions))
  }
}

test "a search that's cut short still improves each pick, and says that it stopped" {
  items = [10, 20, 30, 40].map(value => belonging("Worth {value}", "vehicle", Amount(value)))
  first = Exemption { name: "First", kinds: ["vehicle"], one_item: true }
  hurried = found_for(items, [first, Exemption { ..first, name: "Second" }], max_rows: 0)
  expect protected_cents(hurried) == [0, 0, 30_00, 40_00]
  expect not hurried.is_best
}
