// A plain model of the exemptions, which tries every way to hand out every cent, with no ledger or
// flow. It also draws cases that are small enough for that. The stakes are the belongings' values.
import random { Rng }
import ./household { Belonging }
import ./samples { belonging }
import ./tables { Exemption }
import ./values { Amount, Name }

// NOTES.md's order of preference, for the cents that are protected of each belonging.
fn preference(cents: [Int], items: [Belonging]) -> (Int, List<Bool>, List<Int>) {
  (cents.sum(), List.filled_by(items.size, at => cents[at] == items[at].value.units), copy cents)
}

// Every way to use one more exemption, on top of what's protected already.
fn ways_to_use(exemption: Exemption, items: [Belonging], already: [Int]) -> List<List<Int>> {
  var ways: List<List<Int>> = [[]]
  for at, item in items {
    var most = if exemption.kinds.has(item.kind) { item.value.units - already[at] } else { 0 }
    if exemption.item_cap is some(cap) { most = min(most, cap.units) }
    if exemption.max_item_value is some(value) and item.value > value { most = 0 }
    ways = ways
      .flat_map(way => List.filled_by(most + 1, cents => way + [cents]))
      .filter(way => way.sum() <= (exemption.cap?.units else way.sum()))
      .filter(way => not exemption.one_item or way.count(cents => cents > 0) <= 1)
  }

  ways.map(way => List.filled_by(items.size, at => already[at] + way[at]))
}

// Each outcome has the cents that are protected of each belonging.
pub fn all_outcomes(items: [Belonging], exemptions: [Exemption]) -> List<List<Int>> {
  var outcomes: List<List<Int>> = [List.filled(items.size, 0)]
  for exemption in exemptions {
    outcomes = Set.of(outcomes.flat_map(cents => ways_to_use(exemption, items, cents))).keys()
  }

  outcomes
}

pub fn best_by_trying_all(items: [Belonging], exemptions: [Exemption]) -> List<Int> {
  var outcomes = all_outcomes(items, exemptions)
  for at, item in items {
    keeping = outcomes.filter(cents => cents[at] == item.value.units)
    if item.must_keep and not keeping.is_empty() { outcomes = keeping }
  }

  outcomes.max_by(cents => preference(cents, items)) else panic("using nothing is always a way")
}

fn few_cents(edit rng: Rng) -> Amount { Amount.units(1 + rng.below(5)) }

pub fn any_items(edit rng: Rng) -> List<Belonging> {
  List.filled_by(2 + rng.below(3), at => {
    kind: Name = if rng.below(4) == 0 { "tools" } else { "vehicle" }
    belonging("Item {at}", kind, Amount.units(rng.below(6)))
  })
}

pub fn any_exemptions(edit rng: Rng) -> List<Exemption> {
  List.filled_by(1 + rng.below(4), at => Exemption {
    name: "Exemption {at}",
    kinds: if rng.below(3) == 0 { ["vehicle"] } else { ["vehicle", "tools"] },
    cap: if rng.below(5) == 0 { none } else { few_cents(edit rng) },
    item_cap: if rng.below(4) == 0 { few_cents(edit rng) } else { none },
    max_item_value: if rng.below(5) == 0 { few_cents(edit rng) } else { none },
    one_item: rng.below(4) > 0,
  })
}
