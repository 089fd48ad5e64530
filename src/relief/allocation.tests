import random

type Small = Int where 0 <= it <= 9
data Item { stake: Small, limits: [Small; 3] }
type Items = List<Item> where it.size <= 6

fn allocated(caps: [Small; 3], items: [Item]) -> Ledger {
  var ledger = Ledger.new(caps.map(cap => Amount(cap)))
  for item in items {
    ledger.add_item(Amount(item.stake), item.limits.map(limit => Amount(limit)))
  }

  allocate(edit ledger)
  ledger
}

fn unprotected(caps: [Small; 3], items: [Item]) -> List<Int> {
  ledger = allocated(caps, items)
  List.filled_by(items.size, item => ledger.unprotected(item).to_int(:down))
}

test "a belonging moves to another exemption to make room" {
  items = [
    Item { stake: 5, limits: [0, 9, 9] },
    Item { stake: 5, limits: [9, 9, 0] },
    Item { stake: 5, limits: [9, 0, 0] },
  ]
  expect unprotected([5, 5, 5], items) == [0, 0, 0]
}

test "an exemption isn't spent on a lost cause while it could save something whole" {
  items = [Item { stake: 9, limits: [9, 0, 0] }, Item { stake: 3, limits: [9, 0, 0] }]
  expect unprotected([4, 0, 0], items) == [8, 0]
}

test "when only one of two can be kept, it's the one that's listed first" {
  item = Item { stake: 3, limits: [9, 0, 0] }
  expect unprotected([4, 0, 0], [item, item]) == [0, 2]
}

// The most that can be protected, found without any search: by the max-flow min-cut theorem, it's
// the least, over each set of exemptions, of their caps plus all that the rest could protect.
fn most_protectable(caps: [Small; 3], items: [Item]) -> Int {
  var least = items.sum(item => item.stake)
  for set in 0..8 {
    inside = [0, 1, 2].filter(at => ((set >> at) & 1) == 1)
    outside = [0, 1, 2].filter(at => not inside.has(at))
    rest = items.sum(item => min(item.stake, outside.sum(at => item.limits[at])))
    least = min(least, inside.sum(at => caps[at]) + rest)
  }

  least
}

fn expect_best_allocation(caps: [Small; 3], items: [Item]) {
  left = unprotected(caps, items)
  expect items.sum(item => item.stake) - left.sum() == most_protectable(caps, items)

  var kept = List<Item>()
  for at, item in items {
    wanted = kept + [item]
    can_keep = most_protectable(caps, wanted) == wanted.sum(other => other.stake)
    expect (left[at] == 0) == can_keep
    if can_keep { kept.push(item) }
  }
}

test "the most is protected, and belongings are kept whole in order" (
  caps: [Small; 3],
  items: Items,
) {
  expect_best_allocation(caps, items)
}

// Generated values are mostly tiny or extreme, and seldom make belongings compete.
test "the same holds when exemptions are scarce" (seed: u64) {
  var rng = random.new(seed)
  for _ in 0..20 {
    var items = List<Item>()
    for _ in 0..5 {
      limits: [Small; 3] = [rng.below(2) * rng.below(10), rng.below(2) * 9, rng.below(2) * 9]
      items.push(Item { stake: rng.below(7), limits })
    }

    expect_best_allocation([rng.below(10), rng.below(10), rng.below(10)], items)
  }
}
