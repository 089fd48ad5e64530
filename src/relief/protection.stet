// Applies a procedure's exemptions, and picks the belonging for each one that's for one item.
part proofs/protection

import ./allocation
import ./household { Belonging }
import ./ledger { Ledger, Row }
import ./tables { Exemption }
import ./values { Amount, Money }

pub data Protection {
  ledger: Ledger,
  is_best: Bool,  // false if the search reached its limit
}

// The exemptions, the belongings that they're shared among, and the client's stake in each.
data Estate { belongings: [Belonging], stakes: [Amount], exemptions: [Exemption] }

// For each exemption that's for one item, the belongings that it may go to, largest stake first.
type Shortlists = List<List<Size>>

// What a search counts as better.
type Goal =
  | keep_in_order  // Only which belongings are kept whole counts, with earlier ones first.
  | protect_most(Keeping)

// Belongings that have to stay whole, and picks that are known to allow that.
data Keeping { items: List<Size>, picks: Shortlists }

// Picking well is bin covering, which can take exponential time. So a search stops once its
// ledgers add up to this many rows, which takes about a second for a real household. Tests pass a
// lower `max_rows`, to cut a small search short.
internal const max_search_rows = 1_000_000

// A search that's cut short then improves its picks, for this many more rows. This doesn't follow
// `max_rows`, or a test that lowered it would skip the improvement that a real search gets.
const max_improvement_rows = 1_000_000

// Keeps each marked belonging whole if that can be done along with the earlier ones, and then
// protects as much as it can.
//
// Which to keep is settled first, on the marked belongings alone. That search is usually small, so
// they're kept even if the second one is cut short, and a mark that isn't kept has no part in it.
internal fn find(
  belongings: [Belonging],
  stakes: [Amount],
  exemptions: [Exemption],
  marked: [Size] = [],
  max_rows: Size = max_search_rows,
) -> Protection {
  claim has_terms(result.ledger, belongings, exemptions), has_stakes(result.ledger, stakes)
  claim spreads_nothing(result.ledger, exemptions)

  marked_items = marked.map(at => belongings[at])
  marked_stakes = marked.map(at => stakes[at])
  wanted = Estate { belongings: marked_items, stakes: marked_stakes, exemptions }
  settled = wanted.search(:keep_in_order, max_rows)
  var keeping = Keeping {
    items: [],
    picks: picks_in(settled.ledger).map(picks => picks.map(row => marked[row])),
  }

  for row, at in marked {
    if settled.ledger.unprotected(row) == 0 { keeping.items.push(at) }
  }

  found = Estate { belongings, stakes, exemptions }.search(:protect_most(keeping), max_rows)
  Protection { ledger: found.ledger, is_best: settled.is_best and found.is_best }
}

// Finds the best picks by branch and bound.
//
// An exemption that may spread over its whole shortlist does at least as well as any one pick. So
// if that doesn't beat the best so far, no pick from these shortlists does. If it does, and nothing
// was spread, it's the new best. Otherwise one shortlist is cut in two, and each part is tried.
fn Estate.search(self, goal: Goal, max_rows: Size) -> Protection {
  claim @is_recorded_in(result.ledger)
  claim spreads_nothing(result.ledger, @exemptions)

  candidates = @exemptions.map(exemption => @candidates_for(exemption))
  var best = @ledger_for(first_picks(candidates), goal)
  var pending: List<Shortlists> = [candidates.map(all => all.sorted_by(at => -@stakes[at]))]
  var rows_tried = 0
  while pending.pop() is some(shortlists) {
    if rows_tried > max_rows {
      start = match goal {
        :protect_most(keeping) if not keeps_whole(best, keeping.items) => keeping.picks
        else => picks_in(best)
      }

      improved = @improve_picks(candidates, start, goal)
      return Protection { ledger: improved, is_best: false }
    }

    rows_tried += @belongings.size
    trial = @ledger_for(shortlists, goal)
    if merit(trial, goal) <= merit(best, goal) { continue }
    if most_spread(trial, @exemptions) is some(column) {
      for shorter in cut(shortlists[column], trial, column) {
        var narrowed = copy shortlists
        narrowed[column] = shorter
        pending.push(narrowed)
      }
    } else {
      best = trial
    }
  }

  Protection { ledger: best, is_best: true }
}

// Changes one of the picks at a time, for as long as that helps or until it has tried
// `max_improvement_rows`. This can miss the best.
fn Estate.improve_picks(self, candidates: [List<Size>], start: Shortlists, goal: Goal) -> Ledger {
  claim @is_recorded_in(result)
  claim spreads_nothing(result, @exemptions)

  var picks = first_picks(start)
  var best = @ledger_for(picks, goal)
  var rows_tried = 0
  loop {
    invariant are_picks(picks), spreads_nothing(best, @exemptions)

    before = copy picks

    // Each exemption gets its turn before the limit, however many belongings there are.
    for rank in 0..@belongings.size {
      for column, positions in candidates {
        position = positions.get(rank) else continue
        if rows_tried > max_improvement_rows { return best }
        rows_tried += @belongings.size
        var changed = picks
        changed[column] = [position]
        trial = @ledger_for(changed, goal)
        if merit(trial, goal) > merit(best, goal) {
          best = trial
          picks = changed
        }
      }
    }

    if picks == before { return best }
  }
}

// Shares out the exemptions, letting each one that's for one item spread over its shortlist.
fn Estate.ledger_for(self, shortlists: Shortlists, goal: Goal) -> Ledger {
  claim @is_recorded_in(result)
  claim if are_picks(shortlists) { spreads_nothing(result, @exemptions) }

  var ledger = Ledger.new(List<Amount>.filled_by(@exemptions.size, column => {
    usable_cap(@exemptions[column], shortlists[column], @stakes)
  }))

  for at, belonging in @belongings {
    limits = List<Amount>.filled_by(@exemptions.size, column => {
      exemption = @exemptions[column]
      applies =
        (not exemption.one_item or shortlists[column].has(at)) and qualifies(belonging, exemption)
      if applies { exemption.item_cap else @stakes[at] } else { 0 }
    })

    ledger.add_item(@stakes[at], limits)
  }

  match goal {
    :keep_in_order => allocation.allocate(edit ledger)
    :protect_most(keeping) => allocation.allocate(edit ledger, keeping.items)
  }

  proof picks_spread_nothing(shortlists, ledger, @exemptions)
  ledger
}

// An exemption for one item is held to what its largest pick could use, however it's spread.
fn usable_cap(exemption: Exemption, shortlist: [Size], stakes: [Amount]) -> Amount {
  claim if exemption.cap is some(cap) { result <= cap }

  if not exemption.one_item { return exemption.cap else stakes.sum() }
  largest = stakes[shortlist.first() else return 0]
  min(largest, min(exemption.cap else largest, exemption.item_cap else largest))
}

fn qualifies(belonging: Belonging, exemption: Exemption) -> Bool {
  is_too_valuable = exemption.max_item_value is some(most) and belonging.value > most
  exemption.kinds.has(belonging.kind) and not is_too_valuable
}

fn Estate.candidates_for(self, exemption: Exemption) -> List<Size> {
  var positions = List<Size>()
  for at, belonging in @belongings {
    if exemption.one_item and @stakes[at] > 0 and qualifies(belonging, exemption) {
      positions.push(at)
    }
  }

  positions
}

fn first_picks(candidates: [List<Size>]) -> Shortlists {
  candidates.map(positions => copy positions.first_items(1))
}

fn picks_in(ledger: Ledger) -> Shortlists {
  List.filled_by(ledger.caps.size, column => {
    if ledger.rows.find_where(row => row.draws[column] > 0) is some(at) { [at] } else { [] }
  })
}

// Returns the exemption for one item that gives the most to further belongings, if any does.
fn most_spread(ledger: Ledger, exemptions: [Exemption]) -> Size? {
  claim if result is none { spreads_nothing(ledger, exemptions) }

  var found: Size? = none, most: Money = 0
  for column, exemption in exemptions {
    if not exemption.one_item or ledger.rows.count(row => row.draws[column] > 0) <= 1 { continue }
    draws = ledger.rows.map(row => row.draws[column])
    spread = draws.sum() - (draws.max() else 0)
    if found is none or spread > most {
      found = column
      most = spread
    }
  }

  found
}

// Cuts a shortlist amid the belongings that its exemption was spread over. The part with the larger
// stakes comes last, so that it's tried first.
fn cut(shortlist: [Size], ledger: Ledger, column: Size) -> List<List<Size>> {
  var ranks = List<Size>()
  for rank, at in shortlist {
    if ledger.rows[at].draws[column] > 0 { ranks.push(rank) }
  }

  middle = ranks[ranks.size / 2]
  [copy shortlist[middle..], copy shortlist[..middle]]
}

// Protecting more is better, then keeping earlier belongings whole, then protecting more of them.
// The search relies on `allocate` giving the highest merit that a ledger's terms allow.
fn merit(ledger: Ledger, goal: Goal) -> (Money, List<Bool>, List<Money>) {
  protected = ledger.rows.map(row => row.draws.sum())
  is_whole = List.filled_by(ledger.rows.size, item => ledger.unprotected(item) == 0)
  match goal {
    :keep_in_order => (0, is_whole, [])
    :protect_most(keeping) if not keeps_whole(ledger, keeping.items) => (0, [], [])  // the worst
    :protect_most(_) => (protected.sum(), is_whole, protected)
  }
}

fn keeps_whole(ledger: Ledger, items: [Size]) -> Bool {
  items.all(item => ledger.unprotected(item) == 0)
}

// The ledger has a row for each belonging, and allows no more than the exemptions do.
pub spec fn has_terms(ledger: Ledger, belongings: [Belonging], exemptions: [Exemption]) -> Bool {
  ledger.rows.size == belongings.size
    and ledger.caps.size == exemptions.size
    and every column, exemption in exemptions {
      (if exemption.cap is some(cap) { ledger.caps[column] <= cap })
        and every at, row in ledger.rows { exemption.allows(row.limits[column], belongings[at]) }
    }
}

pub spec fn has_stakes(ledger: Ledger, stakes: [Amount]) -> Bool {
  every at, row in ledger.rows { stakes.get(at) == row.stake }
}

spec fn Estate.is_recorded_in(self, ledger: Ledger) -> Bool {
  has_terms(ledger, @belongings, @exemptions) and has_stakes(ledger, @stakes)
}

// No exemption for one item protects two belongings.
pub spec fn spreads_nothing(ledger: Ledger, exemptions: [Exemption]) -> Bool {
  every column, exemption in exemptions {
    if exemption.one_item { ledger.rows.count(row => row.drawn_from(column) > 0) <= 1 }
  }
}

spec fn are_picks(shortlists: [List<Size>]) -> Bool {
  shortlists.all(shortlist => shortlist.size <= 1)
}
