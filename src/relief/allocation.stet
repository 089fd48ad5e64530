// Shares the exemptions out among the belongings.
//
// Exemptions overlap, so taking them first come, first served can lose a belonging that could have
// been kept. This is a maximum flow problem, and is solved by shortest augmenting paths.
import ./ledger { Ledger }
import ./values { Amount }

// Protects as much in total as the exemptions allow. A belonging that's only partly protected can
// still be sold, so each that can be kept whole is, with earlier ones first.
internal fn allocate(edit ledger: Ledger) {
  claim ledger.has_terms_of(old ledger)

  for item in 0..ledger.rows.size {
    protect(edit ledger, item)
    if ledger.unprotected(item) > 0 { release(edit ledger, item) }
  }

  for item in 0..ledger.rows.size { protect(edit ledger, item) }
}

// Protects as much of this belonging as it can, without protecting any less of another.
fn protect(edit ledger: Ledger, item: Size) {
  claim ledger.has_terms_of(old ledger)

  while ledger.unprotected(item) > 0 {
    path = find_path(ledger, item) else return
    amount = capacity_of(path, ledger)
    for step in path {
      if step.from is some(exemption) { ledger.give_back(step.item, exemption, amount) }
      ledger.draw(step.item, step.to, amount)
    }
  }
}

fn release(edit ledger: Ledger, item: Size) {
  claim ledger.has_terms_of(old ledger)

  for exemption in 0..ledger.caps.size {
    ledger.give_back(item, exemption, ledger.rows[item].draws[exemption])
  }
}

// A belonging draws on the exemption `to`, and gives as much back to `from`.
data Step { item: Size, from: Size?, to: Size }

// Returns the shortest chain of steps that protects more of this belonging. The first draws on an
// exemption that isn't used up, and each of the others draws on what the one before it gave back.
fn find_path(ledger: Ledger, item: Size) -> List<Step>? {
  var search = Search { reached_by: Map(), queue: Deque(), tried: Set() }
  search.try_item(ledger, item, none)
  while search.queue.pop_front() is some(exemption) {
    if ledger.unspent(exemption) > 0 { return search.path_from(exemption) }
    for other, row in ledger.rows {
      if row.draws[exemption] > 0 { search.try_item(ledger, other, exemption) }
    }
  }

  none
}

// A breadth-first search over the exemptions.
type Search { reached_by: Map<Size, Step>, queue: Deque<Size>, tried: Set<Size> }

fn Search.try_item(edit self, ledger: Ledger, item: Size, from: Size?) {
  if not @tried.add(item) { return }
  for to in 0..ledger.caps.size {
    if ledger.headroom(item, to) > 0 and not @reached_by.has(to) {
      @reached_by[to] = Step { item, from, to }
      @queue.push_back(to)
    }
  }
}

fn Search.path_from(self, exemption: Size) -> List<Step> {
  var path = List<Step>(), next: Size? = exemption
  while next is some(to) {
    step = @reached_by[to]
    path.push(step)
    next = step.from
  }

  path
}

// The most that every step of the path can move.
fn capacity_of(path: [Step], ledger: Ledger) -> Amount {
  var amount = ledger.unspent(path[0].to)
  for step in path {
    movable = match step.from {
      some(exemption) => ledger.rows[step.item].draws[exemption]
      none => ledger.unprotected(step.item)
    }

    amount = min(amount, min(movable, ledger.headroom(step.item, step.to)))
  }

  amount
}
