// Shares the exemptions out among the belongings.
//
// Exemptions overlap, so taking them first come, first served can lose a belonging that could have
// been kept. This is a maximum flow problem, and is solved by shortest augmenting paths.
import ./ledger { Ledger }
import ./values { Amount }

// Protects as much in total as the exemptions allow. A belonging that's only partly protected can
// still be sold, so each that can be kept whole is, with earlier ones first. Those in
// `kept` come before all others.
internal fn allocate(edit ledger: Ledger, kept: [Size] = []) {
  require ledger.rows.all(row => row.draws.sum() == 0)  // Movers only learns of new draws.
  claim ledger.has_terms_of(old ledger)

  var movers = Movers.new(ledger.caps.size)
  for item in kept { top_up(edit ledger, edit movers, item) }
  for item in 0..ledger.rows.size {
    top_up(edit ledger, edit movers, item)
    if ledger.unprotected(item) > 0 { release(edit ledger, item) }
  }

  for item in 0..ledger.rows.size { top_up(edit ledger, edit movers, item) }
}

// Protects as much of this belonging as it can, without protecting any less of another.
fn top_up(edit ledger: Ledger, edit movers: Movers, item: Size) {
  claim ledger.has_terms_of(old ledger)

  while ledger.unprotected(item) > 0 {
    path = find_path(ledger, edit movers, item) else return
    amount = capacity_of(path, ledger)
    for step in path {
      if step.from is some(exemption) { ledger.give_back(step.item, exemption, amount) }
      ledger.draw(step.item, step.to, amount)
      movers.note(ledger, step.item)
    }
  }
}

fn release(edit ledger: Ledger, item: Size) {
  claim ledger.has_terms_of(old ledger)

  for exemption in 0..ledger.caps.size {
    ledger.give_back(item, exemption, ledger.rows[item].draws[exemption])
  }
}

// A belonging draws on the exemption `to`, and gives as much back to `from`.
data Step { item: Size, from: Size?, to: Size }

// Returns the shortest chain of steps that protects more of this belonging. The first draws on an
// exemption that isn't used up, and each of the others draws on what the one before it gave back.
fn find_path(ledger: Ledger, edit movers: Movers, item: Size) -> List<Step>? {
  var search = Search { reached_by: List.filled(ledger.caps.size, none), queue: Deque() }
  for to in 0..ledger.caps.size {
    if ledger.headroom(item, to) > 0 { search.reach(Step { item, from: none, to }) }
  }

  while search.queue.pop_front() is some(from) {
    if ledger.unspent(from) > 0 { return search.path_from(from) }
    for to in 0..ledger.caps.size {
      if search.reached_by[to] is none and movers.find(ledger, from, to) is some(other) {
        search.reach(Step { item: other, from, to })
      }
    }
  }

  none
}

// A breadth-first search over the exemptions.
type Search { reached_by: List<Step?>, queue: Deque<Size> }

fn Search.reach(edit self, step: Step) {
  @reached_by[step.to] = step
  @queue.push_back(step.to)
}

fn Search.path_from(self, exemption: Size) -> List<Step> {
  var path = List<Step>(), next: Size? = exemption
  while next is some(to) {
    step = @reached_by[to] else panic("the search reached each exemption on the path")
    path.push(step)
    next = step.from
  }

  path
}

// The most that every step of the path can move.
fn capacity_of(path: [Step], ledger: Ledger) -> Amount {
  var amount = ledger.unspent(path[0].to)
  for step in path {
    movable = match step.from {
      some(exemption) => ledger.rows[step.item].draws[exemption]
      none => ledger.unprotected(step.item)
    }

    amount = min(amount, min(movable, ledger.headroom(step.item, step.to)))
  }

  amount
}

// `items[from][to]` has every belonging that could move from one exemption to another, and some
// that no longer can. It keeps a search from looking at each belonging.
type Movers { items: List<List<List<Size>>> }

fn Movers.new(exemption_count: Size) -> Movers {
  Movers { items: List.filled(exemption_count, List.filled(exemption_count, List<Size>())) }
}

// Call this when a belonging draws on an exemption.
fn Movers.note(edit self, ledger: Ledger, item: Size) {
  for from, drawn in ledger.rows[item].draws {
    if drawn == 0 { continue }
    for to in 0..ledger.caps.size {
      if ledger.headroom(item, to) > 0 { @items[from][to].push(item) }
    }
  }
}

fn Movers.find(edit self, ledger: Ledger, from: Size, to: Size) -> Size? {
  edit items = @items[from][to]
  while items.last() is some(item) {
    if ledger.rows[item].draws[from] > 0 and ledger.headroom(item, to) > 0 { return item }
    _ = items.pop()
  }

  none
}
