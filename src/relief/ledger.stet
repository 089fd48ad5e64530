// Records how much of each exemption protects each belonging. Only this module can change that
// record, so no way of sharing out the exemptions can overdraw one.
import ./values { Amount, Money }

// One belonging. `limits` and `draws` have an entry for each exemption.
pub data Row { stake: Amount, limits: List<Amount>, draws: List<Amount> }

pub type Ledger { pub readonly caps: List<Amount>, pub readonly rows: List<Row>, used: List<Money> }
  claim @used.size == @caps.size
  claim every row in @rows { row.is_sound(@caps.size) }
  // No exemption is used beyond its cap, by all the belongings together.
  claim every exemption in 0..@caps.size {
    @used[exemption] == @rows.sum(row => row.drawn_from(exemption))
      and @used[exemption] <= @caps[exemption]
  }
  claim every method { @caps == old @caps }

spec fn Row.is_sound(self, exemption_count: Int) -> Bool {
  @limits.size == exemption_count
    and @draws.size == exemption_count
    and @draws.sum() <= @stake
    and every exemption in 0..exemption_count { @draws[exemption] <= @limits[exemption] }
}

pub spec fn Row.drawn_from(self, exemption: Int) -> Money { @draws.get(exemption) else 0 }

pub spec fn Ledger.unprotected_total(self) -> Money {
  @rows.sum(row => row.stake - row.draws.sum())
}

// The two ledgers differ only in their draws.
pub spec fn Ledger.has_terms_of(self, other: Ledger) -> Bool {
  @caps == other.caps and @rows.size == other.rows.size and every at, row in @rows {
    row.stake == other.rows[at].stake and row.limits == other.rows[at].limits
  }
}

pub fn Ledger.new(take caps: List<Amount>) -> Ledger {
  used = List<Money>.filled(caps.size, 0)
  Ledger { caps, rows: [], used }
}

// Adds a belonging, with the most that each exemption may protect of it.
pub fn Ledger.add_item(edit self, stake: Amount, take limits: List<Amount>) {
  require limits.size == @caps.size

  @rows.push(Row { stake, limits, draws: List<Amount>.filled(@caps.size, 0) })
}

pub fn Ledger.unspent(self, exemption: Size) -> Amount { @caps[exemption] - @used[exemption] }

pub fn Ledger.unprotected(self, item: Size) -> Amount {
  @rows[item].stake - @rows[item].draws.sum()
}

// How much more of this belonging the exemption could protect, if its cap allowed.
pub fn Ledger.headroom(self, item: Size, exemption: Size) -> Amount {
  @rows[item].limits[exemption] - @rows[item].draws[exemption]
}

// Protects as much of `wanted` as the exemption and the client's stake allow.
pub fn Ledger.draw(edit self, item: Size, exemption: Size, wanted: Amount) {
  allowed = min(@unspent(exemption), min(@headroom(item, exemption), @unprotected(item)))
  amount = min(wanted, allowed)
  @rows[item].draws[exemption] += amount
  @used[exemption] += amount
}

pub fn Ledger.give_back(edit self, item: Size, exemption: Size, amount: Amount) {
  require amount <= @rows[item].draws[exemption]

  @rows[item].draws[exemption] -= amount
  @used[exemption] -= amount
}
