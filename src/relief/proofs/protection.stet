// The steps from one pick for each exemption to the claim that none is spread.
part of protection

// An exemption for one item allows nothing for a belonging that isn't on its shortlist.
spec fn keeps_to(shortlists: [List<Size>], ledger: Ledger, exemptions: [Exemption]) -> Bool {
  ledger.caps.size == exemptions.size and every column, exemption in exemptions {
    every at, row in ledger.rows {
      if exemption.one_item and row.limits[column] > 0 {
        column < shortlists.size and shortlists[column].has(at)
      }
    }
  }
}

proof fn picks_spread_nothing(shortlists: [List<Size>], ledger: Ledger, exemptions: [Exemption]) {
  require keeps_to(shortlists, ledger, exemptions)
  claim if are_picks(shortlists) { spreads_nothing(ledger, exemptions) }

  if are_picks(shortlists) {
    prove every column, exemption in exemptions {
      if exemption.one_item { ledger.rows.count(row => row.drawn_from(column) > 0) <= 1 }
    } by {
      one_row_draws(ledger.rows, column, shortlists.get(column)?.first() else 0)
    }
  }
}

proof fn one_row_draws(rows: [Row], column: Int, pick: Int) {
  require every at, row in rows {
    if row.drawn_from(column) > 0 { at == pick }
  }

  claim rows.count(row => row.drawn_from(column) > 0) <= if pick < rows.size { 1 } else { 0 }

  if rows.size > 0 { one_row_draws(rows[..rows.size - 1], column, pick) }
}
