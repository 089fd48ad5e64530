// Flags the client's recent repayments, gifts and other transactions that need explaining.
import time { Date }
import unicode
import ./household { Household, Transaction }
import ./tables { Procedure, Review }
import ./values { Money, Name }

// The client's dealings with one party that together meet one review rule.
pub data Flag {
  review: Name,
  party: Name,
  total: Money,
  transactions: List<Transaction>,  // oldest first
  blocks_entry: Bool,
  lapses_on: Date?,
}

internal fn flags(household: Household, procedure: Procedure) -> List<Flag> {
  members = Set.of(household.members.map(member => unicode.name_key(member.name)))
  by_party = household.transactions
    .sorted_by(transaction => transaction.date)
    .group_by(transaction => unicode.name_key(transaction.party))

  var found = List<Flag>()
  for review in procedure.reviews {
    for party, dealings in by_party {
      is_connected = members.has(party) or dealings.any(transaction => transaction.is_connected)
      if review.connected_only and not is_connected { continue }
      reviewed = dealings.filter(transaction => is_reviewed(transaction, review, household))
      if flag_of(reviewed, review) is some(flag) { found.push(flag) }
    }
  }

  found
}

fn is_reviewed(transaction: Transaction, review: Review, household: Household) -> Bool {
  transaction.by.has(household.client)
    and review.kinds.has(transaction.kind)
    and value_lost(transaction) > 0
    and not review.within.has_lapsed(transaction.date, household.date)
}

// The flag lasts as long as the transactions that are still in the window reach the threshold. So
// it lapses with the one that reaches it, counting back from the newest.
fn flag_of(oldest_first: [Transaction], review: Review) -> Flag? {
  var newer: Money = 0
  for transaction in reverse oldest_first {
    newer += value_lost(transaction)
    if newer >= review.min_total {
      return Flag {
        review: review.name,
        party: oldest_first[0].party,
        total: oldest_first.sum(value_lost),
        transactions: copy oldest_first,
        blocks_entry: review.blocks_entry,
        lapses_on: review.within.lapses_on(transaction.date),
      }
    }
  }

  none
}

// A sale at a fair price or better loses nothing, and doesn't make up for a gift.
fn value_lost(transaction: Transaction) -> Money {
  max(transaction.amount - transaction.received, 0)
}
