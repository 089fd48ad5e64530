// Flags the client's recent repayments, gifts and other transactions that need explaining.
part proofs/transactions

import time { Date }
import ./household { Household, Transaction }
import ./periods
import ./tables { Procedure, Review }
import ./values { Money, Name }

// The client's dealings with one party that together meet one review rule.
pub data Flag {
  review: Name,
  party: Name,
  total: Money,
  transactions: List<Transaction>,  // oldest first
  blocks_entry: Bool,
  lapses_on: Date?,
}

internal fn flags(household: Household, procedure: Procedure) -> List<Flag> {
  claim are_the_flags(result, household, procedure)

  members = Set.of(household.members.map(member => values.name_key(member.name)))
  by_party = group_by_party(household)
  var found = List<Flag>()
  for done, review in procedure.reviews {
    invariant are_true_flags(found, household, procedure)
    invariant every earlier in procedure.reviews[..done] {
      misses_nobody(found, earlier, household)
    }

    found += flags_under(review, by_party, members, household)
  }

  found
}

// Returns each party's transactions, oldest first.
fn group_by_party(household: Household) -> Map<Text, List<Transaction>> {
  claim is_grouped(result, household)

  by_date = household.transactions.sorted_by(transaction => transaction.date)
  by_party = by_date.group_by(transaction => values.name_key(transaction.party))
  prove every party, dealings in by_party { are_all_with(party, dealings, household) } by {
    prove dealings == by_date.filter(each_one => key_of(each_one) == party)
  }

  by_party
}

fn flags_under(
  review: Review,
  by_party: Map<Text, List<Transaction>>,
  members: Set<Text>,
  household: Household,
) -> List<Flag> {
  proved require is_grouped(by_party, household)
  proved require every party, _ in by_party { members.has(party) == is_member(party, household) }
  claim every flag in result { is_true_flag(flag, review, household) }
  claim misses_nobody(result, review, household)

  var found = List<Flag>()
  for party, dealings in by_party {
    invariant every done, _ in by_party {
      _rest.has(done) or is_not_missed(done, found, review, household)
    }

    if flag_for(party, dealings, members, review, household) is some(flag) { found.push(flag) }
  }

  found
}

fn flag_for(
  party: Str,
  dealings: [Transaction],
  members: Set<Text>,
  review: Review,
  household: Household,
) -> Flag? {
  proved require are_all_with(party, dealings, household)
  proved require members.has(party) == is_member(party, household)
  claim if result is some(flag) {
    values.name_key(flag.party) == party and is_true_flag(flag, review, household)
  } else {
    not catches(review, party, household.date, household)
  }

  is_connected = members.has(party) or dealings.any(transaction => transaction.is_connected)
  prove is_connected == is_close(party, household)
  if review.connected_only and not is_connected { return none }
  reviewed = dealings.filter(transaction => is_reviewed(transaction, review, household))
  prove every day: Date {
    if day >= household.date {
      loss_within(review, day, reviewed) == total_with(party, review, day, household)
    }
  } by {
    reviewed_total(party, dealings, review, day, household)
  }

  prove loss_within(review, household.date, reviewed) == reviewed.sum(exact_loss)
  prove reviewed.size == 0 or reviewed.sum(exact_loss) > 0
  flag_of(reviewed, review)
}

fn is_reviewed(transaction: Transaction, review: Review, household: Household) -> Bool {
  transaction.by.has(household.client)
    and review.kinds.has(transaction.kind)
    and value_lost(transaction) > 0
    and not review.within.has_lapsed(transaction.date, household.date)
}

// The flag lasts as long as the transactions that are still in the window reach the threshold. So
// it lapses with the one that reaches it, counting back from the newest.
fn flag_of(oldest_first: [Transaction], review: Review) -> Flag? {
  proved require is_oldest_first(oldest_first)
  proved require oldest_first.all(transaction => exact_loss(transaction) > 0)
  claim every day: Date {
    reaches(review, loss_within(review, day, oldest_first))
      == (result is some(flag) and flag.stands_on(day))
  }

  claim if result is some(flag) {
    oldest_first.size > 0
      and flag.review == review.name
      and flag.party == oldest_first[0].party
      and flag.blocks_entry == review.blocks_entry
      and flag.total == oldest_first.sum(exact_loss)
      and flag.total >= review.min_total
  }

  var newer: Money = 0
  for at, transaction in reverse oldest_first {
    invariant newer == oldest_first[at..].sum(exact_loss)

    newer += value_lost(transaction)
    if newer >= review.min_total {
      prove every day: Date {
        reaches(review, loss_within(review, day, oldest_first))
          == not review.within.is_over(transaction.date, day)
      } by {
        lapses_with(oldest_first, at, review, day)
      }

      return Flag {
        review: review.name,
        party: oldest_first[0].party,
        total: oldest_first.sum(value_lost),
        transactions: copy oldest_first,
        blocks_entry: review.blocks_entry,
        lapses_on: review.within.lapses_on(transaction.date),
      }
    }
  }

  none
}

// A sale at a fair price or better loses nothing, and doesn't make up for a gift.
fn value_lost(transaction: Transaction) -> Money {
  claim result == exact_loss(transaction)

  max(transaction.amount - transaction.received, 0)
}

// Each party that a review catches has a flag, and no other does.
pub spec fn are_the_flags(found: [Flag], household: Household, procedure: Procedure) -> Bool {
  are_true_flags(found, household, procedure)
    and every review in procedure.reviews { misses_nobody(found, review, household) }
}

spec fn are_true_flags(found: [Flag], household: Household, procedure: Procedure) -> Bool {
  every flag in found {
    any review in procedure.reviews { is_true_flag(flag, review, household) }
  }
}

spec fn misses_nobody(found: [Flag], review: Review, household: Household) -> Bool {
  every transaction in household.transactions {
    is_not_missed(key_of(transaction), found, review, household)
  }
}

spec fn is_not_missed(party: Str, found: [Flag], review: Review, household: Household) -> Bool {
  if catches(review, party, household.date, household) {
    any flag in found {
      values.name_key(flag.party) == party and is_true_flag(flag, review, household)
    }
  }
}

// The flag has the party's total, and lapses on the first day that the review doesn't catch them.
spec fn is_true_flag(flag: Flag, review: Review, household: Household) -> Bool {
  party = values.name_key(flag.party)
  flag.review == review.name
    and flag.blocks_entry == review.blocks_entry
    and flag.total == total_with(party, review, household.date, household)
    and flag.stands_on(household.date)
    and every day: Date {
      if day >= household.date {
        flag.stands_on(day) == catches(review, party, day, household)
      }
    }
}

pub spec fn Flag.stands_on(self, day: Date) -> Bool {
  if @lapses_on is some(lapse) { day < lapse }
}

pub spec fn bars_entry_on(day: Date, household: Household, procedure: Procedure) -> Bool {
  any review in procedure.reviews {
    review.blocks_entry
      and household.transactions.any(each_one => catches(review, key_of(each_one), day, household))
  }
}

// Only the total counts, so it makes no difference how a payment is split.
spec fn catches(review: Review, party: Str, day: Date, household: Household) -> Bool {
  (not review.connected_only or is_close(party, household))
    and reaches(review, total_with(party, review, day, household))
}

spec fn is_close(party: Str, household: Household) -> Bool {
  is_member(party, household)
    or dealings_with(party, household).any(each_one => each_one.is_connected)
}

spec fn is_member(party: Str, household: Household) -> Bool {
  household.members.any(member => values.name_key(member.name) == party)
}

spec fn total_with(party: Str, review: Review, day: Date, household: Household) -> Money {
  dealings_with(party, household)
    .sum(each_one => counted_loss(each_one, review, day, household.client))
}

spec fn counted_loss(transaction: Transaction, review: Review, day: Date, client: Str) -> Money {
  counts = transaction.by.has(client)
    and review.kinds.has(transaction.kind)
    and not review.within.is_over(transaction.date, day)
  if counts { exact_loss(transaction) } else { 0 }
}

spec fn dealings_with(party: Str, household: Household) -> [Transaction] {
  household.transactions.filter(each_one => key_of(each_one) == party)
}

spec fn key_of(transaction: Transaction) -> Text { values.name_key(transaction.party) }

spec fn reaches(review: Review, total: Money) -> Bool { total > 0 and total >= review.min_total }

spec fn exact_loss(transaction: Transaction) -> Money {
  if transaction.amount > transaction.received {
    transaction.amount - transaction.received
  } else {
    0
  }
}
