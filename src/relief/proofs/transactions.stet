// The steps from sorted and grouped transactions to the claim on `flags`.
part of transactions

spec fn loss_within(review: Review, day: Date, dealings: [Transaction]) -> Money {
  dealings.sum(each_one => if review.within.is_over(each_one.date, day) {
    0
  } else {
    exact_loss(each_one)
  })
}

spec fn is_oldest_first(dealings: [Transaction]) -> Bool {
  every later in 0..dealings.size {
    every at in 0..later { dealings[at].date <= dealings[later].date }
  }
}

proof fn lapses_with(oldest_first: [Transaction], at: Int, review: Review, day: Date) {
  require is_oldest_first(oldest_first), 0 <= at < oldest_first.size
  require reaches(review, oldest_first[at..].sum(exact_loss))
  require not reaches(review, oldest_first[at + 1..].sum(exact_loss))
  claim reaches(review, loss_within(review, day, oldest_first))
    == not review.within.is_over(oldest_first[at].date, day)

  if review.within.is_over(oldest_first[at].date, day) {
    // Every older one has left the window too, and the newer ones don't reach the threshold.
    prove every older in oldest_first[..at + 1] { review.within.is_over(older.date, day) }

    prove loss_within(review, day, oldest_first[..at + 1]) == 0
  } else {
    // Every newer one is still in the window, and together with this one they reach it.
    prove every newer in oldest_first[at..] { not review.within.is_over(newer.date, day) }

    prove loss_within(review, day, oldest_first[..at]) >= 0
  }
}

spec fn is_grouped(by_party: Map<Text, List<Transaction>>, household: Household) -> Bool {
  (every transaction in household.transactions { by_party.has(key_of(transaction)) })
    and every party, dealings in by_party { are_all_with(party, dealings, household) }
}

spec fn are_all_with(party: Str, dealings: [Transaction], household: Household) -> Bool {
  is_oldest_first(dealings) and is_permutation(dealings, dealings_with(party, household))
}

proof fn reviewed_total(
  party: Str,
  dealings: [Transaction],
  review: Review,
  day: Date,
  household: Household,
) {
  require are_all_with(party, dealings, household), day >= household.date

  spec reviewed = dealings.filter(transaction => is_reviewed(transaction, review, household))
  claim loss_within(review, day, reviewed) == total_with(party, review, day, household)

  prove every each_one in dealings {
    if review.within.is_over(each_one.date, household.date) {
      review.within.is_over(each_one.date, day)
    }
  } by {
    periods.stays_over(review.within, each_one.date, household.date, day)
  }

  prove loss_within(review, day, reviewed)
    == dealings.sum(each_one => counted_loss(each_one, review, day, household.client))
}

pub proof fn flags_say_what_bars_entry(
  day: Date,
  found: [Flag],
  household: Household,
  procedure: Procedure,
) {
  require are_the_flags(found, household, procedure), day >= household.date
  claim bars_entry_on(day, household, procedure)
    == found.any(flag => flag.blocks_entry and flag.stands_on(day))

  prove every review in procedure.reviews {
    every each_one in household.transactions {
      if review.blocks_entry and catches(review, key_of(each_one), day, household) {
        found.any(flag => flag.blocks_entry and flag.stands_on(day))
      }
    }
  } by {
    was_caught_before(review, key_of(each_one), day, household)
  }
}

proof fn was_caught_before(review: Review, party: Str, day: Date, household: Household) {
  require day >= household.date
  claim if catches(review, party, day, household) {
    catches(review, party, household.date, household)
      and household.transactions.any(each_one => key_of(each_one) == party)
  }

  prove every each_one in dealings_with(party, household) {
    counted_loss(each_one, review, day, household.client)
      <= counted_loss(each_one, review, household.date, household.client)
  }
}
