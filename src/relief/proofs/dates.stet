// Compares a household with the same one, after `owed_since` has been left out of some debts.
part of screening

// Leaving out `owed_since` never shows an option as open on a day when the dates would close it.
pub proof fn leaving_out_dates_opens_nothing(
  procedure: Procedure,
  dated: Household,
  undated: Household,
  day: Date,
  divided: Equity,
  divided_again: Equity,
) {
  require has_fewer_dates(undated, dated), day >= dated.date
  require can_screen(procedure, dated, divided), can_screen(procedure, undated, divided_again)
  require screen_for(procedure, dated, divided) returns _
  require screen_for(procedure, undated, divided_again) returns _

  spec with_dates = screen_for(procedure, dated, divided)
  spec without = screen_for(procedure, undated, divided_again)
  claim if without.is_open_on(day) { with_dates.is_open_on(day) }

  prove divided.stakes == divided_again.stakes
  stays_open(with_dates, without, day, procedure, dated, undated)
}

spec fn has_fewer_dates(undated: Household, dated: Household) -> Bool {
  identical(undated, Household { ..dated, debts: undated.debts })
    and undated.debts.size == dated.debts.size
    and every at, debt in dated.debts {
      undated.debts[at] == debt or undated.debts[at] == Debt { ..debt, owed_since: none }
    }
}

proof fn stays_open(
  with_dates: ReliefOption,
  without: ReliefOption,
  day: Date,
  procedure: Procedure,
  dated: Household,
  undated: Household,
) {
  spec unprotected = without.unprotected_total()

  require has_fewer_dates(undated, dated), day >= dated.date
  require keeps_the_rules(with_dates, dated, procedure),
    keeps_the_rules(without, undated, procedure)
  require with_dates.unprotected_total() == unprotected

  claim if without.is_open_on(day) { with_dates.is_open_on(day) }

  if without.is_open_on(day) {
    may_still_enter(day, procedure, dated, undated, unprotected, without.budget)
    prove eligibility.may_enter(day, dated, procedure, unprotected, with_dates.budget)
  }
}

proof fn may_still_enter(
  day: Date,
  procedure: Procedure,
  dated: Household,
  undated: Household,
  unprotected: Money,
  budget: Budget,
) {
  require has_fewer_dates(undated, dated)
  require eligibility.may_enter(day, undated, procedure, unprotected, budget)
  claim eligibility.may_enter(day, dated, procedure, unprotected, budget)

  unfold eligibility.may_enter(day, undated, procedure, unprotected, budget)
  unfold eligibility.may_enter(day, dated, procedure, unprotected, budget)
  unfold eligibility.never_closes(undated, procedure, unprotected, budget)
  unfold eligibility.never_closes(dated, procedure, unprotected, budget)
  totals_are_between(day, procedure, dated, undated)
  owes_the_same(dated, undated)
  prove transactions.bars_entry_on(day, dated, procedure)
    == transactions.bars_entry_on(day, undated, procedure)
  if procedure.cost is some(cost) {
    kinds_are_between(day, cost.priority, procedure, dated, undated)
    spec most = coverage.eventual_total(undated, procedure)
    spec most_first = coverage.eventual_total_of_kinds(cost.priority, undated, procedure)
    charges.more_owed_takes_more(coverage.total_cover_on(day, dated, procedure), most, cost)
    charges.more_owed_takes_more(coverage.eventual_total(dated, procedure), most, cost)
    charges.more_owed_takes_more(
      coverage.cover_of_kinds_on(day, cost.priority, dated, procedure),
      most_first,
      cost,
    )
    charges.more_owed_takes_more(
      coverage.eventual_total_of_kinds(cost.priority, dated, procedure),
      most_first,
      cost,
    )
  }
}

proof fn owes_the_same(dated: Household, undated: Household) {
  require has_fewer_dates(undated, dated)
  claim dated.debts.sum(debt => if debt.borrowers.has(dated.client) { debt.balance } else { 0 })
    == undated.debts.sum(debt => if debt.borrowers.has(undated.client) { debt.balance } else { 0 })
}

// The dates can only add to the cover, and by no more than was supposed without them.
proof fn totals_are_between(day: Date, procedure: Procedure, dated: Household, undated: Household) {
  spec least = coverage.total_cover_on(day, undated, procedure)
  spec covered = coverage.total_cover_on(day, dated, procedure)

  require has_fewer_dates(undated, dated)

  claim least
    <= covered
    <= coverage.eventual_total(dated, procedure)
    <= coverage.eventual_total(undated, procedure)
  claim if not coverage.may_hide_cover(undated, procedure) {
    covered == least and not coverage.may_hide_cover(dated, procedure)
  }

  unfold coverage.may_hide_cover(undated, procedure)
  unfold coverage.may_hide_cover(dated, procedure)
  prove every at in 0..dated.debts.size { is_between(at, day, procedure, dated, undated) }
}

proof fn kinds_are_between(
  day: Date,
  kinds: [Name],
  procedure: Procedure,
  dated: Household,
  undated: Household,
) {
  spec covered = coverage.cover_of_kinds_on(day, kinds, dated, procedure)

  require has_fewer_dates(undated, dated)

  claim covered
    <= coverage.eventual_total_of_kinds(kinds, dated, procedure)
    <= coverage.eventual_total_of_kinds(kinds, undated, procedure)
  claim if not coverage.may_hide_cover(undated, procedure) {
    covered == coverage.cover_of_kinds_on(day, kinds, undated, procedure)
  }

  prove every at in 0..dated.debts.size { is_between(at, day, procedure, dated, undated) }
}

spec fn is_between(
  at: Int,
  day: Date,
  procedure: Procedure,
  dated: Household,
  undated: Household,
) -> Bool {
  one = dated.debts.get(at) else return false
  other = undated.debts.get(at) else return false
  covered = coverage.cover_on(day, one, equity.collateral_for(at, dated), dated.client, procedure)
  least =
    coverage.cover_on(day, other, equity.collateral_for(at, undated), undated.client, procedure)
  least
      <= covered
      <= coverage.eventual_cover_of(at, dated, procedure)
      <= coverage.eventual_cover_of(at, undated, procedure)
    and if not coverage.may_hide_cover_of(at, undated, procedure) {
      covered == least and not coverage.may_hide_cover_of(at, dated, procedure)
    }
}
