// A plain model of what blocks entry on one day, and of what an option costs, written from
// README.md and NOTES.md. It calls none of the library's functions, and never works out when
// something will lapse.
import time { Date }
import ./barriers { Cause, Dealings }
import ./comparison { Comparison }
import ./household { Debt, Flow, Household, Transaction }
import ./periods { Period }
import ./tables { Cost, Procedure, Review, Scale }
import ./values { Money }

// protection.tests has its own model of what's left unprotected.
pub fn causes_on(
  day: Date,
  household: Household,
  procedure: Procedure,
  unprotected: Money,
) -> List<Cause> {
  age_causes(day, household, procedure, unprotected)
    + known_causes(day, household, procedure, unprotected)
}

// Gives every undated debt the calendar's first day, and sees what's different on its last.
fn age_causes(
  day: Date,
  household: Household,
  procedure: Procedure,
  unprotected: Money,
) -> List<Cause> {
  if household.debts.all(debt => debt.owed_since is not none) { return [] }
  var aged = copy household
  for edit debt in aged.debts {
    debt.owed_since = debt.owed_since else Date { year: 0, month: 1, day: 1 }
  }

  last_day = Date { year: 9999, month: 12, day: 31 }
  now = known_causes(day, household, procedure, unprotected)
  then = known_causes(last_day, aged, procedure, unprotected)
  if not (is_too_large(then) and not is_too_large(now)
      or is_unaffordable(then) and not is_unaffordable(now)) {
    return []
  }

  cover_now = cover_on(day, household, procedure)
  cover_then = cover_on(last_day, aged, procedure)
  var causes = List<Cause>()
  for at, debt in household.debts {
    if debt.owed_since is none and cover_then[at] > cover_now[at] {
      causes.push(:age_unknown(debt.name))
    }
  }

  causes
}

fn is_too_large(causes: [Cause]) -> Bool { causes.any(cause => cause is :debt_too_large(_)) }
fn is_unaffordable(causes: [Cause]) -> Bool { causes.any(cause => cause is :unaffordable(_)) }

fn known_causes(
  day: Date,
  household: Household,
  procedure: Procedure,
  unprotected: Money,
) -> List<Cause> {
  var causes = debt_causes(day, household, procedure) + budget_causes(household, procedure)
  if procedure.entry.max_unprotected is some(limit) and unprotected > limit {
    causes.push(:too_much_unprotected(Comparison { actual: unprotected, limit }))
  }

  for item in household.belongings {
    if item.owners.has(household.client) and procedure.entry.barred_belongings.has(item.kind) {
      causes.push(:barred_belonging(item.name))
    }
  }

  for review in procedure.reviews {
    if review.blocks_entry { causes += review_causes(day, household, review) }
  }

  if procedure.cost is some(cost) {
    actual = minimum_on(day, household, procedure, cost, unprotected)
    limit = max(surplus_for(household, procedure), 0) * (cost.max_months else cost.months)
    if limit < actual { causes.push(:unaffordable(Comparison { actual, limit })) }
  }

  causes + history_causes(day, household, procedure)
}

fn charge_for(sum: Money, cost: Cost) -> Money {
  Money.units((sum.units * cost.charge_percent.units + 99_99) / 100_00)
}

// Adds what's still missing until nothing is. A cent more never leaves more than a cent more, so
// this can't pass the least sum.
fn least_that_pays(owed: Money, cost: Cost) -> Money {
  var sum: Money = 0
  while sum - charge_for(sum, cost) < owed { sum = owed + charge_for(sum, cost) }
  sum
}

fn minimum_on(
  day: Date,
  household: Household,
  procedure: Procedure,
  cost: Cost,
  unprotected: Money,
) -> Money {
  if procedure.unprotected_belongings == :sold { return 0 }
  cover = cover_on(day, household, procedure)
  var priority: Money = 0
  for at, debt in household.debts {
    if cost.priority.has(debt.kind) { priority += cover[at] }
  }

  var minimum = least_that_pays(priority, cost)
  if procedure.unprotected_belongings == :paid_for { minimum = max(minimum, unprotected) }
  min(minimum, least_that_pays(cover.sum(), cost))
}

fn is_within(period: Period, start: Date, day: Date) -> Bool {
  last_day: Date? = match period {
    :days(count) => start.plus_days(count)
    :months(count) => start.plus_months(count)
    :years(count) => start.plus_months(count * 12)
    :forever => none
  }

  day <= (last_day else day)
}

// Returns what's covered of each debt.
fn cover_on(day: Date, household: Household, procedure: Procedure) -> List<Money> {
  var cover = List.filled(household.debts.size, Money(0))
  for at, debt in household.debts {
    if not debt.borrowers.has(household.client) or not is_listed(day, debt, procedure) { continue }
    if debt.secured_on is none {
      cover[at] = debt.balance
    } else if procedure.covers_shortfalls {
      value = household.belongings.filter(item => item.name == debt.secured_on)[0].value
      so_far = household.debts[..=at].filter(other => other.secured_on == debt.secured_on)
      cover[at] = (so_far.sum(loan => loan.balance) - value).clamp(0, debt.balance)
    }
  }

  cover
}

fn debt_causes(day: Date, household: Household, procedure: Procedure) -> List<Cause> {
  covered = cover_on(day, household, procedure).sum()
  owed =
    household.debts.filter(debt => debt.borrowers.has(household.client)).sum(debt => debt.balance)
  entry = procedure.entry
  actual = if entry.debt_counted == :all { owed } else { covered }
  var causes = List<Cause>()
  if covered == 0 { causes.push(:nothing_covered) }
  if entry.min_debt is some(limit) and actual < limit {
    causes.push(:debt_too_small(Comparison { actual, limit }))
  }

  if entry.max_debt is some(limit) and actual > limit {
    causes.push(:debt_too_large(Comparison { actual, limit }))
  }

  causes
}

fn is_listed(day: Date, debt: Debt, procedure: Procedure) -> Bool {
  procedure.covers.any(
    rule => rule.kinds.has(debt.kind) and match rule.older_than {
      none => true
      some(age) => debt.owed_since is some(since) and not is_within(age, since, day)
    }
  )
}

fn income_for(household: Household, procedure: Procedure) -> Money {
  household.income.filter(flow => not procedure.ignored_income.has(flow.kind)).sum(a_month)
}

fn surplus_for(household: Household, procedure: Procedure) -> Money {
  var surplus = income_for(household, procedure)
  for allowance in procedure.allowances {
    spent = household.spending.filter(flow => allowance.kinds.has(flow.kind)).sum(a_month)
    surplus -= match allowance.allows {
      :actual => spent
      :up_to(scale) => min(spent, scaled(scale, household))
      :standard(scale) => scaled(scale, household)
    }
  }

  surplus
}

fn budget_causes(household: Household, procedure: Procedure) -> List<Cause> {
  income = income_for(household, procedure)
  surplus = surplus_for(household, procedure)
  entry = procedure.entry
  var causes = List<Cause>()
  if entry.max_income is some(scale) and income > scaled(scale, household) {
    causes.push(:income_too_high(Comparison { actual: income, limit: scaled(scale, household) }))
  }

  if entry.min_surplus is some(limit) and surplus < limit {
    causes.push(:surplus_too_low(Comparison { actual: surplus, limit }))
  }

  if entry.max_surplus is some(limit) and surplus > limit {
    causes.push(:surplus_too_high(Comparison { actual: surplus, limit }))
  }

  causes
}

fn a_month(flow: Flow) -> Money {
  match flow.per {
    :week => (flow.amount * 13).div(3, :half_up)
    :fortnight => (flow.amount * 13).div(6, :half_up)
    :month => flow.amount
    :quarter => flow.amount.div(3, :half_up)
    :year => flow.amount.div(12, :half_up)
  }
}

fn scaled(scale: Scale, household: Household) -> Money {
  children = household.members.count(member => member.is_child)
  scale.base + scale.per_child * children + scale.per_adult * (household.members.size - children)
}

fn history_causes(day: Date, household: Household, procedure: Procedure) -> List<Cause> {
  client = household.members.filter(member => member.name == household.client)[0]
  var causes = List<Cause>()
  if procedure.entry.residence is some(period) {
    match client.resident_since {
      none => causes.push(:residence_unknown)
      some(since) => if is_within(period, since, day) { causes.push(:residence_too_short) }
    }
  }

  for wait in procedure.entry.waits {
    for relief in client.earlier_relief {
      if wait.after.has(relief.kind) and is_within(wait.lasts, relief.date, day) {
        causes.push(:earlier_relief(relief))
      }
    }
  }

  causes
}

fn plain_name(name: Str) -> Text { name.trim().lower_ascii() }

fn review_causes(day: Date, household: Household, review: Review) -> List<Cause> {
  var causes = List<Cause>()
  for party in Set.of(household.transactions.map(made => plain_name(made.party))) {
    all = household.transactions.filter(made => plain_name(made.party) == party)
    is_connected = all.any(made => made.is_connected)
      or household.members.any(member => plain_name(member.name) == party)
    counted = all.filter(made => counts(made, day, household, review))
    oldest = counted.min_by(made => made.date) else continue
    is_enough = counted.sum(made => made.amount - made.received) >= review.min_total
    if is_enough and (is_connected or not review.connected_only) {
      causes.push(:flagged(Dealings { review: review.name, party: oldest.party }))
    }
  }

  causes
}

fn counts(made: Transaction, day: Date, household: Household, review: Review) -> Bool {
  made.by.has(household.client)
    and made.amount > made.received
    and review.kinds.has(made.kind)
    and is_within(review.within, made.date, day)
}

// Returns what sales bring in, and then each month's payment, for a plan that can be paid.
pub fn sales_and_payments(
  household: Household,
  procedure: Procedure,
  cost: Cost,
  unprotected: Money,
) -> (Money, List<Money>) {
  full_sum = least_that_pays(cover_on(household.date, household, procedure).sum(), cost)
  sales = if procedure.unprotected_belongings == :sold { min(unprotected, full_sum) } else { 0 }
  surplus = max(surplus_for(household, procedure), 0)
  minimum = minimum_on(household.date, household, procedure, cost, unprotected)
  due = max(surplus * cost.months, minimum)
  var paid = List<Money>()
  while paid.sum() < due and sales + paid.sum() < full_sum {
    paid.push(min(surplus, min(due, full_sum - sales) - paid.sum()))
  }

  (sales, paid)
}

// Adds the fee to the monthly payments a cent at a time, while a month has room for it. Returns
// what's left to pay on applying, and then each month's payment.
pub fn with_the_fee(
  payments: [Money],
  household: Household,
  procedure: Procedure,
  cost: Cost,
) -> (Money, List<Money>) {
  surplus = surplus_for(household, procedure)
  var due: Money = cost.fee, paid = copy payments
  while cost.spread_fee and surplus > 0 and due > 0 {
    if paid.is_empty() or paid.last() == surplus {
      if paid.size == (cost.max_months else cost.months) { break }
      paid.push(0)
    }

    paid[paid.size - 1] += 0.01
    due -= 0.01
  }

  (due, paid)
}

// Returns what each debt is paid out of sales and payments that come to this sum.
pub fn paid_to_lenders(
  sum: Money,
  household: Household,
  procedure: Procedure,
  cost: Cost,
) -> List<Money> {
  cover = cover_on(household.date, household, procedure).map(amount => amount.units)
  var paid = List.filled(cover.size, 0), left = (sum - charge_for(sum, cost)).units
  for is_priority in [true, false] {
    var group = List<Int>()
    for at, debt in household.debts {
      if cover[at] > 0 and cost.priority.has(debt.kind) == is_priority { group.push(at) }
    }

    owed = group.sum(at => cover[at])
    pot = min(left, owed)
    for at in group { paid[at] = pot * cover[at] / owed }

    spare = pot - group.sum(at => paid[at])
    group.sort_by(at => (-(pot * cover[at] % owed), at))
    for at in group[..spare] { paid[at] += 1 }
    left -= pot
  }

  paid.map(cents => Money.units(cents))
}
