// Decides how much of each debt a procedure covers, how much survives it, and who else stays
// liable.
import time { Date }
import ./equity { Equity }
import ./household { Debt, Household }
import ./periods
import ./tables { Procedure }
import ./values { Amount, Money, Name }

pub data DebtOutcome {
  name: Name,
  balance: Amount,
  covered: Amount,  // for the client alone
  surviving: Amount,
  survives_because: List<Reason>,
  still_liable: List<Liability>,
}

pub type Reason =
  | not_the_clients
  | secured_on(Name)
  | kind_not_covered
  | too_recent(LaterCover)
  | age_unknown  // The procedure only covers old debts of this kind, and this one has no date.

// What would be covered if the client waited for a debt to be old enough.
pub data LaterCover { amount: Amount, from: Date? }

// What a borrower other than the client owes after the client's relief.
pub data Liability { borrower: Name, owes: Amount, is_collection_paused: Bool }

// What's covered of all the debts together, and the part of that which a plan pays first.
pub type Cover { pub readonly total: Amount, pub readonly priority: Amount }
  claim @priority <= @total

// Returns an outcome for each of the household's debts, in the same order.
internal fn classify(
  household: Household,
  procedure: Procedure,
  divided: Equity,
) -> List<DebtOutcome> {
  require divided.collateral.size == household.debts.size
  proved require divided.is_for(household)
  proved require household.debts.all(debt => debt.borrowers.all_distinct(name => name))
  claim accounts_for_all(result, household, procedure)
  claim every at, debt in household.debts {
    result[at] == classify_debt(debt, divided.collateral[at], household, procedure)
  }

  List.filled_by(household.debts.size, at => {
    classify_debt(household.debts[at], divided.collateral[at], household, procedure)
  })
}

fn classify_debt(
  debt: Debt,
  collateral: Amount,
  household: Household,
  procedure: Procedure,
) -> DebtOutcome {
  proved require debt.borrowers.all_distinct(name => name)
  claim accounts_for(result, debt, collateral, household, procedure)

  var covered = left_by_security(debt, collateral, procedure), reasons = List<Reason>()
  if debt.secured_on is some(belonging) and covered < debt.balance {
    reasons.push(:secured_on(belonging))
  }

  if exclusion(debt, debt.owed_since, covered, household, procedure) is some(reason) {
    covered = 0
    reasons.push(reason)
  }

  is_collection_paused = procedure.pauses_joint_collection and covered > 0
  DebtOutcome {
    name: debt.name,
    balance: debt.balance,
    covered,
    surviving: debt.balance - covered,
    survives_because: reasons,
    still_liable: debt.borrowers
      .filter(borrower => borrower != household.client)
      .map(borrower => Liability { borrower, owes: debt.balance, is_collection_paused }),
  }
}

fn left_by_security(debt: Debt, collateral: Amount, procedure: Procedure) -> Amount {
  if debt.secured_on is none { return debt.balance }
  if procedure.covers_shortfalls { max(debt.balance - collateral, 0) } else { 0 }
}

// Returns why the procedure doesn't cover the part that security leaves, or none if it does.
// The debt's age is counted from `owed_since`.
fn exclusion(
  debt: Debt,
  owed_since: Date?,
  unsecured: Amount,
  household: Household,
  procedure: Procedure,
) -> Reason? {
  if not debt.borrowers.has(household.client) { return :not_the_clients }
  rule = procedure.covers.first_where(each_rule => each_rule.kinds.has(debt.kind))
    else return :kind_not_covered
  age = try rule.older_than
  if unsecured == 0 { return none }
  since = owed_since else return :age_unknown
  if age.has_lapsed(since, household.date) { return none }
  :too_recent(LaterCover { amount: unsecured, from: age.lapses_on(since) })
}

// Returns what would be covered of each debt, once every one that can age into cover has done so.
internal fn eventual_cover(
  household: Household,
  procedure: Procedure,
  divided: Equity,
) -> List<Amount> {
  proved require divided.is_for(household)
  claim is_eventual_cover(result, household, procedure)

  List.filled_by(household.debts.size, at => {
    debt = household.debts[at]
    unsecured = left_by_security(debt, divided.collateral[at], procedure)
    oldest = debt.owed_since else periods.first_day  // A debt that has no date may be of any age.
    match exclusion(debt, oldest, unsecured, household, procedure) {
      none => unsecured
      some(:too_recent(later)) if later.from is not none => unsecured
      else => 0
    }
  })
}

// `amounts` has what's covered of each of the household's debts.
internal fn Cover.of(amounts: [Amount], household: Household, procedure: Procedure) -> Cover {
  proved require amounts.size == household.debts.size
  claim result.total == amounts.sum()
  claim if procedure.cost is some(cost) {
    result.priority == sum_of_kinds(cost.priority, amounts, household, amounts.size)
  }

  var total: Amount = 0, priority: Amount = 0
  for at, amount in amounts {
    invariant priority <= total and total == amounts[..at].sum()
    invariant if procedure.cost is some(cost) {
      priority == sum_of_kinds(cost.priority, amounts, household, at)
    }

    total += amount
    if procedure.cost is some(cost) and cost.priority.has(household.debts[at].kind) {
      priority += amount
    }
  }

  Cover { total, priority }
}

// Returns the cover for a client who applies on this day.
internal fn Cover.on(
  day: Date,
  outcomes: [DebtOutcome],
  household: Household,
  procedure: Procedure,
) -> Cover {
  proved require accounts_for_all(outcomes, household, procedure)
  proved require day >= household.date
  claim result.is_on(day, household, procedure)
  claim result.total == promised_total(day, outcomes)

  Cover.of(outcomes.map(outcome => outcome.covered_on(day)), household, procedure)
}

fn DebtOutcome.covered_on(self, day: Date) -> Amount {
  claim result == @promised_for(day)

  var covered = @covered
  for reason in @survives_because {
    if reason is :too_recent(later) and later.from is some(first) and first <= day {
      covered += later.amount
    }
  }

  covered
}

// Returns the outcomes for the debts of these kinds.
internal fn of_kinds(
  kinds: [Name],
  outcomes: [DebtOutcome],
  household: Household,
) -> List<DebtOutcome> {
  claim every day: Date {
    promised_total(day, result)
      == promised_of_kinds(day, kinds, outcomes, household, household.debts.size)
  }

  claim result.all(outcome => outcomes.has(outcome))

  var chosen = List<DebtOutcome>()
  for at, debt in household.debts {
    if kinds.has(debt.kind) { chosen.push(outcomes[at]) }
  }

  chosen
}

// Returns the first day on which more than this much is covered, if there is one.
internal fn day_cover_passes(limit: Money, outcomes: [DebtOutcome]) -> Date? {
  proved require outcomes.sum(debt => debt.covered) <= limit
  claim every day: Date {
    (result is some(first) and first <= day) == (promised_total(day, outcomes) > limit)
  }

  var covered: Money = outcomes.sum(debt => debt.covered)
  additions = later_cover(outcomes)
  for at, (day, amount) in additions {
    invariant covered <= limit

    covered += amount
    if covered > limit {
      prove every other: Date { (day <= other) == (promised_total(other, outcomes) > limit) } by {
        added_around(other, additions, at)
      }

      return day
    }
  }

  none
}

// Returns each day on which a debt becomes old enough, earliest first, with the amount it adds.
fn later_cover(outcomes: [DebtOutcome]) -> List<(Date, Amount)> {
  claim is_earliest_first(result)
  claim every day: Date {
    promised_total(day, outcomes)
      == outcomes.sum(outcome => outcome.covered) + added_up_to(day, result)
  }

  var additions = List<(Date, Amount)>()
  for done, outcome in outcomes {
    invariant every day: Date {
      promised_total(day, outcomes[..done])
        == outcomes[..done].sum(each_one => each_one.covered) + added_up_to(day, additions)
    }

    spec earlier = additions
    for at, reason in outcome.survives_because {
      invariant every day: Date {
        added_up_to(day, additions)
          == added_up_to(day, earlier)
            + outcome.survives_because[..at].sum(each_one => added_by(day, each_one))
      }

      if reason is :too_recent(later) and later.from is some(day) {
        additions.push((day, later.amount))
      }
    }
  }

  additions.sort_by(((day, _)) => day)
  additions
}

pub spec fn accounts_for_all(
  outcomes: [DebtOutcome],
  household: Household,
  procedure: Procedure,
) -> Bool {
  outcomes.size == household.debts.size and every at, debt in household.debts {
    accounts_for(outcomes[at], debt, equity.collateral_for(at, household), household, procedure)
  }
}

spec fn accounts_for(
  outcome: DebtOutcome,
  debt: Debt,
  collateral: Money,
  household: Household,
  procedure: Procedure,
) -> Bool {
  client = household.client
  outcome.name == debt.name
    and outcome.balance == debt.balance
    and outcome.covered + outcome.surviving == debt.balance
    and keeps_others_liable(outcome, debt, client, procedure)
    and outcome.covered == cover_on(household.date, debt, collateral, client, procedure)
    and every day: Date {
      if day >= household.date {
        outcome.promised_for(day) == cover_on(day, debt, collateral, client, procedure)
      }
    }
}

pub spec fn Cover.is_on(self, day: Date, household: Household, procedure: Procedure) -> Bool {
  @total == total_cover_on(day, household, procedure)
    and if procedure.cost is some(cost) {
      @priority == cover_of_kinds_on(day, cost.priority, household, procedure)
    }
}

// Adds up the amounts for the debts of these kinds, among the first `count`.
pub spec fn sum_of_kinds(
  kinds: [Name],
  amounts: [Amount],
  household: Household,
  count: Int,
) -> Money {
  range_list(0, count).sum(at => match household.debts.get(at) {
    some(debt) if kinds.has(debt.kind) => amounts.get(at) else 0
    else => 0
  })
}

pub spec fn total_cover_on(day: Date, household: Household, procedure: Procedure) -> Money {
  range_list(0, household.debts.size).sum(at => match household.debts.get(at) {
    some(debt) =>
      cover_on(day, debt, equity.collateral_for(at, household), household.client, procedure)
    none => 0
  })
}

pub spec fn cover_of_kinds_on(
  day: Date,
  kinds: [Name],
  household: Household,
  procedure: Procedure,
) -> Money {
  range_list(0, household.debts.size).sum(at => match household.debts.get(at) {
    some(debt) if kinds.has(debt.kind) =>
      cover_on(day, debt, equity.collateral_for(at, household), household.client, procedure)
    else => 0
  })
}

pub spec fn is_eventual_cover(
  amounts: [Amount],
  household: Household,
  procedure: Procedure,
) -> Bool {
  amounts.size == household.debts.size
    and every at, amount in amounts { amount == eventual_cover_of(at, household, procedure) }
}

// What the table covers of a debt in the end, if one that has no date is as old as can be.
pub spec fn eventual_cover_of(at: Int, household: Household, procedure: Procedure) -> Money {
  debt = household.debts.get(at) else return 0
  aged = Debt { ..debt, owed_since: debt.owed_since else periods.first_day }
  cover_on(
    periods.final_day,
    aged,
    equity.collateral_for(at, household),
    household.client,
    procedure,
  )
}

pub spec fn eventual_total(household: Household, procedure: Procedure) -> Money {
  range_list(0, household.debts.size).sum(at => eventual_cover_of(at, household, procedure))
}

pub spec fn eventual_total_of_kinds(
  kinds: [Name],
  household: Household,
  procedure: Procedure,
) -> Money {
  range_list(0, household.debts.size).sum(at => match household.debts.get(at) {
    some(debt) if kinds.has(debt.kind) => eventual_cover_of(at, household, procedure)
    else => 0
  })
}

pub spec fn may_hide_cover(household: Household, procedure: Procedure) -> Bool {
  opaque
  any at in 0..household.debts.size { may_hide_cover_of(at, household, procedure) }
}

// The debt has no date, and would add to the cover if it were old enough.
pub spec fn may_hide_cover_of(at: Int, household: Household, procedure: Procedure) -> Bool {
  debt = household.debts.get(at) else return false
  collateral = equity.collateral_for(at, household)
  debt.owed_since is none
    and eventual_cover_of(at, household, procedure)
      > cover_on(household.date, debt, collateral, household.client, procedure)
}

// What the client is told would be covered of the debts of these kinds, among the first `count`.
pub spec fn promised_of_kinds(
  day: Date,
  kinds: [Name],
  outcomes: [DebtOutcome],
  household: Household,
  count: Int,
) -> Money {
  range_list(0, count).sum(at => {
    if household.debts.get(at) is some(debt)
        and outcomes.get(at) is some(outcome)
        and kinds.has(debt.kind) {
      outcome.promised_for(day)
    } else {
      0
    }
  })
}

// What the procedure's table covers of a debt, if the client applies on this day.
pub spec fn cover_on(
  day: Date,
  debt: Debt,
  collateral: Money,
  client: Str,
  procedure: Procedure,
) -> Money {
  if not debt.borrowers.has(client) { return 0 }
  rule = procedure.covers.first_where(each_rule => each_rule.kinds.has(debt.kind)) else return 0
  if rule.older_than is some(age) {
    since = debt.owed_since else return 0
    if not age.is_over(since, day) { return 0 }
  }

  if debt.secured_on is none { return debt.balance }
  if procedure.covers_shortfalls { max(debt.balance - collateral, 0) } else { 0 }
}

// What the client is told would be covered if they waited for this day.
pub spec fn DebtOutcome.promised_for(self, day: Date) -> Money {
  @covered + @survives_because.sum(reason => added_by(day, reason))
}

pub spec fn promised_total(day: Date, outcomes: [DebtOutcome]) -> Money {
  outcomes.sum(outcome => outcome.promised_for(day))
}

spec fn added_up_to(day: Date, additions: [(Date, Amount)]) -> Money {
  additions.sum(addition => if addition.0 <= day { addition.1 } else { 0 })
}

spec fn is_earliest_first(additions: [(Date, Amount)]) -> Bool {
  every later in 0..additions.size {
    every at in 0..later { additions[at].0 <= additions[later].0 }
  }
}

spec fn added_by(day: Date, reason: Reason) -> Money {
  if reason is :too_recent(later) and later.from is some(first) and first <= day {
    later.amount
  } else {
    0
  }
}

// Each borrower but the client is named once, and nobody else is. Each owes the whole balance.
spec fn keeps_others_liable(
  outcome: DebtOutcome,
  debt: Debt,
  client: Str,
  procedure: Procedure,
) -> Bool {
  others = debt.borrowers.filter(borrower => borrower != client)
  is_paused = procedure.pauses_joint_collection and outcome.covered > 0
  outcome.still_liable.all_distinct(liability => liability.borrower)
    and outcome.still_liable.size == others.size
    and every at, liability in outcome.still_liable {
      liability.borrower == others[at]
        and liability.owes == debt.balance
        and liability.is_collection_paused == is_paused
    }
}

pub proof fn promises_add_up(
  day: Date,
  outcomes: [DebtOutcome],
  household: Household,
  procedure: Procedure,
) {
  require accounts_for_all(outcomes, household, procedure), day >= household.date
  claim promised_total(day, outcomes) == total_cover_on(day, household, procedure)
  claim promised_total(household.date, outcomes) == outcomes.sum(outcome => outcome.covered)
}

pub proof fn cover_only_grows(day: Date, later: Date, outcomes: [DebtOutcome]) {
  claim if day <= later {
    promised_total(day, outcomes) <= promised_total(later, outcomes)
  }
}

pub proof fn promises_of_kinds_add_up(
  day: Date,
  kinds: [Name],
  outcomes: [DebtOutcome],
  household: Household,
  procedure: Procedure,
) {
  require accounts_for_all(outcomes, household, procedure), day >= household.date
  claim promised_of_kinds(day, kinds, outcomes, household, household.debts.size)
    == cover_of_kinds_on(day, kinds, household, procedure)
}

pub proof fn nothing_is_added_yet(
  chosen: [DebtOutcome],
  outcomes: [DebtOutcome],
  household: Household,
  procedure: Procedure,
) {
  require accounts_for_all(outcomes, household, procedure)
  require chosen.all(outcome => outcomes.has(outcome))
  claim promised_total(household.date, chosen) == chosen.sum(outcome => outcome.covered)
}

pub proof fn table_cover_only_grows(
  day: Date,
  later: Date,
  kinds: [Name],
  household: Household,
  procedure: Procedure,
) {
  claim if day <= later {
    total_cover_on(day, household, procedure) <= total_cover_on(later, household, procedure)
  }

  claim if day <= later {
    cover_of_kinds_on(day, kinds, household, procedure)
      <= cover_of_kinds_on(later, kinds, household, procedure)
  }
}

pub proof fn cover_is_within_balances(
  day: Date,
  kinds: [Name],
  household: Household,
  procedure: Procedure,
) {
  claim 0 <= cover_of_kinds_on(day, kinds, household, procedure)
  claim cover_of_kinds_on(day, kinds, household, procedure)
    <= total_cover_on(day, household, procedure)
  claim total_cover_on(day, household, procedure) <= household.debts.sum(debt => debt.balance)
}

// A procedure's cost has no part in how its debts are classified.
pub proof fn cost_is_ignored(
  household: Household,
  one: Procedure,
  other: Procedure,
  divided: Equity,
) {
  require identical(other, Procedure { ..one, cost: other.cost })
  require divided.is_for(household)
  require household.debts.all(debt => debt.borrowers.all_distinct(name => name))
  require classify(household, one, divided) returns _, classify(household, other, divided) returns _

  claim identical(classify(household, one, divided), classify(household, other, divided))
}

proof fn added_around(day: Date, additions: [(Date, Amount)], at: Int) {
  require is_earliest_first(additions), 0 <= at < additions.size
  claim if additions[at].0 <= day {
    added_up_to(day, additions) >= additions[..at + 1].sum(addition => addition.1)
  } else {
    added_up_to(day, additions) <= additions[..at].sum(addition => addition.1)
  }
}
