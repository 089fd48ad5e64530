// Decides how much of each debt a procedure covers, how much survives it, and who else stays
// liable.
part proofs/debts

import time { Date }
import ./coverage
import ./equity { Equity }
import ./household { Debt, Household }
import ./periods
import ./tables { Procedure }
import ./values { Amount, Money, Name }

pub data DebtOutcome {
  name: Name,
  balance: Amount,
  covered: Amount,  // for the client alone
  surviving: Amount,
  survives_because: List<Reason>,
  still_liable: List<Liability>,
}

pub type Reason =
  | not_the_clients
  | secured_on(Name)
  | kind_not_covered
  | too_recent(LaterCover)
  | age_unknown  // The procedure only covers old debts of this kind, and this one has no date.

// What would be covered if the client waited for a debt to be old enough.
pub data LaterCover { amount: Amount, from: Date? }

// What a borrower other than the client owes after the client's relief.
pub data Liability { borrower: Name, owes: Amount, is_collection_paused: Bool }

// What's covered of all the debts together, and the part of that which a plan pays first.
pub type Cover { pub readonly total: Amount, pub readonly priority: Amount }
  claim @priority <= @total

// Returns an outcome for each of the household's debts, in the same order.
internal fn classify(
  household: Household,
  procedure: Procedure,
  divided: Equity,
) -> List<DebtOutcome> {
  require divided.collateral.size == household.debts.size
  proved require divided.is_for(household)
  proved require household.debts.all(debt => debt.borrowers.all_distinct(name => name))
  claim accounts_for_all(result, household, procedure)
  claim every at, debt in household.debts {
    result[at] == classify_debt(debt, divided.collateral[at], household, procedure)
  }

  List.filled_by(household.debts.size, at => {
    classify_debt(household.debts[at], divided.collateral[at], household, procedure)
  })
}

fn classify_debt(
  debt: Debt,
  collateral: Amount,
  household: Household,
  procedure: Procedure,
) -> DebtOutcome {
  proved require debt.borrowers.all_distinct(name => name)
  claim accounts_for(result, debt, collateral, household, procedure)

  var covered = left_by_security(debt, collateral, procedure), reasons = List<Reason>()
  if debt.secured_on is some(belonging) and covered < debt.balance {
    reasons.push(:secured_on(belonging))
  }

  if exclusion(debt, debt.owed_since, covered, household, procedure) is some(reason) {
    covered = 0
    reasons.push(reason)
  }

  is_collection_paused = procedure.pauses_joint_collection and covered > 0
  DebtOutcome {
    name: debt.name,
    balance: debt.balance,
    covered,
    surviving: debt.balance - covered,
    survives_because: reasons,
    still_liable: debt.borrowers
      .filter(borrower => borrower != household.client)
      .map(borrower => Liability { borrower, owes: debt.balance, is_collection_paused }),
  }
}

fn left_by_security(debt: Debt, collateral: Amount, procedure: Procedure) -> Amount {
  if debt.secured_on is none { return debt.balance }
  if procedure.covers_shortfalls { max(debt.balance - collateral, 0) } else { 0 }
}

// Returns why the procedure doesn't cover the part that security leaves, or none if it does.
// The debt's age is counted from `owed_since`.
fn exclusion(
  debt: Debt,
  owed_since: Date?,
  unsecured: Amount,
  household: Household,
  procedure: Procedure,
) -> Reason? {
  if not debt.borrowers.has(household.client) { return :not_the_clients }
  rule = procedure.covers.first_where(each_rule => each_rule.kinds.has(debt.kind))
    else return :kind_not_covered
  age = try rule.older_than
  if unsecured == 0 { return none }
  since = owed_since else return :age_unknown
  from = age.lapses_on(since)
  if from is some(day) and day <= household.date { return none }
  :too_recent(LaterCover { amount: unsecured, from })
}

// Returns what would be covered of each debt, once every one that can age into cover has done so.
internal fn eventual_cover(
  household: Household,
  procedure: Procedure,
  divided: Equity,
) -> List<Amount> {
  proved require divided.is_for(household)
  claim is_eventual_cover(result, household, procedure)

  List.filled_by(household.debts.size, at => {
    debt = household.debts[at]
    unsecured = left_by_security(debt, divided.collateral[at], procedure)
    oldest = debt.owed_since else periods.first_day  // A debt that has no date may be of any age.
    match exclusion(debt, oldest, unsecured, household, procedure) {
      none => unsecured
      some(:too_recent(later)) if later.from is not none => unsecured
      else => 0
    }
  })
}

// `amounts` has what's covered of each of the household's debts.
internal fn Cover.of(amounts: [Amount], household: Household, procedure: Procedure) -> Cover {
  proved require amounts.size == household.debts.size
  claim result.total == amounts.sum()
  claim if procedure.cost is some(cost) {
    result.priority == sum_of_kinds(cost.priority, amounts, household)
  }

  var total: Amount = 0, priority: Amount = 0
  for at, amount in amounts {
    total += amount
    if procedure.cost is some(cost) and cost.priority.has(household.debts[at].kind) {
      priority += amount
    }
  }

  Cover { total, priority }
}

// Returns the cover for a client who applies on this day.
internal fn Cover.on(
  day: Date,
  outcomes: [DebtOutcome],
  household: Household,
  procedure: Procedure,
) -> Cover {
  proved require accounts_for_all(outcomes, household, procedure)
  proved require day >= household.date
  claim result.is_on(day, household, procedure)
  claim result.total == promised_total(day, outcomes)

  is_today = day == household.date  // Nothing has aged yet, so it's quicker to skip the reasons.
  amounts =
    outcomes.map(outcome => if is_today { outcome.covered } else { outcome.covered_on(day) })
  Cover.of(amounts, household, procedure)
}

fn DebtOutcome.covered_on(self, day: Date) -> Amount {
  claim result == @promised_for(day)

  var covered = @covered
  for reason in @survives_because {
    if reason is :too_recent(later) and later.from is some(first) and first <= day {
      covered += later.amount
    }
  }

  covered
}

// Returns the outcomes for the debts of these kinds.
internal fn of_kinds(
  kinds: [Name],
  outcomes: [DebtOutcome],
  household: Household,
) -> List<DebtOutcome> {
  claim every day: Date {
    promised_total(day, result)
      == promised_of_kinds(day, kinds, outcomes, household, household.debts.size)
  }

  claim result.all(outcome => outcomes.has(outcome))

  var chosen = List<DebtOutcome>()
  for at, debt in household.debts {
    if kinds.has(debt.kind) { chosen.push(outcomes[at]) }
  }

  chosen
}

// Returns the first day on which more than this much is covered, if there is one.
internal fn day_cover_passes(limit: Money, outcomes: [DebtOutcome]) -> Date? {
  proved require outcomes.sum(debt => debt.covered) <= limit
  claim every day: Date {
    (result is some(first) and first <= day) == (promised_total(day, outcomes) > limit)
  }

  var covered: Money = outcomes.sum(debt => debt.covered)
  additions = later_cover(outcomes)
  for at, (day, amount) in additions {
    invariant covered <= limit

    covered += amount
    if covered > limit {
      prove every other: Date { (day <= other) == (promised_total(other, outcomes) > limit) } by {
        added_around(other, additions, at)
      }

      return day
    }
  }

  none
}

// Returns each day on which a debt becomes old enough, earliest first, with the amount it adds.
fn later_cover(outcomes: [DebtOutcome]) -> List<(Date, Amount)> {
  claim is_earliest_first(result)
  claim every day: Date {
    promised_total(day, outcomes)
      == outcomes.sum(outcome => outcome.covered) + added_up_to(day, result)
  }

  var additions = List<(Date, Amount)>()
  for done, outcome in outcomes {
    invariant every day: Date {
      promised_total(day, outcomes[..done])
        == outcomes[..done].sum(each_one => each_one.covered) + added_up_to(day, additions)
    }

    spec earlier = additions
    for at, reason in outcome.survives_because {
      invariant every day: Date {
        added_up_to(day, additions)
          == added_up_to(day, earlier)
            + outcome.survives_because[..at].sum(each_one => added_by(day, each_one))
      }

      if reason is :too_recent(later) and later.from is some(day) {
        additions.push((day, later.amount))
      }
    }
  }

  additions.sort_by(((day, _)) => day)
  additions
}

pub spec fn accounts_for_all(
  outcomes: [DebtOutcome],
  household: Household,
  procedure: Procedure,
) -> Bool {
  outcomes.size == household.debts.size and every at, debt in household.debts {
    accounts_for(outcomes[at], debt, equity.collateral_for(at, household), household, procedure)
  }
}

spec fn accounts_for(
  outcome: DebtOutcome,
  debt: Debt,
  collateral: Money,
  household: Household,
  procedure: Procedure,
) -> Bool {
  client = household.client
  outcome.name == debt.name
    and outcome.balance == debt.balance
    and outcome.covered + outcome.surviving == debt.balance
    and keeps_others_liable(outcome, debt, client, procedure)
    and outcome.covered == coverage.cover_on(household.date, debt, collateral, client, procedure)
    and every day: Date {
      if day >= household.date {
        outcome.promised_for(day) == coverage.cover_on(day, debt, collateral, client, procedure)
      }
    }
}

pub spec fn Cover.is_on(self, day: Date, household: Household, procedure: Procedure) -> Bool {
  @total == coverage.total_cover_on(day, household, procedure)
    and if procedure.cost is some(cost) {
      @priority == coverage.cover_of_kinds_on(day, cost.priority, household, procedure)
    }
}

pub spec fn is_eventual_cover(
  amounts: [Amount],
  household: Household,
  procedure: Procedure,
) -> Bool {
  amounts.size == household.debts.size and every at, amount in amounts {
    amount == coverage.eventual_cover_of(at, household, procedure)
  }
}

// What the client is told would be covered if they waited for this day.
pub spec fn DebtOutcome.promised_for(self, day: Date) -> Money {
  @covered + @survives_because.sum(reason => added_by(day, reason))
}

pub spec fn promised_total(day: Date, outcomes: [DebtOutcome]) -> Money {
  outcomes.sum(outcome => outcome.promised_for(day))
}

spec fn added_by(day: Date, reason: Reason) -> Money {
  if reason is :too_recent(later) and later.from is some(first) and first <= day {
    later.amount
  } else {
    0
  }
}

// Each borrower but the client is named once, and nobody else is. Each owes the whole balance.
spec fn keeps_others_liable(
  outcome: DebtOutcome,
  debt: Debt,
  client: Str,
  procedure: Procedure,
) -> Bool {
  others = debt.borrowers.filter(borrower => borrower != client)
  is_paused = procedure.pauses_joint_collection and outcome.covered > 0
  outcome.still_liable.all_distinct(liability => liability.borrower)
    and outcome.still_liable.size == others.size
    and every at, liability in outcome.still_liable {
      liability.borrower == others[at]
        and liability.owes == debt.balance
        and liability.is_collection_paused == is_paused
    }
}
