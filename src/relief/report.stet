// Lays a screening out as plain text, for the counselor and the client to read together.
import unicode
import ./barriers { Barrier, Cause, Status }
import ./belongings { BelongingOutcome, ExemptionUse, Risk }
import ./budget { Budget }
import ./comparison { Comparison }
import ./costs { CostOutcome }
import ./debts { DebtOutcome, Liability, Reason }
import ./screening { ReliefOption, Screening }
import ./transactions { Flag }
import ./values { Money }

pub fn text(screening: Screening) -> Text {
  heading = "Debt relief options for {screening.client} on {screening.date}\n"
  total =
    "The household owes {money(screening.total_owed)}. All figures are for applying on that day.\n"
  var parts: List<Text> = [heading + total, summary(screening.options)]
  if screening.options.any(option => option.cost is not none) {
    parts.push(cost_summary(screening.options))
  }

  (parts + screening.options.map(details)).join("\n")
}

fn summary(options: [ReliefOption]) -> Text {
  var rows: List<List<Text>> = [
    ["Option", "Status", "Covered", "Surviving", "At risk", "Still liable"],
  ]
  for option in options {
    at_risk = option.belongings.filter(belonging => not belonging.risks.is_empty())
    liable = option.debts.flat_map(debt => debt.still_liable.map(liability => liability.borrower))
    rows.push([
      option.procedure,
      status_text(option),
      money(option.covered),
      money(option.surviving),
      at_risk.size.with_noun("belonging", "belongings"),
      Set.of(liable).keys().join(", "),
    ])
  }

  unicode.format_table(rows, [:left, :left, :right, :right])
}

fn cost_summary(options: [ReliefOption]) -> Text {
  var rows: List<List<Text>> = [["Option", "Monthly", "Months", "Total cost", "Written off"]]
  for option in options {
    cost = option.cost else continue
    rows.push([
      option.procedure,
      money(cost.monthly),
      "{cost.months}",
      money(cost.total),
      money(cost.written_off),
      opening_total(cost, option.status),
    ])
  }

  unicode.format_table(rows, [:left, :right, :right, :right, :right])
}

fn opening_total(cost: CostOutcome, status: Status) -> Text {
  if cost.total_on_opening is some(total) and status is :opens_on(day) {
    "{money(total)} if applying on {day}"
  } else {
    ""
  }
}

const unfinished_search =
  "The exemptions for one item had too many combinations to try. Another may protect more.\n"

fn details(option: ReliefOption) -> Text {
  liabilities =
    option.debts.flat_map(debt => debt.still_liable.map(who => liability_line(who, debt)))
  var sections: List<Text> = [
    "== {option.procedure}: {status_text(option)} ==\n",
    closing_line(option),
    bullets("What blocks entry", option.barriers.map(barrier_line)),
    debt_table(option),
    bullets("Other borrowers aren't released", liabilities),
    belonging_table(option.belongings),
    bullets("Exemptions used", option.exemptions.filter(use => use.used > 0).map(exemption_line)),
    if option.may_protect_more { unfinished_search } else { "" },
    budget_table(option.budget),
    bullets("Transactions to explain", option.flags.map(flag_lines)),
  ]
  if option.cost is some(cost) {
    sections += [
      cost_table(cost, option.status),
      surplus_warning(cost, option.budget),
      payout_table(cost),
    ]
  }

  sections.filter(section => not section.is_empty()).join("\n")
}

fn status_text(option: ReliefOption) -> Text {
  deadline = if option.apply_before is some(day) { ", apply before {day}" } else { "" }
  match option.status {
    :available => "available{deadline}"
    :opens_on(day) => "opens on {day}{deadline}"
    :blocked => "blocked"
  }
}

fn closing_line(option: ReliefOption) -> Text {
  day = option.apply_before else return ""
  effect = match option.closes_because {
    some(:debt_too_large) => "take the debt that counts above the maximum"
    some(:unaffordable) => "make the payments unaffordable"
    none => "close this option"  // A screening that's read from JSON has no reason.
  }

  "From {day}, debts that have aged into cover {effect}.\n"
}

fn barrier_line(barrier: Barrier) -> Text {
  ending = if barrier.lapses_on is some(day) { " This lapses on {day}." } else { "" }
  "{cause_text(barrier.cause)}.{ending}"
}

fn cause_text(cause: Cause) -> Text {
  match cause {
    :age_unknown(debt) => "The age of {debt} could bar it, and owed_since wasn't entered"
    :nothing_covered => "None of the debts would be covered"
    :debt_too_small(gap) => "The debt that counts is {compared(gap)}"
    :debt_too_large(gap) => "The debt that counts is {compared(gap)}"
    :debt_too_large_by_then(gap) => "After waiting, the debt that counts would be {compared(gap)}"
    :too_much_unprotected(gap) => "Unprotected belongings come to {compared(gap)}"
    :barred_belonging(name) => "Owning {name} rules it out"
    :income_too_high(gap) => "Monthly income is {compared(gap)}"
    :surplus_too_low(gap) | :surplus_too_high(gap) => "The monthly surplus is {compared(gap)}"
    :residence_unknown => "It needs a period of residence, and resident_since wasn't entered"
    :residence_too_short => "The client hasn't lived here long enough"
    :earlier_relief(relief) => "Earlier relief bars it: {relief.kind} on {relief.date}"
    :flagged(dealings) => "Dealings with {dealings.party} bar it: {dealings.review}"
    :unaffordable(gap) => "The payments must come to {beyond_surplus(gap)}"
    :unaffordable_by_then(gap) =>
      "After waiting, the payments would have to come to {beyond_surplus(gap)}"
  }
}

fn beyond_surplus(gap: Comparison) -> Text {
  "{money(gap.actual)}, and the surplus can pay only {money(gap.limit)}"
}

fn compared(gap: Comparison) -> Text {
  side = if gap.actual > gap.limit { "above the maximum" } else { "below the minimum" }
  "{money(gap.actual)}, {side} of {money(gap.limit)}"
}

fn debt_table(option: ReliefOption) -> Text {
  var rows: List<List<Text>> = [["Debt", "Covered", "Surviving", "Why it survives"]]
  for debt in option.debts {
    reasons = debt.survives_because.map(reason => reason_text(reason, option)).join("; ")
    rows.push([debt.name, money(debt.covered), money(debt.surviving), reasons])
  }

  rows.push(["Total", money(option.covered), money(option.surviving)])
  unicode.format_table(rows, [:left, :right, :right])
}

fn reason_text(reason: Reason, option: ReliefOption) -> Text {
  match reason {
    :not_the_clients => "not the client's debt"
    :secured_on(belonging) => "secured on {belonging}"
    :kind_not_covered => "this kind isn't covered"
    :too_recent(later) => match later.from {
      some(day) if option.is_open_on(day) =>
        "too recent: applying from {day} would cover {money(later.amount)}"
      some(day) => "too recent: {money(later.amount)} is old enough on {day}, when entry is blocked"
      none => "too recent"
    }
    :age_unknown => "its age matters, and owed_since wasn't entered"
  }
}

fn liability_line(liability: Liability, debt: DebtOutcome) -> Text {
  pause = if liability.is_collection_paused { " The procedure only pauses collection." } else { "" }
  "{liability.borrower} still owes the full {money(liability.owes)} on {debt.name}.{pause}"
}

fn belonging_table(outcomes: [BelongingOutcome]) -> Text {
  if outcomes.is_empty() { return "" }
  var rows: List<List<Text>> = [["Belonging", "Client's stake", "Exempt", "Unprotected", "Risk"]]
  for outcome in outcomes {
    var risks = outcome.risks.map(risk_text).join("; ")
    if not outcome.risks.is_empty() and not outcome.other_owners.is_empty() {
      risks += " (affects {outcome.other_owners.join(", ")})"
    }

    exempt = outcome.exempt.sum()
    rows.push([
      outcome.name,
      money(outcome.stake),
      money(exempt),
      money(outcome.unprotected),
      risks,
    ])
  }

  unicode.format_table(rows, [:left, :right, :right, :right])
}

fn risk_text(risk: Risk) -> Text {
  match risk {
    :sale => "could be sold"
    :buyout => "kept only by paying the unprotected part"
    :repossession(debt) => "could be taken if {debt} isn't paid"
  }
}

fn exemption_line(use: ExemptionUse) -> Text {
  cap = if use.cap is some(amount) { " of {money(amount)}" } else { "" }
  "{use.name}: {money(use.used)}{cap}"
}

fn budget_table(budget: Budget) -> Text {
  income = budget.income + budget.ignored_income
  var rows: List<List<Text>> = [
    ["Each month", "Actual", "Counted"],
    ["Income", money(income), money(budget.income)],
  ]
  for line in budget.spending {
    rows.push(["- {line.name}", money(line.spent), money(line.allowed)])
  }

  rows.push(["Surplus", money(actual_surplus(budget)), money(budget.surplus)])
  unicode.format_table(rows, [:left, :right, :right])
}

fn actual_surplus(budget: Budget) -> Money {
  budget.income + budget.ignored_income - budget.spending.sum(line => line.spent)
}

fn cost_table(cost: CostOutcome, status: Status) -> Text {
  due = if cost.fee_due is some(amount) { "{money(amount)} due on applying" } else { "" }
  rows: List<List<Text>> = [
    ["What it costs", "Amount"],
    ["Fee", money(cost.fee), due],
    ["Sales", money(cost.sales)],
    ["Payments", money(cost.payments), schedule_text(cost)],
    ["Total", money(cost.total), opening_total(cost, status)],
  ]
  unicode.format_table(rows, [:left, :right])
}

fn schedule_text(cost: CostOutcome) -> Text {
  if cost.months == 0 { return "" }
  with_fee = if cost.fee_due is some(due) and due < cost.fee { "with the fee, " } else { "" }
  last = if cost.last_payment < cost.monthly { ", the last {money(cost.last_payment)}" } else { "" }
  "{with_fee}{cost.months.with_noun("month", "months")} at {money(cost.monthly)}{last}"
}

fn surplus_warning(cost: CostOutcome, budget: Budget) -> Text {
  excess = cost.monthly - actual_surplus(budget)
  if cost.months == 0 or excess <= 0 { return "" }
  "The monthly payment is {money(excess)} more than the actual surplus.\n"
}

fn payout_table(cost: CostOutcome) -> Text {
  var rows: List<List<Text>> = [
    ["Where it goes", "Paid", "Written off"],
    ["Fee", money(cost.fee)],
    ["Administrator", money(cost.charge)],
  ]
  for payout in cost.debts {
    if payout.paid + payout.written_off > 0 {
      rows.push([payout.name, money(payout.paid), money(payout.written_off)])
    }
  }

  rows.push(["Total", money(cost.total), money(cost.written_off)])
  unicode.format_table(rows, [:left, :right, :right])
}

fn flag_lines(flag: Flag) -> Text {
  var lines = "{flag.review}: {money(flag.total)} with {flag.party}."
  if flag.lapses_on is some(day) { lines += " This lapses on {day}." }
  for transaction in flag.transactions {
    lines += "\n    {transaction.date} {transaction.kind} of {money(transaction.amount)}"
    if transaction.received > 0 { lines += ", for {money(transaction.received)} in return" }
  }

  lines
}

fn bullets(title: Str, lines: [Text]) -> Text {
  if lines.is_empty() { "" } else { "{title}\n" + lines.map(line => "- {line}\n").join("") }
}

fn money(amount: Money) -> Text { amount.text().with_commas() }
