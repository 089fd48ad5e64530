import random
import time { Date }
import ./demo { income_tax, report_after }
import ./generated { any_household, any_plan, any_procedure, horizon }
import ./household { Belonging, Debt, Flow, Household }
import ./samples { belonging, day, debt, option_for, order, owing, plan, tables_of, with_means }
import ./tables { Cost, Coverage, Entry, Procedure }
import ./values { Amount }

fn report_for(household: Household, procedure: Procedure = order()) -> Text {
  text(screening.screen(household, tables_of([procedure])))
}

test "every other borrower is named, even under an option that's blocked" {
  loan = Debt { ..debt("Bank", "loan", 1234.5), borrowers: ["Rosa", "Ana", "Ben"] }
  report = report_for(owing([loan]), Procedure { ..order(), entry: Entry { max_debt: 1000 } })
  expect report.contains("- The debt that counts is 1,234.50, above the maximum of 1,000.00.\n")
  expect report.contains("- Rosa still owes the full 1,234.50 on Bank.\n")
  expect report.contains("- Ben still owes the full 1,234.50 on Bank.\n")
}

test "the report has one line for each other borrower of each debt, and no more" (seed: u64) {
  var rng = random.new(seed)
  household = any_household(edit rng)
  report = report_for(household, any_procedure(edit rng))
  var expected = 0
  for owed in household.debts {
    for other in owed.borrowers.filter(borrower => borrower != "Ana") {
      expect report.count("- {other} still owes the full {owed.balance} on {owed.name}.") == 1
      expected += 1
    }
  }

  expect report.count(" still owes ") == expected
}

test "the client isn't told to wait for a day on which the debt is over the limit" {
  tax = Debt { ..debt("Tax", "tax", 2300), owed_since: day("2024-04-15") }
  household = owing([debt("Visa", "card", 28000), tax])
  procedure = Procedure {
    ..order(),
    covers: [Coverage { kinds: ["card"] }, Coverage { kinds: ["tax"], older_than: :years(3) }],
    entry: Entry { max_debt: 30000 },
  }

  expect report_for(Household { ..household, date: day("2027-04-16") }, procedure)
    .contains("== Order: blocked ==")
  report = report_for(household, procedure)
  expect not report.contains("applying from 2027-04-16")
  expect report.contains("== Order: available, apply before 2027-04-16 ==")
  expect report.contains("\nFrom 2027-04-16, debts that have aged into cover take the debt")
}

// Returns each date that follows these words in the report.
fn days_after(words: Str, report: Str) -> List<Date> {
  pieces = report.split_text(words).list()
  pieces[1..].map(piece => day(piece.first_bytes(10)))
}

test "the client may apply on each day that the report says, and is told the last" (seed: u64) {
  var rng = random.new(seed)
  for _ in 0..20 {
    household = any_household(edit rng)
    procedure = any_procedure(edit rng)
    open_days = household.date.through(horizon(household)).filter(date => {
      option_for(Household { ..household, date }, procedure).status == :available
    })

    report = report_for(household, procedure)
    for date in days_after("applying from ", report) + days_after("opens on ", report) {
      expect open_days.has(date)
    }

    closing = open_days.last().map(last => last.plus_days(1) else panic("it's within the calendar"))
    expect days_after("apply before ", report).first()
      == if open_days.has(horizon(household)) { none } else { closing }
  }
}

test "an option that opens later also shows its total on that day" {
  printed = report_after((edit household, edit _tables) => {
    household.debts = [Debt { ..household.debts[income_tax], balance: 9000 }]
  })

  expect printed.contains("== Bankruptcy: opens on 2027-04-16 ==")
  rows = printed.lines().filter(line => line.contains("if applying on"))
  expect rows.map(row => row.words().list().join(" ")) == [
    "Bankruptcy 0.00 0 680.00 0.00 7,230.00 if applying on 2027-04-16",
    "Total 680.00 7,230.00 if applying on 2027-04-16",
  ]
}

// Returns what follows today's total in "What it costs".
fn after_total(report: Str) -> Text {
  costs = report.cut_text("What it costs").1 else panic("the option has a cost")
  row = costs.lines().first_where(line => line.starts_with("Total")) else panic("it has a total")
  row.words().list()[2..].join(" ")
}

test "the total that's shown for an opening day is what screening on that day gives" (seed: u64) {
  var rng = random.new(seed)
  for _ in 0..40 {
    household = any_household(edit rng)
    tables = tables_of([any_plan(edit rng)])
    now = screening.screen(household, tables)
    report = text(now)
    :opens_on(date) = now.options[0].status else {
      expect not report.contains("if applying on")
      continue
    }

    then = screening.screen(Household { ..household, date }, tables)
    total = then.options[0].cost?.total else panic("a plan that's open has a cost")
    if now.options[0].cost?.total == total {
      expect not report.contains("if applying on")
    } else {
      expect after_total(report) == "{money(total)} if applying on {date}"
      expect report.count("  {money(total)} if applying on {date}\n") == 2
    }
  }
}

test "a risk to a shared belonging names its other owners" {
  house = Belonging {
    ..belonging("House", "home", 100),
    owners: Map.of_pairs([("Ana", 50), ("Rosa", 50)]),
  }

  expect report_for(Household { ..owing([]), belongings: [house] })
    .contains("could be sold (affects Rosa)\n")
}

test "sections with nothing in them are left out" {
  expect report_for(owing([debt("Visa", "card", 5)])).cut_text("== Order: available ==\n\n").1
    == """
      Debt   Covered  Surviving  Why it survives
      Visa      5.00       0.00
      Total     5.00       0.00

      Each month  Actual  Counted
      Income        0.00     0.00
      Surplus       0.00     0.00

      """
}

test "a cost is summarized, and then itemized for the debts that have some cover" {
  household = with_means([debt("Card", "card", 9000), debt("Parking", "fine", 500)], 1050, 100)
  cost = Cost { fee: 50, months: 6, max_months: 12, charge_percent: 7.25 }
  report = report_for(household, plan(:paid_for, cost))
  expect report.contains("""
    Option  Monthly  Months  Total cost  Written off
    Order    100.00      11    1,100.00     8,026.13

    == Order
    """)
  expect report.ends_with("""
    What it costs    Amount
    Fee               50.00
    Sales              0.00
    Payments       1,050.00  11 months at 100.00, the last 50.00
    Total          1,100.00

    Where it goes      Paid  Written off
    Fee               50.00
    Administrator     76.13
    Card             973.87     8,026.13
    Total          1,100.00     8,026.13

    """)
}

test "there's no summary of costs if no option shows one" {
  report = report_for(with_means([debt("Card", "card", 9000)], 1050, 100), plan(:paid_for, Cost {}))
  expect not report.contains("Total cost") and not report.contains("What it costs")
}

// Ana's counted surplus is 100, and the plan doesn't allow for her food.
fn warning_for(owed: Amount, food: Amount, months: Int) -> Text {
  var household = with_means([debt("Card", "card", owed)], 0, 100)
  household.spending.push(Flow { kind: "food", amount: food, per: :month })
  report = report_for(household, plan(:kept, Cost { months }))
  report.lines().filter(line => line.starts_with("The monthly payment")).join("\n")
}

test warning_for {
  9000, 0, 12    => ""
  9000, 0.01, 12 => "The monthly payment is 0.01 more than the actual surplus."
  9000, 150, 12  => "The monthly payment is 150.00 more than the actual surplus."
  9000, 150, 0   => ""
  60, 40, 12     => ""
  60, 45, 12     => "The monthly payment is 5.00 more than the actual surplus."
}

// Returns how the rows for the fee and the payments end. Ana's surplus is 100, for six months.
fn spread_rows(fee: Amount, max_months: Int) -> Text {
  cost = Cost { fee, months: 6, max_months, spread_fee: true }
  report = report_for(with_means([debt("Card", "card", 9000)], 0, 100), plan(:kept, cost))
  rows = report.lines().filter(line => line.starts_with("Fee ") or line.starts_with("Payments "))
  rows[..2].map(row => row.words().list()[2..].join(" ")).join("; ")
}

test spread_rows {
  250, 9 => "0.00 due on applying; with the fee, 9 months at 100.00, the last 50.00"
  250, 8 => "50.00 due on applying; with the fee, 8 months at 100.00"
  250, 6 => "250.00 due on applying; 6 months at 100.00"
  0, 9   => "0.00 due on applying; 6 months at 100.00"
}

test "the warning about the actual surplus counts a spread fee" {
  var household = with_means([debt("Card", "card", 9000)], 0, 40)
  household.spending.push(Flow { kind: "food", amount: 10, per: :month })
  expect report_for(household, plan(:kept, Cost { fee: 35, max_months: 6, spread_fee: true }))
    .contains("The monthly payment is 5.00 more than the actual surplus.")
}

expect money(-123456.7) == "-123,456.70"

const over = Comparison { actual: 9, limit: 5 }

test cause_text {
  :debt_too_small(Comparison { actual: 5, limit: 9 }) => "The debt that counts is 5.00, below the minimum of 9.00"
  :debt_too_large_by_then(over)                       => "After waiting, the debt that counts would be 9.00, above the maximum of 5.00"
  :too_much_unprotected(over)                         => "Unprotected belongings come to 9.00, above the maximum of 5.00"
  :income_too_high(over)                              => "Monthly income is 9.00, above the maximum of 5.00"
  :barred_belonging("House")                          => "Owning House rules it out"
  :residence_unknown                                  => "It needs a period of residence, and resident_since wasn't entered"
  :residence_too_short                                => "The client hasn't lived here long enough"
  :unaffordable(over)                                 => "The payments must come to 9.00, and the surplus can pay only 5.00"
  :unaffordable_by_then(over)                         => "After waiting, the payments would have to come to 9.00, and the surplus can pay only 5.00"
}

fn reason_if_blocked(reason: Reason) -> Text { reason_text(reason, option_for(owing([]), order())) }

test reason_if_blocked {
  :too_recent(debts.LaterCover { amount: 5, from: day("2027-04-16") }) => "too recent: 5.00 is old enough on 2027-04-16, when entry is blocked"
  :not_the_clients => "not the client's debt"
  :too_recent(debts.LaterCover { amount: 5, from: none }) => "too recent"
  :age_unknown     => "its age matters, and owed_since wasn't entered"
}
