Debt relief options for Ana on 2027-01-09
The household owes 9,000.00. All figures are for applying on that day.

Option      Status                Covered  Surviving  At risk      Still liable
Plan        opens on 2027-07-01  9,000.00       0.00  1 belonging
Short plan  blocked              9,000.00       0.00  1 belonging

Option  Monthly  Months  Total cost  Written off
Plan     100.00      13    1,300.00     8,055.00

== Plan: opens on 2027-07-01 ==

What blocks entry
- Earlier relief bars it: plan on 2025-06-30. This lapses on 2027-07-01.

Debt    Covered  Surviving  Why it survives
Card   9,000.00       0.00
Total  9,000.00       0.00

Belonging  Client's stake  Exempt  Unprotected  Risk
Savings          1,050.00    0.00     1,050.00  kept only by paying the unprotected part

Each month    Actual   Counted
Income      2,100.00  2,100.00
- Housing   2,000.00  2,000.00
Surplus       100.00    100.00

What it costs    Amount
Fee              250.00  0.00 due on applying
Sales              0.00
Payments       1,050.00  with the fee, 13 months at 100.00
Total          1,300.00

Where it goes      Paid  Written off
Fee              250.00
Administrator    105.00
Card             945.00     8,055.00
Total          1,300.00     8,055.00

== Short plan: blocked ==

What blocks entry
- The payments must come to 1,050.00, and the surplus can pay only 900.00.

Debt    Covered  Surviving  Why it survives
Card   9,000.00       0.00
Total  9,000.00       0.00

Belonging  Client's stake  Exempt  Unprotected  Risk
Savings          1,050.00    0.00     1,050.00  kept only by paying the unprotected part

Each month    Actual   Counted
Income      2,100.00  2,100.00
- Housing   2,000.00  2,000.00
Surplus       100.00    100.00
