Debt relief options for Ana on 2027-01-09
The household owes 14,000.00. All figures are for applying on that day.

Option             Status                               Covered  Surviving  At risk       Still liable
Plan               available, apply before 2027-04-16  9,000.00   5,000.00  0 belongings
Plan after a wait  blocked                             9,000.00   5,000.00  0 belongings
Longer plan        available                           9,000.00   5,000.00  0 belongings

Option             Monthly  Months  Total cost  Written off
Plan                100.00      36    3,600.00     5,400.00
Plan after a wait   100.00      36    3,600.00     5,400.00
Longer plan         100.00      36    3,600.00     5,400.00

== Plan: available, apply before 2027-04-16 ==

From 2027-04-16, debts that have aged into cover make the payments unaffordable.

Debt    Covered  Surviving  Why it survives
Card   9,000.00       0.00
Tax        0.00   5,000.00  too recent: 5,000.00 is old enough on 2027-04-16, when entry is blocked
Total  9,000.00   5,000.00

Each month    Actual   Counted
Income      2,100.00  2,100.00
- Housing   2,000.00  2,000.00
Surplus       100.00    100.00

What it costs    Amount
Fee                0.00
Sales              0.00
Payments       3,600.00  36 months at 100.00
Total          3,600.00

Where it goes      Paid  Written off
Fee                0.00
Administrator      0.00
Card           3,600.00     5,400.00
Total          3,600.00     5,400.00

== Plan after a wait: blocked ==

What blocks entry
- Earlier relief bars it: plan on 2025-06-30. This lapses on 2027-07-01.
- After waiting, the payments would have to come to 5,000.00, and the surplus can pay only 3,600.00.

Debt    Covered  Surviving  Why it survives
Card   9,000.00       0.00
Tax        0.00   5,000.00  too recent: 5,000.00 is old enough on 2027-04-16, when entry is blocked
Total  9,000.00   5,000.00

Each month    Actual   Counted
Income      2,100.00  2,100.00
- Housing   2,000.00  2,000.00
Surplus       100.00    100.00

What it costs    Amount
Fee                0.00
Sales              0.00
Payments       3,600.00  36 months at 100.00
Total          3,600.00

Where it goes      Paid  Written off
Fee                0.00
Administrator      0.00
Card           3,600.00     5,400.00
Total          3,600.00     5,400.00

== Longer plan: available ==

Debt    Covered  Surviving  Why it survives
Card   9,000.00       0.00
Tax        0.00   5,000.00  too recent: applying from 2027-04-16 would cover 5,000.00
Total  9,000.00   5,000.00

Each month    Actual   Counted
Income      2,100.00  2,100.00
- Housing   2,000.00  2,000.00
Surplus       100.00    100.00

What it costs    Amount
Fee                0.00
Sales              0.00
Payments       3,600.00  36 months at 100.00
Total          3,600.00

Where it goes      Paid  Written off
Fee                0.00
Administrator      0.00
Card           3,600.00     5,400.00
Total          3,600.00     5,400.00
