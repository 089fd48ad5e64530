Debt relief options for Ana on 2027-01-09
The household owes 4,500.00. All figures are for applying on that day.

Option      Status      Covered  Surviving  At risk      Still liable
Sale        available  4,500.00       0.00  1 belonging
Small sale  available  4,500.00       0.00  1 belonging
Plan        available  4,500.00       0.00  1 belonging

Option      Monthly  Months  Total cost  Written off
Sale           0.00       0    5,000.00         0.00
Small sale   100.00       1    5,000.00         0.00
Plan         300.00      17    4,851.76         0.00

== Sale: available ==

Debt    Covered  Surviving  Why it survives
Card   4,500.00       0.00
Total  4,500.00       0.00

Belonging  Client's stake  Exempt  Unprotected  Risk
Savings         40,000.00    0.00    40,000.00  could be sold

Each month    Actual   Counted
Income      2,300.00  2,300.00
- Housing   2,000.00  2,000.00
Surplus       300.00    300.00

What it costs    Amount
Fee                0.00
Sales          5,000.00
Payments           0.00
Total          5,000.00

Where it goes      Paid  Written off
Fee                0.00
Administrator    500.00
Card           4,500.00         0.00
Total          5,000.00         0.00

== Small sale: available ==

Debt    Covered  Surviving  Why it survives
Card   4,500.00       0.00
Total  4,500.00       0.00

Belonging  Client's stake     Exempt  Unprotected  Risk
Savings         40,000.00  35,100.00     4,900.00  could be sold

Exemptions used
- Savings: 35,100.00 of 35,100.00

Each month    Actual   Counted
Income      2,300.00  2,300.00
- Housing   2,000.00  2,000.00
Surplus       300.00    300.00

What it costs    Amount
Fee                0.00
Sales          4,900.00
Payments         100.00  1 month at 100.00
Total          5,000.00

Where it goes      Paid  Written off
Fee                0.00
Administrator    500.00
Card           4,500.00         0.00
Total          5,000.00         0.00

== Plan: available ==

Debt    Covered  Surviving  Why it survives
Card   4,500.00       0.00
Total  4,500.00       0.00

Belonging  Client's stake  Exempt  Unprotected  Risk
Savings         40,000.00    0.00    40,000.00  kept only by paying the unprotected part

Each month    Actual   Counted
Income      2,300.00  2,300.00
- Housing   2,000.00  2,000.00
Surplus       300.00    300.00

What it costs    Amount
Fee                0.00
Sales              0.00
Payments       4,851.76  17 months at 300.00, the last 51.76
Total          4,851.76

Where it goes      Paid  Written off
Fee                0.00
Administrator    351.76
Card           4,500.00         0.00
Total          4,851.76         0.00
