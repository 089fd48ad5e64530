Debt relief options for Ana on 2027-01-09
The household owes 3,485.00. All figures are for applying on that day.

Option      Status      Covered  Surviving  At risk       Still liable
Bankruptcy  available  3,485.00       0.00  1 belonging
Plan        available  3,485.00       0.00  0 belongings
Free plan   available  3,485.00       0.00  0 belongings

Option      Monthly  Months  Total cost  Written off
Bankruptcy   250.00       3    4,780.00         0.00
Plan         250.00      17    4,150.00         0.00
Free plan    250.00      12    3,000.00       485.00

== Bankruptcy: available ==

Debt    Covered  Surviving  Why it survives
Card   3,485.00       0.00
Total  3,485.00       0.00

Belonging  Client's stake  Exempt  Unprotected  Risk
Savings          5,000.00    0.00     5,000.00  could be sold

Each month    Actual   Counted
Income      2,250.00  2,250.00
- Housing   2,000.00  2,000.00
Surplus       250.00    250.00

What it costs    Amount
Fee              680.00  0.00 due on applying
Sales          4,100.00
Payments           0.00  with the fee, 3 months at 250.00, the last 180.00
Total          4,780.00

Where it goes      Paid  Written off
Fee              680.00
Administrator    615.00
Card           3,485.00         0.00
Total          4,780.00         0.00

== Plan: available ==

Debt    Covered  Surviving  Why it survives
Card   3,485.00       0.00
Total  3,485.00       0.00

Belonging  Client's stake  Exempt  Unprotected  Risk
Savings          5,000.00    0.00     5,000.00

Each month    Actual   Counted
Income      2,250.00  2,250.00
- Housing   2,000.00  2,000.00
Surplus       250.00    250.00

What it costs    Amount
Fee               50.00  0.00 due on applying
Sales              0.00
Payments       4,100.00  with the fee, 17 months at 250.00, the last 150.00
Total          4,150.00

Where it goes      Paid  Written off
Fee               50.00
Administrator    615.00
Card           3,485.00         0.00
Total          4,150.00         0.00

== Free plan: available ==

Debt    Covered  Surviving  Why it survives
Card   3,485.00       0.00
Total  3,485.00       0.00

Belonging  Client's stake  Exempt  Unprotected  Risk
Savings          5,000.00    0.00     5,000.00

Each month    Actual   Counted
Income      2,250.00  2,250.00
- Housing   2,000.00  2,000.00
Surplus       250.00    250.00

What it costs    Amount
Fee                0.00  0.00 due on applying
Sales              0.00
Payments       3,000.00  12 months at 250.00
Total          3,000.00

Where it goes      Paid  Written off
Fee                0.00
Administrator      0.00
Card           3,000.00       485.00
Total          3,000.00       485.00
