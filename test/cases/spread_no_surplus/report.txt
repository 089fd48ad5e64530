Debt relief options for Ana on 2027-01-09
The household owes 9,000.00. All figures are for applying on that day.

Option      Status      Covered  Surviving  At risk       Still liable
Order       available  9,000.00       0.00  0 belongings
Bankruptcy  available  9,000.00       0.00  1 belonging

Option      Monthly  Months  Total cost  Written off
Order          0.00       0       90.00     9,000.00
Bankruptcy     0.00       0    1,680.00     8,150.00

== Order: available ==

Debt    Covered  Surviving  Why it survives
Card   9,000.00       0.00
Total  9,000.00       0.00

Belonging  Client's stake  Exempt  Unprotected  Risk
Savings          1,000.00    0.00     1,000.00

Each month    Actual   Counted
Income      1,950.00  1,950.00
- Housing   2,000.00  2,000.00
Surplus       -50.00    -50.00

What it costs  Amount
Fee             90.00  90.00 due on applying
Sales            0.00
Payments         0.00
Total           90.00

Where it goes   Paid  Written off
Fee            90.00
Administrator   0.00
Card            0.00     9,000.00
Total          90.00     9,000.00

== Bankruptcy: available ==

Debt    Covered  Surviving  Why it survives
Card   9,000.00       0.00
Total  9,000.00       0.00

Belonging  Client's stake  Exempt  Unprotected  Risk
Savings          1,000.00    0.00     1,000.00  could be sold

Each month    Actual   Counted
Income      1,950.00  1,950.00
- Housing   2,000.00  2,000.00
Surplus       -50.00    -50.00

What it costs    Amount
Fee              680.00  680.00 due on applying
Sales          1,000.00
Payments           0.00
Total          1,680.00

Where it goes      Paid  Written off
Fee              680.00
Administrator    150.00
Card             850.00     8,150.00
Total          1,680.00     8,150.00
