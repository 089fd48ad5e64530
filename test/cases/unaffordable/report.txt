Debt relief options for Ana on 2027-01-09
The household owes 30,800.00. All figures are for applying on that day.

Option          Status       Covered  Surviving  At risk       Still liable
Just enough     available  30,800.00       0.00  1 belonging
House too dear  blocked    30,800.00       0.00  1 belonging
Tax too dear    blocked    30,800.00       0.00  0 belongings

Option       Monthly  Months  Total cost  Written off
Just enough   200.00      60   12,000.00    20,000.00

== Just enough: available ==

Debt     Covered  Surviving  Why it survives
Card   20,000.00       0.00
Tax    10,800.00       0.00
Total  30,800.00       0.00

Belonging  Client's stake     Exempt  Unprotected  Risk
House           22,000.00  10,000.00    12,000.00  kept only by paying the unprotected part

Exemptions used
- Home: 10,000.00 of 10,000.00

Each month    Actual   Counted
Income      2,200.00  2,200.00
- Housing   2,000.00  2,000.00
Surplus       200.00    200.00

What it costs     Amount
Fee                 0.00
Sales               0.00
Payments       12,000.00  60 months at 200.00
Total          12,000.00

Where it goes       Paid  Written off
Fee                 0.00
Administrator   1,200.00
Card                0.00    20,000.00
Tax            10,800.00         0.00
Total          12,000.00    20,000.00

== House too dear: blocked ==

What blocks entry
- The payments must come to 12,000.01, and the surplus can pay only 12,000.00.

Debt     Covered  Surviving  Why it survives
Card   20,000.00       0.00
Tax    10,800.00       0.00
Total  30,800.00       0.00

Belonging  Client's stake    Exempt  Unprotected  Risk
House           22,000.00  9,999.99    12,000.01  kept only by paying the unprotected part

Exemptions used
- Home: 9,999.99 of 9,999.99

Each month    Actual   Counted
Income      2,200.00  2,200.00
- Housing   2,000.00  2,000.00
Surplus       200.00    200.00

== Tax too dear: blocked ==

What blocks entry
- The payments must come to 12,000.00, and the surplus can pay only 11,800.00.

Debt     Covered  Surviving  Why it survives
Card   20,000.00       0.00
Tax    10,800.00       0.00
Total  30,800.00       0.00

Belonging  Client's stake  Exempt  Unprotected  Risk
House           22,000.00    0.00    22,000.00

Each month    Actual   Counted
Income      2,200.00  2,200.00
- Housing   2,000.00  2,000.00
Surplus       200.00    200.00
