Debt relief options for Ana on 2027-01-09
The household owes 22,300.00. All figures are for applying on that day.

Option     Status       Covered  Surviving  At risk       Still liable
Plan       available  22,300.00       0.00  0 belongings  Ben
Fee first  available  22,300.00       0.00  0 belongings  Ben

Option     Monthly  Months  Total cost  Written off
Plan        470.00      25   11,590.00    11,837.80
Fee first   470.00      24   11,590.00    11,837.80

== Plan: available ==

Debt     Covered  Surviving  Why it survives
Card   14,000.00       0.00
Loan    6,000.00       0.00
Tax     2,300.00       0.00
Total  22,300.00       0.00

Other borrowers aren't released
- Ben still owes the full 6,000.00 on Loan.

Each month    Actual   Counted
Income      2,470.00  2,470.00
- Housing   2,000.00  2,000.00
Surplus       470.00    470.00

What it costs     Amount
Fee               310.00  0.00 due on applying
Sales               0.00
Payments       11,280.00  with the fee, 25 months at 470.00, the last 310.00
Total          11,590.00

Where it goes       Paid  Written off
Fee               310.00
Administrator     817.80
Card            5,713.54     8,286.46
Loan            2,448.66     3,551.34
Tax             2,300.00         0.00
Total          11,590.00    11,837.80

== Fee first: available ==

Debt     Covered  Surviving  Why it survives
Card   14,000.00       0.00
Loan    6,000.00       0.00
Tax     2,300.00       0.00
Total  22,300.00       0.00

Other borrowers aren't released
- Ben still owes the full 6,000.00 on Loan.

Each month    Actual   Counted
Income      2,470.00  2,470.00
- Housing   2,000.00  2,000.00
Surplus       470.00    470.00

What it costs     Amount
Fee               310.00
Sales               0.00
Payments       11,280.00  24 months at 470.00
Total          11,590.00

Where it goes       Paid  Written off
Fee               310.00
Administrator     817.80
Card            5,713.54     8,286.46
Loan            2,448.66     3,551.34
Tax             2,300.00         0.00
Total          11,590.00    11,837.80
