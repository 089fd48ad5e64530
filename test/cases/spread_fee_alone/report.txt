Debt relief options for Ana on 2027-01-09
The household owes 9,000.00. All figures are for applying on that day.

Option       Status      Covered  Surviving  At risk       Still liable
Order        available  9,000.00       0.00  0 belongings
Cheap order  available  9,000.00       0.00  0 belongings

Option       Monthly  Months  Total cost  Written off
Order          40.00       3       90.00     9,000.00
Cheap order    25.50       1       25.50     9,000.00

== Order: available ==

Debt    Covered  Surviving  Why it survives
Card   9,000.00       0.00
Total  9,000.00       0.00

Each month    Actual   Counted
Income      2,040.00  2,040.00
- Housing   2,000.00  2,000.00
- leisure      10.00      0.00
Surplus        30.00     40.00

What it costs  Amount
Fee             90.00  0.00 due on applying
Sales            0.00
Payments         0.00  with the fee, 3 months at 40.00, the last 10.00
Total           90.00

The monthly payment is 10.00 more than the actual surplus.

Where it goes   Paid  Written off
Fee            90.00
Administrator   0.00
Card            0.00     9,000.00
Total          90.00     9,000.00

== Cheap order: available ==

Debt    Covered  Surviving  Why it survives
Card   9,000.00       0.00
Total  9,000.00       0.00

Each month    Actual   Counted
Income      2,040.00  2,040.00
- Housing   2,000.00  2,000.00
- leisure      10.00      0.00
Surplus        30.00     40.00

What it costs  Amount
Fee             25.50  0.00 due on applying
Sales            0.00
Payments         0.00  with the fee, 1 month at 25.50
Total           25.50

Where it goes   Paid  Written off
Fee            25.50
Administrator   0.00
Card            0.00     9,000.00
Total          25.50     9,000.00
