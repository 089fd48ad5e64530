Debt relief options for Ana on 2027-01-09
The household owes 9,000.00. All figures are for applying on that day.

Option     Status      Covered  Surviving  At risk       Still liable
Some room  available  9,000.00       0.00  0 belongings
No room    available  9,000.00       0.00  0 belongings

Option     Monthly  Months  Total cost  Written off
Some room   250.00      14    3,680.00     6,000.00
No room     250.00      12    3,680.00     6,000.00

== Some room: available ==

Debt    Covered  Surviving  Why it survives
Card   9,000.00       0.00
Total  9,000.00       0.00

Each month  Actual  Counted
Income      250.00   250.00
Surplus     250.00   250.00

What it costs    Amount
Fee              680.00  180.00 due on applying
Sales              0.00
Payments       3,000.00  with the fee, 14 months at 250.00
Total          3,680.00

Where it goes      Paid  Written off
Fee              680.00
Administrator      0.00
Card           3,000.00     6,000.00
Total          3,680.00     6,000.00

== No room: available ==

Debt    Covered  Surviving  Why it survives
Card   9,000.00       0.00
Total  9,000.00       0.00

Each month  Actual  Counted
Income      250.00   250.00
Surplus     250.00   250.00

What it costs    Amount
Fee              680.00  680.00 due on applying
Sales              0.00
Payments       3,000.00  12 months at 250.00
Total          3,680.00

Where it goes      Paid  Written off
Fee              680.00
Administrator      0.00
Card           3,000.00     6,000.00
Total          3,680.00     6,000.00
