Debt relief options for Ana on 2027-01-09
The household owes 9,000.00. All figures are for applying on that day.

Option           Status      Covered  Surviving  At risk       Still liable
Benefit ignored  available  9,000.00       0.00  0 belongings
Benefit counted  blocked    9,000.00       0.00  0 belongings

== Benefit ignored: available ==

Debt    Covered  Surviving  Why it survives
Card   9,000.00       0.00
Total  9,000.00       0.00

Each month    Actual   Counted
Income      2,416.67  2,200.00
- Housing     900.00    900.00
- Food        563.33    520.00
- Travel       83.33    150.00
- leisure      40.00      0.00
Surplus       830.01    630.00

== Benefit counted: blocked ==

What blocks entry
- Monthly income is 2,416.67, above the maximum of 2,200.00.
- The monthly surplus is 846.67, above the maximum of 630.00.

Debt    Covered  Surviving  Why it survives
Card   9,000.00       0.00
Total  9,000.00       0.00

Each month    Actual   Counted
Income      2,416.67  2,416.67
- Housing     900.00    900.00
- Food        563.33    520.00
- Travel       83.33    150.00
- leisure      40.00      0.00
Surplus       830.01    846.67
