Debt relief options for Ana on 2027-01-09
The household owes 12,300.00. All figures are for applying on that day.

Option       Status     Covered  Surviving  At risk       Still liable
Low surplus  blocked  10,000.00   2,300.00  0 belongings
Short plan   blocked  10,000.00   2,300.00  0 belongings
No wait      blocked  10,000.00   2,300.00  0 belongings

Option       Monthly  Months  Total cost  Written off
Low surplus   250.00       6    1,500.00     8,500.00

== Low surplus: blocked ==

What blocks entry
- The monthly surplus is 250.00, below the minimum of 900.00.
- Earlier relief bars it: order on 2021-06-30. This lapses on 2027-07-01.
- After waiting, the debt that counts would be 12,300.00, above the maximum of 11,000.00.
- After waiting, the payments would have to come to 2,300.00, and the surplus can pay only 1,500.00.

Debt          Covered  Surviving  Why it survives
Card         9,000.00       0.00
Fine         1,000.00       0.00
Income tax       0.00   2,300.00  too recent: 2,300.00 is old enough on 2027-04-16, when entry is blocked
Total       10,000.00   2,300.00

Each month  Actual  Counted
Income      250.00   250.00
Surplus     250.00   250.00

What it costs    Amount
Fee                0.00
Sales              0.00
Payments       1,500.00  6 months at 250.00
Total          1,500.00

Where it goes      Paid  Written off
Fee                0.00
Administrator      0.00
Card           1,350.00     7,650.00
Fine             150.00       850.00
Total          1,500.00     8,500.00

== Short plan: blocked ==

What blocks entry
- Earlier relief bars it: order on 2021-06-30. This lapses on 2027-07-01.
- After waiting, the debt that counts would be 12,300.00, above the maximum of 11,000.00.
- The payments must come to 1,000.00, and the surplus can pay only 750.00.

Debt          Covered  Surviving  Why it survives
Card         9,000.00       0.00
Fine         1,000.00       0.00
Income tax       0.00   2,300.00  too recent: 2,300.00 is old enough on 2027-04-16, when entry is blocked
Total       10,000.00   2,300.00

Each month  Actual  Counted
Income      250.00   250.00
Surplus     250.00   250.00

== No wait: blocked ==

What blocks entry
- The monthly surplus is 250.00, below the minimum of 900.00.

Debt          Covered  Surviving  Why it survives
Card         9,000.00       0.00
Fine         1,000.00       0.00
Income tax       0.00   2,300.00  too recent: 2,300.00 is old enough on 2027-04-16, when entry is blocked
Total       10,000.00   2,300.00

Each month  Actual  Counted
Income      250.00   250.00
Surplus     250.00   250.00
