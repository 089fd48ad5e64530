Debt relief options for Ana on 2027-01-09
The household owes 10,000.00. All figures are for applying on that day.

Option         Status                Covered  Surviving  At risk       Still liable
Bankruptcy     opens on 2027-04-16  1,000.00   9,000.00  1 belonging
A day earlier  opens on 2027-04-15  1,000.00   9,000.00  1 belonging
Order          opens on 2027-04-16  1,000.00   9,000.00  0 belongings

Option         Monthly  Months  Total cost  Written off
Bankruptcy        0.00       0    1,856.48         0.00  7,230.00 if applying on 2027-04-16
A day earlier     0.00       0    1,856.48         0.00
Order             0.00       0       90.00     1,000.00

== Bankruptcy: opens on 2027-04-16 ==

What blocks entry
- The debt that counts is 1,000.00, below the minimum of 5,000.00. This lapses on 2027-04-16.

Debt         Covered  Surviving  Why it survives
Card        1,000.00       0.00
Income tax      0.00   9,000.00  too recent: applying from 2027-04-16 would cover 9,000.00
Total       1,000.00   9,000.00

Belonging  Client's stake  Exempt  Unprotected  Risk
Plot             3,550.00    0.00     3,550.00  could be sold

Each month  Actual  Counted
Income      250.00   250.00
Surplus     250.00   250.00

What it costs    Amount
Fee              680.00
Sales          1,176.48
Payments           0.00
Total          1,856.48  7,230.00 if applying on 2027-04-16

Where it goes      Paid  Written off
Fee              680.00
Administrator    176.48
Card           1,000.00         0.00
Total          1,856.48         0.00

== A day earlier: opens on 2027-04-15 ==

What blocks entry
- Earlier relief bars it: order on 2026-04-14. This lapses on 2027-04-15.

Debt         Covered  Surviving  Why it survives
Card        1,000.00       0.00
Income tax      0.00   9,000.00  too recent: applying from 2027-04-16 would cover 9,000.00
Total       1,000.00   9,000.00

Belonging  Client's stake  Exempt  Unprotected  Risk
Plot             3,550.00    0.00     3,550.00  could be sold

Each month  Actual  Counted
Income      250.00   250.00
Surplus     250.00   250.00

What it costs    Amount
Fee              680.00
Sales          1,176.48
Payments           0.00
Total          1,856.48

Where it goes      Paid  Written off
Fee              680.00
Administrator    176.48
Card           1,000.00         0.00
Total          1,856.48         0.00

== Order: opens on 2027-04-16 ==

What blocks entry
- The debt that counts is 1,000.00, below the minimum of 5,000.00. This lapses on 2027-04-16.

Debt         Covered  Surviving  Why it survives
Card        1,000.00       0.00
Income tax      0.00   9,000.00  too recent: applying from 2027-04-16 would cover 9,000.00
Total       1,000.00   9,000.00

Belonging  Client's stake  Exempt  Unprotected  Risk
Plot             3,550.00    0.00     3,550.00

Each month  Actual  Counted
Income      250.00   250.00
Surplus     250.00   250.00

What it costs  Amount
Fee             90.00
Sales            0.00
Payments         0.00
Total           90.00

Where it goes   Paid  Written off
Fee            90.00
Administrator   0.00
Card            0.00     1,000.00
Total          90.00     1,000.00
