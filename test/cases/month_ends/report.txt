Debt relief options for Ana on 2027-01-09
The household owes 9,000.00. All figures are for applying on that day.

Option     Status                Covered  Surviving  At risk       Still liable
Residence  opens on 2027-03-01  9,000.00       0.00  0 belongings  Ben
Wait       opens on 2027-03-01  9,000.00       0.00  0 belongings  Ben

== Residence: opens on 2027-03-01 ==

What blocks entry
- The client hasn't lived here long enough. This lapses on 2027-03-01.

Debt    Covered  Surviving  Why it survives
Card   9,000.00       0.00
Total  9,000.00       0.00

Other borrowers aren't released
- Ben still owes the full 9,000.00 on Card.

Each month  Actual  Counted
Income        0.00     0.00
Surplus       0.00     0.00

== Wait: opens on 2027-03-01 ==

What blocks entry
- Earlier relief bars it: order on 2024-02-29. This lapses on 2027-03-01.

Debt    Covered  Surviving  Why it survives
Card   9,000.00       0.00
Total  9,000.00       0.00

Other borrowers aren't released
- Ben still owes the full 9,000.00 on Card.

Each month  Actual  Counted
Income        0.00     0.00
Surplus       0.00     0.00
