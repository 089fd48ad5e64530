Debt relief options for Ben on 2027-01-09
The household owes 9,000.00. All figures are for applying on that day.

Option     Status    Covered  Surviving  At risk       Still liable
Residence  blocked  9,000.00       0.00  0 belongings  Ana
Wait       blocked  9,000.00       0.00  0 belongings  Ana

== Residence: blocked ==

What blocks entry
- It needs a period of residence, and resident_since wasn't entered.

Debt    Covered  Surviving  Why it survives
Card   9,000.00       0.00
Total  9,000.00       0.00

Other borrowers aren't released
- Ana still owes the full 9,000.00 on Card.

Each month  Actual  Counted
Income        0.00     0.00
Surplus       0.00     0.00

== Wait: blocked ==

What blocks entry
- Earlier relief bars it: bankruptcy on 1999-05-01.

Debt    Covered  Surviving  Why it survives
Card   9,000.00       0.00
Total  9,000.00       0.00

Other borrowers aren't released
- Ana still owes the full 9,000.00 on Card.

Each month  Actual  Counted
Income        0.00     0.00
Surplus       0.00     0.00
