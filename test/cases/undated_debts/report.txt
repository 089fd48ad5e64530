Debt relief options for Ana on 2027-01-09
The household owes 12,200.00. All figures are for applying on that day.

Option        Status      Covered  Surviving  At risk       Still liable
Over          blocked    9,000.00   3,200.00  0 belongings  Ben
On the limit  available  9,000.00   3,200.00  0 belongings  Ben
Short plan    blocked    9,000.00   3,200.00  0 belongings  Ben
All counted   blocked    9,000.00   3,200.00  0 belongings  Ben

Option      Monthly  Months  Total cost  Written off
Short plan   250.00       9    2,250.00     6,750.00

== Over: blocked ==

What blocks entry
- The age of Income tax could bar it, and owed_since wasn't entered.
- The age of Road tax could bar it, and owed_since wasn't entered.

Debt         Covered  Surviving  Why it survives
Card        9,000.00       0.00
Income tax      0.00   2,300.00  its age matters, and owed_since wasn't entered
Ben's tax       0.00     700.00  not the client's debt
Road tax        0.00     200.00  its age matters, and owed_since wasn't entered
Total       9,000.00   3,200.00

Other borrowers aren't released
- Ben still owes the full 700.00 on Ben's tax.

Each month  Actual  Counted
Income      250.00   250.00
Surplus     250.00   250.00

== On the limit: available ==

Debt         Covered  Surviving  Why it survives
Card        9,000.00       0.00
Income tax      0.00   2,300.00  its age matters, and owed_since wasn't entered
Ben's tax       0.00     700.00  not the client's debt
Road tax        0.00     200.00  its age matters, and owed_since wasn't entered
Total       9,000.00   3,200.00

Other borrowers aren't released
- Ben still owes the full 700.00 on Ben's tax.

Each month  Actual  Counted
Income      250.00   250.00
Surplus     250.00   250.00

== Short plan: blocked ==

What blocks entry
- The age of Income tax could bar it, and owed_since wasn't entered.
- The age of Road tax could bar it, and owed_since wasn't entered.

Debt         Covered  Surviving  Why it survives
Card        9,000.00       0.00
Income tax      0.00   2,300.00  its age matters, and owed_since wasn't entered
Ben's tax       0.00     700.00  not the client's debt
Road tax        0.00     200.00  its age matters, and owed_since wasn't entered
Total       9,000.00   3,200.00

Other borrowers aren't released
- Ben still owes the full 700.00 on Ben's tax.

Each month  Actual  Counted
Income      250.00   250.00
Surplus     250.00   250.00

What it costs    Amount
Fee                0.00
Sales              0.00
Payments       2,250.00  9 months at 250.00
Total          2,250.00

Where it goes      Paid  Written off
Fee                0.00
Administrator      0.00
Card           2,250.00     6,750.00
Total          2,250.00     6,750.00

== All counted: blocked ==

What blocks entry
- The debt that counts is 11,500.00, above the maximum of 11,000.00.

Debt         Covered  Surviving  Why it survives
Card        9,000.00       0.00
Income tax      0.00   2,300.00  its age matters, and owed_since wasn't entered
Ben's tax       0.00     700.00  not the client's debt
Road tax        0.00     200.00  its age matters, and owed_since wasn't entered
Total       9,000.00   3,200.00

Other borrowers aren't released
- Ben still owes the full 700.00 on Ben's tax.

Each month  Actual  Counted
Income      250.00   250.00
Surplus     250.00   250.00
