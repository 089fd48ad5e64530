Debt relief options for Ana on 2027-01-09
The household owes 26,500.00. All figures are for applying on that day.

Option          Status       Covered  Surviving  At risk       Still liable
Bankruptcy      available  26,000.00     500.00  1 belonging   Ben
Repayment plan  available  26,000.00     500.00  1 belonging   Ben
Arrangement     available  26,000.00     500.00  0 belongings  Ben

Option          Monthly  Months  Total cost  Written off
Bankruptcy       400.00      12    7,480.00    19,880.00
Repayment plan   400.00      43   17,300.00    10,700.00

== Bankruptcy: available ==

Debt     Covered  Surviving  Why it survives
Card   18,000.00       0.00
Loan    6,000.00       0.00
Tax     2,000.00       0.00
Fine        0.00     500.00  this kind isn't covered
Total  26,000.00     500.00

Other borrowers aren't released
- Ben still owes the full 6,000.00 on Loan.

Belonging  Client's stake     Exempt  Unprotected  Risk
House           27,000.00  25,000.00     2,000.00  could be sold

Exemptions used
- Home: 25,000.00 of 25,000.00

Each month    Actual   Counted
Income      2,400.00  2,400.00
- Housing   2,000.00  2,000.00
- leisure      90.00      0.00
Surplus       310.00    400.00

What it costs    Amount
Fee              680.00
Sales          2,000.00
Payments       4,800.00  12 months at 400.00
Total          7,480.00

The monthly payment is 90.00 more than the actual surplus.

Where it goes      Paid  Written off
Fee              680.00
Administrator    680.00
Card           3,090.00    14,910.00
Loan           1,030.00     4,970.00
Tax            2,000.00         0.00
Total          7,480.00    19,880.00

== Repayment plan: available ==

Debt     Covered  Surviving  Why it survives
Card   18,000.00       0.00
Loan    6,000.00       0.00
Tax     2,000.00       0.00
Fine        0.00     500.00  this kind isn't covered
Total  26,000.00     500.00

Other borrowers aren't released
- Ben still owes the full 6,000.00 on Loan.

Belonging  Client's stake     Exempt  Unprotected  Risk
House           27,000.00  10,000.00    17,000.00  kept only by paying the unprotected part

Exemptions used
- Home: 10,000.00 of 10,000.00

Each month    Actual   Counted
Income      2,400.00  2,400.00
- Housing   2,000.00  2,000.00
- leisure      90.00      0.00
Surplus       310.00    400.00

What it costs     Amount
Fee               300.00
Sales               0.00
Payments       17,000.00  43 months at 400.00, the last 200.00
Total          17,300.00

The monthly payment is 90.00 more than the actual surplus.

Where it goes       Paid  Written off
Fee               300.00
Administrator   1,700.00
Card            9,975.00     8,025.00
Loan            3,325.00     2,675.00
Tax             2,000.00         0.00
Total          17,300.00    10,700.00

== Arrangement: available ==

Debt     Covered  Surviving  Why it survives
Card   18,000.00       0.00
Loan    6,000.00       0.00
Tax     2,000.00       0.00
Fine        0.00     500.00  this kind isn't covered
Total  26,000.00     500.00

Other borrowers aren't released
- Ben still owes the full 6,000.00 on Loan.

Belonging  Client's stake  Exempt  Unprotected  Risk
House           27,000.00    0.00    27,000.00

Each month    Actual   Counted
Income      2,400.00  2,400.00
- Housing   2,000.00  2,000.00
- leisure      90.00      0.00
Surplus       310.00    400.00
