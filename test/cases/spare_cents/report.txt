Debt relief options for Ana on 2027-01-09
The household owes 7,000.00. All figures are for applying on that day.

Option        Status      Covered  Surviving  At risk       Still liable
Equal shares  available  7,000.00       0.00  1 belonging
Cards first   available  7,000.00       0.00  1 belonging
Order         available  7,000.00       0.00  0 belongings

Option        Monthly  Months  Total cost  Written off
Equal shares     0.00       0      100.01     6,899.99
Cards first      0.00       0      100.01     6,899.99
Order            0.00       0       90.00     7,000.00

== Equal shares: available ==

Debt     Covered  Surviving  Why it survives
Card A  1,000.00       0.00
Card B  1,000.00       0.00
Loan    1,000.00       0.00
Tax     4,000.00       0.00
Total   7,000.00       0.00

Belonging  Client's stake  Exempt  Unprotected  Risk
Savings            100.01    0.00       100.01  could be sold

Each month    Actual   Counted
Income      1,900.00  1,900.00
- Housing   2,000.00  2,000.00
Surplus      -100.00   -100.00

What it costs  Amount
Fee              0.00
Sales          100.01
Payments         0.00
Total          100.01

Where it goes    Paid  Written off
Fee              0.00
Administrator    0.00
Card A          14.29       985.71
Card B          14.29       985.71
Loan            14.28       985.72
Tax             57.15     3,942.85
Total          100.01     6,899.99

== Cards first: available ==

Debt     Covered  Surviving  Why it survives
Card A  1,000.00       0.00
Card B  1,000.00       0.00
Loan    1,000.00       0.00
Tax     4,000.00       0.00
Total   7,000.00       0.00

Belonging  Client's stake  Exempt  Unprotected  Risk
Savings            100.01    0.00       100.01  could be sold

Each month    Actual   Counted
Income      1,900.00  1,900.00
- Housing   2,000.00  2,000.00
Surplus      -100.00   -100.00

What it costs  Amount
Fee              0.00
Sales          100.01
Payments         0.00
Total          100.01

Where it goes    Paid  Written off
Fee              0.00
Administrator    0.00
Card A          50.01       949.99
Card B          50.00       950.00
Loan             0.00     1,000.00
Tax              0.00     4,000.00
Total          100.01     6,899.99

== Order: available ==

Debt     Covered  Surviving  Why it survives
Card A  1,000.00       0.00
Card B  1,000.00       0.00
Loan    1,000.00       0.00
Tax     4,000.00       0.00
Total   7,000.00       0.00

Belonging  Client's stake  Exempt  Unprotected  Risk
Savings            100.01    0.00       100.01

Each month    Actual   Counted
Income      1,900.00  1,900.00
- Housing   2,000.00  2,000.00
Surplus      -100.00   -100.00

What it costs  Amount
Fee             90.00
Sales            0.00
Payments         0.00
Total           90.00

Where it goes   Paid  Written off
Fee            90.00
Administrator   0.00
Card A          0.00     1,000.00
Card B          0.00     1,000.00
Loan            0.00     1,000.00
Tax             0.00     4,000.00
Total          90.00     7,000.00
