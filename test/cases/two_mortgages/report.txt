Debt relief options for Ana on 2027-01-09
The household owes 204,000.00. All figures are for applying on that day.

Option          Status       Covered   Surviving  At risk      Still liable
Shortfalls      available  24,000.00  180,000.00  1 belonging  Ben, Rosa
Unsecured only  available   9,000.00  195,000.00  1 belonging  Ben, Rosa

== Shortfalls: available ==

Debt               Covered   Surviving  Why it survives
Card              9,000.00        0.00
First mortgage        0.00  150,000.00  secured on House
Second mortgage  15,000.00   30,000.00  secured on House
Total            24,000.00  180,000.00

Other borrowers aren't released
- Ben still owes the full 150,000.00 on First mortgage.
- Rosa still owes the full 45,000.00 on Second mortgage. The procedure only pauses collection.

Belonging  Client's stake  Exempt  Unprotected  Risk
House                0.00    0.00         0.00  could be taken if First mortgage isn't paid; could be taken if Second mortgage isn't paid (affects Ben)

Each month  Actual  Counted
Income        0.00     0.00
Surplus       0.00     0.00

== Unsecured only: available ==

Debt              Covered   Surviving  Why it survives
Card             9,000.00        0.00
First mortgage       0.00  150,000.00  secured on House
Second mortgage      0.00   45,000.00  secured on House
Total            9,000.00  195,000.00

Other borrowers aren't released
- Ben still owes the full 150,000.00 on First mortgage.
- Rosa still owes the full 45,000.00 on Second mortgage.

Belonging  Client's stake  Exempt  Unprotected  Risk
House                0.00    0.00         0.00  could be taken if First mortgage isn't paid; could be taken if Second mortgage isn't paid (affects Ben)

Each month  Actual  Counted
Income        0.00     0.00
Surplus       0.00     0.00
