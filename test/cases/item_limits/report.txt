Debt relief options for Ana on 2027-01-09
The household owes 9,000.00. All figures are for applying on that day.

Option  Status    Covered  Surviving  At risk       Still liable
Order   blocked  9,000.00       0.00  3 belongings

== Order: blocked ==

What blocks entry
- Owning Cottage rules it out.

Debt    Covered  Surviving  Why it survives
Card   9,000.00       0.00
Total  9,000.00       0.00

Belonging  Client's stake    Exempt  Unprotected  Risk
Car              2,000.01      0.00     2,000.01  could be sold (affects Ben)
Van              4,000.00  4,000.00         0.00
Piano            1,400.00    800.00       600.00  could be sold
Sofa               700.00    700.00         0.00
Cottage            600.00      0.00       600.00  could be sold (affects Rosa)

Exemptions used
- Modest vehicle: 4,000.00
- Goods: 1,500.00 of 1,500.00

Each month  Actual  Counted
Income        0.00     0.00
Surplus       0.00     0.00
