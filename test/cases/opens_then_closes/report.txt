Debt relief options for Ana on 2027-01-09
The household owes 5,000.01. All figures are for applying on that day.

Option      Status                                        Covered  Surviving  At risk       Still liable
Tax relief  opens on 2027-04-16, apply before 2028-04-16     0.00   5,000.01  0 belongings

== Tax relief: opens on 2027-04-16, apply before 2028-04-16 ==

From 2028-04-16, debts that have aged into cover take the debt that counts above the maximum.

What blocks entry
- None of the debts would be covered. This lapses on 2027-04-16.

Debt       Covered  Surviving  Why it survives
Older tax     0.00   5,000.00  too recent: applying from 2027-04-16 would cover 5,000.00
Newer tax     0.00       0.01  too recent: 0.01 is old enough on 2028-04-16, when entry is blocked
Total         0.00   5,000.01

Each month  Actual  Counted
Income        0.00     0.00
Surplus       0.00     0.00
