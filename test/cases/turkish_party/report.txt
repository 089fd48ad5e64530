Debt relief options for Ana on 2027-01-09
The household owes 9,000.00. All figures are for applying on that day.

Option  Status                Covered  Surviving  At risk       Still liable
Order   opens on 2027-03-21  9,000.00       0.00  0 belongings

== Order: opens on 2027-03-21 ==

What blocks entry
- Dealings with İpek Yılmaz bar it: Favoring a relative. This lapses on 2027-03-21.

Debt    Covered  Surviving  Why it survives
Card   9,000.00       0.00
Total  9,000.00       0.00

Each month  Actual  Counted
Income      250.00   250.00
Surplus     250.00   250.00

Transactions to explain
- Favoring a relative: 500.00 with İpek Yılmaz. This lapses on 2027-03-21.
    2026-09-20 repayment of 400.00
    2026-11-20 repayment of 50.00
    2026-12-01 repayment of 50.00
