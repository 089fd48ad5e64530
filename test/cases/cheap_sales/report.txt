Debt relief options for Ana on 2027-01-09
The household owes 9,000.00. All figures are for applying on that day.

Option  Status                Covered  Surviving  At risk       Still liable
Order   opens on 2028-06-02  9,000.00       0.00  0 belongings

== Order: opens on 2028-06-02 ==

What blocks entry
- Dealings with Luis bar it: Cheap sale. This lapses on 2028-06-02.

Debt    Covered  Surviving  Why it survives
Card   9,000.00       0.00
Total  9,000.00       0.00

Each month  Actual  Counted
Income        0.00     0.00
Surplus       0.00     0.00

Transactions to explain
- Cheap sale: 1,500.00 with Luis. This lapses on 2028-06-02.
    2025-03-14 transfer of 1,500.00, for 500.00 in return
    2026-06-01 transfer of 800.00, for 300.00 in return
