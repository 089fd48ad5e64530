Debt relief options for Ana on 2027-01-09
The household owes 31,070.55. All figures are for applying on that day.

Option                 Status                 Covered  Surviving  At risk       Still liable
Small debt order       opens on 2027-07-01  16,720.55  14,350.00  1 belonging   Ben, Rosa
Bankruptcy             available            14,920.55  16,150.00  2 belongings  Ben, Rosa
Court repayment plan   available            17,220.55  13,850.00  2 belongings  Ben, Rosa
Voluntary arrangement  blocked              14,420.55  16,650.00  1 belonging   Ben, Rosa

Option                 Monthly  Months  Total cost  Written off
Small debt order          0.00       0       90.00    16,720.55
Bankruptcy              250.00      12    4,630.00    11,563.05
Court repayment plan    470.00      24   11,590.00     6,758.35
Voluntary arrangement   410.00      44   18,025.69         0.00

== Small debt order: opens on 2027-07-01 ==

What blocks entry
- Earlier relief bars it: small debt order on 2021-06-30. This lapses on 2027-07-01.
- Dealings with Rosa bar it: Favoring a relative. This lapses on 2027-03-21.

Debt                 Covered  Surviving  Why it survives
Visa card           8,420.55       0.00
Credit union loan   6,000.00       0.00
Income tax          2,300.00       0.00
Student loan            0.00  11,250.00  this kind isn't covered
Van loan                0.00   3,100.00  secured on Van
Total              16,720.55  14,350.00

Other borrowers aren't released
- Ben still owes the full 6,000.00 on Credit union loan.
- Rosa still owes the full 11,250.00 on Student loan.

Belonging           Client's stake    Exempt  Unprotected  Risk
Car                       3,500.00      0.00     3,500.00
Van                           0.00      0.00         0.00  could be taken if Van loan isn't paid
Furniture                   900.00    900.00         0.00
Catering equipment        1,900.00  1,900.00         0.00
Savings account           1,250.00      0.00     1,250.00

Exemptions used
- Essentials: 2,800.00

Each month        Actual   Counted
Income          3,020.00  2,840.00
- Housing       1,410.00  1,410.00
- Living costs    790.00    790.00
- Transport       410.00    350.00
- leisure          90.00      0.00
Surplus           320.00    290.00

Transactions to explain
- Favoring a relative: 750.00 with Rosa. This lapses on 2027-03-21.
    2026-09-20 repayment of 400.00
    2026-11-20 repayment of 350.00
- Gift or cheap sale: 1,000.00 with Luis. This lapses on 2028-03-15.
    2026-03-14 transfer of 1,500.00, for 500.00 in return

What it costs  Amount
Fee             90.00
Sales            0.00
Payments         0.00
Total           90.00

Where it goes       Paid  Written off
Fee                90.00
Administrator       0.00
Visa card           0.00     8,420.55
Credit union loan   0.00     6,000.00
Income tax          0.00     2,300.00
Total              90.00    16,720.55

== Bankruptcy: available ==

Debt                 Covered  Surviving  Why it survives
Visa card           8,420.55       0.00
Credit union loan   6,000.00       0.00
Income tax              0.00   2,300.00  too recent: applying from 2027-04-16 would cover 2,300.00
Student loan            0.00  11,250.00  this kind isn't covered
Van loan              500.00   2,600.00  secured on Van
Total              14,920.55  16,150.00

Other borrowers aren't released
- Ben still owes the full 6,000.00 on Credit union loan.
- Rosa still owes the full 11,250.00 on Student loan.

Belonging           Client's stake    Exempt  Unprotected  Risk
Car                       3,500.00  3,500.00         0.00
Van                           0.00      0.00         0.00  could be taken if Van loan isn't paid
Furniture                   900.00    900.00         0.00
Catering equipment        1,900.00  1,900.00         0.00
Savings account           1,250.00    300.00       950.00  could be sold

Exemptions used
- Vehicle: 3,000.00 of 3,000.00
- Household goods: 900.00 of 8,000.00
- Work tools: 1,500.00 of 1,500.00
- Wildcard: 1,200.00 of 1,200.00

Each month        Actual   Counted
Income          3,020.00  2,840.00
- Housing       1,410.00  1,410.00
- Living costs    790.00    830.00
- Transport       410.00    350.00
- leisure          90.00      0.00
Surplus           320.00    250.00

Transactions to explain
- Favoring a relative: 750.00 with Rosa. This lapses on 2027-09-21.
    2026-09-20 repayment of 400.00
    2026-11-20 repayment of 350.00
- Gift or cheap sale: 1,000.00 with Luis. This lapses on 2028-03-15.
    2026-03-14 transfer of 1,500.00, for 500.00 in return

What it costs    Amount
Fee              680.00
Sales            950.00
Payments       3,000.00  12 months at 250.00
Total          4,630.00

Where it goes          Paid  Written off
Fee                  680.00
Administrator        592.50
Visa card          1,894.84     6,525.71
Credit union loan  1,350.15     4,649.85
Van loan             112.51       387.49
Total              4,630.00    11,563.05

== Court repayment plan: available ==

Debt                 Covered  Surviving  Why it survives
Visa card           8,420.55       0.00
Credit union loan   6,000.00       0.00
Income tax          2,300.00       0.00
Student loan            0.00  11,250.00  this kind isn't covered
Van loan              500.00   2,600.00  secured on Van
Total              17,220.55  13,850.00

Other borrowers aren't released
- Ben still owes the full 6,000.00 on Credit union loan. The procedure only pauses collection.
- Rosa still owes the full 11,250.00 on Student loan.

Belonging           Client's stake    Exempt  Unprotected  Risk
Car                       3,500.00  3,500.00         0.00
Van                           0.00      0.00         0.00  could be taken if Van loan isn't paid
Furniture                   900.00    900.00         0.00
Catering equipment        1,900.00  1,900.00         0.00
Savings account           1,250.00    500.00       750.00  kept only by paying the unprotected part

Exemptions used
- Essentials: 2,800.00
- Allowance: 4,000.00 of 4,000.00

Each month        Actual   Counted
Income          3,020.00  3,020.00
- Housing       1,410.00  1,410.00
- Living costs    790.00    790.00
- Transport       410.00    350.00
- leisure          90.00      0.00
Surplus           320.00    470.00

What it costs     Amount
Fee               310.00
Sales               0.00
Payments       11,280.00  24 months at 470.00
Total          11,590.00

The monthly payment is 150.00 more than the actual surplus.

Where it goes           Paid  Written off
Fee                   310.00
Administrator         817.80
Visa card           4,606.41     3,814.14
Credit union loan   3,282.27     2,717.73
Income tax          2,300.00         0.00
Van loan              273.52       226.48
Total              11,590.00     6,758.35

== Voluntary arrangement: blocked ==

What blocks entry
- The monthly surplus is 410.00, below the minimum of 500.00.

Debt                 Covered  Surviving  Why it survives
Visa card           8,420.55       0.00
Credit union loan   6,000.00       0.00
Income tax              0.00   2,300.00  this kind isn't covered
Student loan            0.00  11,250.00  this kind isn't covered
Van loan                0.00   3,100.00  secured on Van
Total              14,420.55  16,650.00

Other borrowers aren't released
- Ben still owes the full 6,000.00 on Credit union loan.
- Rosa still owes the full 11,250.00 on Student loan.

Belonging           Client's stake  Exempt  Unprotected  Risk
Car                       3,500.00    0.00     3,500.00
Van                           0.00    0.00         0.00  could be taken if Van loan isn't paid
Furniture                   900.00    0.00       900.00
Catering equipment        1,900.00    0.00     1,900.00
Savings account           1,250.00    0.00     1,250.00

Each month      Actual   Counted
Income        3,020.00  3,020.00
- Essentials  2,610.00  2,610.00
- leisure        90.00      0.00
Surplus         320.00    410.00

What it costs     Amount
Fee                 0.00
Sales               0.00
Payments       18,025.69  44 months at 410.00, the last 395.69
Total          18,025.69

The monthly payment is 90.00 more than the actual surplus.

Where it goes           Paid  Written off
Fee                     0.00
Administrator       3,605.14
Visa card           8,420.55         0.00
Credit union loan   6,000.00         0.00
Total              18,025.69         0.00
