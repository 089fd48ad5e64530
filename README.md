# Debt Relief Options

Screens a household for several forms of debt relief. For each one, it shows which debts would be covered and which would survive, who else stays liable, which belongings are at risk, which transactions need explaining, what blocks entry, the day that a barrier lapses, and what it costs.

No law is built in. The counselor supplies tables for the local procedures, and **the ones in demo/ are made up.**

## Running it

    stet build
    tmp/main demo/procedures.json demo/household.json
    tmp/main demo/procedures.json demo/household.json --client Ben --json

The first prints [demo/report.txt](demo/report.txt), which has these summaries and then the details of each option:

    Option                 Status                 Covered  Surviving  At risk       Still liable
    Small debt order       opens on 2027-07-01  16,720.55  14,350.00  1 belonging   Ben, Rosa
    Bankruptcy             available            14,920.55  16,150.00  2 belongings  Ben, Rosa
    Court repayment plan   available            17,220.55  13,850.00  2 belongings  Ben, Rosa
    Voluntary arrangement  blocked              14,420.55  16,650.00  1 belonging   Ben, Rosa

    Option                 Monthly  Months  Total cost  Written off
    Small debt order          0.00       0       90.00    16,720.55
    Bankruptcy              250.00      12    4,630.00    11,563.05
    Court repayment plan    470.00      24   11,590.00     6,758.35
    Voluntary arrangement   410.00      44   18,025.69         0.00

It exits with 1 for a mistake in a file, 2 for a wrong option or a file that can't be read, and 3 if the output was lost.

## The library
The library is src/relief/, and does no input or output. Build a `Household` and `Tables`, or read them from JSON, and call `screen`. It fails with an `InputError` if they're inconsistent. `report.text` lays the result out, and `--json` prints all of it but an option's `closes_because`.

```stet
import json
import ./relief/household { Household }
import ./relief/screening
import ./relief/tables { Tables }

fn available_options(household_json: Str, tables_json: Str) -> List<Text> {
  household = json.decode_strict<Household>(household_json)
  tables = json.decode_strict<Tables>(tables_json)
  screening.screen(household, tables).options
    .filter(option => option.status == :available)
    .map(option => "{option.procedure} covers {option.covered}")
}
```

## The two files
Start from the demo's. A field marked ? may be left out. Amounts have at most two decimal places, and dates look like 2027-01-09. A period is `{"days": 90}`, `{"months": 6}`, `{"years": 6}` or `"forever"`. A scale is a monthly amount of `base`?, plus `per_adult`? and `per_child`? for each member.

| The household | |
|-|-|
| `date`, `client` | The day to screen for, and the member who would apply. |
| `members` | `name`, `is_child`?, `resident_since`? and `earlier_relief`?, a list of `kind` and `date`. |
| `others`? | The names of borrowers, owners and parties outside the household. |
| `debts` | `name`, `kind`, `balance`, `borrowers` (with any guarantors), `owed_since`? and `secured_on`?, a belonging. List a first mortgage before a second. |
| `belongings` | `name`, `kind`, `value`, `owners`, with the percentage of each, and `must_keep`?. List first what the client most wants to keep. |
| `income`, `spending` | `kind`, `amount` and `per`: week, fortnight, month, quarter or year. |
| `transactions` | `date`, `kind`, `by`, `party`, `is_connected` (a relative, friend or associate), `amount`, and what was `received`? for a sale. Every `party` has to be in `members` or `others`, however old the transaction is and whoever made it. |

A party matches a listed name whatever its case, extra spaces, invisible characters or way of typing an accent, and i, I, ı and İ are all one letter. Listing two spellings that match is refused as a repeat. Other differences, such as the apostrophes in O'Brien and O’Brien, make another party. So **never list one party under two spellings:** their total would be split, which can hide a flag or a barrier.

Exemptions go where they protect the most money, which can lose a belonging that they could have kept. With 3,000 for one vehicle, a 2,500 car and a 10,000 van could both be sold. Mark the car `"must_keep": true`, and it's kept, though 500 less is protected.
- Marks count only under a procedure whose unprotected belongings are `"sold"`.
- They're taken in the order listed. The client's whole stake in each is protected if that can be done along with the marked ones already kept. A mark on a belonging that can't be kept whole changes nothing.
- If following the marks would pass a procedure's `max_unprotected`, and ignoring them wouldn't, that procedure ignores all of them.

Enter `owed_since` for any debt whose age matters. Without it the debt is shown as surviving, though it may really be covered, so the screening also supposes that every debt that can age into cover has done so, dated or not. If `max_debt` is met today and wouldn't be then, or the minimum payments can be paid today and couldn't be then, each undated debt that would add to the cover is a barrier that never lapses. These `age_unknown` barriers come first, in the order of the debts, and change no amount. **This can block an option that the true date would leave open.**

Security is always the whole belonging, so a debt that's secured on it lowers every owner's stake. When a debt is charged on one owner's share alone, enter each share as its own belonging. For a 200,000 house, that's "Ana's half of the house" and "Ben's half of the house", each worth 100,000 and with one owner, and Ben's loan is `secured_on` his half.

The tables have `kinds`, which lists every kind of `debts`, `belongings`, `income`, `spending`, `transactions` and `earlier_relief` that either file may name, and `procedures`. A name that's repeated in one list of `kinds` is refused, even as "home" and "Home". Two different lists may share a name.

| A procedure | |
|-|-|
| `name`, `covers` | Each entry of `covers` has `kinds` of debt, and a period that they must be `older_than`?. Other debts survive. |
| `covers_shortfalls`? | Covers the part of a secured debt that its security wouldn't pay. Otherwise all of it survives. |
| `pauses_joint_collection`? | Lenders must pause collecting a covered debt from its other borrowers, who still owe it. |
| `exemptions`? | `name`, `kinds` of belonging, a `cap`? for all of them together, an `item_cap`? for each, a `max_item_value`? above which one doesn't qualify, and `one_item`?. |
| `unprotected_belongings` | Whether they're `"sold"`, `"paid_for"` by the client or `"kept"`. |
| `ignored_income`? | Kinds of income that don't count. |
| `allowances`? | `name`, `kinds` of spending, and what it `allows`: `"actual"`, `{"up_to": scale}` or `{"standard": scale}`, whatever is spent. Other spending isn't deducted. |
| `reviews`? | `name`, `kinds` of transaction to flag `within` a period, a `min_total`? for one party, `connected_only`? and `blocks_entry`?. |
| `entry`? | Any of `min_debt`, `max_debt`, `debt_counted` (`"covered"`, the default, or `"all"` of the client's), `max_unprotected`, `barred_belongings` (kinds), `max_income` (a scale), `min_surplus`, `max_surplus`, `residence` (a period) and `waits`, each of which `lasts` a period `after` some kinds of earlier relief. |
| `cost`? | Any of a `fee` to apply, the `months` for which the client pays their counted surplus (0 by default), the `max_months` that this can stretch to (`months` by default), the administrator's `charge_percent` (0 to 50), the kinds of debt that have `priority`, and `spread_fee`, which is true if the fee may be paid monthly. Months are whole, from 0 to 600. |

The administrator keeps `charge_percent` of sales and payments together, rounded up to a cent. The fee is on top of those, and no lender gets it. The *full sum* is the least that pays everything covered after the charge.
- Under `"sold"`, sales bring in the unprotected total, up to the full sum, and payments have no minimum.
- Otherwise nothing is sold, and the *minimum* is the least that pays the covered part of priority debts after the charge. Under `"paid_for"`, it's the unprotected total if that's more. It's never above the full sum.
- Payments come to `months` of surplus, or the minimum if that's more, and stop once sales and payments reach the full sum. Each is the whole surplus, except that the last may be smaller. The report warns if the monthly payment is more than the actual surplus.
- If `max_months` of surplus is less than the minimum, the option is blocked as `unaffordable`, and shows no cost. If debts that age into cover would make it so, it says when to apply before, or is blocked as `unaffordable_by_then` if it wouldn't have opened yet.
- With `spread_fee`, the fee joins the monthly payments: the client pays the surplus until both are paid, but never for longer than `max_months`. **Whatever part of the fee doesn't fit is due on applying,** so set `max_months` high enough to leave room for it. With no surplus, it's all due on applying. The monthly payment, the months, the last payment and the warning count the part that's spread, and no other amount changes.
- Costs are for applying on the screening's day. If an option opens later, and its total would be different on that day, both the summary and its details add that total, as in "7,230.00 if applying on 2027-04-16".
- Priority debts are paid first, and then the other covered ones. A group that can't be paid in full shares in proportion to what's covered, rounded down. Spare cents go to the largest remainders, and to earlier debts on a tie. The rest of what's covered is written off, for the client alone.

In the JSON output, a belonging's `exempt` has an amount for each of the option's `exemptions`, in the same order. An option has `apply_before` if waiting would close it, and `is_open_on` answers for any later day. Its `may_protect_more` is true if its `one_item` exemptions had too many combinations to try, and the report then says so too. Its `cost` is for applying on the screening's day, and lists every debt, where the report lists only those with some cover. Under `spread_fee`, the cost also has `fee_due`, the amount that's due on applying. It has `total_on_opening` only if the option opens later, with a different total.

## What's proved, and what's only tested
These rules hold under every option.

| | Proved | Only tested |
|-|-|-|
| Input | Valid input is accepted, and invalid input is refused, such as an unknown borrower, owner, party or kind, or a kind that's declared twice in one list. | Which mistake the error names. That a misspelled or repeated field in a file is refused. |
| Totals | Covered and surviving amounts add up exactly, for each debt and to the total owed. Every debt, belonging and procedure is in the answer. | |
| Joint borrowers | Each borrower other than the client is listed once, as owing the whole balance, and nobody else is. Collection is shown as paused just where the procedure pauses it and covers some of the debt. | |
| Cover | Each debt is covered for exactly what the table says, given its borrowers, kind, age and security. So is the amount that's promised for a later day. | The reason that's given for a debt surviving. |
| Belongings | The client's stake is their share of what secured lenders leave, rounded up. What's exempt and what's unprotected add up to it. A belonging is shown as at risk just when it secures an unpaid debt, or has an unprotected part that the procedure sells or makes the client pay for. | The list of other owners. |
| Exemptions | None is used beyond its `cap`, across all belongings, or beyond its `item_cap` for one. It protects only what qualifies, and at most one belonging if it's `one_item`. The amount that's shown as used is the true total. | The order in which belongings are preferred, and the warning that another combination may protect more. |
| Marks (`must_keep`) | Whether the client is within `max_unprotected` is decided by a search for exemptions that's given no marks. | **That marked belongings are kept,** in what order, and where marks are ignored. That marking a belonging never changes an option's status, of which only the part on the left is proved. |
| Budget | The counted income and surplus follow from the entries and the allowances. | The lines of spending, and the actual surplus. |
| Flags | A party is flagged just when their total within a review's period meets it, however the payments were split. The flag has that total, and lapses on the first day that the review is no longer met. | The transactions that a flag lists, and that no flag is repeated. |
| Status | "Available" means that every entry condition is met today, including the one above on debts with no date. "Opens on" gives the first day that they all are, and "blocked" means that there's no such day. Once open, an option stays open until its "apply before" day, if it has one, and then closes for good. A plan is never open on a day when `max_months` of surplus couldn't pay its minimum. | Each barrier's own cause, amounts and date, their order, that no "After waiting" barrier is left out, and the reason that an option closes. That screening again on a day that the report names gives the promised status and barriers. |
| Missing dates | Leaving `owed_since` out of any debts never shows an option as open on a day when it would be closed with the dates entered. | Which debts are named as barriers. The same rule for `resident_since`. |
| What the client pays | A cost is shown just where the procedure has one whose minimum can be paid today. Its fee, sales, payments and total are as described above. What's due on applying and the monthly payments add up to exactly the fee and the payments. No monthly payment is more than the counted surplus, and they last no longer than `max_months`. | The warning about the actual surplus. |
| The total on opening | For an option that opens later, the total for that day is what screening on it gives. That's `total_on_opening`, which is there just when it isn't today's total. | |
| Spreading the fee | What's due on applying is the part of the fee that doesn't fit in `max_months` of surplus, after the payments. That can be all of it. Spreading never changes the total cost, what's paid or written off on any debt, or whether and when the client can apply. | That it changes nothing else, such as the barriers, apart from what's due and the schedule. |
| Who gets it | The total is exactly the fee, the administrator's charge and what lenders are paid. The charge is its percentage, rounded up. For each debt, what's paid and what's written off add up to what's covered, and neither is negative. No other debt gets anything until the priority debts are paid in full. | **How lenders share** a sum that can't pay them all, and who gets the spare cents. |

Several rules rely on these, which are only tested:
- **That the exemptions protect as much as they can.** The proofs would hold if nothing were exempt. Risks, status and costs are proved for the unprotected amounts that are shown. So if the exemptions could have protected more, as after a search that reached its limit, an option can be wrongly "blocked" or a belonging wrongly at risk. The tests compare small cases with every way to use the exemptions.
- **Which spellings are the same name.** If one party's name is taken as two, their total is split, and a flag or a barrier can be missed. Likewise, a kind that's taken as two escapes its rules.
- **How many weeks, fortnights, months or quarters make a year,** which the budget, the status and the payments depend on.
- **Reading and writing JSON, the report and the command.** The proofs cover only what `screen` returns.
- **That valid input never crashes the program,** up to the largest amounts allowed. Checks at run time stop it on an overflow, a bad index, or an amount that's wrongly negative. The proofs cover the runs that finish.

The claims are in src/relief/screening.stet, and those that compare two screenings are in src/relief/proofs/screening.stet and src/relief/proofs/dates.stet. Valid input is defined in src/relief/validity.stet, and the entry conditions in src/relief/eligibility.stet.

A thousand entries of each sort take a fraction of a second. When several `one_item` exemptions are for the same belongings, the search can reach its limit: six can with 20 belongings, four with 60, and two with a thousand. That takes up to a few seconds for each procedure, and the answer is then often not the best. Marks add a search over the marked belongings, and another without them if there's a `max_unprotected`. Each has the same limit.
