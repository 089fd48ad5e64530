# Debt Relief Options

This program helps a debt counselor lay out a client's options in one meeting. You give it the household's debts, belongings, income, spending and recent transactions, along with tables that describe the local relief procedures. For each procedure, it tells you:
- whether the client can apply, what blocks them, and when that will lapse
- which debts would be covered, which would survive, and who else stays liable
- which belongings are at risk, and which transactions need explaining
- what the client would pay, and who would get it

No law is built in. Every procedure, cap and time limit comes from your tables, and **the ones in demo/ are made up.** The program is a library, with a small command that drives it.

## Screening a household
From the top of the project, build the command and run it on the demo's tables and household:

    stet build
    tmp/main demo/procedures.json demo/household.json

The report has two summaries, and then the details of each option. [The whole of it](demo/report.txt) is in demo/, and it begins like this:

    Debt relief options for Ana on 2027-01-09
    The household owes 31,070.55. All figures are for applying on that day.

    Option                 Status                 Covered  Surviving  At risk       Still liable
    Small debt order       opens on 2027-07-01  16,720.55  14,350.00  1 belonging   Ben, Rosa
    Bankruptcy             available            14,920.55  16,150.00  2 belongings  Ben, Rosa
    Court repayment plan   available            17,220.55  13,850.00  2 belongings  Ben, Rosa
    Voluntary arrangement  blocked              14,420.55  16,650.00  1 belonging   Ben, Rosa

    Option                 Monthly  Months  Total cost  Written off
    Small debt order          0.00       0       90.00    16,720.55
    Bankruptcy              250.00      12    4,630.00    11,563.05
    Court repayment plan    470.00      24   11,590.00     6,758.35
    Voluntary arrangement   410.00      44   18,025.69         0.00

    == Small debt order: opens on 2027-07-01 ==

    What blocks entry
    - Earlier relief bars it: small debt order on 2021-06-30. This lapses on 2027-07-01.
    - Dealings with Rosa bar it: Favoring a relative. This lapses on 2027-03-21.

So Ana can apply today for bankruptcy or the court's plan. She has to wait until 2027-07-01 for the small debt order, and waiting won't open the voluntary arrangement. Whichever she chooses, Ben and Rosa stay liable for the debts that they share with her.

To screen a real household:
1. Copy [demo/procedures.json](demo/procedures.json), and describe your local procedures in it. The same tables serve for every client.
2. Copy [demo/household.json](demo/household.json), and enter the household's facts, the client's name and the day to screen for.
3. Run the command on your two files. If one has a mistake, such as a misspelled field or borrower, the command refuses it and says where.
4. Read the details of an option before you advise on it, and keep the limits below in mind.

A screening is for one client. To screen another member, run it again with their name:

    tmp/main demo/procedures.json demo/household.json --client Ben

The [reference](#reference) explains every field of both files.

## Limits that a counselor should know
**When you enter a household**
- If you enter each share of a house as its own belonging, `max_item_value` is compared with the share, so a house that could be sold can look safe. A joint mortgage then has to be split into one debt on each share, or the report shows a shortfall that doesn't exist.
- An undated debt that survives adds nothing to the cost, so an option can look far cheaper than it would with the date. Enter `owed_since` for any debt whose age matters.
- A point is always a decimal point, so `6.000` is read as 6.00. Write six thousand as `6000`.
- A name with a direction mark (U+200E) is refused as blank, unlike one with other invisible characters. If a pasted name is refused, type it again.
- Never list one party under two spellings, such as O'Brien and O’Brien. Their total would be split, which can hide a flag or a barrier.

**When you read the report**
- "Still owes the full" gives the balance on the day of applying, even where the plan pays the debt off.
- "At risk" counts any belonging that secures an unpaid debt, even one that's fully exempt or that the client owns no share of.
- The report doesn't say when `must_keep` marks were ignored.
- Only an option's details say that the search for exemptions was cut short, and the summary doesn't. Such an option can be wrongly blocked, or show a belonging as wrongly at risk.
- A couple takes two screenings, which can't be added together. Each counts the joint debts, and the whole household's income and spending.

**When you write the tables**
- Many exemptions that compete for the same belongings are slow. Forty of them, ten of which were `one_item`, took 10 seconds on 12 belongings, and up to 26 in the slowest case that was tried.

## What's proved, and what's only tested
A rule that's proved has been checked by Stet's prover for every input, and holds under every option. One that's only tested has been tried on examples, and often on many drawn households. The proofs are about the answer that the library returns, and not about how it's printed.

### What's proved
- **Input.** Valid input is accepted. Invalid input is refused, such as an unknown borrower, owner, party or kind, or a kind that's declared twice in one list.
- **Totals.** Covered and surviving amounts add up exactly, for each debt and to the total owed. Every debt, belonging and procedure is in the answer.
- **Joint borrowers.** Each borrower other than the client is listed once, as owing the whole balance, and nobody else is. Collection is shown as paused just where the procedure pauses it and covers some of the debt.
- **Cover.** Each debt is covered for exactly what the table says, given its borrowers, kind, age and security. The same goes for an amount that's promised for a later day.
- **Stakes.** The client's stake in a belonging is their share of what secured lenders leave, rounded up to a cent. What's exempt and what's unprotected add up to it.
- **Risks.** A belonging is shown as at risk just when it secures an unpaid debt, or has an unprotected part that the procedure sells or makes the client pay for.
- **Exemptions.** No exemption is used beyond its `cap` across all belongings, or beyond its `item_cap` for one. It protects only what qualifies, and at most one belonging if it's `one_item`. The amount that's shown as used is the true total.
- **Marks.** Whether the client is within `max_unprotected` is decided by a search for exemptions that's given no `must_keep` marks.
- **Budget.** The counted income and surplus follow from the entries and the allowances.
- **Flags.** A party is flagged just when their total within a review's period meets it, however the payments were split. The flag has that total, and lapses on the first day that the review is no longer met.
- **Status.** "Available" means that every condition for entry is met today, including the one on [debts with no date](#debts-with-no-date). "Opens on" gives the first day that they all are, and "blocked" means that there's no such day.
- **Deadlines.** Once open, an option stays open until its "apply before" day, if it has one, and then closes for good. A plan is never open on a day when `max_months` of surplus couldn't pay its minimum.
- **Missing dates.** Leaving `owed_since` out of any debts never shows an option as open on a day when it would be closed with the dates entered.
- **Costs.** A cost is shown just where the procedure has one whose minimum can be paid today. Its fee, sales, payments and total follow [the rules below](#costs). For an option that opens later, the total for that day is what screening on it gives, and is shown just when it isn't today's.
- **Monthly payments.** What's due on applying and the monthly payments add up to exactly the fee and the payments. No monthly payment is more than the counted surplus, and they last no longer than `max_months`.
- **Spreading the fee.** What's due on applying is the part of the fee that doesn't fit in `max_months` of surplus after the payments, which can be all of it. Spreading never changes the total cost, what's paid or written off on any debt, or whether and when the client can apply.
- **Where the money goes.** The total is exactly the fee, the administrator's charge and what lenders are paid. The charge is its percentage, rounded up.
- **Lenders.** For each debt, what's paid and what's written off add up to what's covered, and neither is negative. No other debt gets anything until the priority debts are paid in full.

### What's only tested
Several of the proved rules rely on these:
- **The exemptions protect as much as they can.** The proofs would hold if nothing were exempt, since risks, status and costs are proved for the unprotected amounts that are shown. The tests compare small cases with every way to use the exemptions.
- **The right spellings count as one name.** If one party were taken as two, a flag or a barrier could be missed. A kind that was taken as two would escape its rules.
- **A year has the right number of weeks, fortnights, months and quarters.** The budget, the status and the payments depend on that.
- **The files are read, and the report and the JSON are written, correctly.** That includes refusing a misspelled or repeated field.
- **Valid input never crashes the program,** up to the largest amounts allowed. Checks at run time stop it on an overflow, a bad index, or an amount that's wrongly negative. The proofs cover the runs that finish.

These are only tested too:
- **Marked belongings are kept,** in the order listed, and marks are ignored only where they should be. A mark never changes an option's status.
- **Lenders share in proportion** when a sum can't pay them all, and the right ones get the spare cents.
- Each barrier has the right cause, amounts and date, and they come in the right order. No "After waiting" barrier is left out, and the right undated debts are named.
- Screening again on a day that the report names gives the promised status and barriers.
- Leaving out `resident_since` opens no option.
- The right reason is given for a debt that survives, an option that closes and input that's refused.
- Exemptions prefer belongings in the right order, and the report warns when another combination may protect more. A belonging's other owners are listed.
- The lines of spending, the actual surplus and the warning about it are right.
- A flag lists the right transactions, and no flag is repeated.
- Spreading the fee changes nothing but the schedule and what's due on applying.

## Reference
### The command
    tmp/main TABLES HOUSEHOLD [--client NAME] [--json]

`--client` screens that member in place of the file's client, and `--json` prints JSON in place of the report. The command exits with 1 for a mistake in a file, 2 for a wrong option or a file that can't be read, and 3 if the output was lost.

Both files are JSON. In the tables below, a field marked ? may be left out. Amounts have at most two decimal places, and dates look like 2027-01-09. A period is `{"days": 90}`, `{"months": 6}`, `{"years": 6}` or `"forever"`. A scale is a monthly amount of `base`?, plus `per_adult`? and `per_child`? for each member.

### The household
| Field | What it holds |
|-|-|
| `date`, `client` | The day to screen for, and the member who would apply. |
| `members` | `name`, `is_child`?, `resident_since`? and `earlier_relief`?, a list of `kind` and `date`. |
| `others`? | The names of borrowers, owners and parties outside the household. |
| `debts` | `name`, `kind`, `balance`, `borrowers` (with any guarantors), `owed_since`? and `secured_on`?, a belonging. List a first mortgage before a second. |
| `belongings` | `name`, `kind`, `value`, `owners`, with the percentage of each, and `must_keep`?. List first what the client most wants to keep. |
| `income`, `spending` | `kind`, `amount` and `per`: week, fortnight, month, quarter or year. |
| `transactions` | `date`, `kind`, `by`, `party`, `is_connected` (a relative, friend or associate), `amount`, and what was `received`? for a sale. Every `party` has to be in `members` or `others`, however old the transaction is and whoever made it. |

A party matches a listed name whatever its case, extra spaces, invisible characters or way of typing an accent, and i, I, ı and İ are all one letter. Listing two spellings that match is refused as a repeat. Any other difference, even in an apostrophe, makes another party.

Security is always the whole belonging, whichever owner owes the debt, so a debt that's secured on it lowers every owner's stake. When a debt is charged on one owner's share alone, enter each share as its own belonging. For a 200,000 house, that's "Ana's half of the house" and "Ben's half of the house", each worth 100,000 and with one owner, and Ben's loan is `secured_on` his half. Doing so has [limits](#limits-that-a-counselor-should-know).

### The tables
The tables have `kinds` and `procedures`. `kinds` lists every kind of `debts`, `belongings`, `income`, `spending`, `transactions` and `earlier_relief` that either file may name. A name that's repeated in one of those lists is refused, even as "home" and "Home", but two different lists may share a name. Each procedure has these fields:

| Field | What it holds |
|-|-|
| `name`, `covers` | Each entry of `covers` has `kinds` of debt, and a period that they must be `older_than`?. Other debts survive. |
| `covers_shortfalls`? | Covers the part of a secured debt that its security wouldn't pay. Otherwise all of it survives. |
| `pauses_joint_collection`? | Lenders must pause collecting a covered debt from its other borrowers, who still owe it. |
| `exemptions`? | `name`, `kinds` of belonging, a `cap`? for all of them together, an `item_cap`? for each, a `max_item_value`? above which one doesn't qualify, and `one_item`?. |
| `unprotected_belongings` | Whether they're `"sold"`, `"paid_for"` by the client or `"kept"`. |
| `ignored_income`? | Kinds of income that don't count. |
| `allowances`? | `name`, `kinds` of spending, and what it `allows`: `"actual"`, `{"up_to": scale}` or `{"standard": scale}`, whatever is spent. Other spending isn't deducted. |
| `reviews`? | `name`, `kinds` of transaction to flag `within` a period, a `min_total`? for one party, `connected_only`? and `blocks_entry`?. |
| `entry`? | Any of `min_debt`, `max_debt`, `debt_counted` (`"covered"`, the default, or `"all"` of the client's), `max_unprotected`, `barred_belongings` (kinds), `max_income` (a scale), `min_surplus`, `max_surplus`, `residence` (a period) and `waits`, each of which `lasts` a period `after` some kinds of earlier relief. |
| `cost`? | Any of a `fee` to apply, the `months` for which the client pays their counted surplus (0 by default), the `max_months` that this can stretch to (`months` by default), the administrator's `charge_percent` (0 to 50), the kinds of debt that have `priority`, and `spread_fee`, which is true if the fee may be paid monthly. Months are whole, from 0 to 600. |

### Belongings that must be kept
Exemptions go where they protect the most money, which can lose a belonging that they could have kept. With 3,000 for one vehicle, a 2,500 car and a 10,000 van could both be sold. Mark the car `"must_keep": true`, and it's kept, though 500 less is protected.
- Marks count only under a procedure whose unprotected belongings are `"sold"`.
- They're taken in the order listed. The client's whole stake in each is protected if that can be done along with the marked ones already kept. A mark on a belonging that can't be kept whole changes nothing.
- If following the marks would pass a procedure's `max_unprotected`, and ignoring them wouldn't, that procedure ignores all of them.

### Debts with no date
If a debt has to be old enough and has no `owed_since`, it's shown as surviving, though it may really be covered. So the screening also supposes that every debt that can age into cover has done so, dated or not.

If `max_debt` is met today and wouldn't be then, or the minimum payments can be paid today and couldn't be then, each undated debt that would add to the cover is a barrier that never lapses. These `age_unknown` barriers come first, in the order of the debts, and change no amount. **This can block an option that the true date would leave open.**

### Costs
The administrator keeps `charge_percent` of sales and payments together, rounded up to a cent. The fee is on top of those, and no lender gets it. The *full sum* is the least that pays everything covered after the charge.
- Under `"sold"`, sales bring in the unprotected total, up to the full sum, and payments have no minimum.
- Otherwise nothing is sold, and the *minimum* is the least that pays the covered part of priority debts after the charge. Under `"paid_for"`, it's the unprotected total if that's more. It's never above the full sum.
- Payments come to `months` of surplus, or the minimum if that's more, and stop once sales and payments reach the full sum. Each is the whole surplus, except that the last may be smaller. The report warns if the monthly payment is more than the actual surplus.
- If `max_months` of surplus is less than the minimum, the option is blocked as `unaffordable`, and shows no cost. If debts that age into cover would make it so, it says when to apply before, or is blocked as `unaffordable_by_then` if it wouldn't have opened yet.
- With `spread_fee`, the fee joins the monthly payments: the client pays the surplus until both are paid, but never for longer than `max_months`. **Whatever part of the fee doesn't fit is due on applying,** so set `max_months` high enough to leave room for it. With no surplus, it's all due on applying. The monthly payment, the months, the last payment and the warning count the part that's spread, and no other amount changes.
- Costs are for applying on the screening's day. If an option opens later, and its total would be different on that day, both the summary and its details add that total, as in "7,230.00 if applying on 2027-04-16".
- Priority debts are paid first, and then the other covered ones. A group that can't be paid in full shares in proportion to what's covered, rounded down. Spare cents go to the largest remainders, and to earlier debts on a tie. The rest of what's covered is written off, for the client alone.

### The JSON output
- A belonging's `exempt` has an amount for each of the option's `exemptions`, in the same order.
- An option has `apply_before` if waiting would close it. Only the report and the library give the reason.
- An option's `may_protect_more` is true if its `one_item` exemptions had too many combinations to try.
- An option's `cost` is for applying on the screening's day. It lists every debt, where the report lists only those with some cover.
- Under `spread_fee`, the cost also has `fee_due`, the amount that's due on applying.
- The cost has `total_on_opening` only if the option opens later, with a different total.

### Speed
A thousand entries of each sort take a fraction of a second. When several `one_item` exemptions are for the same belongings, the search for the best combination can reach its limit: six can with 20 belongings, four with 60, and two with a thousand. The answer is then often not the best. Such a search usually takes up to a few seconds for each procedure, and [much longer](#limits-that-a-counselor-should-know) if many other exemptions compete too. Marks add a search over the marked belongings, and another without them if there's a `max_unprotected`. Each has the same limit.

### The library
The library is src/relief/, and does no input or output. It's imported by path, and isn't a package for `stet add`. Build a `Household` and `Tables`, or read them from JSON, and call `screen`, which fails with an `InputError` if they're inconsistent. `report.text` lays the result out, and an option's `is_open_on` says whether the client could apply on a later day. In a file in src/, this lists the options that are available today:

```stet
import json
import ./relief/household { Household }
import ./relief/screening
import ./relief/tables { Tables }

fn available_options(household_json: Str, tables_json: Str) -> List<Text> {
  household = json.decode_strict<Household>(household_json)
  tables = json.decode_strict<Tables>(tables_json)
  screening.screen(household, tables).options
    .filter(option => option.status == :available)
    .map(option => "{option.procedure} covers {option.covered}")
}
```

To check a change, run `stet prove --thorough` and then `stet test --thorough --scripts`. [AGENTS.md](AGENTS.md) says where the code and its claims are, and [NOTES.md](NOTES.md) has the rules that must always hold, and the finer ones that this page leaves out.
