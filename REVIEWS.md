# Reviews

## 2027-01-09, at b93ed7a
Two small bugs, both in matching names. No wrong amount, wrong date or panic was found.

### What was tried
All but the library example went through the built program.
- 6,000 drawn households, with four procedures each, against a separate model written from README.md and NOTES.md. It tried every pick for `one_item` exemptions, and entry on each of 440 days. Cover, exemptions, marks, surplus, flags, status, costs, payouts and the report's schedules and warnings all agreed.
- 1,500 more with the largest amounts allowed, some of them dated 9999-12-31.
- About 100 odd files: repeated, misspelled and null fields, odd numbers, dates, periods and names, a byte order mark, and files cut short, doubled or not in UTF-8. Also a full disk, and README.md's library example.
- Up to 42 `one_item` exemptions on 120 belongings, with marks (2.3 s at worst), and 1,000, 10,000 and 45,000 entries of each sort (0.01, 0.6 and 13 s).

### Bugs
For both, start from the demo, and remove Ana's `earlier_relief`. Her first two transactions repay 400 and 350 to one relative, so the Small debt order opens on 2027-03-21.

**1. A Turkish name in capitals counts as another party, which can hide a barrier.**
- Input: the two parties are "Yılmaz" and "YILMAZ", as a bank statement would print it. `others` lists "Yılmaz".
- Right answer: one party, a flag for 750.00, and "opens on 2027-03-21". NOTES.md says that names which differ only in case "are one party, match a listed name, and count as a repeated name". That's what "Strauß" and "STRAUSS" give.
- What it did: refused the file, with `"YILMAZ" isn't listed in members or others`. Adding "YILMAZ" to `others`, as that suggests, should be refused as a repeat. It's accepted, and the option is **"available", with no flag for those payments.** "Işık" and "IŞIK" do the same.

**2. A name that's pasted with an invisible direction mark is refused as if it were blank.** No wrong advice comes of this one.
- Input: the second party is `"Rosa\u200e"`, which ends with a left-to-right mark and looks just like "Rosa".
- Right answer: it matches "Rosa", since NOTES.md says that names which differ only in invisible characters do. `"Ro\u200bsa"` does match.
- What it did: exited with 1 and `"transactions[1].party": must be one line of text, and not blank`. The name is both, so the counselor can't see what to mend.

### For the owner to decide
Each of these does what README.md or NOTES.md says, and could still hurt a client.
1. **`spread_fee` often spreads nothing** (the open question in NOTES.md). Add `"spread_fee": true` to the demo's Bankruptcy. Ana has 250.00 a month to spare, and is told "680.00 due on applying", with no reason. The ticket's rule would give 15 months and nothing due, but `max_months` is 12 by default. Likewise, `{"fee": 90, "spread_fee": true}` can never spread a cent, and is accepted. Should the fee run past `max_months`, or should such a table be refused?
2. **Entering each share as its own belonging can make a house look safe.** Take an exemption for homes with a `max_item_value` of 150,000, and a 200,000 house that Ana and Ben own equally. Entered whole, it "could be sold". Entered as two halves, as README.md says to when a loan is charged on Ben's share, Ana's half is wholly exempt and at no risk. NOTES.md says that this limit is on the whole belonging's value.
3. **A joint borrower "still owes the full" balance of a debt that the plan pays off.** Remove `entry` from the demo's Voluntary arrangement. It pays all 6,000.00 of the Credit union loan, and also says "Ben still owes the full 6,000.00". That's rule 2, and is true on the day of applying, but Ben could read it as what he'll owe afterward.
4. **An unfinished search can block an option that's open, with few belongings.** The caps of ten `one_item` exemptions are 1800, 3700, 1300, 2300, 1300, 1100, 4400, 2100, 3900 and 5000. Twelve belongings that qualify for all of them are worth 2500, 4900, 2700, 300, 1700, 3300, 3200, 2600, 2000, 3100, 2300 and 3800. Pairing the largest with the largest leaves 7,300 unprotected. The program leaves 7,400, so a `max_unprotected` of 7,300 gives "blocked", with the warning only in the details. Real tables are unlikely to have so many that compete.
5. **Two spellings that are both listed split a total.** "O'Brien" and "O’Brien", which differ only in the apostrophe, are accepted as two `others`, and hide the barrier as in bug 1. Should they count as a repeated name?

## 2027-01-09, second review, at f281ecc
Three bugs. Two can show a blocked option as "available", and the third leaves out a barrier. No panic was found. The code hasn't changed since the first review, so its findings still stand.

### What was tried
This review looked where the first didn't. All but the last item went through the built program.
- 3,000 drawn households, with four procedures each, screened again on about 16,000 days that their barriers and deadlines name, and on the day before each lapse or deadline. Every date, "after waiting" amount and reason for closing held.
- The same households with their lists shuffled and marks changed (same status), with `spread_fee` switched (only the schedule and what's due changed), and with `--client`.
- Facts that are left out, the `kinds` table, barriers that meet, empty lists, negative surpluses, the longest periods, and names in Chinese, Persian and emoji.
- Files that are swapped, linked, piped, in UTF-16 or deeply nested, and the JSON output fed back in.
- Many ordinary exemptions. 100 on 1,000 belongings took 4 s. The worst was 30 small ones beside ten `one_item` ones, all for the same 12 belongings: 16 s, or 26 s with a mark and a `max_unprotected`. That's more than README.md's "few seconds", but real tables are unlikely to have so many.
- 1,000 screenings written to JSON and read back by the library. They gave the same report, apart from the reason for closing, which the JSON leaves out.

### Bugs
Each starts from the demo.

**1. Leaving out `owed_since` can count for the client, and show a blocked option as "available".**
- Input: Bankruptcy's `entry` is `{"max_debt": 16000}`, and Income tax has no `owed_since`.
- Right answer: not a plain "available", since no date for that debt would give it. With 2020-01-01 the option is blocked, as 17,220.55 is above the maximum. With 2024-04-15 it's "apply before 2027-04-16", and even today's date gives a deadline. NOTES.md says that a missing fact "counts against the client, and the report says so", and rule 5 promises the day that waiting closes an option.
- What it did: **"available", with no deadline and no barrier.** The debt's own row says that it survives because `owed_since` wasn't entered, as NOTES.md also asks. Nothing says that entry depends on the date.
- The minimum payments have the same hole. Give Bankruptcy an empty `entry`, `"kept"` belongings and 6 `months`. It's "available" without the date, and unaffordable with 2020-01-01.

**2. A kind can be declared twice in two spellings, and the second escapes the rules for the first.**
- Input: remove Ana's `earlier_relief` and all transactions. Add "Home" to `kinds.belongings`, which already has "home". Give Ana a belonging of kind "Home", worth 100. "home ", with a space at the end, does the same.
- Right answer: the tables are refused. NOTES.md says that names which differ only in case or spaces "count as a repeated name", and that a repeated name is refused.
- What it did: accepted them, and showed the Small debt order, which bars owning a home, as **"available"**. Yet adding "Home" to its `barred_belongings` is refused, with `"Home" is listed twice`.

**3. An option that's blocked today doesn't list the barrier that would arise during its wait.** The status is right, but the client could mend all that's listed and still be blocked.
- Input: Bankruptcy's `entry` is `{"max_debt": 16000, "min_surplus": 900, "waits": [{"after": ["small debt order"], "lasts": {"years": 6}}]}`.
- Right answer: the barriers include "After waiting, the debt that counts would be 17,220.55, above the maximum of 16,000.00", as they do without `min_surplus`. NOTES.md and TICKET.md say that "an option that never opens lists every barrier that would stand after the wait". If that's meant only for an option that nothing else blocks, NOTES.md should say so.
- What it did: listed only the surplus, and the wait that lapses on 2027-07-01. It also leaves `max_debt` out when the other barrier is a minimum that can't be paid today.

### For the owner to decide
The numbers go on from the first review's. Each of these could hurt a client, even where it's deliberate.

6. **An option that opens later is priced for today, when the client can't apply.** Keep only the demo's Income tax, with a balance of 9,000. Bankruptcy "opens on 2027-04-16", with a total cost of 680.00 and no monthly payment. Screened on that day, it costs 7,230.00, with 250.00 a month. The heading does say that all figures are for today. Should the cost be for the opening day, or carry a warning?
7. **README.md's advice to enter each share of a house separately has no place for a joint mortgage,** since a debt has one `secured_on`. Take its 200,000 house, with a joint mortgage of 150,000 and Ben's loan on his half. With the mortgage on either half, Bankruptcy covers a shortfall of 50,000.00 that doesn't exist. With it on Ben's, Ana's half also "could be sold", with 75,000.00 unprotected, though her stake of 25,000.00 is all exempt. Entering two mortgages of 75,000 gives the right cover and stake. Should README.md say to?
8. **A point that's typed as a thousands separator is read as a decimal point.** The Credit union loan's balance of `6.000` is taken as 6.00, with no warning. `6.001` is refused, and README.md says that amounts have at most two decimal places. Should a third place be refused even when it's a zero?
9. **The report never says that a mark was ignored.** Take README.md's marked 2,500 car and 10,000 van, with 3,000 for one vehicle and a `max_unprotected` of 9,750. The car "could be sold", just as if it had no mark. Nothing tells the counselor that it was given up to keep the option open.
