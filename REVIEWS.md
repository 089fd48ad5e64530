# Reviews

## 2027-01-09, at b93ed7a
Two small bugs, both in matching names. No wrong amount, wrong date or panic was found.

### What was tried
All but the library example went through the built program.
- 6,000 drawn households, with four procedures each, against a separate model written from README.md and NOTES.md. It tried every pick for `one_item` exemptions, and entry on each of 440 days. Cover, exemptions, marks, surplus, flags, status, costs, payouts and the report's schedules and warnings all agreed.
- 1,500 more with the largest amounts allowed, some of them dated 9999-12-31.
- About 100 odd files: repeated, misspelled and null fields, odd numbers, dates, periods and names, a byte order mark, and files cut short, doubled or not in UTF-8. Also a full disk, and README.md's library example.
- Up to 42 `one_item` exemptions on 120 belongings, with marks (2.3 s at worst), and 1,000, 10,000 and 45,000 entries of each sort (0.01, 0.6 and 13 s).

### Bugs
For both, start from the demo, and remove Ana's `earlier_relief`. Her first two transactions repay 400 and 350 to one relative, so the Small debt order opens on 2027-03-21.

**1. A Turkish name in capitals counts as another party, which can hide a barrier.**
- Input: the two parties are "Yılmaz" and "YILMAZ", as a bank statement would print it. `others` lists "Yılmaz".
- Right answer: one party, a flag for 750.00, and "opens on 2027-03-21". NOTES.md says that names which differ only in case "are one party, match a listed name, and count as a repeated name". That's what "Strauß" and "STRAUSS" give.
- What it did: refused the file, with `"YILMAZ" isn't listed in members or others`. Adding "YILMAZ" to `others`, as that suggests, should be refused as a repeat. It's accepted, and the option is **"available", with no flag for those payments.** "Işık" and "IŞIK" do the same.

**2. A name that's pasted with an invisible direction mark is refused as if it were blank.** No wrong advice comes of this one.
- Input: the second party is `"Rosa\u200e"`, which ends with a left-to-right mark and looks just like "Rosa".
- Right answer: it matches "Rosa", since NOTES.md says that names which differ only in invisible characters do. `"Ro\u200bsa"` does match.
- What it did: exited with 1 and `"transactions[1].party": must be one line of text, and not blank`. The name is both, so the counselor can't see what to mend.

### For the owner to decide
Each of these does what README.md or NOTES.md says, and could still hurt a client.
1. **`spread_fee` often spreads nothing** (the open question in NOTES.md). Add `"spread_fee": true` to the demo's Bankruptcy. Ana has 250.00 a month to spare, and is told "680.00 due on applying", with no reason. The ticket's rule would give 15 months and nothing due, but `max_months` is 12 by default. Likewise, `{"fee": 90, "spread_fee": true}` can never spread a cent, and is accepted. Should the fee run past `max_months`, or should such a table be refused?
2. **Entering each share as its own belonging can make a house look safe.** Take an exemption for homes with a `max_item_value` of 150,000, and a 200,000 house that Ana and Ben own equally. Entered whole, it "could be sold". Entered as two halves, as README.md says to when a loan is charged on Ben's share, Ana's half is wholly exempt and at no risk. NOTES.md says that this limit is on the whole belonging's value.
3. **A joint borrower "still owes the full" balance of a debt that the plan pays off.** Remove `entry` from the demo's Voluntary arrangement. It pays all 6,000.00 of the Credit union loan, and also says "Ben still owes the full 6,000.00". That's rule 2, and is true on the day of applying, but Ben could read it as what he'll owe afterward.
4. **An unfinished search can block an option that's open, with few belongings.** The caps of ten `one_item` exemptions are 1800, 3700, 1300, 2300, 1300, 1100, 4400, 2100, 3900 and 5000. Twelve belongings that qualify for all of them are worth 2500, 4900, 2700, 300, 1700, 3300, 3200, 2600, 2000, 3100, 2300 and 3800. Pairing the largest with the largest leaves 7,300 unprotected. The program leaves 7,400, so a `max_unprotected` of 7,300 gives "blocked", with the warning only in the details. Real tables are unlikely to have so many that compete.
5. **Two spellings that are both listed split a total.** "O'Brien" and "O’Brien", which differ only in the apostrophe, are accepted as two `others`, and hide the barrier as in bug 1. Should they count as a repeated name?
