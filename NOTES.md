# Notes

## Open questions
None.

## Rules that must always hold
1. Under every option, my covered and surviving debts add up to exactly what we owe. No debt goes missing.
2. My relief never lets a joint borrower off. Each of them is named, with the whole balance that they still owe.
3. An exemption is never used beyond its cap, even across several belongings, and no belonging is protected for more than my stake in it.
4. I'm never told that a debt is covered unless the procedure's table says so.
5. I'm never told that I can apply, today or later, on a day when something would block it, such as a minimum that I couldn't then pay. That holds as long as nothing but the date changes. If waiting would close an option, I'm told the day.
6. Leaving out `owed_since` never shows an option as open on a day when it would be closed with the date entered.
7. Splitting a payment into small ones doesn't keep it from being flagged.
8. A misspelled borrower, owner, kind or field, or a party that I didn't list, is refused, and never quietly changes my answer.
9. Two spellings that match are never taken as two parties, or as two kinds in one list.
10. If the exemptions can keep everything that I marked, none of it "could be sold", unless that would pass the limit on unprotected belongings, or the search reached its limit. Marking a belonging never blocks an option that was open to me.
11. What's due on applying and my monthly payments add up to exactly the fee and the payments, and every cent that I pay goes to the fee, the administrator or a lender. For each debt, what's paid and what's written off add up to exactly what's covered, and neither is negative.
12. I'm never asked for more each month than my counted surplus, or for longer than `max_months`.
13. Spreading the fee never changes what I pay in all, what any lender gets, or whether and when I can apply.
14. The total that I'm shown for an option's opening day is what screening on that day gives.

## Other rules
### Debts and dates
- The total owed is the household's, with a joint debt counted once. A debt that only another member owes is shown as surviving.
- A time limit includes its last day: six years from 2021-03-10 runs through 2027-03-10, and lapses on 2027-03-11. A period in months or years that has no anniversary runs through the end of that month.
- A fact that's needed and wasn't entered counts against the client, and the report says so. So without `resident_since`, a residence rule blocks entry.
- A debt without `owed_since` may date from any day that could be entered, so it can age into cover unless `older_than` is `"forever"` or longer than the calendar's 10,000 years.

### Barriers
- An amount that's exactly on a limit meets it, and a total that's exactly a review's `min_total` is flagged.
- A procedure that would cover none of the client's debts is blocked.
- Owning any share of a barred kind of belonging blocks entry, even with no equity in it.
- Only the calendar lapses a barrier, as it does waits, residence, flagged transactions, and debts that aren't old enough. Balances, values and income are assumed to stay as entered.
- Debts that age into cover can pass `max_debt`, or raise the minimum payments beyond reach. Either closes an option for good. It then says to apply before that day, or is blocked if it wouldn't have opened by then. The report explains the earlier of the two, or `max_debt` on a tie.
- An option's wait ends on the last day that any of its barriers lapses, and if none lapses there's no wait. Whatever else blocks it, it lists an "After waiting" barrier for `max_debt` and for the minimum payments, if that limit is met today and wouldn't be on that day. The one about debt follows today's barriers, except that those about payments stay last.

### Belongings
- `max_item_value` is compared with the whole belonging's value, before loans.
- Once marked belongings are kept, exemptions protect as much in total as they can. Within that, they keep whole belongings, in the order listed, before they protect part of one, and what's left also goes to earlier ones first. That also decides which belonging each `one_item` exemption goes to. A search that reaches its limit shows the best combination that it found.
- If following the marks and ignoring them would both pass `max_unprotected`, they're followed. Unless both are within it, the option has the search's warning if either search was cut short.
- A mark never opens an option that an unfinished search had blocked. The marks are then ignored, and the option stays blocked with its warning.
- A mark doesn't stop a secured lender, and a marked belonging in which the client has no stake uses no exemption.

### Budgets and costs
- Income and spending are the whole household's. Each entry is turned into a monthly amount and rounded to the nearest cent, with 52 weeks in a year.
- The fee has no part in whether a plan can be paid, and a surplus below zero pays nothing.
- A blocked option still shows its cost, if its minimum can be paid today. The cost comes last in an option's details, after any transactions to explain.
- If there's only one payment, it's the monthly payment, even if it's less than the surplus.
- A schedule begins "with the fee, " if it includes any of the fee, even if some is due on applying.

### Transactions
- Only transactions that the client took part in are flagged, for the amount less what was received. Those with one party add up, and the flag spells the name as its oldest transaction does.
- A party is connected if they're a member, or if any entry for them says so. Being listed in `others` doesn't make them connected.

### Input
- Spellings that would be one party count as a repeated name in any list. A borrower, owner, kind or security still has to be spelled exactly as it was declared.
- Input is refused if it has a date after the screening's, a repeated name, a kind in two of a procedure's `covers`, `allowances` or `waits` or twice in its `priority`, owners that don't add up to 100, or a debt, belonging or transaction with no member in it.
- So that nothing overflows, input is also refused if one list's amounts add up to more than 10^15, or a fee is more than that.
