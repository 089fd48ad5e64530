# Notes

## Open questions
None.

## Rules that must always hold
1. Under every option, my covered and surviving debts add up to exactly what we owe. No debt goes missing.
2. My relief never lets a joint borrower off. Each of them is named, with the whole balance that they still owe.
3. An exemption is never used beyond its cap, even across several belongings, and no belonging is protected for more than my stake in it.
4. I'm never told that a debt is covered unless the procedure's table says so.
5. I'm never told that an option is available while something blocks it. If I'm told that it opens on a date, or that I could apply on one, I can, as long as nothing else changes. If waiting would close it, I'm told the day.
6. Splitting a payment into small ones doesn't keep it from being flagged.
7. A misspelled borrower, owner, kind or field is refused, and never quietly changes my answer.
8. A party that I didn't list is refused, and never quietly changes my answer.
9. If the exemptions can keep everything that I marked, none of it "could be sold", unless that would pass the limit on unprotected belongings, or the search reached its limit.
10. Marking a belonging never blocks an option that was open to me.
11. Every cent that I pay goes to the fee, the administrator or a lender. For each debt, what's paid and what's written off add up to exactly what's covered, and neither is negative.
12. I'm never asked for more each month than my counted surplus, or for longer than `max_months`.
13. I'm never told that I can apply, today or later, for a plan whose minimum I couldn't then pay.
14. Spreading the fee never changes what I pay in all, what any lender gets, or whether and when I can apply.
15. What's due on applying and my monthly payments add up to exactly the fee and the payments.
16. Leaving out `owed_since` never shows an option as open on a day when it would be closed with the date entered.
17. The total that I'm shown for an option's opening day is what screening on that day gives.
18. Two spellings that match are never taken as two parties, or as two kinds in one list.

## Other rules
- All law comes from the tables: every procedure, cap and time limit.
- A screening is for one client, and no procedure releases a joint borrower. Another member is screened by running it again.
- The total owed is the household's, with a joint debt counted once. A debt that only another member owes is shown as surviving.
- A time limit includes its last day: six years from 2021-03-10 runs through 2027-03-10, and lapses on 2027-03-11.
- Only the calendar lapses a barrier, as it does waits, residence, flagged transactions, and debts that aren't old enough. Balances, values and income are assumed to stay as entered.
- Security is always the whole belonging, whichever of its owners owes the debt.
- An amount that's exactly on a limit meets it, and a total that's exactly a review's `min_total` is flagged.
- A procedure that would cover none of the client's debts is blocked.
- A fact that's needed and wasn't entered counts against the client, and the report says so. Without `owed_since`, a debt that has to be old enough survives. Without `resident_since`, a residence rule blocks entry.
- A debt without `owed_since` may date from any day that could be entered, so it can age into cover unless `older_than` is `"forever"` or longer than the calendar's 10,000 years.
- Debts that age into cover can pass `max_debt`, or raise the minimum payments beyond reach. Either closes an option for good. It then says to apply before that day, or is blocked if it wouldn't have opened by then. The report explains the earlier of the two, or `max_debt` on a tie, and the JSON gives just the day.
- An option's wait ends on the last day that any of its barriers lapses, and if none lapses there's no wait. Whatever else blocks it, it lists an "After waiting" barrier for `max_debt` and for the minimum payments, if that limit is met today and wouldn't be on that day. The one about debt follows today's barriers, except that those about payments stay last.
- An option whose minimum can't be paid today is blocked, and shows no cost. Any other with a `cost` shows it for applying today, even if something else blocks it.
- The fee has no part in whether a plan can be paid, and a surplus below zero pays nothing.
- With `spread_fee`, the fee joins the monthly payments, as far as `max_months` of counted surplus has room after the payments. The rest of it is due on applying, which is all of it if there's no surplus.
- A schedule begins "with the fee, " if it includes any of the fee, even if some is due on applying.
- An option's cost comes last in its details, after any transactions to explain.
- If there's only one payment, it's the monthly payment, even if it's less than the surplus.
- A period in months or years that has no anniversary runs through the end of that month.
- The client's stake is their percentage of what secured lenders leave, rounded up to a cent. `max_item_value` is compared with the whole belonging's value, before loans.
- Once marked belongings are kept, as README.md says, exemptions protect as much in total as they can. Within that, they keep whole belongings, in the order listed, before they protect part of one. What's left also goes to earlier ones first.
- That includes the belonging that each `one_item` exemption goes to. If so many of those compete that the search reaches its limit, the option shows the best combination that was found. Its details say that another may protect more, and the summary doesn't.
- If following the marks and ignoring them would both pass `max_unprotected`, they're followed. Unless both are within it, the option has the search's warning if either search was cut short.
- A mark never opens an option that an unfinished search had blocked. The marks are then ignored, and the option stays blocked with its warning.
- A mark doesn't stop a secured lender, and a marked belonging in which the client has no stake uses no exemption.
- A belonging that secures an unpaid debt is at risk under every option, even if it's exempt.
- Owning any share of a barred kind of belonging blocks entry, even with no equity in it.
- Income and spending are the whole household's. Each entry is turned into a monthly amount and rounded to the nearest cent, with 52 weeks in a year.
- Only transactions that the client took part in are flagged, for the amount less what was received. Those with one party add up, and the flag spells the name as its oldest transaction does. A party is connected if they're a member, or if any entry for them says so. Being listed in `others` doesn't make them connected.
- Names that differ only in case, extra spaces, invisible characters or how an accent was typed are one party, match a listed name, and count as a repeated name. For that, i, I, ı and İ are all one letter. A borrower, owner, kind or security still has to be spelled exactly as it was declared.
- Input is refused if it has a date after the screening's, a repeated name, a kind in two of a procedure's `covers`, `allowances` or `waits` or twice in its `priority`, owners that don't add up to 100, or a debt, belonging or transaction with no member in it.
- So that nothing overflows, input is also refused if one list's amounts add up to more than 10^15, or a fee is more than that.
- The library is imported by path, and isn't a package for `stet add`.
