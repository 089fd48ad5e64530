# Notes

## Open questions
- **May a mark open an option that an unfinished search had blocked?** With a dozen `one_item` exemptions, a search with marks can by luck get under `max_unprotected` where the one without them was cut short above it. One more mark could then block the option, against rule 10. So here the marks are ignored, and the option stays blocked with its warning, as it is without them. Following them would show an option that really is open, and rule 10 would need an exception for the search's limit.

## Rules that must always hold
1. Under every option, my covered and surviving debts add up to exactly what we owe. No debt goes missing.
2. My relief never lets a joint borrower off. Each of them is named, with the whole balance that they still owe.
3. An exemption is never used beyond its cap, even across several belongings, and no belonging is protected for more than my stake in it.
4. I'm never told that a debt is covered unless the procedure's table says so.
5. I'm never told that an option is available while something blocks it. If I'm told that it opens on a date, or that I could apply on one, I can, as long as nothing else changes. If waiting would close it, I'm told the day.
6. Splitting a payment into small ones doesn't keep it from being flagged.
7. A misspelled borrower, owner, kind or field is refused, and never quietly changes my answer.
8. A party that I didn't list is refused, and never quietly changes my answer.
9. If the exemptions can keep everything that I marked, none of it "could be sold", unless that would pass the limit on unprotected belongings, or the search reached its limit.
10. Marking a belonging never blocks an option that was open to me.

## Other rules
- All law comes from the tables: every procedure, cap and time limit.
- A screening is for one client, and no procedure releases a joint borrower. Another member is screened by running it again.
- The total owed is the household's, with a joint debt counted once. A debt that only another member owes is shown as surviving.
- A time limit includes its last day: six years from 2021-03-10 runs through 2027-03-10, and lapses on 2027-03-11.
- Only the calendar lapses a barrier, as it does waits, residence, flagged transactions, and debts that aren't old enough. Balances, values and income are assumed to stay as entered.
- Security is always the whole belonging, whichever of its owners owes the debt.
- An amount that's exactly on a limit meets it, and a total that's exactly a review's `min_total` is flagged.
- A procedure that would cover none of the client's debts is blocked.
- A fact that's needed and wasn't entered counts against the client, and the report says so. Without `owed_since`, a debt that has to be old enough survives. Without `resident_since`, a residence rule blocks entry.
- Debts that age into cover can pass `max_debt`, which closes an option for good. It then says to apply before that day, or is blocked if it wouldn't have opened by then.
- A period in months or years that has no anniversary runs through the end of that month.
- The client's stake is their percentage of what secured lenders leave, rounded up to a cent. `max_item_value` is compared with the whole belonging's value, before loans.
- Once marked belongings are kept, as README.md says, exemptions protect as much in total as they can. Within that, they keep whole belongings, in the order listed, before they protect part of one. What's left also goes to earlier ones first.
- That includes the belonging that each `one_item` exemption goes to. If so many of those compete that the search reaches its limit, the option shows the best combination that was found. Its details say that another may protect more, and the summary doesn't.
- If following the marks and ignoring them would both pass `max_unprotected`, they're followed. Unless both are within it, the option has the search's warning if either search was cut short.
- A mark doesn't stop a secured lender, and a marked belonging in which the client has no stake uses no exemption.
- A belonging that secures an unpaid debt is at risk under every option, even if it's exempt.
- Owning any share of a barred kind of belonging blocks entry, even with no equity in it.
- Income and spending are the whole household's. Each entry is turned into a monthly amount and rounded to the nearest cent, with 52 weeks in a year.
- Only transactions that the client took part in are flagged, for the amount less what was received. Those with one party add up, and the flag spells the name as its oldest transaction does. A party is connected if they're a member, or if any entry for them says so. Being listed in `others` doesn't make them connected.
- Names that differ only in case, extra spaces, invisible characters or how an accent was typed are one party, match a listed name, and count as a repeated name. A borrower, owner, kind or security still has to be spelled exactly as it was declared.
- Input is refused if it has a date after the screening's, a repeated name, a kind in two of a procedure's `covers`, `allowances` or `waits`, owners that don't add up to 100, or a debt, belonging or transaction with no member in it.
- So that nothing overflows, input is also refused if one list's amounts add up to more than 10^15.
- The library is imported by path, and isn't a package for `stet add`.
