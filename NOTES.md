# Notes

## Open questions
- **Which law?** SPEC.md names no country, so every procedure, cap and time limit comes from the counselor's tables. The tables in demo/ are made up.
- **Can a couple apply together?** SPEC.md doesn't say. A screening is for one member of the household, and another member is screened by running it again. Joint applications aren't modeled.
- **May a procedure release a joint borrower openly?** SPEC.md only forbids doing it silently. Here no procedure releases one at all.
- **What is "the total owed"?** Here it's every debt that was entered for the household, with a joint debt counted once. A debt that only another member owes is shown as surviving.
- **Does a time limit include its last day?** Local law differs. Here it does, so that nobody is told to apply a day early: six years from 2021-03-10 runs through 2027-03-10, and lapses on 2027-03-11.

## Rules that must always hold
1. Under every option, my covered and surviving debts add up to exactly what we owe. No debt goes missing.
2. My relief never lets a joint borrower off. Each of them is named, with the whole balance that they still owe.
3. An exemption is never used beyond its cap, even across several belongings, and no belonging is protected for more than my stake in it.
4. I'm never told that a debt is covered unless the procedure's table says so.
5. I'm never told that an option is available while something blocks it. If I'm told that it opens on a date, it does, as long as nothing else changes.
6. Splitting a payment into small ones doesn't keep it from being flagged.
7. A misspelled name, kind or field is refused, and never quietly changes my answer.
