# Notes

## Open questions about the spec

None.

## What must always hold

1. The credit shared for an order never exceeds its value after refunds, which never exceeds its subtotal, and never rises when more is refunded.
2. A claim outside the allowed time after a click earns nothing.
3. The steps from claimed to real revenue add up exactly, in cents.
4. Every claim and every order is counted once: none is lost, and none is counted twice.
5. No platform earns twice from one order.
6. A claim that names one of the shop's orders is paired with that order. Any other is paired only with an order that fits its time and value.
7. A claim is never paired by time and value with an order that its platform has already claimed, while an unclaimed one that fits is nearer.
8. A row that can't be understood stops the report, and is never skipped or guessed at.
9. In each of the four columns of money under Return on spend, campaigns add up to their platform, and platforms to the total, exactly in cents, with or without a fee. Every row of spend is counted once, in its own campaign.
10. Each platform's Claimed and Earned there are the same as in the steps, and neither campaigns nor spend change any figure in the other tables.
11. A campaign earns only through its own good claims, and its Earned alone never exceeds its Earned.
12. A fee never lowers what a campaign cost, and never raises a return. What cost nothing still costs nothing.
13. A fee changes no figure but the spend and the two returns, and is exact even for the largest amounts allowed.
14. A platform's habit on tax and shipping is always one that fits the most of its claims.
15. The order of the rows changes no figure.

## Other rules that a user would notice

- Real revenue is goods only, after discounts and refunds. So is every platform's credit, whatever it includes in its claims.
- The default window is seven days. A claim with no click earns nothing.
- Shares are equal among the platforms with a good claim on an order, whatever values they claimed.
- Platform names and column headings ignore case, and platforms are shown in lower case. References keep their case, but a leading `#` is dropped, with any space after it. Spaces around a cell are ignored.
- Invisible characters, such as direction marks, are dropped from headings, names and references. The flags of England, Scotland and Wales are kept whole, and are two columns wide. One that's cut short or has anything inside it becomes a plain black flag, as any other region's does. In a name or a reference, any run of spaces is one space, and an accent is the same however it was typed.
- Blank lines are passed over.
- The heading of an ignored column is checked for ditto marks, as its cells are. The refusal gives the line that the row starts on, and the column's number. A cell that's read and has both a line break and a comma is refused, as rows that stray quotes ran together. A heading with a line break names no column.
- Times are kept to the microsecond, and finer digits are dropped.
- These are refused: a negative amount, a fraction of a cent, an amount over 2^63 - 1 cents, two orders with one reference, and a refund of more than was paid.
- A file of claims or of spend is refused if it's given twice, under any name, even if it has no rows. Files are compared only with their own kind, so one that has the columns of both may be given once as each.
- If several platforms have claims but no row of spend, the refusal names them all, in order.
- A `--window` is refused if it's set twice, or names a platform that has no claims.
- The window runs from the click to the shop's time for the order, not the platform's. It includes both ends, as the tolerance does. An order placed before the click is outside it.
- A reference that the shop doesn't have is treated like a missing one, except in finding repeats. A reference that it has wins, however far off the claim's time and value are.
- Claims are paired one at a time: those that name an order first, and then the rest, earliest first. So one may take an order that was placed before its click, or the only one that a later claim fits. Each prefers an order that its platform hasn't claimed yet, so that two customers who pay the same price aren't taken for a duplicate.
- But a claim with the same value as one that its platform has already had paired, and the same reference or click time, goes with that one's order if it fits. Among several, the same reference wins, then the nearest order, then the earlier, then the last to be paired. If an order that fits, and that the platform hasn't claimed, is strictly nearer to its `converted_at` than that one, it goes with the nearest such order instead.
- Otherwise, of two orders that are equally near, a claim goes with the earlier, and then the one whose reference sorts first.
- A repeat after the tolerance is a duplicate only if it names the order. If it doesn't, it has no order, or goes with another that fits.
- Every claim has a say on tax and shipping, even a duplicate. If habits fit equally many claims, at the same total distance, the first of these is used: neither, tax, shipping, both.
- Of a platform's good claims on one order, the one with the latest click is kept. Odd cents also go to the latest clicks. Ties go to the earliest claim, then the lowest value, then the platform's name, then the reference, then the campaign.
- A claim's value doesn't limit its credit. Its difference from the order's shows as overstated or understated.
- The Refunds step covers only orders that a platform earned. The other orders are shown after refunds.
- Names sort by their characters' codes, so `sale 10` comes before `sale 9`. `(no campaign)` sorts as it's spelled, and a campaign that's really called that is the same one.
- An order isn't earned alone if another platform has a good claim on it, even one whose share comes to 0.00.
- With `--spend`, the report has its Return on spend even if there are no claims.
- With `--fee`, the rows add up, even where their nearest cents wouldn't. The Total is always raised to the nearest cent. Its fee is shared among the platforms, and each platform's among its campaigns: each gets its exact fee rounded down, and the odd cents go to those that lost the largest fractions, and then by name. That's the nearest cent for each of them whenever those add up, and is always less than a cent from exact. So equal campaigns may differ by a cent, and a slightly higher fee may move an odd cent to another row.
- A fee's percentage may have leading zeros, as in `015%`, but no spaces.
- The median and longest times cover every paired claim whose click wasn't after the order, including duplicates. They're rounded up to a second, and of two middle times the median is the shorter.
- `--details` puts a `'` before a cell that a spreadsheet would run as a formula. It may quote every cell of a row, but not just for a placeholder such as `(not set)`. Control characters that remain in names and references are printed as U+FFFD.
