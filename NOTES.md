# Notes

## Open questions about the spec

None.

## What must always hold

1. The credit shared for an order never exceeds its value after refunds, which never exceeds its subtotal, and never rises when more is refunded.
2. A claim outside the allowed time after a click earns nothing.
3. No platform earns twice from one order.
4. The steps from claimed to real revenue add up exactly, in cents.
5. Every claim, order and row of spend is counted once: none is lost, and none is counted twice. A row that can't be understood stops the report, and is never skipped or guessed at.
6. A claim that names one of the shop's orders is paired with that order. Any other is paired only with an order that fits its time and value, and never with one that its platform has already claimed while an unclaimed one that fits is nearer.
7. A platform's habit on tax and shipping is always one that fits the most of its claims.
8. In each of the four columns of money under Return on spend, campaigns add up to their platform, and platforms to the total, exactly in cents, with or without a fee.
9. Each platform's Claimed and Earned there are the same as in the steps, and neither campaigns nor spend change any figure in the other tables.
10. A campaign costs only its own rows of spend, and earns only through its own good claims. Its Earned alone never exceeds its Earned.
11. A fee changes no figure but the spend and the two returns. It never lowers a cost or raises a return, and what cost nothing still costs nothing. It's exact even for the largest amounts allowed.
12. The order of the rows changes no figure.

## Other rules that a user would notice

README.md gives the main rules, and these are the rest.

### Options and files

- A `--window` is refused if it's set twice for all platforms, or twice for one.
- A fee's percentage may have leading zeros, as in `015%`, but no spaces.
- A file of claims or of spend is refused if it's given twice, under any name, even if it has no rows. Files are compared only with their own kind, so one that has the columns of both may be given once as each.
- If several platforms have claims but no row of spend, the refusal names them all, in order.
- These are refused: a negative amount, a fraction of a cent, an amount over 2^63 - 1 cents, and a refund of more than was paid.
- Times are kept to the microsecond, and finer digits are dropped.
- A cell that's read and has both a line break and a comma is refused, as rows that stray quotes ran together. A heading with a line break names no column. The heading of an ignored column is checked for ditto marks, as its cells are, and that refusal gives the line that the row starts on and the column's number.

### Names

- Headings ignore case, and spaces around a cell are ignored. References keep their case, but a leading `#` is dropped, with any space after it.
- Invisible characters, such as direction marks, are dropped from headings, names and references. In a name or a reference, any run of spaces is one space, and an accent is the same however it was typed.
- The flags of England, Scotland and Wales are kept whole, and are two columns wide. One that's cut short or has anything inside it becomes a plain black flag, as any other region's does.
- Names sort by their characters' codes, so `sale 10` comes before `sale 9`. `(no campaign)` sorts as it's spelled, and a campaign that's really called that is the same one.

### Habits and pairing

- Every claim has a say in its platform's habit, even a duplicate. If habits fit equally many claims, at the same total distance, the first of these is used: neither, tax, shipping, both.
- Claims are paired one at a time: those that name one of the shop's orders first, and then the rest, earliest first. So one may take an order that was placed before its click, or the only one that a later claim fits. A claim goes with the first of these that it has:
  1. The order that it names, however far off its time and value are. A reference that the shop doesn't have only helps in finding repeats.
  2. The order of a claim that it repeats, unless a fitting order that its platform hasn't claimed is strictly nearer to its `converted_at`. It repeats an already paired claim of its platform that has the same value, the same reference or click time, and an order that fits it too, so not one beyond the tolerance. Among several, the same reference wins, then the nearest order, then the earlier, then the last to be paired.
  3. The nearest fitting order that its platform hasn't claimed, or else the nearest that it has. Of two that are equally near, it's the earlier, and then the one whose reference sorts first.

### Credit

- The window runs from the click to the shop's time for the order, not the platform's. It includes both ends, as the tolerance does.
- Where a platform's good claims on one order have the same click time, the one that's kept is the earliest, then the lowest in value, and then the first by reference and by campaign. An order's odd cents go to the latest clicks, then the earliest claim, then the lowest value, and then the platform's name.
- A claim's value changes neither its share nor its credit. Its difference from the order's shows as overstated or understated.
- An order isn't earned alone even if the other platform's share comes to 0.00.
- A fee's odd cents are shared among the platforms, and then each platform's among its campaigns. Each gets its exact fee rounded down, and the odd cents go to those that lost the largest fractions, and then by name. So a slightly higher fee may move an odd cent to another row.

### What's printed

- The Refunds step covers only orders that a platform earned. The other orders are shown after refunds.
- The median and longest times cover every paired claim whose click wasn't after the order, including duplicates. They're rounded up to a second, and of two middle times the median is the shorter.
- With `--spend`, the report has its Return on spend even if there are no claims.
- `--details` puts a `'` before a cell that a spreadsheet would run as a formula. It may quote every cell of a row, but not just for a placeholder such as `(not set)`. Control characters that remain in names and references are printed as U+FFFD.
