# Reviews

## 2027-01-07, at 261a4b1

**No bug was found.**

### What was tried, on the built program

- The 24 given cases, and 4,000 random, crowded shops with spend and a fee, against a separate model of the rules in README.md and NOTES.md. They had many ties, placeholder references, refunds and the largest spend. The four steps that write claims off, real revenue and every row of Return on spend all agreed.
- Odd amounts, times, percentages, windows, headings and campaign names, and cells that look like formulas.
- Rows that are short or long, stray quotes, other line endings and encodings, empty files, two files joined, a copy, a link, pipes, `--details` fed back in, and a full disk.
- 400,000 orders of one price at one moment, with as many campaigns, clicks or platforms, and a fee. None took over 4 seconds.

### For the owner to decide

Each of these was seen, and could mislead a user.

1. **A spend with its fee is often a cent from what the ticket asks.** This is the open question in NOTES.md. At 15%, with 200.10 for google and 100.10 for meta, meta shows 115.11, where the nearest cent is 115.12. If it earned 115.11, its real return shows as 1.00, not 0.99. With two platforms of five campaigns and random spend, 237 of 300 reports had a row off its nearest cent. In exchange, the rows add up. If that's kept:
   - More rows can be moved than need be. At 15%, give google campaigns of 100.03 and 100.07, and meta two of 100.05. Their nearest cents add up to the Total, yet the first shows 115.04 for 115.03, and the last 115.05 for 115.06. Rounding google down in place of meta would move no campaign. That follows NOTES.md, but README.md's "as few platforms, and then campaigns, as it takes" can be read as promising more.
   - A higher fee can show a lower cost, for a tiny spend. Beside campaigns of 100.00 and 200.15, one of 0.02 shows 0.03 at 15%, and 0.02 at 16%.
2. **A file that's cut short in a row's last cell is accepted.** An order of 100.00 whose row ends `,125.00`, a full refund, counts as 100.00 of real revenue if the file stops after that comma. It's still valid CSV, and the only sign is a missing last line break. README.md doesn't mention it. Should that get a warning?
3. **Ditto marks can hide spend.** With an ignored `day` column, the rows `mon,meta,a,10`, `",meta,a,500` and `",meta,a,10` give a spend of 20.00, not 520.00, and a return of 5.00, not 0.19. The rule on stray quotes was settled before there was spend.
4. **Spend can count twice.** A copy of a file that differs only in its line endings doubles it, and so does an export's total row. README.md warns of overlaps and of total rows.
5. **A heading that's nearly `campaign` is ignored, with no warning.** With `Campaign name`, or an invisible direction mark before `campaign`, all the spend goes to `(no campaign)`, and the campaign that earned shows a spend of 0.00.
6. **A Turkish name can be split by its case.** `İndirim` in the claims and `indirim` in the spend are two campaigns that look almost alike. One has the cost, and the other the revenue.
7. **A second `--tolerance` silently wins,** though a second `--fee` or `--window` is refused. With `--tolerance 1h --tolerance 1s`, a claim that's 30 minutes late has no order.

These gaps are as README.md or NOTES.md describes them, and most were settled by an earlier ticket:

- With orders of one price at 12:00 and 12:05, a true repeat at 12:03 earns the second. Of two honest claims that are four minutes late and share a click time, one is called a duplicate. A claim that's clicked and converted at 12:01 takes the first order, and earns nothing.
- A claim that names an order which the shop doesn't have can earn another, by time and value.
- Three copies of one claim without tax outvote two claims with it, which then have no order.
- Refunding only the 5.00 of shipping lowers an order of 100.00, with 20.00 of tax, to 95.83.
