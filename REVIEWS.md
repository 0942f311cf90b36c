# Reviews

## 2027-01-07, at 261a4b1

**No bug was found.**

### What was tried, on the built program

- The 24 given cases, and 4,000 random, crowded shops with spend and a fee, against a separate model of the rules in README.md and NOTES.md. They had many ties, placeholder references, refunds and the largest spend. The four steps that write claims off, real revenue and every row of Return on spend all agreed.
- Odd amounts, times, percentages, windows, headings and campaign names, and cells that look like formulas.
- Rows that are short or long, stray quotes, other line endings and encodings, empty files, two files joined, a copy, a link, pipes, `--details` fed back in, and a full disk.
- 400,000 orders of one price at one moment, with as many campaigns, clicks or platforms, and a fee. None took over 4 seconds.

### For the owner to decide

Each of these was seen, and could mislead a user.

1. **A spend with its fee is often a cent from what the ticket asks.** This is the open question in NOTES.md. At 15%, with 200.10 for google and 100.10 for meta, meta shows 115.11, where the nearest cent is 115.12. If it earned 115.11, its real return shows as 1.00, not 0.99. With two platforms of five campaigns and random spend, 237 of 300 reports had a row off its nearest cent. In exchange, the rows add up. If that's kept:
   - More rows can be moved than need be. At 15%, give google campaigns of 100.03 and 100.07, and meta two of 100.05. Their nearest cents add up to the Total, yet the first shows 115.04 for 115.03, and the last 115.05 for 115.06. Rounding google down in place of meta would move no campaign. That follows NOTES.md, but README.md's "as few platforms, and then campaigns, as it takes" can be read as promising more.
   - A higher fee can show a lower cost, for a tiny spend. Beside campaigns of 100.00 and 200.15, one of 0.02 shows 0.03 at 15%, and 0.02 at 16%.
2. **A file that's cut short in a row's last cell is accepted.** An order of 100.00 whose row ends `,125.00`, a full refund, counts as 100.00 of real revenue if the file stops after that comma. It's still valid CSV, and the only sign is a missing last line break. README.md doesn't mention it. Should that get a warning?
3. **Ditto marks can hide spend.** With an ignored `day` column, the rows `mon,meta,a,10`, `",meta,a,500` and `",meta,a,10` give a spend of 20.00, not 520.00, and a return of 5.00, not 0.19. The rule on stray quotes was settled before there was spend.
4. **Spend can count twice.** A copy of a file that differs only in its line endings doubles it, and so does an export's total row. README.md warns of overlaps and of total rows.
5. **A heading that's nearly `campaign` is ignored, with no warning.** With `Campaign name`, or an invisible direction mark before `campaign`, all the spend goes to `(no campaign)`, and the campaign that earned shows a spend of 0.00.
6. **A Turkish name can be split by its case.** `İndirim` in the claims and `indirim` in the spend are two campaigns that look almost alike. One has the cost, and the other the revenue.
7. **A second `--tolerance` silently wins,** though a second `--fee` or `--window` is refused. With `--tolerance 1h --tolerance 1s`, a claim that's 30 minutes late has no order.

These gaps are as README.md or NOTES.md describes them, and most were settled by an earlier ticket:

- With orders of one price at 12:00 and 12:05, a true repeat at 12:03 earns the second. Of two honest claims that are four minutes late and share a click time, one is called a duplicate. A claim that's clicked and converted at 12:01 takes the first order, and earns nothing.
- A claim that names an order which the shop doesn't have can earn another, by time and value.
- Three copies of one claim without tax outvote two claims with it, which then have no order.
- Refunding only the 5.00 of shipping lowers an order of 100.00, with 20.00 of tax, to 95.83.

## 2027-01-07, a second review, at 5888d91

**One small bug was found.** The first question for the owner, below, is likely to matter to more users.

### The bug

**Campaigns whose names differ only by the flag of England, Scotland or Wales are counted as one.** Below, ENGLAND stands for the emoji U+1F3F4 E0067 E0062 E0065 E006E E0067 E007F, and SCOTLAND for U+1F3F4 E0067 E0062 E0073 E0063 E0074 E007F. Run `orders.csv claims.csv --spend spend.csv` on these:

```text
order_ref,placed_at,subtotal,tax,shipping,refunded
1,2026-11-10T12:00:00Z,100,,,

platform,order_ref,clicked_at,converted_at,value,campaign
meta,1,2026-11-10T11:00:00Z,2026-11-10T12:00:00Z,100,sale ENGLAND

platform,campaign,spend
meta,sale ENGLAND,10
meta,sale SCOTLAND,50
```

- **The right answer** is two rows: Scotland's spends 50.00 for a real return of 0.00, and England's 10.00 for 10.00. The names look different, and NOTES.md's rule 9 counts each row of spend in its own campaign. The flags of Germany and France do give that answer.
- **The program** gives no warning, and shows one row, `sale` with a plain black flag, that spends 60.00 for a real return of 1.66. So the campaign that loses money can't be seen. `--details` has the black flag too. The platform's row and the Total are right.

### What was tried, on the built program

- 10,000 random shops against a separate model, for what the first review didn't compare: every cell of `--details`, the headline, all nine steps, and the tables on pairing, tax and shipping, and click times. All agreed. They had up to five platforms with their own windows, times a microsecond from each limit, odd offsets, years from 1 to 9999, and rows and columns shuffled in several files.
- 10,000 runs on the sample with a few bytes damaged. Each gave either its output, or exit 2 with a message and nothing else.
- 41,000 references made of quotes, separators and formula signs, read back from `--details`. Names in Greek, Hebrew, Japanese and emoji. Line numbers in refusals, after blank lines and cells that span lines.
- 4.5 GB of orders through a pipe, 20,000 files, 200,000 columns, cells of 400,000 characters, and one name of 8,000 letters among 100,000 campaigns. None took over 6 seconds.
- A slow reader, a closed output, an interrupt, swapped files, and a file name that isn't UTF-8.

### For the owner to decide

Each of these was seen. They follow the rules as written, but could mislead a user.

1. **Prices that differ by just the shipping can hide a sale that's claimed twice.** An order of 20.00 is placed at 12:00, and one of 25.00 at 12:09, each with 5.00 of shipping. Google names the first. Meta, which includes shipping, claims it too, as 25.00 at 12:00 with no reference. They should earn 10.00 each, and do with `--tolerance 1m`. By default, meta is given the second order, so they earn 20.00 and 25.00, and nothing is shared. The only sign is `unclear` beside Shipping, and a repeat of meta's claim at 12:11 turns that to `no`.
   - More data doesn't help. In a week of 20,000 such orders, 1,000 claims, each at the very second of its own order, earned 25,000.00 in place of 20,000.00. Should nearness in time count in inferring a habit?
2. **A true repeat can earn even when it's nearer to its own order.** With orders of 100.00 at 12:00 and 12:09, meta claims the first twice at 12:00, with no reference, for clicks at 10:00 and 11:00. It earns 200.00, with no duplicate. README.md warns only of a repeat that's nearer to the other order.
3. **A claim of 0.00 can take a campaign's credit.** Two claims name an order of 100.00, with the same times: 0.00 for campaign `a`, and 100.00 for `b`. The lowest value wins the tie, so `a` earns 100.00 and `b` earns nothing. Should the value that fits the order win?
4. **A reference wins even where the claim can hardly be for that order.** A claim of 7.50 that was converted five days before the order it names was placed earns all of its 100.00, and shows as understated. Another shop's claims could do that, if the two shops' order numbers overlap.
5. **Ignoring case also respells some names.** `Maße` is shown as `masse`, and is one campaign with `Masse`. `Προσφορές` is shown as `προσφορέσ`, and is separate from its usual capitals, `ΠΡΟΣΦΟΡΕΣ`.
