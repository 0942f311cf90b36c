# Sales Claimed Twice

Advertising platforms together often report more sales than a shop ever made. This command pairs their claims with the shop's orders, and steps from claimed revenue to real revenue.

Build it with `stet release -o out/claimed-twice`, and try it on the sample:

    out/claimed-twice sample/orders.csv sample/google.csv sample/meta.csv

```text
The platforms claim 1,589.39, which is 1,043.57 more than the 545.82 really sold.

From claimed to real revenue           google     meta     Total
Claimed revenue                        848.99   740.40  1,589.39
  Duplicates                          -200.00     0.00   -200.00
  Claims with no order                 -99.00     0.00    -99.00
  Claims with no click                   0.00  -180.00   -180.00
  Outside the click window             -64.99     0.00    -64.99
  Tax and shipping                       0.00  -105.90   -105.90
  Values overstated                    -15.00     0.00    -15.00
  Values understated                     0.00     0.00      0.00
  Credit shared with other platforms  -160.00  -160.00   -320.00
  Refunds                              -33.33  -122.34   -155.67
Earned by the platforms                276.67   172.16    448.83
  Orders that no platform earned                          +96.99
Real revenue                                              545.82

How the claims were paired  google  meta
  By order reference             5     3
  By time and value              0     2
  With no order                  1     0

What the values include  google  meta
  Tax                        no   yes
  Shipping                   no   yes
  Claims that fit this        4     5

Time from click to order         google    meta
  Allowed                            7d      7d
  Median                        14h 15m  1h 30m
  Longest                    21d 1h 30m      3d
  Claims that were too late           1       0
  Clicks after the order              0       0
```

Add `--spend sample/spend.csv`, and the report ends with one more table:

```text
Return on spend   Spend   Claimed  Earned  Earned alone  Claimed return  Real return
google           132.50    848.99  276.67        150.00            6.40         2.08
  shopping        90.00    363.99   66.67          0.00            4.04         0.74
  brand           42.50    485.00  210.00        150.00           11.41         4.94
meta             193.00    740.40  172.16         45.50            3.83         0.89
  retargeting    138.00    569.00  126.66          0.00            4.12         0.91
  prospecting     30.00    171.40   45.50         45.50            5.71         1.51
  video           25.00      0.00    0.00          0.00            0.00         0.00
Total            325.50  1,589.39  448.83        195.50            4.88         1.37
```

Google's shopping campaign claims four times its cost, and earns less than it cost. But a return is revenue, not profit, and it doesn't show that an ad caused the sale.

| Option | What it does |
|-|-|
| `--window 30d` | Sets the time allowed from a click to an order. The default is `7d`. The units are `d`, `h`, `m` and `s`. |
| `--window meta=1d` | Sets it for one platform. Repeat it for others. |
| `--tolerance 1h` | Sets how far a claim may be from an order that it's paired with by time. The default is `10m`. If it's given more than once, the last wins. |
| `--spend FILE` | Reads what each campaign cost, and shows its return. Repeat it for more files. |
| `--fee 15%` | Adds an agency's fee to the spend, whose column is then `Spend with fee`. It's from `0%` to `100%`, with the `%` and at most two digits after the point. It needs `--spend`, can be given only once, and changes nothing in `--details`. |
| `--details` | Prints CSV in place of the report, with each claim's order, verdict and steps. With `--spend`, its campaign comes last. |

One `--fee` percentage covers all the platforms. A flat retainer isn't covered.

It exits with 0 after a report, 2 for a wrong option or file, and 3 if its output was lost. It only reads the files that you name.

## The files

Give one file of orders, and then one or more of claims, all for the same period and in one currency. They're UTF-8 CSV with a header, which must have every column below but `campaign`. Other columns are ignored, and a repeated heading is refused only if the run reads that column. Amounts look like `1234.50`, and times need an offset, as in `2026-11-03T14:05:00Z` or `2026-11-03 15:05:00+01:00`. A row that can't be understood stops the run, with its file and line. So does an amount that has an exponent, such as `1.2E+3`, which a spreadsheet may have rounded, or exactly three digits after its point, such as `19.990`, where the point may mark thousands. `120.0000` is fine.

A cell in an ignored column may span lines, as notes and addresses do. But two ditto marks (`"`) would turn the rows between them into one cell. So such a cell is refused if it begins with a comma or a line break, ends with either, and holds at least as many commas as separate the header's columns. Other stray quotes in an ignored column can still hide rows, with no warning. That happens if the first has text or a space after it, as in `"same`, or the second has either before it, as in `6"`, or if they're spread over several columns so that no cell has that many commas.

A file that's cut short may not be noticed. If it stops at the end of a row, or inside a row's last cell, what's left can still be valid.

Two claims files that have the same bytes and at least one claim are refused. Files that merely overlap aren't noticed, so export periods that don't: a row that's in two files counts as two claims, which inflates what its platform claimed, mostly as duplicates.

| Orders | |
|-|-|
| `order_ref` | The order's unique reference |
| `placed_at` | When the shop took the order |
| `subtotal` | The goods, after discounts and before tax and shipping |
| `tax`, `shipping`, `refunded` | Each may be empty, for 0 |

| Claims | |
|-|-|
| `platform` | Who claims the sale |
| `order_ref` | The order's reference. It may be empty |
| `clicked_at` | When the ad was clicked. It's empty if there was no click |
| `converted_at` | When the platform says that the sale was made |
| `value` | What the platform says that it was worth |
| `campaign` | Optional, and read only with `--spend` |

| Spend | |
|-|-|
| `platform` | Who was paid |
| `spend` | How much |
| `campaign` | Optional |

Files of spend are read and refused by the same rules as files of claims. A campaign's rows add up, even identical ones, so these mustn't overlap either. Every platform that has claims needs a row, if only of 0. One that has only spend appears under Return on spend alone, and can't have a `--window`. Platforms' and campaigns' names ignore case, and are shown in lower case. A missing or empty campaign is `(no campaign)`, and two platforms' campaigns are separate even under one name.

With `--spend`, a file of claims or spend is refused if it has no `campaign` column, but has a heading that contains `campaign` in any case, such as `Campaign name`. Rename that column, or remove it.

The program can't check these:

- Spend must be for the same period as the orders and claims, and in the same currency.
- An export's total rows must be removed, or they count as more spend.
- A renamed campaign counts as two.

## How it decides

1. **Tax and shipping.** A platform may claim an order's goods alone, or with tax, shipping or both. Whichever fits most of its claims to the cent is taken as its habit. Of habits that fit equally many, it's the one with the least total distance, which is the time from each claim that fits to its nearest fitting order, claimed or not. A claim that names one of the shop's orders adds no distance. That's a guess, so the report says `unclear` wherever those habits disagree. It can be wrong where prices differ by just the tax or the shipping, and a platform reports so late that other customers' orders are nearer than its own. And distance only settles ties: a wrong habit that fits one more claim wins, however far off its orders are.
2. **Pairing.** A claim goes with the order that it names. Failing that, it goes with the nearest order within the tolerance that has exactly its value, given that habit, and prefers one that its platform hasn't claimed. If it shares a reference or a click time with an earlier claim, it looks like a repeat, and goes with that claim's order unless an unclaimed one is strictly nearer. That's a good guess and no more, among orders of one price in the same few minutes. A true repeat can earn, if it's nearer to another customer's order. A repeat that shares neither a reference nor a click time can earn another order, even a farther one. And a platform that reports late is still misjudged at times: its claim can go with the wrong order, or be called a duplicate. So give the shortest `--tolerance` that covers the platforms' delay in reporting a sale.
3. **Verdicts.** A claim earns nothing if it has no order, has no click, is outside the window, or is its platform's second good claim on the order. It's written off whole, for the first of those reasons that applies.
4. **Refunds.** A refund falls on goods and tax in proportion, and on shipping last. So an order's value after refunds is subtotal × (subtotal + tax − refunded) ÷ (subtotal + tax), rounded down to a cent, and never below 0. With a subtotal of 0 it's 0. A refund of shipping alone can't be told from one of goods, so it lowers that value too.
5. **Credit.** The platforms that are left share the order's value after refunds equally. Real revenue is that value for all the orders, whether or not a platform earned them. So both are goods only, whatever a platform includes in its claims.
6. **Returns.** A campaign claims and earns what its claims do. All of the above is decided by platform, so if two of a platform's campaigns have good claims on one order, the claim that's kept gets the whole share. That's the one with the latest click, and of claims that differ only in campaign, the one whose campaign sorts first. Earned alone comes from orders on which no other platform has a good claim. The returns are Claimed and Earned divided by Spend, rounded down, or `-` if Spend is 0. Campaigns are listed by highest spend and then by name, unless `(no campaign)` is their platform's only one.
7. **Fee.** The whole period's spend is raised by the percentage, to the nearest cent, and half a cent rounds up. The returns are divided by the figure that's shown, and the rows keep their order. Where the nearest cents wouldn't add up, the Total keeps its own, and some platforms or campaigns are rounded the other way, so that the rows add up. At 15%, two campaigns of 0.10 show 0.12 and 0.11, which make 0.23.

NOTES.md has the finer rules.

## What's proved, and what's tested

The proofs are about the figures that are worked out. Reading the cells and the options, and printing each figure in its place, are only tested.

Proved of the files:

- A file that's accepted gives as many orders, claims or amounts of spend as it has rows, and no two orders have one reference. Blank lines aren't rows, and nor are the further lines of a quoted cell.
- Once a file has been refused, as unreadable, wrong, given twice or a copy, no report is printed. Nor is one once a platform has been refused for having no spend, or a fee has been refused.

Proved, for any orders and claims once they've been read:

- Each order and each claim is counted once. A claim keeps its own platform, reference, times and value.
- No other habit on tax and shipping fits more of a platform's claims than the one that it's given. A claim fits a habit if it has the value of the order that it names, or names none of the shop's and has the value of one within the tolerance. Measuring the distances that settle a tie is only tested.
- A claim that names one of the shop's orders is judged on that order. Any other is judged on no order, or on one that's within the tolerance and has exactly its value, given its platform's habit on tax and shipping. That such an order is found whenever there is one is only tested.
- A claim that's paired by time and value never passes over a nearer order that fits, unless its platform has another claim on that order. That other claim names the order, or has the same or an earlier `converted_at`.
- A claim earns nothing if it has no click, if the order came before the click, or if the order came later than its platform's allowed time. Any other claim on an order is called a good claim.
- A claim is written off for having no click, or for being outside the window, only if that's so. It's a duplicate only if it's a good claim and another from its platform earned the order.
- An order's value after refunds is exactly what the formula above gives, even for the largest amounts. It never exceeds the subtotal, and never rises when more is refunded.
- The credit shared for an order never exceeds its value after refunds. All of that value is shared out if the order has a good claim. No platform earns twice from it, and the shares differ by a cent at most. The Refunds step is never above 0.
- A claim's money goes in its own platform's column, in the steps that its verdict calls for.
- The steps add up exactly in cents, from the sum of all the claims to the sum of all the orders after refunds. So do each platform's steps, from what it claimed to what it earned, and the platforms' columns add up to the total.
- `--details` works out one row for each claim, and each platform's rows add up to its column.

Proved of the figures behind Return on spend:

- In each of the four columns of money, campaigns add up to their platform, and platforms to the total, exactly in cents.
- Each row of spend and each claim is counted once, in its own campaign.
- Each platform's Claimed and Earned are the same as in the steps.
- A campaign earns just the shares of its own good claims. Its Earned alone is the part from orders on which no other platform has a good claim, and never exceeds its Earned.
- Dividing revenue by spend rounds down to a hundredth, so it gives less than 1.00 exactly when the revenue is less than the spend.

Proved of adding a fee to those figures:

- The four columns still add up, and Claimed, Earned and Earned alone don't change.
- Each spend is raised by the percentage, and is less than a cent from exact.
- The Total is rounded to the nearest cent. So are the platforms, if they would then add up to the Total, and a platform's campaigns, if they would then add up to that platform.
- No cost is lower than it is without the fee, and what cost nothing still costs nothing. The same revenue divided by a higher cost never gives a higher return.

The proofs assume what Stet's own libraries claim, and say nothing of a run that crashes or runs out of memory. They stop short of the jobs below, which are only tested.

| Only tested | How |
|-|-|
| Reading each cell as the right value, and refusing one that can't be understood | Examples, and random untidy files, read back whole or with one cell spoiled |
| Finding each column by its heading, and refusing one that's repeated or only mentions `campaign` | Random files with extra columns, and invisible characters in their headings |
| Giving names that read the same one spelling, and keeping the flags of England, Scotland and Wales | Names spelled at random, and random shops that must print the same with other flags |
| Noticing ditto marks in any column, and other stray quotes in the columns that are read | Random files with ditto marks, stray quotes, or notes that span lines |
| Reading the options, passing every file's rows on, and noticing that a file is given twice or is a copy, or that a platform has no spend | Examples, and random sets of files. Random shops also go through the whole command, in several files |
| The distances that settle a tie between habits | A plain model on random shops, and honest claims on orders whose prices differ by just the tax or shipping |
| Finding an order by time and value whenever one fits, recognizing a repeat, otherwise preferring an unclaimed order, and breaking ties | The plain model, and a large shop with known answers |
| Which of a platform's claims is kept, who gets the odd cents, and how a refund is divided among platforms | The plain model |
| Laying the figures out as the report and the details | The output for random shops is read back, added up and compared with the model. The large shop's is added up too |
| That the order of the rows changes no figure | Random shops are run with their rows shuffled |
| That campaigns and spend change no figure in the other tables | Random shops are run with and without them |
| Listing and ordering the rows of Return on spend, and putting each figure in its place | The table for random shops is compared with the model, and with the same rows shuffled. 100,000 campaigns of the largest amounts have known answers |
| Reading a fee's percentage, refusing a wrong one, and passing a right one on | Every allowed percentage is read, and examples go through the whole command |
| Which rows get a fee's odd cents, that the rows keep their order, that the returns shown use the spend shown, and that a fee changes no other table | Random shops are compared with the model, and run with and without a fee. The 100,000 campaigns are run with one too, and added up |
| The counts, the answers on tax and shipping, and the click times | The printed ones are compared with the model |

It holds everything in memory. 2.25 million orders with 3.6 million claims took about 27 seconds and 2.1 GB. With 100,000 campaigns and 3 million rows of spend, they took about 31 seconds and 2.5 GB. On a run with a million campaigns, a fee added about 2 seconds and no memory.
