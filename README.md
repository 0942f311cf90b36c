# Sales Claimed Twice

Advertising platforms together often report more sales than a shop ever made. This command pairs the sales that they claim with the shop's orders, and shows step by step why the two differ. If you tell it what the advertising cost, it also shows what each campaign really returned.

## Try it

Build it, and run it on the sample shop's orders and two platforms' claims:

    stet release -o out/claimed-twice
    out/claimed-twice sample/orders.csv sample/google.csv sample/meta.csv

```text
The platforms claim 1,589.39, which is 1,043.57 more than the 545.82 really sold.

From claimed to real revenue           google     meta     Total
Claimed revenue                        848.99   740.40  1,589.39
  Duplicates                          -200.00     0.00   -200.00
  Claims with no order                 -99.00     0.00    -99.00
  Claims with no click                   0.00  -180.00   -180.00
  Outside the click window             -64.99     0.00    -64.99
  Tax and shipping                       0.00  -105.90   -105.90
  Values overstated                    -15.00     0.00    -15.00
  Values understated                     0.00     0.00      0.00
  Credit shared with other platforms  -160.00  -160.00   -320.00
  Refunds                              -33.33  -122.34   -155.67
Earned by the platforms                276.67   172.16    448.83
  Orders that no platform earned                          +96.99
Real revenue                                              545.82

How the claims were paired  google  meta
  By order reference             5     3
  By time and value              0     2
  With no order                  1     0

What the values include  google  meta
  Tax                        no   yes
  Shipping                   no   yes
  Claims that fit this        4     5

Time from click to order         google    meta
  Allowed                            7d      7d
  Median                        14h 15m  1h 30m
  Longest                    21d 1h 30m      3d
  Claims that were too late           1       0
  Clicks after the order              0       0
```

The first table starts at what each platform claimed, and takes off each kind of excess until it reaches what the shop really sold. The other three show how the claims were paired with orders, whether each platform counts tax and shipping, and how long after a click it takes credit.

Add a file of spend, and the report ends with one more table:

    out/claimed-twice sample/orders.csv sample/google.csv sample/meta.csv --spend sample/spend.csv

```text
Return on spend   Spend   Claimed  Earned  Earned alone  Claimed return  Real return
google           132.50    848.99  276.67        150.00            6.40         2.08
  shopping        90.00    363.99   66.67          0.00            4.04         0.74
  brand           42.50    485.00  210.00        150.00           11.41         4.94
meta             193.00    740.40  172.16         45.50            3.83         0.89
  retargeting    138.00    569.00  126.66          0.00            4.12         0.91
  prospecting     30.00    171.40   45.50         45.50            5.71         1.51
  video           25.00      0.00    0.00          0.00            0.00         0.00
Total            325.50  1,589.39  448.83        195.50            4.88         1.37
```

Google's shopping campaign claims four times its cost, and earns less than it cost.

## Your own files

Give one file of orders, and then one or more files of claims. Each is UTF-8 CSV with a header, which must have every column below but `campaign`.

The file of orders has a row for each order.

| Column | What it holds |
|-|-|
| `order_ref` | The order's reference, which no other order may have |
| `placed_at` | When the shop took the order |
| `subtotal` | The goods, after discounts and before tax and shipping |
| `tax`, `shipping`, `refunded` | Those amounts, where an empty cell means 0 |

A file of claims has a row for each sale that a platform reports.

| Column | What it holds |
|-|-|
| `platform` | Who claims the sale |
| `order_ref` | The order's reference, which may be empty |
| `clicked_at` | When the ad was clicked, or nothing if there was no click |
| `converted_at` | When the platform says that the sale was made |
| `value` | What the platform says that it was worth |
| `campaign` | The campaign's name, which is read only with `--spend` |

A file of spend may have many rows for a campaign, and they add up, even if they're identical. Every platform that has claims needs a row, if only of 0. One that has only spend appears under Return on spend alone.

| Column | What it holds |
|-|-|
| `platform` | Who was paid |
| `spend` | How much was paid |
| `campaign` | The campaign's name |

Amounts look like `1234.50`. Times need an offset, as in `2026-11-03T14:05:00Z` or `2026-11-03 15:05:00+01:00`. Other columns and blank lines are ignored.

The names of platforms and campaigns ignore case, and are shown in lower case. A campaign that's missing or empty is called `(no campaign)`. Two platforms' campaigns are separate, even under one name.

## Options

| Option | What it does |
|-|-|
| `--window 30d` | Sets the time allowed from a click to an order. The default is `7d`. The units are `d`, `h`, `m` and `s`. |
| `--window meta=1d` | Sets it for one platform, and is refused if that has no claims. Repeat it for others. |
| `--tolerance 1h` | Sets how far a claim may be from an order that it's paired with by time. The default is `10m`. If it's given more than once, the last wins. |
| `--spend FILE` | Reads what each campaign cost, and shows its return. Repeat it for more files. |
| `--fee 15%` | Adds an agency's fee to the spend, whose column is then `Spend with fee`. It's from `0%` to `100%`, with the `%` and at most two digits after the point. It needs `--spend`, can be given only once, and changes nothing in `--details`. |
| `--details` | Prints CSV in place of the report, with each claim's order, verdict and steps. With `--spend`, its campaign comes last. |

The command exits with 0 after a report, 2 for a wrong option or file, and 3 if its output was lost. It only reads the files that you name.

## How it decides

1. **Tax and shipping.** A platform may claim an order's goods alone, or with tax, shipping or both. Whichever fits most of its claims to the cent is taken as its *habit*. If several fit equally many, the one with the least total distance wins. That's the time from each claim that fits to its nearest fitting order, claimed or not, where a claim that names one of the shop's orders adds nothing. Since that's a guess, the report says `unclear` wherever the tied habits disagree.
2. **Pairing.** A claim goes with the order that it names. Failing that, it goes with an order that *fits* it: one that's within the tolerance and has exactly its value, given that habit. It prefers the nearest that its platform hasn't claimed, unless it looks like a repeat of an earlier claim, by sharing its reference or its click time.
3. **Verdicts.** A *good claim* has an order and a click, and the order came within the window after that click, and not before it. Of a platform's good claims on one order, the one with the latest click is kept, and the others are duplicates. A claim earns nothing if it has no order, has no click, is outside the window or is a duplicate. It's written off whole, for the first of those reasons that applies.
4. **Refunds.** A refund falls on goods and tax in proportion, and on shipping last. So an order's value after refunds is subtotal × (subtotal + tax − refunded) ÷ (subtotal + tax), rounded down to a cent, and never below 0. With a subtotal of 0 it's 0.
5. **Credit.** The platforms that have a good claim on an order share its value after refunds equally. Real revenue is that value for all the orders, whether or not a platform earned them. So both are goods only, whatever a platform includes in its claims.
6. **Returns.** A campaign claims and earns what its claims do. All of the above is decided by platform, so if two of a platform's campaigns have good claims on one order, the claim that's kept gets the whole share. Earned alone comes from orders on which no other platform has a good claim. The returns are Claimed and Earned divided by Spend, rounded down, or `-` if Spend is 0. Campaigns are listed by highest spend and then by name, unless `(no campaign)` is their platform's only one.
7. **Fee.** The whole period's spend is raised by the percentage, to the nearest cent, and half a cent rounds up. The returns are divided by the figure that's shown, and the rows keep their order. Where the nearest cents wouldn't add up, the Total keeps its own, and some platforms or campaigns are rounded the other way, so that the rows add up. At 15%, two campaigns of 0.10 show 0.12 and 0.11, which make 0.23.

NOTES.md has the finer rules, such as how ties are broken.

## What it refuses

A row that can't be understood stops the run, with its file and line. These stop it too:

- An amount has an exponent, such as `1.2E+3`, which a spreadsheet may have rounded. Or it has exactly three digits after its point, such as `19.990`, where the point may mark thousands. `120.0000` is fine.
- A heading is repeated, and the run reads that column.
- With `--spend`, a file of claims or spend has no `campaign` column, but has a heading that contains `campaign` in any case, such as `Campaign name`. Rename that column, or remove it.
- Two files of claims, or two of spend, have the same bytes and at least one row.
- A cell in an ignored column looks like the rows between two ditto marks (`"`), which CSV turns into one cell. Notes and addresses may span lines, so such a cell is refused only if it also begins with a comma or a line break, ends with either, and holds at least as many commas as separate the header's columns.

## Limits

### What it can't check in your files

- The orders, claims and spend must all be for the same period, and in one currency.
- Files that merely overlap aren't noticed, so export periods that don't. A row that's in two files counts twice. That inflates a campaign's spend, or what a platform claimed, mostly as duplicates.
- An export's total rows must be removed, or they count as more spend.
- A file that's cut short may not be noticed. If it stops at the end of a row, or inside a row's last cell, what's left can still be valid.
- Some stray quotes in an ignored column can hide rows, with no warning. That happens if the first has text or a space after it, as in `"same`, or the second has either before it, as in `6"`, or if they're spread over several columns so that no cell has enough commas to be refused.
- A renamed campaign counts as two.
- Ignoring case respells some names, so `Maße` is shown as `masse`, and is the same as `Masse`. It can also split a Turkish or Greek name in two: `İndirim` is separate from `indirim`, and `Προσφορές` from `ΠΡΟΣΦΟΡΕΣ`.

### Where it can guess wrong

- A habit can be wrong where prices differ by just the tax or the shipping, and a platform reports so late that other customers' orders are nearer than its own. And distance only settles ties, so a wrong habit that fits one more claim wins, however far off its orders are.
- Among orders of one price in the same few minutes, pairing is a good guess and no more. A true repeat can earn, if it's nearer to another customer's order. A repeat that shares neither a reference nor a click time can earn another order, even a farther one.
- If a platform reports late, its claim can go with the wrong order, or be called a duplicate. So give the shortest `--tolerance` that covers the platforms' delay in reporting a sale.
- A refund of shipping alone can't be told from one of goods, so it lowers the order's value too.

### What it doesn't do

- A return is revenue, not profit, and it doesn't show that an ad caused the sale.
- One `--fee` percentage covers all the platforms, and a flat retainer isn't covered.
- It can't work on more than fits in memory. A run on 2.25 million orders, 3.6 million claims and 3 million rows of spend takes about half a minute and 2.5 GB.

## What's proved

The proofs are about the figures that are worked out. They assume what Stet's own libraries claim, and say nothing of a run that crashes or runs out of memory.

These are proved of the files:

- A file that's accepted gives as many orders, claims or amounts of spend as it has rows, and no two orders have one reference. Blank lines aren't rows, and nor are the further lines of a quoted cell.
- Once a file has been refused, as unreadable, wrong, given twice or a copy, no report is printed. Nor is one once a platform has been refused for having no spend, or a fee has been refused.

These are proved for any orders and claims, once they've been read:

- Each order and each claim is counted once. A claim keeps its own platform, reference, times and value.
- No other habit on tax and shipping fits more of a platform's claims than the one that it's given. A claim fits a habit if it has the value of the order that it names, or names none of the shop's and has the value of one within the tolerance. Measuring the distances that settle a tie is only tested.
- A claim that names one of the shop's orders is judged on that order. Any other is judged on no order, or on one that's within the tolerance and has exactly its value, given its platform's habit on tax and shipping. That such an order is found whenever there is one is only tested.
- A claim that's paired by time and value never passes over a nearer order that fits, unless its platform has another claim on that order. That other claim names the order, or has the same or an earlier `converted_at`.
- A claim earns nothing if it has no click, if the order came before the click, or if the order came later than its platform's allowed time.
- A claim is written off for having no click, or for being outside the window, only if that's so. It's a duplicate only if it's a good claim and another from its platform earned the order.
- An order's value after refunds is exactly what the formula above gives, even for the largest amounts. It never exceeds the subtotal, and never rises when more is refunded.
- The credit shared for an order never exceeds its value after refunds. All of that value is shared out if the order has a good claim. No platform earns twice from it, and the shares differ by a cent at most. The Refunds step is never above 0.
- A claim's money goes in its own platform's column, in the steps that its verdict calls for.
- The steps add up exactly in cents, from the sum of all the claims to the sum of all the orders after refunds. So do each platform's steps, from what it claimed to what it earned, and the platforms' columns add up to the total.
- `--details` works out one row for each claim, and each platform's rows add up to its column.

These are proved of the figures behind Return on spend:

- In each of the four columns of money, campaigns add up to their platform, and platforms to the total, exactly in cents.
- Each row of spend and each claim is counted once, in its own campaign.
- Each platform's Claimed and Earned are the same as in the steps.
- A campaign earns just the shares of its own good claims. Its Earned alone is the part from orders on which no other platform has a good claim, and never exceeds its Earned.
- Dividing revenue by spend rounds down to a hundredth, so it gives less than 1.00 exactly when the revenue is less than the spend.

These are proved of adding a fee to those figures:

- The four columns still add up, and Claimed, Earned and Earned alone don't change.
- Each spend is raised by the percentage, and is less than a cent from exact.
- The Total is rounded to the nearest cent. So are the platforms, if they would then add up to the Total, and a platform's campaigns, if they would then add up to that platform.
- No cost is lower than it is without the fee, and what cost nothing still costs nothing. The same revenue divided by a higher cost never gives a higher return.

## What's only tested

- **Reading the files is tested** on examples and on random, untidy files, some with a spoiled cell or with stray quotes. That covers finding each column by its heading, reading each cell as the right value, giving names that read the same one spelling, and refusing a wrong heading, cell or quote.
- **The command itself is tested** on examples, random sets of files and random shops. That covers reading the options, passing on the fee and every file's rows, and noticing that a file is given twice or is a copy, or that a platform has no spend.
- **The finer decisions are compared with a slow, plain model** of the rules, on random shops. They are the distances that settle a tie between habits, finding an order whenever one fits, recognizing a repeat, preferring an unclaimed order and breaking ties. So are which of a platform's claims is kept, how a refund is divided among platforms, and who gets the odd cents of an order or a fee.
- **What's printed is read back,** added up and compared with the model. That covers putting each figure in its place, the counts, the answers on tax and shipping, the click times, the order of the rows under Return on spend, and that the returns shown use the spend shown.
- **Random shops are run twice** to show that the order of the rows changes no figure, and that campaigns, spend and a fee change no other table.
- **Large inputs go through the built program.** A large shop, and 100,000 campaigns of the largest amounts, have to give their known answers.

## Working on it

`stet prove --thorough` checks the proofs, and `stet test --thorough --scripts` runs the tests. Start reading at src/main.stet, which reads the files, and src/audit.stet, which goes from orders and claims to the figures. A module's tests are beside it. Those of the whole command are in src/scenes/, by subject, and the plain model is src/model.tests. The scripts in test/ try the built program.
