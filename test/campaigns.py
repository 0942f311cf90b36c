#!/usr/bin/env python3
"""Checks that the built program is exact and quick with many campaigns of the largest amounts."""
from helpers import ORDERS_HEADER, amount, number_in, run, write_csv

CAMPAIGNS = 100_000
MOST = 2**63 - 1
MAX_SLOWDOWN = 6  # compared with the same run without --spend


def row(label, spend, claimed, earned, alone):
    figures = [spend, claimed, earned, alone, claimed * 100 // spend, earned * 100 // spend]
    return [label, *map(amount, figures)]


# Each campaign is a platform, a name, the order that it claims, and its spend.
def check(campaigns, expected):
    write_csv("claims.csv", "platform,campaign,order_ref,clicked_at,converted_at,value", [
        f"{platform},{name},{order},2026-11-10T11:00:00Z,2026-11-10T12:00:00Z,{amount(MOST)}"
        for platform, name, order, _ in campaigns
    ])
    write_csv("spend.csv", "platform,campaign,spend", [
        f"{platform},{name},{amount(spend)}" for platform, name, _, spend in campaigns
    ])
    plain, ordinary = run()
    report, seconds = run("--spend", "spend.csv")
    assert report[:len(plain)] == plain
    assert [line.replace(",", "").split() for line in report[len(plain) + 2:]] == expected
    assert seconds <= MAX_SLOWDOWN * ordinary, f"--spend takes {seconds / ordinary:.0f} times as long"

    with_fee, seconds = run("--spend", "spend.csv", "--fee", "99.37%")
    assert with_fee[:len(plain)] == plain
    check_fee(with_fee[len(plain) + 2:], expected, 9937)
    assert seconds <= MAX_SLOWDOWN * ordinary, f"--fee takes {seconds / ordinary:.0f} times as long"


# The rate is in hundredths of a percent.
def check_fee(lines, without_fee, rate):
    assert len(lines) == len(without_fee)
    platforms = []
    for line, (label, *cells) in zip(lines, without_fee):
        spend, *revenues = [number_in(cell) for cell in cells[:4]]
        shown = line.replace(",", "").split()
        cost, exact = number_in(shown[1]), spend * (10_000 + rate)
        assert shown == row(label, cost, *revenues)
        assert abs(cost * 10_000 - exact) < 10_000, f"{label} is a cent or more from exact"
        if label == "Total":
            assert cost == (exact + 5000) // 10_000 == sum(whole for whole, _ in platforms)
        elif line.startswith(" "):
            platforms[-1][1].append(cost)
        else:
            platforms.append((cost, []))

    assert all(whole == sum(parts) for whole, parts in platforms)


numbers = range(1, CAMPAIGNS + 1)
write_csv("orders.csv", ORDERS_HEADER, [
    f"{number},2026-11-10T12:00:00Z,{amount(MOST)},,," for number in numbers
])

# One platform's campaigns each earn an order.
totals = [sum(numbers)] + [CAMPAIGNS * MOST] * 3
rows = [row(f"c{number}", number, MOST, MOST, MOST) for number in reversed(numbers)]
check(
    [("meta", f"c{number}", number, number) for number in numbers],
    [row("meta", *totals), *rows, row("Total", *totals)],
)

# Each campaign has a platform of its own, and they all share one order.
rows = []
for number in numbers:
    share = MOST // CAMPAIGNS + (number <= MOST % CAMPAIGNS)
    rows += [row(label, MOST, MOST, share, 0) for label in (f"p{number:06}", "brand")]
check(
    [(f"p{number:06}", "brand", 1, MOST) for number in numbers],
    [*rows, row("Total", CAMPAIGNS * MOST, CAMPAIGNS * MOST, MOST, 0)],
)
