#!/usr/bin/env python3
"""Runs the built program on a large shop whose story is known, and checks each total.

Takes the number of ordinary orders as an optional argument.
"""
import csv
import random
import sys
from collections import Counter
from datetime import datetime, timezone

from helpers import CLAIMS_HEADER, ORDERS_HEADER, amount, number_in, run, write_csv

ORDERS = int(sys.argv[1]) if len(sys.argv) > 1 else 100_000
START = 1_794_312_000
DAY = 86_400

# The report's lines, and what the details call them.
AMOUNT_COLUMNS = {
    "Claimed revenue": "claimed",
    "Duplicates": "duplicates",
    "Claims with no order": "no_order",
    "Claims with no click": "no_click",
    "Outside the click window": "outside_window",
    "Tax and shipping": "tax_and_shipping",
    "Values overstated": "overstated",
    "Values understated": "understated",
    "Credit shared with other platforms": "shared",
    "Refunds": "refunds",
    "Earned by the platforms": "earned",
}
PAIRINGS = {"By order reference": "reference", "By time and value": "time_and_value", "With no order": ""}

rng = random.Random(1)
orders, claims, expected = [], [], Counter()


def stamp(seconds):
    return datetime.fromtimestamp(seconds, timezone.utc).isoformat()


def after_refunds(goods, tax, refunded):
    return max(goods * (goods + tax - refunded) // (goods + tax), 0)


def add_order(reference, placed, goods, tax, shipping, refunded):
    amounts = ",".join(amount(cents) for cents in (goods, tax, shipping, refunded))
    orders.append(f"#{reference},{stamp(placed)},{amounts}")
    expected["Real revenue"] += after_refunds(goods, tax, refunded)


def add_claim(platform, reference, clicked, converted, value, written_off=None):
    click = stamp(clicked) if clicked else ""
    claims.append(f"{platform},{reference},{click},{stamp(converted)},{amount(value)}")
    expected["Claimed revenue"] += value
    if written_off:
        expected[written_off] -= value


def add_ordinary_order(number):
    placed = START + number * 60
    goods = rng.randrange(1000, 50_000)
    tax, shipping, refunded = goods // 5, rng.choice([0, 495]), rng.choice([0, 0, 0, 500, goods])
    add_order(number, placed, goods, tax, shipping, refunded)

    earners = 0
    platforms = [("google", number, 0), ("meta", "", tax + shipping), ("tiktok", f"t{number}", tax)]
    for platform, reference, extras in platforms:
        story = rng.choice(["silent"] * 5 + ["good", "good", "twice", "late", "seen", "made up"])
        clicked, converted, value = placed - rng.randrange(7 * DAY), placed + 3, goods + extras
        if story in ("good", "twice"):
            add_claim(platform, reference, clicked, converted, value)
            expected["Tax and shipping"] -= extras
            earners += 1
        if story == "twice":
            add_claim(platform, reference, clicked, converted + 9, value, "Duplicates")
        if story == "late":
            add_claim(platform, reference, placed - 8 * DAY, converted, value, "Outside the click window")
        if story == "seen":
            add_claim(platform, reference, None, converted, value, "Claims with no click")
        if story == "made up":
            add_claim(platform, "", clicked, converted, 999, "Claims with no order")

    kept = after_refunds(goods, tax, refunded)
    if earners:
        expected["Credit shared with other platforms"] -= goods * (earners - 1)
        expected["Refunds"] -= goods - kept
        expected["Earned by the platforms"] += kept
    else:
        expected["Orders that no platform earned"] += kept


# Tickets at one price in one second, claimed with no references. A search that walked past the
# orders already taken would need quadratic time here.
def add_rush(count):
    placed = START - DAY
    for number in range(count):
        add_order(f"rush{number}", placed, 900, 0, 0, 0)
        add_claim("meta", "", placed - 1 - number / 10, placed + 1, 900)
        expected["Earned by the platforms"] += 900


def cells_of(report, label):
    [line] = [line for line in report if line.startswith(label)]
    return line[len(label):].split()


for number in range(ORDERS):
    add_ordinary_order(number)
add_rush(ORDERS // 2)
rng.shuffle(orders)
rng.shuffle(claims)
write_csv("orders.csv", ORDERS_HEADER, orders)
write_csv("claims.csv", CLAIMS_HEADER, claims)

lines, _ = run()
report = [line.strip() for line in lines]
for label, cents in expected.items():
    total = number_in(cells_of(report, label)[-1])
    assert total == cents, f"{label}: expected {cents}, but got {total}"

lines, _ = run("--details")
details = list(csv.DictReader(lines))
assert len(details) == len(claims)

for at, platform in enumerate(cells_of(report, "How the claims were paired")):
    rows = [row for row in details if row["platform"] == platform]
    for label, column in AMOUNT_COLUMNS.items():
        total = sum(number_in(row[column]) for row in rows)
        assert total == number_in(cells_of(report, label)[at]), f"{label}: {platform}'s rows add up to {total}"

    for label, way in PAIRINGS.items():
        count = sum(row["paired_by"] == way for row in rows)
        assert count == number_in(cells_of(report, label)[at]), f"{label}: {platform} has {count} rows"
