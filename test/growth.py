#!/usr/bin/env python3
"""Checks that rows which have a lot in common don't make the built program much slower."""
from itertools import product

from helpers import CLAIMS_HEADER, ORDERS_HEADER, run, write_csv

ROWS = 100_000

# A search that's quadratic takes some 20 times as long as an ordinary shop of this size.
MAX_SLOWDOWN = 6


def stamp(hour, micros):
    return f"2026-11-10T{hour}:00:00.{micros:06}Z"


# Each row has values of its own, apart from those that are named in `shared`. With "unknown", the
# shop has none of the references, so the claims are paired by time and value.
def write_shop(shared):
    orders, claims = [], []
    for row in range(ROWS):
        platform = 0 if "platform" in shared else row
        reference = 0 if "reference" in shared else row
        prefix = "unknown" if "unknown" in shared else ""
        clicked = stamp(11, 0 if "click" in shared else row)
        placed = stamp(12, 0 if "time" in shared else row)
        price = 0 if "price" in shared else row
        orders.append(f"{row},{placed},{price},,,")
        claims.append(f"p{platform},{prefix}{reference},{clicked},{placed},{price}")

    write_csv("orders.csv", ORDERS_HEADER, orders)
    write_csv("claims.csv", CLAIMS_HEADER, claims)


def seconds_for(shared):
    write_shop(shared)
    _, seconds = run("--details")
    return seconds


ordinary = seconds_for(["platform"])
choices = ["platform", "reference", "unknown", "click price", "time"]
for chosen in product(*[["", choice] for choice in choices]):
    shared = " ".join(chosen).split()
    slowdown = seconds_for(shared) / ordinary
    assert slowdown <= MAX_SLOWDOWN, f"rows that share {shared} take {slowdown:.0f} times as long"
