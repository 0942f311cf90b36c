#!/usr/bin/env python3
"""Checks that rows which have a lot in common don't make the built program much slower."""
import os
import resource
import subprocess
from itertools import product

ROWS = 100_000

# A search that's quadratic takes some 20 times as long as an ordinary shop of this size.
MAX_SLOWDOWN = 6


def stamp(hour, micros):
    return f"2026-11-10T{hour}:00:00.{micros:06}Z"


# Each row has values of its own, apart from those that are named in `shared`. With "unknown", the
# shop has none of the references, so the claims are paired by time and value.
def write_shop(shared):
    with open("orders.csv", "w") as orders, open("claims.csv", "w") as claims:
        orders.write("order_ref,placed_at,subtotal,tax,shipping,refunded\n")
        claims.write("platform,order_ref,clicked_at,converted_at,value\n")
        for row in range(ROWS):
            platform = 0 if "platform" in shared else row
            reference = 0 if "reference" in shared else row
            prefix = "unknown" if "unknown" in shared else ""
            clicked = stamp(11, 0 if "click" in shared else row)
            placed = stamp(12, 0 if "time" in shared else row)
            price = 0 if "price" in shared else row
            orders.write(f"{row},{placed},{price},,,\n")
            claims.write(f"p{platform},{prefix}{reference},{clicked},{placed},{price}\n")


# This counts the processor's time, which a busy machine changes less than the clock's.
def seconds_for(shared):
    write_shop(shared)
    before = resource.getrusage(resource.RUSAGE_CHILDREN).ru_utime
    command = [os.environ["PROGRAM"], "orders.csv", "claims.csv", "--details"]
    subprocess.run(command, check=True, stdout=subprocess.DEVNULL)
    return resource.getrusage(resource.RUSAGE_CHILDREN).ru_utime - before


ordinary = seconds_for(["platform"])
choices = ["platform", "reference", "unknown", "click price", "time"]
for chosen in product(*[["", choice] for choice in choices]):
    shared = " ".join(chosen).split()
    slowdown = seconds_for(shared) / ordinary
    assert slowdown <= MAX_SLOWDOWN, f"rows that share {shared} take {slowdown:.0f} times as long"
