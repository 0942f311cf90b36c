"""What the scripts share: writing files, formatting amounts, and running the built program."""
import os
import resource
import subprocess

ORDERS_HEADER = "order_ref,placed_at,subtotal,tax,shipping,refunded"
CLAIMS_HEADER = "platform,order_ref,clicked_at,converted_at,value"


def amount(cents):
    return f"{cents // 100}.{cents % 100:02}"


# A count, or an amount in cents.
def number_in(cell):
    return int(cell.replace(",", "").replace(".", ""))


def write_csv(name, header, rows):
    with open(name, "w") as file:
        file.writelines(f"{line}\n" for line in [header, *rows])


# Runs the program on orders.csv and claims.csv. Returns the lines that it printed, and the
# processor's time, which a busy machine changes less than the clock's.
def run(*options):
    before = resource.getrusage(resource.RUSAGE_CHILDREN).ru_utime
    command = [os.environ["PROGRAM"], "orders.csv", "claims.csv", *options]
    output = subprocess.run(command, check=True, stdout=subprocess.PIPE, text=True).stdout
    return output.splitlines(), resource.getrusage(resource.RUSAGE_CHILDREN).ru_utime - before
