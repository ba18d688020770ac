#!/usr/bin/env python3
"""Runs $PROGRAM on chains with a long list of products, of which each store sold few.

Each run's report, and its time on all cores, are compared with those of a run on a short list.
"""
import itertools
import os
import random
import resource
import subprocess

SHORT, LONG = 300, 30_000
rng = random.Random(1)


def write(path, header, rows):
    with open(path, "w", encoding="utf-8") as file:
        file.writelines(f"{row}\n" for row in itertools.chain([header], rows))


def run(product_count, width_of):
    """Returns the report for a list of this many products, and the seconds of work that it took."""
    write("products.csv", "product,width,required", (f"p{n},{width_of(n)}," for n in range(product_count)))
    command = [os.environ["PROGRAM"], "products.csv", "purchases.csv", "--stores", "stores.csv"]
    start = resource.getrusage(resource.RUSAGE_CHILDREN).ru_utime
    report = subprocess.check_output(command)
    seconds = resource.getrusage(resource.RUSAGE_CHILDREN).ru_utime - start
    print(f"{product_count} products took {seconds:.2f} s of work")
    return report, seconds


def compare_lists(width_of):
    report, seconds = run(SHORT, width_of)

    # If each store pays for the whole list, this stops before the longest one fills the machine.
    for product_count in (LONG // 10, LONG):
        long_report, long_seconds = run(product_count, width_of)
        assert long_report == report
        assert long_seconds < 2 * seconds + 1

    return seconds


def write_purchases(products):
    shoppers = (rng.randrange(600_000) for _ in products)
    write("purchases.csv", "store,shopper,product", (f"s{c % 2000},c{c},p{n}" for c, n in zip(shoppers, products)))


def mixed_width(number):
    return 60 + number * 7 % 40


# Many stores, and one purchase.
write("stores.csv", "store,width,kinds", (f"s{n},1000,12" for n in range(20_000)))
write("purchases.csv", "store,shopper,product", ["s1,c1,p1"])
compare_lists(lambda _: 80)

# Large shelves, and purchases of the short list alone.
write("stores.csv", "store,width,kinds", (f"s{n},8000," for n in range(2000)))
write_purchases(rng.choices(range(SHORT), k=3_000_000))
usual_seconds = compare_lists(mixed_width)

# The chain sells nearly all of the long list, but each store under a twentieth of it.
weights = list(itertools.accumulate(1 / (rank + 1) for rank in range(LONG)))
write_purchases(rng.choices(range(LONG), cum_weights=weights, k=3_000_000))
assert run(LONG, mixed_width)[1] < 10 * usual_seconds
