#!/usr/bin/env python3
"""Runs $PROGRAM on enough shoppers for the most sections and stretches, and checks every line."""
import os
import random
import subprocess

SHOPPERS = 1_600_000

rng = random.Random(1)


def name_of(number):
    """Most names are short. A few are long and alike, so that they only differ after 16 bytes."""
    return f"member-number-000{number}" if number % 1000 == 0 else f"{number * 7919 % SHOPPERS:x}"


baskets = rng.choices([["salmon"], ["plum"], ["salmon", "plum"]], [70, 25, 5], k=SHOPPERS)
with open("products.csv", "w") as file:
    file.write("product,width,required\nplum,1,\nsalmon,1,\n")
with open("purchases.csv", "w") as file:
    file.write("shopper,product\n")
    for product in ["salmon", "plum"]:
        file.writelines(
            f"{name_of(number)},{product}\n"
            for number, basket in enumerate(baskets)
            if product in basket
        )

command = [os.environ["PROGRAM"], "products.csv", "purchases.csv", "--width", "2"]
summary, _, *lists = subprocess.check_output(command, encoding="utf-8").split("\n\n")
assert summary.startswith(f"Reach: {SHOPPERS} of {SHOPPERS} shoppers (100.0%)\n")
assert len(lists) == 2
for product, listing in zip(["salmon", "plum"], lists):
    losers = sorted(name_of(number) for number, basket in enumerate(baskets) if basket == [product])
    heading, *lines = listing.splitlines()
    assert heading == f"Without {product}, {len(losers)} shoppers would lose their only choice:"
    assert lines == [f"  {name}" for name in losers], f"the list for {product} is wrong"
