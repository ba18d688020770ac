#!/usr/bin/env python3
"""Runs $PROGRAM on a chain's worth of purchases, and checks all that it prints with plain sets."""
import itertools
import os
import random
import re
import subprocess
import time

PRODUCTS, SHOPPERS, PURCHASES = 300, 500_000, 2_000_000
SHELF_WIDTH, MAX_KINDS = 950, 12

rng = random.Random(1)
names = [f"おにぎり{number}" for number in range(PRODUCTS)]
widths = {name: rng.randint(60, 110) for name in names}
required = {names[7], names[250]}

with open("products.csv", "w", encoding="utf-8") as file:
    file.write("product,width,required\n")
    for name in names:
        file.write(f"{name},{widths[name]},{'yes' if name in required else 'no'}\n")

# Each shopper has one of eight tastes, and favors a run of products that overlaps the next taste's.
buyers = {name: set() for name in names}
weights = list(itertools.accumulate(1 / (rank + 2) for rank in range(PRODUCTS)))
with open("purchases.csv", "w", encoding="utf-8") as file:
    file.write("shopper,product\n")
    for rank in rng.choices(range(PRODUCTS), cum_weights=weights, k=PURCHASES):
        shopper = rng.randrange(SHOPPERS)
        name = names[(rank + 3 * (shopper % 8)) % PRODUCTS]
        buyers[name].add(shopper)
        file.write(f"c{shopper},{name}\n")


def reached_by(products):
    return set().union(*(buyers[name] for name in products))


def fits(products):
    return len(products) <= MAX_KINDS and sum(widths[name] for name in products) <= SHELF_WIDTH


start = time.monotonic()
options = ["--width", str(SHELF_WIDTH), "--kinds", str(MAX_KINDS)]
output = subprocess.check_output(
    [os.environ["PROGRAM"], "products.csv", "purchases.csv", *options], encoding="utf-8"
)
print(f"{PURCHASES} purchases took {time.monotonic() - start:.2f} s")

# A pipe is cut into pieces in order, where a file is read by all cores at once.
with open("purchases.csv", "rb") as file:
    command = [os.environ["PROGRAM"], "products.csv", "-", *options]
    assert subprocess.check_output(command, input=file.read()).decode() == output

summary, table, *lists = output.split("\n\n")
rows = [line.split() for line in table.splitlines()[1:]]
chosen = {row[0] for row in rows}
assert len(chosen) == len(rows) == len(lists)
assert fits(chosen) and required <= chosen

reached = reached_by(chosen)
assert re.findall(r"(\d+) of (\d+)", summary) == [
    (str(len(reached)), str(len(reached_by(names)))),
    (str(sum(widths[name] for name in chosen)), str(SHELF_WIDTH)),
    (str(len(chosen)), str(MAX_KINDS)),
]

for (name, width, buyer_count, loser_count, *_), listing in zip(rows, lists):
    kept = chosen - {name}
    still_reached = reached_by(kept)
    losers = sorted(f"c{shopper}" for shopper in reached - still_reached)
    assert (int(width), int(buyer_count)) == (widths[name], len(buyers[name]))
    assert int(loser_count) == len(losers)

    heading, *listed = listing.splitlines()
    assert heading.startswith(f"Without {name}, {len(losers)} shoppers")
    assert [line.strip() for line in listed] == losers

    if name not in required:
        for other in names:
            if fits(kept | {other}):
                assert len(buyers[other] - still_reached) <= len(losers), f"swap {name} for {other}"

for other in names:
    if fits(chosen | {other}):
        assert buyers[other] <= reached, f"add {other}"

# Ruling out the whole range, apart from what's required, is like deleting those rows.
ruled_out = chosen - required
with open("products.csv", encoding="utf-8") as file, open("others.csv", "w", encoding="utf-8") as others:
    others.writelines(line for line in file if line.split(",")[0] not in ruled_out)

without = [word for name in sorted(ruled_out) for word in ("--without", name)]
result, deleted = (
    subprocess.run([os.environ["PROGRAM"], *arguments, *options], capture_output=True, encoding="utf-8", check=True)
    for arguments in (["products.csv", "purchases.csv", *without], ["others.csv", "purchases.csv"])
)
assert result.stdout == deleted.stdout and result.stderr == ""
assert not ruled_out & set(result.stdout.split())
assert re.match(r"Reach: \d+ of (\d+) ", result.stdout)[1] == str(len(reached_by(names)))
