#!/usr/bin/env python3
"""Runs $PROGRAM on a chain of the most stores and products, and checks it with plain counts.

The chain's numbers and every store's reach are counted again. Some of the stores' reports are
compared with runs on their rows alone. The number of purchases may be given as an argument.
"""
import collections
import itertools
import os
import random
import re
import subprocess
import sys
import time

STORES, PRODUCTS = 20_000, 300
PURCHASES = int(sys.argv[1]) if len(sys.argv) > 1 else 1_000_000
SHOPPERS = PURCHASES // 5
NO_RANGE = "No range: the required products don't fit.\n"

rng = random.Random(1)
products = [f"おにぎり{number}" for number in range(PRODUCTS)]
stores = [f"店{number}" for number in range(STORES)]

# Every thousandth shelf is too narrow for the required products.
shelves = {
    store: (100 if at % 1000 == 999 else rng.randint(400, 1400), rng.choice(["", "8", "12"]))
    for at, store in enumerate(stores)
}


def write_files():
    with open("products.csv", "w", encoding="utf-8") as file:
        file.write("product,width,required\n")
        for at, name in enumerate(products):
            file.write(f"{name},{rng.randint(60, 110)},{'yes' if at in (7, 250) else 'no'}\n")

    with open("stores.csv", "w", encoding="utf-8") as file:
        file.write("store,width,kinds\n")
        file.writelines(f"{store},{width},{kinds}\n" for store, (width, kinds) in shelves.items())

    # A shopper uses up to three stores. The first store is very large, and the last two have no rows.
    names = [f"{rng.getrandbits(64 if at % 50 else 128):x}" for at in range(SHOPPERS)]
    weights = list(itertools.accumulate(1 / (rank + 2) for rank in range(PRODUCTS)))
    with open("purchases.csv", "w", encoding="utf-8") as file:
        file.write("store,shopper,product\n")
        for rank in rng.choices(range(PRODUCTS), cum_weights=weights, k=PURCHASES):
            shopper = rng.randrange(SHOPPERS)
            store = (shopper + 7 * rng.randrange(1 + shopper % 3)) % (STORES - 2)
            store = 0 if shopper % 20 == 0 else store
            product = products[(rank + 5 * (store % 40)) % PRODUCTS]
            file.write(f"{stores[store]},{names[shopper]},{product}\n")


def run(*arguments, **options):
    command = [os.environ["PROGRAM"], "products.csv", *arguments]
    return subprocess.run(command, capture_output=True, **options)


def range_in(report):
    table = report.split("\n\n")[1].splitlines()[1:] if report != NO_RANGE else []
    return {line.split()[0] for line in table}


write_files()
start = time.monotonic()
result = run("purchases.csv", "--stores", "stores.csv")
print(f"{PURCHASES} purchases in {STORES} stores took {time.monotonic() - start:.2f} s")
assert result.returncode == 1

with subprocess.Popen(["cat", "purchases.csv"], stdout=subprocess.PIPE) as pipe:
    assert run("-", "--stores", "stores.csv", stdin=pipe.stdout).stdout == result.stdout

head, *sections = result.stdout.decode().split("\nStore: ")
reports = dict(section.split("\n", 1) for section in sections)
assert list(reports) == stores and len(sections) == STORES
conflicts = stores[999::1000]
assert [store for store in stores if reports[store] == NO_RANGE] == conflicts
assert re.findall('store "(.*)"', result.stderr.decode()) == conflicts
ranges = {store: range_in(report) for store, report in reports.items()}

# A shopper's only choice in the chain, or "" if they have several, or None if they have none.
choices = {}
is_reached = {store: {} for store in stores}
own_rows = {store: ["store,shopper,product\n"] for store in [*stores[::251], stores[-2]]}
with open("purchases.csv", encoding="utf-8") as file:
    for line in itertools.islice(file, 1, None):
        store, shopper, product = map(sys.intern, line[:-1].split(","))
        earlier = choices.setdefault(shopper, None)
        is_reached[store].setdefault(shopper, False)
        if product in ranges[store]:
            choices[shopper] = product if earlier in (None, product) else ""
            is_reached[store][shopper] = True
        if store in own_rows:
            own_rows[store].append(line)

losses = collections.Counter(choices.values())
stocked = collections.Counter(product for members in ranges.values() for product in members)
reach, with_range, _, _, *table = head.splitlines()
assert reach.startswith(f"Chain reach: {len(choices) - losses[None]} of {len(choices)} shoppers")
assert with_range == f"Stores with a range: {STORES - len(conflicts)} of {STORES}"
assert [line.split() for line in table] == [
    [name, str(stocked[name]), str(losses[name])]
    for name in sorted(products, key=lambda name: -losses[name])
    if stocked[name]
]

for store, shoppers in is_reached.items():
    if store not in conflicts:
        assert reports[store].startswith(f"Reach: {sum(shoppers.values())} of {len(shoppers)} "), store

for store, rows in own_rows.items():
    width, kinds = shelves[store]
    limit = ["--kinds", kinds] if kinds else []
    alone = run("-", "--width", str(width), *limit, input="".join(rows).encode())
    assert reports[store] == (NO_RANGE if alone.returncode == 1 else alone.stdout.decode()), store

# Ruling out the products that are stocked most is like deleting their rows, in every store.
ruled_out = {name for name, _ in stocked.most_common(12)} - {products[7], products[250]}
without = [word for name in sorted(ruled_out) for word in ("--without", name)]
start = time.monotonic()
fewer = run("purchases.csv", "--stores", "stores.csv", *without)
print(f"Without {len(ruled_out)} products, they took {time.monotonic() - start:.2f} s")
assert (fewer.returncode, fewer.stderr) == (result.returncode, result.stderr)
assert not ruled_out & set(fewer.stdout.decode().split())
assert re.findall(rb"each: \d+ of (\d+)", fewer.stdout) == re.findall(rb"each: \d+ of (\d+)", result.stdout)

with open("products.csv", encoding="utf-8") as file:
    other_rows = [line for line in file if line.split(",")[0] not in ruled_out]
with open("products.csv", "w", encoding="utf-8") as file:
    file.writelines(other_rows)
assert run("purchases.csv", "--stores", "stores.csv").stdout == fewer.stdout
