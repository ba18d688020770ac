#!/usr/bin/env python3
"""Writes a chain's purchases for a quarter into the working folder, and times $PROGRAM on them.

The files take 1.8 GB, and are kept for the next run. The report is checked against plain counts.
"""
import itertools
import os
import random
import re
import subprocess
import time

SHOPPERS, PURCHASES = 6_000_000, 30_000_000
SHELF_WIDTH, MAX_KINDS = 1000, 12
STYLES = ["手巻おにぎり ", "直巻 ", "おむすび ", "大きな", "もち麦 ", "金しゃり ", "焼き", "寿司 ", "玄米 ", "極み "]
FILLINGS = """鮭 ツナマヨネーズ 紀州南高梅 日高昆布 辛子明太子 たらこ おかか いくら 高菜 鶏五目 赤飯 塩 焼肉 海老マヨ
  納豆 ねぎとろ 唐揚げ 半熟煮玉子 わかめ ちりめん山椒 炒飯 しらす 鯖 筋子 とり天 豚角煮 野沢菜 ゆかり 帆立 牛しぐれ""".split()


def write_files():
    rng = random.Random(1)
    names = [style + filling for style in STYLES for filling in FILLINGS]
    with open("products.csv", "w", encoding="utf-8") as file:
        file.write("product,width,required\n")
        for at, name in enumerate(names):
            file.write(f"{name},{rng.randint(70, 150)},{'yes' if at in (2, 250) else 'no'}\n")

    rng.shuffle(names)
    weights = list(itertools.accumulate(1 / (rank + 1) for rank in range(len(names))))
    ids = [f"{rng.getrandbits(64):016x}" for _ in range(SHOPPERS)]
    favorites = [rng.choices(names, cum_weights=weights, k=rng.randint(1, 4)) for _ in ids]
    visits = [*range(SHOPPERS), *rng.choices(range(SHOPPERS), k=PURCHASES - SHOPPERS)]
    rng.shuffle(visits)
    days = [f"2026-{month}-{day:02}" for month in (10, 11, 12) for day in range(1, 31)]
    with open("purchases.csv", "w", encoding="utf-8") as file:
        file.write("date,store,shopper,product\n")
        for row, shopper in enumerate(visits):
            day, product = days[row * len(days) // PURCHASES], rng.choice(favorites[shopper])
            file.write(f"{day},S{shopper % 2000:04},{ids[shopper]},{product}\n")


def run_program():
    options = ["--width", str(SHELF_WIDTH), "--kinds", str(MAX_KINDS)]
    with open("report.txt", "wb") as report:
        start = time.monotonic()
        command = [os.environ["PROGRAM"], "products.csv", "purchases.csv", *options]
        subprocess.run(command, stdout=report, check=True)
        print(f"{PURCHASES} purchases took {time.monotonic() - start:.2f} s")


def check_report():
    with open("report.txt", encoding="utf-8") as file:
        summary, _, *lists = file.read().split("\n\n")
    listed = {}
    for listing in lists:
        heading, *lines = listing.splitlines()
        listed[re.match("Without (.*), ", heading)[1]] = [line[2:] for line in lines]

    # A shopper's only choice in the range, or "" if they have several, or None if they have none.
    choices = {}
    with open("purchases.csv", encoding="utf-8") as file:
        for line in itertools.islice(file, 1, None):
            _, _, shopper, product = line[:-1].split(",")
            earlier = choices.setdefault(shopper, None)
            if product in listed:
                choices[shopper] = product if earlier in (None, product) else ""

    reach = sum(choice is not None for choice in choices.values())
    assert summary.startswith(f"Reach: {reach} of {len(choices)} shoppers")
    for product, shoppers in listed.items():
        assert shoppers == sorted(name for name, choice in choices.items() if choice == product)


if not os.path.exists("purchases.csv"):
    write_files()
run_program()
check_report()
