#!/usr/bin/env python3
"""Runs the built program, $PROGRAM, on the samples and on a large dye run, and audits each report.

The colors are worked out again here, from the standards, with nothing taken from the program.
"""
import csv
import os
import random
import re
import subprocess
from decimal import Decimal
from itertools import combinations, product
from math import atan2, ceil, cos, exp, hypot, pi, radians, sin, sqrt, tau
from pathlib import Path

SAMPLES = Path(__file__).resolve().parent.parent / "samples"


def lab(row):
    ratios = float(row["X"]) / 94.811, float(row["Y"]) / 100, float(row["Z"]) / 107.304
    x, y, z = (t ** (1 / 3) if t > (6 / 29) ** 3 else t * 841 / 108 + 4 / 29 for t in ratios)
    return 116 * y - 16, 500 * (x - y), 200 * (y - z)


def delta_e(first, second):
    (l1, a1, b1), (l2, a2, b2) = first, second
    c7 = ((hypot(a1, b1) + hypot(a2, b2)) / 2) ** 7
    g = (1 - sqrt(c7 / (c7 + 25**7))) / 2
    c1, c2 = hypot(a1 * (1 + g), b1), hypot(a2 * (1 + g), b2)
    h1, h2 = atan2(b1, a1 * (1 + g)), atan2(b2, a2 * (1 + g))
    turn = (h2 - h1 + pi) % tau - pi
    l, c, h = (l1 + l2) / 2, (c1 + c2) / 2, (h1 + turn / 2) % tau
    t = (1 - 0.17 * cos(h - radians(30)) + 0.24 * cos(2 * h)
         + 0.32 * cos(3 * h + radians(6)) - 0.2 * cos(4 * h - radians(63)))
    dl = (l2 - l1) / (1 + 0.015 * (l - 50) ** 2 / sqrt(20 + (l - 50) ** 2))
    dc = (c2 - c1) / (1 + 0.045 * c)
    dh = 2 * sqrt(c1 * c2) * sin(turn / 2) / (1 + 0.015 * c * t)
    theta = radians(30) * exp(-(((h - radians(275)) / radians(25)) ** 2))
    rotation = -2 * sqrt(c**7 / (c**7 + 25**7)) * sin(2 * theta)
    return sqrt(dl**2 + dc**2 + dh**2 + rotation * dc * dh)


def worst(pairs):
    return Decimal(ceil(100 * max((delta_e(*pair) for pair in pairs), default=0))) / 100


def shortfall(last_line):
    if last_line == "No grouping sells more.":
        return 0
    pattern = r"This is the best grouping found\. Another might sell up to (\S+) yd more\."
    return Decimal(re.fullmatch(pattern, last_line)[1].replace(",", ""))


def off_shade_reason(standard, swatches):
    distances = [worst([(standard, swatch)]) for swatch in swatches]
    at = distances.index(max(distances))
    gaps = [round(mine - theirs, 2) for mine, theirs in zip(swatches[at], standard)]
    words = ("darker", "lighter"), ("greener", "redder"), ("bluer", "yellower")
    ways = ", ".join(f"{abs(gap):.2f} {pair[gap > 0]}" for gap, pair in zip(gaps, words) if gap)
    return f"its swatch {at + 1} is {distances[at]:.2f} from the standard" + (ways and f": {ways}")


def audit(path, tolerance, min_lot, sells_at_least, ceiling, standard=None, limit=None, reserve=()):
    yards, colors = {}, {}
    with open(path) as file:
        for row in csv.DictReader(file):
            yards[row["roll"]] = Decimal(row["yards"])
            colors.setdefault(row["roll"], []).append(lab(row))

    command = [os.environ["PROGRAM"], path, "-t", tolerance, "-m", str(min_lot)]
    command += [f"--reserve={name}" for name in reserve]
    sums, too_far = {"Sellable": 0, "Left over": 0, "Held back": 0}, set()
    if standard:
        command += ["--standard", standard, "--standard-tolerance", limit]
        approved = lab(dict(zip("XYZ", standard.split(","))))
        distances = {name: worst(product([approved], colors[name])) for name in colors}
        too_far = {name for name in colors if distances[name] > Decimal(limit)}
        sums["Off shade"] = 0

    report = subprocess.run(command, check=True, capture_output=True, encoding="utf-8").stdout
    _, *sections, totals = report.split("\n\n")

    seen, lots = [], []
    for section in sections:
        title, *lines = section.splitlines()
        names = [line.split()[0] for line in lines]
        length = sum(yards[name] for name in names)
        kind = "Sellable" if title.startswith("Lot") else title.split(":")[0]
        seen += names
        sums[kind] += length
        assert f", {length:,.2f} yd" in title, title
        assert names == [name for name in yards if name in names], f"not in file order: {title}"

        for name, line in zip(names, lines):
            assert line.endswith("  reserved") == (name in reserve), line
            assert kind != "Sellable" or name not in reserve, line
            line = line.removesuffix("  reserved")
            spread = worst(combinations(colors[name], 2))
            assert f" {yards[name]:,.2f} yd " in line, line
            assert (spread > Decimal(tolerance)) == (kind == "Held back"), line
            assert kind == "Held back" or (name in too_far) == (kind == "Off shade"), line
            if kind == "Held back":
                reason = f"differ by {spread:.2f}"
                if name in too_far:
                    reason += f", and it's {distances[name]:.2f} from the standard"
                assert line.endswith(reason), line
            elif kind == "Off shade":
                assert line.endswith(f" yd  {off_shade_reason(approved, colors[name])}"), line
            elif standard:
                assert line.endswith(f"  {distances[name]:.2f} from the standard"), line

        if kind == "Sellable":
            gaps = {(a, b): worst(product(colors[a], colors[b])) for a, b in combinations(names, 2)}
            shown, a, b = re.search(r"worst match (\S+) between (\S+) and ([^,]+)", title).groups()
            assert Decimal(shown) == gaps[a, b] == max(gaps.values()) <= Decimal(tolerance), title
            assert length >= min_lot, title
            lots.append(length)
            if standard:
                farthest = max(distances[name] for name in names)
                assert title.endswith(f", up to {farthest:.2f} from the standard"), title

    assert sorted(seen) == sorted(yards), "a roll is missing or repeated"
    assert lots == sorted(lots, reverse=True), "the longest lot isn't first"
    for label, length in [*sums.items(), ("Total", sum(yards.values()))]:
        assert re.search(rf"^{label} +{length:,.2f} yd", totals, re.MULTILINE), totals
    assert sums["Sellable"] >= sells_at_least, totals
    assert sums["Sellable"] + shortfall(totals.splitlines()[-1]) == ceiling, totals


def write_large_run(path, count):
    rng = random.Random(1)
    with open(path, "w") as file:
        file.write("roll,yards,X,Y,Z\n")
        for number in range(count):
            yards, depth = rng.randint(45, 115), rng.gauss(1, 0.05)
            shade = [value * depth * rng.gauss(1, 0.012) for value in (20.5, 12.5, 5.5)]
            for _ in range(3):
                x, y, z = (value * rng.gauss(1, 0.002) for value in shade)
                file.write(f"R{number},{yards},{x:.3f},{y:.3f},{z:.3f}\n")


def in_many_orders(path):
    yield path
    header, *rows = path.read_text().splitlines()
    for seed in range(7):
        random.Random(seed).shuffle(rows)
        Path("shuffled.csv").write_text("\n".join([header, *rows]))
        yield "shuffled.csv"


# These figures are from the program itself. They show if its search or its ceiling changes.
audit(SAMPLES / "navy-twill.csv", "1", 200, sells_at_least=660.5, ceiling=660.5)
audit(SAMPLES / "khaki-drift.csv", "0.8", 350, sells_at_least=1874.5, ceiling=1874.5)
audit(SAMPLES / "red-three-vats.csv", "1", 500, sells_at_least=4200, ceiling=4246)
for path in in_many_orders(SAMPLES / "khaki-drift.csv"):
    audit(path, "1.2", 700, sells_at_least=778.5, ceiling=1351)
for path in in_many_orders(SAMPLES / "red-three-vats.csv"):
    audit(path, "1.8", 1450, sells_at_least=4427, ceiling=4683.5)
write_large_run("large.csv", 1000)
audit("large.csv", "1", 800, sells_at_least=79_000, ceiling=79_519)
audit("large.csv", "1", 8000, sells_at_least=34_000, ceiling=55_794)
audit(SAMPLES / "navy-twill.csv", "1", 200, sells_at_least=660.5, ceiling=660.5,
      standard="4.403,4.415,10.339", limit="1")
audit(SAMPLES / "red-three-vats.csv", "1", 500, sells_at_least=3372.5, ceiling=3372.5,
      standard="21.037,12.715,5.515", limit="1.5")
audit("large.csv", "1", 800, sells_at_least=64_000, ceiling=64_593,
      standard="20.5,12.5,5.5", limit="1.5")
audit(SAMPLES / "navy-twill.csv", "1", 200, sells_at_least=476, ceiling=476,
      reserve=["N02", "N06", "N08"])
audit("large.csv", "1", 800, sells_at_least=42_500, ceiling=42_929,
      standard="20.5,12.5,5.5", limit="1.5", reserve=[f"R{at}" for at in range(0, 1000, 3)])
