#!/usr/bin/env python3
"""Runs the built program, $PROGRAM, on the samples and on a large dye run, and audits each report.

The colors are worked out again here, from the standards, with nothing taken from the program.
"""
import csv
import os
import random
import re
import subprocess
from dataclasses import dataclass
from decimal import Decimal
from itertools import combinations, product
from math import atan2, ceil, cos, exp, hypot, pi, radians, sin, sqrt, tau
from pathlib import Path

SAMPLES = Path(__file__).resolve().parent.parent / "samples"


def lab(row):
    ratios = float(row["X"]) / 94.811, float(row["Y"]) / 100, float(row["Z"]) / 107.304
    x, y, z = (t ** (1 / 3) if t > (6 / 29) ** 3 else t * 841 / 108 + 4 / 29 for t in ratios)
    return 116 * y - 16, 500 * (x - y), 200 * (y - z)


def delta_e(first, second):
    (l1, a1, b1), (l2, a2, b2) = first, second
    c7 = ((hypot(a1, b1) + hypot(a2, b2)) / 2) ** 7
    g = (1 - sqrt(c7 / (c7 + 25**7))) / 2
    c1, c2 = hypot(a1 * (1 + g), b1), hypot(a2 * (1 + g), b2)
    h1, h2 = atan2(b1, a1 * (1 + g)), atan2(b2, a2 * (1 + g))
    turn = (h2 - h1 + pi) % tau - pi
    l, c, h = (l1 + l2) / 2, (c1 + c2) / 2, (h1 + turn / 2) % tau
    t = (1 - 0.17 * cos(h - radians(30)) + 0.24 * cos(2 * h)
         + 0.32 * cos(3 * h + radians(6)) - 0.2 * cos(4 * h - radians(63)))
    dl = (l2 - l1) / (1 + 0.015 * (l - 50) ** 2 / sqrt(20 + (l - 50) ** 2))
    dc = (c2 - c1) / (1 + 0.045 * c)
    dh = 2 * sqrt(c1 * c2) * sin(turn / 2) / (1 + 0.015 * c * t)
    theta = radians(30) * exp(-(((h - radians(275)) / radians(25)) ** 2))
    rotation = -2 * sqrt(c**7 / (c**7 + 25**7)) * sin(2 * theta)
    return sqrt(dl**2 + dc**2 + dh**2 + rotation * dc * dh)


def worst(pairs):
    return Decimal(ceil(100 * max((delta_e(*pair) for pair in pairs), default=0))) / 100


@dataclass
class Roll:
    name: str
    yards: Decimal
    colors: list

    def spread(self):
        return worst(combinations(self.colors, 2))


@dataclass
class Standard:
    reading: str
    limit: str

    def color(self):
        return lab(dict(zip("XYZ", self.reading.split(","))))

    def distance(self, roll):
        return worst(product([self.color()], roll.colors))

    def is_too_far(self, roll):
        return self.distance(roll) > Decimal(self.limit)

    def off_shade_reason(self, roll):
        distances = [worst([(self.color(), swatch)]) for swatch in roll.colors]
        at = distances.index(max(distances))
        gaps = [round(mine - theirs, 2) for mine, theirs in zip(roll.colors[at], self.color())]
        words = ("darker", "lighter"), ("greener", "redder"), ("bluer", "yellower")
        ways = ", ".join(f"{abs(gap):.2f} {pair[gap > 0]}" for gap, pair in zip(gaps, words) if gap)
        reason = f"its swatch {at + 1} is {distances[at]:.2f} from the standard"
        return reason + (ways and f": {ways}")


@dataclass
class Terms:
    tolerance: str
    min_lot: int
    standard: Standard = None
    reserve: list = ()

    def options(self):
        options = ["-t", self.tolerance, "-m", str(self.min_lot)]
        options += [f"--reserve={name}" for name in self.reserve]
        if standard := self.standard:
            options += ["--standard", standard.reading, "--standard-tolerance", standard.limit]
        return options


@dataclass
class Section:
    kind: str  # the line of the totals that it counts toward
    title: str
    rolls: list
    lines: list  # one for each roll

    def yards(self):
        return sum(roll.yards for roll in self.rolls)


def read_rolls(path):
    rolls = {}
    with open(path) as file:
        for row in csv.DictReader(file):
            roll = rolls.setdefault(row["roll"], Roll(row["roll"], Decimal(row["yards"]), []))
            roll.colors.append(lab(row))
    return rolls


def run_program(path, terms):
    command = [os.environ["PROGRAM"], path, *terms.options()]
    return subprocess.run(command, check=True, capture_output=True, encoding="utf-8").stdout


def parse_report(report, rolls):
    _, *blocks, totals = report.split("\n\n")
    sections = []
    for block in blocks:
        title, *lines = block.splitlines()
        kind = "Sellable" if title.startswith("Lot") else title.split(":")[0]
        sections.append(Section(kind, title, [rolls[line.split()[0]] for line in lines], lines))
    return sections, totals


def shortfall(last_line):
    if last_line == "No grouping sells more.":
        return 0
    pattern = r"This is the best grouping found\. Another might sell up to (\S+) yd more\."
    return Decimal(re.fullmatch(pattern, last_line)[1].replace(",", ""))


def check_listing(sections, rolls):
    """Every roll is listed once, in file order, under a title that adds up."""
    seen = []
    for section in sections:
        names = [roll.name for roll in section.rolls]
        seen += names
        assert f", {section.yards():,.2f} yd" in section.title, section.title
        assert names == [name for name in rolls if name in names], f"out of order: {section.title}"
    assert sorted(seen) == sorted(rolls), "a roll is missing or repeated"


def check_rows(section, terms):
    """Each row has its roll's length, and is reserved or held back exactly when it should be."""
    for roll, line in zip(section.rolls, section.lines):
        assert f" {roll.yards:,.2f} yd " in line, line
        assert line.endswith("  reserved") == (roll.name in terms.reserve), line
        assert (roll.spread() > Decimal(terms.tolerance)) == (section.kind == "Held back"), line
        if section.kind == "Held back":
            reason = f"differ by {roll.spread():.2f}" + held_remark(roll, terms.standard)
            assert line.removesuffix("  reserved").endswith(reason), line


def held_remark(roll, standard):
    if standard and standard.is_too_far(roll):
        return f", and it's {standard.distance(roll):.2f} from the standard"
    return ""


def check_lots(lots, terms):
    for lot in lots:
        pairs = combinations(lot.rolls, 2)
        gaps = {(a.name, b.name): worst(product(a.colors, b.colors)) for a, b in pairs}
        shown, a, b = re.search(r"worst match (\S+) between (\S+) and ([^,]+)", lot.title).groups()
        assert Decimal(shown) == gaps[a, b] == max(gaps.values()), lot.title
        assert Decimal(shown) <= Decimal(terms.tolerance), lot.title
        assert lot.yards() >= terms.min_lot, lot.title
        assert not any(roll.name in terms.reserve for roll in lot.rolls), lot.title
    lengths = [lot.yards() for lot in lots]
    assert lengths == sorted(lengths, reverse=True), "the longest lot isn't first"


def check_against_standard(section, standard):
    """An even roll is off shade exactly when it's too far, and the distances shown are true."""
    if section.kind == "Held back":
        return
    for roll, line in zip(section.rolls, section.lines):
        assert standard.is_too_far(roll) == (section.kind == "Off shade"), line
        if section.kind == "Off shade":
            ending = f" yd  {standard.off_shade_reason(roll)}"
        else:
            ending = f"  {standard.distance(roll):.2f} from the standard"
        assert line.removesuffix("  reserved").endswith(ending), line
    if section.kind == "Sellable":
        farthest = max(standard.distance(roll) for roll in section.rolls)
        assert section.title.endswith(f", up to {farthest:.2f} from the standard"), section.title


def check_totals(totals, sections, rolls, terms):
    kinds = ["Sellable", "Left over", "Held back"] + (["Off shade"] if terms.standard else [])
    sums = dict.fromkeys(kinds, 0)
    for section in sections:
        assert section.kind in kinds, section.title
        sums[section.kind] += section.yards()
    sums["Total"] = sum(roll.yards for roll in rolls.values())
    for label, length in sums.items():
        assert re.search(rf"^{label} +{length:,.2f} yd", totals, re.MULTILINE), totals


def audit(path, terms, sells_at_least, ceiling):
    rolls = read_rolls(path)
    sections, totals = parse_report(run_program(path, terms), rolls)
    lots = [section for section in sections if section.kind == "Sellable"]

    check_listing(sections, rolls)
    check_lots(lots, terms)
    check_totals(totals, sections, rolls, terms)
    for section in sections:
        check_rows(section, terms)
        if terms.standard:
            check_against_standard(section, terms.standard)

    sold = sum(lot.yards() for lot in lots)
    assert sold >= sells_at_least, totals
    assert sold + shortfall(totals.splitlines()[-1]) == ceiling, totals


def write_large_run(path, count):
    rng = random.Random(1)
    with open(path, "w") as file:
        file.write("roll,yards,X,Y,Z\n")
        for number in range(count):
            yards, depth = rng.randint(45, 115), rng.gauss(1, 0.05)
            shade = [value * depth * rng.gauss(1, 0.012) for value in (20.5, 12.5, 5.5)]
            for _ in range(3):
                x, y, z = (value * rng.gauss(1, 0.002) for value in shade)
                file.write(f"R{number},{yards},{x:.3f},{y:.3f},{z:.3f}\n")


def in_many_orders(path):
    yield path
    header, *rows = path.read_text().splitlines()
    for seed in range(7):
        random.Random(seed).shuffle(rows)
        Path("shuffled.csv").write_text("\n".join([header, *rows]))
        yield "shuffled.csv"


NAVY = SAMPLES / "navy-twill.csv"
KHAKI = SAMPLES / "khaki-drift.csv"
RED = SAMPLES / "red-three-vats.csv"
LARGE = "large.csv"
write_large_run(LARGE, 1000)

# These figures are from the program itself. They show if its search or its ceiling changes.
audit(NAVY, Terms("1", 200), sells_at_least=660.5, ceiling=660.5)
audit(KHAKI, Terms("0.8", 350), sells_at_least=1874.5, ceiling=1874.5)
audit(RED, Terms("1", 500), sells_at_least=4200, ceiling=4246)
for path in in_many_orders(KHAKI):
    audit(path, Terms("1.2", 700), sells_at_least=778.5, ceiling=1351)
for path in in_many_orders(RED):
    audit(path, Terms("1.8", 1450), sells_at_least=4427, ceiling=4683.5)
audit(LARGE, Terms("1", 800), sells_at_least=79_000, ceiling=79_519)
audit(LARGE, Terms("1", 8000), sells_at_least=34_000, ceiling=55_794)

navy_standard = Standard("4.403,4.415,10.339", limit="1")
red_standard = Standard("21.037,12.715,5.515", limit="1.5")
large_standard = Standard("20.5,12.5,5.5", limit="1.5")
audit(NAVY, Terms("1", 200, navy_standard), sells_at_least=660.5, ceiling=660.5)
audit(RED, Terms("1", 500, red_standard), sells_at_least=3372.5, ceiling=3372.5)
audit(LARGE, Terms("1", 800, large_standard), sells_at_least=64_000, ceiling=64_593)

every_third = [f"R{at}" for at in range(0, 1000, 3)]
audit(NAVY, Terms("1", 200, reserve=["N02", "N06", "N08"]), sells_at_least=476, ceiling=476)
audit(LARGE, Terms("1", 800, large_standard, every_third), sells_at_least=42_500, ceiling=42_929)
