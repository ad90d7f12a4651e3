#!/usr/bin/env python3
"""Runs each command of the built program, $PROGRAM, on an archive of a central bank's size.

Each series has 30 years of monthly editions and 40 years of periods. Pass a number of series to
try more than the default. The files are left in the working folder.
"""
import collections
import csv
import filecmp
import os
import random
import resource
import subprocess
import sys
import time

SERIES = int(sys.argv[1]) if len(sys.argv) > 1 else 90
PERIODS = 480
EDITIONS = range(121, PERIODS + 1)

# How each kind of series is revised in the first months after a first estimate.
STEPS = {"low": range(-20, 60), "high": range(-60, 20), "rebased": [0]}


def month_text(month):
    return f"{1985 + month // 12}-{month % 12 + 1:02}"


def edition_rows(steps):
    rng = random.Random(1)
    figures = [rng.randrange(80_000, 140_000) for _ in range(PERIODS)]
    for month in EDITIONS:
        if month % 60 == 0:
            figures = [figure * 9 // 10 for figure in figures]
        for period in range(month - 6, month - 1):
            figures[period] += rng.choice(steps)
        if month % 50 != 0:
            cells = ",".join(map(str, figures[:month])) + "," * (PERIODS - month)
            yield f"{month_text(month)}-15,{1980 + month // 60 * 5},{cells}\n"


def run(output, *arguments, piped=None):
    with open(output, "w") as file:
        start = time.monotonic()
        command = [os.environ["PROGRAM"], *arguments]
        subprocess.run(command, input=piped, text=True, stdout=file, check=True)
        print(f"{arguments[0]}: {time.monotonic() - start:.2f} s")


rows = {kind: list(edition_rows(steps)) for kind, steps in STEPS.items()}
kinds = {f"series{number}": list(STEPS)[number % 3] for number in range(SERIES)}
with open("editions.csv", "w") as file:
    file.write(f"series,edition,base,{','.join(map(month_text, range(PERIODS)))}\n")
    for name, kind in kinds.items():
        file.writelines(f"{name},{row}" for row in rows[kind])

run("sheared.csv", "shear", "editions.csv")
run("restored.csv", "unshear", "sheared.csv")
assert filecmp.cmp("editions.csv", "restored.csv", shallow=False)

run("report.txt", "report", "editions.csv")
flags = open("report.txt").read().split("sign test\n")[1].splitlines()
assert dict(line.split()[:2] for line in flags) == {
    name: kind for name, kind in kinds.items() if kind != "rebased"
}

# With a lag of one month, only the two kinds that are revised have any revision to growth.
run("growth.csv", "growth", "--lag", "1", "editions.csv")
run("details.csv", "growth", "--lag", "1", "--detail", "editions.csv")
details = collections.Counter(
    (row["series"], row["status"]) for row in csv.DictReader(open("details.csv"))
)
summaries = list(csv.DictReader(open("growth.csv")))
assert [row["series"] for row in summaries] == list(kinds)
for row in summaries:
    counts = {status: int(row[status]) for status in ("compared", "pending", "rebased", "no_rate")}
    assert counts == {status: details[row["series"], status] for status in counts}
    assert sum(counts.values()) == len(EDITIONS)
    assert (row["p"] == "") == (kinds[row["series"]] == "rebased")

# Press releases print just the seven months that may have changed, unless they're on a new base.
with open("press.csv", "w") as file:
    bases = {}
    for line in open("editions.csv"):
        name, edition, base, *cells = line.rstrip(",\n").split(",")
        if bases.get(name) == base:
            before, after = "," * (len(cells) - 7), "," * (PERIODS - len(cells))
            line = f"{name},{edition},{base},{before}{','.join(cells[-7:])}{after}\n"
        bases[name] = base
        file.write(line)

run("details.csv", "growth", "--detail", "editions.csv")
run("carried.csv", "growth", "--detail", "--carry", "press.csv")
assert filecmp.cmp("details.csv", "carried.csv", shallow=False)

run("known.csv", "known", "--as-of", "2020-06-14", "editions.csv")
assert {line.split(",")[3] for line in open("known.csv")} == {"edition", "2020-05-15"}

# The same editions in monthly files, more of them than may be open at once, and through a pipe.
header, *lines = open("editions.csv")
months = {}
for line in lines:
    months.setdefault(line.split(",", 2)[1] + ".csv", [header]).append(line)
for name, month in months.items():
    with open(name, "w") as file:
        file.writelines(month)
with open("by_edition.csv", "w") as file:
    file.writelines([header] + [line for month in months.values() for line in month[1:]])

resource.setrlimit(resource.RLIMIT_NOFILE, (256, 256))
os.environ["STET_CORES"] = "4"
for files, piped in (months, None), (["by_edition.csv"], None), (["-"], header + "".join(lines)):
    run("again.csv", "shear", *files, piped=piped)
    assert filecmp.cmp("sheared.csv", "again.csv", shallow=False)

# Press releases of many series, whose rows are shuffled, so that all the cores meet the same ones.
rng = random.Random(3)
header = f"series,edition,base,{','.join(map(month_text, range(12)))}\n"
lines = [
    f'"GDP, {number}",{month_text(month)}-15,,{"," * (month - 1)}{number}{"," * (12 - month)}\n'
    for number in range(20_000)
    for month in range(1, 13)
]
shuffled = rng.sample(lines, len(lines))
with open("shuffled.csv", "w") as file:
    file.writelines([header] + shuffled)

run("sheared.csv", "shear", "shuffled.csv")
run("restored.csv", "unshear", "sheared.csv")
assert sorted(open("restored.csv")) == sorted([header] + lines)

# Annual figures, all of which every edition revises.
with open("annual.csv", "w") as file:
    file.write(f"series,edition,base,{','.join(map(month_text, range(PERIODS)))}\n")
    for month in EDITIONS:
        figures = (f"{2_500_000_000 + at + month}" * (at % 12 == 11) for at in range(month))
        file.write(f"a,{month_text(month)}-15,,{','.join(figures)}{',' * (PERIODS - month)}\n")

run("sheared.csv", "shear", "annual.csv")
run("restored.csv", "unshear", "sheared.csv")
assert filecmp.cmp("annual.csv", "restored.csv", shallow=False)

# One series of five centuries, whose sheared table is written in many parts.
rng = random.Random(2)
with open("long.csv", "w") as file:
    file.write(f"series,edition,base,{','.join(map(month_text, range(6001)))}\n")
    for month in range(1, 6002, 60):
        cells = [rng.choice(["", "7", str(period)]) for period in range(month)]
        file.write(f"long,{month_text(month)}-15,,{','.join(cells)}{',' * (6001 - month)}\n")

run("sheared.csv", "shear", "long.csv")
run("restored.csv", "unshear", "sheared.csv")
assert filecmp.cmp("long.csv", "restored.csv", shallow=False)
