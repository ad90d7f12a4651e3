"""Compares a build's peak memory with README.md's worst case, on the layouts that strain it.

    python3 memory.py PROGRAM

It writes each input into the working folder in turn, and the largest is 540 MB.
"""
import os
import random
import subprocess
import sys


def month_text(month):
    return f"{1985 + month // 12}-{month % 12 + 1:02}"


def header(periods):
    return f"series,edition,base,{','.join(map(month_text, periods))}\n"


def after_name(month, cells):
    return f",{month_text(month)}-15,2015,{','.join(cells)}\n"


def commas_in_names(series):
    lines = [header(range(36))]
    for month in range(1, 37):
        rest = after_name(month, (str(1000 + at) * (at < month) for at in range(36)))
        lines += (f'"GDP, region {number}"{rest}' for number in range(series))
    yield lines


def press_releases(series, editions, is_shuffled=False):
    for month in range(6, editions + 6):
        periods = range(month - 6, month)
        rest = after_name(month, (str(1000 + at + month) for at in periods))
        numbers = random.sample(range(series), series) if is_shuffled else range(series)
        yield [header(periods)] + [f"s{number}{rest}" for number in numbers]


def wholly_revised(series, step):
    def cell(month, at):
        return str(2_500_000_000 + at + month) * (at < month and at % step == step - 1)

    rests = [after_name(month, (cell(month, at) for at in range(480))) for month in range(121, 481)]
    yield [header(range(480))] + [f"s{number}{rest}" for number in range(series) for rest in rests]


for title, series, files in [
    ("commas in names", 100_000, commas_in_names(100_000)),
    ("36 press releases", 100_000, press_releases(100_000, 36)),
    ("the same, shuffled", 100_000, press_releases(100_000, 36, is_shuffled=True)),
    ("360 press releases", 3000, press_releases(3000, 360)),
    ("annual", 1000, wholly_revised(1000, 12)),
    ("quarterly", 1000, wholly_revised(1000, 3)),
]:
    names, rows = [], 0
    for lines in files:
        names.append(f"memory{len(names)}.csv")
        rows += len(lines) - 1
        with open(names[-1], "w") as file:
            file.writelines(lines)

    size = sum(map(os.path.getsize, names))
    allowed = size / 2 + 50 * rows + series * (2000 + 2 * size / rows)
    for way, operands in ("files", names), ("pipes", [f"<(cat {name})" for name in names]):
        peaks = ""
        for command in "report", "growth", "known", "shear":
            line = f'command time -f %M "$0" {command} {" ".join(operands)} > /dev/null'
            done = subprocess.run(["bash", "-c", line, sys.argv[1]], capture_output=True, check=True)
            peaks += f"{command:>8}{int(done.stderr) / 1024:5.0f}"
        print(f"{title:20}{way}{peaks} MB, of {allowed / 2**20:.0f} allowed")

    for name in names:
        os.remove(name)
