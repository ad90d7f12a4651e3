"""Writes a central bank's whole archive into the working folder, for timing.

    python3 make_load.py [SERIES]

The same editions are written three times, at about 2 GB each for the default 3,000 series:
monthly/ has a file for each month, by_series.csv has each series' editions together, and
by_edition.csv has each month's editions together.
"""
import os
import random
import sys

SERIES = int(sys.argv[1]) if len(sys.argv) > 1 else 3000
PERIODS = 480
EDITIONS = range(121, PERIODS + 1)


def month_text(month):
    return f"{1985 + month // 12}-{month % 12 + 1:02}"


def header(periods):
    return f"series,edition,base,{','.join(map(month_text, range(periods)))}\n"


def editions(number):
    """Yields each month, and the series' row for it, or None if that edition is skipped."""
    rng = random.Random(number)
    level = 10 ** rng.uniform(2.3, 6.7)
    bias = rng.choice([-0.002, 0, 0, 0.002])
    base = 1990

    def new_figure():
        return round(level * rng.uniform(0.7, 1.3)) * (-1 if rng.random() < 0.01 else 1)

    figures = [new_figure() for _ in range(EDITIONS[0] - 1)]
    cells = list(map(str, figures))
    for month in EDITIONS:
        start = len(figures) - (60 if (month + number) % 12 == 0 else 3)
        figures[start:] = [round(f * (0.99 + bias + rng.random() / 50)) for f in figures[start:]]
        figures.append(new_figure())
        if number % 3 != 0 and (month + number) % 60 == 30:
            scale = rng.uniform(0.85, 1.1)
            figures = [round(figure * scale) for figure in figures]
            level, base, start = level * scale, base + 5, 0
        cells[start:] = map(str, figures[start:])
        row = f"series{number},{month_text(month)}-15,{base},{','.join(cells)}"
        yield month, None if rng.randrange(50) == 0 else row


def padded(month, row):
    return f"{row}{',' * (PERIODS - month)}\n"


with open("by_series.csv", "w") as file:
    file.write(header(PERIODS))
    for number in range(SERIES):
        file.writelines(padded(month, row) for month, row in editions(number) if row)

os.makedirs("monthly", exist_ok=True)
with open("by_edition.csv", "w") as whole:
    whole.write(header(PERIODS))
    for month, published in zip(EDITIONS, zip(*map(editions, range(SERIES)))):
        rows = [row for _, row in published if row]
        whole.writelines(padded(month, row) for row in rows)
        with open(f"monthly/{month_text(month)}.csv", "w") as file:
            file.write(header(month))
            file.writelines(f"{row}\n" for row in rows)
