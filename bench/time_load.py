"""Times a build on the archive that make_load.py left in the working folder.

    python3 time_load.py PROGRAM [RUNS] [WORD]

It prints the best time and the peak memory of each command, or of those that contain WORD.
Output is discarded, so the times leave out the disk or the pipe that would take it.
"""
import os
import subprocess
import sys
import time
from glob import glob

program = sys.argv[1]
runs = int(sys.argv[2]) if len(sys.argv) > 2 else 5
word = sys.argv[3] if len(sys.argv) > 3 else ""


def measure(arguments):
    start = time.monotonic()
    done = subprocess.run(
        ["time", "-f", "%M", program, *arguments],
        stdout=subprocess.DEVNULL, stderr=subprocess.PIPE, check=True,
    )
    return time.monotonic() - start, int(done.stderr)


def middle_series():
    """The name of the series that's halfway through the archive, whatever its size."""
    with open("by_series.csv", "rb") as file:
        file.seek(os.path.getsize("by_series.csv") // 2)
        file.readline()
        return file.readline().split(b",")[0].decode()


if not os.path.exists("sheared.csv"):
    with open("sheared.csv", "w") as file:
        subprocess.run([program, "shear", "by_series.csv"], stdout=file, check=True)

commands = [
    "report", f"report --series {middle_series()}", "growth", "growth --detail", "growth --carry",
    "known --as-of 2020-01-31", "shear",
]
layouts = ["monthly/*.csv", "by_series.csv", "by_edition.csv"]
for command, files in [(c, f) for c in commands for f in layouts] + [("unshear", "sheared.csv")]:
    if word in f"{command} {files}":
        arguments = command.split() + sorted(glob(files))
        seconds, kilobytes = min(measure(arguments) for _ in range(runs))
        print(f"{command:28}{files:16}{seconds:7.3f} s{kilobytes / 1024:7.0f} MB")
