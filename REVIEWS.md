# Reviews

## 2027-01-09, after `growth --carry`

I found no wrong answer, lost figure or panic. There's one bug, in memory use.

### Bug: some ordinary inputs take about 7 to 20 times the memory that README.md allows for

README.md says that memory grows with how much each edition changes, and that at worst it's about half the input's size, and 2 KB a series. This script writes a 525 MB file in order of edition, with 100,000 series and no revisions:

    month = lambda m: f"{2020 + m // 12}-{m % 12 + 1:02}"
    print("series,edition,base," + ",".join(map(month, range(36))))
    for e in range(36):
        cells = ",".join(str(1000 + p) if p <= e else "" for p in range(36))
        for s in range(100_000):
            print(f'"GDP, region {s}",{month(e + 1)}-15,2015,{cells}')

So `report` should take 460 MB at most. It took **3.3 GB**, as did `known`, `growth` and `shear`, and 2 to 3.5 s. With just the first series renamed `"GNP, region 0"`, each took 158 MB and under 0.3 s.

Monthly files of press releases, each printing six months, show it too. These are for `report`, on four cores:

| Input | As plain files, in order | README.md's worst case | What it took |
|-|-|-|-|
| 100,000 series in 36 files (190 MB), each file's rows shuffled | 236 MB | 300 MB | 2.0 GB |
| The same in order, each file through a pipe, as with `<(zcat FILE)` | 236 MB | 300 MB | 3.1 GB |
| 3,000 series in 360 files (56 MB), each through a pipe | 55 MB | 35 MB | 815 MB |

The answers that I compared were unchanged, so the harm is to a machine with little memory.

### For the owner to decide

README.md, NOTES.md or the ticket allows each of these, but they could hurt a user. All but the last exit with 0 and no warning.

1. **A file that's cut short gives a wrong answer.** `known` gives 11 for a last figure of 1126 that was cut to `11`. With `shear examples/editions.csv | head -n 13 | unshear -`, all eight editions of `output` come back without their figures after 2024-04, and `jobs` is gone.
2. **One benchmark revision makes a lean.** In 24 editions where only the last changes anything, by adding 1 to every figure, `report` says `LEAN LOW: 23 revised up, 0 down, p < 0.0001`. One such revision in 48 editions gives `low` and p = 0.000488 in `growth --after 12`. `report` also flagged 44 of 1,000 series whose revisions were coin tosses.
3. **`--carry` counts a rate that was never looked at again as a revision of zero.** With 40 editions that each print only their new month, it gives 25 `compared` and a `mean_size` of 0.00. Nothing tells that from a series that was reprinted and never needed revising.
4. **A rebasing in a press release costs `--carry` most of a year.** With three months to a release, the next ten periods were `no_rate`. This is the open question in NOTES.md.
5. **`report` pools different units.** Three revisions of 1,000 on one base and three of 1 on the next, each of 1%, give a median and a mean of 500.50, which is typical of neither.
6. **A file that's overwritten during a run can be misread, if its size and modification time stay the same.** After such a `cp -p`, the new rows were read under the old header, and every figure was a month out.
7. **A later file can prevent an `--as-of` answer**, if it's still empty or its header has a mistake.

### What I tried

- About 14,000 random archives, against a model written from README.md and NOTES.md with exact fractions. That covered all five commands, with and without `--carry`, `--as-of`, `--series` and `--base`. They had press releases, forecasts, skipped and empty editions, returns to an old base, 19-digit figures and the years 0000 and 9999. They came in any order, in files and pipes, with CR LF, byte order marks, `NA` and quotes.
- Over 100,000 damaged or shortened tables, of both kinds. None panicked or printed before a refusal, and a file and a pipe always agreed. What `known` and `unshear` accepted matched Python's reading of it.
- Odd names and cells, two headers in one file, the same file twice, links, each command's output as input, and the options' extremes.
- A file that's renamed over, removed or emptied during a run, a full disk, 3,000 files with 16 descriptors, and a series of 1,500 editions.

## 2027-01-09, a second look at the same code

I looked where the review above didn't: at long and large tables, and at what surrounds a run. I found no wrong answer, lost figure or panic. There's one small bug, again in memory use.

### Bug: series with blanks between their figures take up to four times the memory that README.md allows for

README.md says that if every figure is revised every month, memory is about half the input's size, and 2 KB a series. This script writes 269 MB in order of series, with a figure for each December:

    month = lambda m: f"{1985 + m // 12}-{m % 12 + 1:02}"
    print("series,edition,base," + ",".join(map(month, range(480))))
    cell = lambda e, p: str(2_500_000_000 + p + e) if p <= e and p % 12 == 11 else ""
    for s in range(1000):
        for e in range(120, 480):
            print(f"s{s},{month(e + 1)}-15,2015," + ",".join(cell(e, p) for p in range(480)))

So it should take about 136 MB. `known`, `report`, `growth` and `shear` each took **about 525 MB**, twice the input. With a figure for each quarter, `known` took 554 MB for 540 MB of input. The harm is only to a machine with little memory.

### For the owner to decide

README.md or NOTES.md allows each of these, but they could hurt a user. All exit with 0 and no warning.

1. **A forecast for the edition's own month is taken as the first estimate, and can reverse the lean.** I gave 36 editions, dated the 2nd, whose estimates of last month were 5 too low. `report` says `LEAN LOW: 35 revised up, 0 down`. If they also forecast this month and the next two, 20 too high, it says `LEAN HIGH: 0 revised up, 35 down`, and `growth` turns from `low` to `high`. That follows rule 8 in NOTES.md, but README.md's "a forecast is never a first estimate" suggests otherwise.
2. **A mistyped year is believed.** In `examples/editions.csv`, change 2024-03-15 to 2204-03-15, and `known` gives that edition's 1124 for 2024-01, on the old base, in place of 1021. Change 2024-09-13 to 2014-09-13, and `known --as-of 2020-01-01` gives figures from 2024. In an archive of 1,500 series, one row's 2995 for 1995 took `shear`'s output from 1.4 GB to 16 GB.
3. **A withdrawn figure stays known.** If a later edition prints `NA` in its place, `known` still gives the old figure. There's no way to say that one was withdrawn.
4. **`--series` can hide the loss of one of its own rows.** If files are joined and one had no last line ending, two rows run together, as in `b,2024-02-15,,20,a,2024-03-15,,11,12`. `known` refuses that, but `known --series a` answers without a's March edition.
5. **A no-break space after a name makes another series**, though a plain space doesn't. `known --series GDP` then gives stale figures.
6. **An empty edition with a far-off date makes `unshear` slow.** With one dated 9999-12-31 in each of 3,000 series, it took 33 s and 707 MB, against 0.04 s and 25 MB without. The answer was right.

### What I tried

- About 1,100 large random archives, against a new model with exact fractions, for all five commands. They had up to 15,000 series, 7,500 periods or 9,000 editions, gaps of centuries, and lines longer than a block. They came in five orders and up to 40 files, with `STET_CORES` from 1 to 64. Sheared tables were also sorted, shuffled and split before `unshear`. About 75 ran under valgrind, which has no AVX-512.
- A bad cell at a random place in each of those. The refusal always named the right file and line.
- The report's p-value and lean, which aren't proved, for 5,600 splits of up to 100,000 revisions. Also 19 spellings of `--significance`, and a median among two million large ties.
- A round trip of 5.2 GB, 60,000 files of one row, newest editions first, and R's quotes and `NA` throughout 1 GB.
- Input from a terminal, a socket, a pipe that gives a byte at a time and a file that was partly read already. Non-blocking pipes, a reader that stalls, stopping and resuming the program, and closed standard streams.
- Line endings of CR alone, UTF-16, file names that aren't UTF-8, and README.md's examples.
