# Notes

## Rules that must always hold
1. Shearing a table and shearing it back restores every integer and every blank, however long the series.
2. Each figure stands under the age that it had when it was published. A skipped edition leaves a blank, and moves nothing.
3. A question about what was known on some date never uses a later edition. A row dated after the `--as-of` day neither changes the answer nor prevents it.
4. A declared change of base year is never counted as a revision, to a figure or to growth. Every other change from one published figure to the next is counted, once.
5. A series is never said to lean against the way that most of its first estimates were revised. For `report` those are figures, and for `growth` they're rates.
6. The input is refused, and nothing is printed, if an edition that a command uses can't be read exactly, or if any row that isn't dated after `--as-of` has too many or too few cells.
7. Plain spaces around a cell, inside or outside its quotes, never change an answer.
8. A figure for a period after its edition's month never affects `first to last`, the lean or anything that `growth` prints.
9. Once a period isn't pending, no edition published afterwards changes its row in `growth --detail`.
10. A series' counts and means in `growth` are exactly those of its detail rows.
11. `--carry` only fills in missing rates, and never from a later edition or another series. It changes no period that's studied, no first or later edition, and no detail row that has both its rates without it.

## Other rules
These are the rules that neither SPEC.md nor README.md gives.

### Reading
- A series gives a base year in all of its editions or in none.
- A figure or a base of `NA` or `#N/A` is read as an empty one, and printed as empty. In any other cell they're just text, so a series may be named NA.
- A cell can't hold a line break, and a line of nothing but spaces is a row of one cell.
- A no-break space is refused in any cell but a name.
- `unshear` refuses a figure that belongs to no listed edition.
- A file that's written to while the input is being read is a failure to read, even if rows were only added. That's judged by its size and its time of change. If another file is renamed over it, the old one is still read whole, unless there are too many files to keep them all open, when that's a failure too.

### Choosing editions
- An edition that's dated on the `--as-of` day is known on that day. With `--as-of`, `shear` leaves out the periods at either end that had no figure yet.
- A bad header is refused even if all its rows are dated after `--as-of`. So is a row whose name opens a quote and never closes it, since that name takes in the date.
- A row that only `--series` or `--base` leaves out still has its labels checked. When its other cells are counted, a quote only hides commas if it opens its cell. If one is never closed and a comma follows it, the row is refused.
- The value of `--series` isn't trimmed of plain or no-break spaces.

### Revisions
- A figure is compared with the last one for its period across any skipped editions and blanks, even blanks in editions on another base. The revision counts at the age of the later figure.
- Figures aren't linked across bases, so a real revision in the rebasing edition isn't counted. Medians and means pool the revisions of all bases, each in its own units, unless `--base` picks one.
- A figure that's reprinted unchanged is a revision of zero in the medians and means, and is left out of the sign test.
- A first estimate is a figure for a later period than any earlier edition had reached. In the oldest edition that has figures, only the newest is one.
- A figure for a period after its edition's month has a negative age, at which the rows by age, `known`, `shear` and `unshear` treat it like any other.

### Growth
- When `--carry` looks for a figure, it passes over the editions that left it blank, whatever their base. A forecast can be carried once an edition of its month or later has reprinted it.
- A figure that can't be carried leaves its rate empty, even in a `pending` or `rebased` row.
- Each rate is rounded before it's used, so a revision is the difference of the two rates as they're printed, and a rate that rounds to 0.00 is neither above nor below zero.
- `--significance` is taken as the exact decimal that was written, so a p-value that's just on its threshold leans.

### Output
- Output has the series in the order in which they first appear, editions by date, and plain integers. Several files come back as one table, padded with blanks.
- Statistics are rounded to two places, with halves going away from zero.
