# Notes

## Open questions
- Should a no-break space be ignored outside a name's quotes? It's ignored at a name's ends "as a plain space is", but "any other text outside a cell's quotes is refused". So it's refused there, and ignored only inside the quotes or around a bare name.

## Rules that must always hold
1. Shearing a table and shearing it back restores every integer and every blank, however long the series.
2. Each figure stands under the age that it had when it was published. A skipped edition leaves a blank, and moves nothing.
3. A question about what was known on some date never uses a later edition.
4. A declared change of base year is never counted as a revision, to a figure or to growth.
5. Every other change from one published figure to the next is counted, once.
6. A series is never said to lean against the way that most of its first estimates were revised. For `report` those are figures, and for `growth` they're rates.
7. If an edition that a command uses can't be read exactly, the input is refused and nothing is printed.
8. A figure for a period after its edition's month never affects `first to last`, the lean or anything that `growth` prints.
9. A row dated after the `--as-of` day neither changes the answer nor prevents it.
10. Once a period isn't pending, no edition published afterwards changes its row in `growth --detail`.
11. A series' counts and means in `growth` are exactly those of its detail rows.
12. `--carry` changes neither the periods that are studied nor their first and later editions, and a detail row that has both its rates without it is the same with it.
13. No figure is carried from a later edition, or from another series.
14. A row with too many or too few cells is always refused, unless it's dated after `--as-of`.
15. Plain spaces around a cell, inside or outside its quotes, never change an answer.

## Other rules
- A revision across a skipped edition or a blank counts at the age of the later figure.
- Figures aren't linked across bases, so a real revision in the rebasing edition isn't counted. Medians and means pool the revisions of all bases, each in its own units, unless `--base` picks one.
- If a period's next figure is on the same base, it's compared, even if editions on another base came between.
- A figure that's reprinted unchanged is a revision of zero in the medians and means, and is left out of the sign test.
- A first estimate is a figure for a later period than any earlier edition had reached. In the oldest edition that has figures, only the newest is one. For all of that, a figure for a period after its edition's month is a blank.
- An edition that's dated on the `--as-of` day is known on that day. With `--as-of`, `shear` leaves out the periods at either end that had no figure yet.
- In a row dated after the `--as-of` day, only the date has to be readable. A bad header is refused even if all its rows are later. So is a row whose name opens a quote and never closes it, since that name takes in the date.
- Any other edition that an option leaves out still has its labels checked and its cells counted, but its figures aren't checked. There a quote only hides commas if it opens its cell. If one is never closed and a comma follows it, the cells can't be counted, and the row is refused.
- If an edition leaves a figure blank, `known` gives the last one that was published, with its own edition and base.
- A figure for a period after its edition's month has a negative age. The rows by age, `known`, `shear` and `unshear` treat it like any other.
- A series gives a base year in all of its editions or in none.
- A figure or a base of `NA` or `#N/A` is read as an empty one, and printed as empty. In any other cell they're just text, so a series may be named NA. A cell can't hold a line break, and a line of nothing but spaces is a row of one cell.
- A no-break space is refused in any cell but a name. The value of `--series` isn't trimmed of either kind of space.
- Output has the series in the order in which they first appear, editions by date, and plain integers. Several files come back as one table, padded with blanks.
- `unshear` refuses a figure that belongs to no listed edition.
- Statistics are rounded to two places, with halves going away from zero.
- Without `--carry`, `growth` takes both of a rate's figures from one edition. With it, one that the edition leaves blank, or has no column for, comes from the latest earlier edition that printed it, however long ago.
- If that edition is on another base year, or its figure is zero or below, there's no rate, even in a `pending` or `rebased` row, and no older figure is tried. Editions on another base that came between, and left the figure blank, don't matter.
- A figure for a period after its edition's month is never carried. Once an edition of that month or later reprints it, it can be.
- If a period's later edition has no rate, no other is tried.
- `growth` rounds each rate before it's used, so a revision is the difference of the two rates as they're printed, and a rate that rounds to 0.00 is neither above nor below zero.
- `growth` takes `--significance` as the exact decimal that was written, so a p-value that's just on its threshold leans.
- A file that's written to while the input is being read is a failure to read, even if rows were only added. That's judged by its size and its time of change. If another file is renamed over it, the old one is still read whole, unless there are too many files to keep them all open, when that's a failure too.
