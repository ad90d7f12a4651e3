# Notes

## Open questions
- SPEC.md gives no file format. The program reads CSV with a row for each edition of a series, and a column for each month that it covers.

## Rules that must always hold
1. Shearing a table and shearing it back restores every integer and every blank.
2. Each figure stands under the age that it had when it was published. A skipped edition leaves a blank, and moves nothing.
3. A question about what was known on some date never uses a later edition.
4. A declared change of base year is never counted as a revision.
5. Every other change from one published figure to the next is counted, once.
6. A series is never said to lean against the way that most of its first estimates were revised.
7. A file that can't be read exactly is refused, and nothing is printed from it.
