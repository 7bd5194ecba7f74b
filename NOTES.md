# Notes

## Open questions about the spec
- **Should the search loosen the groups that it has pressed against the margin?** It doesn't, so that its reports stay what they were. A given table is to keep no needless group for a row at the margin, but a report has to read back unchanged, and a few would lose a group if they were loosened (about 1 single attempt in 100, and 1 in 5 for `tetrahedron 7 --margin 0.02`). We keep the read-back, as "Other rules" says.

## Rules that must always hold
1. Every weight of an accepted rule is positive.
2. Every point of an accepted rule is strictly inside the shape.
3. Groups are kept or removed whole, so the point count is exactly the sum of their sizes.
4. A removal stands only if every required polynomial still passes. One that's refused leaves the rule as it was.
5. The history accounts for every point: the starting rule, less the groups removed, is the rule that's printed.
6. The rule that's printed is the smallest that was found, with the very numbers that were checked.
7. Every accepted rule is symmetric: a group's points are exactly the different orders of its coordinates. Both measures of error rely on that.
8. The printed rule never has more points than the given one.
9. Each given row becomes exactly one point of the starting rule. None is dropped, and none made up.
10. A given rule is held to every rule that a found one is.
11. No barycentric coordinate of an accepted rule is under the margin, so none in a printed Groups table is.
12. A report that's read back with `--from`, at its own degree and margin, passes unchanged.
13. A given table isn't refused, and keeps no needless group, just because a row is at the margin or a group's coordinates differ in their last bits. Rule 12 outranks this.
14. The warning appears exactly when two printed points differ by less than 1e-5 in each of x, y and z. It never changes the report or the exit code.

## Other rules
- The owner has settled these: the tolerance is 1e-12, the symmetry is the full one, degrees go up to 500, "within 1e-7" doesn't chain, and a point on a face is refused even with `--margin 0`.
- A group never shrinks to a smaller kind, so one whose points have all but met still counts in full.
- The margin is the double nearest to M, and a message gives it in the fewest digits that read back the same. Its exponent is written with e or E.
- The solver keeps each coordinate within the margin and off the faces, so a removal is never refused because a group near a face was pushed past it.
- No two points of a rule have the same x, y and z, whatever their first barycentric coordinates.
- A removal that would leave fewer unknowns than equations is refused without being solved, and counts as refused in the history.
- An attempt parts and loosens groups, as below, only when every other removal was refused, and only if two groups or two of a group's coordinates are within 1e-14 of each other.
- Of two rules with the same point count, the one whose smallest barycentric coordinate is larger wins. If that ties too, the earlier attempt does, and a given rule counts as the earliest.
- The history is that of the winner alone, whether it's an attempt or the given rule.
- An attempt that can't solve any of six starting rules, each larger than the last, is left out. The command fails only if every attempt is, and no rule was given. Its message then gives the margin only if `--margin` was given.
- The warning compares the printed numbers in double precision. A report that couldn't be written gets none.
- A reader that closes the pipe before the report or the help is written gets exit code 3.

With `--from`:
- A run of spaces, tabs and commas parts two numbers as one would. A line of commas alone isn't blank. A byte order mark is skipped, and a comment needn't be UTF-8.
- A file is a report if it has the Points table's title, and doesn't begin with a number. That table ends at the next one's title. Two reports in one file are read as one table, and so are refused.
- Of several faults, the one that's named is the first of: a row that can't be read, a weight or a coordinate, the sum, the symmetry and the degree. On one line, the weight comes first.
- The sum in a refusal is that of the weights as they were written. "Adjusted by" compares with the weights after they're multiplied by 2 or 6.
- A number that's just at a limit passes, though rounding may put it 1e-15 over. That goes for 0.1%, for 1e-7, and for the margin in the coordinate that's worked out as 1 - x - y - z. The starting rule still has to meet the margin exactly.
- A table is exactly symmetric if all of its rows, to the last bit, are the points of groups whose coordinates add up to 1 within 2e-15. If even one row isn't, the whole table is grouped within 1e-7, and points that are closer than that count as repeated.
- Numbers count as equal only if all of them are within 1e-7 of each other, whatever the margin. That goes for a group's weights, and for the copies of each of its coordinates.
- If solving rounds two of a table's points to one place, their groups are moved by a few bits to part them.
- A group is *loosened* by moving it a little way in from the margin, and parting any of its coordinates that are within 1e-7 of each other. If a table has such coordinates, or a row at or near the margin, its groups are loosened and solved again, up to three times, before the table or a removal is refused.
- A table that passes unchanged could be a report. So its first removal gets no parting or loosening unless a row is within about 1e-15 of the margin, which is nearer than the search leaves one, or two groups or two of a group's coordinates are within 1e-14 of each other.
- Only an exactly symmetric table can pass unchanged.
- A group's coordinates are listed with the most repeated first, and otherwise as in its first row.
