# Notes

## Rules that must always hold
1. An accepted rule, whether found or given, has positive weights and every point strictly inside the shape. None of its barycentric coordinates is under the margin, so none in a printed Groups table is.
2. An accepted rule is symmetric: a group's points are exactly the different orders of its coordinates, and both measures of error rely on that. Groups are kept or removed whole, so the point count is exactly the sum of their sizes.
3. A removal stands only if every required polynomial still passes. One that's refused leaves the rule as it was.
4. The history accounts for every point: the starting rule, less the groups removed, is the rule that's printed.
5. The rule that's printed is the smallest that was found, with the very numbers that were checked. It never has more points than a given one.
6. A given rule is held to every rule that a found one is. Each of its rows becomes exactly one point of the starting rule, so none is dropped, and none made up.
7. A report that's read back with `--from`, at its own degree and margin, passes unchanged.
8. A given table isn't refused, and keeps no needless group, just because a row is at the margin or a group's coordinates differ in their last bits. Rule 7 comes first, so a report keeps a group that could go only if those that the search pressed against the margin were moved in.
9. The warning appears exactly when two printed points differ by less than 1e-5 in each of x, y and z. It never changes the report or the exit code.

## Other rules

### The search
- The solver keeps each coordinate within the margin and off the faces, so a removal is never refused because a group near a face was pushed past it.
- A removal that would leave fewer unknowns than equations counts as refused in the history.
- Of two rules with the same point count, the one whose smallest barycentric coordinate is larger wins. If that ties too, the earlier one does. The history is that of the winner alone.
- An attempt that can't solve any of its starting rules is left out. If that leaves no rule, the message gives the margin only if `--margin` was given.

### Repairs
Groups are *repaired* in two ways before they're refused. If solving rounds two points to one place, their groups are *parted* by a few bits. If that isn't enough, any coordinate that's at or near the margin, or within 1e-7 of another in its group, is *loosened* by moving it a little way, and the groups are solved again, up to three times.

A rule is *degenerate* if two groups, or two of a group's coordinates, are within 1e-14 of each other, or if a coordinate is within about 1e-15 of the margin, which is nearer than the search leaves one.

- A given table that has to be solved again gets repairs.
- A removal in an attempt gets them only if the rule is degenerate, and every removal was refused without them.
- The first removal from a table that passed unchanged gets them only if the table is degenerate, since it could be a report.
- Once a table has been adjusted or has lost a group, a removal gets them if the rule is degenerate, or the table as given had a coordinate to loosen.

### Reading a given rule
- A run of spaces, tabs and commas parts two numbers as one would. A line of commas alone isn't blank. A byte order mark is skipped, and a comment needn't be UTF-8.
- A file is a report if it has the Points table's title, and doesn't begin with a number. That table ends at the next one's title. Two reports in one file are read as one table, and so are refused.
- Of several faults, the one that's named is the first of: a row that can't be read, a weight or a coordinate, the sum, the symmetry and the degree. On one line, the weight comes first.
- A number that's just at a limit passes, though rounding may put it 1e-15 over. That goes for 0.1%, for 1e-7, and for the margin in the coordinate that's worked out as 1 - x - y - z. The starting rule still has to meet the margin exactly.
- A table is exactly symmetric if all of its rows, to the last bit, are the points of groups whose coordinates add up to 1 within 2e-15. Only such a table can pass unchanged.
- Any other table is grouped within 1e-7, whatever the margin, and points that are closer than that count as repeated. Closeness doesn't chain: a group's weights, or the copies of one of its coordinates, count as equal only if all of them are within 1e-7 of each other.

### What's printed
- A given group's coordinates are listed with the most repeated first, and otherwise as in its first row.
- The sum in a refusal is that of the weights as they were written. "Adjusted by" compares with the weights after they're multiplied by 2 or 6.
- The margin is the double nearest to M, whose exponent is written with e or E. A message gives it in the fewest digits that read back the same.
- The warning compares the printed numbers in double precision. A report that couldn't be written gets none.
- A reader that closes the pipe before the report or the help is written gets exit code 3.
