# cubature

Designs symmetric integration rules with few points for triangles and tetrahedra. It starts with a generous rule, drops its least useful group of points, and solves again for positions and weights, until no group can go. It does that from many starting rules, and prints the smallest rule found, its errors and the history of removals.

## Running it
Build it with `stet build -o tmp/cubature`. Then:

    tmp/cubature triangle 5
    tmp/cubature tetrahedron 10 --attempts 500 --seed 7
    tmp/cubature triangle 20 | awk '/^Points/ { getline; while (getline && NF) print }'

The last prints just the rows of x, y and weight. The degree is from 0 to 500. `--attempts` is how many starting rules to try (64 by default), and more of them may find a smaller rule. The same arguments always give the same report. The exit code is 0 for a rule, 1 if none was found or the given one was refused, 2 for a bad command line or a file that can't be read, and 3 if the output couldn't be written.

With the defaults, on four cores:

| Triangle's degree | 5 | 10 | 20 | 30 | 40 |
|-|-|-|-|-|-|
| Points | 7 | 25 | 79 | 169 | 291 |
| Seconds | < 0.1 | < 0.1 | 1 | 8 | 45 |

| Tetrahedron's degree | 5 | 10 | 15 | 20 |
|-|-|-|-|-|
| Points | 14 | 81 | 209 | 446 |
| Seconds | < 0.1 | 0.4 | 6 | 55 |

The time climbs steeply from there, and nothing is printed until the end, so use fewer attempts. Four take a minute for a triangle of degree 60, and two minutes for a tetrahedron of degree 28. One takes about seven minutes for a triangle of degree 80, and 13 for a tetrahedron of degree 34. Higher degrees are accepted, but none has been run to its end, and the highest can use up the machine's memory.

Fewer attempts give a poorer rule. It's still exact, but it's likelier to have a group right at the margin, or points that all but coincide.

**Points all but coincide** if two printed ones differ by less than 1e-5 in each of x, y and a tetrahedron's z. They may be in one group or in two, and the rule may be found or given. One line then follows the report, on standard error, and names the lowest-numbered group that has such a point. The report and the exit code are the same either way.

    cubature: warning: points all but coincide in group 8

## Choosing the margin
`--margin M` is the least that a barycentric coordinate may be. M is a decimal number from 0 to 0.2, with or without an exponent, and is 1e-9 by default. It holds for the starting rule, after each removal and for a given rule, and a coordinate equal to M passes.

    tmp/cubature tetrahedron 11 --margin 0.005
    tmp/cubature triangle 10 --from graded.txt --margin 1e-12

The search works within the margin, but **a wide margin costs points, or leaves no rule.** The higher the degree, the sooner that happens. If no attempt finds a rule and none was given, the exit code is 1 and there's no report. With the other defaults:

| Margin | 1e-9 | 0.005 | 0.01 | 0.02 | 0.025 |
|-|-|-|-|-|-|
| Points for `triangle 20` | 79 | 81 | 85 | none found | none found |
| Points for `tetrahedron 11` | 96 | 104 | 104 | 106 | none found |

Even with a margin of 0, every point has to be strictly inside. A coordinate of 0 is refused, and so is a point whose x, y and z add up to 1 in double precision. A report doesn't record its margin, so give `--margin` again when you read one back.

## Starting from a rule that you have
`--from FILE` checks a rule, brings it to full precision if it needs that, and removes what groups it can. `-` is standard input.

    tmp/cubature triangle 10 --from paper.txt
    tmp/cubature triangle 20 --from best.txt --attempts 500 --seed 2
    tmp/cubature triangle 12 | tmp/cubature triangle 10 --from -

**The file** has a row for each point, in any order: x, y, a tetrahedron's z, and a weight. Spaces, tabs or commas part the numbers, and an exponent may use e, E, d or D. Blank lines, carriage returns and anything after `#` are skipped. The weights add up to 1, or to the shape's area or volume, within 0.1%. In the second case, they're multiplied by 2 or 6. You can also give a whole earlier report, of which only the Points table is read.

**Groups** are listed in the order of their first rows. Barycentric coordinates or weights within 1e-7 count as equal, so nine places are enough, unless two points are that close or rounding takes one under the margin. A table that's exactly symmetric keeps its groups however close its points, so every report reads back at its own degree and margin.

**The search** leaves the numbers as they are if they meet every rule at DEGREE, and otherwise solves the same groups again. That's the history's starting rule, so one of a higher degree is a fair start. A row may be right at the margin, and a group's coordinates may differ in just their last bits. The solver only looks near the table, so it can miss a solution that's far away. `--attempts` is 0 by default. Any attempts are the ones that the seed gives without `--from`, and the given rule competes with them, as the earliest.

**The report** gains a second line, in one of these forms:

    Given rule: 16 points, passed unchanged, ended with 12.
    Given rule: 1 point, adjusted by 3.3e-10, ended with 1.

"Adjusted by" is the largest change to any row's x, y, z or weight, before removals. It has no limit, so a large one means that the rule wasn't what you took it for. "Ended with" is the given rule's own result, whichever rule wins. "Reached by" follows only if there were attempts, and counts those alone.

**A refusal** is one message and no report, even with attempts. Lines are counted from 1, skipped ones too.

| Exit code | For |
|-|-|
| 2 | a file that can't be read, no rows, or a row that isn't the right count of finite numbers |
| 1 | a weight that isn't positive, a barycentric coordinate under the margin, or a point on a face |
| 1 | weights with another sum |
| 1 | a group with a point missing, repeated or of another weight |
| 1 | groups that can't be solved at DEGREE within the margin |

With k as half of DEGREE, rounded down, any rule needs at least (k+1)(k+2)/2 points on the triangle, and (k+1)(k+2)(k+3)/6 on the tetrahedron. A table with fewer rows gets that last refusal as soon as it has been read and grouped, which takes about a second for a million rows.

## Reading the report
The shape's corners are the origin and the unit vectors. The weights add up to 1, so multiply the sum by the element's area or volume.

- **Groups.** A group is every order of one set of barycentric coordinates, with one weight for each of its points. Its kind says how the coordinates repeat, so s211 is (a, a, b, c). A group never shrinks to a smaller kind, so one whose points have all but met still counts in full.
- **Points.** The same rule, a point to a row, in digits that read back as exactly the numbers that were checked.
- **Errors.** Both have to be at most 1e-12. `monomial` is the largest relative error among the barycentric monomials of that degree, which include every x^a y^b z^c. `orthonormal` is the largest error on any polynomial up to that degree whose mean square is 1. It's needed because at a high degree monomials can all pass when a sum of them doesn't. Both are measured in double precision, so they can be off by about 1e-15, and 0 doesn't mean exact.
- **Removals.** Each row has the group that went, its usefulness, how many less useful groups were refused first, and the points left and largest error afterward. Usefulness is the group's leverage in the equations, which runs from 0 (others can stand in for it) to 1 (none can), divided by its number of points.

## How sure it is
**Checked on every run,** for the starting rule, whether found or given, and after each removal. It's proved that no rule can be kept without passing these checks:
- Every weight is positive.
- Every point is strictly inside: x, y and a tetrahedron's z are above 0, and their sum is below 1.
- Each barycentric coordinate in the Groups table is at least the margin that was asked for, and each group's coordinates add up to 1 within 1e-15. So if you work one out as 1 - x - y - z, it can be about 1e-15 under the margin.
- No two points have exactly the same x, y and z. They may differ in just their last digits.
- Both errors, as measured on the rule's own points, are at most 1e-12 at every degree up to the one asked for.
- With `--from`, each row that was read is in exactly one group, and the groups have as many points as there are rows.

**Proved,** for any run that ends without a panic:
- A rule's points are exactly the orders of its groups' coordinates, each with its group's weight. So the rule is symmetric: any swap of corners carries each point to one of the same weight.
- A rule's point count is exactly the sum of its groups' sizes.
- A removal takes away one whole group, and the others keep their kinds. If every removal is refused, the rule stays as it was. One that would leave fewer unknowns than equations is refused without being solved.
- The history adds up: the starting rule, less the groups removed, has the final rule's groups of each kind and its point count. Each removal records a group that the rule had, and the point count and largest error of the rule that was left.
- A rule's largest error is the largest of both measures at every degree, and its smallest coordinate is the smallest of any point's.
- An attempt gives up only after six starting rules were refused.
- If any attempt finds a rule, the search keeps one, unless a given rule was refused. The rule that's kept has the shape, degree and margin asked for, and no attempt ended with fewer points.
- A row that was read is refused, and never repaired, if its x, y or z is under the margin, or its 1 - x - y - z is more than 1e-15 under. Working out 1 - x - y - z is only tested.
- A given rule is either refused, with no report and an exit code other than 0, or the rule that's kept has no more points than the rows that were read.
- A given rule counts as unchanged only if each of its points has the very numbers of its row, once the weights are scaled. That the removals then start from that rule, and that the report says "passed unchanged" only for such a rule, is only tested.
- A table with too few rows for the degree is refused before any of that degree's polynomials is built. Any other that has been read and grouped is checked against them.
- A search that finds no rule exits with 1. One that finds a rule exits with 0 only if the whole report, and nothing else, was written to standard output.
- A report that was written is followed by one warning just when two of its rule's points all but coincide, and it's for the first group that has such a point. The warning's words and number are only tested.

The proofs take on trust the numbers that are read from a file, the measured errors and the text of the report. They don't show that the solver ever succeeds, that any given rule is accepted, or that any group is ever removed.

**Only tested:**
- That the errors are measured correctly. At low degrees, both measures are compared with plain versions that skip no polynomial. Printed rules of degrees 20 and 30 on the triangle, and 10, 11 and 20 on the tetrahedron, are checked again in exact arithmetic, on every monomial and on a full set of orthonormal polynomials. slow/high_degree.py does that for degrees 60 and 28. It takes five minutes, so the gate doesn't run it.
- That the report shows the rule that was kept. Every cell is compared with the search's outcome, for both shapes, and the exact check expands the printed groups to get the printed points.
- That the least useful group is tried first, and that each row of the history has the very group that went, with the right usefulness and `refused`.
- That the removals go on until the solver finds no smaller rule, and that the solver keeps each coordinate within the margin.
- That a given file's rows are all read, and read correctly, that they're put in the right groups, and that each refusal has the right line and exit code.
- That a given table isn't refused, and keeps no needless group, just because a row is at the margin or a group's coordinates differ in their last bits. That's tried on drawn tables whose right answer is known, and on the default `tetrahedron 14` with each group's last coordinate worked out.
- That a table that's too small is refused within a second, at up to 96,000 rows.
- That help that can't be written exits with 3, and that a warning that can't be written changes nothing.
- That given numbers that pass are left alone, that "adjusted by" is right, and that a report reads back the same at its own margin. Rules that were rounded to nine places are solved again and checked in exact arithmetic.
- That the rule kept is one attempt's own or the given rule's, that ties are settled as NOTES.md says, and that the count of attempts that reached its size is right.
- That each of an attempt's starting rules is larger than the last.
- That the search finds a rule, and a small one. With the default options, it reaches the sizes of Witherden and Vincent (2015) up to degree 20 on the triangle and 10 on the tetrahedron. With a margin of 0.005, it needs at most 85 points for a triangle of degree 20, and 110 for a tetrahedron of degree 11. Nothing shows that a smaller rule doesn't exist, or that there's no rule within a margin where it finds none.

NOTES.md has the decisions that the spec left open.
