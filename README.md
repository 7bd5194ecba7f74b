# cubature

This command designs integration rules for triangles and tetrahedra. A rule is a set of points and weights whose weighted sum gives the mean of any polynomial up to some degree, and the fewer points it has, the faster a simulation that uses it runs. You name the shape and the degree. The command starts with a generous symmetric rule, drops its least useful group of points, and solves again for positions and weights, until no group can go. It does that from many starting rules, and prints the smallest rule found, its errors and the history of removals.

Every rule is checked before it's printed, for positive weights, points strictly inside the shape and errors of at most 1e-12. It's proved that no rule can skip those checks. That the errors are measured correctly, and that the rule is a small one, is only tested. [How sure it is](#how-sure-it-is) has the details.

## Finding a rule
Build the program with `stet build -o tmp/cubature`. Then give it a shape, which is `triangle` or `tetrahedron`, and a degree from 0 to 500:

    $ tmp/cubature triangle 2
    triangle, degree 2: 3 points in 1 group
    Reached by 63 of 64 attempts, with seed 1.
    Largest error 4.4e-16. Smallest barycentric coordinate 1.7e-01.

    Groups (each has every order of its barycentric coordinates)
    group  kind  points                  weight                      b0                      b1                      b2
        1   s21       3  3.3333333333333331e-01  1.6666666666666669e-01  1.6666666666666669e-01  6.6666666666666674e-01

    Points (the weights add up to 1)
                         x                       y                  weight
    1.6666666666666669e-01  6.6666666666666674e-01  3.3333333333333331e-01
    6.6666666666666674e-01  1.6666666666666669e-01  3.3333333333333331e-01
    1.6666666666666669e-01  1.6666666666666669e-01  3.3333333333333331e-01

    Errors (each has to be at most 1.0e-12)
    degree  monomial  orthonormal
         0   0.0e+00      0.0e+00
         1   1.7e-16      1.1e-16
         2   1.7e-16      4.4e-16

    Removals (starting from 28 points in 8 groups)
    step  kind  points   weight  usefulness  refused  left    error
       1  s111       6  1.1e-02     1.7e-02        0    22  5.9e-16
       2   s21       3  5.8e-03     2.7e-02        0    19  4.5e-16
       3   s21       3  1.4e-02     3.9e-02        0    16  3.5e-16
       4  s111       6  4.3e-02     4.3e-02        0    10  5.2e-16
       5   s21       3  7.0e-02     7.7e-02        0     7  3.0e-16
       6   s21       3  1.4e-01     1.4e-01        0     4  1.7e-16
       7    s3       1  2.7e-01     3.5e-01        1     3  4.4e-16

`--attempts` is how many starting rules to try, which is 64 by default, and `--seed` chooses them. More attempts may find a smaller rule. The same arguments always give the same report.

The exit code is 0 for a rule, 1 if none was found or the given one was refused, 2 for a bad command line or a file that can't be read, and 3 if the output couldn't be written.

## Reading the report
The shape's corners are the origin and the unit vectors. The weights add up to 1, so multiply the sum by the element's area or volume. After the summary, there are four tables.

- **Groups** gives the rule in short. A group is every order of one set of barycentric coordinates, with one weight for each of its points. Its kind says how the coordinates repeat, so s211 is (a, a, b, c). A group never shrinks to a smaller kind, so one whose points have all but met still counts in full.
- **Points** gives the same rule with a point to a row, in digits that read back as exactly the numbers that were checked.
- **Errors** has two measures for each degree, and both have to be at most 1e-12. `monomial` is the largest relative error among the barycentric monomials of that degree, which include every x^a y^b z^c. `orthonormal` is the largest error on any polynomial up to that degree whose mean square is 1. It's needed because at a high degree monomials can all pass when a sum of them doesn't. Both are measured in double precision, so they can be off by about 1e-15, and 0 doesn't mean exact.
- **Removals** has a row for each group that went. It gives the group's usefulness, how many less useful groups were refused first, and the points left and largest error afterward. Usefulness is the group's leverage in the equations, which runs from 0 (others can stand in for it) to 1 (none can), divided by its number of points.

This keeps just the rows of x, y and weight:

    $ tmp/cubature triangle 2 | awk '/^Points/ { getline; while (getline && NF) print }'
    1.6666666666666669e-01  6.6666666666666674e-01  3.3333333333333331e-01
    6.6666666666666674e-01  1.6666666666666669e-01  3.3333333333333331e-01
    1.6666666666666669e-01  1.6666666666666669e-01  3.3333333333333331e-01

**A warning** follows the report, on standard error, if two printed points differ by less than 1e-5 in each of x, y and a tetrahedron's z. They may be in one group or in two, and the rule may be found or given. The warning names the lowest-numbered group that has such a point. The report and the exit code are the same either way.

    $ tmp/cubature triangle 19 --attempts 1 --seed 120 > /dev/null
    cubature: warning: points all but coincide in group 3

## How long it takes
These are the sizes and times with the defaults, on four cores.

| Triangle's degree | 5 | 10 | 20 | 30 | 40 |
|-|-|-|-|-|-|
| Points | 7 | 25 | 79 | 169 | 291 |
| Seconds | < 0.1 | < 0.1 | 1 | 8 | 45 |

| Tetrahedron's degree | 5 | 10 | 15 | 20 |
|-|-|-|-|-|
| Points | 14 | 81 | 209 | 446 |
| Seconds | < 0.1 | 0.4 | 6 | 55 |

The time climbs steeply from there, and nothing is printed until the end, so use fewer attempts. Four take a minute for a triangle of degree 60, and two minutes for a tetrahedron of degree 28. One takes about seven minutes for a triangle of degree 80, and 13 for a tetrahedron of degree 34. Higher degrees are accepted, but none has been run to its end, and the highest can use up the machine's memory.

Fewer attempts give a poorer rule. It's still exact, but it's likelier to have a group right at the margin, or points that all but coincide.

## Keeping away from the faces
The margin is the least that a barycentric coordinate may be, and `--margin M` chooses it. M is a decimal number from 0 to 0.2, with or without an exponent, and is 1e-9 by default. It holds for the starting rule, after each removal and for a given rule, and a coordinate equal to M passes.

    $ tmp/cubature tetrahedron 11 --margin 0.005 | head -3
    tetrahedron, degree 11: 104 points in 12 groups
    Reached by 1 of 64 attempts, with seed 1.
    Largest error 6.3e-15. Smallest barycentric coordinate 5.0e-03.

The search works within the margin, but **a wide margin costs points, or leaves no rule.** The higher the degree, the sooner that happens. If no attempt finds a rule and none was given, the exit code is 1 and there's no report. These are the sizes with the other defaults.

| Margin | 1e-9 | 0.005 | 0.01 | 0.02 | 0.025 |
|-|-|-|-|-|-|
| Points for `triangle 20` | 79 | 81 | 85 | none found | none found |
| Points for `tetrahedron 11` | 96 | 104 | 104 | 106 | none found |

Even with a margin of 0, every point has to be strictly inside. A coordinate of 0 is refused, and so is a point whose x, y and z add up to 1 in double precision. A report doesn't record its margin, so give `--margin` again when you read one back.

## Starting from a rule that you have
`--from FILE` checks a rule, brings it to full precision if it needs that, and removes what groups it can. Here it's given a table with nine places, as a paper might print one:

    $ cat > tmp/paper.txt << END
    0.166666667 0.166666667 0.333333333
    0.666666667 0.166666667 0.333333333
    0.166666667 0.666666667 0.333333333
    END
    $ tmp/cubature triangle 2 --from tmp/paper.txt | head -2
    triangle, degree 2: 3 points in 1 group
    Given rule: 3 points, adjusted by 3.3e-10, ended with 3.

You can also give a whole earlier report, of which only the Points table is read, and `-` stands for standard input. A rule of a higher degree is a fair start:

    $ tmp/cubature triangle 12 | tmp/cubature triangle 10 --from - | head -2
    triangle, degree 10: 27 points in 7 groups
    Given rule: 33 points, passed unchanged, ended with 27.

**The report's second line** says what became of the given rule. "Adjusted by" is the largest change to any row's x, y, z or weight, before removals. It has no limit, so a large one means that the rule wasn't what you took it for. "Ended with" is the given rule's own result, whichever rule wins.

**There are no attempts** unless you ask for some with `--attempts`. They're the ones that the seed gives without `--from`, and the given rule competes with them, as the earliest. The line that begins "Reached by" appears only then, and counts the attempts alone.

**The file** has a row for each point, in any order: x, y, a tetrahedron's z, and a weight. Spaces, tabs or commas part the numbers, and an exponent may use e, E, d or D. Blank lines, carriage returns and anything after `#` are skipped. The weights add up to 1, or to the shape's area or volume, within 0.1%. In the second case, they're multiplied by 2 or 6.

**The groups** are listed in the order of their first rows. Barycentric coordinates or weights within 1e-7 count as equal, so nine places are enough, unless two points are that close or rounding takes one under the margin. A table that's exactly symmetric keeps its groups however close its points, so every report reads back at its own degree and margin.

**The numbers** are left as they are if they pass every check at the degree that you ask for, and otherwise the same groups are solved again. Either way, that's the history's starting rule. A row may be right at the margin, and a group's coordinates may differ in just their last bits. The solver only looks near the table, so it can miss a solution that's far away.

**A refusal** is one message and no report, even with attempts. Lines are counted from 1, skipped ones too.

| Exit code | For |
|-|-|
| 2 | a file that can't be read, no rows, or a row that isn't the right count of finite numbers |
| 1 | a weight that isn't positive, a barycentric coordinate under the margin, or a point on a face |
| 1 | weights with another sum |
| 1 | a group with a point missing, repeated or of another weight |
| 1 | groups that can't be solved at that degree within the margin |

With k as half of the degree, rounded down, any rule needs at least (k+1)(k+2)/2 points on the triangle, and (k+1)(k+2)(k+3)/6 on the tetrahedron. A table with fewer rows gets that last refusal as soon as it has been read and grouped, which takes about a second for a million rows.

## How sure it is
What's called proved here holds for any run that ends without a panic. The proofs take on trust the numbers that are read from a file, the measured errors and the text of the report. They don't show that the solver ever succeeds, that any given rule is accepted, or that any group is ever removed.

### The rule that's printed
These are **checked on every run,** for the starting rule, whether found or given, and after each removal. It's proved that no rule can be kept without passing them.
- Both errors, as measured on the rule's own points, are at most 1e-12 at every degree up to the one asked for.
- Every weight is positive.
- Every point is strictly inside: x, y and a tetrahedron's z are above 0, and their sum is below 1.
- Each barycentric coordinate in the Groups table is at least the margin, and each group's coordinates add up to 1 within 1e-15. So if you work one out as 1 - x - y - z, it can be about 1e-15 under the margin.
- No two points have exactly the same x, y and z, though they may differ in just their last digits.

These are **proved.**
- The rule is symmetric. Its points are exactly the orders of its groups' coordinates, each with its group's weight, and its point count is exactly the sum of its groups' sizes.
- The rule has the shape, degree and margin that were asked for. Its largest error is the largest of both measures at every degree, and its smallest coordinate is the smallest of any point's.
- A search that finds a rule exits with 0 only if the whole report, and nothing else, was written to standard output. One that finds no rule exits with 1.
- A report that was written is followed by one warning just when two of its rule's points all but coincide, and it's for the first group that has such a point.

These are **only tested.**
- The errors are measured correctly. At low degrees, both measures are compared with plain versions that skip no polynomial. Printed rules of degrees 20 and 30 on the triangle, and 10, 11 and 20 on the tetrahedron, are checked again in exact arithmetic, on every monomial and on a full set of orthonormal polynomials. slow/high_degree.py does that for degrees 60 and 28, but takes five minutes, so it has to be run by hand.
- The report shows the rule that was kept. Every cell is compared with the search's outcome, for both shapes, and the exact check expands the printed groups to get the printed points.
- The warning has the right words and number, and one that can't be written changes nothing. Help that can't be written exits with 3.

### The search
These are **proved.**
- If any attempt finds a rule, the search keeps one, unless a given rule was refused. No attempt ended with fewer points, and an attempt gives up only after six starting rules were refused.
- A removal takes away one whole group, and the others keep their kinds. If every removal is refused, the rule stays as it was. One that would leave fewer unknowns than equations is refused without being solved.
- The history adds up: the starting rule, less the groups removed, has the final rule's groups of each kind and its point count. Each removal records a group that the rule had, and the point count and largest error of the rule that was left.

These are **only tested.**
- The search finds a rule, and a small one. With the default options, it reaches the sizes of Witherden and Vincent (2015) up to degree 20 on the triangle and 10 on the tetrahedron. With a margin of 0.005, it needs at most 85 points for a triangle of degree 20, and 110 for a tetrahedron of degree 11. Nothing shows that a smaller rule doesn't exist, or that there's no rule within a margin where it finds none.
- The least useful group is tried first, and the removals go on until the solver finds no smaller rule. Each row of the history has the very group that went, with the right usefulness and `refused`.
- The rule that's kept is one attempt's own or the given rule's, ties are settled as NOTES.md says, and the count of attempts that reached its size is right.
- The solver keeps each coordinate within the margin, and each of an attempt's starting rules is larger than the last.

### A given rule
It's **checked on every run** that each row that was read is in exactly one group, and that the groups have as many points as there are rows. It's proved that no table can skip that check.

These are **proved.**
- A given rule is either refused, with no report and an exit code other than 0, or the rule that's kept has no more points than the rows that were read.
- It counts as unchanged only if each of its points has the very numbers of its row, once the weights are scaled.
- A row is refused, and never moved in, if its x, y or z is under the margin, or its 1 - x - y - z is more than 1e-15 under.
- A table with too few rows for the degree is refused before any of that degree's polynomials is built. Any other that has been read and grouped is checked against them.

These are **only tested.**
- A file's rows are all read correctly, their 1 - x - y - z is worked out correctly, and they're put in the right groups. Each refusal has the right line and exit code.
- Numbers that pass are left alone, the removals start from them, and the report says "passed unchanged" only then. A report reads back the same at its own margin.
- "Adjusted by" is right. Rules that were rounded to nine places are solved again and checked in exact arithmetic.
- A table isn't refused, and keeps no needless group, just because a row is at the margin or a group's coordinates differ in their last bits. That's tried on drawn tables whose right answer is known, and on the default `tetrahedron 14` with each group's last coordinate worked out.
- A table that's too small is refused within a second, at up to 96,000 rows.

NOTES.md has the rules that must always hold, and the finer points that this page leaves out.
