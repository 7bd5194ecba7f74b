# Reviews

## 2027-01-09, after `--margin` (at af439dd)
One minor bug, which is a needless refusal. No wrong rule, panic or broken margin was seen.

### Bug: a given table that can be solved is refused when a row is right at the margin
With this as three.txt, run `cubature triangle 2 --from three.txt --margin 0.05`:

    0.05 0.05 0.333333333
    0.05 0.9  0.333333333
    0.9  0.05 0.333333333

- **The right answer** is the 3-point rule at (1/6, 1/6, 2/3), which is the same kind of group and far inside the margin. A coordinate equal to M passes, and README.md keeps this refusal for groups that can't be solved within the margin. With `--margin 0.0499`, or with none, the program prints that very rule.
- **The program** exits with 1 and "the given rule's groups couldn't be solved at degree 2", even with `--attempts 64`.

It's the same with 0.001, 0.01, 0.02 and so on to 0.08 in place of 0.05, and up to 0.01 a margin 1% under the row's is refused too. The program's own reports can meet it. Give `tetrahedron 4 --margin 0.01 --attempts 1 --seed 3` to `tetrahedron 5 --from -`. At `--margin 0.016280505829298964`, which is its smallest coordinate, it's refused. At 0.01628 it's solved, with no coordinate under 0.045.

It was seen only where the rule has to move by 0.1 or so. Rules that were just cut to between 2 and 12 places were all solved with a row at the margin.

### For the owner to decide
README.md names each of these, and each was seen.
1. **Reading a report back without `--margin` loses its margin, with no warning.** `tetrahedron 11 --margin 0.005` given to `tetrahedron 11 --from -` says "passed unchanged, ended with 100", and its smallest coordinate is now 6.6e-4. Should a report record its margin?
2. **A graded table needs about 15 digits, or it's called "not symmetric".** Take the 12 points of the groups (a, 0.3, 0.7 - a), for a = 1e-10/3 and 1e-8/3, each of weight 1/12. `triangle 1 --margin 1e-12` passes them when they're written with `%.16e`. With `%.13e` it says "line 7: not symmetric, as its group has a point repeated", though no point is. A graded table with one number off in its last bit is refused likewise. These are the tables that the ticket lets in, so should 1e-7 shrink with the margin, or the message name it?
3. **A rule found at a margin may be refused at that margin once it's rounded.** The points of `tetrahedron 15 --margin 0.008 --attempts 4`, at nine places, get "line 93: a barycentric coordinate is under 0.008", since 1 - x - y - z is rounded under it. That befell about 1 report in 30.
4. **"Adjusted by" has no limit.** With no `--margin`, three.txt above exits with 0 after a point has moved by 0.23. A script that checks a typed table by its exit code would take it for right.
5. **A margin very near the widest finds no rule, though there is one.** `triangle 2` works at 0.1666666 and not at 0.16666666.

### What was tried
- Spellings and limits of `--margin`.
- 768 reports, for both shapes at margins from 0 to 0.08, read back whole and at 9 to 16 digits, and four more at degrees 15 to 40. All kept their margin, and all passed unchanged when given whole.
- The widest margin that gives a rule, at 21 shapes and degrees. More attempts moved it by under 0.00001. A hopeless margin is refused in seconds, up to `triangle 40` and `tetrahedron 20`.
- 80,000 random tables, with rows at the margin, values a few bits apart and weights down to 1e-320. Every report that came of them read back unchanged.
- Graded, lattice, product and composite rules of up to 7,168 points, and rules given at a higher or lower degree than their own.
- Reports cut short at every line, doubled, commented out or joined to a table. Links, pipes, odd file names, a full disk, closed streams, and one core against four.

## 2027-01-09, a second look (at 5414b8b)
One more minor bug, which shows in two ways. No wrong rule, panic or broken margin was seen. The code is as the review above found it, so its bug and its questions stand.

### Bug: a given group whose coordinates differ in their last bits can get the table refused, or stop the removals
A script makes such a table when it works out a group's last coordinate and writes each different order. In doubles, 1 - 0.7 - 0.15 is 0.15000000000000005, so (0.7, 0.15, 0.15) gets six rows. That's exactly symmetric, and README.md says that such a table "keeps its groups however close its points".

**A table that can be solved is refused.** With this as six.txt, run `cubature triangle 1 --from six.txt`:

    0.15                0.15000000000000005 0.166666667
    0.15000000000000005 0.15                0.166666667
    0.7                 0.15000000000000005 0.166666667
    0.15000000000000005 0.7                 0.166666667
    0.7                 0.15                0.166666667
    0.15                0.7                 0.166666667

- **The right answer** is "adjusted by 3.3e-10, ended with 6", since only the weights need to change. With weights of 0.16666666666666666, these very points pass unchanged.
- **The program** exits with 1 and "the given rule's groups couldn't be solved at degree 1", even with `--attempts 64`. With 0.1500000000000001 in place of 0.15000000000000005, it gives the right answer.

**A group that isn't needed is kept, with no warning.** Pipe what this Python prints to `cubature triangle 1 --from -`:

    from itertools import permutations
    for a, b in (0.11, 0.78), (0.15, 0.7):
        for p in permutations((b, a, 1 - b - a)): print(p[1], p[2], 1 / 12)

- **The right answer** has 6 points. README.md says that `--from` "removes what groups it can", and either group passes unchanged by itself, with its weight doubled.
- **The program** exits with 0 and "passed unchanged, ended with 12". With the close coordinates 2e-12 apart, it ends with 6.

It happens at real sizes too. Take the groups of the default `tetrahedron 14`, reverse each one's coordinates, work out the last as 1 less the others, and share the group's weight among the different orders. At degree 14, none of those 301 rows is removed, and with the weights at nine places they're refused. With the close coordinates a few 1e-12 apart, both tables end with 284. I didn't see it with the program's own reports, even those whose coordinates are 1e-15 apart.

### For the owner to decide
README.md or NOTES.md names each of these, and each was seen.
1. **A mistyped degree takes minutes to refuse.** The 81 points of `tetrahedron 10`, given to `tetrahedron 100 --from`, had printed nothing after nine minutes and 1.1 GB, when I stopped it. The 79 of `triangle 20` take 47 seconds to be refused at degree 200. A rule of degree 100 on the tetrahedron needs at least 23,426 points. Should a table that's far too small be refused at once?
2. **A report doesn't say when points all but coincide.** In `tetrahedron 11 --margin 0.005 --attempts 1 --seed 37`, the 12 points of group 8 are at four places, to within 1e-15. Of 200 seeds, 12 had such a group, to within 1e-12. With 64 attempts I saw none, up to `triangle 20` and `tetrahedron 14`, at margins up to 0.05. But a given table can have them: the 7 points of `triangle 5`, written out as above, become 15, pass unchanged and end with 9. Should the summary give the least gap between points?

### What was tried
- 678 single attempts, at every degree up to `triangle 30` and `tetrahedron 16`. Each was shuffled and read back whole, at 15 and 16 digits, and at 9 and 12 places. All passed unchanged when whole. Six were refused at 9 or 12 places, for close points or the margin, as README.md warns.
- The builds from before `--from` and before `--margin`, against today's. On 144 command lines, the reports were the same to the byte.
- 5,800 more single attempts, at margins from 0 to 0.04, looking for removals that stop early.
- Collapsed Gauss rules that were made symmetric, up to degree 40, and tables with rows repeated to within their last bits.
- Tables in which a row could belong to two groups. In one order that I made for the purpose, the time doubles with each such pair of groups, and 216 rows took 14 seconds. Sorted or shuffled, 630 rows took under 0.1, so I don't count it as a bug.
- README.md's point counts for `triangle 20`, 30 and 40 and `tetrahedron 15` and 20, its table of margins, and its awk line. All were right.
- Extreme seeds, up to 20,000 attempts, repeated and misplaced options, and 33 spellings of a number in a row. Two reports were the same under valgrind's emulated processor.
