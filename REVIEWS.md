# Reviews

## 2027-01-09, after `--margin` (at af439dd)
One minor bug, which is a needless refusal. No wrong rule, panic or broken margin was seen.

### Bug: a given table that can be solved is refused when a row is right at the margin
With this as three.txt, run `cubature triangle 2 --from three.txt --margin 0.05`:

    0.05 0.05 0.333333333
    0.05 0.9  0.333333333
    0.9  0.05 0.333333333

- **The right answer** is the 3-point rule at (1/6, 1/6, 2/3), which is the same kind of group and far inside the margin. A coordinate equal to M passes, and README.md keeps this refusal for groups that can't be solved within the margin. With `--margin 0.0499`, or with none, the program prints that very rule.
- **The program** exits with 1 and "the given rule's groups couldn't be solved at degree 2", even with `--attempts 64`.

It's the same with 0.001, 0.01, 0.02 and so on to 0.08 in place of 0.05, and up to 0.01 a margin 1% under the row's is refused too. The program's own reports can meet it. Give `tetrahedron 4 --margin 0.01 --attempts 1 --seed 3` to `tetrahedron 5 --from -`. At `--margin 0.016280505829298964`, which is its smallest coordinate, it's refused. At 0.01628 it's solved, with no coordinate under 0.045.

It was seen only where the rule has to move by 0.1 or so. Rules that were just cut to between 2 and 12 places were all solved with a row at the margin.

### For the owner to decide
README.md names each of these, and each was seen.
1. **Reading a report back without `--margin` loses its margin, with no warning.** `tetrahedron 11 --margin 0.005` given to `tetrahedron 11 --from -` says "passed unchanged, ended with 100", and its smallest coordinate is now 6.6e-4. Should a report record its margin?
2. **A graded table needs about 15 digits, or it's called "not symmetric".** Take the 12 points of the groups (a, 0.3, 0.7 - a), for a = 1e-10/3 and 1e-8/3, each of weight 1/12. `triangle 1 --margin 1e-12` passes them when they're written with `%.16e`. With `%.13e` it says "line 7: not symmetric, as its group has a point repeated", though no point is. A graded table with one number off in its last bit is refused likewise. These are the tables that the ticket lets in, so should 1e-7 shrink with the margin, or the message name it?
3. **A rule found at a margin may be refused at that margin once it's rounded.** The points of `tetrahedron 15 --margin 0.008 --attempts 4`, at nine places, get "line 93: a barycentric coordinate is under 0.008", since 1 - x - y - z is rounded under it. That befell about 1 report in 30.
4. **"Adjusted by" has no limit.** With no `--margin`, three.txt above exits with 0 after a point has moved by 0.23. A script that checks a typed table by its exit code would take it for right.
5. **A margin very near the widest finds no rule, though there is one.** `triangle 2` works at 0.1666666 and not at 0.16666666.

### What was tried
- Spellings and limits of `--margin`.
- 768 reports, for both shapes at margins from 0 to 0.08, read back whole and at 9 to 16 digits, and four more at degrees 15 to 40. All kept their margin, and all passed unchanged when given whole.
- The widest margin that gives a rule, at 21 shapes and degrees. More attempts moved it by under 0.00001. A hopeless margin is refused in seconds, up to `triangle 40` and `tetrahedron 20`.
- 80,000 random tables, with rows at the margin, values a few bits apart and weights down to 1e-320. Every report that came of them read back unchanged.
- Graded, lattice, product and composite rules of up to 7,168 points, and rules given at a higher or lower degree than their own.
- Reports cut short at every line, doubled, commented out or joined to a table. Links, pipes, odd file names, a full disk, closed streams, and one core against four.
