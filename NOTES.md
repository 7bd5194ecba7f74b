# Notes

## Open questions about the spec
- **How close is "integrates correctly"?** The spec gives no tolerance. We take 1e-12, measured in the two ways that README.md describes. Rules are found and printed in double precision.
- **How far in is "strictly inside"?** A point that's 1e-17 from a face lands on it as soon as it's mapped to a real element. We ask that each barycentric coordinate be at least 1e-9. Fewer points always win, so the rule that's printed can be right at that limit: `tetrahedron 12 --seed 5` has a coordinate of 1.2e-9. A wider margin, or an option for it, would keep points further in, and might cost some more of them.
- **Which symmetry?** We take the full one: all 6 permutations of a triangle's corners, and all 24 of a tetrahedron's. Rules that have only rotational symmetry, which can be smaller, aren't searched.
- **May a group shrink to a smaller kind?** We take "kept or removed whole" to mean that it may not, and that none is added once the removals have begun. So a group whose points have all but met still counts in full. In `tetrahedron 14 --attempts 1 --seed 78`, group 14 is 12 points within 1e-12 of just 4 places. About 1 attempt in 25 ends with points under 1e-4 apart at that degree, though we haven't seen one win among 64. Merging them would save points, but the history would need a second sort of step.
- **Which degrees have to be practical?** The spec names none. We accept 0 to 500, since a monomial's integral underflows soon after that, but time and memory run out far sooner, with no warning. One attempt at `triangle 500` or `tetrahedron 200` passes 6 GB within three minutes. The alternatives are a lower limit, or printing progress.

## Rules that must always hold
1. Every weight of an accepted rule is positive.
2. Every point of an accepted rule is strictly inside the shape.
3. Groups are kept or removed whole, so the point count is exactly the sum of their sizes.
4. A removal stands only if every required polynomial still passes. One that's refused leaves the rule as it was.
5. The history accounts for every point: the starting rule, less the groups removed, is the rule that's printed.
6. The rule that's printed is the smallest that was found, with the very numbers that were checked.
7. Every accepted rule is symmetric: a group's points are exactly the different orders of its coordinates. Both measures of error rely on that.

## Other rules
- The solver keeps each coordinate at least 1e-9, so a group near a face doesn't keep another from being removed.
- No two points of a rule have the same x, y and z, whatever their first barycentric coordinates.
- A removal that would leave fewer unknowns than equations is refused without being solved, and counts as refused in the history.
- Of two rules with the same point count, the one whose smallest barycentric coordinate is larger wins. If that ties too, the earlier attempt does.
- The history is that of the winning attempt alone.
- An attempt that can't solve any of six starting rules, each larger than the last, is left out. The command fails only if every attempt is.
- A reader that closes the pipe before the report is written gets exit code 3.
