#!/usr/bin/env python3
"""Checks large rules from the built program in exact arithmetic, from the printed points alone."""
import itertools
import math
import os
import subprocess
from fractions import Fraction

BITS = 200  # Every printed number is a whole multiple of 2^-BITS.
ONE = 1 << BITS


def printed_points(shape, degree, attempts):
    command = [os.environ["PROGRAM"], shape, str(degree), "--attempts", str(attempts)]
    report = subprocess.run(command, check=True, capture_output=True, text=True).stdout
    (section,) = [part for part in report.split("\n\n") if part.startswith("Points")]
    rows = [[Fraction(float(cell)) * ONE for cell in line.split()] for line in section.splitlines()[2:]]
    assert all(cell.denominator == 1 for row in rows for cell in row)
    return [[int(cell) for cell in row] for row in rows]


def check(shape, degree, attempts, most_points):
    rows = printed_points(shape, degree, attempts)
    assert len(rows) <= most_points, f"{shape} {degree}: {len(rows)} points"
    assert len({tuple(row[:-1]) for row in rows}) == len(rows), "a point is repeated"
    assert all(min(row) > 0 and sum(row[:-1]) < ONE for row in rows), "not positive and inside"

    # Every polynomial up to the degree is a sum of the barycentric monomials of exactly that degree.
    axes = len(rows[0]) - 1
    points = [[ONE - sum(row[:-1])] + row[:-1] for row in rows]
    powers = [[[value**n for n in range(degree + 1)] for value in point] for point in points]
    worst = 0
    for others in itertools.product(range(degree + 1), repeat=axes):
        if sum(others) > degree:
            continue
        exponents = (degree - sum(others),) + others
        total = sum(
            row[-1] * math.prod(table[corner][n] for corner, n in enumerate(exponents))
            for row, table in zip(rows, powers)
        )
        mean = Fraction(math.prod(map(math.factorial, exponents + (axes,))), math.factorial(degree + axes))
        worst = max(worst, abs(Fraction(total, ONE ** (degree + 1)) / mean - 1))

    assert worst <= Fraction(1, 10**12), f"{shape} {degree}: error {float(worst)}"
    print(f"{shape} {degree}: {len(rows)} points, exact error {float(worst):.1e}")


# These sizes are the published ones of Witherden and Vincent (2015).
check("triangle", 20, attempts=64, most_points=79)
check("tetrahedron", 10, attempts=64, most_points=81)

# Even a few attempts should give a small rule at a high degree.
check("triangle", 30, attempts=8, most_points=175)
check("tetrahedron", 20, attempts=4, most_points=480)
