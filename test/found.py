#!/usr/bin/env python3
"""Searches for large rules with the built program, and checks them in exact arithmetic."""
from fractions import Fraction

import exact
from program import report_of

# These sizes are the published ones of Witherden and Vincent (2015).
for shape, degree, size in [("triangle", 20, 79), ("tetrahedron", 10, 81)]:
    rule = exact.check_report(report_of(shape, degree, "--attempts", 64), degree, most_points=size)
    assert exact.squared_orthonormal_error(rule, degree + 1) > Fraction(1, 100), "the check can't see a failure"

# Even a few attempts should give a small rule at a high degree.
exact.check_report(report_of("triangle", 30, "--attempts", 8), 30, most_points=175)
exact.check_report(report_of("tetrahedron", 20, "--attempts", 4), 20, most_points=480)
