#!/usr/bin/env python3
"""Searches within a margin with the built program, and checks the rules in exact arithmetic."""
import exact
from program import check_reads_back, report_of, rows_under


def check(shape, degree, margin, most_points):
    report = report_of(shape, degree, "--margin", margin)
    exact.check_report(report, degree, most_points, margin)
    check_reads_back(shape, degree, report, "--margin", margin)

    # It also passes with its own smallest coordinate as the margin.
    smallest = min(float(cell) for row in rows_under("Groups", report) for cell in row[4:])
    check_reads_back(shape, degree, report, "--margin", smallest)


# These sizes are the ones that the owner asked for.
check("tetrahedron", 11, 0.005, most_points=110)
check("triangle", 20, 0.005, most_points=85)

# A margin that's nearly the widest possible, and none at all.
check("tetrahedron", 11, 0.02, most_points=110)
check("triangle", 20, 0, most_points=79)

assert report_of("tetrahedron", 11, "--margin", "1e-9") == report_of("tetrahedron", 11)
