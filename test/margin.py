#!/usr/bin/env python3
"""Searches within a margin with the built program, and checks the rules in exact arithmetic."""
import os
import subprocess

import exact


def run(*arguments, rows=None):
    command = [os.environ["PROGRAM"], *map(str, arguments)]
    return subprocess.run(command, input=rows, check=True, capture_output=True, text=True).stdout


def check_reads_back(shape, degree, report, margin):
    again = run(shape, degree, "--from", "-", "--margin", margin, rows=report)
    assert "passed unchanged" in again.splitlines()[1], again
    assert again.split("\n\n")[1:4] == report.split("\n\n")[1:4], again


def check(shape, degree, margin, most_points):
    report = run(shape, degree, "--margin", margin)
    exact.check_report(report, degree, most_points, margin)
    check_reads_back(shape, degree, report, margin)

    # It also passes with its own smallest coordinate as the margin.
    smallest = min(float(cell) for row in exact.rows_under("Groups", report) for cell in row[4:])
    check_reads_back(shape, degree, report, smallest)


# These sizes are the ones that the owner asked for.
check("tetrahedron", 11, 0.005, most_points=110)
check("triangle", 20, 0.005, most_points=85)

# A margin that's nearly the widest possible, and none at all.
check("tetrahedron", 11, 0.02, most_points=110)
check("triangle", 20, 0, most_points=79)

assert run("tetrahedron", 11, "--margin", "1e-9") == run("tetrahedron", 11)
