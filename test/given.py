#!/usr/bin/env python3
"""Gives large rules back to the built program, and checks what it makes of them in exact arithmetic."""
import itertools
import random

import exact
from program import EXACT_PLACES, check_reads_back, report_of, rows_under


def typed(rows, places):
    lines = [" ".join(f"{float(cell):.{places}f}" for cell in row) for row in rows]
    random.Random(1).shuffle(lines)
    return "\n".join(lines)


def check_one_attempt_reads_back(shape, degree, seed):
    check_reads_back(shape, degree, report_of(shape, degree, "--attempts", 1, "--seed", seed))


def check_rounded(shape, degree):
    """Nine places are brought to full precision, at the rule's own degree and at a lower one."""
    rows = rows_under("Points", report_of(shape, degree))
    for wanted, most_points in [(degree, len(rows)), (degree - 2, len(rows) - 1)]:
        report = report_of(shape, wanted, "--from", "-", rows=typed(rows, 9))
        assert f"Given rule: {len(rows)} points, adjusted by " in report, report
        assert f"Removals (starting from {len(rows)} points" in report, report
        exact.check_report(report, wanted, most_points)


def check_large_table():
    rng, rows = random.Random(1), []
    for _ in range(500):
        values = [rng.expovariate(1) for _ in range(4)]
        rows += [[value / sum(values) for value in order] + [1 / 12000] for order in itertools.permutations(values, 3)]

    report = report_of("tetrahedron", 8, "--from", "-", rows=typed(rows, 12))
    assert "Removals (starting from 12000 points in 500 groups)" in report, report
    exact.check_report(report, 8, most_points=120)


def check_worked_out(shape, degree, most_points):
    """Each group's last coordinate is worked out from the others, which splits most of them."""
    rows = []
    for _, _, size, weight, *cells in rows_under("Groups", report_of(shape, degree)):
        values, last = [float(cell) for cell in cells[:0:-1]], 1.0
        for value in values:
            last -= value
        orders = sorted(set(itertools.permutations(values + [last])))
        rows += [(order[1:], float(weight) * int(size) / len(orders)) for order in orders]

    for places, fate in [(EXACT_PLACES, "passed unchanged"), (9, "adjusted by ")]:
        table = "\n".join(f"{' '.join(map(repr, place))} {weight:.{places}f}" for place, weight in rows)
        report = report_of(shape, degree, "--from", "-", rows=table)
        assert f"Given rule: {len(rows)} points, {fate}" in report, report
        exact.check_report(report, degree, most_points)
        check_reads_back(shape, degree, report)


# Each of these has points that are far closer than 1e-7.
check_one_attempt_reads_back("tetrahedron", 14, seed=78)
check_one_attempt_reads_back("tetrahedron", 20, seed=30)
check_one_attempt_reads_back("triangle", 25, seed=2)

check_rounded("triangle", 20)
check_rounded("tetrahedron", 10)
check_large_table()
check_worked_out("tetrahedron", 14, most_points=248)
