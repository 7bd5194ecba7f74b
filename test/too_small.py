#!/usr/bin/env python3
"""Gives the built program tables that are too small for the degree, but slow to group."""
import itertools
import math
import random
import resource

from program import EXACT_PLACES, run


def check_refused(shape, lines, words):
    # This counts the processor's time, since other scripts may be running.
    before = resource.getrusage(resource.RUSAGE_CHILDREN).ru_utime
    ran = run(shape, 500, "--from", "-", "--attempts", 4, rows="\n".join(lines), timeout=30)
    seconds = resource.getrusage(resource.RUSAGE_CHILDREN).ru_utime - before
    assert (ran.returncode, ran.stdout) == (1, "") and words in ran.stderr, ran
    assert seconds < 1, f"{len(lines)} rows took {seconds:.1f} seconds"


def rows_of(groups, places):
    points = [order[1:] for values in groups for order in sorted(set(itertools.permutations(values)))]
    return [" ".join(f"{number:.{places}f}" for number in (*point, 1 / len(points))) for point in points]


def check_large(shape, corners, count):
    rng = random.Random(1)
    groups = [[rng.expovariate(1) + 0.001 for _ in range(corners)] for _ in range(count)]
    groups = [[value / sum(values) for value in values] for values in groups]
    for places in [EXACT_PLACES, 12]:
        lines = rows_of(groups, places)
        rng.shuffle(lines)
        check_refused(shape, lines, "couldn't be solved at degree 500")
        check_refused(shape, lines[1:], "not symmetric")


def check_many_choices():
    """Each 12 rows make up exact groups in two ways, and the last row has no group."""
    groups = []
    for a in [0.25 + step / 1024 for step in range(40)]:
        b = 1 - 2 * a
        next_a, next_b = math.nextafter(a, 1), math.nextafter(b, 1)
        groups += [(a, next_a, b), (a, a, next_b), (next_a, next_a, next_b)]
    check_refused("triangle", rows_of(groups, EXACT_PLACES) + ["0.1 0.2 1e-9"], "not symmetric")


check_large("triangle", 3, count=5270)  # This is the most that's too few.
check_large("tetrahedron", 4, count=4000)
check_many_choices()
