#!/usr/bin/env python3
"""Puts the largest rules that we've run through test/exact.py. Set PROGRAM to the built program."""
import pathlib
import sys

sys.path.insert(0, str(pathlib.Path(__file__).resolve().parent.parent / "test"))
import exact
from program import report_of

exact.check_report(report_of("triangle", 60, "--attempts", 4), 60, most_points=660)
exact.check_report(report_of("tetrahedron", 28, "--attempts", 4), 28, most_points=1200)
