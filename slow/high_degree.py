#!/usr/bin/env python3
"""Puts the largest rules that we've run through test/exact.py. Set PROGRAM to the built program."""
import pathlib
import sys

sys.path.insert(0, str(pathlib.Path(__file__).resolve().parent.parent / "test"))
import exact

exact.check("triangle", 60, attempts=4, most_points=660)
exact.check("tetrahedron", 28, attempts=4, most_points=1200)
