#!/usr/bin/env python3
"""Runs the built program with streams that can't be written."""
import os
import subprocess

from program import report_of, run

CROWDED = ["triangle", "19", "--attempts", "1", "--seed", "120"]
WARNING = "cubature: warning: points all but coincide in group 3\n"


def unwritable_streams():
    reader, writer = os.pipe()
    os.close(reader)
    return [writer, open("/dev/full", "w"), open(os.devnull)]


report = report_of(*CROWDED)
assert run(*CROWDED, stderr=subprocess.STDOUT).stdout == report + WARNING

for stream in unwritable_streams():
    ran = run(*CROWDED, stderr=stream)
    assert (ran.returncode, ran.stdout) == (0, report), ran

    # A rule that wasn't printed gets no warning.
    ran = run(*CROWDED, stdout=stream)
    assert ran.returncode == 3 and "warning" not in ran.stderr, ran

    ran = run("--help", stdout=stream)
    assert ran.returncode == 3 and "the output is incomplete" in ran.stderr, ran
