"""Runs the built program, $PROGRAM, and takes its reports apart. The scripts beside this share it."""
import os
import pathlib
import subprocess

EXACT_PLACES = 30  # With this many places, any number from 1e-14 up reads back as itself.


def run(*arguments, rows=None, stdout=subprocess.PIPE, stderr=subprocess.PIPE, timeout=None):
    """Returns how the program ended. `rows` is its standard input."""
    command = [os.environ["PROGRAM"], *map(str, arguments)]
    return subprocess.run(command, input=rows, stdout=stdout, stderr=stderr, text=True, timeout=timeout)


def report_of(*arguments, rows=None):
    ran = run(*arguments, rows=rows)
    assert ran.returncode == 0, ran
    return ran.stdout


def rows_under(title, report):
    """Returns the cells of the table under a title, without its headings."""
    (section,) = [part for part in report.split("\n\n") if part.startswith(title)]
    return [line.split() for line in section.splitlines()[2:]]


def check_reads_back(shape, degree, report, *options):
    """From a file or standard input, the report passes unchanged, with the same Groups, Points and Errors."""
    pathlib.Path("earlier.txt").write_text(report)
    for source, rows in [("earlier.txt", None), ("-", report)]:
        again = report_of(shape, degree, "--from", source, *options, rows=rows)
        assert "passed unchanged" in again.splitlines()[1], again
        assert again.split("\n\n")[1:4] == report.split("\n\n")[1:4], again
