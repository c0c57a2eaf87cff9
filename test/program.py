"""Runs the built program, $PROGRAM, on the store in the folder site."""
import os
import subprocess
import time
from decimal import Decimal

METRE = 1_000_000  # The scripts count in micrometres.


def run(*arguments, stdin=None, may_report_gaps=False):
    """Runs a command that has to succeed, with nothing on standard error but any allowed gaps."""
    command = [os.environ["PROGRAM"], "site", *arguments]
    result = subprocess.run(command, input=stdin, capture_output=True, text=True)
    assert result.returncode == 0, (arguments, result.stderr)
    for line in result.stderr.splitlines():
        assert may_report_gaps and line.startswith("gap: "), (arguments, line)
    return result


def timed(*arguments, limit=float("inf"), **options):
    """Runs a command and prints its time, which has to be under `limit` seconds."""
    start = time.monotonic()
    result = run(*arguments, **options)
    seconds = time.monotonic() - start
    print(f"{' '.join(arguments)}: {seconds:.3f} s")
    assert seconds < limit, arguments
    return result


def rows(result):
    return [line.split(",") for line in result.stdout.splitlines()[1:]]


def metres(units):
    return f"{units // METRE}.{units % METRE:06}"


def micrometres(text):
    return int(Decimal(text) * METRE)
