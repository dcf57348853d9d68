"""Starts the built program for the other scripts, and times it."""
import os
import resource
import subprocess

from meshes import LIMITS

PROGRAM = os.environ["PROGRAM"]
TIMING_TRIES = 3


def run_program(*arguments, bands=LIMITS, **options):
    command = [PROGRAM, "--bands", ",".join(map(str, bands)), *arguments]
    return subprocess.run(command, capture_output=True, text=True, timeout=60, **options)


def map_of(*arguments, **options):
    """It mustn't write to standard error, as it does if the reader on all cores gives up."""
    run = run_program(*arguments, **options)
    assert (run.returncode, run.stderr) == (0, ""), run.stderr
    return run.stdout


def processor_seconds():
    """Other work on the machine hardly changes this, unlike the time on the clock."""
    usage = resource.getrusage(resource.RUSAGE_CHILDREN)
    return usage.ru_utime + usage.ru_stime


def timed_map(arguments, bands):
    start = processor_seconds()
    text = map_of(*arguments.split(), bands=bands)
    return processor_seconds() - start, text


def check_time(run, at_most, times_as_long_as):
    """Each run is a line of arguments and the bands' limits. Returns both maps.

    A run that seems too slow is tried again, in case it was held up.
    """
    for _ in range(TIMING_TRIES):
        (seconds, text), (usual, usual_text) = timed_map(*run), timed_map(*times_as_long_as)
        if seconds <= at_most * usual:
            return text, usual_text
    raise AssertionError(f"{seconds:.2f} s against {usual:.2f} s: {run[0]}")
