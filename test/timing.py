"""Compares two runs of the built program by processor time, which other work hardly changes."""
import os
import resource
import subprocess

TRIES = 3


def processor_seconds():
    usage = resource.getrusage(resource.RUSAGE_CHILDREN)
    return usage.ru_utime + usage.ru_stime


def timed(command):
    """Returns the time and the map."""
    start = processor_seconds()
    run = subprocess.run(
        [os.environ["PROGRAM"], *command.split()], stdout=subprocess.PIPE, check=True, timeout=60
    )
    return processor_seconds() - start, run.stdout.decode()


def check_time(command, at_most, times_as_long_as):
    """Returns both maps. A run that seems too slow is tried again, in case it was held up."""
    for _ in range(TRIES):
        (seconds, text), (usual, usual_text) = timed(command), timed(times_as_long_as)
        if seconds <= at_most * usual:
            return text, usual_text
    raise AssertionError(f"{seconds:.2f} s against {usual:.2f} s: {command[:200]}")


def save_mesh(name, points, cells):
    """A cell is three positions among the points, and a depth."""
    with open(name, "w") as mesh:
        mesh.writelines(f"corner {number} {x} {y}\n" for number, (x, y) in enumerate(points))
        mesh.writelines(f"cell {a} {b} {c} {depth}\n" for a, b, c, depth in cells)
        mesh.write("end\n")
