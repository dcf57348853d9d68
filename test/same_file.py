#!/usr/bin/env python3
"""However the mesh and the map are named, --out is refused exactly if it's the mesh's own file."""
import itertools
import os
import socket
import subprocess
import tempfile
from pathlib import Path

from program import PROGRAM

MESH = "# A pond.\ncorner 1 0 0\ncorner 2 3 0\ncorner 3 3 3\ncell 1 2 3 1\nend\n"
MESHES = {"small": MESH, "large": MESH + "#" * 2_000_000}
COMMANDS = [
    '"$PROGRAM" mesh --out "$OUT"',
    '"$PROGRAM" mesh.link --out "$OUT"',
    '"$PROGRAM" /dev/stdin --out "$OUT" < mesh',
    '"$PROGRAM" /dev/fd/3 --out "$OUT" 3< mesh',
    '"$PROGRAM" --out "$OUT" < mesh',
    '"$PROGRAM" - --out "$OUT" < mesh.link',
    '"$PROGRAM" --out "$OUT" <> mesh',
    '{ read title; "$PROGRAM" --out "$OUT"; } < mesh',
]
OWN_NAMES = ["mesh", "./mesh", "mesh.link", "mesh.hard"]
OTHER_NAMES = ["other", "other.link", "new"]
REFUSAL = "dissolve: --out would overwrite the mesh\n"

flood_map = subprocess.check_output([PROGRAM], input=MESH, text=True, timeout=60)


def is_right(size, command, out):
    with tempfile.TemporaryDirectory(dir=".") as folder:
        # The other file has the same bytes, so only its identity tells it from the mesh.
        for file in "mesh", "other":
            Path(folder, file).write_text(MESHES[size])
            os.symlink(file, Path(folder, f"{file}.link"))
        os.link(Path(folder, "mesh"), Path(folder, "mesh.hard"))

        env = {**os.environ, "OUT": out}
        run = subprocess.run(
            command, shell=True, cwd=folder, env=env, capture_output=True, text=True, timeout=60
        )
        found = (run.returncode, run.stderr, Path(folder, out).read_text())
        expected = (2, REFUSAL, MESHES[size]) if out in OWN_NAMES else (0, "", flood_map)
        return found == expected and Path(folder, "mesh").read_text() == MESHES[size]


cases = list(itertools.product(MESHES, COMMANDS, OWN_NAMES + OTHER_NAMES))
wrong = [case for case in cases if not is_right(*case)]
assert not wrong, f"{len(wrong)} of {len(cases)} cases are wrong, such as {wrong[0]}"

# A socket, like a terminal, can bring the mesh and take the map without losing anything.
ours, theirs = socket.socketpair()
ours.sendall(MESH.encode())
ours.shutdown(socket.SHUT_WR)
with theirs:
    subprocess.check_call([PROGRAM, "-o", "/dev/stdout"], stdin=theirs, stdout=theirs, timeout=60)
assert ours.makefile().read() == flood_map
