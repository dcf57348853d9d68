#!/bin/sh
# Runs the built program on a small mesh, from a file and through a pipe.
set -e

cat > square.mesh <<MESH
corner 1 0 0
corner 2 3 0
corner 3 3 3
corner 4 0 3
cell 1 2 3 0.2
cell 1 3 4 0.4
end
MESH

"$PROGRAM" square.mesh --bands 0.1,0.5 --out saved.geojson
grep -qF '[[[0,0],[3,0],[3,3],[0,3],[0,0]]]' saved.geojson

cat square.mesh | "$PROGRAM" -b 0.1,0.5 -o piped.geojson
cmp saved.geojson piped.geojson

code=0
head -n 6 square.mesh | "$PROGRAM" > cut.geojson 2> error || code=$?
test "$code" = 1
test ! -s cut.geojson
grep -qF 'cut short' error

cp square.mesh only.mesh
code=0
"$PROGRAM" --out only.mesh < only.mesh 2> error || code=$?
cmp square.mesh only.mesh
test "$code" = 2
grep -qF 'would overwrite the mesh' error
