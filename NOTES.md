# Notes

## Open questions
None.

## Rules that must always hold
1. Each band's outlines, less their holes, have exactly the area of its triangles. In a cleaned map,
   this gives way to rule 11 and to nothing else.
2. No edge survives inside a band, whether it's between two of its cells or beside cleaned ground.
3. Regions that touch only at a corner get separate outlines.
4. Every island is a hole of the outline that directly surrounds it.
5. A cell is mapped in the band that its depth falls in. Deeper water is never shown as shallower
   or dry, and dry ground is never shown as flooded. In a cleaned map, this gives way to rule 10 and
   to nothing else.
6. The tables hold only the unfinished boundary, and a deleted edge leaves nothing behind.
7. A mesh that can't be mapped correctly is refused, and no map is written.
8. No ground is ever in two outlines, whether of one band or of two.
9. No map is written from a mesh with a depth of 1,000,000,000 or more, whatever its size and
   however it's read.
10. Cleaning changes the band of ground only where an extent has a hole smaller than
    `--fill-islands` or an outline smaller than `--drop-puddles`. No such hole or outline is left in
    any extent, except for the outlines that rule 16 keeps. A band's extent is all the ground in it
    or a deeper band.
11. In a cleaned map, a band and all deeper ones together have exactly their `cell_area`s, plus that
    band's `extent_filled`, less its `extent_dropped`.
12. Filling alone never makes ground shallower, and dropping alone never makes it deeper.
13. A cleaned map says what was done, even if both sizes are 0.
14. A bad mesh is refused in the same way with or without cleaning, even if its mistake lies in a
    puddle that would be dropped.
15. With `--keep-pools DEPTH`, water of DEPTH or more, and any water that shares a length of edge
    with it, is never shown in a shallower band than its own, or as dry.
16. With `--keep-pools DEPTH`, an outline of any extent isn't dropped if, after filling, its own
    ground includes water of DEPTH or more. The option keeps no other outline, and changes no
    filling.

## Other rules
- The mesh is in the plain text that README.md describes, and the map is GeoJSON.
- A depth that's exactly on a limit belongs to the deeper band. A depth of 0 or less is dry, even if
  the first limit is 0.
- A hole is any enclosed ground that isn't in the outline's region, so it may hold another band's
  water.
- Cells merge wherever they share a length of edge, even if one place has two corner numbers, or a
  long edge faces several short ones.
- A cell with no area is accepted, changes no outline, and isn't counted among its band's cells.
- The point in an overlap's message is on one of the cells that overlap. Where two long cells cross,
  it may be the end of one. The message is the same from a file or a pipe. An overlap within a band
  is reported before one between bands, and a bad line is too.
- No ring touches itself. An island that touches the shore or another island at a corner is a hole of
  its own.
- Outlines aren't simplified: a corner stays even if the outline runs straight through it. But
  where a corner lies partway along another cell's edge, as where a long edge faces short ones, a
  cleaned ring may gain or lose a corner that it runs straight through.
- The map doesn't depend on the order of the cells or on the corners' numbers. Outlines are listed by
  band, and then by their least point, in x and then y. Each ring begins at its least point.
- A corner number that's given twice is refused, and so is an unknown one, even in a dry cell.
- Depths are compared as 64-bit floats, so two that agree to 16 digits may count as equal. So
  999999999.99999999 is refused, like 1,000,000,000.
- A depth of `nan`, `inf` or `-1e999` is refused as a bad line, and `1e999` as a mark for "no data".
- Only blank lines and comments may follow `end`. CR LF and a byte-order mark are accepted.
- `--out` is refused, with exit code 2, if it's the mesh's own file under any name, whether the mesh
  is named or redirected to standard input. It may replace any other file. The file behind a pipe
  can't be known, so `cat mesh | dissolve --out mesh` loses the mesh.
- If `--bands`, `--fill-islands`, `--drop-puddles` or `--keep-pools` is given twice, only the last
  one counts.
- `--drop-puddles 0` is enough to allow `--keep-pools`. A wrong `--keep-pools` is refused before the
  mesh is read.
- An AREA may have leading zeros, which the map leaves out. A sign, a point, an exponent or a space
  is refused.
- A pond in a filled hole becomes part of the outline around it, so it isn't judged as a puddle.
- Only extents are cleaned. A band of a cleaned map may still have a small outline or hole of its
  own, as a shallow rim on a large pool does.
- A mesh file is refused if its size or modification time changes while it's read and dissolved. One
  that's removed, or replaced by a rename, is still mapped as it was. This isn't checked for a pipe,
  or for standard input that's partly read or open for writing too.
