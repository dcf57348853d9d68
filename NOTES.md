# Notes

## Rules that must always hold
A band's *extent* is all the ground in it or a deeper band.

1. Areas are exact. Each band's outlines, less their holes, have the area of its triangles. In a
   cleaned map, a band and all deeper ones together have their `cell_area`s instead, plus that band's
   `extent_filled`, less its `extent_dropped`.
2. No edge survives inside a band, whether it's between two of its cells or beside cleaned ground.
3. Regions that touch only at a corner get separate outlines.
4. Every island is a hole of the outline that directly surrounds it.
5. No ground is ever in two outlines, whether of one band or of two.
6. A cell is mapped in the band that its depth falls in, so deeper water is never shown as shallower
   or dry, and dry ground is never shown as flooded. The only exception is cleaning, which changes the
   band of ground only where an extent has a hole smaller than `--fill-islands` or an outline smaller
   than `--drop-puddles`. It leaves no such hole or outline in any extent, except for the outlines
   that rule 7 keeps. Filling alone never makes ground shallower, and dropping alone never makes it
   deeper.
7. With `--keep-pools DEPTH`, water of DEPTH or more, and any water that shares a length of edge with
   it, is never shown in a shallower band than its own, or as dry. An outline of any extent isn't
   dropped if, after filling, its own ground includes water of DEPTH or more. The option keeps no
   other outline, and changes no filling.
8. A cleaned map says what was done, even if both sizes are 0.
9. A mesh that can't be mapped correctly is refused, and no map is written. That includes any mesh
   with a depth of 1,000,000,000 or more, whatever its size and however it's read. It's refused in the
   same way with or without cleaning, even if its mistake lies in a puddle that would be dropped.
10. The tables hold only the unfinished boundary, and a deleted edge leaves nothing behind.

## Other rules

### The mesh
- Cells merge wherever they share a length of edge, even if one place has two corner numbers, or a
  long edge faces several short ones.
- A cell with no area is accepted, changes no outline, and isn't counted among its band's cells.
- A corner number that's given twice is refused, and so is an unknown one, even in a dry cell.
- Depths are compared as 64-bit floats, so two that agree to 16 digits may count as equal. So
  999999999.99999999 is refused, like 1,000,000,000.
- A depth of `nan`, `inf` or `-1e999` is refused as a bad line, and `1e999` as a mark for "no data".
- Only blank lines and comments may follow `end`. CR LF and a byte-order mark are accepted.
- The point in an overlap's message is on one of the cells that overlap. Where two long cells cross,
  it may be the end of one. The message is the same from a file or a pipe. An overlap within a band
  is reported before one between bands, and a bad line is too.

### The map
- A hole is any enclosed ground that isn't in the outline's region, so it may hold another band's
  water.
- No ring touches itself. An island that touches the shore or another island at a corner is a hole of
  its own.
- Outlines aren't simplified: a corner stays even if the outline runs straight through it. But
  where a corner lies partway along another cell's edge, as where a long edge faces short ones, a
  cleaned ring may gain or lose a corner that it runs straight through.
- The map doesn't depend on the order of the cells or on the corners' numbers. Outlines are listed by
  band, and then by their least point, in x and then y. Each ring begins at its least point.

### Cleaning
- A pond in a filled hole becomes part of the outline around it, so it isn't judged as a puddle.
- Only extents are cleaned, so a band of a cleaned map may still have a small outline or hole of its
  own.

### Options and files
- If `--bands`, `--fill-islands`, `--drop-puddles` or `--keep-pools` is given twice, only the last
  one counts.
- An AREA may have leading zeros, which the map leaves out. A sign, a point, an exponent or a space
  is refused.
- `--drop-puddles 0` is enough to allow `--keep-pools`. A wrong `--keep-pools` is refused before the
  mesh is read.
- `--out` is refused, with exit code 2, if it's the mesh's own file under any name, whether the mesh
  is named or redirected to standard input. It may replace any other file. The file behind a pipe
  can't be known, so `cat mesh | dissolve --out mesh` loses the mesh.
- A mesh file is refused if its size or modification time changes while it's read and dissolved. One
  that's removed, or replaced by a rename, is still mapped as it was. This isn't checked for a pipe,
  or for standard input that's partly read or open for writing too.
