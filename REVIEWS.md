# Reviews

## 2027-01-08, of commit 0a7dc24
No bug found: no wrong map, panic or lost data, outside the gaps that README.md and NOTES.md name.
Two kinds of unusual input take minutes, and are items 3 and 4 below.

### For the owner to decide
1. **A shallower band's `extent_dropped` differs from the ticket,** which has those extents report
   their puddles "as they do today". Take its own underpass, a lone 4 by 4 square that's 3 deep, with
   `--bands 0.1,2 --drop-puddles 50`. Band 1 reports 16 dropped, but 0 with `--keep-pools 2`. The
   outlines are right and the areas balance. This is the open question in NOTES.md.
2. **A kept pool can be drawn around a dry island that's really under water.** Take a 6 by 6 pool
   that's 3 deep, with a 2 by 2 middle that's 1.9 deep. With
   `--bands 0.1,2 --drop-puddles 50 --keep-pools 2`, the middle is a hole that's in no band. That
   follows the ticket, but a client could take it for a refuge. Adding `--fill-islands 50` maps it as
   deep. Should a puddle that holds a kept pool stay whole?
3. **`--keep-pools` takes minutes where very many pools meet at one corner.** With
   `--bands 1,2 --drop-puddles 1`, the valid mesh below takes 0.8 s, and with `--keep-pools 2` as well
   it takes 257 s. Half as many cells take 65 s, and a quarter take 15 s. It isn't counted as a bug
   only because a flood model wouldn't put so many cells at a corner.

       n = 400_000
       print("corner 0 0 0")
       for i in range(1, n + 2): print("corner", i, 10, i)
       for i in range(1, n + 1): print("cell 0", i, i + 1, 3 * (i % 2))
       print("end")

4. **Cleaning hundreds of bands is slow, even if they're empty.** With
   `--bands $(seq -s, 0.01 0.01 5)`, the valley takes 6 s uncleaned, 106 s with both sizes at 50
   square meters, and 138 s with `--keep-pools 2` too. A mesh of 600,000 cells with water in just 3
   of those 500 bands goes from 0.1 s to 29 s. README.md does say that the time grows with the bands.
5. **Gaps that the owner has already accepted** are still there, with exit code 0.
   `cat mesh | dissolve --out mesh` replaces the mesh, a "no data" mark of 9999 is mapped as the
   deepest water, and without `--keep-pools` a small deep pool is dropped.

### What was tried
- 22,500 generated meshes against a new model that cleans cells, comparing every ring and area, most
  of them with `--keep-pools`. They had irregular cells, nested islands, long edges facing short ones,
  doubled corner numbers, coordinates around 8 × 10^13, and sizes on and beside an outline's area.
  There was no mismatch.
- 12,000 sets of loose triangles, a third of them with overlaps, through both ways of reading. Just
  those with overlaps were refused, with the same message, and a point on a cell that overlaps.
- Odd spellings of depths, coordinates, corner numbers and options, and options given twice.
- The valley of 30 million cells with `--keep-pools 1`. It gives the same bytes on four cores, on one
  and through a pipe, and its kept bands are as filling alone leaves them.
- Fans, slivers, strips, checkerboards, far outliers and 100,000 nested rings, of 300,000 to 800,000
  cells. In three bands, only a fan like item 3's took over 4 s.
- A mesh cut short at every byte, given twice over, or touched during a run, and a map piped back in.
  Each was refused. So was `--out` through a link to the mesh. A full or closed output exits with 3,
  and a kill left the old map or the whole new one.

## 2027-01-08, a second review, of commit 4f3e714
No bug found: no wrong map, panic, lost data or slow run. It looked where the review above didn't,
and that review's items for the owner still stand.

### For the owner to decide
Both follow README.md and exit with 0, but either could show flooded ground as dry.

1. **A long ditch can be dropped as puddles if its cells touch only at corners,** as a narrow diagonal
   one's do on a square grid. Take 100 squares of 4 by 4, corner to corner and 1.9 deep, with
   `--bands 0.1,2 --drop-puddles 50 --keep-pools 2`. The map has no outlines, and reports all 1,600
   as dropped. README.md says that such outlines are judged separately, but its warning is only about
   small pools. Should it name this case too?
2. **A negative "no data" mark is mapped as dry without a word,** though a mark of 1,000,000,000 is
   refused. The mesh below gives just the first triangle, and nothing in the map or on standard error
   says that the second had no data. -9999 is a common mark. Should such cells be counted or refused?

       corner 1 0 0
       corner 2 4 0
       corner 3 0 4
       corner 4 4 4
       cell 1 2 3 3
       cell 2 3 4 -9999
       end

### What was tried
- 311 adaptive meshes of 42,000 to 167,000 cells, with long edges facing short ones throughout, turned
  or sheared, from a file and a pipe. Their rings and areas matched a new model on pixels, both
  uncleaned and cleaned. One more cell, planted four times in each, was refused just where it overlapped.
- 1,293 files of over 1 MB in varied layouts, most with a changed byte or line, against a separate
  parser. Both ways of reading agreed with it, and with each other on every message.
- A mesh of 7.5 GB, with 141 million cells and 71 million corners. It took 10 s from a file and 25 s
  through a pipe, with the same map and the right counts of cells, and 25 s with cleaning. Renaming it
  during a run changed nothing, and cutting it short during one was refused.
- Nine ways of numbering corners and five of writing cells, which all gave one map. Graded, rotated,
  winding, spiral and very narrow grids of 2 million cells took under 2 s, or up to 14 s with cleaning.
  An uncleaned run in 10,000 bands took 3 s.
- Pipes and named pipes that stalled for 400 s on either side, nonblocking pipes, and valgrind's
  processor, which has no AVX-512. Each gave the same map.
- Huge comment blocks, blocks of zero bytes, CR-only lines, UTF-16 and gzip. All but the first were
  refused. The figures of `--stats` matched a model, and the largest possible area was exact.
- `--out` to a folder, a dangling link, odd names and a file past its size limit, and four runs saving
  to one name at once. None left a partial map under that name. An interrupted save leaves the old map
  and a hidden `.saving~` file, which the next save to that name removes.
