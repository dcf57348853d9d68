// Why a probe finds every edge that a table holds, and why adding, deleting and growing keep it so.
part of edge_table

spec fn home<K: EdgeKey + Plain + Equal>(edge: K, row_count: Int) -> Int {
  opaque

  claim if row_count >= 1 { 0 <= result < row_count }

  (Int(edge.hash()) * max(row_count, 0)) >> 32
}

proof fn twins_share_a_home<K: EdgeKey + Plain + Equal>(edge: K, row_count: Int) {
  claim home(edge.twin(), row_count) == home(edge, row_count)

  twins_come_in_pairs(edge)
}

// Whether a probe passes this row on its way from one row to another.
spec fn is_passed(row: Int, from: Int, to: Int) -> Bool {
  if from <= to { from <= row < to } else { row >= from or row < to }
}

// A row's blanks come after all of its edges.
spec fn is_packed<K: EdgeKey + Plain + Equal, n>(row: [K; n]) -> Bool {
  every j in 0..n {
    every i in 0..j { row[i] != K.blank() or row[j] == K.blank() }
  }
}

// Whether a row differs from an earlier one by just this exchange.
spec fn has_exchanged<K: EdgeKey + Plain + Equal, n>(
  row: [K; n],
  earlier: [K; n],
  removed: K,
  added: K,
) -> Bool {
  every key: K {
    row.count_of(key) == earlier.count_of(key) - Int(key == removed) + Int(key == added)
  }
}

spec fn is_shifted<K: EdgeKey + Plain + Equal, n>(row: [K; n], earlier: [K; n], gap: Int) -> Bool {
  every k in 0..n {
    row[k] == if k < gap { earlier[k] } else if k + 1 < n { earlier[k + 1] } else { K.blank() }
  }
}

proof fn shifting_removes_one<K: EdgeKey + Plain + Equal, n>(
  row: [K; n],
  earlier: [K; n],
  gap: Int,
) {
  require 0 <= gap < n, is_packed(earlier), is_shifted(row, earlier, gap)
  claim is_packed(row) and has_exchanged(row, earlier, earlier[gap], K.blank())

  prove row[..] == earlier[..gap] + earlier[gap + 1..] + [K.blank()]
}

spec fn is_filled<K: EdgeKey + Plain + Equal, n>(
  row: [K; n],
  earlier: [K; n],
  slot: Int,
  edge: K,
) -> Bool {
  0 <= slot < n
    and earlier[slot] == K.blank()
    and (every k in 0..slot { earlier[k] != K.blank() })
    and every k in 0..n {
      row[k] == if k == slot { edge } else { earlier[k] }
    }
}

proof fn filling_adds_one<K: EdgeKey + Plain + Equal, n>(
  row: [K; n],
  earlier: [K; n],
  slot: Int,
  edge: K,
) {
  require is_packed(earlier), is_filled(row, earlier, slot, edge)
  claim is_packed(row) and has_exchanged(row, earlier, K.blank(), edge)
}

spec fn copies_in<K: EdgeKey + Plain + Equal, n>(rows: [[K; n]], key: K) -> Int {
  claim result >= 0

  rows.sum(row => row.count_of(key))
}

// Whether every edge is in a row that a probe from its home reaches, as it passes only full rows.
spec fn is_in_order<K: EdgeKey + Plain + Equal, n>(rows: [[K; n]]) -> Bool {
  rows.size >= 1 and (every row in rows { is_packed(row) }) and is_reachable(rows, -1)
}

// A probe may also pass the row that has the gap.
spec fn is_reachable<K: EdgeKey + Plain + Equal, n>(rows: [[K; n]], gap: Int) -> Bool {
  every r in 0..rows.size {
    every key: K {
      every q in 0..rows.size {
        if key != K.blank()
            and rows[r].count_of(key) > 0
            and q != gap
            and is_passed(q, home(key, rows.size), r) {
          rows[q].count_of(K.blank()) == 0
        }
      }
    }
  }
}

spec fn have_exchanged<K: EdgeKey + Plain + Equal, n>(
  rows: [[K; n]],
  earlier: [[K; n]],
  removed: K,
  added: K,
) -> Bool {
  rows.size == earlier.size and every key: K {
    copies_in(rows, key) == copies_in(earlier, key) - Int(key == removed) + Int(key == added)
  }
}

// Whether the rows differ only in this one, and by just this exchange.
spec fn differ_in<K: EdgeKey + Plain + Equal, n>(
  rows: [[K; n]],
  earlier: [[K; n]],
  at: Int,
  removed: K,
  added: K,
) -> Bool {
  0 <= at < earlier.size
    and rows.size == earlier.size
    and rows == earlier.with_item_at(at, rows[at])
    and is_packed(rows[at])
    and has_exchanged(rows[at], earlier[at], removed, added)
}

proof fn one_row_exchanges<K: EdgeKey + Plain + Equal, n>(
  rows: [[K; n]],
  earlier: [[K; n]],
  at: Int,
  removed: K,
  added: K,
) {
  require differ_in(rows, earlier, at, removed, added)
  claim have_exchanged(rows, earlier, removed, added)
}

// Whether a probe for the key gets as far as this row.
spec fn gets_to<K: EdgeKey + Plain + Equal, n>(rows: [[K; n]], key: K, at: Int) -> Bool {
  0 <= at < rows.size and every q in 0..rows.size {
    if is_passed(q, home(key, rows.size), at) {
      rows[q].count_of(K.blank()) == 0 and rows[q].count_of(key) == 0
    }
  }
}

proof fn a_blank_ends_the_search<K: EdgeKey + Plain + Equal, n>(rows: [[K; n]], key: K, at: Int) {
  require is_in_order(rows),
    key != K.blank(),
    gets_to(rows, key, at),
    rows[at].count_of(K.blank()) > 0
  claim (copies_in(rows, key) > 0) == (rows[at].count_of(key) > 0)
}

proof fn adding_keeps_order<K: EdgeKey + Plain + Equal, n>(
  rows: [[K; n]],
  earlier: [[K; n]],
  at: Int,
  edge: K,
) {
  require is_in_order(earlier), edge != K.blank(), differ_in(rows, earlier, at, K.blank(), edge)
  require every q in 0..rows.size {
    if is_passed(q, home(edge, rows.size), at) { earlier[q].count_of(K.blank()) == 0 }
  }

  claim is_in_order(rows) and have_exchanged(rows, earlier, K.blank(), edge)
}

// Whether the gap in a row hides nothing, apart from entries after `at` if the run goes on.
spec fn is_mended_up_to<K: EdgeKey + Plain + Equal, n>(
  rows: [[K; n]],
  gap: Int,
  at: Int,
  goes_on: Bool,
) -> Bool {
  0 <= gap < rows.size
    and 0 <= at < rows.size
    and (every row in rows { is_packed(row) })
    and is_reachable(rows, gap)
    and (not goes_on or rows[gap].count_of(K.blank()) == 1)
    and every r in 0..rows.size {
      every key: K {
        if key != K.blank()
            and rows[r].count_of(key) > 0
            and is_passed(gap, home(key, rows.size), r) {
          goes_on and is_passed(at, gap, r)
        }
      }
    }
}

proof fn a_row_may_stay<K: EdgeKey + Plain + Equal, n>(
  rows: [[K; n]],
  gap: Int,
  previous: Int,
  at: Int,
) {
  require is_mended_up_to(rows, gap, previous, true),
    at == if previous + 1 == rows.size { 0 } else { previous + 1 }
  require every k in 0..n {
    rows[at][k] == K.blank() or not is_passed(gap, home(rows[at][k], rows.size), at)
  }

  claim is_mended_up_to(rows, gap, at, rows[at].count_of(K.blank()) == 0)
}

proof fn moving_passes_the_gap_on<K: EdgeKey + Plain + Equal, n>(
  rows: [[K; n]],
  filled: [[K; n]],
  earlier: [[K; n]],
  gap: Int,
  previous: Int,
  at: Int,
  edge: K,
) {
  require is_mended_up_to(earlier, gap, previous, true), 0 <= at < earlier.size
  require edge != K.blank(),
    earlier[at].count_of(edge) > 0,
    is_passed(gap, home(edge, earlier.size), at)
  require differ_in(filled, earlier, gap, K.blank(), edge),
    differ_in(rows, filled, at, edge, K.blank())
  claim is_mended_up_to(rows, at, at, earlier[at].count_of(K.blank()) == 0)
  claim have_exchanged(rows, earlier, edge, edge)

  one_row_exchanges(filled, earlier, gap, K.blank(), edge)
}

// Whether the rows are the earlier ones after this edge came, and hold this many more.
spec fn have_taken<K: EdgeKey + Plain + Equal, n>(
  rows: [[K; n]],
  earlier: [[K; n]],
  edge: K,
  growth: Int,
) -> Bool {
  if copies_in(earlier, edge.twin()) > 0 {
    growth == -1 and have_exchanged(rows, earlier, edge.twin(), K.blank())
  } else {
    growth == 1 and copies_in(earlier, edge) == 0 and have_exchanged(rows, earlier, K.blank(), edge)
  }
}

// Whether the rows hold only edges, none of them twice and none with its twin.
spec fn has_no_pairs<K: EdgeKey + Plain + Equal, n>(rows: [[K; n]]) -> Bool {
  every key: K {
    key == K.blank()
      or copies_in(rows, key) == 0
      or (is_edge(key) and copies_in(rows, key) == 1 and copies_in(rows, key.twin()) == 0)
  }
}

spec fn ends_probe<K: EdgeKey + Plain + Equal>(held: K, edge: K) -> Bool {
  held == K.blank() or held == edge or held == edge.twin()
}

proof fn the_only_blank_is_last<K: EdgeKey + Plain + Equal, n>(row: [K; n]) {
  require is_packed(row), row.count_of(K.blank()) == 1
  claim row[n - 1] == K.blank() and every k in 0..n - 1 { row[k] != K.blank() }
}

proof fn taking_leaves_no_pairs<K: EdgeKey + Plain + Equal, n>(
  rows: [[K; n]],
  earlier: [[K; n]],
  edge: K,
  growth: Int,
) {
  require has_no_pairs(earlier), is_edge(edge), have_taken(rows, earlier, edge, growth)
  claim has_no_pairs(rows) and copies_in(rows, K.blank()) == copies_in(earlier, K.blank()) - growth
  claim every key: K {
    if is_edge(key) { net_in(rows, key) == net_in(earlier, key) + flow(edge, key) }
  }

  prove every key: K { key.twin().twin() == key }
}

// Whether the list has what the rows hold, without their blanks.
spec fn are_edges_of<K: EdgeKey + Plain + Equal, n>(edges: [K], rows: [[K; n]]) -> Bool {
  edges.size + copies_in(rows, K.blank()) == n * rows.size and every key: K {
    edges.count_of(key) == if key == K.blank() { 0 } else { copies_in(rows, key) }
  }
}

spec fn has_fill<K: EdgeKey + Plain + Equal, n>(row: [K; n], fill: Int) -> Bool {
  0 <= fill <= n and every k in 0..n { (row[k] != K.blank()) == (k < fill) }
}

spec fn have_fills<K: EdgeKey + Plain + Equal, n>(rows: [[K; n]], fills: [u8]) -> Bool {
  fills.size == rows.size and every at, row in rows { has_fill(row, fills[at]) }
}

proof fn blanks_follow_the_fill<K: EdgeKey + Plain + Equal, n>(row: [K; n], fill: Int) {
  require has_fill(row, fill)
  claim row.count_of(K.blank()) == n - fill
  claim every key: K {
    row[..fill].count_of(key) == if key == K.blank() { 0 } else { row.count_of(key) }
  }
}

// Some row that has a blank, where every probe and every shift has to stop.
spec fn open_row<K: EdgeKey + Plain + Equal, n>(rows: [[K; n]]) -> Int {
  opaque

  require copies_in(rows, K.blank()) > 0
  claim 0 <= result < rows.size and rows[result].count_of(K.blank()) > 0

  rows.find_where(row => row.count_of(K.blank()) > 0) else 0
}

spec fn distance(from: Int, to: Int, row_count: Int) -> Int {
  if from <= to { to - from } else { to - from + row_count }
}
