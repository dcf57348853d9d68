import random
import ./edges { blank, edge_between, twin_of }

const row_size = 8

fn new_table() -> LongTable { EdgeTable() }

fn edge(from: Int, to: Int) -> Edge { edge_between(u32(from), u32(to)) }

test "an edge is deleted by its twin, and refused if it's repeated" {
  var boundary = new_table()
  last = Int(u32.max_value())
  boundary.add_or_cancel([edge(0, last)])
  boundary.add_or_cancel([edge(last, 1)])
  expect boundary.add_or_cancel([edge(0, last)]) fails RepeatedEdge { .. }
  boundary.add_or_cancel([edge(last, 0)])
  expect boundary.edges() == [edge(last, 1)]
  expect boundary.size == 1 and boundary.peak_size == 2
}

// Other cores go on using a table after one of them is refused. If it lost count, it would fill up,
// and a probe would never end.
test "a refused batch keeps and counts the edges before the repeated one" {
  var boundary = new_table()
  for round in 0..20 {
    batch = List.filled_by(5, at => edge(round, 100 + at))
    expect boundary.add_or_cancel(batch + [batch[0], edge(1, 2)]) fails RepeatedEdge { at: 5 }
    expect boundary.size == 5 * (round + 1) and boundary.edges().size == boundary.size
  }
}

type CornerCount = Int where 2 <= it <= 20

test "the table agrees with a plain list" (seed: u64, corners: CornerCount) {
  var rng = random.new(seed), boundary = new_table(), model = List<Edge>()
  for _ in 0..200 {
    from = rng.below(corners)
    to = (from + 1 + rng.below(corners - 1)) % corners
    if model.has(edge(from, to)) {
      expect boundary.add_or_cancel([edge(from, to)]) fails RepeatedEdge { .. }
    } else {
      boundary.add_or_cancel([edge(from, to)])
      if model.find(edge(to, from)) is some(twin) {
        _ = model.remove(twin)
      } else {
        model.push(edge(from, to))
      }
    }

    survivors = boundary.edges()
    expect boundary.size == model.size and survivors.size == model.size
    expect Set.of(survivors) == Set.of(model)
  }
}

test "a batch has the effect of its edges in turn" (seed: u64, corners: CornerCount) {
  var rng = random.new(seed), in_turn = new_table(), at_once = new_table(), batch = List<Edge>()
  for _ in 0..300 {
    from = rng.below(corners)
    next = edge(from, (from + 1 + rng.below(corners - 1)) % corners)
    in_turn.add_or_cancel([next]) catch _ { continue }
    batch.push(next)
  }

  at_once.add_or_cancel(batch)
  expect Set.of(at_once.edges()) == Set.of(in_turn.edges())
  expect (at_once.size, at_once.peak_size) == (in_turn.size, in_turn.peak_size)
  if in_turn.edges().first() is some(again) {
    var repeating = new_table()
    repeating.add_or_cancel(batch + [again]) catch repeated {
      expect repeated.at == batch.size
      return
    }

    expect false
  }
}

const row_count = 4

// Returns an edge that starts at this corner and has its home in this row.
fn edge_with_home(from: Int, row: Int) -> Edge {
  var to = 100
  while home_row(edge(from, to), row_count) != u32(row) { to += 1 }
  edge(from, to)
}

// Plain linear probing, a slot at a time.
fn slots_holding(edges: [Edge]) -> List<Edge> {
  var slots = List.filled(row_count * row_size, blank)
  for held in edges {
    var at = Int(home_row(held, row_count)) * row_size
    while slots[at] != blank { at = (at + 1) % slots.size }
    slots[at] = held
  }

  slots
}

test "a deletion leaves the slots as if the edge had never come, even in a run that wraps" (
  seed: u64,
) {
  var rng = random.new(seed), full = List.filled(row_count, [blank; row_size])
  (count, crowded) = (1 + rng.below(row_count * row_size - 1), rng.below(row_count))
  edges = List.filled_by(count, from => {
    edge_with_home(from, if rng.below(2) == 0 { crowded } else { rng.below(row_count) })
  })

  expect add_or_cancel_batch(edit full, edges)
    == Progress { done: count, growth: count, peak_growth: count }
  for at, deleted in edges {
    var rows = copy full
    expect add_or_cancel_batch(edit rows, [twin_of(deleted)])
      == Progress { done: 1, growth: -1, peak_growth: 0 }
    expect rows.flat_map(row => row.list()) == slots_holding(edges[..at] + edges[at + 1..])
  }
}

test "a table of short edges agrees with a set" (seed: u64, kinds: u16) {
  var rng = random.new(seed)
  var boundary: ShortTable = EdgeTable(row_count: 3)
  var model = Set<ShortEdge>()
  for _ in 0..8 {
    var batch = List<ShortEdge>()
    for _ in 0..rng.below(100) {
      short = u32.max_value() - u32(rng.below(Int(kinds) % 500 + 2))
      if model.has(short) { continue }
      if not model.swap_remove(short ^ 1) { model.add(short) }
      batch.push(short)
    }

    boundary.add_or_cancel(batch)
    expect boundary.size == model.size and Set.of(boundary.edges()) == model
  }

  for short in model {
    expect boundary.add_or_cancel([short]) fails RepeatedEdge { at: 0 }
  }
}

test "constant turnover doesn't grow the table" {
  var boundary = new_table()
  window = 100
  for corner in 0..50_000 {
    if corner >= window {
      boundary.add_or_cancel([edge(corner - window + 1, corner - window)])
    }

    boundary.add_or_cancel([edge(corner, corner + 1)])
  }

  expect boundary.peak_size == window
  expect boundary.rows.size * row_size == 256
  expect boundary.rows.sum(row => row.count(held => held != blank)) == window
}
