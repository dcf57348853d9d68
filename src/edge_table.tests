import random

fn edge(from: Int, to: Int) -> Edge { Edge(u32(from), u32(to)) }

test "an edge is deleted by its twin, and refused if it's repeated" {
  var boundary = EdgeTable()
  last = Int(u32.max_value())
  boundary.add_or_cancel([edge(0, last)])
  boundary.add_or_cancel([edge(last, 1)])
  expect boundary.add_or_cancel([edge(0, last)]) fails RepeatedEdge { .. }
  boundary.add_or_cancel([edge(last, 0)])
  expect boundary.edges() == [edge(last, 1)]
  expect boundary.size == 1 and boundary.peak_size == 2
}

type CornerCount = Int where 2 <= it <= 20

test "the table agrees with a plain list" (seed: u64, corners: CornerCount) {
  var rng = random.new(seed), boundary = EdgeTable(), model = List<Edge>()
  for _ in 0..200 {
    from = rng.below(corners)
    to = (from + 1 + rng.below(corners - 1)) % corners
    if model.has(edge(from, to)) {
      expect boundary.add_or_cancel([edge(from, to)]) fails RepeatedEdge { .. }
    } else {
      boundary.add_or_cancel([edge(from, to)])
      if model.find(edge(to, from)) is some(twin) {
        _ = model.remove(twin)
      } else {
        model.push(edge(from, to))
      }
    }

    survivors = boundary.edges()
    expect boundary.size == model.size and survivors.size == model.size
    expect Set.of(survivors) == Set.of(model)
  }
}

test "a batch has the effect of its edges in turn" (seed: u64, corners: CornerCount) {
  var rng = random.new(seed), in_turn = EdgeTable(), at_once = EdgeTable(), batch = List<Edge>()
  for _ in 0..300 {
    from = rng.below(corners)
    next = edge(from, (from + 1 + rng.below(corners - 1)) % corners)
    in_turn.add_or_cancel([next]) catch _ { continue }
    batch.push(next)
  }

  at_once.add_or_cancel(batch)
  expect Set.of(at_once.edges()) == Set.of(in_turn.edges())
  expect (at_once.size, at_once.peak_size) == (in_turn.size, in_turn.peak_size)
  if in_turn.edges().first() is some(again) {
    var repeating = EdgeTable()
    repeating.add_or_cancel(batch + [again]) catch repeated {
      expect repeated.at == batch.size
      return
    }

    expect false
  }
}

const three_rows = 3 * row_size

// Returns the key of an edge that starts at this corner and has its home in this row.
fn key_with_home(from: Int, row: Int) -> u64 {
  var to = 100
  while home_slot(edge(from, to).key, three_rows) != row * row_size { to += 1 }
  edge(from, to).key
}

fn slots_holding(keys: [u64]) -> List<u64> {
  var slots = List.filled(three_rows, empty)
  for key in keys { slots[probe(slots, key)] = key }
  slots
}

test "a deletion leaves the slots as if the edge had never come, even in a run that wraps" (
  seed: u64,
) {
  var rng = random.new(seed)
  count = 1 + rng.below(three_rows - 1)
  keys = List.filled_by(count, from => key_with_home(from, min(rng.below(5), 2)))
  for at, key in keys {
    var slots = slots_holding(keys)
    expect add_or_cancel_all(edit slots, [Edge { key: twin_of(key) }]) == (-1, 0)
    expect slots == slots_holding(keys[..at] + keys[at + 1..])
  }
}

test "constant turnover doesn't grow the table" {
  var boundary = EdgeTable()
  window = 100
  for corner in 0..50_000 {
    if corner >= window {
      boundary.add_or_cancel([edge(corner - window + 1, corner - window)])
    }

    boundary.add_or_cancel([edge(corner, corner + 1)])
  }

  expect boundary.peak_size == window
  expect boundary.slots.size == 256
  expect boundary.slots.count(key => key != empty) == window
}
