import random

fn edge(from: Int, to: Int) -> Edge { Edge { from: u32(from), to: u32(to) } }

test "an edge is deleted by its twin, and refused if it's repeated" {
  var boundary = EdgeTable()
  last = Int(u32.max_value())
  boundary.add_or_cancel(edge(0, last))
  boundary.add_or_cancel(edge(last, 1))
  expect boundary.add_or_cancel(edge(0, last)) fails RepeatedEdge { .. }
  boundary.add_or_cancel(edge(last, 0))
  expect boundary.edges() == [edge(last, 1)]
  expect boundary.size == 1 and boundary.peak_size == 2
}

type CornerCount = Int where 2 <= it <= 20

test "the table agrees with a plain list" (seed: u64, corners: CornerCount) {
  var rng = random.new(seed), boundary = EdgeTable(), model = List<Edge>()
  for _ in 0..200 {
    from = rng.below(corners)
    to = (from + 1 + rng.below(corners - 1)) % corners
    if model.has(edge(from, to)) {
      expect boundary.add_or_cancel(edge(from, to)) fails RepeatedEdge { .. }
    } else {
      boundary.add_or_cancel(edge(from, to))
      if model.find(edge(to, from)) is some(twin) {
        _ = model.remove(twin)
      } else {
        model.push(edge(from, to))
      }
    }

    survivors = boundary.edges()
    expect boundary.size == model.size and survivors.size == model.size
    expect Set.of(survivors) == Set.of(model)
  }
}

// Returns the key of an edge that starts at this corner and has this home in a new table.
fn key_with_home(from: Int, home: Int) -> u64 {
  var to = 100
  while home_slot(pack(edge(from, to)), first_capacity) != home { to += 1 }
  pack(edge(from, to))
}

fn slots_holding(keys: [u64]) -> List<u64> {
  var slots = List.filled(first_capacity, empty)
  for key in keys { slots[probe(slots, key)] = key }
  slots
}

test "a deletion leaves the slots as if the edge had never come, even in a run that wraps" {
  var keys = List<u64>()
  for from in 0..4 { keys.push(key_with_home(from, each(14, 15, 0, 1))) }
  var slots = slots_holding(keys)
  deleted = keys.remove(each(0..4))
  at = probe(slots, deleted)
  delete(edit slots, at)
  expect slots == slots_holding(keys)
}

test "constant turnover doesn't grow the table" {
  var boundary = EdgeTable()
  window = 100
  for corner in 0..50_000 {
    if corner >= window {
      boundary.add_or_cancel(edge(corner - window + 1, corner - window))
    }

    boundary.add_or_cancel(edge(corner, corner + 1))
  }

  expect boundary.peak_size == window
  expect boundary.slots.size == 512
  expect boundary.slots.count(key => key != empty) == window
}
