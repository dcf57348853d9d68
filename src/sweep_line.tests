import random

test "a SweepLine agrees with a plain list, however poor its fingers are" (seed: u64) {
  var rng = random.new(seed), model = List<Int>(), peak = 0
  var line = SweepLine(Scale([0, 300], 1 + rng.below(3) * 150))

  // Each level edge's link is its height.
  for step in 0..400 {
    here = Point { x: 0, y: rng.below(300) }
    (below, is_on_edge) = line.find_below(here)
    at = model.partition_point(height => height < here.y)
    expect model.get(at - 1) == if below == bottom { none } else { Int(line.nodes[below].link) }
    expect is_on_edge == model.has(here.y)

    above = line.nodes[below].above
    if is_on_edge {
      next = line.remove(above, here)
      line.join(below, next)
      _ = model.remove(at)
    } else if step < 250 {
      span = Span { right: Point { ..here, x: 1 }, is_floor: true }
      added = line.insert(below, here, span, u32(here.y))
      line.join(added, above)
      model.insert(at, here.y)
    }

    // A removed edge's node is used again.
    peak = max(peak, model.size)
    expect line.nodes.size == peak + 2
  }
}
