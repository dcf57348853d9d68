import cores
import ./edges { twin_of }

test "a short edge stands for exactly its edge, in a mesh of any size" (a: u32, b: u32, gap: u16) {
  count = max(max(a, b) >> each(0, 8, 16), 2)
  lesser = min(min(a, b) >> each(0, 8), count - 2)
  gap_bits = gap_bits_for(count)
  widest = (1 << gap_bits) - 1
  greater = u32(min(Int(lesser) + each(1, Int(gap) + 1, widest, widest + 1), count - 1))
  edge = edge_between(lesser, greater)
  short = shorten(edge, gap_bits)
  expect stripe_of(twin_of(edge)) == stripe_of(edge)
  if greater - lesser > widest {
    expect short == 0 and shorten(twin_of(edge), gap_bits) == 0
  } else {
    expect short != 0 and shorten(twin_of(edge), gap_bits) == short ^ 1
    expect lengthen(short, stripe_of(edge), gap_bits) == edge
    expect lengthen(short ^ 1, stripe_of(edge), gap_bits) == twin_of(edge)
  }
}

const corner_count: u32 = 16_000_000

// Returns edges of both lengths, in a few stripes.
fn edge_group(group: Int) -> List<Edge> {
  List.filled_by(30, at => {
    from = u32(group * 524_288 + at % 3 * 4096 + at)
    edge_between(from, from + if at % 2 == 0 { 6000 } else { 1_000_000 })
  })
}

fn send(edges: [Edge]) -> Bool {
  var parcels = List.filled(stripe_count, Parcel {}), is_accepted = true
  sort_into_parcels(edges, gap_bits_for(corner_count), edit parcels)
  for stripe, parcel in parcels[..3] {
    if not Boundaries.add_or_cancel(stripe, 0, parcel) { is_accepted = false }
  }

  is_accepted
}

test "cores that send twins at the same time cancel each other's edges" {
  simulate(() => {
    with Boundaries = new_stripes(gap_bits_for(corner_count)) {
      accepted =
        cores.map([0, 1, 2], core => send(edge_group(core) + edge_group(core + 1).map(twin_of)))
      expect accepted == [true, true, true]
      expect not send(edge_group(0)[..1]) and not send(edge_group(0)[1..2])

      survivors = [0, 1, 2].flat_map(stripe => Boundaries.take_edges(stripe)[0].1)
      expect survivors.sorted() == (edge_group(0) + edge_group(3).map(twin_of)).sorted()
    }
  })
}
