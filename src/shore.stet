// Finds the *shore*, which is the boundary that the water would have if it were all one band.
import sorted/numbers { sort_u64s }
import ./edges { Edge, a_twin_undoes_its_edge, flow, net, twin_of }

// Drops the edges that have one band on each side. One that two bands have in the same direction
// stays twice, and the sweep refuses it.
//
// These edges come in the order of their hashes, which would pile up in a growing EdgeTable, so
// twins are matched by sorting.
pub fn shore_of(bands: [[Edge]]) -> List<Edge> {
  claim every edge: Edge { net(result, edge) == bands.sum(edges => net(edges, edge)) }

  var rising = List<Edge>(), turned = List<Edge>()
  for at, edges in bands {
    invariant every edge: Edge {
      net(rising, edge) - net(turned, edge) == bands[..at].sum(own => net(own, edge))
    }

    split_by_direction(edges, edit rising, edit turned)
  }

  sort_edges(edit rising)
  sort_edges(edit turned)
  without_matches(rising, turned)
}

// An edge that runs to a lesser corner is turned around, so that it equals its twin.
fn split_by_direction(edges: [Edge], edit rising: List<Edge>, edit turned: List<Edge>) {
  claim every edge: Edge {
    net(rising, edge) - net(turned, edge)
      == net(old rising, edge) - net(old turned, edge) + net(edges, edge)
  }

  for at, next in edges {
    invariant every edge: Edge {
      net(rising, edge) - net(turned, edge)
        == net(old rising, edge) - net(old turned, edge) + net(edges[..at], edge)
    }

    prove every edge: Edge { flow(twin_of(next), edge) == -flow(next, edge) }

    if next > twin_of(next) { rising.push(next) } else { turned.push(twin_of(next)) }
  }
}

fn sort_edges(edit edges: [Edge]) {
  claim every edge: Edge { net(edges, edge) == net(old edges, edge) }

  sort_u64s(edit edges)
}

// Both lists are sorted. Returns the edges that only one has, in their first directions.
fn without_matches(rising: [Edge], turned: [Edge]) -> List<Edge> {
  claim every edge: Edge { net(result, edge) == net(rising, edge) - net(turned, edge) }

  var kept = List<Edge>(), r = 0, t = 0
  while r < rising.size or t < turned.size {
    invariant 0 <= r <= rising.size and 0 <= t <= turned.size
    invariant every edge: Edge {
      net(kept, edge) == net(rising[..r], edge) - net(turned[..t], edge)
    }

    if t == turned.size or (r < rising.size and rising[r] < turned[t]) {
      kept.push(rising[r])
      r += 1
    } else if r == rising.size or turned[t] < rising[r] {
      prove every edge: Edge { flow(twin_of(turned[t]), edge) == -flow(turned[t], edge) } by {
        a_twin_undoes_its_edge(turned[t], edge)
      }

      kept.push(twin_of(turned[t]))
      t += 1
    } else {
      (r, t) = (r + 1, t + 1)
    }
  }

  kept
}
