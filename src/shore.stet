// Finds the *shore*, which is the boundary that the water would have if it were all one band.
import sorted/numbers { sort_u64s }
import ./edges { Edge, twin_of }

// Drops the edges that have one band on each side. One that two bands have in the same direction
// stays twice, and the sweep refuses it.
//
// These edges come in the order of their hashes, which would pile up in a growing EdgeTable, so
// twins are matched by sorting.
pub fn shore_of(bands: [[Edge]]) -> List<Edge> {
  var rising = List<Edge>(), turned = List<Edge>()
  for edges in bands {
    for edge in edges {
      if edge > twin_of(edge) { rising.push(edge) } else { turned.push(twin_of(edge)) }
    }
  }

  sort_u64s(edit rising)
  sort_u64s(edit turned)
  var shore = List<Edge>(), r = 0, t = 0
  while r < rising.size and t < turned.size {
    if rising[r] < turned[t] {
      shore.push(rising[r])
      r += 1
    } else if turned[t] < rising[r] {
      shore.push(twin_of(turned[t]))
      t += 1
    } else {
      (r, t) = (r + 1, t + 1)
    }
  }

  shore.extend(rising[r..])
  for edge in turned[t..] { shore.push(twin_of(edge)) }
  shore
}
