// Follows a net's edges around its regions, with the geometry left out.
import ./net { Edge, Knot }

// Edges that each begin where the last one ended, and return to the start. They're given by their
// positions in the net.
pub type Circuit = List<Size>

// Follows `next` from each edge until it comes back. Each edge has to follow exactly one other.
pub fn circuits(next: [Size]) -> List<Circuit> {
  var found = List<Circuit>(), is_done = List.filled(next.size, false)
  for start in 0..next.size {
    var circuit: Circuit = [], edge: Size = start
    while not is_done[edge] {
      is_done[edge] = true
      circuit.push(edge)
      edge = next[edge]
    }

    if not circuit.is_empty() { found.push(circuit) }
  }

  found
}

// Splits a circuit wherever it comes back to a knot. A piece that it only goes along and back has
// the same region on both sides, and is left out.
pub fn loops(circuit: Circuit, edges: [Edge]) -> List<Circuit> {
  var found = List<Circuit>(), path: Circuit = [], left_at = Map<Knot, Size>()
  for edge in circuit {
    left_at[edges[edge].from] = path.size
    path.push(edge)
    closed = path.split_off(left_at.get(edges[edge].to) else continue)
    for done in closed { _ = left_at.swap_remove(edges[done].from) }
    if closed.size > 2 { found.push(closed) }
  }

  found
}
