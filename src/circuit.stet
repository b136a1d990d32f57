// Follows a net's edges around its regions, with the geometry left out.
import ./net { Edge, Knot }

// Edges that each begin where the last one ended, and return to the start. They're given by their
// positions in the net.
pub type Circuit = List<Size>

// Follows `next` from each edge until it comes back. Each edge has to follow exactly one other.
pub fn circuits(next: [Size]) -> List<Circuit> {
  var found = List<Circuit>(), is_done = List.filled(next.size, false)
  for start in 0..next.size {
    var circuit: Circuit = [], edge: Size = start
    while not is_done[edge] {
      is_done[edge] = true
      circuit.push(edge)
      edge = next[edge]
    }

    if not circuit.is_empty() { found.push(circuit) }
  }

  found
}

spec fn is_chain(path: [Size], edges: [Edge]) -> Bool {
  (every edge in path { edge < edges.size })
    and every at in 1..path.size { edges[path[at - 1]].to == edges[path[at]].from }
}

// It closes after three edges or more, and leaves no knot twice.
spec fn is_loop(path: [Size], edges: [Edge]) -> Bool {
  path.size >= 3
    and is_chain(path, edges)
    and edges[path[path.size - 1]].to == edges[path[0]].from
    and every at, edge in path {
      every earlier in path[..at] { edges[earlier].from != edges[edge].from }
    }
}

// Splits a circuit wherever it comes back to a knot. A piece that it only goes along and back has
// the same region on both sides, and is left out.
pub fn loops(circuit: Circuit, edges: [Edge]) -> List<Circuit> {
  claim if is_chain(circuit, edges) {
    every path in result { is_loop(path, edges) }
  }

  var found = List<Circuit>(), path: Circuit = [], left_at = Map<Knot, Size>()
  for at, edge in circuit {
    invariant if is_chain(circuit, edges) {
      (every done in found { is_loop(done, edges) })
        and is_chain(path, edges)
        and (path.size == 0
          or (at > 0 and edges[path[path.size - 1]].to == edges[circuit[at - 1]].to))
        and (at == 0 or not left_at.has(edges[circuit[at - 1]].to))
        and (every depth, taken in path { left_at.get(edges[taken].from) == depth })
        and every knot, depth in left_at { depth < path.size and edges[path[depth]].from == knot }
    }

    left_at[edges[edge].from] = path.size
    path.push(edge)
    closed = path.split_off(left_at.get(edges[edge].to) else continue)
    spec before = left_at
    for count, done in closed {
      invariant every knot: Knot {
        left_at.get(knot)
          == if any gone in closed[..count] { edges[gone].from == knot } {
            none
          } else {
            before.get(knot)
          }
      }

      _ = left_at.swap_remove(edges[done].from)
    }

    if closed.size > 2 { found.push(closed) }
  }

  found
}
