# A twelvefold rosette on a hexagonal tile. It needs basics.girih.
tile hexagon A, B, C, D, E, F

O = cross(line(A, D), line(B, E))
M = midpoint(A, B)
N = cross(circle(O, M), line(B, E), nearest(B))

repeat 12 around O from M to N {
  petal(O, M, N)
  reflect across line(O, N) {
    mark N, cross(line(M, N), line(B, C))
  }
}
