# An eightfold rosette on a square tile. It needs basics.girih.
tile square A, B, C, D

O = cross(line(A, C), line(B, D))
M = midpoint(A, B)
N = cross(circle(O, M), line(B, D), nearest(B))

repeat 8 around O from M to N {
  petal(O, M, N)

  # The outline runs on past each tip. At the tips that touch an edge, that's trimmed away.
  reflect across line(O, N) {
    mark N, cross(line(M, N), line(B, C))
  }
}
