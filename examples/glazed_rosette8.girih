# An eightfold rosette with its glazes. It needs basics.girih.
tile square A, B, C, D

O = cross(line(A, C), line(B, D))
M = midpoint(A, B)
N = cross(circle(O, M), line(B, D), nearest(B))

glaze ochre at O

repeat 8 around O from M to N {
  petal(O, M, N)
  reflect across line(O, N) {
    mark N, cross(line(M, N), line(B, C))
  }

  # The petal lies along the line from O to its tip.
  glaze turquoise at midpoint(M, midpoint(O, M))
}

repeat 4 around O from A to B {
  glaze white at A
}

glaze cobalt elsewhere
