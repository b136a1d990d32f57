# Constructions that many patterns share. Load them with --use.

# The line halfway between P and Q, at right angles to them.
procedure bisector(P, Q) {
  around_p = circle(P, Q)
  around_q = circle(Q, P)
  return line(cross(around_p, around_q, left_of(P, Q)), cross(around_p, around_q, right_of(P, Q)))
}

procedure midpoint(P, Q) {
  return cross(line(P, Q), bisector(P, Q))
}

# The line that halves the angle at V.
procedure angle_bisector(P, V, Q) {
  R = cross(circle(V, P), line(V, Q), nearest(Q))
  return bisector(P, R)
}

# The line through R that's parallel to the one through P and Q. R mustn't be on that one.
procedure parallel(P, Q, R) {
  return line(R, cross(circle(R, P, Q), circle(Q, P, R), farthest(P)))
}

# The point that follows P and Q in equal steps around O. After a half turn, that's P again.
procedure next_around(O, P, Q) {
  return cross(circle(O, P), circle(Q, P), farthest(P))
}

# One petal of a rosette around O. M is its tip, and N is the next petal's.
procedure petal(O, M, N) {
  tangent = bisector(O, cross(line(O, M), circle(M, O), other_than(O)))
  corner = cross(tangent, bisector(M, N))
  shoulder = cross(line(M, N), angle_bisector(M, corner, O))
  root = cross(parallel(M, O, shoulder), line(O, N))
  reflect across line(O, M) {
    mark M, shoulder, root
  }
}
