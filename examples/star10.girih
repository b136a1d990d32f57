# A ten-pointed star, whose lines run on to the edges of a square tile. It needs basics.girih.
tile square A, B, C, D

O = cross(line(A, C), line(B, D))
M = midpoint(A, B)
ring = circle(O, M)

# The golden section of the radius, from O to G, is a decagon's side.
E = midpoint(B, C)
H = midpoint(O, E)
G = cross(circle(H, M), line(O, E), farthest(E))
N = cross(ring, circle(M, O, G), nearest(B))

P = next_around(O, M, N)
Q = next_around(O, N, P)

repeat 10 around O from M to N {
  mark line(M, Q)
}
