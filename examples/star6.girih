# A six-pointed star.
tile hexagon A, B, C, D, E, F

O = cross(line(A, D), line(B, E))

repeat 6 around O from A to B {
  notch = cross(line(A, C), line(B, F))
  mark A, notch, B
}
