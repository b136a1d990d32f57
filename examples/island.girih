# A square island on a green tile, half white and half bare. It needs basics.girih.
tile square A, B, C, D

O = cross(line(A, C), line(B, D))
P = midpoint(A, O)
Q = midpoint(B, O)
R = midpoint(C, O)
S = midpoint(D, O)
mark P, Q, R, S, P, R

glaze green at A
glaze white at midpoint(O, S)
