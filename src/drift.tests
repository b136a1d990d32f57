// Constructions that magnify their rounding errors, and never come back to a point to show it.
import ./syntax { Mistake }
import ./workshop { instructions_for }

// Each step doubles the angle at O from M, which starts as no fraction of a circle.
test "a point that's lost in rounding error isn't printed" {
  design = """
    tile square A, B, C, D
    O = midpoint(A, C)
    M = midpoint(A, B)
    start = cross(circle(O, M), line(M, C), other_than(M))
    mark O, {"next_around(O, M, ".repeat(330)}start{")".repeat(330)}
    """
  expect instructions_for(design, 100) fails Mistake { .. }
}
