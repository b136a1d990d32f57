// A step has to name the right one of two crossings, however close they are.
import ./tests/helpers/deep_calls { halved, on_diagonal }
import ./tests/helpers/workshop { instructions_for }

// Two circles have very close centers and barely cut each other, at X and at its mirror image. The
// dead end is the first of them again, but around `center`, which is O with a rounding error.
fn check_twin_circle(detours: Int, center: Str, toward: Str) {
  start = on_diagonal(detours, 0, 0) + """
    E = midpoint(B, C)
    M = midpoint(O, E)
    N = {halved("E", "O", 96)}
    X = {halved(toward, "M", 46)}

    """
  ending = "mark A, cross(circle(O, X), circle(N, X), other_than(X))"
  expect instructions_for("{start}circle({center}, O, X)\n{ending}", 1).lines().last_items(2)
    == instructions_for(start + ending, 1).lines().last_items(2)
}

const opposite_error = "double(double(B, P), midpoint(O, D))"

test "an unused circle doesn't turn the upper of two close crossings into the lower" {
  check_twin_circle(78, opposite_error, "B")
}

test "an unused circle's rounding error, of any size or sign, changes no crossing's word" {
  set_time_limit(120s)
  check_twin_circle(each(0, 40, 70, 75, 79), each("P", opposite_error), each("B", "C"))
}
