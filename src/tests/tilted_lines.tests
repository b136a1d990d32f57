// A rounding error can tilt the line through two very close points. Whatever that line is used for,
// the outcome has to be the one at an ordinary scale, or the run has to stop.
import ../real { TooClose }
import ../replica { Drifted }
import ../syntax { Mistake }
import ./helpers/deep_calls { on_diagonal }
import ./helpers/workshop { instructions_for }

// P and Q are exactly on the diagonal AC, and each of these depends on that.
const near_uses: List<Text> = [
  "mark B, cross(circle(D, A), line(A, C), left_of(P, Q))",
  "mark B, cross(line(P, Q), line(A, C))",
  "mark B, cross(line(P, Q), circle(B, O))",
  "mark B, cross(circle(P, B), circle(Q, B), nearest(C))",
  "mark P, Q  mark A, C",
  "mark line(P, Q)  glaze green at B",
  "mark line(P, Q)  glaze green at midpoint(A, O)",
  "mark A, midpoint(C, D)  reflect across line(P, Q) \{ glaze green at midpoint(A, midpoint(B, C)) }",
  "reflect across line(P, Q) \{ mark A, B }",
]

// F is on the diagonal too, and may be far off the tile.
const far_uses: List<Text> = [
  "mark B, cross(circle(O, F), line(A, C), right_of(P, Q))",
  "mark cross(line(P, Q), circle(O, F), nearest(F)), A  glaze green at O",
]

// Returns the segments' lengths and the glazes' totals, or else why the run stopped.
fn outcome(design: Str) -> List<Text> {
  sheet = instructions_for(design, 100) catch failure {
    return match failure {
      Mistake(mistake) => [mistake.message]
      TooClose(too_close) => [too_close.text()]
      Drifted(drifted) => [drifted.text()]
    }
  }

  sheet.lines().filter_map(line => {
    if line.contains(", area ") {
      some("{line}")
    } else {
      line.cut_text(", length ").1.map(length => "{length}")
    }
  })
}

// A use has the outcome that it has at an ordinary scale. It may stop instead, but only once the
// rounding errors have been doubled some 140 times in all. Going farther doubles both a point's own
// error and what a tilt does to it.
fn check_diagonal(use: Str, detours: Int, halvings: Int, doublings: Int) {
  found = outcome(on_diagonal(detours, halvings, doublings) + use)
  if found == [TooClose {}.text()] or found == [Drifted {}.text()] {
    expect 2 * detours + halvings + 2 * doublings > 140
  } else {
    expect found == outcome(on_diagonal(0, 1, 0) + use)
  }
}

type Detours = Int where 0 <= it <= 84
type Halvings = Int where 0 <= it <= 98
type Outward = Int where 0 <= it <= 100

test "close points with large rounding errors give the true outcome, or stop" (
  pick: u8,
  detours: Detours,
  halvings: Halvings,
  doublings: Outward,
) {
  set_time_limit(120s)
  check_diagonal(near_uses[Int(pick) % near_uses.size], detours, halvings, 0)
  check_diagonal(far_uses[Int(pick) % far_uses.size], detours, halvings, doublings)
}

test "the closest points with the largest rounding errors give the true outcome, or stop" {
  set_time_limit(120s)
  detours = each(70..84)
  for use in near_uses { check_diagonal(use, detours, 98, 0) }
  for use in far_uses {
    for doublings in [0, 20, 70] { check_diagonal(use, detours, 98, doublings) }
  }
}

test "close points with small rounding errors don't stop the run" {
  check_diagonal(each(near_uses), 0, each(78, 98), 0)
}

test "a crossing that's far away isn't guessed from two close points" {
  design = on_diagonal(73, 98, 45) + "mark B, cross(circle(O, F), line(A, C), right_of(P, Q))"
  expect outcome(design) == [Drifted {}.text()]
}
