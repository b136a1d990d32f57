// A model of where curves cross, and of which crossing a choice means. It works in F64s.
import ../readers/apprentice { Drawn, Vec, shared_chord }

// An F64 can't safely decide this. It depends on the model alone, and never on the program's
// answer.
pub data Unclear {}

pub fn clear_sign(number: F64) -> Int {
  if number.abs() < 1e-11 { return 0 }
  if number.abs() < 0.01 { fail Unclear {} }
  if number > 0 { 1 } else { -1 }
}

pub fn are_apart(a: Vec, b: Vec) -> Bool { clear_sign((a - b).length()) > 0 }

pub type Wish =
  | only
  | nearest(Vec)
  | farthest(Vec)
  | other_than(Vec)
  | left_of(Vec, Vec)
  | right_of(Vec, Vec)

pub type Verdict = found(Vec) | refused(message: Text)

// Returns none if the two curves are the same.
fn crossing_count(first: Drawn, second: Drawn) -> Int? {
  match (first, second) {
    (:line(a, u), :line(b, v)) => {
      if clear_sign(u.dot(v.left())) != 0 { return 1 }
      if clear_sign((b - a).dot(u.left())) == 0 { none } else { 0 }
    }
    (:line(a, u), :circle(center, radius)) =>
      1 + clear_sign(radius - (center - a).dot(u.left()).abs())
    (:circle(_, _), :line(_, _)) => crossing_count(second, first)
    (:circle(a, r), :circle(b, s)) => {
      if not are_apart(a, b) and clear_sign(r - s) == 0 { return none }
      apart = (b - a).length()
      1 + clear_sign(min(r + s - apart, apart - (r - s).abs()))
    }
    else => panic("only curves cross")
  }
}

// Lists the crossings that the wish doesn't rule out.
fn Wish.candidates(self, points: [Vec]) -> List<Vec> {
  points.filter(point => match self {
    :only => true
    :nearest(to) =>
      points.all(rival => clear_sign((point - to).length() - (rival - to).length()) <= 0)
    :farthest(to) =>
      points.all(rival => clear_sign((point - to).length() - (rival - to).length()) >= 0)
    :other_than(other) => are_apart(point, other)
    :left_of(from, to) => clear_sign((point - from).dot((to - from).left())) > 0
    :right_of(from, to) => clear_sign((point - from).dot((to - from).left())) < 0
  })
}

pub fn judge(first: Drawn, second: Drawn, wish: Wish) -> Verdict {
  count = crossing_count(first, second)
    else return :refused("ambiguous crossing: the two curves are the same")
  if count == 0 {
    return :refused("missing crossing: the two curves don't meet")
  }

  (middle, half) = shared_chord(first, second)
  points: List<Vec> = if count == 1 { [middle] } else { [middle - half, middle + half] }
  match wish.candidates(points) {
    [] => :refused("missing crossing: the curves meet, but not where the choice says")
    [point] => :found(point)
    _ if wish is :only => :refused("ambiguous crossing: the curves meet twice, so choose one")
    else => :refused("ambiguous crossing: both crossings fit the choice")
  }
}
