import ./geometry { Point }
import ./parser { parse_design }
import ./real { Real }
import ./tests/helpers/deep_calls { halved }
import ./trim { trim_all }

fn on_square(body: Str) -> Construction {
  construct(parse_design("f", "tile square A, B, C, D\n{body}"))
}

fn complaint(body: Str) -> Text? {
  _ = painted(body) catch Mistake(mistake) { return mistake.text() }
  none
}

fn percent(point: Point) -> Text {
  "{point.x.times(Real(100)).rounded()},{point.y.times(Real(100)).rounded()}"
}

fn painted(body: Str) -> List<Text> {
  made = on_square(body)
  var figure = take made.figure
  trimmed = trim_all(edit figure, made.marks)
  trimmed.map(
    segment => "{percent(figure.point(segment.from))} {percent(figure.point(segment.to))}"
  )
}

test "marks follow a path, or a whole line" {
  expect painted("mark A, C, B") == ["0,0 100,100", "100,100 100,0"]
  expect painted("O = cross(line(A, C), line(B, D))\nmark O, B\nmark line(O, B)")
    == ["50,50 100,0", "0,100 100,0"]
}

test "each choice can be written" {
  circles = "circle(A, B), circle(B, C, D)"
  upper = each("nearest(D)", "left_of(A, B)", "right_of(B, A)", "other_than(X)")
  expect painted("X = cross({circles}, farthest(D))\nmark X, A, cross({circles}, {upper})")
    == ["0,0 50,87"]
}

test "a bad crossing stops the run, even if nothing uses it" {
  expect complaint("mark A, C\nX = cross(line(A, B), line(C, D))")
    == "f:3: missing crossing: the two curves don't meet"
  expect complaint("X = cross(circle(A, B), line(A, C))")
    == "f:2: ambiguous crossing: the curves meet twice, so choose one"
}

test "a name is given once, before it's used" {
  expect complaint("mark A, X\nX = C") == "f:2: `X` hasn't been constructed here"
  expect complaint("X = line(A, X)") == "f:2: `X` hasn't been constructed here"
  expect complaint("A = B") == "f:2: the name `A` is already taken"
  expect complaint("X, Y = B") == "f:2: expected 1 name, but found 2"
  expect construct(parse_design("f", "tile hexagon A, B")) fails Mistake {
    message: "expected 6 names, but found 2",
    ..,
  }
}

test "names that only look alike are different names" {
  expect painted("o'r = A  o‘r = B  o’r = C  mark o'r, o‘r, o’r") == ["0,0 100,0", "100,0 100,100"]
  expect painted("P1 = A  \u{420}1 = B  mark P1, \u{420}1") == ["0,0 100,0"]
}

test "a tool refuses what it can't use" {
  expect complaint("mark A") == "f:2: expected a line, but `A` is a point"
  expect complaint("mark circle(A, B)") == "f:2: expected a line, but `circle(...)` is a circle"
  expect complaint("mark A, line(A, B)") == "f:2: expected a point, but `line(...)` is a line"
  expect complaint("X = cross(A, B)") == "f:2: expected a line or a circle, but `A` is a point"
  expect complaint("X = oval(A)") == "f:2: there's no procedure named `oval`"
  for tool in Tool.all {
    expect complaint("X = {tool.name}(A)") == "f:2: {tool.usage}"
  }

  for written in ["A", "nearest(A, B)", "above(A)"] {
    expect complaint("X = cross(line(A, B), line(A, C), {written})") == "f:2: {choice_usage}"
  }
}

test "one point gives no direction or length" {
  body = each(
    "mark A, X",
    "l = line(X, A)",
    "c = circle(A, X)",
    "Y = cross(line(A, B), line(A, C), left_of(A, X))",
  )
  expect complaint("X = cross(line(A, B), line(A, C))\n{body}")
    == "f:3: two different points are needed, but these coincide"
}

const apexes = `
  procedure apexes(P, Q) {
    left = cross(circle(P, Q), circle(Q, P), left_of(P, Q))
    return left, cross(circle(P, Q), circle(Q, P), other_than(left))
  }

  `

test "a procedure can be used many times, from above or below its definition" {
  body = `
    X, Y = apexes(A, B)
    spike(B, C)
    procedure spike(P, Q) {
      X, Y = apexes(P, Q)
      mark P, X
    }
    mark A, X
    `
  expect painted(apexes + body) == ["100,0 13,50", "0,0 50,87"]
}

test "a procedure sees only its parameters, and keeps its own names" {
  expect complaint(`procedure f(P) { mark P, B }` + "\nf(A)")
    == "f:2: `B` hasn't been constructed here\n  called from f:3"
  expect complaint(apexes + "apexes(A, B) mark A, left")
    == "f:6: `left` hasn't been constructed here"
}

test "a mistake in a procedure lists the calls that led to it" {
  expect complaint(apexes + `procedure f(P) { return apexes(P, P) }` + "\nf(A)")
    == "f:3: two different points are needed, but these coincide\n  called from f:6\n  called from f:7"
}

test "a mistake is at the line that was being run, whatever ran before it" {
  same = "procedure same(P) \{\nQ = P\nreturn Q }\n"
  expect complaint(same + "mark same(A), X") == "f:5: `X` hasn't been constructed here"
  expect complaint(same + "procedure f(P) \{ Q = P\nreturn same(P), X }\nf(A)")
    == "f:6: `X` hasn't been constructed here\n  called from f:7"
  expect complaint("procedure f(P, P) \{\nQ = P }\nf(A, B)")
    == "f:2: the name `P` is already taken\n  called from f:4"
}

test "a block's line is blamed for its symmetry, and isn't listed as a caller" {
  expect complaint("repeat 8 around A from B to C \{\nmark A, B\n}")
    == "f:2: {BadTurn.unequal_arms.text()}"
  expect complaint("procedure f(P) \{ mark P, X }\nreflect across line(A, C) \{\nf(A)\n}")
    == "f:2: `X` hasn't been constructed here\n  called from f:4"
}

test "a procedure that's misused is refused" {
  expect complaint(apexes + "apexes(A)") == "f:6: `apexes` takes 2 arguments, but was given 1"
  expect complaint(apexes + "mark A, apexes(A, B)")
    == "f:6: expected one result, but `apexes(...)` has 2"
  expect complaint(apexes + apexes) == "f:6: `apexes` is already defined at f:2"
  expect complaint(`procedure line(P) {}`) == "f:2: `line` is built in"
  expect complaint(`procedure f(P) { f(P) }` + "\nf(A)")
    == "f:2: `f` calls itself, which would never end\n  called from f:3"
}

test "a very long chain of calls is refused" {
  chain = List.filled_by(1100, at => "procedure f{at}(P) \{ f{at + 1}(P) }\n").join("")
  expect on_square(chain + "f0(A)") fails Mistake { message: "this is nested too deeply", .. }
}

test "a reflected mark is trimmed after it's copied" {
  below = "X = cross(circle(A, B), circle(B, A), farthest(D))\n"
  expect painted(below + `reflect across line(A, B) { mark A, X }`) == ["0,0 50,87"]
  expect painted(`reflect across line(A, C) { mark line(A, B) }`) == ["0,0 100,0", "0,0 0,100"]
}

test "a block copies only its own marks, and keeps its own names" {
  expect painted(`mark A, B  reflect across line(A, C) { X = B }  X = C  mark B, X`)
    == ["0,0 100,0", "100,0 100,100"]
}

test "nested reflections don't multiply their marks" {
  expect painted(`reflect across line(A, C) {`.repeat(100) + "mark A, B" + "}".repeat(100)).size
    == 2
}

const center = "O = cross(line(A, C), line(B, D))\n"

test "a repeat goes all the way around, in either direction" {
  expect painted(center + `repeat 4 around O from A to D { mark O, A }`)
    == ["50,50 0,0", "50,50 0,100", "50,50 100,100", "50,50 100,0"]
  expect painted(center + `repeat 2 around O from A to C { mark A, B }`)
    == ["0,0 100,0", "100,100 0,100"]
}

test "a repeat constructs the stops that the designer didn't" {
  apex = "X = cross(circle(A, B), circle(B, A), farthest(D))\n"
  expect painted(apex + `repeat 6 around A from B to X { mark A, B }`) == ["0,0 100,0", "0,0 50,87"]
}

test "a turn has to divide the circle into that many parts" {
  count = each(3, 5, 8, Int.max_value())
  expect complaint(center + "repeat {count} around O from A to B \{}")
    == "f:3: the turn is about 90 degrees, which isn't exactly 1/{count} of a circle"
}

test "a repeat needs a real turn" {
  expect complaint(`repeat 8 around A from B to C {}`) == "f:2: {BadTurn.unequal_arms.text()}"
  expect complaint(`repeat 2 around A from A to A {}`)
    == "f:2: two different points are needed, but these coincide"
  expect complaint(`repeat 2 around A from B to B {}`)
    == "f:2: the turn is about 0 degrees, which isn't exactly 1/2 of a circle"
  expect complaint(`repeat 1 around A from B to B {}`)
    == "f:2: expected a count of 2 or more, but found `1`"
}

// Constructs X on the top edge, by halving its distance from D again and again. It's all one line.
fn close_to_d(halvings: Int) -> Text {
  bisector = "line(cross(a, b, left_of(P, Q)), cross(a, b, right_of(P, Q)))"
  body = "a = circle(P, Q) b = circle(Q, P) return cross(line(P, Q), {bisector})"
  "procedure midpoint(P, Q) \{ {body} } X = {halved("C", "D", halvings)}\n"
}

test "a turn that's only very nearly right is refused" {
  repeat = `repeat 4 around A from B to cross(line(A, X), circle(A, B), nearest(D)) {}`
  expect complaint(close_to_d(40) + repeat)
    == "f:3: the turn is about 90 degrees, which isn't exactly 1/4 of a circle"
}

test "points that are too close to tell apart stop the run" {
  expect complaint(close_to_d(90) + "mark D, X") is none
  expect complaint(close_to_d(110)) == "f:2: {TooClose {}.text()}\n  called from f:2"
}

// The circle meets the top edge at X, and again as far beyond D. Their distance from D is squared
// in how far the circle rises above the edge, so that's lost in rounding error long before.
test "two crossings that are close together aren't taken for a touch" {
  crossing = "Y = cross(circle(A, X), line(C, D))"
  expect complaint(close_to_d(45) + crossing) == "f:3: {BadCrossing.unchosen.message}"
  expect complaint(close_to_d(each(60, 83, 99)) + crossing) == "f:3: {TooClose {}.text()}"
}

fn dabbed(body: Str) -> List<Text> {
  on_square(body).dabs.map(dab => "{dab.glaze.name} {percent(dab.point)}")
}

test "a symmetry copies the glazes in its block, and constructs nothing for them" {
  expect dabbed(`glaze white at A  reflect across line(B, C) { glaze green at A, B }`)
    == ["white 0,0", "green 0,0", "green 100,0", "green 200,0"]
  expect dabbed(center + `repeat 4 around O from A to B { glaze black at B, O }`)
    == ["black 100,0", "black 50,50", "black 100,100", "black 0,100", "black 0,0"]
  expect on_square(`reflect across line(B, C) { glaze green at A }`).figure.steps.size == 5
}

test "nested reflections don't multiply their glazes, or lose one" {
  motif = "glaze white at B  glaze black at B"
  expect dabbed(`reflect across line(A, C) {`.repeat(100) + motif + "}".repeat(100))
    == ["white 100,0", "black 100,0", "white 0,100", "black 0,100"]
}

test "a glaze needs points, and `elsewhere` is allowed once" {
  expect complaint("glaze white at line(A, B)")
    == "f:2: expected a point, but `line(...)` is a line"
  expect complaint("glaze white elsewhere\nglaze white elsewhere")
    == "f:3: `elsewhere` can only be used once"
}
