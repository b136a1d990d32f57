import ./geometry { Point }
import ./parser { parse_design }
import ./real { Real }

fn on_square(body: Str) -> Construction {
  construct(parse_design("f", "tile square A, B, C, D\n{body}"))
}

fn complaint(body: Str) -> Text? {
  _ = on_square(body) catch mistake { return mistake.text() }
  none
}

fn percent(point: Point) -> Text {
  "{point.x.times(Real(100)).rounded()},{point.y.times(Real(100)).rounded()}"
}

fn painted(body: Str) -> List<Text> {
  Construction { figure, trimmed, .. } = on_square(body)
  trimmed.map(
    segment => "{percent(figure.point(segment.from))} {percent(figure.point(segment.to))}"
  )
}

test "marks follow a path, or a whole line" {
  expect painted("mark A, C, B") == ["0,0 100,100", "100,100 100,0"]
  expect painted("O = cross(line(A, C), line(B, D))\nmark O, B\nmark line(O, B)")
    == ["50,50 100,0", "0,100 100,0"]
}

test "each choice can be written" {
  circles = "circle(A, B), circle(B, C, D)"
  upper = each("nearest(D)", "left_of(A, B)", "right_of(B, A)", "other_than(X)")
  expect painted("X = cross({circles}, farthest(D))\nmark X, A, cross({circles}, {upper})")
    == ["0,0 50,87"]
}

test "a bad crossing stops the run, even if nothing uses it" {
  expect complaint("mark A, C\nX = cross(line(A, B), line(C, D))")
    == "f:3: missing crossing: the two curves don't meet"
  expect complaint("X = cross(circle(A, B), line(A, C))")
    == "f:2: ambiguous crossing: the curves meet twice, so choose one"
}

test "a name is given once, before it's used" {
  expect complaint("mark A, X\nX = C") == "f:2: `X` hasn't been constructed here"
  expect complaint("X = line(A, X)") == "f:2: `X` hasn't been constructed here"
  expect complaint("A = B") == "f:2: the name `A` is already taken"
  expect complaint("X, Y = B") == "f:2: expected 1 name, but found 2"
  expect construct(parse_design("f", "tile hexagon A, B")) fails Mistake {
    message: "expected 6 names, but found 2",
    ..,
  }
}

test "a tool refuses what it can't use" {
  expect complaint("mark A") == "f:2: expected a line, but `A` is a point"
  expect complaint("mark circle(A, B)") == "f:2: expected a line, but `circle(...)` is a circle"
  expect complaint("mark A, line(A, B)") == "f:2: expected a point, but `line(...)` is a line"
  expect complaint("X = cross(A, B)") == "f:2: expected a line or a circle, but `A` is a point"
  expect complaint("X = oval(A)") == "f:2: there's no procedure named `oval`"
  for tool in Tool.all {
    expect complaint("X = {tool.name}(A)") == "f:2: {tool.usage}"
  }

  for written in ["A", "nearest(A, B)", "above(A)"] {
    expect complaint("X = cross(line(A, B), line(A, C), {written})") == "f:2: {choice_usage}"
  }
}

test "one point gives no direction or length" {
  body = each(
    "mark A, X",
    "l = line(X, A)",
    "c = circle(A, X)",
    "Y = cross(line(A, B), line(A, C), left_of(A, X))",
  )
  expect complaint("X = cross(line(A, B), line(A, C))\n{body}")
    == "f:3: two different points are needed, but these coincide"
}
