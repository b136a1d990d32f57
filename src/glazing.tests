import ./interpreter { construct }
import ./layout { Layout }
import ./parser { parse_design }

// Its regions are the bottom, left, right and top quarters. W is in the bottom one, X is in the top
// one, and Z is off the tile.
const quartered = `
  tile square A, B, C, D  O = cross(line(A, C), line(B, D))  mark A, C  mark B, D
  X = cross(circle(A, B), circle(B, A), nearest(O))  W = cross(circle(C, D), circle(D, C), nearest(O))
  Z = cross(circle(A, B), circle(B, A), other_than(X))

  `

// Returns each region's glaze, or else the mistake.
fn outcome(source: Str) -> Text? {
  layout = Layout(construct(parse_design("f", source))) catch Mistake(mistake) {
    return mistake.text()
  }

  (try layout.fields).map(field => field.glaze.map(glaze => glaze.name) else "bare").join(" ")
}

fn glazed(body: Str) -> Text? { outcome(quartered + body) }

test "a region gets its own glaze, or else the one for elsewhere" {
  expect glazed("glaze green at X, W") == "green bare bare green"
  expect glazed("glaze black elsewhere  glaze ochre at W") == "ochre black black black"
  expect glazed("glaze black elsewhere") == "black black black black"
  expect glazed("glaze green at W, W  glaze green at cross(line(A, B), line(X, Z))")
    == "green bare bare bare"
}

test "a point off the tile is dropped, but its copies needn't be" {
  expect glazed("glaze green at Z  glaze black at Z") == "bare bare bare bare"
  expect glazed(`reflect across line(A, B) { glaze green at Z }`) == "bare bare bare green"
}

test "a design that runs no glaze statement has no fields" {
  expect glazed(`procedure f(P) { glaze green at P }`) is none
}

const ambiguous = "ambiguous region: the point is on a painted segment"

test "a point or a copy on a painted segment is ambiguous" {
  expect glazed("glaze green at W, {each("A", "O")}") == "f:4: {ambiguous}"
  expect glazed("glaze green at W\nmark W, X") == "f:4: {ambiguous}"
  expect glazed("mark X, D  repeat 2 around O from A to C \{\nglaze green at W }")
    == "f:5: {ambiguous}"
}

test "a guide, or a mark that only touches the tile, makes no point ambiguous" {
  below = "Z = cross(circle(A, B), circle(B, A), farthest(D))"
  expect outcome("tile square A, B, C, D  {below}  line(A, C)  mark Z, A  glaze white at A")
    == "white"
}

test "two glazes for one region are both named, with their lines" {
  expect glazed("glaze green at W\nglaze white at X\nglaze cobalt at cross(line(A, B), line(X, Z))")
    == "f:6: one region gets two glazes: cobalt here, and green at f:4"
  expect glazed("repeat 2 around O from A to C \{ glaze green at W\nglaze white at X }")
    == "f:4: one region gets two glazes: green here, and white at f:5"
}

test "a glaze's mistake lists the calls that led to it" {
  procedures = """
    procedure same(P) \{ Q = P
      return Q }
    procedure inner(P) \{ glaze green at same(P) }
    procedure outer(P) \{ same(P)
      return inner(P) }

    """
  expect glazed(procedures + "outer(W)\nouter(O)")
    == "f:6: {ambiguous}\n  called from f:8\n  called from f:10"
}
