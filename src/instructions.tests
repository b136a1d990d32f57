import ./syntax { Mistake }
import ./tests/helpers/workshop {
  check_design, check_glazed_design, check_kept_design, instructions_for, kept_instructions_for,
}
import ./tests/models/paint_model { check_painted, reflected, repeated, whole_line }
import ./tests/readers/apprentice { Stroke, Vec, follow, outline }
import ./tests/readers/glazier { without_glazing }

const star6: Str = embed "../examples/star6.girih"
const rosette8: Str = embed "../examples/rosette8.girih"
const glazed_rosette8: Str = embed "../examples/glazed_rosette8.girih"
const island: Str = embed "../examples/island.girih"
const star10: Str = embed "../examples/star10.girih"
const rosette12: Str = embed "../examples/rosette12.girih"

const examples = [(star6, 12), (rosette8, 40), (star10, 10), (rosette12, 60)]

test "an apprentice can follow each example, from the smallest size to the largest" {
  (source, segments) = each(examples)
  side: Side = each(0.000001, 99.999999, 150, 9_223_372_036_854.775807)
  expect check_design(source, side).painted.size == segments
}

test "the steps are the same at every size" (example: u8, side: Side) {
  (source, segments) = examples[Int(example) % examples.size]
  expect check_design(source, side).painted.size == segments
}

test "a glazier can follow the glazed rosette, which is drawn just as the plain one is" {
  coats = check_glazed_design(glazed_rosette8).coats
  expect coats.chunks_by(coat => coat.glaze).map(same => "{same.size} {same[0].glaze}")
    == ["4 white", "1 ochre", "8 turquoise", "8 cobalt"]
  side: Side = each(0.000001, 150, 9_223_372_036_854.775807)
  expect without_glazing(instructions_for(glazed_rosette8, side))
    == instructions_for(rosette8, side)
}

test "a glazier can follow the island that README.md shows" {
  expect check_glazed_design(island).instructions.ends_with(
    "  34. Glaze white inside P, R, S.\n  35. Glaze green inside A, B, C, D; outside P, Q, R, S.\n"
  )
}

test "an apprentice can follow each example when the compass is kept" {
  (source, segments) = each(examples)
  expect check_kept_design(source, 150).painted.size == segments
}

test "the twelvefold rosette's 13 radii take 17 settings, since some centers come late" {
  expect check_kept_design(rosette12, 150).settings.size == 17
}

test "a corner that only gave a radius isn't marked, so an outline gives its coordinates" {
  source = """
    tile square A, B, C, D
    mark A, cross(circle(A, B), circle(B, C), nearest(D)), B
    glaze white at C
    """
  expect instructions_for(source, 100).ends_with("inside A, P1, B, C, (0.000, 100.000).\n")
  kept = kept_instructions_for(source, 100)
  expect not kept.contains("Mark C")
  expect kept.ends_with("inside A, P1, B, (100.000, 100.000), (0.000, 100.000).\n")
}

test "what's marked off the tile costs no steps" {
  off_tile = "\nX = cross(line(A, B), line(C, D))\nmark X, B"
  expect instructions_for(star6 + off_tile, 1) == instructions_for(star6, 1)
}

test "a symmetry doesn't revive a dead end" {
  tile = "tile square A, B, C, D\n"
  dead_end = "midpoint(midpoint(A, B), midpoint(C, D))\n"
  pattern = `O = cross(line(A, C), line(B, D))  reflect across line(A, C) { mark O, B }`
  expect instructions_for(tile + dead_end + pattern, 1) == instructions_for(tile + pattern, 1)
}

test "a segment that's marked twice is constructed in the first way" {
  once = """
    tile square A, B, C, D
    X = cross(line(A, C), circle(A, B), nearest(C))
    Y = cross(bisector(B, D), circle(A, D), nearest(C))
    mark X, C
    """
  expect instructions_for("{once}\nmark Y, C", 1) == instructions_for(once, 1)
}

test "a corner that a design comes upon isn't constructed" {
  tile = "tile square A, B, C, D\n"
  expect instructions_for(tile + "mark A, cross(circle(B, A), circle(D, A), other_than(A))", 1)
    == instructions_for(tile + "mark A, C", 1)
}

test "a design with no marks has no steps" {
  expect instructions_for("tile square A, B, C, D", 1).ends_with("Segments (0)\n\nSteps (0)\n")
}

test "curves that only touch are described that way" {
  text = instructions_for(
    "tile square A, B, C, D mark A, cross(circle(midpoint(A, B), A, D), line(C, D))",
    2,
  )
  expect text.contains("at the touching point of C3 and L3: (1.00000, 2.00000).")
  expect follow(text, 2).painted.size == 1
}

test "a damaged design is refused, or can still be followed" (at: u16, from: u16?) {
  var bytes = copy rosette8.bytes
  index = Int(at) % bytes.size
  if from is some(other) {
    bytes[index] = bytes[Int(other) % bytes.size]
  } else {
    bytes.truncate(index)
  }

  text = instructions_for(bytes.utf8_lossy(), 150) catch Mistake(_) { return }
  _ = follow(text, 150)
}

// Twelve stops on a circle around the hexagon's center, counterclockwise from the one toward A.
fn stop_text(stop: Int) -> Text {
  corners = ["A", "B", "C", "D", "E", "F", "A"]
  toward = if stop % 2 == 0 {
    "{corners[stop / 2]}"
  } else {
    "midpoint({corners[stop / 2]}, {corners[stop / 2 + 1]})"
  }

  "cross(ring, line(O, {toward}), nearest({toward}))"
}

test "next_around takes one more equal step, of any size and in either direction" {
  (start, step) = (each(0, 1, 8), each(1..12))
  design = """
    tile hexagon A, B, C, D, E, F
    O = midpoint(A, D)
    ring = circle(O, midpoint(O, A))
    mark O, next_around(O, {stop_text(start)}, {stop_text((start + step) % 12)})
    """
  center = outline(6)[3] / 2
  spokes = repeated([Stroke { from: center, to: center / 2 }], 12, center)
  check_painted(check_design(design, 1), [spokes[(start + 2 * step) % 12]])
}

// The rest of this file compares layers of marks and symmetries with a model. They use only seven
// points, so that marks often coincide and overlap.

// Picks a corner, the center, the middle of an edge, or a point below the tile.
type Pick = Int where 0 <= it < 7
const point_names: List<Text> = ["A", "B", "C", "D", "O", "M", "X"]

data Pair { first: Pick, second: Pick } where first != second

// A mark is added to what's there. A symmetry encloses it.
type Layer =
  | segment(Pair)
  | line(Pair)
  | reflect(Pair)
  | half_turn(Pair)
  | sixths(Pair)
  | around_tile

type Layers = List<Layer> where it.size <= 3

type Model { corners: List<Vec>, source: Text = "", strokes: List<Stroke> = [] }

fn Model.new(is_square: Bool, first: Pair, layers: Layers) -> Model {
  var model = Model { corners: outline(if is_square { 4 } else { 6 }) }
  model.apply(:segment(first))
  for layer in layers { model.apply(layer) }
  model
}

fn Model.point(self, pick: Pick) -> Vec {
  match pick {
    4 => @corners[@corners.size / 2] / 2
    5 => Vec { x: 0.5, y: 0 }
    6 => Vec { x: 0.5, y: -F64(0.75).sqrt() }
    else => @corners[pick]
  }
}

fn Pair.text(self) -> Text { "{point_names[@first]}, {point_names[@second]}" }

fn Model.apply(edit self, layer: Layer) {
  match layer {
    :segment(pair) => {
      @source += "mark {pair.text()}\n"
      @strokes.push(Stroke { from: @point(pair.first), to: @point(pair.second) })
    }
    :line(pair) => {
      @source += "mark line({pair.text()})\n"
      @strokes.push(whole_line(@point(pair.first), @point(pair.second)))
    }
    :reflect(pair) => {
      @source = "reflect across line({pair.text()}) \{\n{@source}}\n"
      @strokes = reflected(@strokes, @point(pair.first), @point(pair.second))
    }
    :half_turn(pair) => {
      turn = "midpoint({pair.text()}) from {point_names[pair.first]} to {point_names[pair.second]}"
      @repeat(2, (@point(pair.first) + @point(pair.second)) / 2, turn)
    }
    :sixths(pair) => {
      turn = "{point_names[pair.first]} from {point_names[pair.second]} to apex({pair.text()})"
      @repeat(6, @point(pair.first), turn)
    }
    :around_tile => @repeat(@corners.size, @point(4), "O from A to B")
  }
}

fn Model.repeat(edit self, count: Int, center: Vec, turn: Str) {
  @source = "repeat {count} around {turn} \{\n{@source}}\n"
  @strokes = repeated(@strokes, count, center)
}

fn Model.design(self, preamble: Str = "") -> Text {
  (tile, opposite) = if @corners.size == 4 {
    ("square A, B, C, D", "C")
  } else {
    ("hexagon A, B, C, D, E, F", "D")
  }

  """
    tile {tile}
    procedure apex(P, Q) \{ return cross(circle(P, Q), circle(Q, P), right_of(P, Q)) }
    {preamble}
    O = midpoint(A, {opposite})
    M = midpoint(A, B)
    X = apex(A, B)
    {@source}
    """
}

test "the apprentice paints just what the model does" (
  is_square: Bool,
  first: Pair,
  layers: Layers,
  side: Side,
) {
  model = Model(is_square, first, layers)
  check_painted(check_design(model.design(), side), model.strokes)
}

// These reach the model's points and many of their images, in other ways and before it does. What
// they mark is off the tile.
const dead_ends = `
  procedure wander(P, Q, R) {
    inside = apex(Q, P)
    outside = apex(P, Q)
    cross(line(inside, outside), line(P, Q))
    midpoint(midpoint(P, Q), midpoint(Q, R))
    reflect across line(inside, outside) { mark outside, apex(P, outside) }
  }
  cross(bisector(A, B), bisector(B, C))
  wander(B, C, D)
  wander(C, D, A)
  wander(A, B, C)
  `

test "dead ends don't change the instructions" (is_square: Bool, first: Pair, layers: Layers) {
  model = Model(is_square, first, layers)
  expect instructions_for(model.design(dead_ends), 1) == instructions_for(model.design(), 1)
}
