// Writes glazed designs at random, and compares what's printed for them with a model. Their points
// are on a small grid, so that paths often touch, cross and overlap.
import random
import ../syntax { Mistake }
import ./helpers/workshop { check_glazed_design, check_kept_glazing, huge_side, instructions_for }
import ./models/paint_model { check_painted, painted_by, reflected, repeated }
import ./models/region_model { Cell, cells_of }
import ./readers/apprentice { Stroke, Vec, outline }
import ./readers/glazier { is_on, without_glazing }

// The grid has eight cells each way. On a hexagon it's slanted, and two of its corners are off the
// tile. Its columns run from b to t, and its rows from l to r.
const grid = `
  procedure eighths(P, Q) {
    M = midpoint(P, Q)  L = midpoint(P, M)  R = midpoint(M, Q)
    return P, midpoint(P, L), L, midpoint(L, M), M, midpoint(M, R), R, midpoint(R, Q), Q
  }
  b0, b1, b2, b3, b4, b5, b6, b7, b8 = eighths(A, G)
  t0, t1, t2, t3, t4, t5, t6, t7, t8 = eighths(H, Far)
  l0, l1, l2, l3, l4, l5, l6, l7, l8 = eighths(A, H)
  r0, r1, r2, r3, r4, r5, r6, r7, r8 = eighths(G, Far)
  O = cross(line(A, Far), line(G, H))
  `
const square = "tile square A, G, Far, H"
const hexagon = "tile hexagon A, B, C, Far, E, F  G = cross(line(A, B), line(C, Far))  H = cross(line(A, F), line(E, Far))"

data Peg { column: Int, row: Int }

fn Peg.text(self) -> Text {
  "cross(line(b{@column}, t{@column}), line(l{@row}, r{@row}))"
}

type GridDesigner { rng: random.Rng, is_square: Bool, source: Text, marked: List<Stroke> = [] }

fn GridDesigner.position(self, peg: Peg) -> Vec {
  (x, y) = (F64(peg.column) / 8, F64(peg.row) / 8)
  if @is_square { Vec { x, y } } else { Vec { x: 2 * x - y, y: y * F64(3).sqrt() } }
}

// Puts some statements in a symmetry, and returns them with all of the copies.
fn GridDesigner.maybe_copied(edit self, statement: Str, motif: [Stroke]) -> (Text, List<Stroke>) {
  (corner, center) = (Vec { x: 0, y: 0 }, @position(Peg { column: 4, row: 4 }))
  match @rng.below(6) {
    0 => ("reflect across line(A, O) \{ {statement} }\n", reflected(motif, corner, center))
    1 => ("repeat 2 around O from A to Far \{ {statement} }\n", repeated(motif, 2, center))
    else => ("{statement}\n", motif)
  }
}

// Marks a path within a small part of the grid or a large one. Most are closed.
fn GridDesigner.mark(edit self) {
  (spacing, size) = [(1, 1), (1, 2), (2, 1), (2, 2), (3, 2), (2, 4)][@rng.below(6)]
  (left, bottom) = (@rng.below(9 - spacing * size), @rng.below(9 - spacing * size))
  var pegs = List.filled_by(2 + @rng.below(3), _ => Peg {
    column: left + spacing * @rng.below(size + 1),
    row: bottom + spacing * @rng.below(size + 1),
  })

  // Frames around the center make islands within islands.
  if @rng.chance(0.25) {
    (near, far) = [(1, 7), (2, 6), (3, 5)][@rng.below(3)]
    pegs = [(near, near), (far, near), (far, far), (near, far)].map(((column, row)) => Peg {
      column,
      row,
    })
  }

  if @rng.chance(0.8) { pegs.push(pegs[0]) }
  pegs.dedup()
  if pegs.size < 2 { return }

  path = List.filled_by(pegs.size - 1, at => Stroke {
    from: @position(pegs[at]),
    to: @position(pegs[at + 1]),
  })

  (text, copies) = @maybe_copied("mark {pegs.map(peg => peg.text()).join(", ")}", path)
  @source += text
  @marked.append(copies)
}

// Adds a `glaze` statement, unless the model refuses it. Then the program has to as well.
fn GridDesigner.glaze(edit self, painted: [Stroke], cells: [Cell], edit given: Map<Size, Text>) {
  glaze = ["white", "ochre", "turquoise", "green", "cobalt"][@rng.below(5)]
  peg = Peg { column: @rng.below(9), row: @rng.below(9) }
  point = @position(peg)
  (text, copies) =
    @maybe_copied("glaze {glaze} at {peg.text()}", [Stroke { from: point, to: point }])

  var regions = List<Size>()
  for Stroke { from, .. } in copies {
    region = cells.first_where(cell => cell.has(from))?.region else continue
    complaint = if painted.any(stroke => is_on(stroke, from)) {
      "ambiguous region"
    } else if given.get(region) is some(other) and other != glaze {
      "one region gets two glazes: {glaze} here, and {other} at"
    } else {
      regions.push(region)
      continue
    }

    expect instructions_for(@source + text, 1) fails Mistake { trail, message }
      and trail.site.line == @source.lines().size + 1
      and message.starts_with(complaint)
    return
  }

  @source += text
  for region in regions { given[region] = glaze }
}

test "each spot gets the model's glaze, once" (seed: u64, is_square: Bool) {
  set_time_limit(120s)
  source = "{if is_square { square } else { hexagon }}\n{grid}\n"
  var designer = GridDesigner { rng: random.new(seed), is_square, source }
  for _ in 0..designer.rng.below(9) { designer.mark() }
  unglazed = instructions_for(designer.source, huge_side)

  corners = outline(if is_square { 4 } else { 6 })
  painted = painted_by(designer.marked, corners)
  cells = cells_of(corners, painted)
  var given = Map<Size, Text>()
  for _ in 0..4 { designer.glaze(painted, cells, edit given) }
  has_elsewhere = given.is_empty() or designer.rng.chance(0.7)
  if has_elsewhere { designer.source += "glaze black elsewhere" }

  made = check_glazed_design(designer.source)
  check_painted(made.paper, designer.marked)
  expect without_glazing(made.instructions) == unglazed
  check_kept_glazing(designer.source, made)

  by_region = cells.group_by(cell => cell.region)
  expect made.coats.size == if has_elsewhere { by_region.size } else { given.size }
  for region, own in by_region {
    inside = (own.max_by(cell => cell.area()) else panic("a region has a cell")).middle()
    over = made.coats.filter(coat => coat.layers_at(inside) != 0)
    expect over.size == if has_elsewhere or given.has(region) { 1 } else { 0 }
    for coat in over {
      expect coat.glaze == (given.get(region) else "black")
      expect coat.area().is_near(own.sum(cell => cell.area()), 1e-9)
      expect own.all(cell => cell.area() < 1e-8 or coat.layers_at(cell.middle()) == 1)
    }
  }
}
