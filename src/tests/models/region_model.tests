// A model of the regions. It slices the tile into strips at each point where anything meets, cuts
// each strip into cells at the strokes, and joins the cells that touch from one strip to the next.
import graph
import ../readers/apprentice { Stroke, Vec }

const hair = 1e-12

// The strips slant, so that no stroke runs along one.
const up = Vec { x: F64(0.3).sin(), y: F64(0.3).cos() }

pub data Cell { bottom: F64, top: F64, left: Stroke, right: Stroke, region: Size = 0 }

fn height(point: Vec) -> F64 { point.dot(up) }

fn across(point: Vec) -> F64 { -point.dot(up.left()) }

fn point_at(stroke: Stroke, level: F64) -> Vec {
  span = stroke.to - stroke.from
  stroke.from + span * ((level - height(stroke.from)) / height(span))
}

// Returns where the cell begins and ends at this height.
fn Cell.reach(self, level: F64) -> (F64, F64) {
  (across(point_at(@left, level)), across(point_at(@right, level)))
}

pub fn Cell.middle(self) -> Vec {
  (point_at(@left, (@bottom + @top) / 2) + point_at(@right, (@bottom + @top) / 2)) / 2
}

pub fn Cell.area(self) -> F64 {
  (from, to) = @reach((@bottom + @top) / 2)
  (to - from) * (@top - @bottom)
}

// This includes the cell's border.
pub fn Cell.has(self, point: Vec) -> Bool {
  (from, to) = @reach(height(point))
  @bottom - hair < height(point) < @top + hair and from - hair < across(point) < to + hair
}

fn spans(stroke: Stroke, level: F64) -> Bool {
  (height(stroke.from) < level) != (height(stroke.to) < level)
}

fn levels(strokes: [Stroke]) -> List<F64> {
  var found = strokes.flat_map(stroke => [height(stroke.from), height(stroke.to)])
  for at, a in strokes {
    for b in strokes[..at] {
      normal = (b.to - b.from).left()
      (before, after) = ((a.from - b.from).dot(normal), (a.to - b.from).dot(normal))
      if (before - after).abs() < hair { continue }
      level = height(a.from + (a.to - a.from) * (before / (before - after)))
      if spans(a, level) and spans(b, level) { found.push(level) }
    }
  }

  found.sorted_by(level => level)
}

pub fn cells_of(corners: [Vec], painted: [Stroke]) -> List<Cell> {
  strokes = painted + List.filled_by(corners.size, at => Stroke {
    from: corners[at],
    to: corners[(at + 1) % corners.size],
  })

  var cells = List<Cell>(), joined = graph.UnionFind(), below = 0
  cuts = levels(strokes)
  for strip in 1..cuts.size {
    (bottom, top, first) = (cuts[strip - 1], cuts[strip], cells.size)
    if top - bottom < hair { continue }
    middle = (bottom + top) / 2
    walls = strokes
      .filter(stroke => spans(stroke, middle))
      .sorted_by(stroke => across(point_at(stroke, middle)))
    for at in 1..walls.size {
      cell = Cell { bottom, top, left: walls[at - 1], right: walls[at] }
      if cell.area() < hair * (top - bottom) { continue }
      for lower in below..first {
        (a, b) = (cell.reach(bottom), cells[lower].reach(bottom))
        if min(a.1, b.1) - max(a.0, b.0) > 100 * hair { _ = joined.union(lower, cells.size) }
      }

      cells.push(cell)
    }

    below = first
  }

  for at, edit cell in cells { cell.region = joined.find(at) }
  cells
}
