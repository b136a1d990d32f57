// Helps tests to construct the points of a square grid, two cells to the side of a square tile.
import ../../figure { Figure }
import ../../step { Id }

pub type Halves = Int where -2 <= it <= 4
pub data Spot { x: Halves, y: Halves }

pub fn construct(edit figure: Figure, spot: Spot) -> Id {
  column = grid_line(edit figure, (0, 1), (3, 2), spot.x)
  row = grid_line(edit figure, (0, 3), (1, 2), spot.y)
  figure.cross(column, row, :only)
}

fn grid_line(edit figure: Figure, edge: (Id, Id), opposite: (Id, Id), halves: Halves) -> Id {
  from = walk(edit figure, edge.0, edge.1, halves)
  to = walk(edit figure, opposite.0, opposite.1, halves)
  figure.draw_line(from, to)
}

fn walk(edit figure: Figure, from: Id, to: Id, halves: Int) -> Id {
  if halves < 0 { return walk(edit figure, to, from, 2 - halves) }

  line = figure.draw_line(from, to)
  var here = from, next = midpoint(edit figure, from, to)
  for _ in 0..halves {
    circle = figure.draw_circle(next, next, here)
    beyond = figure.cross(line, circle, :other_than(figure.point(here)))
    here = next
    next = beyond
  }

  here
}

fn midpoint(edit figure: Figure, from: Id, to: Id) -> Id {
  (first, second) = (figure.draw_circle(from, from, to), figure.draw_circle(to, from, to))
  left = figure.cross(first, second, :left_of(figure.line_through(from, to)))
  right = figure.cross(first, second, :right_of(figure.line_through(from, to)))
  (line, bisector) = (figure.draw_line(from, to), figure.draw_line(left, right))
  figure.cross(line, bisector, :only)
}
