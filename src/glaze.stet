// The workshop's glazes, and where a design asks for them.
import ./geometry { Point }
import ./syntax { Mistake }
import ./trail { Trail }

// Totals and steps are listed in this order.
pub table Glaze | color: Str {
  white         | "#f4f7fa"
  ochre         | "#d9a021"
  turquoise     | "#2bb8c0"
  green         | "#2f8046"
  cobalt        | "#12408c"
  black         | "#1c1c22"
}

// A point of a `glaze` statement, or a copy of one. It only picks a region, and nobody draws it.
// Its mistakes only show once the run is over, so it keeps the trail that led to its statement.
// Its copies share that trail.
pub data Dab { point: Point, glaze: Glaze, trail: Frozen<Trail> }

pub fn Dab.mistake(self, message: Str) -> Mistake { Mistake { trail: @trail, message } }
