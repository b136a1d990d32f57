// The workshop's glazes, and where a design asks for them.
import ./geometry { Point }
import ./syntax { Mistake, Site }

// Totals and steps are listed in this order.
pub table Glaze | color: Str {
  white         | "#f4f7fa"
  ochre         | "#d9a021"
  turquoise     | "#2bb8c0"
  green         | "#2f8046"
  cobalt        | "#12408c"
  black         | "#1c1c22"
}

// A point of a `glaze` statement, or a copy of one. It only picks a region, and nobody draws it.
pub data Dab { point: Point, glaze: Glaze, site: Site, callers: List<Site> }

pub fn Dab.mistake(self, message: Str) -> Mistake {
  Mistake { site: @site, message, callers: @callers }
}
