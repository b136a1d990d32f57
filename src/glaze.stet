// The workshop's glazes, and where a design asks for them.
import ./geometry { Point }
import ./syntax { Mistake, Site }

// Totals and steps are listed in this order.
pub type Glaze = white | ochre | turquoise | green | cobalt | black

// A point of a `glaze` statement, or a copy of one. It only picks a region, and nobody draws it.
pub data Dab { point: Point, glaze: Glaze, site: Site, callers: List<Site> }

pub fn Dab.mistake(self, message: Str) -> Mistake {
  Mistake { site: @site, message, callers: @callers }
}
