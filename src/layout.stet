// The stages between running a design and printing it. Its marks are trimmed and joined, the steps
// that they need are planned, and the regions between them get their glazes.
import ./figure { Figure }
import ./glaze { Dab, Glaze }
import ./glazing { Field, fields_of }
import ./interpreter { Construction, Scope }
import ./merge { with_first_ends }
import ./overlap
import ./plan { Plan }
import ./regions { Regions }
import ./stroke { Stroke }
import ./trim { trim_all }

// All that a sheet or a picture is printed from, at any size.
pub type Layout {
  pub readonly figure: Figure,
  pub readonly names: Scope,
  pub readonly plan: Plan,
  // Every region with its glaze. This is none if the design ran no `glaze` statement.
  pub readonly fields: List<Field>?,
}

pub fn Layout.new(take construction: Construction) -> Layout {
  var figure = take construction.figure
  trimmed = trim_all(edit figure, construction.marks)

  // Joining keeps just one of the ends at a point, and would choose it by its rounding error.
  segments = with_first_ends(trimmed, figure.atlas.originals)
  plan = Plan(figure, overlap.joined(figure, segments))
  fields = glazed_fields(figure, plan, construction.dabs, construction.elsewhere)
  Layout { figure, names: take construction.names, plan, fields }
}

fn glazed_fields(figure: Figure, plan: Plan, dabs: [Dab], elsewhere: Glaze?) -> List<Field>? {
  if dabs.is_empty() and elsewhere is none { return none }
  painted = plan.segments.map(ends => Stroke(figure.point(ends.from), figure.point(ends.to)))
  fields_of(Regions(figure.tile, painted), dabs, elsewhere)
}

// Rearranges the steps for --keep-compass. The segments stay the same, and so the fields do too.
pub fn Layout.keep_compass(edit self) { @plan = @plan.keeping_compass(@figure) }
