// Writes a plan out for the apprentice.
import ./bearing { bearing_of }
import ./figure { Figure }
import ./glaze { Glaze }
import ./glazing { Field, totals }
import ./labels { labels_for }
import ./layout { Layout }
import ./outline { Outline }
import ./plan { Plan }
import ./scale { Side, area_text, length_text, point_text }
import ./step { Id, Step }
import ./prune

type Sheet { figure: read Figure, labels: Map<Id, Text>, side: Side }

pub fn write(layout: Layout, side: Side) -> Text {
  Layout { figure, names, plan, .. } = layout
  sheet = Sheet { figure, labels: labels_for(figure, plan.steps, names), side }
  heading = """
    A {figure.tile.name} tile with sides of {side.text().without_trailing_zeros()}
    Trace it on a larger sheet, with an edge at the bottom.
    Coordinates are (right, up) from its bottom left corner.

    """
  pattern =
    section("Points", sheet.point_lines(plan)) + section("Segments", sheet.segment_lines(plan))
  steps = sheet.step_lines(plan)
  work = match layout.fields {
    none => section("Steps", numbered(steps))
    some(fields) => section("Glazes", sheet.total_lines(fields))
      + section("Steps", numbered(steps + sheet.glaze_lines(fields)))
  }

  heading + pattern + work
}

fn section(title: Str, lines: [Text]) -> Text {
  "\n{title} ({lines.size})\n" + lines.map(line => "  {line}\n").join("")
}

fn numbered(lines: [Text]) -> List<Text> {
  width = "{lines.size}".size
  List.filled_by(lines.size, at => "{at + 1}".pad_start(width) + ". {lines[at]}")
}

fn Sheet.point_lines(self, plan: Plan) -> List<Text> {
  ends = prune.ends_of(plan.segments)
  painted = plan.steps.filter(step => ends.has(step.makes))
  painted.map(step => "{@labels[step.makes]} {@position(step.makes)}")
}

fn Sheet.segment_lines(self, plan: Plan) -> List<Text> {
  plan.segments.map(segment => {
    length = @figure.point(segment.from).distance_to(@figure.point(segment.to))
    "{@labels[segment.from]} to {@labels[segment.to]}, length {length_text(length, @side)}"
  })
}

fn Sheet.total_lines(self, fields: [Field]) -> List<Text> {
  totals(fields).map(total => {
    regions = "{total.regions} {if total.regions == 1 { "region" } else { "regions" }}"
    "{total.glaze?.name else "bare"}: {regions}, area {area_text(total.area, @side)}"
  })
}

fn Sheet.step_lines(self, plan: Plan) -> List<Text> {
  List.filled_by(plan.steps.size, at => @sentence(plan.steps[at], plan.has_same_opening(at)))
    + plan.segments.map(segment => "Paint from {@labels[segment.from]} to {@labels[segment.to]}.")
}

fn Sheet.glaze_lines(self, fields: [Field]) -> List<Text> {
  var lines = List<Text>()
  for glaze in Glaze.all {
    for field in fields {
      if field.glaze != glaze { continue }
      islands = field.region.islands.map(island => "; outside {@corners(island)}").join("")
      lines.push("Glaze {glaze.name} inside {@corners(field.region.outline)}{islands}.")
    }
  }

  lines
}

// A corner that no step marks is given by its coordinates.
fn Sheet.corners(self, outline: Outline) -> Text {
  outline.corners
    .map(corner => match @figure.atlas.find(:point(corner)) {
      some(id) if @labels.has(id) => @labels[id]
      else => point_text(corner, @side)
    })
    .join(", ")
}

fn Sheet.sentence(self, step: Step, has_same_opening: Bool) -> Text {
  label = @labels[step.makes]
  match step.action {
    :corner(number) => {
      place = @figure.tile.corners()[number].place
      "Mark {label} at the tile's {place} corner: {@position(step.makes)}."
    }
    :line(from, to) => "Draw line {label} through {@labels[from]} and {@labels[to]}."
    :circle(center, _, _) if has_same_opening =>
      "Draw circle {label} around {@labels[center]}, with the same opening."
    :circle(center, from, to) =>
      "Draw circle {label} around {@labels[center]}, {@radius(center, from, to)}."
    :crossing(first, second) => {
      which = @crossing_words(step.makes, first, second)
      "Mark {label} at the {which} of {@labels[first]} and {@labels[second]}: {@position(step.makes)}."
    }
  }
}

fn Sheet.radius(self, center: Id, from: Id, to: Id) -> Text {
  if center == from { return "through {@labels[to]}" }
  if center == to { return "through {@labels[from]}" }
  "with the compass opened from {@labels[from]} to {@labels[to]}"
}

fn Sheet.crossing_words(self, id: Id, first: Id, second: Id) -> Text {
  match bearing_of(@figure.point(id), @figure.curve(first), @figure.curve(second)) {
    :of_two_lines => "crossing"
    :touching => "touching point"
    :toward(direction) => "{direction.name} crossing"
  }
}

fn Sheet.position(self, id: Id) -> Text { point_text(@figure.point(id), @side) }
