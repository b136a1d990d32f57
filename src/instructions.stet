// Writes a plan out for the apprentice.
import ./atlas { Shape }
import ./figure { Figure }
import ./geometry { Point }
import ./glaze { Glaze }
import ./glazing { Field, totals }
import ./interpreter { Scope }
import ./layout { Layout }
import ./outline { Outline }
import ./plan { Plan }
import ./scale { Side, area_text, length_text, point_text }
import ./step { Id, Step }
import ./prune

type Sheet { figure: read Figure, labels: Map<Id, Text>, side: Side }

pub fn write(layout: Layout, side: Side) -> Text {
  Layout { figure, names, plan, .. } = layout
  sheet = Sheet { figure, labels: labels_for(figure, plan, names), side }
  heading = """
    A {figure.tile.name} tile with sides of {side.text().without_trailing_zeros()}
    Trace it on a larger sheet, with an edge at the bottom.
    Coordinates are (right, up) from its bottom left corner.

    """
  pattern =
    section("Points", sheet.point_lines(plan)) + section("Segments", sheet.segment_lines(plan))
  steps = sheet.step_lines(plan)
  work = match layout.fields {
    none => section("Steps", numbered(steps))
    some(fields) => section("Glazes", sheet.total_lines(fields))
      + section("Steps", numbered(steps + sheet.glaze_lines(plan, fields)))
  }

  heading + pattern + work
}

fn section(title: Str, lines: [Text]) -> Text {
  "\n{title} ({lines.size})\n" + lines.map(line => "  {line}\n").join("")
}

fn numbered(lines: [Text]) -> List<Text> {
  width = "{lines.size}".size
  List.filled_by(lines.size, at => "{at + 1}".pad_start(width) + ". {lines[at]}")
}

// A shape keeps the first name that the designer gave it. The rest are numbered as they're drawn.
fn labels_for(figure: Figure, plan: Plan, names: Scope) -> Map<Id, Text> {
  var labels = Map<Id, Text>(), last_numbers = Map<Text, Int>()
  for name, id in names { _ = labels.get_or_insert(figure.atlas.originals[id], name) }

  taken = Set.of(names.map((name, _) => in_latin_letters(name)))
  for step in plan.steps {
    if labels.has(step.makes) { continue }
    letter = label_letter(figure.shape(step.makes))
    edit number = last_numbers.get_or_insert(letter, 0)
    number += 1
    while taken.has("{letter}{number}") { number += 1 }
    labels[step.makes] = "{letter}{number}"
  }

  labels
}

// On paper, the Cyrillic letters Er and Es can't be told from a label's P and C.
fn in_latin_letters(name: Str) -> Text { name.replace("\u{420}", "P").replace("\u{421}", "C") }

fn label_letter(shape: Shape) -> Text {
  match shape {
    :point(_) => "P"
    :curve(:line(_)) => "L"
    :curve(:circle(_)) => "C"
  }
}

fn Sheet.point_lines(self, plan: Plan) -> List<Text> {
  ends = prune.ends_of(plan.segments)
  painted = plan.steps.filter(step => ends.has(step.makes))
  painted.map(step => "{@labels[step.makes]} {@position(step.makes)}")
}

fn Sheet.segment_lines(self, plan: Plan) -> List<Text> {
  plan.segments.map(segment => {
    length = @figure.point(segment.from).distance_to(@figure.point(segment.to))
    "{@labels[segment.from]} to {@labels[segment.to]}, length {length_text(length, @side)}"
  })
}

fn Sheet.total_lines(self, fields: [Field]) -> List<Text> {
  totals(fields).map(total => {
    regions = "{total.regions} {if total.regions == 1 { "region" } else { "regions" }}"
    "{total.glaze?.name else "bare"}: {regions}, area {area_text(total.area, @side)}"
  })
}

fn Sheet.step_lines(self, plan: Plan) -> List<Text> {
  List.filled_by(plan.steps.size, at => @sentence(plan.steps[at], plan.has_same_opening(at)))
    + plan.segments.map(segment => "Paint from {@labels[segment.from]} to {@labels[segment.to]}.")
}

fn Sheet.glaze_lines(self, plan: Plan, fields: [Field]) -> List<Text> {
  marked = Set.of(plan.steps.map(step => step.makes))
  var lines = List<Text>()
  for glaze in Glaze.all {
    for field in fields {
      if field.glaze != glaze { continue }
      islands = field.region.islands.map(island => "; outside {@corners(island, marked)}").join("")
      lines.push("Glaze {glaze.name} inside {@corners(field.region.outline, marked)}{islands}.")
    }
  }

  lines
}

// A name is no use to the apprentice unless a step marks its point.
fn Sheet.corners(self, outline: Outline, marked: Set<Id>) -> Text {
  outline.corners
    .map(corner => match @figure.atlas.find(:point(corner)) {
      some(id) if marked.has(id) => @labels[id]
      else => point_text(corner, @side)
    })
    .join(", ")
}

fn Sheet.sentence(self, step: Step, has_same_opening: Bool) -> Text {
  label = @labels[step.makes]
  match step.action {
    :corner(number) => {
      place = @figure.tile.corners()[number].place
      "Mark {label} at the tile's {place} corner: {@position(step.makes)}."
    }
    :line(from, to) => "Draw line {label} through {@labels[from]} and {@labels[to]}."
    :circle(center, _, _) if has_same_opening =>
      "Draw circle {label} around {@labels[center]}, with the same opening."
    :circle(center, from, to) =>
      "Draw circle {label} around {@labels[center]}, {@radius(center, from, to)}."
    :crossing(first, second) => {
      which = @which_crossing(step.makes, first, second)
      "Mark {label} at the {which} of {@labels[first]} and {@labels[second]}: {@position(step.makes)}."
    }
  }
}

fn Sheet.radius(self, center: Id, from: Id, to: Id) -> Text {
  if center == from { return "through {@labels[to]}" }
  if center == to { return "through {@labels[from]}" }
  "with the compass opened from {@labels[from]} to {@labels[to]}"
}

// The designer's choice may name a point that the plan leaves out, so this goes by direction.
fn Sheet.which_crossing(self, id: Id, first: Id, second: Id) -> Text {
  if @figure.curve(first) is :line(_) and @figure.curve(second) is :line(_) { return "crossing" }

  [a, b] =
    geometry.crossings(@figure.curve(first), @figure.curve(second)) else return "touching point"

  // The point may have been found from curves that were merged into these, and so had other
  // rounding errors. It needn't coincide with either crossing.
  point = @figure.point(id)
  is_at_a = point.distance_to(a).sorts_before(point.distance_to(b))
  "{main_direction(if is_at_a { a.minus(b) } else { b.minus(a) })} crossing"
}

fn main_direction(offset: Point) -> Text {
  if offset.x.abs().exceeds(offset.y.abs()) {
    if offset.x.sign() is :positive { "right" } else { "left" }
  } else {
    if offset.y.sign() is :positive { "upper" } else { "lower" }
  }
}

fn Sheet.position(self, id: Id) -> Text { point_text(@figure.point(id), @side) }
