// Draws a plan as an SVG picture: the pattern on a blue or glazed tile, over faint guide lines.
import markup
import ./geometry { Curve, Point }
import ./glazing { Field }
import ./layout { Layout }
import ./real { Real }
import ./scale { Side, length_text }

const clay = "#c08a6c"

type Canvas { side: Side, middle: Point, reach: Real }

pub fn svg(layout: Layout, side: Side) -> Text {
  Layout { figure, plan, fields, .. } = layout
  corners = figure.tile.corners().map(corner => corner.point)
  middle = corners[0].plus(corners[corners.size / 2]).times(Real.ratio(1, 2))
  canvas = Canvas { side, middle, reach: middle.distance_to(corners[0]).times(Real.ratio(11, 10)) }

  outline = corners.map(corner => canvas.position(corner)).join(" ")
  guides = plan.steps.filter_map(step => {
    if figure.shape(step.makes) is :curve(curve) { some(canvas.guide(curve)) } else { none }
  })

  pattern = plan.segments.map(
    segment => canvas.stroke(figure.point(segment.from), figure.point(segment.to))
  )

  // The pattern's pale lines would be lost on white, so a glazed tile gives them a dark border.
  var fills: Html = "", borders: Html = ""
  if not fields.is_empty() {
    fills = """
      <g fill-rule="evenodd">
      {fields.map(field => canvas.fill(field))}</g>

      """
    borders = """
      <g fill="none" stroke="#2b1a10" stroke-width="{canvas.pen_width(18)}" stroke-linecap="round">
      {pattern}</g>

      """
  }

  line_width = canvas.pen_width(if fields.is_empty() { 16 } else { 9 })
  picture: Html = """
    <svg xmlns="http://www.w3.org/2000/svg" viewBox="{canvas.view_box()}">
    <polygon points="{outline}" fill="#12408c"/>
    {fills}<g fill="none" stroke="#3b93b8" opacity="0.4" stroke-width="{canvas.pen_width(2)}">
    {guides}</g>
    {borders}<g fill="none" stroke="#fdf6e3" stroke-width="{line_width}" stroke-linecap="round">
    {pattern}</g>
    </svg>

    """
  picture.text()
}

fn Canvas.view_box(self) -> Text {
  top_left = @middle.plus(Point(-1, 1).times(@reach))
  width = @length(@reach.plus(@reach))
  "{@position(top_left)} {width} {width}"
}

fn Canvas.fill(self, field: Field) -> Html {
  outlines = [field.region.outline] + field.region.islands
  paths = outlines.map(outline => outline.corners.map(corner => @position(corner)).join(" L "))
  "<path d=\"M {paths.join(" Z M ")} Z\" fill=\"{field.glaze?.color else clay}\"/>\n"
}

fn Canvas.guide(self, curve: Curve) -> Html {
  match curve {
    :circle(circle) => """
      <circle cx="{@length(circle.center.x)}" cy="{@down(circle.center)}" r="{@length(circle.radius)}"/>

      """
    :line(line) => {
      nearest = line.point_at(line.along(@middle), Real(0))
      out_of_view = line.direction.times(@reach.plus(@reach))
      @stroke(nearest.minus(out_of_view), nearest.plus(out_of_view))
    }
  }
}

fn Canvas.stroke(self, from: Point, to: Point) -> Html {
  "<path d=\"M {@position(from)} L {@position(to)}\"/>\n"
}

fn Canvas.pen_width(self, thousandths: Int) -> Text {
  @length(@reach.times(Real.ratio(thousandths, 1000)))
}

fn Canvas.position(self, point: Point) -> Text { "{@length(point.x)} {@down(point)}" }

// SVG's y axis points down.
fn Canvas.down(self, point: Point) -> Text { @length(point.y.negated()) }

fn Canvas.length(self, length: Real) -> Text { length_text(length, @side) }
