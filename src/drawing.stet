// Draws a plan as an SVG picture: the pattern on a blue or glazed tile, over faint guide lines.
import markup
import ./geometry { Curve, Point }
import ./glazing { Field }
import ./layout { Layout }
import ./real { Real }
import ./scale { Side, length_text }

const clay = "#c08a6c"
const pale = "#fdf6e3"
const dark = "#2b1a10"

type Canvas { side: Side, middle: Point, reach: Real }

pub fn svg(layout: Layout, side: Side) -> Text {
  Layout { figure, plan, .. } = layout
  corners = figure.tile.corners().map(corner => corner.point)
  canvas = Canvas(corners, side)
  tile = canvas.tile(corners)
  guides = canvas.guides(plan.steps.filter_map(step => {
    if figure.shape(step.makes) is :curve(curve) { some(canvas.guide(curve)) } else { none }
  }))

  pattern = plan.segments.map(
    segment => canvas.stroke(figure.point(segment.from), figure.point(segment.to))
  )

  // The layers go from the bottom up. The pattern's pale lines would be lost on white, so a glazed
  // tile gives them a dark border.
  layers: List<Html> = match layout.fields {
    none => [tile, guides, canvas.lines(pattern, pale, 16)]
    some(fields) => [
      tile,
      canvas.fills(fields),
      guides,
      canvas.lines(pattern, dark, 18),
      canvas.lines(pattern, pale, 9),
    ]
  }

  picture: Html = """
    <svg xmlns="http://www.w3.org/2000/svg" viewBox="{canvas.view_box()}">
    {layers}</svg>

    """
  picture.text()
}

// Leaves a margin around the tile that has these corners.
fn Canvas.new(corners: [Point], side: Side) -> Canvas {
  middle = corners[0].plus(corners[corners.size / 2]).times(Real.ratio(1, 2))
  Canvas { side, middle, reach: middle.distance_to(corners[0]).times(Real.ratio(11, 10)) }
}

fn Canvas.view_box(self) -> Text {
  top_left = @middle.plus(Point(-1, 1).times(@reach))
  width = @length(@reach.plus(@reach))
  "{@position(top_left)} {width} {width}"
}

fn Canvas.tile(self, corners: [Point]) -> Html {
  outline = corners.map(corner => @position(corner)).join(" ")
  "<polygon points=\"{outline}\" fill=\"#12408c\"/>\n"
}

fn Canvas.fills(self, fields: [Field]) -> Html {
  """
    <g fill-rule="evenodd">
    {fields.map(field => @fill(field))}</g>

    """
}

fn Canvas.guides(self, curves: [Html]) -> Html {
  """
    <g fill="none" stroke="#3b93b8" opacity="0.4" stroke-width="{@pen_width(2)}">
    {curves}</g>

    """
}

fn Canvas.lines(self, strokes: [Html], color: Str, thousandths: Int) -> Html {
  """
    <g fill="none" stroke="{color}" stroke-width="{@pen_width(thousandths)}" stroke-linecap="round">
    {strokes}</g>

    """
}

fn Canvas.fill(self, field: Field) -> Html {
  outlines = [field.region.outline] + field.region.islands
  paths = outlines.map(outline => outline.corners.map(corner => @position(corner)).join(" L "))
  "<path d=\"M {paths.join(" Z M ")} Z\" fill=\"{field.glaze?.color else clay}\"/>\n"
}

fn Canvas.guide(self, curve: Curve) -> Html {
  match curve {
    :circle(circle) => """
      <circle cx="{@length(circle.center.x)}" cy="{@down(circle.center)}" r="{@length(circle.radius)}"/>

      """
    :line(line) => {
      nearest = line.point_at(line.along(@middle), Real(0))
      out_of_view = line.direction.times(@reach.plus(@reach))
      @stroke(nearest.minus(out_of_view), nearest.plus(out_of_view))
    }
  }
}

fn Canvas.stroke(self, from: Point, to: Point) -> Html {
  "<path d=\"M {@position(from)} L {@position(to)}\"/>\n"
}

fn Canvas.pen_width(self, thousandths: Int) -> Text {
  @length(@reach.times(Real.ratio(thousandths, 1000)))
}

fn Canvas.position(self, point: Point) -> Text { "{@length(point.x)} {@down(point)}" }

// SVG's y axis points down.
fn Canvas.down(self, point: Point) -> Text { @length(point.y.negated()) }

fn Canvas.length(self, length: Real) -> Text { length_text(length, @side) }
