// Reads an SVG picture, and checks that it shows just what the apprentice drew and painted.
import ../../glaze { Glaze }
import ./apprentice { Drawn, Paper, Vec }
import ./glazier { Coat, area_of }

// A picture's numbers have at least six digits of the side.
const blur = 2e-5

// Returns the numbers in an attribute, scaled to a side of 1.
fn numbers(element: Str, attribute: Str, side: F64) -> List<F64> {
  (_, some(rest)) = element.cut_text(" {attribute}=\"") else panic("an attribute is missing")
  rest.cut('"').0.words().filter_map(word => word.to_float()).map(number => number / side)
}

// SVG's y axis points down.
fn points(element: Str, attribute: Str, side: F64) -> List<Vec> {
  numbers(element, attribute, side).chunks(2).map(pair => Vec { x: pair[0], y: -pair[1] })
}

fn look_alike(shown: [Vec], wanted: [Vec]) -> Bool {
  shown.size == wanted.size and every at, point in shown { (point - wanted[at]).length() < blur }
}

data View { top_left: Vec, bottom_right: Vec }

fn View.shows(self, point: Vec) -> Bool {
  @top_left.x < point.x < @bottom_right.x and @bottom_right.y < point.y < @top_left.y
}

fn check_guide(element: Str, guide: Drawn, view: View, side: F64) {
  match guide {
    :point(_) => panic("a guide is a curve")
    :circle(center, radius) => {
      expect element.starts_with("<circle ")
      for (attribute, wanted) in [("cx", center.x), ("cy", -center.y), ("r", radius)] {
        expect numbers(element, attribute, side) is [shown] and (shown - wanted).abs() < blur
      }
    }
    :line(origin, direction) => {
      [from, to] = points(element, "d", side) else panic("a line has two ends")
      for end in [from, to] {
        expect (end - origin).dot(direction.left()).abs() < blur and not view.shows(end)
      }

      // Its ends are on opposite sides of the view.
      middle = (view.top_left + view.bottom_right) / 2
      expect (from - middle).dot(direction) * (to - middle).dot(direction) < 0
    }
  }
}

// Returns the elements inside a group, which has to draw with a fine pen.
fn members(group: Str, side: F64) -> List<Str> {
  expect numbers(group, "stroke-width", side) is [width] and 0.001 < width < 0.02
  (inside, some(_)) = group.cut_text("</g>") else panic("a group isn't closed")
  copy inside.lines()[1..]
}

pub fn check_picture(picture: Str, paper: Paper) {
  side = paper.side
  [tile, guides, pattern] = picture.split_text("<g").list() else panic("a group is missing")
  [top_left, extent] = points(tile, "viewBox", side) else panic("a view has four numbers")
  view = View { top_left, bottom_right: top_left + extent }
  expect look_alike(points(tile, "points", side), paper.outline())
  expect paper.outline().all(corner => view.shows(corner))

  curves = paper.drawn.values().filter(drawn => drawn is not :point(_))
  expect members(guides, side).size == curves.size
  for at, element in members(guides, side) { check_guide(element, curves[at], view, side) }

  expect members(pattern, side).size == paper.painted.size
  for at, element in members(pattern, side) {
    expect look_alike(points(element, "d", side), [paper.painted[at].from, paper.painted[at].to])
  }
}

fn color(element: Str, attribute: Str) -> Str {
  (_, some(rest)) = element.cut_text(" {attribute}=\"") else panic("an attribute is missing")
  rest.cut('"').0
}

// Returns the ratio of two colors' luminances, by the web's rules for legibility.
fn contrast(first: Str, second: Str) -> F64 {
  luminances = [first, second].map(
    hex => [(1, 0.2126), (3, 0.7152), (5, 0.0722)].sum(channel => {
      level = hex[channel.0..channel.0 + 2].parse_digits(16) else panic("a color isn't in hex")
      channel.1 * (F64(level) / 255).pow(2.2)
    }) + 0.05
  )

  max(luminances[0] / luminances[1], luminances[1] / luminances[0])
}

// Each glazed region is filled with its own glaze, the rest with another color, and the lines show.
pub fn check_glazed_picture(picture: Str, paper: Paper, coats: [Coat]) {
  side = paper.side
  [tile, fills, guides, borders, pattern] =
    picture.split_text("<g").list() else panic("a group is missing")
  check_picture("{tile}<g{guides}<g{pattern}", paper)
  expect members(borders, side) == members(pattern, side)
  expect numbers(borders, "stroke-width", side)[0] > 1.5 * numbers(pattern, "stroke-width", side)[0]
  expect fills.starts_with(` fill-rule="evenodd">`)

  var filled = List<Coat>()
  for element in fills.lines().filter(line => line.starts_with("<path")) {
    fill = color(element, "fill")
    expect [borders, pattern].any(group => contrast(color(group, "stroke"), fill) > 4)
    rings =
      color(element, "d").trim_suffix("Z").split('Z').map(ring => points(" d=\"{ring}", "d", side))
    filled.push(Coat {
      glaze: Glaze.all.first_where(glaze => glaze.color == fill)?.name else "bare",
      rings,
    })
  }

  expect filled.sum(coat => coat.area()).is_near(area_of(paper.outline()), blur)
  expect filled.count(coat => coat.glaze != "bare") == coats.size
  for coat in coats {
    expect filled.any(
      shown => shown.glaze == coat.glaze
        and shown.rings.size == coat.rings.size
        and every at, ring in coat.rings { look_alike(shown.rings[at], ring) }
    )
  }
}
