// Reads an SVG picture, and checks that it shows just what the apprentice drew and painted.
import ./apprentice { Drawn, Paper, Vec }

// A picture's numbers have at least six digits of the side.
const blur = 2e-5

// Returns the numbers in an attribute, scaled to a side of 1.
fn numbers(element: Str, attribute: Str, side: F64) -> List<F64> {
  (_, some(rest)) = element.cut_text(" {attribute}=\"") else panic("an attribute is missing")
  rest.cut('"').0.words().filter_map(word => word.to_float()).map(number => number / side)
}

// SVG's y axis points down.
fn points(element: Str, attribute: Str, side: F64) -> List<Vec> {
  numbers(element, attribute, side).chunks(2).map(pair => Vec { x: pair[0], y: -pair[1] })
}

fn look_alike(shown: [Vec], wanted: [Vec]) -> Bool {
  shown.size == wanted.size and every at, point in shown { (point - wanted[at]).length() < blur }
}

data View { top_left: Vec, bottom_right: Vec }

fn View.shows(self, point: Vec) -> Bool {
  @top_left.x < point.x < @bottom_right.x and @bottom_right.y < point.y < @top_left.y
}

fn check_guide(element: Str, guide: Drawn, view: View, side: F64) {
  match guide {
    :point(_) => panic("a guide is a curve")
    :circle(center, radius) => {
      expect element.starts_with("<circle ")
      for (attribute, wanted) in [("cx", center.x), ("cy", -center.y), ("r", radius)] {
        expect numbers(element, attribute, side) is [shown] and (shown - wanted).abs() < blur
      }
    }
    :line(origin, direction) => {
      [from, to] = points(element, "d", side) else panic("a line has two ends")
      for end in [from, to] {
        expect (end - origin).dot(direction.left()).abs() < blur and not view.shows(end)
      }

      // Its ends are on opposite sides of the view.
      middle = (view.top_left + view.bottom_right) / 2
      expect (from - middle).dot(direction) * (to - middle).dot(direction) < 0
    }
  }
}

// Returns the elements inside a group, which has to draw with a fine pen.
fn members(group: Str, side: F64) -> List<Str> {
  expect numbers(group, "stroke-width", side) is [width] and 0.001 < width < 0.02
  (inside, some(_)) = group.cut_text("</g>") else panic("a group isn't closed")
  copy inside.lines()[1..]
}

pub fn check_picture(picture: Str, paper: Paper) {
  side = paper.side
  [tile, guides, pattern] = picture.split_text("<g").list() else panic("a group is missing")
  [top_left, extent] = points(tile, "viewBox", side) else panic("a view has four numbers")
  view = View { top_left, bottom_right: top_left + extent }
  expect look_alike(points(tile, "points", side), paper.outline())
  expect paper.outline().all(corner => view.shows(corner))

  curves = paper.drawn.values().filter(drawn => drawn is not :point(_))
  expect members(guides, side).size == curves.size
  for at, element in members(guides, side) { check_guide(element, curves[at], view, side) }

  expect members(pattern, side).size == paper.painted.size
  for at, element in members(pattern, side) {
    expect look_alike(points(element, "d", side), [paper.painted[at].from, paper.painted[at].to])
  }
}
