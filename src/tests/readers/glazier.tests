// Follows the printed glazing steps as a glazier would, and checks the workshop's rules on the way.
// It reads only the text, and has its own geometry.
import ./apprentice { Paper, Stroke, Vec }

const hair = 1e-9
const glazes: List<Text> = ["white", "ochre", "turquoise", "green", "cobalt", "black"]

// The first ring is the outline, and the rest are islands.
pub data Coat { glaze: Text, rings: List<List<Vec>> }

fn sides(ring: [Vec]) -> List<Stroke> {
  List.filled_by(ring.size, at => Stroke { from: ring[at], to: ring[(at + 1) % ring.size] })
}

pub fn area_of(ring: [Vec]) -> F64 { sides(ring).sum(side => side.from.left().dot(side.to)) / 2 }

pub fn Coat.area(self) -> F64 { 2 * area_of(@rings[0]) - @rings.sum(ring => area_of(ring)) }

// Returns how many times the coat covers a point, by the angles that its sides take up from there.
pub fn Coat.layers_at(self, point: Vec) -> F64 {
  turns = @rings.map(ring => sides(ring).sum(side => {
    (a, b) = (side.from - point, side.to - point)
    a.left().dot(b).atan2(a.dot(b)).to_degrees() / 360
  }))

  (2 * turns[0] - turns.sum()).round()
}

pub fn is_on(stroke: Stroke, point: Vec) -> Bool {
  span = stroke.to - stroke.from
  share = ((point - stroke.from).dot(span) / span.dot(span)).clamp(0, 1)
  point.is_at(stroke.from + span * share)
}

fn is_lower(a: Vec, b: Vec) -> Bool {
  if a.y.is_near(b.y, hair) { a.x < b.x } else { a.y < b.y }
}

fn is_in_order(a: [Vec], b: [Vec]) -> Bool {
  if a[0].is_at(b[0]) { is_lower(a[1], b[1]) } else { is_lower(a[0], b[0]) }
}

fn check_ring(ring: [Vec]) {
  expect area_of(ring) > 0 and ring[1..].all(corner => is_lower(ring[0], corner))
  around = sides(ring)
  for at, side in around {
    (span, beyond) = (side.to - side.from, around[(at + 1) % ring.size].to)
    expect (beyond - side.to).dot(span.left()).abs() > hair * span.length()
    expect ring.count(corner => is_on(side, corner)) == 2
  }
}

fn read_corner(text: Str, paper: Paper) -> Vec {
  if paper.drawn.get(text) is some(:point(point)) { return point }
  (x, some(y)) = text.trim_chars(ascii_set("()")).cut(',') else panic("no step marks {text}")
  (some(right), some(up)) = (x.to_float(), y.to_float()) else panic("a coordinate isn't a number")
  corner = Vec { x: right, y: up } / paper.side
  expect not paper.drawn.any((_, drawn) => drawn.is_same(:point(corner)))
  corner
}

fn read_coat(sentence: Str, paper: Paper) -> Coat {
  (glaze, some(rest)) = sentence.cut_text(" inside ") else panic("a glaze has no outline")
  expect rest.ends_with(".")
  rings = rest.trim_suffix(".").split_text("; outside ").map(ring => {
    // The comma between two coordinates is the one that follows an open parenthesis.
    var corners = List<Vec>(), pending = ""
    for part in ring.split_text(", ") {
      if part.starts_with("(") {
        pending = "{part},"
        continue
      }

      corners.push(read_corner(replace(edit pending, "") + part, paper))
    }

    corners
  })

  for ring in rings { check_ring(ring) }
  for at in 2..rings.size { expect is_in_order(rings[at - 1], rings[at]) }
  Coat { glaze, rings }
}

fn check_totals(section: Str, coats: [Coat], paper: Paper) {
  rows = section.lines()[1..].map(line => line.words().list())
  expect section.lines()[0] == "Glazes ({rows.size})"
  bare = area_of(paper.outline()) - coats.sum(coat => coat.area())
  used = glazes.filter(glaze => coats.any(coat => coat.glaze == glaze))
  expect bare > -hair and rows.size == used.size + if bare > hair { 1 } else { 0 }
  for at, row in rows {
    name = used.get(at) else "bare"
    own = coats.filter(coat => coat.glaze == name)
    area = if name == "bare" { bare } else { own.sum(coat => coat.area()) }
    expect row[0] == "{name}:" and (name == "bare" or row[1] == "{own.size}")
    expect row[4].to_float() is some(printed) and area.is_near(printed / paper.side.powi(2), hair)
  }
}

// Returns all but the glazing, with the steps numbered and counted as they would be without it.
pub fn without_glazing(instructions: Str) -> Text {
  [heading, points, segments, _, steps] =
    instructions.split_text("\n\n").list() else panic("a section is missing")
  kept = steps.lines()[1..].filter(line => not line.contains(". Glaze "))
  width = "{kept.size}".size + 2
  lines = kept.map(line => line.cut('.').0.trim().pad_start(width) + ".{line.cut('.').1 else ""}\n")
  "{heading}\n\n{points}\n\n{segments}\n\nSteps ({kept.size})\n{lines.join("")}"
}

// `paper` has what the steps before the glazing drew. The tile has to be large enough for its
// coordinates to be printed to a hair.
pub fn follow_glazing(instructions: Str, paper: Paper) -> List<Coat> {
  [.., totals, steps] = instructions.split_text("\n\n").list() else panic("a section is missing")
  var coats = List<Coat>()
  for at, line in steps.lines()[1..] {
    if at < paper.drawn.size + paper.painted.size { continue }
    sentence = line.trim().strip_prefix("{at + 1}. Glaze ") else panic("this isn't a glazing step")
    coat = read_coat(sentence, paper)
    if coats.last() is some(last) {
      (some(before), some(now)) =
        (glazes.find(last.glaze), glazes.find(coat.glaze)) else panic("an unknown glaze")
      expect before < now or (before == now and is_in_order(last.rings[0], coat.rings[0]))
    }

    coats.push(coat)
  }

  check_totals(totals, coats, paper)
  coats
}
