// Follows the printed instructions as an apprentice would, and checks the workshop's rules on the
// way. It reads only the text, and has its own geometry.

// Positions that are closer than this, in sides of the tile, are the same to the apprentice.
const hair = 1e-9

pub data Vec { x: F64, y: F64 }
pub Vec is vector

pub fn Vec.dot(self, other: Vec) -> F64 { @x * other.x + @y * other.y }
pub fn Vec.left(self) -> Vec { Vec { x: -@y, y: @x } }
pub fn Vec.length(self) -> F64 { @x.hypot(@y) }
pub fn Vec.is_at(self, other: Vec) -> Bool { (self - other).length() < hair }

pub data Stroke { from: Vec, to: Vec }

pub fn Stroke.is_same(self, other: Stroke) -> Bool {
  (@from.is_at(other.from) and @to.is_at(other.to))
    or (@from.is_at(other.to) and @to.is_at(other.from))
}

pub fn Stroke.overlaps(self, other: Stroke) -> Bool {
  length = (@to - @from).length()
  direction = (@to - @from) / length
  line = Drawn.line(@from, direction)
  (a, b) = ((other.from - @from).dot(direction), (other.to - @from).dot(direction))
  line.has(other.from) and line.has(other.to) and max(a, b) > hair and min(a, b) < length - hair
}

// Walks around a tile whose side is 1.
pub fn outline(sides: Int) -> List<Vec> {
  var corners: List<Vec> = [Vec { x: 0, y: 0 }]
  for at in 0..sides - 1 {
    heading = (360 * F64(at) / F64(sides)).to_radians()
    corners.push(corners[at] + Vec { x: heading.cos(), y: heading.sin() })
  }

  corners
}

pub type Drawn = point(Vec) | line(origin: Vec, direction: Vec) | circle(center: Vec, radius: F64)

pub fn Drawn.is_same(self, other: Drawn) -> Bool {
  match (self, other) {
    (:point(a), :point(b)) => a.is_at(b)
    (:line(_, _), :line(origin, direction)) => @has(origin) and @has(origin + direction)
    (:circle(a, r), :circle(b, s)) => a.is_at(b) and r.is_near(s, hair)
    else => false
  }
}

fn Drawn.has(self, point: Vec) -> Bool {
  match self {
    :point(_) => false
    :line(origin, direction) => (point - origin).dot(direction.left()).abs() < hair
    :circle(center, radius) => (point - center).length().is_near(radius, hair)
  }
}

// Returns the middle of the chord that two curves share, and the way from there to one end.
pub fn shared_chord(first: Drawn, second: Drawn) -> (Vec, Vec) {
  match (first, second) {
    (:line(a, u), :line(b, v)) => (a + u * ((b - a).dot(v.left()) / u.dot(v.left())), u * 0)
    (:line(origin, direction), :circle(center, radius)) => {
      middle = origin + direction * (center - origin).dot(direction)
      (middle, direction * (radius * radius - (middle - center).dot(middle - center)).abs().sqrt())
    }
    (:circle(_, _), :line(_, _)) => shared_chord(second, first)
    (:circle(a, r), :circle(b, s)) => {
      middle = (a + b) / 2 + (b - a) * ((r * r - s * s) / (2 * (b - a).dot(b - a)))
      shared_chord(:line(middle, (b - a).left() / (b - a).length()), first)
    }
    else => panic("a step crosses a point with something")
  }
}

fn crossing(first: Drawn, second: Drawn, which: Str) -> Vec {
  (middle, half) = shared_chord(first, second)
  point = match which {
    "crossing" | "touching" => middle
    "upper" => middle + half * half.y.sign()
    "lower" => middle - half * half.y.sign()
    "right" => middle + half * half.x.sign()
    "left" => middle - half * half.x.sign()
    else => panic("an unknown kind of crossing")
  }

  // The word has to be plain to the eye.
  if which is "upper" | "lower" { expect half.y.abs() > 0.7 * half.length() }
  if which is "left" | "right" { expect half.x.abs() > 0.7 * half.length() }
  expect first.has(point) and second.has(point)
  point
}

pub data Paper {
  is_square: Bool,
  side: F64,
  drawn: Map<Text, Drawn> = Map(),
  used: Set<Text> = Set(),
  painted: List<Stroke> = [],
  opening: F64? = none,
  // For each circle that the compass was set for, the points that it was opened between.
  settings: Map<Text, Stroke> = Map(),
}

pub fn Paper.outline(self) -> List<Vec> {
  outline(if @is_square { 4 } else { 6 })
}

fn Paper.find(edit self, label: Str) -> Drawn {
  expect @drawn.has(label)
  @used.add(label)
  @drawn[label]
}

fn Paper.point(edit self, label: Str) -> Vec {
  :point(point) = @find(label) else panic("a step uses a curve as a point")
  point
}

fn Paper.set_compass(edit self, circle: Str, from: Str, to: Str) -> F64 {
  setting = Stroke { from: @point(from), to: @point(to) }
  radius = (setting.to - setting.from).length()
  @settings[circle] = setting
  @opening = radius
  radius
}

fn Paper.corner(self, place: Str) -> Vec {
  places: List<Str> = if @is_square {
    ["bottom left", "bottom right", "top right", "top left"]
  } else {
    ["bottom left", "bottom right", "rightmost corner", "top right", "top left", "leftmost corner"]
  }

  @outline()[places.find(place) else panic("an unknown corner")]
}

// A length has to be right to its last printed place, as far as an F64 can tell on a huge tile.
fn Paper.measure(self, length: F64, printed: Str) {
  (_, some(fraction)) = printed.cut('.') else panic("a length has no decimal point")
  last_place = F64(0.1).powi(fraction.size)
  expect fraction.size >= 3 and last_place < 1.001e-5 * @side

  slack = 0.5 * last_place + 1e-9 * @side
  expect printed.to_float() is some(number) and (number - length * @side).abs() < slack
}

fn Paper.construct(edit self, words: [Str]) -> Drawn {
  match words {
    ["Mark", _, "at", "the", "tile's", a, b, ..] => :point(@corner("{a} {b}"))
    ["Mark", _, "at", "the", which, ..] => {
      point = crossing(@find(words[words.size - 5]), @find(words[words.size - 3]), which)
      expect not @outline().any(corner => corner.is_at(point))  // Those come with the tile.
      :point(point)
    }
    ["Draw", "line", _, "through", from, "and", to] => {
      span = @point(to) - @point(from)
      :line(@point(from), span / span.length())
    }
    ["Draw", "circle", _, "around", center, "through", to] =>
      :circle(@point(center), @set_compass(words[2], center, to))
    ["Draw", "circle", _, "around", center, "with", "the", "same", "opening"] =>
      :circle(@point(center), @opening else panic("the compass hasn't been set"))
    [
      "Draw",
      "circle",
      _,
      "around",
      center,
      "with",
      "the",
      "compass",
      "opened",
      "from",
      from,
      "to",
      to,
    ] => :circle(@point(center), @set_compass(words[2], from, to))
    else => panic("a step that can't be understood")
  }
}

fn Paper.follow_step(edit self, words: [Str]) {
  if words is ["Paint", "from", from, "to", to] {
    stroke = Stroke { from: @point(from), to: @point(to) }
    expect not @painted.any(other => other.overlaps(stroke))
    return @painted.push(stroke)
  }

  made = @construct(words)
  label = if made is :point(_) { words[1] } else { words[2] }
  expect not @drawn.any((name, other) => name == label or other.is_same(made))
  @drawn[label] = made
  if made is :point(point) {
    @measure(point.x, words[words.size - 2])
    @measure(point.y, words[words.size - 1])
  }
}

const punctuation = ascii_set("(),.:")

fn rows(section: Str) -> List<List<Str>> {
  section.lines()[1..].map(line => line.words().map(word => word.trim_chars(punctuation)))
}

// Returns what was drawn and painted, scaled to a side of 1.
pub fn follow(instructions: Str, side: F64) -> Paper {
  [heading, points, segments, steps] =
    instructions.split_text("\n\n").list() else panic("a section is missing")
  var paper = Paper { is_square: heading.contains("square"), side }
  for at, words in rows(steps) {
    expect words[0] == "{at + 1}"
    paper.follow_step(words[1..])
  }

  expect paper.used.size == paper.drawn.size

  var ends = Set<Text>()
  expect rows(segments).size == paper.painted.size
  for at, words in rows(segments) {
    listed = Stroke { from: paper.point(words[0]), to: paper.point(words[2]) }
    expect listed.is_same(paper.painted[at])
    paper.measure((listed.to - listed.from).length(), words[4])
    ends.add(words[0])
    ends.add(words[2])
  }

  expect rows(points).size == ends.size
  for words in rows(points) {
    expect ends.has(words[0])
    point = paper.point(words[0])
    paper.measure(point.x, words[1])
    paper.measure(point.y, words[2])
  }

  paper
}
