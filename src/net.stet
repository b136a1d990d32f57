// The painted segments and the tile's edges, cut into pieces at each point where they meet.
import ./atlas { Atlas }
import ./geometry { Line, Point }
import ./nearby { Bounds, Nearby }
import ./real { Real }
import ./stroke { Pin, Stroke }

// A point where pieces end. It's a position in `Net.knots`.
pub type Knot = Size

// One direction along a piece.
pub data Edge { from: Knot, to: Knot }

pub type Net {
  pub readonly knots: List<Pin>,
  // Piece n has edge 2n, which runs the way that its stroke does, and edge 2n + 1, which runs back.
  pub readonly edges: List<Edge>,
  strokes: List<Stroke>,  // The painted ones come first, and then the tile's edges.
  painted_count: Size,
  stroke_of_piece: List<Size>,
  pieces: Nearby,
}

// The painted strokes have to be on the tile, and mustn't share a stretch with each other.
pub fn Net.new(corners: [Point], painted: [Stroke]) -> Net {
  rim = List.filled_by(corners.size, at => Stroke(corners[at], corners[(at + 1) % corners.size]))
  strokes = painted + rim
  var knotting = Knotting {}
  for stroke in strokes { knotting.add_stroke(stroke) }
  knotting.tie_ends_to(rim, first: painted.size)
  knotting.tie_meetings(painted)

  knots = take knotting.knots
  var edges = List<Edge>(), stroke_of_piece = List<Size>(), joined = Set<(Knot, Knot)>()
  for number, on_stroke in knotting.knots_on {
    var stops = on_stroke.map(knot => (knot, strokes[number].line.along(knots[knot].point)))
    stops.sort_with((a, b) => a.1.sorts_before(b.1))
    for at in 1..stops.size {
      // Where a segment is painted along the tile's edge, they're one piece.
      (from, to) = (stops[at - 1].0, stops[at].0)
      if joined.has((min(from, to), max(from, to))) { continue }
      joined.add((min(from, to), max(from, to)))
      edges.extend([Edge { from, to }, Edge { from: to, to: from }])
      stroke_of_piece.push(number)
    }
  }

  pieces = Nearby(edges.chunks(2).map(both => knots[both[0].from].bounds_to(knots[both[0].to])))
  Net { knots, edges, strokes, painted_count: painted.size, stroke_of_piece, pieces }
}

// Which knots are on which strokes.
type Knotting {
  atlas: Atlas = Atlas(),
  knot_of_original: Map<Size, Knot> = Map(),
  knots: List<Pin> = [],
  knots_on: List<List<Knot>> = [],
  strokes_at: List<List<Size>> = [],
}

fn Knotting.knot_at(edit self, point: Point) -> Knot {
  id = @atlas.add(:point(point))
  @knot_of_original.get_or_insert_by(@atlas.originals[id], () => {
    @knots.push(Pin(point))
    @strokes_at.push([])
    @knots.size - 1
  })
}

fn Knotting.tie(edit self, stroke: Size, knot: Knot) {
  if @strokes_at[knot].has(stroke) { return }
  @strokes_at[knot].push(stroke)
  @knots_on[stroke].push(knot)
}

fn Knotting.add_stroke(edit self, stroke: Stroke) {
  @knots_on.push([])
  for end in [stroke.from, stroke.to] { @tie(@knots_on.size - 1, @knot_at(end.point)) }
}

// A painted stroke can only reach the tile's edge with its ends.
fn Knotting.tie_ends_to(edit self, rim: [Stroke], first: Size) {
  for at, border in rim {
    for knot in 0..@knots.size {
      if border.side_of(@knots[knot]) is :zero { @tie(first + at, knot) }
    }
  }
}

fn Knotting.tie_meetings(edit self, painted: [Stroke]) {
  nearby = Nearby(painted.map(stroke => stroke.bounds()))

  // Two strokes meet only once. Without this, each pair at a star's center would find it anew.
  var last_met = List<Size?>.filled(@knots_on.size, none)
  for number, stroke in painted {
    for knot in @knots_on[number] {
      for other in @strokes_at[knot] { last_met[other] = number }
    }

    for other in nearby.overlapping(stroke.bounds()) {
      if other < number or last_met[other] == number { continue }
      knot = @knot_at(stroke.meeting(painted[other]) else continue)
      @tie(number, knot)
      @tie(other, knot)
      for through in @strokes_at[knot] { last_met[through] = number }
    }
  }
}

pub fn reverse_of(edge: Size) -> Size {
  if edge % 2 == 0 { edge + 1 } else { edge - 1 }
}

pub fn Net.is_painted(self, edge: Size) -> Bool { @stroke_of_piece[edge / 2] < @painted_count }

fn Net.stroke_of(self, edge: Size) -> read Stroke { @strokes[@stroke_of_piece[edge / 2]] }

pub fn Net.are_parallel(self, edge: Size, other: Size) -> Bool {
  @stroke_of(edge).line.sine_to(@stroke_of(other).line).is_zero()
}

pub fn Net.is_on_tile(self, point: Point) -> Bool {
  @strokes[@painted_count..].all(border => border.line.leftward(point).sign() is not :negative)
}

// The edges that a point is on, and those of the rest that a ray from it to the left crosses.
pub data Sight { under: List<Size> = [], crossed: List<Size> = [] }

pub fn Net.sight_from(self, pin: Pin) -> Sight {
  var sight = Sight {}
  for piece in @pieces.overlapping(Bounds { ..pin.bounds_to(pin), left: -F64.infinity() }) {
    both: [Size; 2] = [2 * piece, 2 * piece + 1]
    Edge { from, to } = @edges[both[0]]
    (start, end, point) = (@knots[from].point, @knots[to].point, pin.point)
    stroke = @stroke_of(both[0])
    side = stroke.side_of(pin)
    if side is :zero and is_between(stroke.line, start, point, end) {
      sight.under.extend(both)
      continue
    }

    // Rounding error may put a knot that's level with the ray above it or below it. Either will
    // do, since it's the same for all of that knot's pieces.
    rises = point.y.sorts_before(end.y)
    if rises == point.y.sorts_before(start.y) { continue }
    is_crossed = match side {
      :negative => rises
      :positive => not rises
      :zero => start.x.sorts_before(point.x)
    }

    if is_crossed { sight.crossed.extend(both) }
  }

  sight
}

fn is_between(line: Line, start: Point, point: Point, end: Point) -> Bool {
  along = line.along(point)
  not line.along(start).exceeds(along) and not along.exceeds(line.along(end))
}

// For each edge, returns the one that goes on around whatever is to its left.
pub fn Net.successors(self) -> List<Size> {
  headings = @strokes.map(stroke => {
    [heading(stroke.line.direction), heading(stroke.line.direction.times(Real(-1)))]
  })

  var leaving = List.filled(@knots.size, List<Size>())
  for number, edge in @edges { leaving[edge.from].push(number) }

  var next = List<Size>.filled(@edges.size, 0)
  for edges in leaving {
    turns = edges.map(edge => headings[@stroke_of_piece[edge / 2]][edge % 2])
    fan = turns.sorted_indexes((a, b) => a.sorts_before(b)).map(at => edges[at])
    for at, edge in fan { next[reverse_of(fan[(at + 1) % fan.size])] = edge }
  }

  next
}

// Grows from -1 to 3 as a direction turns counterclockwise from due right. Unlike a cosine, it
// tells close directions apart equally well all the way around.
fn heading(direction: Point) -> Real {
  rightward = direction.x.over(direction.x.abs().plus(direction.y.abs()))
  if direction.y.sorts_before(Real(0)) { Real(2).plus(rightward) } else { rightward.negated() }
}
