// All that a run has constructed. It starts with the tile's corners, and the compass and the ruler
// are the only ways to add to it.
//
// A shape that's constructed twice gets two steps, since it's too early to know which the pattern
// will need. The plan merges them.
import ./atlas { Atlas, Shape }
import ./choice { Choice, chosen_crossing }
import ./geometry { Circle, Curve, Line, Point }
import ./replica { Replica }
import ./step { Action, Id, Segment, Step }
import ./tile { Tile }

pub type Figure {
  pub readonly tile: Tile,
  pub readonly corners: List<Id> = [],
  pub readonly steps: List<Step> = [],
  pub readonly atlas: Atlas,
  replica: Replica,
}
  claim @atlas.shapes.size == @steps.size
  claim every at, step in @steps { step.makes == at }
  claim every at, step in @steps {
    every input in step.action.inputs() { input < at }
  }
  // The corners come first.
  claim @corners.size <= @steps.size
  claim every at, corner in @corners { corner == at and @steps[at].action is :corner(_) }
  // Carrying out a step gives the shape that's recorded for it.
  claim every at, step in @steps { draws(step.action, @atlas.shapes[at], @atlas.shapes, @tile) }

spec fn draws(action: Action, shape: Shape, shapes: [Shape], tile: Tile) -> Bool {
  match (action, shape) {
    (:corner(number), :point(point)) =>
      tile.corners().get(number) is some(corner) and corner.point == point
    (:line(from, to), :curve(:line(line))) => shapes.get(from) is some(:point(a))
      and shapes.get(to) is some(:point(b))
      and line == Line.through(a, b)
    (:circle(center, from, to), :curve(:circle(circle))) => shapes.get(center)
        is some(:point(middle))
      and shapes.get(from) is some(:point(a))
      and shapes.get(to) is some(:point(b))
      and circle.center == middle
      and circle.radius == a.distance_to(b)
    (:crossing(first, second), :point(point)) => shapes.get(first) is some(:curve(a))
      and shapes.get(second) is some(:curve(b))
      and geometry.crossings(a, b) returns found
      and found.has(point)
    else => false
  }
}

// Two points coincide where they had to give a direction or a length.
pub data SamePoint {}

pub fn Figure.new(tile: Tile) -> Figure {
  var figure = Figure { tile, atlas: Atlas(), replica: Replica() }
  for number, corner in tile.corners() {
    id = figure.record(:corner(number), :point(corner.point))
    figure.corners.push(id)
  }

  figure
}

pub fn Figure.draw_line(edit self, from: Id, to: Id) -> Id {
  @record(:line(from, to), :curve(:line(@line_through(from, to))))
}

pub fn Figure.draw_circle(edit self, center: Id, from: Id, to: Id) -> Id {
  if @coincide(from, to) { fail SamePoint {} }
  circle = Circle { center: @point(center), radius: @point(from).distance_to(@point(to)) }
  @record(:circle(center, from, to), :curve(:circle(circle)))
}

pub fn Figure.cross(edit self, first: Id, second: Id, choice: Choice) -> Id {
  point = chosen_crossing(@curve(first), @curve(second), choice)
  @record(:crossing(first, second), :point(point))
}

fn Figure.record(edit self, action: Action, take shape: Shape) -> Id {
  proved require every input in action.inputs() { input < @steps.size }
  proved require draws(action, shape, @atlas.shapes, @tile)

  @replica.follow(action, shape)
  id = @atlas.add(shape)
  @steps.push(Step { makes: id, action })
  id
}

// Works out a line without drawing it.
pub fn Figure.line_through(self, from: Id, to: Id) -> Line {
  if @coincide(from, to) { fail SamePoint {} }
  Line.through(@point(from), @point(to))
}

pub fn Figure.coincide(self, first: Id, second: Id) -> Bool {
  @atlas.originals[first] == @atlas.originals[second]
}

pub fn Figure.shape(self, id: Id) -> read Shape { @atlas.shapes[id] }

pub fn Figure.point(self, id: Id) -> read Point {
  :point(point) = @shape(id) else panic("callers know which ids are points")
  point
}

pub fn Figure.curve(self, id: Id) -> read Curve {
  :curve(curve) = @shape(id) else panic("callers know which ids are curves")
  curve
}

// Returns the points that a line was drawn through.
pub fn Figure.line_points(self, id: Id) -> Segment {
  :line(from, to) = @steps[id].action else panic("callers know which ids are lines")
  Segment { from, to }
}

// The tile is to the left of each edge.
pub fn Figure.edges(self) -> List<Segment> {
  List.filled_by(@corners.size, at => Segment {
    from: @corners[at],
    to: @corners[(at + 1) % @corners.size],
  })
}
