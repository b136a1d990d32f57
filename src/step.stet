// What depends on what in a construction, with the geometry left out.

// Stands for a point, a line or a circle.
pub type Id = Size

pub type Action =
  | corner(Size)
  | line(from: Id, to: Id)
  | circle(center: Id, from: Id, to: Id)  // The compass is opened from one point to the other.
  | crossing(first: Id, second: Id)

pub data Step { makes: Id, action: Action }

pub fn Action.inputs(self) -> List<Id> {
  match self {
    :corner(_) => []
    :line(from, to) => [from, to]
    :circle(center, from, to) => [center, from, to]
    :crossing(first, second) => [first, second]
  }
}

// A stretch to paint, between two points.
pub data Segment { from: Id, to: Id }
