// What depends on what in a construction, with the geometry left out.

// Stands for a point, a line or a circle.
pub type Id = Size

pub type Action =
  | corner(Size)
  | line(from: Id, to: Id)
  | circle(center: Id, from: Id, to: Id)  // The compass is opened from one point to the other.
  | crossing(first: Id, second: Id)

pub data Step { makes: Id, action: Action }

pub fn Action.inputs(self) -> List<Id> {
  // The plan's claims go by this list, so it mustn't leave out anything that the action names.
  claim every id: Id { result.has(id) == @names(id) }

  match self {
    :corner(_) => []
    :line(from, to) => [from, to]
    :circle(center, from, to) => [center, from, to]
    :crossing(first, second) => [first, second]
  }
}

spec fn Action.names(self, id: Id) -> Bool {
  match self {
    :corner(_) => false
    :line(a, b) | :crossing(a, b) => id == a or id == b
    :circle(a, b, c) => id == a or id == b or id == c
  }
}

// A stretch to paint, between two points.
pub data Segment { from: Id, to: Id }

pub spec fn is_made(steps: [Step], id: Id) -> Bool {
  any step in steps { step.makes == id }
}

// Each step uses only what earlier ones made, and each segment ends at points that were made.
pub spec fn can_be_followed(steps: [Step], segments: [Segment]) -> Bool {
  (every at, step in steps {
    every input in step.action.inputs() { is_made(steps[..at], input) }
  }) and every segment in segments { is_made(steps, segment.from) and is_made(steps, segment.to) }
}

pub spec fn is_used(id: Id, steps: [Step], segments: [Segment]) -> Bool {
  (any step in steps { step.action.inputs().has(id) })
    or any segment in segments { segment.from == id or segment.to == id }
}

// Without any one of the steps, a later step or a segment would lack something.
pub spec fn all_needed(steps: [Step], segments: [Segment]) -> Bool {
  every at, step in steps { is_used(step.makes, steps[at + 1..], segments) }
}

pub spec fn each_made_once(steps: [Step]) -> Bool {
  every at, step in steps { not is_made(steps[..at], step.makes) }
}

pub spec fn is_listed(segments: [Segment], a: Id, b: Id) -> Bool {
  any segment in segments {
    (segment.from == a and segment.to == b) or (segment.from == b and segment.to == a)
  }
}

pub spec fn each_listed_once(segments: [Segment]) -> Bool {
  every at, segment in segments { not is_listed(segments[..at], segment.from, segment.to) }
}
