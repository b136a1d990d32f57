// Cuts what the designer marked down to the part that's on the tile.
import ./choice { BadCrossing }
import ./figure { Figure, SamePoint }
import ./geometry { Line }
import ./real { Real, TooClose }
import ./replica { Drifted }
import ./step { Id, Segment }

pub type Mark = segment(Segment) | line(Id)

// A place where a mark has to stop, and how far along its line that is.
data Stop { along: Real, cause: Cause }
type Cause = own_end(Id) | edge(Segment)

pub fn trim_all(edit figure: Figure, marks: [Mark]) -> List<Segment> {
  marks.filter_map(mark => trim(edit figure, mark)) catch failure {
    match failure {
      TooClose(too_close) => fail too_close
      Drifted(drifted) => fail drifted
      SamePoint(_) | BadCrossing(_) =>
        panic("a mark has a length, and crosses the edge that cuts it")
    }
  }
}

// Returns none if the mark misses the tile, or touches it at just one point. Where an edge cuts the
// mark, this constructs the crossing, so that the apprentice has a point to paint to.
fn trim(edit figure: Figure, mark: Mark) -> Segment? {
  (start, end) = try stops(figure, mark)
  from = construct_stop(edit figure, mark, start)
  to = construct_stop(edit figure, mark, end)
  Segment { from, to }
}

fn stops(figure: Figure, mark: Mark) -> (Stop, Stop)? {
  line = mark.geometry(figure)
  var starts = List<Stop>(), ends = List<Stop>()
  if mark is :segment(Segment { from, to }) {
    starts.push(Stop { along: line.along(figure.point(from)), cause: :own_end(from) })
    ends.push(Stop { along: line.along(figure.point(to)), cause: :own_end(to) })
  }

  for edge in figure.edges() {
    border = figure.line_through(edge.from, edge.to)
    if line.meets_at(border) is some(along) {
      stop = Stop { along, cause: :edge(edge) }
      if border.sine_to(line).sign() is :positive { starts.push(stop) } else { ends.push(stop) }
    } else if border.leftward(line.origin).sign() is :negative {
      return none
    }
  }

  // A tie goes to the mark's own end, which needs no more steps.
  var start = starts[0], end = ends[0]
  for stop in starts {
    if stop.along.exceeds(start.along) { start = stop }
  }

  for stop in ends {
    if end.along.exceeds(stop.along) { end = stop }
  }

  if end.along.exceeds(start.along) { (start, end) } else { none }
}

fn Mark.geometry(self, figure: Figure) -> Line {
  Segment { from, to } = match self {
    :segment(segment) => segment
    :line(line) => figure.line_points(line)
  }

  figure.line_through(from, to)
}

fn construct_stop(edit figure: Figure, mark: Mark, stop: Stop) -> Id {
  match stop.cause {
    :own_end(point) => point
    :edge(edge) => {
      marked = match mark {
        :segment(segment) => figure.draw_line(segment.from, segment.to)
        :line(line) => line
      }

      border = figure.draw_line(edge.from, edge.to)
      figure.cross(marked, border, :only)
    }
  }
}
