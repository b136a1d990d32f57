// Joins segments that share a stretch, which would otherwise get two coats of paint.
import ./atlas { Atlas }
import ./figure { Figure }
import ./geometry { Line }
import ./real { Real }
import ./step { Id, Segment }

// A segment, with its ends measured along its line. `order` is its place among the marks.
data Span { order: Size, segment: Segment, start: Real, end: Real }

// Segments that only meet end to end stay separate. Each has to have some length, as trimmed ones
// do.
pub fn joined(figure: Figure, segments: [Segment]) -> List<Segment> {
  var lines = Atlas(), spans_by_line = Map<Id, List<Span>>()
  for order, segment in segments {
    id = lines.add(:curve(:line(line_of(figure, segment))))
    first = lines.originals[id]
    spans_by_line.get_or_insert(first, []).push(measured(figure, order, segment, segments[first]))
  }

  spans = spans_by_line.values().flat_map(on_line => joined_on_line(on_line))
  spans.sorted_by(span => span.order).map(span => span.segment)
}

fn line_of(figure: Figure, segment: Segment) -> Line {
  Line.through(figure.point(segment.from), figure.point(segment.to))
}

// Turns the segment to run the same way as `guide`, which is on the same line.
fn measured(figure: Figure, order: Size, segment: Segment, guide: Segment) -> Span {
  line = line_of(figure, guide)
  (from, to) = (line.along(figure.point(segment.from)), line.along(figure.point(segment.to)))
  if to.exceeds(from) { return Span { order, segment, start: from, end: to } }
  Span { order, segment: Segment { from: segment.to, to: segment.from }, start: to, end: from }
}

fn joined_on_line(take spans: List<Span>) -> List<Span> {
  spans.sort_with((a, b) => a.start.sorts_before(b.start))
  var runs = List<Span>()
  for span in spans {
    if edit runs.last() is some(run) and run.end.exceeds(span.start) {
      run.order = min(run.order, span.order)
      if span.end.exceeds(run.end) {
        run.end = span.end
        run.segment.to = span.segment.to
      }
    } else {
      runs.push(span)
    }
  }

  runs
}
