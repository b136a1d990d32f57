// Joins segments that share a stretch, which would otherwise get two coats of paint.
//
// The first segment on each line is that line's guide, and all of them are measured along it.
part overlap_claims

import ./atlas { Atlas, Shape, coincide }
import ./figure { Figure }
import ./geometry { Line }
import ./real { Real, noise }
import ./span { Span, joined_on_line }
import ./step { Id, Segment }

// Segments that only meet end to end stay separate. Each has to have some length, as trimmed ones
// do.
pub fn joined(figure: Figure, segments: [Segment]) -> List<Segment> {
  // No stretch is lost.
  claim if succeeds {
    every segment in segments {
      any painted in result { covers(figure, segments, painted, segment) }
    }
  }

  // None is invented.
  claim if succeeds {
    every painted in result { is_all_marked(figure, segments, painted) }
  }

  by_guide = spans_by_guide(figure, segments)
  var runs = List<Span>()
  for guide, on_line in by_guide {
    // Both claims hold of the lines that are done.
    invariant every run in runs { is_all_marked(figure, segments, run.segment) }
    invariant every done, spans in by_guide {
      _rest.has(done) or every span in spans {
        any run in runs { covers(figure, segments, run.segment, segments[span.order]) }
      }
    }

    line_runs = joined_on_line(on_line)
    proof runs_match_marks(figure, segments[guide], segments, on_line, line_runs)
    runs.append(line_runs)
  }

  prove every at in 0..segments.size {
    any run in runs { covers(figure, segments, run.segment, segments[at]) }
  }

  runs.sorted_by(run => run.order).map(run => run.segment)
}

fn spans_by_guide(figure: Figure, segments: [Segment]) -> Map<Size, List<Span>> {
  claim if succeeds {
    every guide, spans in result {
      guide < segments.size and are_measured(figure, segments[guide], segments, spans)
    }
  }

  claim if succeeds {
    every at in 0..segments.size {
      any _, spans in result { has_order(spans, at) }
    }
  }

  guides = guides_of(figure, segments)
  var groups = Map<Size, List<Span>>()
  for order, guide in guides {
    invariant every at in 0..order {
      groups.get(guides[at]) is some(spans) and has_order(spans, at)
    }

    next = measured(figure, order, segments[order], segments[guide])
    groups.get_or_insert(guide, []).push(next)
  }

  groups
}

// Returns the position of each segment's guide.
fn guides_of(figure: Figure, segments: [Segment]) -> List<Size> {
  claim if succeeds {
    result.size == segments.size and every at, guide in result {
      guide <= at and lies_along(figure, segments[guide], segments[at])
    }
  }

  var lines = Atlas()
  for at, segment in segments {
    invariant lines.shapes.size == at
    invariant every id, shape in lines.shapes { line_shape(figure, segments[id]) == shape }

    _ = lines.add(:curve(:line(line_of(figure, segment))))
  }

  lines.originals
}

fn line_of(figure: Figure, segment: Segment) -> Line {
  Line.through(figure.point(segment.from), figure.point(segment.to))
}

// Turns the segment to run the same way as `guide`, which is on the same line.
fn measured(figure: Figure, order: Size, segment: Segment, guide: Segment) -> Span {
  claim if succeeds {
    result.order == order and result.is_forward() and measures(figure, guide, result, segment)
  }

  line = line_of(figure, guide)
  (from, to) = (line.along(figure.point(segment.from)), line.along(figure.point(segment.to)))
  if to.exceeds(from) { return Span { order, segment, start: from, end: to } }
  Span { order, segment: Segment { from: segment.to, to: segment.from }, start: to, end: from }
}
