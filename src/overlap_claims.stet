// The terms that overlap.stet's claims use, and the lemmas for their proof. A segment is
// `marked` before joining, and `painted` after it.
part of overlap

// These two results are optional so that a proof needn't show that the arithmetic returns.
fn line_shape(figure: Figure, segment: Segment) -> Shape? {
  :curve(:line(Line.through(figure.point(segment.from), figure.point(segment.to))))
}

fn place(figure: Figure, guide: Segment, point: Id) -> Real? {
  Line.through(figure.point(guide.from), figure.point(guide.to)).along(figure.point(point))
}

// The segment is on the guide's line.
spec fn lies_along(figure: Figure, guide: Segment, segment: Segment) -> Bool {
  opaque
  segment == guide
    or (line_shape(figure, guide) is some(a)
      and line_shape(figure, segment) is some(b)
      and coincide(a, b))
}

// The painted segment's ends are those of marked segments on the guide's line.
spec fn ends_along(figure: Figure, guide: Segment, marked: [Segment], painted: Segment) -> Bool {
  every end in [painted.from, painted.to] {
    any segment in marked {
      (end == segment.from or end == segment.to) and lies_along(figure, guide, segment)
    }
  }
}

// Along the guide's line, the spot is between the segment's ends, or within `slack` of one.
spec fn passes(figure: Figure, guide: Segment, segment: Segment, spot: Real, slack: Int) -> Bool {
  place(figure, guide, segment.from) is some(a)
    and place(figure, guide, segment.to) is some(b)
    and min(a.units(), b.units()) - slack <= spot.units() <= max(a.units(), b.units()) + slack
}

// The painted segment is on the other's line, and reaches both of its ends, but for rounding error.
spec fn covers(figure: Figure, marked: [Segment], painted: Segment, segment: Segment) -> Bool {
  opaque
  any guide in marked {
    lies_along(figure, guide, segment)
      and ends_along(figure, guide, marked, painted)
      and every end in [segment.from, segment.to] {
        place(figure, guide, end) is some(spot) and passes(figure, guide, painted, spot, noise())
      }
  }
}

// One of the marked segments on the guide's line passes over the spot, but for rounding error.
spec fn is_marked(figure: Figure, guide: Segment, marked: [Segment], spot: Real) -> Bool {
  any segment in marked {
    lies_along(figure, guide, segment) and passes(figure, guide, segment, spot, noise())
  }
}

// Wherever the painted segment passes, so does one of the marked segments on its line.
spec fn is_all_marked(figure: Figure, marked: [Segment], painted: Segment) -> Bool {
  opaque
  any guide in marked { is_marked_along(figure, guide, marked, painted) }
}

spec fn is_marked_along(
  figure: Figure,
  guide: Segment,
  marked: [Segment],
  painted: Segment,
) -> Bool {
  opaque
  ends_along(figure, guide, marked, painted) and every spot: Real {
    if passes(figure, guide, painted, spot, 0) { is_marked(figure, guide, marked, spot) }
  }
}

// The span's numbers are where its two points are, along the guide's line.
spec fn is_placed(figure: Figure, guide: Segment, span: Span) -> Bool {
  place(figure, guide, span.segment.from) == span.start
    and place(figure, guide, span.segment.to) == span.end
}

// The span is the segment, either way round.
spec fn measures(figure: Figure, guide: Segment, span: Span, segment: Segment) -> Bool {
  opaque
  is_placed(figure, guide, span)
    and (span.segment == segment
      or (span.segment.from == segment.to and span.segment.to == segment.from))
}

// Each span stands for one of the marked segments on the guide's line.
spec fn are_measured(figure: Figure, guide: Segment, marked: [Segment], spans: [Span]) -> Bool {
  every span in spans {
    span.order < marked.size
      and span.is_forward()
      and lies_along(figure, guide, marked[span.order])
      and measures(figure, guide, span, marked[span.order])
  }
}

spec fn has_order(spans: [Span], order: Int) -> Bool {
  any span in spans { span.order == order }
}

// Restates the claims of `joined_on_line` about one run, in terms of the figure's points.
proof fn run_matches_marks(
  figure: Figure,
  guide: Segment,
  marked: [Segment],
  spans: [Span],
  run: Span,
) {
  require marked.has(guide), are_measured(figure, guide, marked, spans), run.is_made_of(spans)
  claim is_all_marked(figure, marked, run.segment)
  claim every span in spans {
    if run.reaches(span.start) and run.reaches(span.end) {
      covers(figure, marked, run.segment, marked[span.order])
    }
  }

  prove is_placed(figure, guide, run)
  prove ends_along(figure, guide, marked, run.segment)
  prove every spot: Real {
    if passes(figure, guide, run.segment, spot, 0) { is_marked(figure, guide, marked, spot) }
  } by {
    prove if run.has(spot) {
      any span in spans { span.reaches(spot) }
    }

    prove any span in spans { span.reaches(spot) }
    prove every span in spans {
      if span.reaches(spot) { passes(figure, guide, marked[span.order], spot, noise()) }
    }
  }

  prove is_marked_along(figure, guide, marked, run.segment)
}

proof fn runs_match_marks(
  figure: Figure,
  guide: Segment,
  marked: [Segment],
  spans: [Span],
  runs: [Span],
) {
  require marked.has(guide), are_measured(figure, guide, marked, spans)
  require every run in runs { run.is_made_of(spans) }
  require every span in spans {
    any run in runs { run.reaches(span.start) and run.reaches(span.end) }
  }

  claim every run in runs { is_all_marked(figure, marked, run.segment) }
  claim every span in spans {
    any run in runs { covers(figure, marked, run.segment, marked[span.order]) }
  }

  prove every run in runs {
    is_all_marked(figure, marked, run.segment) and every span in spans {
      if run.reaches(span.start) and run.reaches(span.end) {
        covers(figure, marked, run.segment, marked[span.order])
      }
    }
  } by {
    run_matches_marks(figure, guide, marked, spans, run)
  }
}
