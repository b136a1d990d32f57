// Stretches of one line, and how those that overlap are joined.
import ./real { Real, noise }
import ./step { Segment }

// A segment, with its ends measured along its line. `order` is its place among the marks.
pub data Span { order: Size, segment: Segment, start: Real, end: Real }

pub spec fn Span.is_forward(self) -> Bool { @start.units() < @end.units() + noise() }

pub spec fn Span.has(self, spot: Real) -> Bool { @start.units() <= spot.units() <= @end.units() }

// Like `has`, but allows for rounding error.
pub spec fn Span.reaches(self, spot: Real) -> Bool {
  @start.units() - noise() < spot.units() < @end.units() + noise()
}

// It starts as one of the spans does, ends as one does, and bridges no gap between them.
pub spec fn Span.is_made_of(self, spans: [Span]) -> Bool {
  @is_forward()
    and (any span in spans { span.start == @start and span.segment.from == @segment.from })
    and (any span in spans { span.end == @end and span.segment.to == @segment.to })
    and every spot: Real {
      if @has(spot) {
        any span in spans { span.has(spot) }
      }
    }
}

pub fn joined_on_line(take spans: List<Span>) -> List<Span> {
  proved require every span in spans { span.is_forward() }
  claim if succeeds {
    every span in old spans {
      any run in result { run.reaches(span.start) and run.reaches(span.end) }
    }
  }

  claim if succeeds {
    every run in result { run.is_made_of(old spans) }
  }

  // No two runs share more than rounding error.
  claim if succeeds {
    every at, run in result {
      every earlier in result[..at] { earlier.end.units() < run.start.units() + noise() }
    }
  }

  spans.sort_with((a, b) => a.start.sorts_before(b.start))
  var runs = List<Span>()
  prove every j in 0..spans.size {
    every i in 0..j { spans[i].start.units() <= spans[j].start.units() }
  }

  for at, span in spans {
    invariant every made in runs {
      every later in spans[at..] { made.start.units() <= later.start.units() }
    }

    invariant every done in spans[..at] {
      any made in runs { made.reaches(done.start) and made.reaches(done.end) }
    }

    invariant every made in runs { made.is_made_of(old spans) }

    prove (old spans).has(span)
    if edit runs.last() is some(run) and run.end.exceeds(span.start) {
      run.order = min(run.order, span.order)
      if span.end.exceeds(run.end) {
        run.end = span.end
        run.segment.to = span.segment.to
      }
    } else {
      runs.push(span)
    }
  }

  runs
}
