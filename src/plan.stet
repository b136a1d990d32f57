// What the apprentice is told to draw and to paint.
import ./compass { compass_steps }
import ./figure { Figure }
import ./merge { merged_segments, merged_steps, restates }
import ./opening { Radius, openings_of }
import ./prune { needed_steps }
import ./real { noise }
import ./step {
  Id, Segment, Step, all_needed, can_be_followed, each_listed_once, each_made_once, is_listed,
  is_made,
}

pub type Plan {
  pub readonly steps: List<Step>,
  pub readonly segments: List<Segment>,
  keeps_compass: Bool = false,
}
  claim can_be_followed(@steps, @segments)
  claim all_needed(@steps, @segments)
  claim each_made_once(@steps)
  claim each_listed_once(@segments)

// Takes the segments once they have been trimmed, and those that overlap have been joined.
pub fn Plan.new(figure: Figure, joined: [Segment]) -> Plan {
  require every segment in joined {
    segment.from < figure.steps.size and segment.to < figure.steps.size
  }

  // Each step is one that the design made.
  claim every planned in result.steps {
    any step in figure.steps { restates(planned, step, figure.atlas.originals) }
  }

  // A corner comes with the tile, so it's never constructed.
  claim every planned in result.steps {
    if figure.corners.has(planned.makes) { planned.action is :corner(_) }
  }

  // The plan lists the segments that it was given, and no others.
  claim every listed in result.segments {
    any segment in joined {
      listed.from == figure.atlas.originals[segment.from]
        and listed.to == figure.atlas.originals[segment.to]
    }
  }

  claim every segment in joined {
    is_listed(
      result.segments,
      figure.atlas.originals[segment.from],
      figure.atlas.originals[segment.to],
    )
  }

  prove every at, step in figure.steps {
    every input in step.action.inputs() { figure.steps[..at][input].makes == input }
  }

  prove every segment in joined {
    figure.steps[segment.from].makes == segment.from
      and figure.steps[segment.to].makes == segment.to
  }

  // Pruning comes first, or a dead end that happened on a needed point would become the way to
  // construct it. It comes last too, since a step that's merged away leaves others unused.
  // The corners are exempt at first, so that a crossing that falls on one is merged into it.
  candidates = figure.steps[..figure.corners.size] + needed_steps(figure.steps, joined)
  merged = merged_steps(candidates, figure.atlas.originals)
  segments = merged_segments(joined, figure.atlas.originals)
  Plan { steps: needed_steps(merged, segments), segments }
}

// Returns the plan with circles of one radius drawn together.
pub fn Plan.keeping_compass(self, figure: Figure) -> Plan {
  claim if succeeds { result.segments == @segments }
  claim if succeeds {
    every step in result.steps { makes_same_shape(step, @steps, figure) }
  }

  steps = compass_steps(@steps, @segments, openings_of(@radii(figure)))
  Plan { steps, segments: copy @segments, keeps_compass: true }
}

// The step is one of `plain`. Or it draws one of their circles around the same center, and opens
// the compass as they do for a circle of the same radius.
spec fn makes_same_shape(step: Step, plain: [Step], figure: Figure) -> Bool {
  :circle(center, from, to) = step.action else return plain.has(step)
  (any own in plain {
    own.makes == step.makes and own.action is :circle(middle, _, _) and middle == center
  })
    and any lender in plain {
      lender.action is :circle(_, a, b)
        and a == from
        and b == to
        and have_same_radius(lender.makes, step.makes, figure)
    }
}

spec fn have_same_radius(first: Id, second: Id, figure: Figure) -> Bool {
  figure.atlas.shapes.get(first) is some(:curve(:circle(a)))
    and figure.atlas.shapes.get(second) is some(:curve(:circle(b)))
    and (a.radius.units() - b.radius.units()).abs() < noise()
}

fn Plan.radii(self, figure: Figure) -> List<Radius> {
  claim every step in @steps {
    if step.action is :circle(_, _, _) {
      any radius in result { radius.circle == step.makes }
    }
  }

  claim every radius in result {
    figure.atlas.shapes.get(radius.circle) is some(:curve(:circle(circle)))
      and circle.radius == radius.length
  }

  var radii = List<Radius>()
  for step in @steps {
    if step.action is not :circle(_, _, _) { continue }
    :circle(circle) = figure.curve(step.makes) else panic("the plan was made from this figure")
    radii.push(Radius { circle: step.makes, length: circle.radius })
  }

  radii
}

// The apprentice is told to leave the compass as it is for this step.
pub fn Plan.has_same_opening(self, at: Size) -> Bool {
  @keeps_compass and compass.keeps_opening(@steps, at)
}
