// Rearranges a plan's steps, so that the compass is set less often.
import ./opening { Openings }
import ./prune { needed_steps }
import ./step { Id, Segment, Step }

// Draws circles of one radius together, and leaves out the steps that only served to set the
// compass again. Those may include circles, so what's left has to be gathered afresh.
pub fn compass_steps(steps: [Step], segments: [Segment], openings: Openings) -> List<Step> {
  var remaining = copy steps
  loop {
    needed = needed_steps(gathered(remaining, openings), segments)
    if needed.size == remaining.size { return needed }

    // A circle that has to set the compass keeps its own points, unless then nothing can go.
    var fewer = needed_steps(with_lent_points(remaining, needed, to_all: false), segments)
    if fewer.size == remaining.size {
      fewer = needed_steps(with_lent_points(remaining, needed, to_all: true), segments)
    }

    remaining = fewer
  }
}

// The step draws a circle with the compass opened between the same two points as for the last one.
pub fn keeps_opening(steps: [Step], at: Size) -> Bool {
  :circle(_, from, to) = steps[at].action else return false
  for earlier in reverse steps[..at] {
    if earlier.action is :circle(_, a, b) { return a == from and b == to }
  }

  false
}

// Where a circle's own two points aren't needed, gives it those that it has in `needed`. That's
// done just for the circles that keep the opening there, unless `to_all`.
fn with_lent_points(steps: [Step], needed: [Step], to_all: Bool) -> List<Step> {
  var places = Map<Id, Size>()
  for at, step in needed { places[step.makes] = at }

  steps.map(step => {
    at = places.get(step.makes) else return step
    has_own_points = step.action.inputs().all(input => places.has(input))
    if not has_own_points and (to_all or keeps_opening(needed, at)) { needed[at] } else { step }
  })
}

// The compass was last opened from one point to the other.
data Setting { opening: Size, from: Id, to: Id }

// Brings circles forward to follow an earlier one of their radius. A circle that finds the compass
// already set takes over the two points that set it, and so no longer uses its own.
fn gathered(steps: [Step], openings: Openings) -> List<Step> {
  batches = batches_of(steps, openings)
  var done = List<Step>(), compass: Setting? = none
  for at, step in steps {
    if step.action is not :circle(_, _, _) { done.push(step) }
    :circle(_, from, to) = step.action else continue
    opening = openings[step.makes]
    for member in batches[at] {
      :circle(center, _, _) = steps[member].action else panic("a batch has only circles")
      setting = if compass is some(last) and last.opening == opening {
        last
      } else {
        Setting { opening, from, to }
      }

      done.push(Step {
        makes: steps[member].makes,
        action: :circle(center, setting.from, setting.to),
      })

      compass = setting
    }
  }

  done
}

// For each step, lists the positions of the circles that are drawn in its place. A circle joins the
// first batch of its radius that comes after its center is marked, or else starts one.
fn batches_of(steps: [Step], openings: Openings) -> List<List<Size>> {
  var batches = List<List<Size>>.filled(steps.size, [])
  var made_at = Map<Id, Size>(), starts_by_opening = Map<Size, List<Size>>()
  for at, step in steps {
    if step.action is :circle(center, _, _) {
      edit starts = starts_by_opening.get_or_insert(openings[step.makes], [])
      first = starts.partition_point(start => start <= made_at[center])
      if first == starts.size { starts.push(at) }
      batches[starts[first]].push(at)
    }

    made_at[step.makes] = at
  }

  batches
}
