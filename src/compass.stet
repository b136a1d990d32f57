// Rearranges a plan's steps, so that the compass is set less often.
import ./opening { Openings }
import ./step { Id, Step }

// The compass was last opened from one point to the other.
data Setting { opening: Size, from: Id, to: Id }

// Brings circles forward to follow an earlier one of their radius. A circle that finds the compass
// already set takes over the two points that set it, and so no longer uses its own.
fn gathered(steps: [Step], openings: Openings) -> List<Step> {
  batches = batches_of(steps, openings)
  var done = List<Step>(), compass: Setting? = none
  for at, step in steps {
    if step.action is not :circle(_, _, _) { done.push(step) }
    :circle(_, from, to) = step.action else continue
    opening = openings[step.makes]
    for member in batches[at] {
      :circle(center, _, _) = steps[member].action else panic("a batch has only circles")
      setting = if compass is some(last) and last.opening == opening {
        last
      } else {
        Setting { opening, from, to }
      }

      done.push(Step {
        makes: steps[member].makes,
        action: :circle(center, setting.from, setting.to),
      })

      compass = setting
    }
  }

  done
}

// For each step, lists the positions of the circles that are drawn in its place. A circle joins the
// first batch of its radius that comes after its center is marked, or else starts one.
fn batches_of(steps: [Step], openings: Openings) -> List<List<Size>> {
  var batches = List<List<Size>>.filled(steps.size, [])
  var made_at = Map<Id, Size>(), starts_by_opening = Map<Size, List<Size>>()
  for at, step in steps {
    if step.action is :circle(center, _, _) {
      edit starts = starts_by_opening.get_or_insert(openings[step.makes], [])
      first = starts.partition_point(start => start <= made_at[center])
      if first == starts.size { starts.push(at) }
      batches[starts[first]].push(at)
    }

    made_at[step.makes] = at
  }

  batches
}
