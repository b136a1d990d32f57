// Rearranges a plan's steps, so that the compass is set less often.
import ./opening { Openings }
import ./prune { needed_steps }
import ./step { Id, Segment, Step, all_needed, can_be_followed, each_made_once, is_made }

// The step is one of `steps`, except that a circle may be opened as another of its radius was.
pub spec fn is_among(step: Step, steps: [Step], openings: Openings) -> Bool {
  :circle(center, from, to) = step.action else return steps.has(step)
  (any own in steps {
    own.makes == step.makes and own.action is :circle(middle, _, _) and middle == center
  })
    and any lender in steps {
      lender.action is :circle(_, a, b)
        and a == from
        and b == to
        and openings.get(lender.makes) == openings.get(step.makes)
    }
}

// The step could be carried out in its old place too.
spec fn fits_old_place(step: Step, steps: [Step]) -> Bool {
  every at, own in steps {
    if own.makes == step.makes {
      every input in step.action.inputs() { is_made(steps[..at], input) }
    }
  }
}

// Draws circles of one radius together, and leaves out the steps that only served to set the
// compass again. Those may include circles, so what's left has to be gathered afresh.
pub fn compass_steps(steps: [Step], segments: [Segment], openings: Openings) -> List<Step> {
  proved require can_be_followed(steps, segments) and each_made_once(steps)
  claim can_be_followed(result, segments)
  claim all_needed(result, segments)
  claim each_made_once(result)
  claim every step in result { is_among(step, steps, openings) }

  var remaining = copy steps
  loop {
    // Each round starts from fewer steps, in their old order, that can still be followed.
    invariant can_be_followed(remaining, segments) and each_made_once(remaining)
    invariant every step in remaining { is_among(step, steps, openings) }

    needed = needed_steps(gathered(remaining, openings), segments)
    if needed.size == remaining.size { return needed }

    // A circle that has to set the compass keeps its own points, unless then nothing can go.
    var fewer = needed_steps(with_lent_points(remaining, needed, to_all: false), segments)
    if fewer.size == remaining.size {
      fewer = needed_steps(with_lent_points(remaining, needed, to_all: true), segments)
    }

    remaining = fewer
  }
}

// The step draws a circle with the compass opened between the same two points as for the last one.
pub fn keeps_opening(steps: [Step], at: Size) -> Bool {
  claim result
    == (steps[at].action is :circle(_, from, to) and any last, step in steps[..at] {
      step.action is :circle(_, a, b)
        and a == from
        and b == to
        and every between in steps[last + 1..at] { between.action is not :circle(_, _, _) }
    })

  :circle(_, from, to) = steps[at].action else return false
  for earlier in reverse steps[..at] {
    if earlier.action is :circle(_, a, b) { return a == from and b == to }
  }

  false
}

// Where a circle's own two points aren't needed, gives it those that it has in `needed`. That's
// done just for the circles that keep the opening there, unless `to_all`.
fn with_lent_points(steps: [Step], needed: [Step], to_all: Bool) -> List<Step> {
  proved require can_be_followed(steps, []) and each_made_once(steps)
  proved require every step in needed { fits_old_place(step, steps) }
  claim can_be_followed(result, [])
  claim each_made_once(result)
  claim every step in steps { is_made(result, step.makes) }
  claim every step in result { steps.has(step) or needed.has(step) }

  var places = Map<Id, Size>()
  for at, step in needed { places[step.makes] = at }

  lent = steps.map(step => {
    at = places.get(step.makes) else return step
    has_own_points = step.action.inputs().all(input => places.has(input))
    if not has_own_points and (to_all or keeps_opening(needed, at)) { needed[at] } else { step }
  })

  proof can_stand_in(lent, steps)
  lent
}

proof fn can_stand_in(lent: [Step], steps: [Step]) {
  require can_be_followed(steps, []) and each_made_once(steps) and lent.size == steps.size
  require every at, step in lent { step.makes == steps[at].makes }
  require every at, step in lent { step == steps[at] or fits_old_place(step, steps) }
  claim can_be_followed(lent, [])
  claim each_made_once(lent)
  claim every step in steps { is_made(lent, step.makes) }
}

// The compass was last opened from one point to the other.
data Setting { opening: Size, from: Id, to: Id }

// Brings circles forward to follow an earlier one of their radius. A circle that finds the compass
// already set takes over the two points that set it, and so no longer uses its own.
fn gathered(steps: [Step], openings: Openings) -> List<Step> {
  proved require can_be_followed(steps, []) and each_made_once(steps)
  claim can_be_followed(result, [])
  claim each_made_once(result)
  claim every step in steps { is_made(result, step.makes) }
  claim every step in result {
    is_among(step, steps, openings) and fits_old_place(step, steps)
  }

  prove every j in 0..steps.size {
    every i in 0..j { steps[..j][i].makes != steps[j].makes }
  }

  batches = batches_of(steps, openings)
  var done = List<Step>(), compass: Setting? = none
  for at, step in steps {
    invariant can_be_followed(done, [])
    invariant each_made_once(done)
    invariant every start in 0..at {
      every member in batches[start] { is_made(done, steps[member].makes) }
    }

    invariant every drawn in done {
      any start in 0..at {
        any member in batches[start] { steps[member].makes == drawn.makes }
      }
    }

    invariant every drawn in done { is_among(drawn, steps, openings) }
    invariant every drawn in done { fits_old_place(drawn, steps) }
    invariant if compass is some(setting) {
      is_made(steps[..at], setting.from)
        and is_made(steps[..at], setting.to)
        and any earlier in steps { gives(earlier, setting, openings) }
    }

    prove every earlier in steps[..at] { is_made(done, earlier.makes) }
    if batches[at].is_empty() { continue }
    :circle(_, from, to) = step.action else {
      done.push(step)
      continue
    }

    prove step.action.inputs().has(from) and step.action.inputs().has(to)
    own = Setting { opening: openings[step.makes], from, to }
    setting = if compass is some(last) and last.opening == own.opening { last } else { own }
    prove is_made(steps[..at], setting.from) and is_made(steps[..at], setting.to)
    batch = batches[at].map(member => drawn_with(setting, steps[member]))
    prove every drawn in batch {
      every input in drawn.action.inputs() { is_made(steps[..at], input) }
    }

    proof can_be_appended(done, batch)
    done.append(batch)
    compass = setting
  }

  done
}

proof fn can_be_appended(done: [Step], batch: [Step]) {
  require can_be_followed(done, []) and each_made_once(done)
  require each_made_once(batch)
  require every step in batch { not is_made(done, step.makes) }
  require every step in batch {
    every input in step.action.inputs() { is_made(done, input) }
  }

  claim can_be_followed(done + batch, [])
  claim each_made_once(done + batch)
}

spec fn gives(step: Step, setting: Setting, openings: Openings) -> Bool {
  step.action is :circle(_, from, to)
    and from == setting.from
    and to == setting.to
    and openings.get(step.makes) == setting.opening
}

fn drawn_with(setting: Setting, circle: Step) -> Step {
  :circle(center, _, _) = circle.action else panic("only circles follow a circle")
  Step { ..circle, action: :circle(center, setting.from, setting.to) }
}

// For each step, lists the positions of those that are carried out in its place. A circle joins the
// first batch of its radius that comes after its center is marked, or else starts one.
fn batches_of(steps: [Step], openings: Openings) -> List<List<Size>> {
  claim result.size == steps.size
  claim are_batched(steps.size, result, steps, openings)

  var batches = List<List<Size>>.filled(steps.size, [])
  var made_at = Map<Id, Size>(), starts_by_opening = Map<Size, List<Size>>()
  for at, step in steps {
    invariant batches.size == steps.size and are_batched(at, batches, steps, openings)
    invariant every id, place in made_at { place < at and steps[place].makes == id }
    invariant every opening, starts in starts_by_opening {
      every start in starts {
        start < at
          and steps[start].action is :circle(_, _, _)
          and openings.get(steps[start].makes) == opening
      }
    }

    var place: Size = at
    if step.action is :circle(center, _, _) {
      marked_at = made_at[center]
      edit starts = starts_by_opening.get_or_insert(openings[step.makes], [])
      first = starts.partition_point(start => start <= marked_at)
      if first < starts.size { place = starts[first] } else { starts.push(at) }
    }

    batches[place].push(at)
    made_at[step.makes] = at
  }

  batches
}

// Each of the first `count` steps is listed just once, in its own place or one that it can move to.
spec fn are_batched(count: Int, batches: [List<Size>], steps: [Step], openings: Openings) -> Bool {
  (every at in 0..count {
    any batch in batches { batch.has(at) }
  })
    and (every start, batch in batches {
      every at in batch {
        start <= at < count
          and steps.get(at) is some(step)
          and (at == start or can_follow(step, start, steps, openings))
      }
    })
    and (every start, batch in batches {
      every at in batch {
        every earlier in batches[..start] { not earlier.has(at) }
      }
    })
    and every batch in batches {
      every j in 0..batch.size {
        every i in 0..j { batch[i] < batch[j] }
      }
    }
}

spec fn can_follow(step: Step, start: Int, steps: [Step], openings: Openings) -> Bool {
  steps.get(start) is some(first)
    and first.action is :circle(_, _, _)
    and openings.get(first.makes) == openings.get(step.makes)
    and step.action is :circle(center, _, _)
    and is_made(steps[..start], center)
}
