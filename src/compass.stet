// Rearranges a plan's steps, so that the compass is set less often.
part compass_claims

import ./opening { Openings }
import ./prune { needed_steps }
import ./step { Id, Segment, Step, all_needed, can_be_followed, each_made_once, is_made }

// Draws circles of one radius together, and leaves out the steps that only served to set the
// compass again. Those may include circles, so what's left has to be gathered afresh.
//
// A circle's own points are the two that it's opened between in `steps`. When it's gathered behind
// another circle, it takes over the two that set the compass, which are its lent points. Each round
// goes back to the old order, where a circle has to be given its lent points before its own can go.
pub fn compass_steps(steps: [Step], segments: [Segment], openings: Openings) -> List<Step> {
  proved require can_be_followed(steps, segments) and each_made_once(steps)
  claim can_be_followed(result, segments)
  claim all_needed(result, segments)
  claim each_made_once(result)
  claim every step in result { is_among(step, steps, openings) }

  var remaining = copy steps
  loop {
    // Each round starts from fewer steps, in their old order, that can still be followed.
    invariant can_be_followed(remaining, segments) and each_made_once(remaining)
    invariant every step in remaining { is_among(step, steps, openings) }

    needed = needed_steps(gathered(remaining, openings), segments)
    if needed.size == remaining.size { return needed }

    // The first try lends points only to the circles that find the compass already set. A circle
    // whose lender wasn't needed has to set the compass itself, and so keeps its own points.
    var fewer = needed_steps(with_lent_points(remaining, needed, :same_opening), segments)

    // The second try is for when those points need all that could have gone, as when they were
    // measured from the lender. Now every circle borrows, which leaves only steps that `needed`
    // has. That's fewer than `remaining`, so each round drops at least one step, and the loop ends.
    if fewer.size == remaining.size {
      fewer = needed_steps(with_lent_points(remaining, needed, :any_circle), segments)
    }

    remaining = fewer
  }
}

// The step draws a circle with the compass opened between the same two points as for the last one.
pub fn keeps_opening(steps: [Step], at: Size) -> Bool {
  claim result
    == (steps[at].action is :circle(_, from, to) and any last, step in steps[..at] {
      step.action is :circle(_, a, b)
        and a == from
        and b == to
        and every between in steps[last + 1..at] { between.action is not :circle(_, _, _) }
    })

  :circle(_, from, to) = steps[at].action else return false
  for earlier in reverse steps[..at] {
    if earlier.action is :circle(_, a, b) { return a == from and b == to }
  }

  false
}

// The circles that may take their lent points: those that find the compass already set, or all.
type Borrowers = same_opening | any_circle

// Keeps the order of `steps`. Each borrower whose own points aren't both in `needed` gets the two
// that it has there.
fn with_lent_points(steps: [Step], needed: [Step], borrowers: Borrowers) -> List<Step> {
  proved require can_be_followed(steps, []) and each_made_once(steps)
  proved require every step in needed { fits_old_place(step, steps) }
  claim can_be_followed(result, [])
  claim each_made_once(result)
  claim every step in steps { is_made(result, step.makes) }
  claim every step in result { steps.has(step) or needed.has(step) }

  var places = Map<Id, Size>()
  for at, step in needed { places[step.makes] = at }

  lent = steps.map(step => {
    at = places.get(step.makes) else return step
    if step.action.inputs().all(input => places.has(input)) { return step }
    if borrowers is :any_circle or keeps_opening(needed, at) { needed[at] } else { step }
  })

  proof can_stand_in(lent, steps)
  lent
}

// The compass was last opened from one point to the other.
data Setting { opening: Size, from: Id, to: Id }

// Brings circles forward to follow an earlier one of their radius. A circle that finds the compass
// already set takes over the two points that set it, and so no longer uses its own.
fn gathered(steps: [Step], openings: Openings) -> List<Step> {
  proved require can_be_followed(steps, []) and each_made_once(steps)
  claim can_be_followed(result, [])
  claim each_made_once(result)
  claim every step in steps { is_made(result, step.makes) }
  claim every step in result {
    is_among(step, steps, openings) and fits_old_place(step, steps)
  }

  prove every j in 0..steps.size {
    every i in 0..j { steps[..j][i].makes != steps[j].makes }
  }

  batches = batches_of(steps, openings)
  var done = List<Step>(), compass: Setting? = none
  for at, step in steps {
    invariant can_be_followed(done, [])
    invariant each_made_once(done)
    invariant every start in 0..at {
      every member in batches[start] { is_made(done, steps[member].makes) }
    }

    invariant every drawn in done {
      any start in 0..at {
        any member in batches[start] { steps[member].makes == drawn.makes }
      }
    }

    invariant every drawn in done { is_among(drawn, steps, openings) }
    invariant every drawn in done { fits_old_place(drawn, steps) }
    invariant if compass is some(setting) {
      is_made(steps[..at], setting.from)
        and is_made(steps[..at], setting.to)
        and any earlier in steps { gives(earlier, setting, openings) }
    }

    prove every earlier in steps[..at] { is_made(done, earlier.makes) }
    if batches[at].is_empty() { continue }
    :circle(_, from, to) = step.action else {
      done.push(step)
      continue
    }

    prove step.action.inputs().has(from) and step.action.inputs().has(to)
    own = Setting { opening: openings[step.makes], from, to }
    setting = if compass is some(last) and last.opening == own.opening { last } else { own }
    prove is_made(steps[..at], setting.from) and is_made(steps[..at], setting.to)
    batch = batches[at].map(member => drawn_with(setting, steps[member]))
    prove every drawn in batch {
      every input in drawn.action.inputs() { is_made(steps[..at], input) }
    }

    proof can_be_appended(done, batch)
    done.append(batch)
    compass = setting
  }

  done
}

fn drawn_with(setting: Setting, circle: Step) -> Step {
  :circle(center, _, _) = circle.action else panic("only circles follow a circle")
  Step { ..circle, action: :circle(center, setting.from, setting.to) }
}

// For each step, lists the positions of those that are carried out in its place. A circle joins the
// first batch of its radius that comes after its center is marked, or else starts one.
fn batches_of(steps: [Step], openings: Openings) -> List<List<Size>> {
  claim result.size == steps.size
  claim are_batched(steps.size, result, steps, openings)

  var batches = List<List<Size>>.filled(steps.size, [])
  var made_at = Map<Id, Size>(), starts_by_opening = Map<Size, List<Size>>()
  for at, step in steps {
    invariant batches.size == steps.size and are_batched(at, batches, steps, openings)
    invariant every id, place in made_at { place < at and steps[place].makes == id }
    invariant every opening, starts in starts_by_opening {
      every start in starts {
        start < at
          and steps[start].action is :circle(_, _, _)
          and openings.get(steps[start].makes) == opening
      }
    }

    var place: Size = at
    if step.action is :circle(center, _, _) {
      marked_at = made_at[center]
      edit starts = starts_by_opening.get_or_insert(openings[step.makes], [])
      first = starts.partition_point(start => start <= marked_at)
      if first < starts.size { place = starts[first] } else { starts.push(at) }
    }

    batches[place].push(at)
    made_at[step.makes] = at
  }

  batches
}
