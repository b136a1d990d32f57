// The terms and lemmas for the claims about rearranging steps.
part of compass

// The step is one of `steps`, except that a circle may be opened as another of its radius was.
pub spec fn is_among(step: Step, steps: [Step], openings: Openings) -> Bool {
  :circle(center, from, to) = step.action else return steps.has(step)
  (any own in steps {
    own.makes == step.makes and own.action is :circle(middle, _, _) and middle == center
  })
    and any lender in steps {
      lender.action is :circle(_, a, b)
        and a == from
        and b == to
        and openings.get(lender.makes) == openings.get(step.makes)
    }
}

// The step could be carried out in its old place too.
spec fn fits_old_place(step: Step, steps: [Step]) -> Bool {
  every at, own in steps {
    if own.makes == step.makes {
      every input in step.action.inputs() { is_made(steps[..at], input) }
    }
  }
}

proof fn can_stand_in(lent: [Step], steps: [Step]) {
  require can_be_followed(steps, []) and each_made_once(steps) and lent.size == steps.size
  require every at, step in lent { step.makes == steps[at].makes }
  require every at, step in lent { step == steps[at] or fits_old_place(step, steps) }
  claim can_be_followed(lent, [])
  claim each_made_once(lent)
  claim every step in steps { is_made(lent, step.makes) }
}

proof fn can_be_appended(done: [Step], batch: [Step]) {
  require can_be_followed(done, []) and each_made_once(done)
  require each_made_once(batch)
  require every step in batch { not is_made(done, step.makes) }
  require every step in batch {
    every input in step.action.inputs() { is_made(done, input) }
  }

  claim can_be_followed(done + batch, [])
  claim each_made_once(done + batch)
}

spec fn gives(step: Step, setting: Setting, openings: Openings) -> Bool {
  step.action is :circle(_, from, to)
    and from == setting.from
    and to == setting.to
    and openings.get(step.makes) == setting.opening
}

// Each of the first `count` steps is listed just once, in its own place or one that it can move to.
spec fn are_batched(count: Int, batches: [List<Size>], steps: [Step], openings: Openings) -> Bool {
  (every at in 0..count {
    any batch in batches { batch.has(at) }
  })
    and (every start, batch in batches {
      every at in batch {
        start <= at < count
          and steps.get(at) is some(step)
          and (at == start or can_follow(step, start, steps, openings))
      }
    })
    and (every start, batch in batches {
      every at in batch {
        every earlier in batches[..start] { not earlier.has(at) }
      }
    })
    and every batch in batches {
      every j in 0..batch.size {
        every i in 0..j { batch[i] < batch[j] }
      }
    }
}

spec fn can_follow(step: Step, start: Int, steps: [Step], openings: Openings) -> Bool {
  steps.get(start) is some(first)
    and first.action is :circle(_, _, _)
    and openings.get(first.makes) == openings.get(step.makes)
    and step.action is :circle(center, _, _)
    and is_made(steps[..start], center)
}
