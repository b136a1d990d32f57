import ./step { Id, Segment, Step, all_needed, can_be_followed, each_made_once, is_made, is_used }

// Leaves out the steps that no segment depends on.
pub fn needed_steps(steps: [Step], segments: [Segment]) -> List<Step> {
  proved require can_be_followed(steps, segments)
  claim can_be_followed(result, segments)
  claim all_needed(result, segments)
  claim every step in result { steps.has(step) }
  claim if each_made_once(steps) { each_made_once(result) }

  var wanted = ends_of(segments), kept = List<Step>()
  for at, step in reverse steps {
    invariant every id in wanted { is_made(steps[..at], id) }
    invariant every id in wanted { is_used(id, kept, segments) }
    invariant every segment in segments {
      (wanted.has(segment.from) or is_made(kept, segment.from))
        and (wanted.has(segment.to) or is_made(kept, segment.to))
    }

    invariant every k, later in kept {
      every input in later.action.inputs() { wanted.has(input) or is_made(kept[k + 1..], input) }
    }

    invariant every k, later in kept { is_used(later.makes, kept[..k], segments) }
    invariant every later in kept { steps[at..].has(later) }
    invariant if each_made_once(steps) { each_made_once(kept) }

    if wanted.has(step.makes) {
      _ = wanted.swap_remove(step.makes)
      wanted.extend(step.action.inputs())
      kept.push(step)
    }
  }

  kept.reversed()
}

pub fn ends_of(segments: [Segment]) -> Set<Id> {
  claim every segment in segments { result.has(segment.from) and result.has(segment.to) }
  claim every id in result { is_used(id, [], segments) }

  var ends = Set<Id>()
  for segment in segments {
    ends.add(segment.from)
    ends.add(segment.to)
  }

  ends
}
