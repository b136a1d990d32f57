// Treats shapes that coincide as one. `originals` gives the id that each id is merged into.
import ./prune { ends_of }
import ./step {
  Action, Id, Segment, Step, can_be_followed, each_listed_once, each_made_once, is_listed, is_made,
  is_used,
}

// The two steps use the same tool in the same way, and differ only in that each id is merged.
pub spec fn restates(merged: Step, step: Step, originals: [Id]) -> Bool {
  originals.get(step.makes) == merged.makes and match (step.action, merged.action) {
    (:corner(a), :corner(x)) => a == x
    (:line(a, b), :line(x, y)) | (:crossing(a, b), :crossing(x, y)) =>
      originals.get(a) == x and originals.get(b) == y
    (:circle(a, b, c), :circle(x, y, z)) =>
      originals.get(a) == x and originals.get(b) == y and originals.get(c) == z
    else => false
  }
}

// Keeps the first step that makes each shape.
pub fn merged_steps(steps: [Step], originals: [Id]) -> List<Step> {
  proved require can_be_followed(steps, [])
  claim can_be_followed(result, [])
  claim each_made_once(result)
  claim every step in steps { is_made(result, originals[step.makes]) }
  claim every kept in result {
    any at, step in steps {
      restates(kept, step, originals)
        and every earlier in steps[..at] { originals[earlier.makes] != kept.makes }
    }
  }

  var merged = List<Step>(), made = Set<Id>()
  for at, step in steps {
    invariant every id: Id { made.has(id) == is_made(merged, id) }
    invariant every earlier in steps[..at] { made.has(originals[earlier.makes]) }
    invariant can_be_followed(merged, [])

    makes = originals[step.makes]
    if made.has(makes) { continue }
    made.add(makes)
    merged.push(Step { makes, action: merged_action(step.action, originals) })
  }

  merged
}

fn merged_action(action: Action, originals: [Id]) -> Action {
  match action {
    :corner(number) => :corner(number)
    :line(from, to) => :line(originals[from], originals[to])
    :circle(center, from, to) => :circle(originals[center], originals[from], originals[to])
    :crossing(first, second) => :crossing(originals[first], originals[second])
  }
}

// Keeps the first of the segments that join the same two points, in either direction.
pub fn merged_segments(segments: [Segment], originals: [Id]) -> List<Segment> {
  claim each_listed_once(result)
  claim every segment in segments {
    is_listed(result, originals[segment.from], originals[segment.to])
  }

  claim every listed in result {
    any segment in segments {
      listed.from == originals[segment.from] and listed.to == originals[segment.to]
    }
  }

  var merged = List<Segment>(), joined = Set<(Id, Id)>()
  for at, segment in segments {
    invariant every a: Id {
      every b: Id { joined.has((a, b)) == is_listed(merged, a, b) }
    }

    invariant each_listed_once(merged)
    invariant every earlier in segments[..at] {
      is_listed(merged, originals[earlier.from], originals[earlier.to])
    }

    (from, to) = (originals[segment.from], originals[segment.to])
    if joined.has((from, to)) { continue }
    joined.add((from, to))
    joined.add((to, from))
    merged.push(Segment { from, to })
  }

  merged
}

// Where several ends are at one point, replaces them all with the one that was constructed first.
pub fn with_first_ends(segments: [Segment], originals: [Id]) -> List<Segment> {
  claim result.size == segments.size
  claim every at, segment in segments {
    is_first_end(result[at].from, segment.from, segments, originals)
      and is_first_end(result[at].to, segment.to, segments, originals)
  }

  ends = ends_of(segments)
  var firsts = Map<Id, Id>()
  for end in ends {
    invariant every original, id in firsts { ends.has(id) and originals.get(id) == original }
    invariant every done in ends {
      _rest.has(done) or (firsts.get(originals[done]) is some(id) and id <= done)
    }

    edit first = firsts.get_or_insert(originals[end], end)
    first = min(first, end)
  }

  segments.map(segment => Segment {
    from: firsts[originals[segment.from]],
    to: firsts[originals[segment.to]],
  })
}

// `first` is an end of a segment, it's at the same point as `end`, and no earlier end is.
spec fn is_first_end(first: Id, end: Id, segments: [Segment], originals: [Id]) -> Bool {
  is_used(first, [], segments)
    and originals.get(first) == originals.get(end)
    and every segment in segments {
      every other in [segment.from, segment.to] {
        if originals.get(other) == originals.get(end) { first <= other }
      }
    }
}
