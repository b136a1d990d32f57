// Compares what an apprentice did with --keep-compass and without it, by a slow model of its rules.
import ../readers/apprentice { Drawn, Paper }

fn has_same_radius(first: Drawn, second: Drawn) -> Bool {
  first is :circle(_, a) and second is :circle(_, b) and a.is_near(b, 1e-9)
}

// After each circle come the later ones of its radius whose centers have been marked.
fn gathered(plain: [Drawn]) -> List<Drawn> {
  var done = List<Drawn>()
  for at, next in plain {
    if done.has(next) { continue }
    done.push(next)
    for later in plain[at + 1..] {
      :circle(center, _) = later else continue
      if has_same_radius(next, later) and done.has(:point(center)) { done.push_unique(later) }
    }
  }

  done
}

fn Paper.label_of(self, shape: Drawn) -> Text? {
  for label, drawn in @drawn {
    if drawn.is_same(shape) { return label }
  }

  none
}

pub fn check_kept_compass(kept: Paper, plain: Paper) {
  expect kept.painted.size == plain.painted.size
  for at, stroke in plain.painted {
    expect stroke.from.is_at(kept.painted[at].from) and stroke.to.is_at(kept.painted[at].to)
  }

  // The apprentice has checked that nothing is missing, and that nothing is unused.
  expected = gathered(plain.drawn.values().filter(drawn => kept.label_of(drawn) is not none))
  expect kept.drawn.size == expected.size
  for at, drawn in kept.drawn.values() { expect drawn.is_same(expected[at]) }

  check_settings(kept, plain)
}

// The compass is set just where the radius changes, and between the same points if they're marked.
fn check_settings(kept: Paper, plain: Paper) {
  var last: Drawn? = none
  for label, drawn in kept.drawn {
    if drawn is not :circle(_, _) { continue }
    expect kept.settings.has(label) != (last is some(before) and has_same_radius(before, drawn))
    last = drawn

    setting = kept.settings.get(label) else continue
    own = plain.settings[plain.label_of(drawn) else panic("a circle is new")]
    expect setting.is_same(own) or [own.from, own.to].any(end => kept.label_of(:point(end)) is none)
  }
}
