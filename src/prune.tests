const corners: List<Step> = List.filled_by(4, at => Step { makes: at, action: :corner(at) })

const center: List<Step> = [
  Step { makes: 4, action: :line(0, 2) },
  Step { makes: 5, action: :line(1, 3) },
  Step { makes: 6, action: :crossing(4, 5) },
]

const dead_end: List<Step> = [
  Step { makes: 7, action: :circle(0, 0, 1) },
  Step { makes: 8, action: :circle(1, 0, 1) },
  Step { makes: 9, action: :crossing(7, 8) },
]

test "a dead end is left out, along with what only it uses" {
  steps = each(corners + dead_end + center, corners + center + dead_end)
  expect needed_steps(steps, [Segment { from: 6, to: 0 }]) == corners + center
}

test "no segments need no steps" { expect needed_steps(corners + center, []).is_empty() }
