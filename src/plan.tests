import ./step { Id }

fn center_by_ruler(edit figure: Figure) -> Id {
  (rising, falling) = (figure.draw_line(0, 3), figure.draw_line(1, 4))
  figure.cross(rising, falling, :only)
}

fn center_by_compass(edit figure: Figure) -> Id {
  (left, right) = (figure.draw_circle(0, 0, 1), figure.draw_circle(1, 0, 1))
  figure.cross(left, right, :left_of(figure.line_through(0, 1)))
}

fn Plan.uses_compass(self) -> Bool { @steps.any(step => step.action is :circle(_, _, _)) }

test "a segment that's reached in two ways is listed once, and constructed in one" {
  var figure = Figure(:hexagon)
  first = center_by_ruler(edit figure)
  second = center_by_compass(edit figure)
  plan = Plan(figure, [Segment { from: first, to: 0 }, Segment { from: 0, to: second }])
  expect plan.segments == [Segment { from: first, to: 0 }]
  expect plan.steps.size == 7 and not plan.uses_compass()
}

test "a dead end isn't revived because it reached a point first" {
  var figure = Figure(:hexagon)
  _ = center_by_compass(edit figure)
  center = center_by_ruler(edit figure)
  plan = Plan(figure, [Segment { from: center, to: 0 }])
  expect plan.steps.size == 7 and not plan.uses_compass()
}
