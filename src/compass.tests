const corners: List<Step> = List.filled_by(4, at => Step { makes: at, action: :corner(at) })

fn circle(makes: Id, center: Id, from: Id, to: Id) -> Step {
  Step { makes, action: :circle(center, from, to) }
}

fn crossing(makes: Id, first: Id, second: Id) -> Step {
  Step { makes, action: :crossing(first, second) }
}

// Circles 10 to 19 have one radius, 20 to 29 another, and so on.
const by_tens: Openings = Map.of_pairs(List.filled_by(40, id => (Id(id), Size(id / 10))))

test "later circles of a radius follow the first, with its setting" {
  steps = [
    circle(10, 0, 0, 1),
    circle(20, 0, 0, 2),
    circle(11, 1, 1, 2),
    circle(21, 1, 1, 3),
    circle(12, 2, 2, 3),
  ]
  expect gathered(corners + steps, by_tens)
    == corners + [
      circle(10, 0, 0, 1),
      circle(11, 1, 0, 1),
      circle(12, 2, 0, 1),
      circle(20, 0, 0, 2),
      circle(21, 1, 0, 2),
    ]
}

test "a circle waits for its center, but not for the points that gave its radius" {
  steps = [
    circle(10, 0, 0, 1),
    circle(20, 1, 0, 2),
    crossing(4, 10, 20),
    circle(11, 4, 4, 0),
    circle(12, 2, 0, 4),
  ]
  expect gathered(corners + steps, by_tens)
    == corners + [steps[0], circle(12, 2, 0, 1)] + steps[1..4]
}

test "a circle that had to wait brings later ones forward" {
  start =
    corners + [circle(10, 0, 0, 1), circle(20, 1, 0, 2), crossing(4, 10, 20), crossing(5, 10, 20)]
  expect gathered(start + [circle(11, 4, 4, 0), circle(30, 0, 4, 5), circle(12, 5, 5, 0)], by_tens)
    == start + [circle(11, 4, 4, 0), circle(12, 5, 4, 0), circle(30, 0, 4, 5)]
}

test "a circle that had to wait keeps the setting, if no other has changed it" {
  start = corners + [circle(10, 0, 0, 1), circle(11, 1, 0, 1), crossing(4, 10, 11)]
  expect gathered(start + [circle(12, 4, 4, 0)], by_tens) == start + [circle(12, 4, 0, 1)]
}

// The steps lead from the corners to a segment between corner 0 and point 9.
fn needed_of(steps: [Step]) -> List<Step> {
  compass_steps(corners + steps, [Segment { from: 0, to: 9 }], by_tens)
}

test "a point that only gave a radius is left out, with what only it used" {
  steps = [
    circle(10, 0, 0, 1),
    circle(20, 2, 2, 3),
    crossing(4, 10, 20),
    circle(11, 1, 0, 4),
    crossing(9, 10, 11),
  ]
  expect needed_of(steps) == corners[..2] + [steps[0], circle(11, 1, 0, 1), steps[4]]
}

test "a circle that's left out no longer changes the setting" {
  start = [circle(10, 0, 0, 1), circle(11, 1, 0, 1), crossing(4, 10, 11)]
  rest = [
    circle(20, 0, 0, 2),
    crossing(5, 11, 20),
    circle(12, 4, 2, 3),
    circle(13, 2, 1, 5),
    crossing(9, 12, 13),
  ]
  expect needed_of(start[..] + rest)
    == corners[..3] + start[..2] + [circle(13, 2, 0, 1), start[2], circle(12, 4, 0, 1), rest[4]]
}

test "a circle that's left out brings none forward, and the next is opened by its own points" {
  // Circle 10 only leads to point 4, which only gives circle 21 its radius.
  start = [circle(10, 0, 0, 1), circle(20, 1, 0, 2), crossing(4, 10, 20), circle(21, 0, 1, 4)]
  rest = [crossing(5, 20, 21), circle(11, 2, 2, 3), circle(30, 5, 5, 0), crossing(9, 11, 30)]
  expect needed_of(start[..] + rest) == corners + [start[1], circle(21, 0, 0, 2)] + rest
}

// This takes the second try in `compass_steps`, since circle 11's own points need its lender.
test "a circle isn't drawn just to measure its own radius from" {
  steps = [
    circle(10, 0, 0, 1),
    circle(20, 1, 0, 2),
    crossing(4, 10, 20),
    circle(11, 2, 0, 4),
    crossing(9, 11, 20),
  ]
  expect needed_of(steps) == corners[..3] + [steps[1], circle(11, 2, 0, 1), steps[4]]
}
