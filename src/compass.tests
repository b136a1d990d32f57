const corners: List<Step> = List.filled_by(4, at => Step { makes: at, action: :corner(at) })

fn circle(makes: Id, center: Id, from: Id, to: Id) -> Step {
  Step { makes, action: :circle(center, from, to) }
}

fn crossing(makes: Id, first: Id, second: Id) -> Step {
  Step { makes, action: :crossing(first, second) }
}

// Circles 10 to 19 have one radius, 20 to 29 another, and so on.
const by_tens: Openings = Map.of_pairs(List.filled_by(40, id => (Id(id), Size(id / 10))))

test "later circles of a radius follow the first, with its setting" {
  steps = [
    circle(10, 0, 0, 1),
    circle(20, 0, 0, 2),
    circle(11, 1, 1, 2),
    circle(21, 1, 1, 3),
    circle(12, 2, 2, 3),
  ]
  expect gathered(corners + steps, by_tens)
    == corners + [
      circle(10, 0, 0, 1),
      circle(11, 1, 0, 1),
      circle(12, 2, 0, 1),
      circle(20, 0, 0, 2),
      circle(21, 1, 0, 2),
    ]
}

test "a circle waits for its center, but not for the points that gave its radius" {
  steps = [
    circle(10, 0, 0, 1),
    circle(20, 1, 0, 2),
    crossing(4, 10, 20),
    circle(11, 4, 4, 0),
    circle(12, 2, 0, 4),
  ]
  expect gathered(corners + steps, by_tens)
    == corners + [steps[0], circle(12, 2, 0, 1)] + steps[1..4]
}

test "a circle that had to wait brings later ones forward" {
  start =
    corners + [circle(10, 0, 0, 1), circle(20, 1, 0, 2), crossing(4, 10, 20), crossing(5, 10, 20)]
  expect gathered(start + [circle(11, 4, 4, 0), circle(30, 0, 4, 5), circle(12, 5, 5, 0)], by_tens)
    == start + [circle(11, 4, 4, 0), circle(12, 5, 4, 0), circle(30, 0, 4, 5)]
}

test "a circle that had to wait keeps the setting, if no other has changed it" {
  start = corners + [circle(10, 0, 0, 1), circle(11, 1, 0, 1), crossing(4, 10, 11)]
  expect gathered(start + [circle(12, 4, 4, 0)], by_tens) == start + [circle(12, 4, 0, 1)]
}
