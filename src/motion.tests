import ./tests/helpers/lattice { Spot, construct }

test "an image that doesn't land where the symmetry puts it stops the run" {
  var figure = Figure(:square)
  motion = Motion.reflection(figure, 0, 2)
  (left, top, right) = (figure.draw_line(0, 3), figure.draw_line(3, 2), figure.draw_line(1, 2))
  image = motion.cross_at_image(edit figure, left, top, 1)
  expect figure.coincide(image, 3)
  expect motion.cross_at_image(edit figure, right, top, 1) fails TooClose {}
}

test "a line's image that's in stock costs no steps" {
  var figure = Figure(:square)
  (bottom, left) = (figure.draw_line(0, 1), figure.draw_line(3, 0))
  steps_before = figure.steps.size
  motion = Motion.reflection(figure, 0, 2)
  var stock = Stock(figure, [bottom, left])
  expect motion.line_image(edit figure, edit stock, bottom) == left
  expect figure.steps.size == steps_before
}

test "a point on a turn's arm is carried along a line, since two circles would only touch" {
  var figure = Figure(:square)
  middle = construct(edit figure, Spot { x: 1, y: 0 })
  motion = Motion.turn(figure, 0, 1, 3)
  image = motion.carry(edit figure, middle)
  expect figure.steps[image].action is :crossing(_, across) and figure.curve(across) is :line(_)
}
