test "an image that doesn't land where the symmetry puts it stops the run" {
  var figure = Figure(:square)
  motion = Motion.reflection(figure, 0, 2)
  (left, top, right) = (figure.draw_line(0, 3), figure.draw_line(3, 2), figure.draw_line(1, 2))
  image = motion.cross_at_image(edit figure, left, top, 1)
  expect figure.coincide(image, 3)
  expect motion.cross_at_image(edit figure, right, top, 1) fails TooClose {}
}
