// Turns and reflections, and how a compass carries one out.
import ./atlas { Shape }
import ./figure { Figure }
import ./geometry { Circle, Line, Point }
import ./real { TooClose }
import ./step { Id, Segment }
import ./stock { Stock }

// Leaves `pivot` where it is, and takes `from` to `to`.
pub type Motion { pivot: Id, from: Id, to: Id, before: Line, after: Line, is_mirrored: Bool }

pub fn Motion.reflection(figure: Figure, pivot: Id, other: Id) -> Motion {
  mirror = figure.line_through(pivot, other)
  Motion { pivot, from: other, to: other, before: mirror, after: mirror, is_mirrored: true }
}

// `from` and `to` have to be equally far from the pivot.
pub fn Motion.turn(figure: Figure, pivot: Id, from: Id, to: Id) -> Motion {
  (before, after) = (figure.line_through(pivot, from), figure.line_through(pivot, to))
  Motion { pivot, from, to, before, after, is_mirrored: false }
}

// Constructs a point's image in at most three steps, however long the point itself took.
pub fn Motion.point_image(self, edit figure: Figure, edit stock: Stock, point: Id) -> Id {
  if @find_image(figure, stock, point) is some(image) { return image }

  image = if figure.steps[point].action is :crossing(first, second)
      and @find_image(figure, stock, first) is some(first_image)
      and @find_image(figure, stock, second) is some(second_image) {
    @cross_at_image(edit figure, first_image, second_image, point)
  } else {
    @carry(edit figure, point)
  }

  stock.add(figure, image)
  image
}

pub fn Motion.segment_image(
  self,
  edit figure: Figure,
  edit stock: Stock,
  segment: Segment,
) -> Segment {
  Segment {
    from: @point_image(edit figure, edit stock, segment.from),
    to: @point_image(edit figure, edit stock, segment.to),
  }
}

pub fn Motion.line_image(self, edit figure: Figure, edit stock: Stock, line: Id) -> Id {
  if @find_image(figure, stock, line) is some(image) { return image }
  through = @segment_image(edit figure, edit stock, figure.line_points(line))
  image = figure.draw_line(through.from, through.to)
  stock.add(figure, image)
  image
}

// Works out a point's image without constructing it.
pub fn Motion.moved(self, point: Point) -> Point {
  leftward = @before.leftward(point)
  @after.point_at(@before.along(point), if @is_mirrored { leftward.negated() } else { leftward })
}

// Returns the image of a shape, if that's in stock.
fn Motion.find_image(self, figure: Figure, stock: Stock, id: Id) -> Id? {
  image: Shape = match figure.shape(id) {
    :point(point) => :point(@moved(point))
    :curve(:line(line)) =>
      :curve(:line(Line.through(@moved(line.origin), @moved(line.origin.plus(line.direction)))))
    :curve(:circle(circle)) => :curve(:circle(Circle { ..circle, center: @moved(circle.center) }))
  }

  stock.find(figure, image)
}

// Constructs a point's image from its distances to `pivot` and `from`. It can't be either of those.
fn Motion.carry(self, edit figure: Figure, point: Id) -> Id {
  orbit = figure.draw_circle(@pivot, @pivot, point)

  // With the three points in a row, two circles would only touch, which is hard to mark by hand.
  across = if @before.has(figure.point(point)) {
    figure.draw_line(@pivot, @to)
  } else {
    figure.draw_circle(@to, @from, point)
  }

  @cross_at_image(edit figure, orbit, across, point)
}

// Constructs a point's image from two curves that pass through it.
fn Motion.cross_at_image(self, edit figure: Figure, first: Id, second: Id, point: Id) -> Id {
  target = @moved(figure.point(point))
  image = figure.cross(first, second, :nearest(target))

  // They differ if the construction has magnified its rounding errors beyond use.
  if not figure.point(image).coincides(target) { fail TooClose {} }
  image
}
