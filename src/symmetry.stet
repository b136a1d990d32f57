// Copies marks by symmetry. An apprentice can't turn or mirror a drawing, so each copy is
// constructed with ordinary compass and ruler steps.
import ./figure { Figure }
import ./motion { Motion }
import ./step { Id, Segment }
import ./trim { Mark }

// What a block marked. The steps from `first_step` on are the block's own.
pub data Motif { marks: List<Mark>, first_step: Id }

// Returns the motif's marks and their images in the line through the mirror's ends.
pub fn reflect(edit figure: Figure, motif: Motif, mirror: Segment) -> List<Mark> {
  motion = Motion.reflection(figure, mirror.from, mirror.to)
  images = motif.moved(edit figure, motion)
  distinct_marks(figure, motif.marks + images)
}

// Not every angle can be constructed, so the designer constructs the first turn: `from` to `to`.
pub data Repeat { count: Count, center: Id, from: Id, to: Id }
pub type Count = Int where it >= 2

pub type BadTurn = unequal_arms | does_not_close(count: Count, degrees: F64)

pub fn BadTurn.text(self) -> Text {
  match self {
    :unequal_arms => "the points after `from` and `to` aren't equally far from the center"
    :does_not_close(count, degrees) =>
      "the turn is about {degrees.round_to(6)} degrees, which isn't exactly 1/{count} of a circle"
  }
}

// Returns the motif's marks and their images all the way around the center.
pub fn repeat(edit figure: Figure, motif: Motif, around: Repeat) -> List<Mark> {
  var marks = copy motif.marks
  for turn in around.turns(edit figure) { marks.append(motif.moved(edit figure, turn)) }
  distinct_marks(figure, marks)
}

// Steps the compass around the circle, and returns the turn from the start to each other stop.
fn Repeat.turns(self, edit figure: Figure) -> List<Motion> {
  degrees = figure.line_through(@center, @from).degrees_to(figure.line_through(@center, @to))
  center = figure.point(@center)
  arm = center.distance_to(figure.point(@from))
  if not center.distance_to(figure.point(@to)).equals(arm) { fail BadTurn.unequal_arms }

  // This rough test rules out going around more than once. The one at the end is precise.
  if not (degrees * F64(@count)).is_near(360, 1e-6) { fail BadTurn.does_not_close(@count, degrees) }

  var turns = List<Motion>(), stop = @to
  for _ in 1..@count {
    turn = Motion.turn(figure, @center, @from, stop)
    stop = turn.find_image(figure, @to) else turn.carry(edit figure, @to)
    turns.push(turn)
  }

  if not figure.coincide(stop, @from) { fail BadTurn.does_not_close(@count, degrees) }
  turns
}

// Without this, nested symmetries would multiply the same few marks.
fn distinct_marks(figure: Figure, marks: [Mark]) -> List<Mark> {
  originals = figure.atlas.originals
  var firsts = Map<Mark, Mark>()
  for mark in marks {
    merged: Mark = match mark {
      :line(line) => :line(originals[line])
      :segment(Segment { from, to }) =>
        :segment(Segment { from: originals[from], to: originals[to] })
    }

    _ = firsts.get_or_insert(merged, mark)
  }

  firsts.values()
}

fn Motif.moved(self, edit figure: Figure, motion: Motion) -> List<Mark> {
  var copier = Copier { motion, first_step: @first_step }
  @marks.map(mark => match mark {
    :line(line) => Mark.line(copier.image(edit figure, line))
    :segment(segment) => {
      from = copier.image(edit figure, segment.from)
      to = copier.image(edit figure, segment.to)
      Mark.segment(Segment { from, to })
    }
  })
}

type Copier { motion: read Motion, first_step: Id, images: Map<Id, Id> = Map() }

type Attempt = made(Id) | needs_image_of(Id)

// This keeps its own stack, since a chain of steps can be longer than recursion allows.
fn Copier.image(edit self, edit figure: Figure, id: Id) -> Id {
  var pending: List<Id> = [id]
  while pending.last() is some(next) {
    match @attempt(edit figure, next) {
      :needs_image_of(input) => pending.push(input)
      :made(image) => {
        @images[next] = image
        _ = pending.pop()
      }
    }
  }

  @images[id]
}

// Repeats a step on the images of its inputs. A point from before the block is carried over by
// compass instead, unless two curves already cross there, so as not to repeat its whole history.
fn Copier.attempt(self, edit figure: Figure, id: Id) -> Attempt {
  if @motion.find_image(figure, id) is some(image) { return :made(image) }

  :made(match figure.steps[id].action {
    :corner(_) => @motion.carry(edit figure, id)
    :line(from, to) => figure.draw_line(
      @images.get(from) else return :needs_image_of(from),
      @images.get(to) else return :needs_image_of(to),
    )
    :circle(center, from, to) =>
      figure.draw_circle(@images.get(center) else return :needs_image_of(center), from, to)
    :crossing(first, second) => match (
      @motion.find_image(figure, first),
      @motion.find_image(figure, second),
    ) {
      (some(a), some(b)) => @motion.cross_at_image(edit figure, a, b, id)
      _ if id < @first_step => @motion.carry(edit figure, id)
      (none, _) => return :needs_image_of(first)
      (_, none) => return :needs_image_of(second)
    }
  })
}
