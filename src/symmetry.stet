// Copies marks by symmetry. An apprentice can't turn or mirror a drawing, so each copy is
// constructed with ordinary compass and ruler steps.
import ./figure { Figure }
import ./motion { Motion }
import ./step { Id, Segment }
import ./trim { Mark }

// What a block marked. The steps from `first_step` on are the block's own.
pub data Motif { marks: List<Mark>, first_step: Id }

// Returns the motif's marks and their images in the line through the mirror's ends.
pub fn reflect(edit figure: Figure, motif: Motif, mirror: Segment) -> List<Mark> {
  motion = Motion.reflection(figure, mirror.from, mirror.to)
  images = motif.moved(edit figure, motion)
  distinct_marks(figure, motif.marks + images)
}

// Without this, nested symmetries would multiply the same few marks.
fn distinct_marks(figure: Figure, marks: [Mark]) -> List<Mark> {
  originals = figure.atlas.originals
  var firsts = Map<Mark, Mark>()
  for mark in marks {
    merged: Mark = match mark {
      :line(line) => :line(originals[line])
      :segment(Segment { from, to }) =>
        :segment(Segment { from: originals[from], to: originals[to] })
    }

    _ = firsts.get_or_insert(merged, mark)
  }

  firsts.values()
}

fn Motif.moved(self, edit figure: Figure, motion: Motion) -> List<Mark> {
  var copier = Copier { motion, first_step: @first_step }
  @marks.map(mark => match mark {
    :line(line) => Mark.line(copier.image(edit figure, line))
    :segment(segment) => {
      from = copier.image(edit figure, segment.from)
      to = copier.image(edit figure, segment.to)
      Mark.segment(Segment { from, to })
    }
  })
}

type Copier { motion: read Motion, first_step: Id, images: Map<Id, Id> = Map() }

type Attempt = made(Id) | needs_image_of(Id)

// This keeps its own stack, since a chain of steps can be longer than recursion allows.
fn Copier.image(edit self, edit figure: Figure, id: Id) -> Id {
  var pending: List<Id> = [id]
  while pending.last() is some(next) {
    match @attempt(edit figure, next) {
      :needs_image_of(input) => pending.push(input)
      :made(image) => {
        @images[next] = image
        _ = pending.pop()
      }
    }
  }

  @images[id]
}

// Repeats a step on the images of its inputs. A point from before the block is carried over by
// compass instead, unless two curves already cross there, so as not to repeat its whole history.
fn Copier.attempt(self, edit figure: Figure, id: Id) -> Attempt {
  if @motion.find_image(figure, id) is some(image) { return :made(image) }

  :made(match figure.steps[id].action {
    :corner(_) => @motion.carry(edit figure, id)
    :line(from, to) => figure.draw_line(
      @images.get(from) else return :needs_image_of(from),
      @images.get(to) else return :needs_image_of(to),
    )
    :circle(center, from, to) =>
      figure.draw_circle(@images.get(center) else return :needs_image_of(center), from, to)
    :crossing(first, second) => match (
      @motion.find_image(figure, first),
      @motion.find_image(figure, second),
    ) {
      (some(a), some(b)) => @motion.cross_at_image(edit figure, a, b, id)
      _ if id < @first_step => @motion.carry(edit figure, id)
      (none, _) => return :needs_image_of(first)
      (_, none) => return :needs_image_of(second)
    }
  })
}
