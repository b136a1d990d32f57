// Copies marks by symmetry. An apprentice can't turn or mirror a drawing, so each copy is
// constructed with ordinary compass and ruler steps. Dabs aren't drawn, so theirs are only worked
// out.
import ./atlas { Atlas, coincide }
import ./figure { Figure }
import ./glaze { Dab, Glaze }
import ./motion { Motion }
import ./step { Id, Segment }
import ./stock { Stock }
import ./trim { Mark }

pub data Motif { marks: List<Mark>, dabs: List<Dab> = [] }

// Returns the motif and its image in the line through the mirror's ends.
pub fn reflect(edit figure: Figure, motif: Motif, mirror: Segment) -> Motif {
  motion = Motion.reflection(figure, mirror.from, mirror.to)
  var stock = Stock(figure, ids_in(motif.marks) + [mirror.from, mirror.to])
  images = construct_images(edit figure, edit stock, motif.marks, motion)
  Motif { marks: distinct_marks(figure, motif.marks + images), dabs: copied(motif.dabs, [motion]) }
}

// Not every angle can be constructed, so the designer constructs the first turn: `from` to `to`.
pub data Repeat { count: Count, center: Id, from: Id, to: Id }
pub type Count = Int where it >= 2

pub type BadTurn = unequal_arms | does_not_close(count: Count, degrees: F64)

pub fn BadTurn.text(self) -> Text {
  match self {
    :unequal_arms => "the points after `from` and `to` aren't equally far from the center"
    :does_not_close(count, degrees) =>
      "the turn is about {degrees.round_to(6)} degrees, which isn't exactly 1/{count} of a circle"
  }
}

// Returns the motif and its images all the way around the center.
pub fn repeat(edit figure: Figure, motif: Motif, around: Repeat) -> Motif {
  var marks = copy motif.marks
  var stock = Stock(figure, ids_in(motif.marks) + [around.center, around.from, around.to])
  turns = around.turns(edit figure, edit stock)
  for turn in turns {
    marks.append(construct_images(edit figure, edit stock, motif.marks, turn))
  }

  Motif { marks: distinct_marks(figure, marks), dabs: copied(motif.dabs, turns) }
}

// Steps the compass around the circle, and returns the turn from the start to each other stop.
fn Repeat.turns(self, edit figure: Figure, edit stock: Stock) -> List<Motion> {
  degrees = figure.line_through(@center, @from).degrees_to(figure.line_through(@center, @to))
  center = figure.point(@center)
  arm = center.distance_to(figure.point(@from))
  if not center.distance_to(figure.point(@to)).equals(arm) { fail BadTurn.unequal_arms }

  // This rough test rules out going around more than once. The one at the end is precise.
  if not (degrees * F64(@count)).is_near(360, 1e-6) { fail BadTurn.does_not_close(@count, degrees) }

  var turns = List<Motion>(), stop = @to
  for _ in 1..@count {
    turn = Motion.turn(figure, @center, @from, stop)
    stop = turn.point_image(edit figure, edit stock, @to)
    turns.push(turn)
  }

  if not figure.coincide(stop, @from) { fail BadTurn.does_not_close(@count, degrees) }
  turns
}

// The two marks are of the same line, or run between the same points.
spec fn are_alike(a: Mark, b: Mark, originals: [Id]) -> Bool {
  match (a, b) {
    (:line(x), :line(y)) => originals.get(x) == originals.get(y)
    (:segment(x), :segment(y)) =>
      originals.get(x.from) == originals.get(y.from) and originals.get(x.to) == originals.get(y.to)
    else => false
  }
}

// Without this, nested symmetries would multiply the same few marks.
fn distinct_marks(figure: Figure, marks: [Mark]) -> List<Mark> {
  claim every mark in marks {
    any kept in result { are_alike(kept, mark, figure.atlas.originals) }
  }

  claim every kept in result { marks.has(kept) }

  originals = figure.atlas.originals
  var firsts = Map<Mark, Mark>()
  for at, mark in marks {
    invariant every key, kept in firsts { marks.has(kept) and are_alike(key, kept, originals) }
    invariant every seen in marks[..at] {
      any _, kept in firsts { are_alike(kept, seen, originals) }
    }

    merged: Mark = match mark {
      :line(line) => :line(originals[line])
      :segment(Segment { from, to }) =>
        :segment(Segment { from: originals[from], to: originals[to] })
    }

    _ = firsts.get_or_insert(merged, mark)
  }

  firsts.values()
}

// Returns the dabs and their images.
fn copied(dabs: [Dab], motions: [Motion]) -> List<Dab> {
  images =
    motions.flat_map(motion => dabs.map(dab => Dab { ..dab, point: motion.moved(dab.point) }))
  distinct_dabs(dabs + images)
}

// Both are at the point of one dab, which may be one of them.
spec fn are_together(a: Dab, b: Dab, dabs: [Dab]) -> Bool {
  any first in dabs {
    every dab in [a, b] {
      dab.point == first.point or coincide(:point(first.point), :point(dab.point))
    }
  }
}

// Keeps the first dab of each glaze at each point.
fn distinct_dabs(dabs: [Dab]) -> List<Dab> {
  claim if succeeds {
    every kept in result { dabs.has(kept) }
  }

  claim if succeeds {
    every dab in dabs {
      any kept in result { kept.glaze == dab.glaze and are_together(kept, dab, dabs) }
    }
  }

  var points = Atlas(), firsts = Map<(Id, Glaze), Dab>()
  for at, dab in dabs {
    invariant points.shapes.size == at
    invariant every id, shape in points.shapes { shape == :point(dabs[id].point) }
    invariant every key, kept in firsts {
      any id in 0..at {
        dabs[id] == kept and key == (points.originals[id], kept.glaze)
      }
    }

    invariant every id in 0..at { firsts.has((points.originals[id], dabs[id].glaze)) }

    id = points.add(:point(dab.point))
    _ = firsts.get_or_insert((points.originals[id], dab.glaze), dab)
  }

  prove every id in 0..dabs.size {
    firsts.get((points.originals[id], dabs[id].glaze)) is some(kept)
      and kept.glaze == dabs[id].glaze
      and are_together(kept, dabs[id], dabs)
  }

  firsts.values()
}

fn ids_in(marks: [Mark]) -> List<Id> {
  marks.flat_map(mark => match mark {
    :segment(Segment { from, to }) => [from, to]
    :line(line) => [line]
  })
}

fn construct_images(
  edit figure: Figure,
  edit stock: Stock,
  marks: [Mark],
  motion: Motion,
) -> List<Mark> {
  marks.map(mark => match mark {
    :segment(segment) => Mark.segment(motion.segment_image(edit figure, edit stock, segment))
    :line(line) => Mark.line(motion.line_image(edit figure, edit stock, line))
  })
}
