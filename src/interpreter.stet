// Carries out a design's statements.
part expressions, procedures

import ./choice { BadCrossing, Choice }
import ./figure { Figure, SamePoint }
import ./glaze { Dab, Glaze }
import ./real { TooClose }
import ./replica { Drifted }
import ./step { Id, Segment }
import ./symmetry { BadTurn, Motif, Repeat }
import ./syntax {
  Around, Call, Command, Design, Expression, Mistake, Procedure, Statement, TileLine,
}
import ./trail { Trail }
import ./trim { Mark }

// The names that a statement can use, in the order that they were given.
pub type Scope = Map<Text, Id>

// What a design drew, marked and glazed. Nothing has been trimmed or left out yet.
pub data Construction {
  figure: Figure,
  marks: List<Mark>,
  names: Scope,
  dabs: List<Dab>,
  elsewhere: Glaze?,
}

type Run {
  figure: Figure,
  marks: List<Mark> = [],
  dabs: List<Dab> = [],
  elsewhere: Glaze? = none,
  procedures: Map<Text, Frozen<Procedure>>,
  // A failure leaves this where it happened, which is how `construct` knows the line to blame.
  trail: Trail,
}

// A mistake that doesn't know its line yet.
data Problem { message: Text }

pub fn construct(design: Design) -> Construction {
  TileLine { site, tile, corners } = design.header
  var run = Run { figure: Figure(tile), procedures: by_name(design.procedures), trail: Trail(site) }
  var names: Scope = Map()
  {
    bind(edit names, corners, run.figure.corners)
    run.execute_all(design.body, edit names)
  } catch failure {
    message: Text = match failure {
      TooDeep(_) => "this is nested too deeply"
      Problem(problem) => problem.message
      BadCrossing(crossing) => crossing.message
      BadTurn(turn) => turn.text()
      SamePoint(_) => "two different points are needed, but these coincide"
      TooClose(too_close) => too_close.text()
      Drifted(drifted) => drifted.text()
    }

    fail Mistake { trail: run.trail, message }
  }

  Construction {
    figure: run.figure,
    marks: run.marks,
    names,
    dabs: run.dabs,
    elsewhere: run.elsewhere,
  }
}

fn Run.execute_all(edit self, body: [Statement], edit scope: Scope) {
  for statement in body {
    @trail.move_to(statement.site)
    @execute(statement.command, edit scope)
  }
}

fn Run.execute(edit self, command: Command, edit scope: Scope) {
  match command {
    :assign(names, value) => bind(edit scope, names, @values(value, scope))
    :call(call) => _ = @call(call, scope)
    :mark(parts) => @mark(parts, scope)
    :glaze(glaze, points) => @glaze(glaze, points, scope)
    :glaze_elsewhere(glaze) => @glaze_elsewhere(glaze)
    :repeat(around, body) => @repeat(around, body, edit scope)
    :reflect(mirror, body) => @reflect(mirror, body, edit scope)
  }
}

fn bind(edit scope: Scope, names: [Text], values: [Id]) {
  if names.size != values.size {
    fail Problem {
      message: "expected {values.size.with_noun("name", "names")}, but found {names.size}",
    }
  }

  for at, name in names {
    if scope.has(name) {
      fail Problem { message: "the name `{name}` is already taken" }
    }

    scope[name] = values[at]
  }
}

fn Run.mark(edit self, parts: [Expression], scope: Scope) {
  if parts is [whole] {
    line = @value_of_kind(whole, [:line], scope)
    return @marks.push(:line(line))
  }

  points = @points(parts, scope)
  for at in 1..points.size {
    if @figure.coincide(points[at - 1], points[at]) { fail SamePoint {} }
    @marks.push(:segment(Segment { from: points[at - 1], to: points[at] }))
  }
}

fn Run.glaze(edit self, glaze: Glaze, points: [Expression], scope: Scope) {
  for id in @points(points, scope) {
    @dabs.push(Dab { point: @figure.point(id), glaze, trail: Frozen.of(@trail) })
  }
}

fn Run.glaze_elsewhere(edit self, glaze: Glaze) {
  if @elsewhere is not none {
    fail Problem { message: "`elsewhere` can only be used once" }
  }

  @elsewhere = glaze
}

fn Run.repeat(edit self, around: Around, body: [Statement], edit scope: Scope) {
  repeat = Repeat {
    count: around.count,
    center: @value_of_kind(around.center, [:point], scope),
    from: @value_of_kind(around.from, [:point], scope),
    to: @value_of_kind(around.to, [:point], scope),
  }

  motif = @motif(body, edit scope)
  @add(symmetry.repeat(edit @figure, motif, repeat))
}

fn Run.reflect(edit self, mirror: Expression, body: [Statement], edit scope: Scope) {
  line = @value_of_kind(mirror, [:line], scope)
  ends = @figure.line_points(line)
  motif = @motif(body, edit scope)
  @add(symmetry.reflect(edit @figure, motif, ends))
}

// Runs a symmetry's block once, and hands over its marks and dabs. The names that it gives end with
// it.
fn Run.motif(edit self, body: [Statement], edit scope: Scope) -> Motif {
  max_depth 1000

  (first_mark, first_dab) = (@marks.size, @dabs.size)
  heading = @trail.site
  @execute_all(body, edit scope)
  @trail.move_to(heading)  // A copy that can't be made is the symmetry's mistake.
  for statement in body {
    :assign(names, _) = statement.command else continue
    for name in names { _ = scope.swap_remove(name) }
  }

  Motif { marks: @marks.split_off(first_mark), dabs: @dabs.split_off(first_dab) }
}

fn Run.add(edit self, take motif: Motif) {
  @marks.append(motif.marks)
  @dabs.append(motif.dabs)
}
