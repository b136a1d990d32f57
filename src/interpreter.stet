// Carries out a design's statements.
part expressions, procedures

import ./choice { BadCrossing, Choice }
import ./figure { Figure, SamePoint }
import ./merge { with_first_ends }
import ./overlap
import ./plan { Plan }
import ./real { TooClose }
import ./replica { Drifted }
import ./step { Id, Segment }
import ./symmetry { BadTurn, Repeat }
import ./syntax {
  Around, Call, Command, Design, Expression, Mistake, Procedure, Site, Statement, TileLine,
}
import ./trim { Mark, trim }

// The names that a statement can use, in the order that they were given.
pub type Scope = Map<Text, Id>

pub data Construction { figure: Figure, trimmed: List<Segment>, names: Scope }

type Run {
  figure: Figure,
  marks: List<Mark> = [],
  procedures: Map<Text, Frozen<Procedure>>,
  active_calls: List<Text> = [],
}

// A mistake that doesn't know its line yet.
data Problem { message: Text }

pub fn construct(design: Design) -> Construction {
  TileLine { site, tile, corners } = design.header
  var run = Run { figure: Figure(tile), procedures: by_name(design.procedures) }
  var names: Scope = Map()
  at_site(site, () => bind(edit names, corners, run.figure.corners))
  run.execute_all(design.body, edit names)

  trimmed = run.marks.filter_map(mark => trim(edit run.figure, mark)) catch failure {
    match failure {
      TooClose(too_close) => fail too_close
      Drifted(drifted) => fail drifted
      SamePoint(_) | BadCrossing(_) =>
        panic("a mark has a length, and crosses the edge that cuts it")
    }
  }

  Construction { figure: run.figure, trimmed, names }
}

pub fn Construction.plan(self) -> Plan {
  // Joining keeps just one of the ends at a point, and would choose it by its rounding error.
  segments = with_first_ends(@trimmed, @figure.atlas.originals)
  Plan(@figure, overlap.joined(@figure, segments))
}

// Words each failure for the designer, and says where it happened.
fn at_site<T>(
  site: Site,
  work: fn() -> T fails Mistake | InCall | TooDeep | Problem | BadCrossing | BadTurn | SamePoint | TooClose | Drifted,
) -> T {
  work() catch failure {
    message: Text = match failure {
      Mistake(mistake) => fail mistake
      InCall(call) => fail Mistake { ..call.mistake, callers: call.mistake.callers + [site] }
      TooDeep(_) => "this is nested too deeply"
      Problem(problem) => problem.message
      BadCrossing(crossing) => crossing.message
      BadTurn(turn) => turn.text()
      SamePoint(_) => "two different points are needed, but these coincide"
      TooClose(too_close) => too_close.text()
      Drifted(drifted) => drifted.text()
    }

    fail Mistake { site, message }
  }
}

fn Run.execute_all(edit self, body: [Statement], edit scope: Scope) {
  for statement in body {
    at_site(statement.site, () => @execute(statement.command, edit scope))
  }
}

fn Run.execute(edit self, command: Command, edit scope: Scope) {
  match command {
    :assign(names, value) => bind(edit scope, names, @values(value, scope))
    :call(call) => _ = @call(call, scope)
    :mark(parts) => @mark(parts, scope)
    :repeat(around, body) => @repeat(around, body, edit scope)
    :reflect(mirror, body) => @reflect(mirror, body, edit scope)
  }
}

fn bind(edit scope: Scope, names: [Text], values: [Id]) {
  if names.size != values.size {
    fail Problem {
      message: "expected {values.size.with_noun("name", "names")}, but found {names.size}",
    }
  }

  for at, name in names {
    if scope.has(name) {
      fail Problem { message: "the name `{name}` is already taken" }
    }

    scope[name] = values[at]
  }
}

fn Run.mark(edit self, parts: [Expression], scope: Scope) {
  if parts is [whole] {
    line = @value_of_kind(whole, [:line], scope)
    return @marks.push(:line(line))
  }

  points = @points(parts, scope)
  for at in 1..points.size {
    if @figure.coincide(points[at - 1], points[at]) { fail SamePoint {} }
    @marks.push(:segment(Segment { from: points[at - 1], to: points[at] }))
  }
}

fn Run.repeat(edit self, around: Around, body: [Statement], edit scope: Scope) {
  repeat = Repeat {
    count: around.count,
    center: @value_of_kind(around.center, [:point], scope),
    from: @value_of_kind(around.from, [:point], scope),
    to: @value_of_kind(around.to, [:point], scope),
  }

  motif = @motif(body, edit scope)
  @marks.append(symmetry.repeat(edit @figure, motif, repeat))
}

fn Run.reflect(edit self, mirror: Expression, body: [Statement], edit scope: Scope) {
  line = @value_of_kind(mirror, [:line], scope)
  ends = @figure.line_points(line)
  motif = @motif(body, edit scope)
  @marks.append(symmetry.reflect(edit @figure, motif, ends))
}

// Runs a symmetry's block once, and hands over its marks. The names that it gives end with it.
fn Run.motif(edit self, body: [Statement], edit scope: Scope) -> List<Mark> {
  max_depth 1000

  first_mark = @marks.size
  @execute_all(body, edit scope)
  for statement in body {
    :assign(names, _) = statement.command else continue
    for name in names { _ = scope.swap_remove(name) }
  }

  @marks.split_off(first_mark)
}
