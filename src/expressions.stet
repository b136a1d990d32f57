// Evaluates expressions, which constructs the points and curves that they describe.
part of interpreter

type Kind = point | line | circle

fn Run.values(edit self, expression: Expression, scope: Scope) -> List<Id> {
  match expression {
    :name(name) => [
      scope.get(name) else fail Problem { message: "`{name}` hasn't been constructed here" },
    ]
    :call(call) => @call(call, scope)
  }
}

fn Run.call(edit self, call: Call, scope: Scope) -> List<Id> {
  max_depth 1000

  match Tool.from_name(call.name) {
    some(tool) => [@use_tool(tool, call.arguments, scope)]
    none => @call_procedure(call, scope)
  }
}

fn Run.value(edit self, expression: Expression, scope: Scope) -> Id {
  values = @values(expression, scope)
  [value] = values else fail Problem {
    message: "expected one result, but `{expression.brief()}` has {values.size}",
  }

  value
}

table Tool | usage: Str {
  line     | "`line` takes two points"
  circle   | "`circle` takes a center, and then a point on it or two points for its radius"
  cross    | "`cross` takes two curves, and then a choice if they meet twice"
}

fn Run.use_tool(edit self, tool: Tool, arguments: [Expression], scope: Scope) -> Id {
  match tool {
    :line => match @points(arguments, scope) {
      [from, to] => @figure.draw_line(from, to)
      else => fail Problem { message: tool.usage }
    }
    :circle => match @points(arguments, scope) {
      [center, through] => @figure.draw_circle(center, center, through)
      [center, from, to] => @figure.draw_circle(center, from, to)
      else => fail Problem { message: tool.usage }
    }
    :cross => {
      if not 2 <= arguments.size <= 3 { fail Problem { message: tool.usage } }
      first = @value_of_kind(arguments[0], [:line, :circle], scope)
      second = @value_of_kind(arguments[1], [:line, :circle], scope)
      chosen: Choice = if arguments is [_, _, last] { @choice(last, scope) } else { :only }
      @figure.cross(first, second, chosen)
    }
  }
}

const choice_usage =
  "a choice is nearest(P), farthest(P), other_than(P), left_of(P, Q) or right_of(P, Q)"

fn Run.choice(edit self, expression: Expression, scope: Scope) -> Choice {
  :call(call) = expression else fail Problem { message: choice_usage }
  points = @points(call.arguments, scope)
  match (call.name, points) {
    ("nearest", [point]) => :nearest(@figure.point(point))
    ("farthest", [point]) => :farthest(@figure.point(point))
    ("other_than", [point]) => :other_than(@figure.point(point))
    ("left_of", [from, to]) => :left_of(@figure.line_through(from, to))
    ("right_of", [from, to]) => :right_of(@figure.line_through(from, to))
    else => fail Problem { message: choice_usage }
  }
}

fn Run.points(edit self, expressions: [Expression], scope: Scope) -> List<Id> {
  expressions.map(expression => @value_of_kind(expression, [:point], scope))
}

fn Run.value_of_kind(edit self, expression: Expression, wanted: [Kind], scope: Scope) -> Id {
  id = @value(expression, scope)
  kind: Kind = match @figure.shape(id) {
    :point(_) => :point
    :curve(:line(_)) => :line
    :curve(:circle(_)) => :circle
  }

  if wanted.has(kind) { return id }

  needed = wanted.map(each => "a {each.name}").join(" or ")
  fail Problem { message: "expected {needed}, but `{expression.brief()}` is a {kind.name}" }
}
