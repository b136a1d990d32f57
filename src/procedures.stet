// Calls the designer's own constructions.
part of interpreter

fn by_name(procedures: [Procedure]) -> Map<Text, Frozen<Procedure>> {
  var named = Map<Text, Frozen<Procedure>>()
  for procedure in procedures {
    Procedure { site, name, .. } = procedure
    if Tool.from_name(name) is not none { fail Mistake.at(site, "`{name}` is built in") }
    if named.get(name) is some(earlier) {
      fail Mistake.at(site, "`{name}` is already defined at {earlier.site.text()}")
    }

    named[name] = Frozen.of(procedure)
  }

  named
}

fn Run.call_procedure(edit self, call: Call, scope: Scope) -> List<Id> {
  procedure = @procedures.get(call.name)
    else fail Problem { message: "there's no procedure named `{call.name}`" }
  if call.arguments.size != procedure.parameters.size {
    wanted = procedure.parameters.size.with_noun("argument", "arguments")
    fail Problem { message: "`{call.name}` takes {wanted}, but was given {call.arguments.size}" }
  }

  // The language has no conditions, so nothing could stop a recursion.
  if @trail.is_inside(call.name) {
    fail Problem { message: "`{call.name}` calls itself, which would never end" }
  }

  arguments = call.arguments.map(argument => @value(argument, scope))
  @trail.enter(procedure.name, procedure.site)
  results = @run_procedure(procedure, arguments)
  @trail.leave()
  results
}

fn Run.run_procedure(edit self, procedure: Procedure, arguments: [Id]) -> List<Id> {
  var scope: Scope = Map()
  bind(edit scope, procedure.parameters, arguments)
  @execute_all(procedure.body, edit scope)
  ending = procedure.ending else return []
  @trail.move_to(ending.site)
  ending.results.flat_map(result => @values(result, scope))
}
