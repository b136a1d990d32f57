// Calls the designer's own constructions.
part of interpreter

// A mistake on its way out of a procedure, to the line that called it.
data InCall { mistake: Mistake }

fn by_name(procedures: [Procedure]) -> Map<Text, Frozen<Procedure>> {
  var named = Map<Text, Frozen<Procedure>>()
  for procedure in procedures {
    Procedure { site, name, .. } = procedure
    if Tool.from_name(name) is not none { fail Mistake { site, message: "`{name}` is built in" } }
    if named.get(name) is some(earlier) {
      fail Mistake { site, message: "`{name}` is already defined at {earlier.site.text()}" }
    }

    named[name] = Frozen.of(procedure)
  }

  named
}

fn Run.call_procedure(edit self, call: Call, scope: Scope) -> List<Id> {
  procedure = @procedures.get(call.name)
    else fail Problem { message: "there's no procedure named `{call.name}`" }
  if call.arguments.size != procedure.parameters.size {
    wanted = procedure.parameters.size.with_noun("argument", "arguments")
    fail Problem { message: "`{call.name}` takes {wanted}, but was given {call.arguments.size}" }
  }

  // The language has no conditions, so nothing could stop a recursion.
  if @active_calls.has(call.name) {
    fail Problem { message: "`{call.name}` calls itself, which would never end" }
  }

  arguments = call.arguments.map(argument => @value(argument, scope))
  @active_calls.push(call.name)
  @call_sites.push(@site)
  results = @run_procedure(procedure, arguments) catch Mistake(mistake) { fail InCall { mistake } }
  _ = @active_calls.pop()
  @site = @call_sites.pop() else panic("this call's site was pushed")
  results
}

fn Run.run_procedure(edit self, procedure: Procedure, arguments: [Id]) -> List<Id> {
  var scope: Scope = Map()
  at_site(procedure.site, () => bind(edit scope, procedure.parameters, arguments))
  @execute_all(procedure.body, edit scope)
  ending = procedure.ending else return []
  @site = ending.site
  at_site(ending.site, () => ending.results.flat_map(result => @values(result, scope)))
}
