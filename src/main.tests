// Runs the real main on a simulated machine. The tests here are about its options, files and exit
// codes. Those in tests/ use the same helpers, with a file for each topic.
import server/scenarios { CommandResult, run_command }

const basics: Str = embed "../examples/basics.girih"

// This takes other steps than the `midpoint` in basics.girih.
const halves = `
  procedure midpoint(P, Q) {
    left = cross(circle(P, Q), circle(Q, P), left_of(P, Q))
    right = cross(circle(P, Q), circle(Q, P), right_of(P, Q))
    return cross(line(P, Q), line(left, right))
  }
  `

pub const tent = """
  tile square A, B, C, D
  unused = cross(line(A, C), line(B, D))
  P1 = cross(circle(A, B), circle(B, A), nearest(unused))
  mark A, P1, A
  mark line(B, P1)
  """

// Runs the program once. The arguments may name the files `design`, `basics` and `halves`, and any
// `others`.
pub fn girih(arguments: Str, design: Str, others: [(Str, [u8])] = []) -> CommandResult {
  var files: List<(Str, [u8])> = [("design", design), ("basics", basics), ("halves", halves)]
  files.extend(others)
  files.retain(((name, _)) => arguments.words().has(name))

  var outcome: CommandResult? = none
  scenarios.run(main, autostart: false, files: files, () => { outcome = run_command(arguments) })
  outcome else panic("the scene runs the command")
}

// A run that prints the sheet's heading, and then exactly these sections.
pub fn sheet(tile: Str, size: Str, sections: Str) -> CommandResult {
  stdout = """
    A {tile} tile with sides of {size}
    Trace it on a larger sheet, with an edge at the bottom.
    Coordinates are (right, up) from its bottom left corner.

    {sections}

    """
  CommandResult { stdout }
}

// A run that's stopped by a mistake in the design, and prints nothing but this message.
pub fn stopped(message: Str) -> CommandResult {
  CommandResult { exit_code: 1, stderr: "girih: {message}\n" }
}

test "a mistake stops the run before anything is printed" with scenarios {
  expect girih("design -s 1", "{tent}\nX = cross(line(A, B), line(C, D))")
    == stopped("design:6: missing crossing: the two curves don't meet")
}

test "a bad size or a missing file is refused" with scenarios {
  for arguments in ["design", "design -s 0", "design -s -1", "design -s big"] {
    result = girih(arguments, tent)
    expect result.exit_code == 2 and result.stdout.is_empty()
  }

  stderr = "girih: \"x\": no such file or folder\n"
  expect girih("x -s 1", tent) == CommandResult { exit_code: 2, stderr }
}

test "libraries supply procedures, and their mistakes name their own file" with scenarios {
  (good, bad) = ("tile square A, B, C, D\nvee(A, C, B)", "tile square A, B, C, D\nvee(A, C, C)")
  libraries: List<(Str, [u8])> = [
    ("inner", `procedure join(P, Q) { mark P, Q }`),
    ("outer", `procedure vee(P, Q, R) { join(P, Q) join(Q, R) }`),
  ]
  expect girih("design -s 1 --use outer --use inner", good, libraries).stdout
    .contains("Segments (2)")
  expect girih("design -s 1 -u outer -u inner", bad, libraries) == stopped("""
    inner:1: two different points are needed, but these coincide
      called from outer:1
      called from design:2
    """)
  expect girih("design -s 1 -u bad", good, [("bad", bad)])
    == stopped("bad:1: expected `procedure`, but found `tile`")
}
