// Runs the real main on a simulated machine. The tests here are about its options, files and exit
// codes. Those in tests/ use the same helpers, with a file for each topic.
import server/scenarios { CommandResult, run_command }

const basics: Str = embed "../examples/basics.girih"

// This takes other steps than the `midpoint` in basics.girih.
const halves = `
  procedure midpoint(P, Q) {
    left = cross(circle(P, Q), circle(Q, P), left_of(P, Q))
    right = cross(circle(P, Q), circle(Q, P), right_of(P, Q))
    return cross(line(P, Q), line(left, right))
  }
  `

pub const tent = """
  tile square A, B, C, D
  unused = cross(line(A, C), line(B, D))
  P1 = cross(circle(A, B), circle(B, A), nearest(unused))
  mark A, P1, A
  mark line(B, P1)
  """

// Runs the program once. The arguments may name the files `design`, `basics` and `halves`, and any
// `others`.
pub fn girih(arguments: Str, design: Str, others: [(Str, [u8])] = []) -> CommandResult {
  var files: List<(Str, [u8])> = [("design", design), ("basics", basics), ("halves", halves)]
  files.extend(others)
  files.retain(((name, _)) => arguments.words().has(name))

  var outcome: CommandResult? = none
  scenarios.run(main, autostart: false, files: files, () => { outcome = run_command(arguments) })
  outcome else panic("the scene runs the command")
}

// A run that prints the sheet's heading, and then exactly these sections.
pub fn sheet(tile: Str, size: Str, sections: Str) -> CommandResult {
  stdout = """
    A {tile} tile with sides of {size}
    Trace it on a larger sheet, with an edge at the bottom.
    Coordinates are (right, up) from its bottom left corner.

    {sections}

    """
  CommandResult { stdout }
}

// A run that's stopped by a mistake in the design, and prints nothing but this message.
pub fn stopped(message: Str) -> CommandResult {
  CommandResult { exit_code: 1, stderr: "girih: {message}\n" }
}

test "a mistake stops the run before anything is printed" with scenarios {
  expect girih("design -s 1", "{tent}\nX = cross(line(A, B), line(C, D))")
    == stopped("design:6: missing crossing: the two curves don't meet")
}

test "a bad size or a missing file is refused" with scenarios {
  for arguments in ["design", "design -s 0", "design -s -1", "design -s big"] {
    result = girih(arguments, tent)
    expect result.exit_code == 2 and result.stdout.is_empty()
  }

  stderr = "girih: \"x\": no such file or folder\n"
  expect girih("x -s 1", tent) == CommandResult { exit_code: 2, stderr }
}

test "a size above the largest gets the message about decimal places" with scenarios {
  design = "tile square A, B, C, D\nmark A, C\n"
  expect girih("design --size 9223372036854.775807", design).exit_code == 0

  stderr = "girih: --size has to be a number with at most 6 decimal places (see --help)\n"
  expect girih("design --size {each("9223372036854.775808", "1.0000001")}", design)
    == CommandResult { exit_code: 2, stderr }
}

test "libraries supply procedures, and their mistakes name their own file" with scenarios {
  (good, bad) = ("tile square A, B, C, D\nvee(A, C, B)", "tile square A, B, C, D\nvee(A, C, C)")
  libraries: List<(Str, [u8])> = [
    ("inner", `procedure join(P, Q) { mark P, Q }`),
    ("outer", `procedure vee(P, Q, R) { join(P, Q) join(Q, R) }`),
  ]
  expect girih("design -s 1 --use outer --use inner", good, libraries).stdout
    .contains("Segments (2)")
  expect girih("design -s 1 -u outer -u inner", bad, libraries) == stopped("""
    inner:1: two different points are needed, but these coincide
      called from outer:1
      called from design:2
    """)
  expect girih("design -s 1 -u bad", good, [("bad", bad)])
    == stopped("bad:1: expected `procedure`, but found `tile`")
}

test "a file may have a byte-order mark and CR LF, and a library may call a later one"
    with scenarios {
  lines = [
    "\u{feff}tile square A, B, C, D",
    "M = middle(A, B)",
    "# The circle only touches the top edge.",
    "N = cross(circle(M, A, B), line(C, D))",
    "mark A, N",
  ]
  design = lines.map(line => "{line}\r\n").join("")
  middle = `
    procedure middle(P, Q) {
      X, Y = apexes(P, Q)
      return cross(line(P, Q), line(X, Y))
    }
    `
  apexes = `
    procedure apexes(P, Q) {
      left = cross(circle(P, Q), circle(Q, P), left_of(P, Q))
      return left, cross(circle(P, Q), circle(Q, P), other_than(left))
    }
    `
  sections = """
    Points (2)
      A (0.000, 0.000)
      N (100.000, 200.000)

    Segments (1)
      A to N, length 223.607

    Steps (15)
       1. Mark A at the tile's bottom left corner: (0.000, 0.000).
       2. Mark B at the tile's bottom right corner: (200.000, 0.000).
       3. Mark C at the tile's top right corner: (200.000, 200.000).
       4. Mark D at the tile's top left corner: (0.000, 200.000).
       5. Draw circle C1 around A, through B.
       6. Draw circle C2 around B, through A.
       7. Mark P1 at the upper crossing of C1 and C2: (100.000, 173.205).
       8. Mark P2 at the lower crossing of C1 and C2: (100.000, -173.205).
       9. Draw line L1 through A and B.
      10. Draw line L2 through P1 and P2.
      11. Mark M at the crossing of L1 and L2: (100.000, 0.000).
      12. Draw circle C3 around M, with the compass opened from A to B.
      13. Draw line L3 through C and D.
      14. Mark N at the touching point of C3 and L3: (100.000, 200.000).
      15. Paint from A to N.
    """
  expect girih("design -s 200 -u middle -u apexes", design, [
    ("middle", middle),
    ("apexes", apexes),
  ]) == sheet("square", "200", sections)
}
