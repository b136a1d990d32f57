// These tests run the real main on a simulated machine.
import server/scenarios { CommandResult, run_command, write_file }

const basics: Str = embed "../examples/basics.girih"

const tent = """
  tile square A, B, C, D
  unused = cross(line(A, C), line(B, D))
  P1 = cross(circle(A, B), circle(B, A), nearest(unused))
  mark A, P1, A
  mark line(B, P1)
  """

fn with_tool(scene: fn()) {
  scenarios.run(main, autostart: false, files: [("tent", tent)], scene)
}

test "a design becomes coordinates and numbered steps" with scenarios {
  stdout = """
    A square tile with sides of 150
    Trace it on a larger sheet, with an edge at the bottom.
    Coordinates are (right, up) from its bottom left corner.

    Points (4)
      A (0.000, 0.000)
      B (150.000, 0.000)
      P1 (75.000, 129.904)
      P2 (63.397, 150.000)

    Segments (2)
      A to P1, length 150.000
      B to P2, length 173.205

    Steps (12)
       1. Mark A at the tile's bottom left corner: (0.000, 0.000).
       2. Mark B at the tile's bottom right corner: (150.000, 0.000).
       3. Mark C at the tile's top right corner: (150.000, 150.000).
       4. Mark D at the tile's top left corner: (0.000, 150.000).
       5. Draw circle C1 around A, through B.
       6. Draw circle C2 around B, through A.
       7. Mark P1 at the upper crossing of C1 and C2: (75.000, 129.904).
       8. Draw line L1 through B and P1.
       9. Draw line L2 through C and D.
      10. Mark P2 at the crossing of L1 and L2: (63.397, 150.000).
      11. Paint from A to P1.
      12. Paint from B to P2.

    """
  with_tool(() => {
    expect run_command("tent --size 150") == CommandResult { stdout }
  })
}

test "a mistake stops the run before anything is printed" with scenarios {
  with_tool(() => {
    write_file("bad", "{tent}\nX = cross(line(A, B), line(C, D))")
    stderr = "girih: bad:6: missing crossing: the two curves don't meet\n"
    expect run_command("bad -s 1") == CommandResult { exit_code: 1, stderr }
  })
}

test "marks that are too close to trim stop the run, with no line to blame" with scenarios {
  // Y is 1e-18 of a side from D, and so 4e-37 below the top edge.
  design = """
    tile square A, B, C, D
    X = {"midpoint(A, ".repeat(60)}B{")".repeat(60)}
    Y = cross(circle(D, A, X), circle(A, B), nearest(C))
    mark A, Y
    """
  with_tool(() => {
    write_file("basics", basics)
    write_file("close", design)
    stderr = "girih: two positions are too close to tell whether they coincide\n"
    expect run_command("close -s 1 -u basics") == CommandResult { exit_code: 1, stderr }
  })
}

test "a bad size or a missing file is refused" with scenarios {
  with_tool(() => {
    for arguments in ["tent", "tent -s 0", "tent -s -1", "tent -s big"] {
      result = run_command(arguments)
      expect result.exit_code == 2 and result.stdout.is_empty()
    }

    stderr = "girih: \"x\": no such file or folder\n"
    expect run_command("x -s 1") == CommandResult { exit_code: 2, stderr }
  })
}

test "libraries supply procedures, and their mistakes name their own file" with scenarios {
  with_tool(() => {
    write_file("inner", `procedure join(P, Q) { mark P, Q }`)
    write_file("outer", `procedure vee(P, Q, R) { join(P, Q) join(Q, R) }`)
    write_file("good", "tile square A, B, C, D\nvee(A, C, B)")
    write_file("bad", "tile square A, B, C, D\nvee(A, C, C)")
    expect run_command("good -s 1 --use outer --use inner").stdout.contains("Segments (2)")

    stderr = """
      girih: inner:1: two different points are needed, but these coincide
        called from outer:1
        called from bad:2

      """
    expect run_command("bad -s 1 -u outer -u inner") == CommandResult { exit_code: 1, stderr }
    expect run_command("good -s 1 -u bad").stderr
      == "girih: bad:1: expected `procedure`, but found `tile`\n"
  })
}

test "a picture shows the tile, the guides and the pattern, right side up" with scenarios {
  with_tool(() => {
    picture = run_command("tent -s 150 --svg").stdout
    expect picture.contains(`viewBox="-41.673 -191.673 233.345 233.345"`)
    expect picture.contains(`points="0.000 0.000 150.000 0.000 150.000 -150.000 0.000 -150.000"`)
    expect picture.contains(`<circle cx="150.000" cy="0.000" r="150.000"/>`)
    expect picture.contains(`<path d="M 0.000 0.000 L 75.000 -129.904"/>`)
    expect picture.count("<path") == 4 and picture.count("<circle") == 2
  })
}
