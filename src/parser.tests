import random

fn complaint(text: Str) -> Text? {
  _ = parse_design("f", text) catch mistake { return mistake.text() }
  none
}

test "a design is read, whatever its comments, line ends and alphabet" {
  design =
    parse_design("f", "\u{feff}# star\r\ntile square A, Б\r\no'rta = line(A,\n Б) # x\nmark o'rta")
  expect design.header.tile == :square and design.header.corners == ["A", "Б"]
  expect design.body.map(statement => statement.site.line) == [3, 5]
  line = Call { name: "line", arguments: [:name("A"), :name("Б")] }
  expect design.body[0].command == :assign(["o'rta"], :call(line))
  expect design.body[1].command == :mark([:name("o'rta")])
}

test "a comment ends at a carriage return" {
  expect parse_design("f", "tile square A, B, C, D\r# a diagonal\rmark A, C\r").body.size == 1
}

const rosette8: Str = embed "../examples/rosette8.girih"
const basics: Str = embed "../examples/basics.girih"

// The space keeps a bare CR and the next line's LF from making one line end.
fn with_mixed_line_ends(text: Str, seed: u64) -> Text {
  var rng = random.new(seed)
  text.lines().map(line => " {line}{["\n", "\r\n", "\r"][rng.below(3)]}").join("")
}

test "line ends change neither a file's statements nor their line numbers" (seed: u64) {
  expect parse_design("f", with_mixed_line_ends(rosette8, seed)) == parse_design("f", rosette8)
  expect parse_library("f", with_mixed_line_ends(basics, seed)) == parse_library("f", basics)
}

test "a name may begin with a keyword" { expect complaint("tile square A\nmarkaz = A") is none }

const apostrophes: List<Text> = ["'", "\u{2bb}", "\u{2018}", "\u{2019}"]

test "any apostrophe may be anywhere in any name, and is kept as it was typed" {
  name = each("o'rta", "tog'", "'a", "'", "mark'", "g''1", "Б'").replace("'", each(apostrophes))
  text = "tile square {name}\nprocedure {name}({name}) \{}\n{name} = {name}({name})"
  design = parse_design("f", text)
  expect design.header.corners == [name]
  expect design.procedures[0].name == name and design.procedures[0].parameters == [name]
  expect design.body[0].command == :assign([name], :call(Call { name, arguments: [:name(name)] }))
}

test "a slip is reported with its line" {
  expect complaint("")
    == "f:1: expected a first line such as `tile square A, B, C, D`, but found the end of the file"
  expect complaint("tile oval A") == "f:1: expected `square` or `hexagon`, but found `oval`"
  expect complaint("tile square A\nX = line(A, A\n")
    == "f:2: expected `)`, but found the end of the file"
  expect complaint("tile square A\nX = 3") == "f:2: expected a name, but found `3`"
  expect complaint("tile square A\nX = mark") == "f:2: expected a name, but found `mark`"
  expect complaint("tile square A\n\nX : A") == "f:3: expected `=`, but found `:`"
  expect complaint("tile square A\nX = " + "f(".repeat(5000)) == "f:2: this is nested too deeply"
}

test "a glaze is given at points, or elsewhere" {
  body = parse_design("f", "tile square A\nglaze ochre at A, at\nglaze black elsewhere").body
  expect body.map(statement => statement.command)
    == [:glaze(:ochre, [:name("A"), :name("at")]), :glaze_elsewhere(:black)]
}

test "the words of glazing are still names" {
  statement = each("glaze = white", "glaze, at = f(A)", "glaze(elsewhere)", "X = glaze\nwhite = A")
  body = parse_design("f", "tile square A\n{statement}").body
  expect body.all(parsed => parsed.command is :assign(_, _) | :call(_))
}

test "a slip in a glaze is reported with its line" {
  expect complaint("tile square A\nglaze pink at A")
    == "f:2: expected a glaze (white, ochre, turquoise, green, cobalt, black), but found `pink`"
  expect complaint("tile square A\nglaze white A")
    == "f:2: expected `at` or `elsewhere`, but found `A`"
  expect complaint("tile square A\nglaze white at")
    == "f:2: expected a name, but found the end of the file"

  heading = each("procedure f(P)", "reflect across a", "repeat 2 around A from B to C")
  expect complaint("tile square A\n{heading} \{\nglaze white elsewhere }")
    == "f:3: `elsewhere` can't be in a block or a procedure"
}
