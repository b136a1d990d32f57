import ./apprentice { follow }
import ./parser { parse_design, parse_library }

const basics: Str = embed "../examples/basics.girih"
const star6: Str = embed "../examples/star6.girih"
const rosette8: Str = embed "../examples/rosette8.girih"
const star10: Str = embed "../examples/star10.girih"
const rosette12: Str = embed "../examples/rosette12.girih"

fn instructions_for(source: Str, side: Side) -> Text {
  var design = parse_design("design", source)
  design.procedures.append(parse_library("basics", basics))
  made = interpreter.construct(design)
  write(made.figure, Plan(made.figure, made.trimmed), made.names, side)
}

test "an apprentice can follow each example" {
  (source, segments) = each((star6, 12), (rosette8, 40), (star10, 10), (rosette12, 60))
  expect follow(instructions_for(source, 150), 150).size == segments
}

fn steps_without_coordinates(source: Str, side: Side) -> List<Text> {
  text = instructions_for(source, side)
  (_, some(steps)) = text.cut_text("\nSteps") else panic("there are no steps")
  steps.lines().map(line => "{line.cut(':').0}")
}

test "the steps are the same at every size" (side: Side) {
  expect steps_without_coordinates(star6, side) == steps_without_coordinates(star6, 1)
}

test "what's marked off the tile costs no steps" {
  off_tile = "\nX = cross(line(A, B), line(C, D))\nmark X, B"
  expect instructions_for(star6 + off_tile, 1) == instructions_for(star6, 1)
}

test "a design with no marks has no steps" {
  expect instructions_for("tile square A, B, C, D", 1).ends_with("Segments (0)\n\nSteps (0)\n")
}

test "curves that only touch are described that way" {
  text = instructions_for(
    "tile square A, B, C, D mark A, cross(circle(midpoint(A, B), A, D), line(C, D))",
    2,
  )
  expect text.contains("at the touching point of C3 and L3: (1.00000, 2.00000).")
  expect follow(text, 2).size == 1
}
