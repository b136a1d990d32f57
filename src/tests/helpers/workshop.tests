// Runs a design, and checks all that the program prints for it.
import ../../drawing
import ../../instructions
import ../../interpreter
import ../../layout { Layout }
import ../../parser { parse_design, parse_library }
import ../../scale { Side }
import ../models/compass_model { check_kept_compass }
import ../readers/apprentice { Paper, follow }
import ../readers/glazier { Coat, follow_glazing, without_glazing }
import ../readers/viewer { check_glazed_picture, check_picture }

const basics: Str = embed "../../../examples/basics.girih"

// On a tile this large, coordinates are printed finely enough for the glazier to follow.
pub const huge_side: Side = 1_000_000_000_000

fn layout_of(source: Str) -> Layout {
  var design = parse_design("design", source)
  design.procedures.append(parse_library("basics", basics))
  Layout(interpreter.construct(design))
}

pub fn instructions_for(source: Str, side: Side) -> Text {
  instructions.write(layout_of(source), side)
}

pub fn kept_instructions_for(source: Str, side: Side) -> Text {
  var layout = layout_of(source)
  layout.keep_compass()
  instructions.write(layout, side)
}

fn side_length(side: Side) -> F64 { F64(side.units) / 1e6 }

fn steps_without_coordinates(text: Str) -> List<Str> {
  (_, some(steps)) = text.cut_text("\nSteps") else panic("there are no steps")
  steps.lines().map(line => line.cut(':').0)
}

// The instructions can be followed, have the steps that they'd have for a side of 1, and give what
// the picture shows. Returns the apprentice's work.
pub fn check_design(source: Str, side: Side) -> Paper {
  layout = layout_of(source)
  text = instructions.write(layout, side)
  expect steps_without_coordinates(text) == steps_without_coordinates(instructions_for(source, 1))

  paper = follow(text, side_length(side))
  check_picture(drawing.svg(layout, side), paper)
  paper
}

// The instructions for --keep-compass can be followed, have the steps that they'd have for a side
// of 1, and differ from the plain ones just as they should. Returns the apprentice's work.
pub fn check_kept_design(source: Str, side: Side) -> Paper {
  text = kept_instructions_for(source, side)
  expect steps_without_coordinates(text)
    == steps_without_coordinates(kept_instructions_for(source, 1))

  paper = follow(text, side_length(side))
  check_kept_compass(paper, follow(instructions_for(source, 1), 1))
  paper
}

pub data Glazed { instructions: Text, paper: Paper, coats: List<Coat> }

// The instructions can be followed to the end, and give what the picture shows.
pub fn check_glazed_design(source: Str) -> Glazed {
  layout = layout_of(source)
  text = instructions.write(layout, huge_side)
  paper = follow(without_glazing(text), side_length(huge_side))
  coats = follow_glazing(text, paper)
  check_glazed_picture(drawing.svg(layout, huge_side), paper, coats)
  Glazed { instructions: text, paper, coats }
}

// With --keep-compass, a glazier glazes the same regions in the same order.
pub fn check_kept_glazing(source: Str, plain: Glazed) {
  text = kept_instructions_for(source, huge_side)
  paper = follow(without_glazing(text), side_length(huge_side))
  check_kept_compass(paper, plain.paper)

  coats = follow_glazing(text, paper)
  expect coats.map(coat => coat.glaze) == plain.coats.map(coat => coat.glaze)
  for at, coat in coats {
    expected = plain.coats[at].rings
    expect coat.rings.map(ring => ring.size) == expected.map(ring => ring.size)
    for number, ring in coat.rings {
      for place, corner in ring { expect corner.is_at(expected[number][place]) }
    }
  }
}
