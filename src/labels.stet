// What the sheet calls each point, line and circle.
import ./atlas { Shape }
import ./figure { Figure }
import ./interpreter { Scope }
import ./step { Id, Step }

// Labels just the shapes that the steps make, since any other name is no use to the apprentice.
// A shape keeps the first name that the designer gave it. The rest are numbered as they're drawn.
pub fn labels_for(figure: Figure, steps: [Step], names: Scope) -> Map<Id, Text> {
  var first_names = Map<Id, Text>()
  for name, id in names {
    _ = first_names.get_or_insert(figure.atlas.originals[id], name)
  }

  taken = Set.of(names.map((name, _) => in_latin_letters(name)))
  var labels = Map<Id, Text>(), last_numbers = Map<Text, Int>()
  for step in steps {
    if first_names.swap_remove(step.makes) is some(name) {
      labels[step.makes] = name
      continue
    }

    letter = label_letter(figure.shape(step.makes))
    edit number = last_numbers.get_or_insert(letter, 0)
    number += 1
    while taken.has("{letter}{number}") { number += 1 }
    labels[step.makes] = "{letter}{number}"
  }

  labels
}

// On paper, the Cyrillic letters Er and Es can't be told from a label's P and C.
fn in_latin_letters(name: Str) -> Text { name.replace("\u{420}", "P").replace("\u{421}", "C") }

fn label_letter(shape: Shape) -> Text {
  match shape {
    :point(_) => "P"
    :curve(:line(_)) => "L"
    :curve(:circle(_)) => "C"
  }
}
