# How the tests fit together

A file such as src/trim.tests tests the module that it stands beside. This folder has the tests of
whole designs, and what tests share. test/run.sh runs the built program on very large designs.

## Written designs

These run the real command by `girih` in src/main.tests, and most compare all of its output.

| File | What it's about |
|-|-|
| ../main.tests | options, files and exit codes |
| sheets.tests | the coordinates and steps for a plain design |
| pictures.tests | `--svg` |
| glazes.tests | totals, glazing steps, and glazes that are refused |
| keep_compass.tests | `--keep-compass` |
| names.tests | the designer's names, and the labels that they take |
| close_points.tests | very close points and tiny circles |

## Generated designs

No output is written down for these. A generator writes a design, and helpers/workshop.tests prints
it. The readers follow what was printed, and what they arrive at has to match the models.

| File | Its designs |
|-|-|
| random_designs.tests | chains of crossings, with procedures, symmetries and dead ends |
| random_glazes.tests | glazed paths on a small grid, with islands |
| ../instructions.tests | the examples, and layers of symmetries over seven points |
| tilted_lines.tests | uses of a line through two very close points, judged by the same use at an ordinary scale |

The readers and the models have their own geometry. They must never share it with the program, or one
slip would change both.

| File | What it does |
|-|-|
| readers/apprentice.tests | follows the drawing and painting steps, and returns its `Paper` |
| readers/glazier.tests | follows the glazing steps on that paper, and checks the totals |
| readers/viewer.tests | checks that the picture shows what those two did |
| models/crossing_model.tests | says where curves cross, and which crossing a choice means |
| models/paint_model.tests | says what's painted, once marks are copied, trimmed and joined |
| models/region_model.tests | says which regions the painted segments make |
| models/compass_model.tests | says how `--keep-compass` rearranges the plain steps |

## Helpers

| File | What it does |
|-|-|
| helpers/workshop.tests | turns a design into its sheet or its picture, and hands those to the readers |
| helpers/lattice.tests | constructs the points of a grid in a `Figure`, for the modules' own tests |
| helpers/deep_calls.tests | writes the nested calls that make points very close, far or inexact |
| ../real.tests | makes tiny numbers, by `tenth_to_the` and `half_to_the` |
