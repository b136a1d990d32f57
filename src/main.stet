import cli
import io
import ./drawing
import ./instructions
import ./interpreter
import ./layout { Layout }
import ./parser
import ./real { TooClose }
import ./replica { Drifted }
import ./scale { Side }
import ./syntax { Design, Mistake, Procedure }

// Runs a compass-and-ruler construction, and lists the steps that draw its pattern on a tile.
data Options {
  design: cli.File,
  size: Side,                 // the length of the tile's side, in any unit
  libraries: List<cli.File>,  // a file of procedures that the design calls
  svg: Bool,                  // print a picture in place of the steps
  keep_compass: Bool,         // draw circles of one radius together
}

Options is cli.Cli {
  design as "DESIGN", size as "-s --size LENGTH", libraries as "-u --use FILE"
}

fn read_design(options: Options) -> Design {
  var shared = List<Procedure>()
  for library in options.libraries {
    shared.append(parser.parse_library(library.text(), io.read_text(library.path())))
  }

  design = parser.parse_design(options.design.text(), io.read_text(options.design.path()))
  Design { ..design, procedures: shared + design.procedures }
}

fn run(options: Options) -> Text {
  var layout = Layout(interpreter.construct(read_design(options)))
  if options.svg { return drawing.svg(layout, options.size) }
  if options.keep_compass { layout.keep_compass() }
  instructions.write(layout, options.size)
}

fn stop(exit_code: u8, message: Str) -> u8 {
  io.print_error("girih: {message}")
  exit_code
}

fn main() -> u8 {
  // Steps are only printed once the whole design has run without a mistake.
  claim before io.with_stdout(_) { interpreter.construct returned _ and run returned _ }
  claim never uses Stdout except [io.with_stdout, cli.read, cli.report]
  claim if run failed _ { result != 0 }
  claim after run(_) returned _ { io.with_stdout called }

  options = cli.read<Options>("girih") catch e { return cli.report(e) }
  output = run(options) catch failure {
    return match failure {
      Mistake(mistake) => stop(1, mistake.text())
      TooClose(too_close) => stop(1, too_close.text())
      Drifted(drifted) => stop(1, drifted.text())
      io.Error(unread) => stop(2, "{unread}")
    }
  }

  io.with_stdout(add => add(output)) catch e { return stop(3, "the output is incomplete: {e}") }
  0
}
