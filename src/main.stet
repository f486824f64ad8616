// algebra EQUATION [--out FILE] [--seconds N] [--text]
import cli
import io
import scan
import ./film { film }
import ./lesson { Lesson }
import ./parser

// Solves a linear equation such as "3(x - 2) = x/2 + 4", and prints the steps as an animated SVG.
data Options {
  equation: cli.AnyText,
  out: cli.File?,        // save to this file, and don't print
  seconds: Seconds = 5,  // how long each step takes
  text: Bool,            // write the steps as plain text instead
}

type Seconds = Int where 1 <= it <= 3600

Options is cli.Cli { equation as "EQUATION", out as "-o --out FILE" }

fn main() -> u8 {
  options = cli.read<Options>("algebra") catch e { return cli.report(e) }
  typed = options.equation.text()
  equation = parser.parse(typed) catch mistake {
    io.print_error(pointing_at(mistake, typed))
    return 1
  }

  lesson = Lesson.new(equation)
  output = if options.text {
    lesson.text()
  } else {
    film(lesson, Duration.from_seconds(options.seconds))
  }

  io.save_or_print(options.out?.path(), add => add(output)) catch e {
    return io.report(3, "algebra: {e}")
  }

  0
}

fn pointing_at(mistake: scan.ParseError, typed: Str) -> Text {
  "algebra: {mistake.message}\n  {parser.on_one_line(typed)}\n  {"^".pad_start(mistake.column)}"
}
