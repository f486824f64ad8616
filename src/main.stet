// algebra EQUATION [--out FILE]
import cli
import io
import scan
import ./lesson { Lesson }
import ./parser

// Solves a linear equation step by step, such as "3(x - 2) = x/2 + 4".
data Options {
  equation: cli.AnyText,
  out: cli.File?,  // save to this file, and don't print
}

Options is cli.Cli { equation as "EQUATION", out as "-o --out FILE" }

fn main() -> u8 {
  options = cli.read<Options>("algebra") catch e { return cli.report(e) }
  typed = options.equation.text()
  equation = parser.parse(typed) catch mistake {
    io.print_error(pointing_at(mistake, typed))
    return 1
  }

  output = Lesson.new(equation).text()
  io.save_or_print(options.out?.path(), add => add(output)) catch e {
    return io.report(3, "algebra: {e}")
  }

  0
}

fn pointing_at(mistake: scan.ParseError, typed: Str) -> Text {
  "algebra: {mistake.message}\n  {parser.on_one_line(typed)}\n  {"^".pad_start(mistake.column)}"
}
