// algebra EQUATION [--out FILE] [--seconds N] [--text] [--decimal]
import cli
import io
import scan
import ./film { film }
import ./lesson { Lesson }
import ./parser
import ./teaching { teaches }
import ./transcript { transcript }

// Solves a linear equation or inequality, such as "3(x - 2) = x/2 + 4" or "5 - 2x >= 11", and
// prints the steps as an animated SVG.
data Options {
  equation: cli.AnyText,
  out: cli.File?,        // save to this file, and don't print
  seconds: Seconds = 5,  // how long each step takes
  text: Bool,            // write the steps as plain text instead
  decimal: Bool,         // give the answer as a decimal, unless its digits never end
}

type Seconds = Int where 1 <= it <= 3600

Options is cli.Cli { equation as "EQUATION", out as "-o --out FILE" }

fn main() -> u8 {
  // What's written is the text or the film of a right lesson, for the equation on the command line.
  claim before write(_, output) {
    any cli.read<Options>(_, _, _, _, _) returned options {
      any parser.parse(typed) returned equation {
        typed == options.equation.text()
          and if options.text {
            any transcript(lesson) returned text { output == text and teaches(lesson, equation) }
          } else {
            any film(lesson, _) returned svg { output == svg and teaches(lesson, equation) }
          }
      }
    }
  }

  // It goes only to the file that --out names, or is printed if there's none.
  claim before write(out, _) {
    any cli.read<Options>(_, _, _, _, _) returned options { out == options.out }
  }

  // Nothing else is saved, and success means that it was written.
  claim never uses files except [write]
  claim write.calls.size <= 1
  claim if result == 0 {
    after Lesson.new(_, _) returned _ { write returned _ }
  }

  options = cli.read<Options>("algebra") catch e { return cli.report(e) }
  typed = options.equation.text()
  equation = parser.parse(typed) catch mistake {
    io.print_error(pointing_at(mistake, typed))
    return 1
  }

  lesson = Lesson.new(equation, as_decimal: options.decimal)
  output = if options.text {
    transcript(lesson)
  } else {
    film(lesson, Duration.from_seconds(options.seconds))
  }

  write(options.out, output) catch e { return io.report(3, "algebra: {e}") }

  0
}

fn write(out: cli.File?, output: Str) {
  claim before io.save_or_print(path, _) { path == out?.path() }
  claim never uses files except [io.save_or_print]

  io.save_or_print(out?.path(), add => add(output))
}

fn pointing_at(mistake: scan.ParseError, typed: Str) -> Text {
  "algebra: {mistake.message}\n  {parser.on_one_line(typed)}\n  {"^".pad_start(mistake.column)}"
}
