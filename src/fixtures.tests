// Runs the program's own code, to make the things that tests start from.
import ./film { film }
import ./fraction { Fraction }
import ./lesson { Lesson }
import ./parser
import ./transcript { transcript }
import ./viewer { Movie }

pub fn ratio(top: Int, bottom: Int) -> Fraction {
  Fraction.from_int(top).over(Fraction.from_int(bottom)) else panic("the test divides by zero")
}

// As on the command line, there's no decimal unless it's asked for.
pub fn lesson_for(typed: Str, as_decimal: Bool = false) -> Lesson {
  Lesson.new(parser.parse(typed), as_decimal)
}

// Returns the lesson as plain text.
pub fn taught(typed: Str, as_decimal: Bool = false) -> Text {
  transcript(lesson_for(typed, as_decimal))
}

// A lesson and its film, both as it's written and in the viewer.
pub data Filmed { lesson: Lesson, svg: Text, movie: Movie }

pub fn filmed(typed: Str, as_decimal: Bool = false, step_time: Duration = 5s) -> Filmed {
  lesson = lesson_for(typed, as_decimal)
  svg = film(lesson, step_time)
  movie = Movie.new(svg)
  Filmed { lesson, svg, movie }
}
