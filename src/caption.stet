// Sets a caption under the equations, wrapped and shrunk to fit so that none of it is left out.
import markup
import ./drawing
import ./layout { detail_height, detail_top, headline_baseline, middle, usable_width }

pub data Phrase { words: Text, color: Text }

const largest_size = 26

pub fn caption(headline: Str, phrases: [Phrase]) -> Html {
  var size = F64(largest_size), lines = wrapped(phrases, columns_at(size))
  while not fits(lines, size) {
    size *= 0.9
    lines = wrapped(phrases, columns_at(size))
  }

  var details = List<Html>()
  for index, line in lines {
    spans: List<Html> = line.map(part => "<tspan fill='{part.color}'>{part.words}</tspan>")
    y = F64(detail_top) + line_height(size) * (F64(index) + 0.8)
    details.push(
      "<text x='{middle}' y='{y.to_fixed(2)}' font-size='{size.to_fixed(3)}'>{spans}</text>"
    )
  }

  headline_size = min(32.0, F64(usable_width) / (0.6 * F64(headline.char_count())))
  "<text x='{middle}' y='{headline_baseline}' font-size='{headline_size.to_fixed(3)}' font-weight='bold' fill='{drawing.ink}'>{headline}</text>{details}"
}

fn line_height(size: F64) -> F64 { 1.3 * size }

// On average, a character is a little over half as wide as the type size.
fn columns_at(size: F64) -> Int {
  (F64(usable_width) / (0.56 * size)).to_int() else panic("the size is positive")
}

fn fits(lines: [List<Phrase>], size: F64) -> Bool {
  F64(lines.size) * line_height(size) <= F64(detail_height)
    and lines.all(line => line.sum(part => part.words.char_count()) <= columns_at(size))
}

// Breaks lines between phrases where it can, and otherwise between words.
fn wrapped(phrases: [Phrase], columns: Int) -> List<List<Phrase>> {
  var lines = List<List<Phrase>>(), line = List<Phrase>(), used = 0
  for index, phrase in phrases {
    text = if index < phrases.size - 1 { "{phrase.words};" } else { phrase.words }
    pieces: List<Str> = if text.char_count() < columns { [text] } else { text.words().list() }
    for piece in pieces {
      if used > 0 and used + 1 + piece.char_count() > columns {
        lines.push(replace(edit line, []))
        used = 0
      }

      words = if used > 0 { " {piece}" } else { "{piece}" }
      used += words.char_count()
      line.push(Phrase { words, color: phrase.color })
    }
  }

  lines + [line]
}

test "wrapping keeps every word, and keeps a phrase together if it can" {
  phrases = ["1 and 2 make 3", "x and x make 2x", "a phrase that is too long for a line"].map(
    words => Phrase { words, color: "" }
  )
  lines = wrapped(phrases, 20).map(line => line.map(part => part.words).join(""))
  expect lines == ["1 and 2 make 3;", "x and x make 2x; a", "phrase that is too", "long for a line"]
}

test "a caption is shrunk until even its longest number fits" {
  number = "9".repeat(5000)
  expect caption("Long", [Phrase { words: number, color: "" }]).text().contains(number)
}
