import ./parser
import ./step { Stage }
import ./typeset { typeset }

test "a row draws each symbol that's written, and its relation" {
  line = typeset(Stage.new(parser.parse("2(x - 1) = 1/3")).equation)
  picture = row(line, :differs).xml()
  expect ["2", "x", "1", "3"].map(text => picture.count(">{text}</text>")) == [1, 1, 2, 1]
  expect picture.count("<path") == 6  // two parentheses, a minus, a bar, and two for the relation
}

test "a picture is centered, and shrunk only if it has to be" {
  space = Bounds { left: 0, top: 0, right: 100, bottom: 100 }
  wide = Bounds { left: -100, top: 0, right: 300, bottom: 20 }
  expect fitted("", wide, space, 1.0)
    .text()
    .contains("translate(50 50) scale(0.25) translate(-100 -10)")
  expect fitted("", space, space, 0.5).text().contains("scale(0.5)")
}
