import ./parser

const samples: List<Text> = [
  "x = 1",
  "1/2 = 1/3",
  "2(x + 1)/3 - x/4 = 0.5 - (x - 2)",
  "3(x + 1/2) = 3x + 2",
  "2(n + 1) = 2n + 2",
]

// The start and length of each scene that has to be switched on, in milliseconds.
fn scene_times(svg: Str) -> List<(Int, Int)> {
  marker = "to='inline' begin='clock.begin+"
  svg.lines().filter_map(line => {
    (start, rest) = (try line.cut_text(marker).1).cut_text("ms' dur='")
    (try start.to_int(), try (try rest).cut('m').0.to_int())
  })
}

test "scenes follow each other with no gap, and then the verdict fills out the loop" {
  lesson = Lesson.new(parser.parse(each(samples)))
  svg = film(lesson, 2s)
  times = scene_times(svg)
  expect times.size == lesson.chapters.sum(chapter => chapter.steps.size + 2)

  var elapsed = 0
  for (start, length) in times {
    expect start == elapsed
    elapsed += length
  }

  expect svg.contains("to='none' begin='clock.begin+0ms' dur='{elapsed}ms'")
  expect svg.contains("begin='0s;clock.end' dur='{elapsed + 2000}ms'")
}

test "each step's scene has its caption" {
  lesson = Lesson.new(parser.parse(each(samples)))
  svg = film(lesson, 2s)
  scenes = svg.lines().filter(line => line.contains(">Step "))
  steps = lesson.chapters.flat_map(chapter => chapter.steps)
  expect scenes.size == steps.size
  for index, step in steps {
    expect scenes[index].contains(step.move.headline)
    for action in step.actions {
      words: Html = "{action.words}"
      expect scenes[index].contains(words.text())
    }
  }
}

test "a wide or tall line is shrunk to fit the board" {
  wide = Board.holding([Bounds { left: -9000, top: -46, right: 1000, bottom: 46 }])
  expect wide.scale * 10_000.0 <= board_width and wide.middle == -4000
  tall = Board.holding([Bounds { left: -100, top: -46, right: 100, bottom: 980 }])
  expect tall.scale == 0.1 and tall.pitch == 2500
}
