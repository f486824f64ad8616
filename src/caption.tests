import ./footage { Footage, under_way }
import ./screen { Band }

// The caption can be read whenever a number or a letter is moving.
pub fn expect_captioned(footage: Footage) {
  step = footage.cue.step
  moving = Set.of(footage.tracks.flat_map(under_way))
  for index in moving {
    expect Band.caption.text(footage.frames[index]) == "{step.move.headline} {step.caption()}"
  }

  // Each action's words have the color of its highlights.
  var colors: List<Text> = step.move.headline.words().map(_ => copy drawing.ink)
  for index, action in step.actions {
    colors += action.words.words().map(_ => copy drawing.accent_of(step.move, index).strong)
    for shape in action.symbols.filter_map(id => footage.old_line.get(id)) {
      expect not footage.chips_behind(shape, index).is_empty()
    }
  }

  expect Band.caption.words(footage.last()).map(word => word.1) == colors
}
