// Where the parts of the picture are, from top to bottom, in the SVG's own units.
import ./geometry { Bounds }

pub const width = 1280
pub const height = 720
pub const middle = width / 2

// Lines and captions keep this clear of the left and right edges.
const margin = 60
pub const usable_width = width - 2 * margin

// The header has a chapter's title, a reminder of the equation and a count of the steps.
pub const header_inset = 40
pub const header_baseline = 58
pub const reminder_space = Bounds { left: middle - 300, top: 14, right: middle + 300, bottom: 86 }

// The board shows a step's two lines.
pub const upper_line_y = 205.0
pub const line_distance = 250.0
pub const line_reach = 98.0  // how far a line may extend above or below its sign

// The last scene has the question and the answer in place of the board.
pub table LastScene | question_bottom: Int | answer_bottom: Int | words_baseline: Int {
  roomy             | 300                  | 540                | 440
  above_number_line | 230                  | 420                | 355
}

pub fn LastScene.question_space(self) -> Bounds { across(top: 110, bottom: @question_bottom) }

pub fn LastScene.answer_space(self) -> Bounds {
  across(top: @question_bottom + 20, bottom: @answer_bottom)
}

fn across(top: Int, bottom: Int) -> Bounds {
  Bounds { left: margin, top, right: width - margin, bottom }
}

// The number line
pub const axis_y = 466
pub const axis_reach = 560     // from the middle to each end
pub const zero_distance = 420  // from the middle
pub const label_baseline = axis_y + 62
pub const label_width = 740.0

// The caption is on a panel that goes down to the bottom edge.
pub const caption_top = 564
pub const headline_baseline = 612
pub const detail_top = 628
pub const detail_height = 80

// The progress bar is along the bottom edge.
pub const progress_height = 6
