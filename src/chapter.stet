// One part of a lesson: the solving, or a check.
import ./comparison { Comparison }
import ./step { Step }

// What stands between a line's two sides.
pub type Relation = states(Comparison) | asks(Comparison) | differs

pub fn Relation.sign(self) -> Text {
  match self {
    :states(comparison) => comparison.sign
    :asks(:equal) => "≟"
    :asks(comparison) => "{comparison.sign}?"
    :differs => "≠"
  }
}

pub data Caption { headline: Text, detail: Text }

// A run of steps from the original equation.
pub data Chapter {
  title: Text,
  opening: Caption,
  steps: List<Step>,
  outcome: Relation?,  // what a check finds in its last line, or none if this is the solving
  closing: Caption,
  holds: Bool,  // false if it ends by finding the original false
}

// The relation in the line that the step at `index` leads to.
pub fn Chapter.relation_after(self, index: Size) -> Relation {
  comparison = @steps[index].after.equation.comparison
  outcome = @outcome else return :states(comparison)
  if index == @steps.size - 1 { outcome } else { :asks(comparison) }
}
