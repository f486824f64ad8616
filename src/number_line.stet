// What a number line shows of the solutions.
import ./comparison { order_between }
import ./conclusion { Conclusion }
import ./fraction { Fraction }

pub type Dot = hollow | filled

// `middle` is the boundary, or zero if there's none, and `label` is how it's written.
pub data NumberLine {
  middle: Fraction,
  label: Text,
  dot: Dot?,
  shades_left: Bool,
  shades_right: Bool,
}

// True if a student would read x as a solution.
pub spec fn NumberLine.includes(self, x: Fraction) -> Bool {
  match order_between(
    x.top.value() * @middle.bottom.value(),
    @middle.top.value() * x.bottom.value(),
  ) {
    :below => @shades_left
    :above => @shades_right
    :level => if @dot is some(dot) { dot is :filled } else { @shades_left or @shades_right }
  }
}

pub fn NumberLine.of(conclusion: Conclusion) -> NumberLine {
  claim every x: Fraction { result.includes(x) == conclusion.solutions().has(x) }
  claim if conclusion is :only(_, numeral) | :ray(_, numeral) { result.label == numeral }

  zero = Fraction.from_int(0)
  match conclusion {
    :only(middle, numeral) => NumberLine {
      middle,
      label: numeral,
      dot: :filled,
      shades_left: false,
      shades_right: false,
    }
    :ray(ray, numeral) => NumberLine {
      middle: ray.boundary,
      label: numeral,
      dot: if ray.has_boundary() { :filled } else { :hollow },
      shades_left: not ray.goes_up(),
      shades_right: ray.goes_up(),
    }
    :no_number => NumberLine {
      middle: zero,
      label: "0",
      dot: none,
      shades_left: false,
      shades_right: false,
    }
    :every_number => NumberLine {
      middle: zero,
      label: "0",
      dot: none,
      shades_left: true,
      shades_right: true,
    }
  }
}
