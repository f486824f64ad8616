// The chapters that check the solutions in the original equation.
import ./accounts { all_accounted_for }
import ./chapter { Caption, Chapter }
import ./comparison { Comparison }
import ./equation { Equation }
import ./fraction { Fraction }
import ./problem { Problem }
import ./solutions { Solutions, sum_value }
import ./teaching { are_checks, has_same_sides, tries }
import ./trial { Trial, ends_at_numbers, has_sides }
import ./value { compare_alike }
import ./wording
import ./working { Working }

part proofs/checking

// An answer is checked by trying it, and a ray at its boundary and just inside. The other verdicts
// take two trials as well: the gap between two linear sides changes at a steady rate, so if it's
// the same twice, it's always the same.
pub fn checking_chapters(working: Working, problem: Problem) -> List<Chapter> {
  proved require problem.comparison == working.first.equation.comparison
  claim are_checks(result, working.first.equation, working.solutions)
  claim if problem.has_letter { result.size > 0 }
  claim every chapter in result { all_accounted_for(working.first, chapter.steps) }

  values: List<Fraction> = match working.solutions {
    :only(answer) => [answer]
    :ray(ray) => [ray.boundary, ray.first_whole()]
    _ if not problem.has_letter => return []
    else => [Fraction.from_int(1), Fraction.from_int(2)]
  }

  var chapters = List<Chapter>(), gaps = List<Fraction>()
  for done, x in values {
    // Each chapter so far tries its own value.
    invariant chapters.size == done
    invariant every i in 0..done { tries(chapters[i], working.first.equation, values[i]) }

    trial = Trial.new(working.first, x)
    closing = wording.check_closing(problem, trial, done, working.solutions)
    chapter = chapter_of(trial, problem, closing)
    proof shows_trial(chapter, trial, working.first.equation)
    chapters.push(chapter)
    gaps.push(trial.gap())
  }

  if not bears_out(gaps, problem.comparison, working.solutions) {
    panic("the check disagrees with the solution")
  }

  chapters
}

fn chapter_of(trial: Trial, problem: Problem, take closing: Caption) -> Chapter {
  order = trial.order()
  Chapter {
    title: wording.check_title(problem, trial.x),
    opening: wording.check_opening(problem, trial.x),
    steps: trial.steps,
    outcome: problem.kind().outcome(order),
    closing,
    holds: problem.comparison.allows(order),
  }
}

fn bears_out(gaps: [Fraction], comparison: Comparison, solutions: Solutions) -> Bool {
  holds = gaps.map(gap => comparison.allows(gap.order(Fraction.from_int(0))))
  if solutions is :ray(_) {
    return gaps[0].is_zero() and not gaps[1].is_zero() and holds[1]
  }

  gaps.all(gap => gap == gaps[0]) and holds[0] == (solutions is not :no_number)
}
