// Why a chapter that's made from a trial is a true check.
part of checking

proof fn shows_trial(chapter: Chapter, trial: Trial, original: Equation) {
  require has_sides(original, trial.x, trial.left, trial.right)
  require every step in trial.steps {
    has_sides(step.after.equation, trial.x, trial.left, trial.right)
  }

  require every step in trial.steps { step.after.equation.comparison == original.comparison }
  require ends_at_numbers(original, trial.steps)
  require chapter.steps == trial.steps, chapter.holds == original.comparison.allows(trial.order())
  require chapter.outcome == some(
    if original.comparison is :equal and not chapter.holds {
      :differs
    } else {
      :states(trial.order().comparison)
    }
  )
  claim tries(chapter, original, trial.x)

  x = trial.x
  left = sum_value(original.left, original.left.size, x)
  right = sum_value(original.right, original.right.size, x)
  compare_alike(trial.left, trial.right, left, right)
  prove every step in trial.steps { has_same_sides(step.after.equation, original, x) }
}
