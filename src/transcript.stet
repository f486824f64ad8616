// Writes a lesson as plain text.
import ./lesson { Lesson }

pub fn transcript(lesson: Lesson) -> Text {
  var text = ""
  for chapter in lesson.chapters {
    text.add("{chapter.title}\n      {lesson.original.equation.text()}\n")
    for index, step in chapter.steps {
      text.add("  {step.move.headline}: {step.caption()}.\n")
      text.add("      {step.after.equation.text_with(chapter.relation_after(index).sign())}\n")
    }

    text.add("  {chapter.closing.headline}: {chapter.closing.detail}.\n\n")
  }

  text + "{lesson.verdict}.\n"
}
