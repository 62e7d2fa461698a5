// Setting a skill aside after a bad sitting, through the calls that a user has.

import mastery { DatedProgress }
import ../src/plain { answers }
import ./small_course { give, new_course }

fn set_aside(progress: DatedProgress) -> Text {
  progress.skills.filter(each => each.is_set_aside).map(each => each.skill).join(" ")
}

test "a later sitting ends it, even when the earlier day is asked for" {
  var course = new_course()
  give(edit course, "counting", "000001", 0)
  expect set_aside(course.progress_on("ann", 0)) == "counting"

  give(edit course, "counting", "1", 1)
  progress = course.progress_on("ann", 0)
  expect set_aside(progress) == "" and progress.next == "counting"
}

test "a locked skill can be set aside" {
  var course = new_course()
  give(edit course, "adding", "00000", 0)
  progress = course.progress_on("ann", 0)
  expect set_aside(progress) == "adding" and progress.skills[1].status is :locked
  expect progress.next == "counting"
}

test "right answers without a day don't bring a skill back" {
  var course = new_course()
  give(edit course, "counting", "00000", 0)
  course.record("ann", "counting", answers("11"))
  expect set_aside(course.progress_on("ann", 0)) == "counting"
}

test "a report shows whose skill is set aside" {
  var course = new_course()
  course.record_on("bo", "counting", answers("0000"), 2)
  give(edit course, "counting", "00000", 2)
  course.record("cy", "counting", answers("00000"))
  expect course.report_on(2).map(set_aside) == ["", "counting", ""]
}
