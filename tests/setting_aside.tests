// Setting a skill aside after a bad sitting, through the calls that a user has.

import mastery { Course, DatedProgress, Spacing }
import ../src/plain { answers }
import ./courses { due_skills, give, small_course, review_days }

fn set_aside(progress: DatedProgress) -> Text {
  progress.skills.filter(each => each.is_set_aside).map(each => each.skill).join(" ")
}

// The student has given twenty right answers for counting, on day 0.
fn well_begun(spacing: Spacing = Spacing {}) -> Course {
  var course = small_course(spacing)
  give(edit course, "counting", "1".repeat(20), 0)
  course
}

// What's set aside for the student, and what's next.
fn advice(course: Course, today: Int) -> (Text, Text) {
  progress = course.progress_on("ann", today)
  (set_aside(progress), progress.next else "nothing")
}

test "a review that goes badly waits until tomorrow" {
  var course = well_begun()
  give(edit course, "counting", "0000", 3)
  expect advice(course, 3) == ("", "counting")
  expect due_skills(course.progress_on("ann", 3)) == "counting"

  give(edit course, "counting", "0", 3)
  progress = course.progress_on("ann", 3)
  expect advice(course, 3) == ("counting", "adding")
  expect progress.skills[0].status is :mastered and due_skills(progress) == "counting"
  expect progress.come_back == 3
  expect course.report_on(3) == [progress]
  expect advice(course, 4) == ("", "counting")
}

test "a student who keeps at it can still pass that day" {
  var course = well_begun()
  for answer in answers("010101010") { course.record_on("ann", "counting", [answer], 3) }
  expect advice(course, 3) == ("counting", "adding")
  give(edit course, "counting", "1", 3)
  expect advice(course, 3) == ("counting", "adding")
  give(edit course, "counting", "1", 3)
  expect advice(course, 3) == ("", "adding") and review_days(course)[0] == 6
  give(edit course, "counting", "0", 3)
  expect advice(course, 3) == ("counting", "adding") and review_days(course)[0] == 3
}

test "a ready skill is passed over too, but only when asked with that day" {
  var course = small_course()
  give(edit course, "counting", "000001", 0)
  counting = course.progress_on("ann", 0).skills[0]
  expect counting.status is :ready and counting.chance.to_fixed(3) == "0.431"
  expect advice(course, 0) == ("counting", "shapes")
  expect advice(course, 1) == ("", "counting")
  expect course.progress("ann").next == "counting"
}

test "a due skill still waits for one that's set aside" {
  var course = well_begun()
  give(edit course, "adding", "111", 0)
  give(edit course, "shapes", "111", 1)
  expect due_skills(course.progress_on("ann", 4)) == "counting adding shapes"
  expect advice(course, 4) == ("", "counting")

  give(edit course, "counting", "00000", 4)
  expect due_skills(course.progress_on("ann", 4)) == "counting adding shapes"
  expect advice(course, 4) == ("counting", "shapes")
}

test "only that day's wrong answers count" {
  var course = well_begun()
  give(edit course, "counting", "000", 3)
  give(edit course, "counting", "000", 4)
  course.record("ann", "counting", answers("00"))
  expect advice(course, 4) == ("", "counting")
  give(edit course, "counting", "00", 4)
  expect advice(course, 4) == ("counting", "adding")
}

test "a pass takes the caller's run" {
  var course = well_begun(Spacing { run: 3 })
  give(edit course, "counting", "0000011", 3)
  expect advice(course, 3) == ("counting", "adding")
  give(edit course, "counting", "1", 3)
  expect advice(course, 3) == ("", "adding") and review_days(course)[0] == 6
}

test "a student isn't told to stop because every ready skill is set aside" {
  var course = small_course()
  give(edit course, "counting", "00000", 0)
  give(edit course, "shapes", "000001", 0)
  expect advice(course, 0) == ("counting shapes", "shapes")
}

test "nor because the only review that could be done is set aside" {
  var course = well_begun()
  give(edit course, "adding", "111", 0)
  give(edit course, "shapes", "111", 3)
  give(edit course, "counting", "00000", 3)
  expect due_skills(course.progress_on("ann", 3)) == "counting adding"
  expect advice(course, 3) == ("counting", "counting")
}

test "when everything is set aside, due still comes before ready" {
  var course = well_begun()
  for skill in ["counting", "adding", "shapes"] { give(edit course, skill, "00000", 3) }
  expect advice(course, 3) == ("counting adding shapes", "counting")
}

test "when everything is set aside and two are due, the earlier review is next" {
  var course = small_course()
  give(edit course, "shapes", "1".repeat(20), 0)
  give(edit course, "counting", "1".repeat(20), 1)
  for skill in ["counting", "adding", "shapes"] { give(edit course, skill, "00000", 4) }
  expect advice(course, 4) == ("counting adding shapes", "shapes")

  progress = course.progress_on("ann", 4)
  expect due_skills(progress) == "counting shapes" and progress.skills[1].status is :ready
  expect review_days(course)[0] == 4 and review_days(course)[2] == 3 and progress.come_back == 3
}

test "a later sitting ends it, even when the earlier day is asked for" {
  var course = small_course()
  give(edit course, "counting", "000001", 0)
  expect set_aside(course.progress_on("ann", 0)) == "counting"

  give(edit course, "counting", "1", 1)
  progress = course.progress_on("ann", 0)
  expect set_aside(progress) == "" and progress.next == "counting"
}

test "a locked skill can be set aside" {
  var course = small_course()
  give(edit course, "adding", "00000", 0)
  progress = course.progress_on("ann", 0)
  expect set_aside(progress) == "adding" and progress.skills[1].status is :locked
  expect progress.next == "counting"
}

test "right answers without a day don't bring a skill back" {
  var course = small_course()
  give(edit course, "counting", "00000", 0)
  course.record("ann", "counting", answers("11"))
  expect set_aside(course.progress_on("ann", 0)) == "counting"
}

test "a report shows whose skill is set aside" {
  var course = small_course()
  course.record_on("bo", "counting", answers("0000"), 2)
  give(edit course, "counting", "00000", 2)
  course.record("cy", "counting", answers("00000"))
  expect course.report_on(2).map(set_aside) == ["", "counting", ""]
}
