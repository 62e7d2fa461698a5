// Restarting a student's reviews of a skill, through the calls that a user has.

import mastery { Course, EarlierDay, UnknownSkill }
import sim
import tasks
import ../src/plain { answers }
import ./courses { due_skills, give, small_course, review_days }

// Day 1100 was typed for day 11.
fn mistyped() -> Course {
  var course = small_course()
  give(edit course, "counting", "111", 10)
  give(edit course, "counting", "11", 1100)
  course
}

test "a restart puts a mistyped day right" {
  var course = mistyped()
  course.restart_reviews("ann", "counting", day: 13)
  expect course.history("ann", "counting") == answers("11111")

  progress = course.progress_on("ann", 13)
  expect progress.skills[0].status is :mastered and progress.skills[0].review_day == 13
  expect due_skills(progress) == "counting" and progress.next == "counting"

  expect give(edit course, "counting", "1", 12) fails EarlierDay { day: 12, latest: 13 }
  give(edit course, "counting", "11", 13)
  expect review_days(course)[0] == 16
}

test "a restart can be on any day, and is for one student and one skill" {
  day = each(0, 1100, 10_000_000)
  var course = mistyped()
  give(edit course, "shapes", "111", 20)
  course.record_on("bo", "counting", answers("111"), 30)
  course.restart_reviews("ann", "counting", day)
  expect review_days(course) == [day, none, 23]
  expect course.progress_on("bo", 0).come_back == 33
}

test "gaps grow afresh after a restart" {
  var course = small_course()
  give(edit course, "counting", "1".repeat(20), 0)
  give(edit course, "counting", "11", 30)
  expect review_days(course)[0] == 90

  course.restart_reviews("ann", "counting", 40)
  give(edit course, "counting", "11", 100)
  expect review_days(course)[0] == 103
  give(edit course, "counting", "11", 110)
  expect review_days(course)[0] == 130
}

test "after a restart on a later day, a due skill no longer waits for that prerequisite" {
  var course = small_course()
  give(edit course, "counting", "111", 0)
  give(edit course, "adding", "111", 0)
  before = course.progress_on("ann", 3)
  expect due_skills(before) == "counting adding" and before.next == "counting"

  course.restart_reviews("ann", "counting", 50)
  after = course.progress_on("ann", 3)
  expect due_skills(after) == "adding" and after.next == "adding" and after.come_back == 3
}

test "a restart empties that day's sitting too" {
  var course = small_course()
  give(edit course, "counting", "000001", 5)
  expect course.progress_on("ann", 5).skills[0].is_set_aside
  course.restart_reviews("ann", "counting", 5)
  expect not course.progress_on("ann", 5).skills[0].is_set_aside
  give(edit course, "counting", "1", 5)
  expect review_days(course)[0] == 5
}

test "with no sitting, there's nothing to restart" {
  var course = small_course()
  course.record("ann", "counting", answers("111"))
  give(edit course, "shapes", each("", "1"), 0)
  course.restart_reviews("ann", "counting", 5)
  course.restart_reviews("bo", "counting", 5)
  expect review_days(course)[0] is none
  expect course.report().map(progress => progress.student) == ["ann"]
  expect give(edit course, "counting", "1", 4) succeeds
}

test "an unknown skill is refused, even for a student who was never recorded" {
  var course = mistyped()
  student = each("ann", "bo")
  expect course.restart_reviews(student, "dividing", 5) fails UnknownSkill { name: "dividing" }
}

test "a day that's out of range panics, even with nothing to restart" {
  sim.allow_panics(1)
  (student, day) = (each("ann", "bo"), each(-1, 10_000_001))
  expect tasks.isolated(() => {
    var course = mistyped()
    course.restart_reviews(student, "counting", day)
  }) fails tasks.StopReport { .. }
}
