// Days and reviews, through the calls that a user has.

import mastery { Bar, Course, EarlierDay, Skill, Spacing, UnknownSkill }
import ../src/plain { answers }

fn new_course(spacing: Spacing = Spacing {}) -> Course {
  skills = [
    Skill { name: "counting" },
    Skill { name: "adding", needs: ["counting"] },
    Skill { name: "shapes" },
  ]

  Course(skills, Bar {}, spacing)
}

fn give(edit course: Course, skill: Str, marks: Str, day: Int) {
  course.record_on("ann", skill, answers(marks), day)
}

test "a day that goes backward is refused, unless it has no answers or is for another skill" {
  var course = new_course()
  give(edit course, "counting", "111", 5)
  expect give(edit course, "counting", "0", 4) fails EarlierDay { day: 4, latest: 5 }
  expect course.history("ann", "counting") == answers("111")

  give(edit course, "counting", "", 4)
  give(edit course, "counting", "", 9)
  give(edit course, "counting", "1", 5)
  give(edit course, "shapes", "1", 4)
  expect course.history("ann", "counting") == answers("1111")
}

test "a refusal names both days" {
  expect "{EarlierDay { day: 4, latest: 5 }}"
    == "day 4 is earlier than day 5, the student's latest for this skill"
}

test "one student's days don't hold back another's" {
  var course = new_course()
  course.record("bo", "counting", [:right])
  give(edit course, "counting", "1", 10_000_000)
  expect course.record_on("bo", "counting", [:right], 0) succeeds
}

test "with a day too, an unknown skill is refused, and no answers put a student in the report" {
  var course = new_course()
  expect give(edit course, "dividing", each("", "1"), 4) fails UnknownSkill { name: "dividing" }
  expect course.students().is_empty()
  give(edit course, "counting", "", 4)
  expect course.students() == ["ann"]
}

test "answers count toward histories, chances and fits alike, with a day or without" {
  var dated = new_course(), undated = new_course()
  for day in 0..200 {
    (student, given) = ("s{day % 23}", answers(["011", "0", "1101", "00"][day % 4]))
    dated.record_on(student, "counting", given, day)
    undated.record(student, "counting", given)
  }

  expect dated.fit() == undated.fit()
  expect dated.report() == undated.report()
  expect dated.history("s5", "counting") == undated.history("s5", "counting")
}
