// Days and reviews, through the calls that a user has.

import mastery { Course, Day, EarlierDay, Skill, Spacing, UnknownSkill }
import sim
import tasks
import ../src/plain { answers }
import ./courses {
  due_skills, expect_near, give, small_course, review_days, true_or_false, typical,
}

test "gaps grow" {
  var course = small_course()
  give(edit course, "counting", "001111", 10)
  expect review_days(course)[0] == 13
  before = course.progress_on("ann", 12)
  expect due_skills(before) == "" and before.next == "adding" and before.come_back == 13

  due = course.progress_on("ann", 13)
  expect due_skills(due) == "counting" and due.next == "counting"
  expect due.skills[0].status is :mastered and due.skills[1].status is :ready

  give(edit course, "counting", "1", 13)
  expect due_skills(course.progress_on("ann", 13)) == "counting"
  give(edit course, "counting", "1", 13)
  expect review_days(course)[0] == 19 and course.progress_on("ann", 13).next == "adding"
  give(edit course, "counting", "011", 19)
  expect review_days(course)[0] == 37
  give(edit course, "counting", "11", 137)
  expect review_days(course)[0] == 317
}

test "a lapse brings a review forward" {
  var course = small_course()
  give(edit course, "counting", "1".repeat(20), 0)
  expect review_days(course)[0] == 3
  give(edit course, "counting", "11", 30)
  expect review_days(course)[0] == 90
  give(edit course, "counting", "1", 40)
  expect review_days(course)[0] == 90

  give(edit course, "counting", "010", 50)
  expect review_days(course)[0] == 50
  lapsed = course.progress_on("ann", 50)
  expect lapsed.skills[0].status is :mastered and lapsed.skills[0].is_due
  expect lapsed.next == "counting"
  give(edit course, "counting", "11", 51)
  expect review_days(course)[0] == 54
}

test "a placement test starts the count only if it's passed" {
  (marks, review_day) = each(("00", 93), ("0", 93), ("11", 270))
  var course = small_course()
  give(edit course, "counting", marks, 0)
  give(edit course, "counting", "1111", 90)
  expect review_days(course)[0] == review_day
}

test "after a failed placement test, gaps grow from the first pass" {
  var course = small_course()
  give(edit course, "counting", "00", 0)
  give(edit course, "counting", "1111", 90)
  give(edit course, "counting", "11", 93)
  expect review_days(course)[0] == 99
}

test "after a lapse, gaps grow from the day that the skill is learned again" {
  var course = small_course()
  give(edit course, "counting", "1".repeat(20), 0)
  give(edit course, "counting", "010", 50)
  give(edit course, "counting", "11", 140)
  expect review_days(course)[0] == 143
  give(edit course, "counting", "1", 145)
  give(edit course, "counting", "11", 150)
  expect review_days(course)[0] == 170
}

test "when several are due, the earliest comes first, but after its prerequisites" {
  var course = small_course(), path = List<Text>()
  for day, skill in ["adding", "shapes", "counting"] { give(edit course, skill, "111", day) }
  expect review_days(course) == [5, 3, 4]
  expect course.progress_on("ann", 2).next is none and course.progress_on("ann", 2).come_back == 3
  expect course.progress_on("ann", 3).next == "adding"
  expect due_skills(course.progress_on("ann", 5)) == "counting adding shapes"

  for _ in 0..3 {
    expect course.progress("ann").next is none
    skill = try course.progress_on("ann", 5).next
    give(edit course, skill, "11", 5)
    path.push(skill)
  }

  expect path.join(" ") == "shapes counting adding"
  expect review_days(course) == [11, 15, 13]
  expect course.progress_on("ann", 5).next is none and course.progress_on("ann", 5).come_back == 11
  expect course.progress("ann").next is none
}

test "a skill isn't under review while a prerequisite isn't mastered" {
  var course = small_course()
  give(edit course, "adding", "111", 0)
  give(edit course, "counting", "01", 0)
  progress = course.progress_on("ann", 9)
  expect progress.skills.map(standing => standing.status) == [:ready, :mastered, :ready]
  expect progress.skills.map(standing => standing.review_day) == [0, 3, none]
  expect due_skills(progress) == "" and progress.next == "counting" and progress.come_back is none
}

test "new rates that take a prerequisite's mastery away stop the reviews, until it's back" {
  var course = small_course()
  give(edit course, "counting", "111", 0)
  give(edit course, "adding", "111", 0)
  course.set_rates("counting", true_or_false)
  lost = course.progress_on("ann", 5)
  expect lost.skills[0].status is :ready and lost.skills[1].status is :mastered
  expect_near(lost.skills[0].chance, 0.523)
  expect review_days(course) == [3, 3, none]
  expect due_skills(lost) == "" and lost.next == "counting" and lost.come_back is none

  course.set_rates("counting", typical)
  back = course.progress_on("ann", 5)
  expect due_skills(back) == "counting adding" and back.next == "counting" and back.come_back == 3
}

test "a right answer that masters a skill can bring the day to come back nearer" {
  var course = small_course()
  give(edit course, "shapes", "111", 0)
  give(edit course, "shapes", "11", 30)
  give(edit course, "counting", "11", 30)
  before = course.progress_on("ann", 30)
  expect before.skills[0].status is :ready and before.next == "counting" and before.come_back == 90
  expect_near(before.skills[0].chance, 0.919)

  give(edit course, "counting", "1", 30)
  after = course.progress_on("ann", 30)
  expect after.skills[0].status is :mastered and after.next == "adding" and after.come_back == 33
}

test "prerequisites count all the way down" {
  var course = Course([
    Skill { name: "a" },
    Skill { name: "b", needs: ["a"] },
    Skill { name: "c", needs: ["b"] },
  ])

  give(edit course, "c", "111", 0)
  give(edit course, "b", "111", 20)
  expect due_skills(course.progress_on("ann", 9)) == ""

  give(edit course, "a", "111", 1)
  progress = course.progress_on("ann", 9)
  expect due_skills(progress) == "a c" and progress.next == "a" and progress.come_back == 3
}

test "answers without a day play no part in sittings" {
  var course = small_course()
  course.record("ann", "counting", answers("111"))
  progress = course.progress_on("ann", 1000)
  expect progress.skills[0].status is :mastered and progress.skills[0].review_day is none
  expect progress.next == "adding"

  give(edit course, "counting", "1", 7)
  course.record("ann", "counting", answers("00"))
  give(edit course, "counting", "1", 7)
  expect course.history("ann", "counting") == answers("1111001")
  expect course.chance("ann", "counting").to_fixed(3) == "0.966"
  expect review_days(course)[0] == 10
}

test "the caller chooses the gaps and the run" {
  var course = small_course(Spacing { shortest_gap: 7, longest_gap: 10, run: 3 })
  give(edit course, "counting", "1111", 0)
  expect review_days(course)[0] == 7
  give(edit course, "counting", "11", 7)
  expect review_days(course)[0] == 7
  give(edit course, "counting", "1", 7)
  expect review_days(course)[0] == 17
  give(edit course, "counting", "0", 7)
  expect review_days(course)[0] == 7
}

test "one answer a day passes a review only if the run is 1" {
  (spacing, review_day, due, next) =
    each((Spacing {}, 0, "counting", "counting"), (Spacing { run: 1 }, 87, "", "adding"))
  var course = small_course(spacing)
  for day in 0..30 { give(edit course, "counting", "1", day) }
  progress = course.progress_on("ann", 29)
  expect progress.skills[0].status is :mastered and progress.skills[0].review_day == review_day
  expect due_skills(progress) == due and progress.next == next
}

test "choices that are out of range are refused as a bad bar is" {
  sim.allow_panics(1)
  (shortest_gap, longest_gap, run) =
    each((11, 10, 3), (0, 10, 3), (7, 10_001, 3), (7, 10, 0), (7, 10, 10_001))
  expect tasks.isolated(() => Spacing { shortest_gap, longest_gap, run }) fails tasks.StopReport {
    ..,
  }
}

test "a day that's out of range is refused in the same way" {
  sim.allow_panics(1)
  day = each(-1, 10_000_001)
  expect Day.of(day) is none
  expect tasks.isolated(() => {
    var course = small_course()
    give(edit course, "counting", "1", day)
  }) fails tasks.StopReport { .. }
}

test "a tie between due skills goes to the first, in a report too" {
  var course = small_course()
  give(edit course, "shapes", "111", 0)
  give(edit course, "counting", "111", 0)
  progress = course.progress_on("ann", 3)
  expect due_skills(progress) == "counting shapes" and progress.next == "counting"
  expect course.report_on(3) == [progress]
}

test "a day that goes backward is refused, unless it has no answers or is for another skill" {
  var course = small_course()
  give(edit course, "counting", "111", 5)
  expect give(edit course, "counting", "0", 4) fails EarlierDay { day: 4, latest: 5 }
  expect course.history("ann", "counting") == answers("111")

  give(edit course, "counting", "", 4)
  give(edit course, "counting", "", 9)
  give(edit course, "counting", "1", 5)
  give(edit course, "shapes", "1", 4)
  expect course.history("ann", "counting") == answers("1111")
  expect review_days(course) == [8, none, 4]
}

test "a refusal names both days" {
  expect "{EarlierDay { day: 4, latest: 5 }}"
    == "day 4 is earlier than day 5, the student's latest for this skill"
}

test "one student's days don't hold back another's" {
  var course = small_course()
  course.record("bo", "counting", [:right])
  give(edit course, "counting", "1", 10_000_000)
  expect course.record_on("bo", "counting", [:right], 0) succeeds
}

test "with a day too, an unknown skill is refused, and no answers put a student in the report" {
  var course = small_course()
  expect give(edit course, "dividing", each("", "1"), 4) fails UnknownSkill { name: "dividing" }
  expect course.students().is_empty()
  give(edit course, "counting", "", 4)
  expect course.students() == ["ann"]
}

test "answers count toward histories, chances and fits alike, with a day or without" {
  var dated = small_course(), undated = small_course()
  for day in 0..200 {
    (student, given) = ("s{day % 23}", answers(["011", "0", "1101", "00"][day % 4]))
    dated.record_on(student, "counting", given, day)
    undated.record(student, "counting", given)
  }

  expect dated.fit() == undated.fit()
  expect dated.report() == undated.report()
  expect dated.history("s5", "counting") == undated.history("s5", "counting")
}
