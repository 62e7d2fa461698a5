// A course of three skills with one student, ann, for tests of the calls that take a day.

import mastery { Bar, Course, DatedProgress, Skill, Spacing }
import ../src/plain { answers }

pub fn new_course(spacing: Spacing = Spacing {}) -> Course {
  skills = [
    Skill { name: "counting" },
    Skill { name: "adding", needs: ["counting"] },
    Skill { name: "shapes" },
  ]

  Course(skills, Bar {}, spacing)
}

pub fn give(edit course: Course, skill: Str, marks: Str, day: Int) {
  course.record_on("ann", skill, answers(marks), day)
}

// These are in the course's order: counting, adding and shapes.
pub fn review_days(course: Course) -> List<Int?> {
  course.progress_on("ann", 0).skills.map(standing => standing.review_day)
}

pub fn due_skills(progress: DatedProgress) -> Text {
  progress.skills.filter(standing => standing.is_due).map(standing => standing.skill).join(" ")
}
