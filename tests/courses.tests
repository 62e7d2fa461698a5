// The courses that the tests share, and helpers for them. The student is ann unless one is named.

import mastery { Bar, Course, DatedProgress, Rates, Skill, Spacing }
import ../src/plain { answers }

pub const typical = Rates { prior: 0.3, learn: 0.1, guess: 0.2, slip: 0.1 }
pub const true_or_false = Rates { prior: 0.1, learn: 0.05, guess: 0.5, slip: 0.1 }

pub fn small_course(spacing: Spacing = Spacing {}) -> Course {
  skills = [
    Skill { name: "counting" },
    Skill { name: "adding", needs: ["counting"] },
    Skill { name: "shapes" },
  ]

  Course(skills, Bar {}, spacing)
}

// A single chain. The skills are listed out of order, so that a mix-up of their numbers would show.
pub fn arithmetic(bar: Bar = Bar {}) -> Course {
  skills = [
    Skill { name: "multiply", needs: ["add"] },
    Skill { name: "count" },
    Skill { name: "add", needs: ["count"] },
  ]

  Course(skills, bar)
}

pub fn give(edit course: Course, skill: Str, marks: Str, day: Int) {
  course.record_on("ann", skill, answers(marks), day)
}

// These are in the course's order: counting, adding and shapes.
pub fn review_days(course: Course) -> List<Int?> {
  course.progress_on("ann", 0).skills.map(standing => standing.review_day)
}

pub fn due_skills(progress: DatedProgress) -> Text {
  progress.skills.filter(standing => standing.is_due).map(standing => standing.skill).join(" ")
}

pub fn expect_near(found: F64, wanted: F64) { expect (found - wanted).abs() < 0.002 }
