// The courses that the tests share, and helpers for them. The student is ann unless one is named.

import mastery { Answer, Bar, Course, DatedProgress, Rates, Skill, Spacing }
import ../src/plain { answers }

pub const typical = Rates { prior: 0.3, learn: 0.1, guess: 0.2, slip: 0.1 }
pub const true_or_false = Rates { prior: 0.1, learn: 0.05, guess: 0.5, slip: 0.1 }

pub fn small_course(spacing: Spacing = Spacing {}) -> Course {
  skills = [
    Skill { name: "counting" },
    Skill { name: "adding", needs: ["counting"] },
    Skill { name: "shapes" },
  ]

  Course(skills, Bar {}, spacing)
}

// A single chain. The skills are listed out of order, so that a mix-up of their numbers would show.
pub fn arithmetic(bar: Bar = Bar {}) -> Course {
  skills = [
    Skill { name: "multiply", needs: ["add"] },
    Skill { name: "count" },
    Skill { name: "add", needs: ["count"] },
  ]

  Course(skills, bar)
}

// In classes A and B, the first question is the hardest.
pub const class_a = class_of("10011111 00111101 01111111 01110111 01111110")
pub const class_b = class_of("01110110 01101101 11011011")
pub const class_c = class_of("11110111 01001111 00001011 00000100 00100000")
pub const class_d = class_of("111 01111 0010111 1001001111")

fn class_of(marks: Str) -> List<List<Answer>> { marks.words().map(word => answers(word)) }

// The small course, after its students have taken these histories in turn, at counting.
pub fn course_of(class: [List<Answer>], students: Size = 300) -> Course {
  var course = small_course()
  for number in 0..students {
    course.record("s{number}", "counting", class[number % class.size])
  }

  course
}

pub fn give(edit course: Course, skill: Str, marks: Str, day: Int) {
  course.record_on("ann", skill, answers(marks), day)
}

// These are in the course's order: counting, adding and shapes.
pub fn review_days(course: Course) -> List<Int?> {
  course.progress_on("ann", 0).skills.map(standing => standing.review_day)
}

pub fn due_skills(progress: DatedProgress) -> Text {
  progress.skills.filter(standing => standing.is_due).map(standing => standing.skill).join(" ")
}

pub fn expect_near(found: F64, wanted: F64) { expect (found - wanted).abs() < 0.002 }
