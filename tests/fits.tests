// What a fit gives weight to, through the calls that a user has.

import mastery { Course, Rates, Skill }
import ../src/plain { answers }

fn new_course() -> Course {
  Course([Skill { name: "counting" }, Skill { name: "adding", needs: ["counting"] }])
}

fn expect_near(found: F64, wanted: F64) { expect (found - wanted).abs() < 0.002 }

// The wanted rates are in the order prior, learn, guess and slip.
fn expect_rates(rates: Rates, wanted: [F64; 4]) {
  for at, rate in [rates.prior, rates.learn, rates.guess, rates.slip] {
    expect_near(rate, wanted[at])
  }
}

const class_d: [Str] = ["111", "01111", "0010111", "1001001111"]

// The students take class D's histories in turn, at counting, and Zed gives only wrong answers.
fn class_with_zed(students: Size, wrongs: Size) -> Course {
  var course = new_course()
  for number in 0..students {
    course.record("s{number}", "counting", answers(class_d[number % class_d.size]))
  }

  course.record("zed", "counting", answers("0".repeat(wrongs)))
  course
}

test "one student's wrong answers don't make a classmate's first right answer mastery" {
  (wrongs, chance) = each((200, 0.592), (2000, 0.593))
  var course = class_with_zed(30, wrongs)
  course.fit()
  course.record("ann", "counting", [:right])
  expect_near(course.chance("ann", "counting"), chance)
  expect course.progress("ann").next == "counting"
}

test "a history over the limit counts in full in a fit's answers and likelihood" {
  var course = class_with_zed(30, 200)
  fit = course.fit()["counting"]
  expect_rates(fit.rates, [0.222, 0.214, 0.279, 0.016])
  expect fit.answers == 383 and fit.converged
  expect (fit.log_likelihood + 216.6).abs() < 0.1
}

test "a history at the limit has its full weight" {
  var course = class_with_zed(30, 20)
  expect_rates(course.fit()["counting"].rates, [0.214, 0.216, 0.280, 0.016])
}

test "the limit grows with the class" {
  (students, rates) =
    each((500, [0.117, 0.246, 0.386, 0.001]), (3000, [0.106, 0.249, 0.395, 0.001]))
  var course = class_with_zed(students, 200)
  expect_rates(course.fit()["counting"].rates, rates)
}
