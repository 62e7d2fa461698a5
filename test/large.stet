// Runs sizes that are too slow for the ordinary tests, in a built program and on real threads.

import mastery { Answer, Course, Rates, Skill }
import random
import ../src/simulating

fn main() {
  large_class()
  long_streaks()
  deep_course()
}

fn check(holds: Bool, what: Str) {
  if not holds { panic("expected that {what}") }
}

fn large_class() {
  truth = Rates { prior: 0.15, learn: 0.08, guess: 0.33, slip: 0.06 }
  var course = Course([Skill { name: "add" }]), rng = random.new(1), given = 0
  for student, history in simulating.histories(edit rng, truth, 100_000, 40) {
    course.record("{student}", "add", history)
    given += history.size
  }

  fits = course.fit()
  fit = fits["add"]
  check(fit.converged and fit.answers == given, "the fit settles, and counts every answer")
  check((fit.rates.prior - truth.prior).abs() < 0.005, "the prior is found")
  check((fit.rates.learn - truth.learn).abs() < 0.005, "the learning rate is found")
  check((fit.rates.guess - truth.guess).abs() < 0.005, "the guess rate is found")
  check((fit.rates.slip - truth.slip).abs() < 0.005, "the slip rate is found")
  check(course.fit() == fits, "a second fit gives exactly the same numbers")
  check(course.report().size == 100_000, "every student is reported")
}

fn long_streaks() {
  var course = Course([Skill { name: "add" }])
  course.record("ann", "add", List.filled(100_000, Answer.right))
  check(course.chance("ann", "add") == 1.0, "a long streak leaves no doubt")
  course.record("ann", "add", List.filled(100_000, Answer.wrong))
  check(course.chance("ann", "add") < 0.2, "as many wrong answers undo it")

  fit = course.fit()["add"]
  check(fit.converged and fit.log_likelihood.is_finite(), "such a history can be fitted")
}

fn deep_course() {
  var skills = List.filled_by(100_000, number => Skill { name: "{number}" })
  for number in 1..skills.size { skills[number - 1].needs.push("{number}") }

  var course = Course(skills)
  course.fit()
  check(course.progress("ann").next == "99999", "a beginner starts at the bottom of a long chain")
}
