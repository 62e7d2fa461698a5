// Runs sizes that are too slow for the ordinary tests, in a built program and on real threads.

import mastery { Answer, Course, Fit, Rates, Skill }
import random
import ../src/simulating

fn main() {
  large_class()
  interleaved_log()
  long_streaks()
  endless_classmate()
  deep_course()
  deep_reviews()
  many_sittings()
  many_bad_sittings()
}

fn check(holds: Bool, what: Str) {
  if not holds { panic("expected that {what}") }
}

fn large_class() {
  truth = Rates { prior: 0.15, learn: 0.08, guess: 0.33, slip: 0.06 }
  var course = Course([Skill { name: "add" }]), rng = random.new(1), given = 0
  for student, history in simulating.histories(edit rng, truth, 100_000, 40) {
    course.record("{student}", "add", history)
    given += history.size
  }

  fits = course.fit()
  fit = fits["add"]
  check(fit.converged and fit.answers == given, "the fit settles, and counts every answer")
  check((fit.rates.prior - truth.prior).abs() < 0.005, "the prior is found")
  check((fit.rates.learn - truth.learn).abs() < 0.005, "the learning rate is found")
  check((fit.rates.guess - truth.guess).abs() < 0.005, "the guess rate is found")
  check((fit.rates.slip - truth.slip).abs() < 0.005, "the slip rate is found")
  check(matches_reference_fit(fit), "the fit matches the reference")
  check(course.fit() == fits, "a second fit gives exactly the same numbers")
  check(course.report().size == 100_000, "every student is reported")
}

// These numbers came from passes that took one answer at a time, and not a digit of four.
fn matches_reference_fit(fit: Fit) -> Bool {
  fit.rates.prior.is_near(0.15103145492266143, 1e-7)
    and fit.rates.learn.is_near(0.08054922158970823, 1e-7)
    and fit.rates.guess.is_near(0.3293545880627494, 1e-7)
    and fit.rates.slip.is_near(0.06025870290438613, 1e-7)
    and (fit.log_likelihood + 923661.4040634735).abs() < 1e-4
}

// `chance` traces a history afresh, so it checks what `progress` and `report` have kept.
fn interleaved_log() {
  (students, skills) = (3000, 70)
  var course = Course(List.filled_by(skills, number => Skill { name: "skill{number}" }))
  var rng = random.new(2), given = Map<(Text, Text), List<Answer>>()
  var current = List.filled(students, 0)
  for round in 0..3 {
    for _ in 0..500_000 {
      number = rng.below(students)
      if rng.chance(0.06) { current[number] = rng.below(1 + rng.below(skills)) }

      student = if number % 2 == 0 { "s{number}" } else { "someone.at.a.school.example/{number}" }
      skill = "skill{current[number]}"
      answer = simulating.drawn_answer(edit rng, F64(number) / F64(students))
      course.record(student, skill, [answer])
      given.get_or_insert((student, skill), []).push(answer)
    }

    if round == 0 { course.fit() }
    if round == 1 { course.set_rates("skill3", course.rates("skill4")) }
    for progress in course.report() {
      for standing in progress.skills {
        (student, skill) = (progress.student, standing.skill)
        history = given.get((student, skill)) else []
        check(course.history(student, skill) == history, "each history is whole and in order")
        check(standing.answers == history.size, "a report counts every answer")
        check(standing.chance == course.chance(student, skill), "a report has the exact chance")
      }
    }
  }
}

fn long_streaks() {
  var course = Course([Skill { name: "add" }])
  course.record("ann", "add", List.filled(100_000, Answer.right))
  check(course.chance("ann", "add") == 1.0, "a long streak leaves no doubt")
  course.record("ann", "add", List.filled(100_000, Answer.wrong))
  check(course.chance("ann", "add") < 0.2, "as many wrong answers undo it")

  fit = course.fit()["add"]
  check(fit.converged and fit.log_likelihood.is_finite(), "such a history can be fitted")
}

fn endless_classmate() {
  var course = Course([Skill { name: "add" }])
  for student in 0..30 {
    marks = ["111", "01111", "0010111", "1001001111"][student % 4]
    history = marks.bytes.map(mark => if mark == '1' { Answer.right } else { :wrong })
    course.record("s{student}", "add", history)
  }

  course.record("ann", "add", [:right])
  course.record("zed", "add", List.filled(2000, Answer.wrong))
  course.fit()
  before = course.chance("ann", "add")

  course.record("zed", "add", List.filled(1_000_000, Answer.wrong))
  check(course.fit()["add"].converged, "a fit settles with one history far over the limit")
  check((course.chance("ann", "add") - before).abs() < 0.002, "a million more add no weight")
  check(course.progress("ann").next == "add", "a classmate's one right answer isn't mastery")
}

fn deep_course() {
  var skills = List.filled_by(100_000, number => Skill { name: "{number}" })
  for number in 1..skills.size { skills[number - 1].needs.push("{number}") }

  var course = Course(skills)
  course.fit()
  check(course.progress("ann").next == "99999", "a beginner starts at the bottom of a long chain")
}

fn deep_reviews() {
  var skills = List.filled_by(100_000, number => Skill { name: "{number}" })
  for number in 1..skills.size { skills[number].needs.push("{number - 1}") }

  // The deeper a skill is, the later its review day.
  var course = Course(skills)
  for day, skill in skills.reversed() {
    course.record_on("ann", skill.name, [Answer.right; 3], day)
  }

  progress = course.progress_on("ann", 50_003)
  check(progress.skills.count(standing => standing.is_due) == 50_001, "half of a long chain is due")
  check(progress.next == "49999" and progress.come_back == 3, "the deepest of those is next")
}

fn many_sittings() {
  last = 10_000_000
  var course = Course([Skill { name: "add" }])
  for day in 0..=last { course.record_on("ann", "add", [:right, :right], day) }
  for student in 0..100_000 {
    course.record_on("{student}", "add", [Answer.right; 3], student)
  }

  report = course.report_on(last)
  check(report[0].come_back == last + 180, "a pass on every day earns the longest gap")
  for student, progress in report[1..] {
    check(progress.come_back == student + 3 and progress.next == "add", "each has their own review")
  }

  for student in course.students() { course.restart_reviews(student, "add", 1) }
  check(course.report_on(1).all(progress => progress.come_back == 1), "each can be restarted")
}

fn many_bad_sittings() {
  today = 10_000_000
  skills = List.filled_by(100_000, number => Skill { name: "{number}" })
  var course = Course(skills)
  for skill in skills[..50_000] { course.record_on("ann", skill.name, [Answer.right; 20], 0) }
  for skill in skills[..99_999] {
    course.record_on("ann", skill.name, [Answer.wrong; 5], today)
  }

  progress = course.progress_on("ann", today)
  check(
    progress.skills.count(standing => standing.is_set_aside) == 99_999,
    "all but one went badly",
  )
  check(progress.next == "99999", "that one comes before every due or ready skill that's set aside")

  course.record_on("ann", "99999", List.filled(1_000_000, Answer.wrong), today)
  check(course.report_on(today)[0].next == "0", "with all set aside, the first review is next")
}
