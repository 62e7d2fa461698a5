// Fits, through the calls that a user has.

import mastery { Answer, Course, FitOptions, Rates }
import random
import ../src/grouping { group_of }
import ../src/plain { answers, rates_from }
import ../src/simulating { drawn_answers }
import ./drawing { Action, AtMost, Student, Topic }
import ./courses {
  arithmetic, class_a, class_b, class_c, class_d, course_of, expect_near, small_course,
  true_or_false, typical,
}

// The wanted rates are in the order prior, learn, guess and slip.
fn expect_rates(rates: Rates, wanted: [F64; 4]) {
  for at, rate in [rates.prior, rates.learn, rates.guess, rates.slip] {
    expect_near(rate, wanted[at])
  }
}

test "each skill is fitted to its own answers, and its chances follow the new rates" {
  var course = arithmetic(), rng = random.new(3)
  for (skill, guess) in [("count", 0.45), ("multiply", 0.05)] {
    truth = Rates { prior: 0.2, learn: 0.1, guess, slip: 0.1 }
    for student, history in simulating.histories(edit rng, truth, 1000, 20) {
      course.record("{student}", skill, history)
    }

    course.record("ann", skill, answers("011"))
  }

  fits = course.fit()
  expect (fits["count"].rates.guess - 0.45).abs() < 0.05
  expect (fits["multiply"].rates.guess - 0.05).abs() < 0.05
  expect fits["add"].answers == 0
  expect fits.all((skill, fit) => course.rates(skill) == fit.rates)
  expect course.chance("ann", "count") < 0.6 and course.chance("ann", "multiply") > 0.95
  expect course.fit() == fits
}

// The limit on learning

test "a lucky guess isn't mastery, even if the class seems to learn at once" {
  // The first question is just harder than the rest, which a fit takes for learning that's as quick
  // as it allows.
  var course = arithmetic(), rng = random.new(1)
  for student in 0..300 {
    course.record("{student}", "count", drawn_answers(edit rng, 1, 0.3))
    course.record("{student}", "count", drawn_answers(edit rng, 9, 0.7))
  }

  course.record("ann", "count", answers(each("1000000000", "0000000001")))
  course.record("bo", "count", answers("0111101110"))
  course.fit(FitOptions { max_learn: each(0.3, 0.999) })
  expect course.progress("ann").next == "count"
  expect course.progress("bo").next == "add"
}

test "after a default fit, one lucky guess after ten wrong answers isn't mastery" {
  var course = course_of(class_a)
  course.fit()
  course.record("ann", "counting", answers("00000000001"))
  progress = course.progress("ann")
  expect progress.next == "counting"
  expect progress.skills.map(standing => standing.status) == [:ready, :locked, :ready]
  expect_near(course.chance("ann", "counting"), 0.755)
}

test "after a default fit, ten wrong answers don't show a chance of nearly 1" {
  var course = course_of(class_b)
  course.fit()
  course.record("ann", "counting", answers("0000000000"))
  expect_near(course.chance("ann", "counting"), 0.735)
}

test "a class that seems to learn at once still lets four right answers be mastery" {
  var course = course_of(class_a)
  course.fit()
  course.record("ann", "counting", answers("111"))
  expect_near(course.chance("ann", "counting"), 0.934)
  expect course.progress("ann").next == "counting"

  course.record("ann", "counting", [:right])
  expect_near(course.chance("ann", "counting"), 0.986)
  expect course.progress("ann").skills[0].status is :mastered
  expect course.progress("ann").next == "adding"
}

test "the other rates follow a learning rate that's held at its limit" {
  (class, options, rates) = each(
    (class_a, FitOptions {}, [0.007, 0.3, 0.259, 0.106]),
    (class_b, FitOptions {}, [0.65, 0.3, 0.5, 0.3]),
    (class_a, FitOptions { max_learn: 0.5 }, [0.007, 0.5, 0.194, 0.109]),
  )

  var course = course_of(class)
  fit = course.fit(options)["counting"]
  expect fit.converged and fit.answers == 2400
  expect_rates(fit.rates, rates)
}

test "a limit that isn't reached changes no rate" {
  (class, max_learn, rates) = each(
    (class_a, 0.999, [0.007, 0.651, 0.174, 0.115]),
    (class_c, 0.999, [0.2, 0.088, 0.156, 0.151]),
    (class_c, 0.3, [0.2, 0.088, 0.156, 0.151]),
  )

  var course = course_of(class)
  fit = course.fit(FitOptions { max_learn })["counting"]
  expect fit.converged and fit.answers == 2400
  expect_rates(fit.rates, rates)
}

test "the limit on learning holds where there are no answers to fit" {
  var course = arithmetic()
  course.fit(FitOptions { max_learn: 0.05 })
  limited = Rates { prior: 0.3, learn: 0.05, guess: 0.2, slip: 0.1 }
  expect course.rates("count") == limited and course.rates_for("ann", "count") == limited
}

test "a caller's own rates have no limit on learning" {
  var course = arithmetic()
  quick = Rates { prior: 0.3, learn: 0.6, guess: 0.25, slip: 0.1 }
  course.set_rates("count", quick)
  expect course.rates_for("ann", "count") == quick

  course.record("ann", "count", answers("0".repeat(20) + "1"))
  expect_near(course.chance("ann", "count"), 0.956)
  expect course.progress("ann").skills[0].status is :mastered
}

// The limit on a history's weight

test "one student's wrong answers don't make a classmate's first right answer mastery" {
  (wrongs, chance) = each((200, 0.592), (2000, 0.593))
  var course = course_of(class_d, 30)
  course.record("zed", "counting", answers("0".repeat(wrongs)))
  course.fit()
  course.record("ann", "counting", [:right])
  expect_near(course.chance("ann", "counting"), chance)
  expect course.progress("ann").next == "counting"
}

test "a history over the limit counts in full in a fit's answers and likelihood" {
  var course = course_of(class_d, 30)
  course.record("zed", "counting", answers("0".repeat(200)))
  fit = course.fit()["counting"]
  expect_rates(fit.rates, [0.222, 0.214, 0.279, 0.016])
  expect fit.answers == 383 and fit.converged
  expect (fit.log_likelihood + 216.6).abs() < 0.1
}

test "a history at the limit has its full weight" {
  var course = course_of(class_d, 30)
  course.record("zed", "counting", answers("0".repeat(20)))
  expect_rates(course.fit()["counting"].rates, [0.214, 0.216, 0.280, 0.016])
}

test "the limit grows with the class" {
  (students, rates) =
    each((500, [0.117, 0.246, 0.386, 0.001]), (3000, [0.106, 0.249, 0.395, 0.001]))
  var course = course_of(class_d, students)
  course.record("zed", "counting", answers("0".repeat(200)))
  expect_rates(course.fit()["counting"].rates, rates)
}

// Up to 500 students, who share a few histories. Some of those are empty, and the others fall on
// both sides of the limit. One more student has a history of their own, which may be far over it.
fn record_drawn_class(edit course: Course, edit rng: random.Rng, skill: Str) {
  shared = List.filled_by(5, _ => {
    longest = rng.choice([0, 10, 32, 55]) else 0
    drawn_answers(edit rng, rng.below(longest + 1), rng.float())
  })

  for number in 0..rng.below(if rng.chance(0.5) { 20 } else { 500 }) {
    course.record("s{number}", skill, shared[rng.below(shared.size)])
  }

  course.record("zed", skill, drawn_answers(edit rng, rng.below(101), rng.float()))
}

// Checks that no nearby rates within the default limits are better, by the plain model.
fn expect_best(rates: Rates, histories: [List<Answer>], baseline: Rates) {
  peak = plain.score(rates, histories, baseline)
  for at, highest in [0.999, 0.3, 0.5, 0.3] {
    for nudge in [-1e-4, 1e-4] {
      var near = [rates.prior, rates.learn, rates.guess, rates.slip]
      near[at] = (near[at] + nudge).clamp(0.001, highest)
      nearby = Rates { prior: near[0], learn: near[1], guess: near[2], slip: near[3] }
      expect plain.score(nearby, histories, baseline) <= peak
    }
  }
}

// Checks the skill's rates, and those of this student's group.
fn expect_best_fits(course: Course, skill: Str, student: Str, baseline: Rates) {
  everybody = course.students()
  others = everybody.filter(name => group_of(name) != group_of(student))
  expect_best(
    course.rates(skill),
    everybody.map(name => course.history(name, skill).list()),
    baseline,
  )
  expect_best(
    course.rates_for(student, skill),
    others.map(name => course.history(name, skill).list()),
    baseline,
  )
}

test "no history weighs more than its fit's limit, in any class or group" (seed: u32) {
  set_time_limit(120s)

  var course = small_course(), rng = random.new(seed)
  record_drawn_class(edit course, edit rng, "counting")
  fit = course.fit(FitOptions { tolerance: 1e-8 })["counting"]
  expect_best_fits(course, "counting", "s{rng.below(20)}", typical)

  histories = course.students().map(name => course.history(name, "counting").list())
  expect fit.answers == histories.sum(history => history.size)
  expect (fit.log_likelihood - plain.log_likelihood(fit.rates, histories)).abs() < 1e-7
}

// Rates that were set

test "a fit keeps the rates that were set for a skill that nobody has begun" {
  var course = course_of(class_d, 30)
  course.record("zed", "counting", answers("0".repeat(20)))
  course.set_rates("adding", true_or_false)
  course.fit()
  expect course.rates("adding") == true_or_false
  expect course.rates_for("ann", "adding") == true_or_false

  course.record("ann", "adding", answers("111"))
  expect_near(course.chance("ann", "adding"), 0.523)
}

test "a fit with no answers gives the rates that were last set, within its limits" {
  var course = small_course()
  quick = Rates { prior: 0.3, learn: 0.6, guess: 0.25, slip: 0.1 }
  course.set_rates("adding", true_or_false)
  course.set_rates("adding", quick)
  expect course.fit()["adding"].rates == Rates { ..quick, learn: 0.3 }
  expect course.fit(FitOptions { max_learn: 0.999 })["adding"].rates == quick
}

test "set rates count as five observations in each fit, and fitted rates don't replace them" {
  var course = small_course()
  course.set_rates("adding", true_or_false)
  course.record("bo", "adding", answers("0101"))
  fits = course.fit()
  expect_rates(course.rates("adding"), [0.086, 0.048, 0.494, 0.110])
  expect_rates(course.rates_for("ann", "adding"), [0.086, 0.048, 0.494, 0.110])
  expect course.rates_for("bo", "adding") == true_or_false
  expect course.fit() == fits

  course.record("ann", "adding", answers("111"))
  expect_near(course.chance("ann", "adding"), 0.491)
}

test "set rates meet the limit on weight, and can be taken back" {
  var course = course_of(class_d, 30)
  course.record("s30", "counting", answers("0".repeat(200)))
  course.set_rates("counting", true_or_false)
  var taken_back = copy course

  fit = course.fit()["counting"]
  expect_rates(fit.rates, [0.170, 0.211, 0.309, 0.015])
  expect fit.answers == 383 and (fit.log_likelihood + 223.4).abs() < 0.1

  taken_back.set_rates("counting", typical)
  expect_rates(taken_back.fit()["counting"].rates, [0.222, 0.214, 0.279, 0.016])
}

test "a set rate above the limit counts at its own value" {
  (learn, fitted) = each((0.6, [0.188, 0.095, 0.036, 0.108]), (0.3, [0.188, 0.047, 0.036, 0.104]))
  var course = small_course()
  for number in 0..3 {
    course.record("s{number}", "counting", answers("0".repeat(10)))
  }

  course.set_rates("counting", Rates { prior: 0.3, learn, guess: 0.25, slip: 0.1 })
  expect_rates(course.fit()["counting"].rates, fitted)
}

test "whatever calls came before, a fit goes by each skill's last set rates" (
  actions: AtMost<Action<AtMost<Answer, 6>>, 20>,
  asker: Student,
) {
  var course = arithmetic(), last_set = Map<Topic, Rates>()
  for action in actions {
    match action {
      :record(student, topic, given) => course.record(student.name, topic.name, given)
      :set_rates(topic, bytes) => {
        course.set_rates(topic.name, rates_from(bytes))
        last_set[topic] = rates_from(bytes)
      }
      :fit => course.fit()
    }
  }

  course.fit(FitOptions { tolerance: 1e-8 })
  for topic in Topic.all {
    expect_best_fits(course, topic.name, asker.name, last_set.get(topic) else typical)
  }
}
