// Times a large made-up course, and says how near the fit came to the true rates.

import mastery { Course, Rates, Skill }
import random
import ../src/simulating

const skill_count = 20
const longest_history = 39

fn main() -> u8 {
  [argument] = Env.args() else return usage()
  students = argument.to_int() else return usage()
  if Size.of(students) is none { return usage() }

  var rng = random.new(1), truths = List<Rates>(), histories = List<List<List<mastery.Answer>>>()
  for _ in 0..skill_count {
    truth = Rates {
      prior: 0.05 + 0.6 * rng.float(),
      learn: 0.02 + 0.3 * rng.float(),
      guess: 0.05 + 0.4 * rng.float(),
      slip: 0.02 + 0.2 * rng.float(),
    }

    truths.push(truth)
    histories.push(simulating.histories(edit rng, truth, students, longest_history))
  }

  var skills = List.filled_by(skill_count, number => Skill { name: "skill{number}" })
  for number in 1..skill_count { skills[number].needs.push("skill{number / 2}") }

  start = Clock.monotonic()
  var course = Course(skills)
  for student in 0..students {
    name = "student{student}"
    for number, skill in skills { course.record(name, skill.name, histories[number][student]) }
  }

  recorded = Clock.monotonic()
  fits = course.fit()
  fitted = Clock.monotonic()
  report = course.report()
  reported = Clock.monotonic()

  var error = 0.0
  for number, skill in skills {
    error = max(error, distance(fits[skill.name].rates, truths[number]))
  }

  answers = fits.values().sum(fit => fit.answers)
  finished = report.count(progress => progress.next is none)
  Console.print("record: {(recorded - start).ms()} ms for {answers.with_commas()} answers")
  Console.print(
    "fit: {(fitted - recorded).ms()} ms, and no rate is off by more than {error.to_fixed(4)}"
  )
  Console.print("report: {(reported - fitted).ms()} ms, and {finished} students can stop")
  0
}

fn distance(a: Rates, b: Rates) -> F64 {
  var largest = 0.0
  for gap in [a.prior - b.prior, a.learn - b.learn, a.guess - b.guess, a.slip - b.slip] {
    largest = max(largest, gap.abs())
  }

  largest
}

fn usage() -> u8 {
  Log.line("usage: bench STUDENTS")
  2
}
