// Restoring a course as README.md advises, from the caller's own log.

import mastery { Answer, Course, Day, Rates }
import ../src/plain { answers }
import ./courses { due_skills, small_course, review_days }

type Logged = answered(Text, List<Answer>, Day) | set(Text, Rates) | restarted(Text, Day) | fitted

const last_term = Rates { prior: 0.3, learn: 0.1, guess: 0.1, slip: 0.1 }

const log: List<Logged> = [
  :set("adding", last_term),
  :answered("counting", answers("111"), 0),
  :answered("adding", answers("111"), 1100),
  :restarted("adding", 13),
  :answered("adding", answers("11"), 13),
  :fitted,
  :answered("shapes", answers("111"), 29),
]

fn replayed() -> Course {
  var course = small_course()
  for entry in log {
    match entry {
      :answered(skill, given, day) => course.record_on("ann", skill, given, day)
      :set(skill, rates) => course.set_rates(skill, rates)
      :restarted(skill, day) => course.restart_reviews("ann", skill, day)
      :fitted => course.fit()
    }
  }

  course
}

test "a log that's replayed in order brings back reviews, restarts and set rates" {
  course = replayed()
  expect review_days(course) == [3, 16, 32]
  expect due_skills(course.progress_on("ann", 30)) == "counting adding"
  expect course.rates_for("ann", "adding") == last_term
}

test "histories alone bring back no reviews" {
  var rebuilt = small_course()
  for skill in ["counting", "adding", "shapes"] {
    rebuilt.record("ann", skill, replayed().history("ann", skill))
  }

  expect review_days(rebuilt) == [none, none, none]
  expect rebuilt.progress_on("ann", 30).next is none
}
