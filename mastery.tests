// Advice without a day, and what counts as mastered. The other tests of a whole course are in
// tests/, or beside the part whose proofs they run.

import ./src/plain { answers, rates_from }
import ./tests/courses { arithmetic, typical }
import ./tests/drawing { AtMost }

test "a student who keeps answering right is led through the course, and then told to stop" {
  var course = arithmetic(), path = List<Text>()
  while course.progress("ann").next is some(skill) {
    course.record("ann", skill, [:right])
    path.push(skill)
  }

  expect path.join(" ") == "count count count add add add multiply multiply multiply"
}

test "a higher bar takes more practice" {
  var course = arithmetic(each(Bar { chance: 0.99 }, Bar { right_answers: 4 }))
  course.record("ann", "count", answers("111"))
  expect course.progress("ann").next == "count"
  course.record("ann", "count", [:right])
  expect course.progress("ann").next == "add"
}

test "wrong answers on a mastered skill lock the later ones again" {
  var course = arithmetic()
  course.record("ann", "count", answers("111"))
  course.record("ann", "add", answers("111"))
  expect course.progress("ann").next == "multiply"
  course.record("ann", "count", answers("00"))
  expect course.progress("ann").next == "count"
  expect course.progress("ann").skills.map(standing => standing.status)
    == [:ready, :mastered, :locked]
}

test "a skill that the course doesn't have is refused" {
  var course = arithmetic()
  expect course.record("ann", "Count", [:right]) fails UnknownSkill { name: "Count" }
  expect course.chance("ann", "divide") fails UnknownSkill { name: "divide" }
  expect course.set_rates("divide", course.rates("add")) fails UnknownSkill { name: "divide" }
  expect course.students().is_empty()
}

test "a new course judges everyone by typical rates" {
  expect arithmetic().rates("add") == typical and arithmetic().rates_for("ann", "add") == typical
}

test "a course with no skills has nothing to practice" {
  var course = Course([])
  expect course.fit().is_empty() and course.report().is_empty()
  expect course.progress("ann").next is none
}

type Percent = Int where 1 <= it <= 99

// A course in which Ann has given these answers at counting.
fn counting_at(rates: Rates, bar: Percent, history: [Answer]) -> Course {
  var course = Course([Skill { name: "count" }], Bar { chance: F64(bar) / 100.0 })
  course.set_rates("count", rates)
  course.record("ann", "count", history)
  course
}

fn Course.lets_ann_stop(self) -> Bool { @progress("ann").next is none }

test "a wrong answer never gives mastery to someone who does no better than guessing" (
  bytes: [u8; 4],
  bar: Percent,
  history: AtMost<Answer, 40>,
) {
  rates = rates_from(bytes)
  rights = history.count(answer => answer is :right)
  var course = counting_at(rates, bar, history)
  for answered in history.size + 1..=100 {
    could_stop = course.lets_ann_stop()
    course.record("ann", "count", [:wrong])
    expect could_stop or not course.lets_ann_stop() or F64(rights) > rates.guess * F64(answered)
  }
}

test "at any rates, enough right answers give mastery and enough wrong ones take it away" (
  bytes: [u8; 4],
  bar: Percent,
  history: AtMost<Answer, 40>,
  answer: Answer,
) {
  var course = counting_at(rates_from(bytes), bar, history), streak = 1
  while course.lets_ann_stop() != (answer is :right) {
    // Where guess and slip add up to nearly 1, an answer shows so little that it can take millions.
    expect streak < 1 << 24
    course.record("ann", "count", List.filled(streak, answer))
    streak *= 2
  }
}
