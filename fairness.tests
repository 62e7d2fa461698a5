// A right answer does no harm.

import ./src/plain { answers, rates_from }
import ./tests/courses { arithmetic }
import ./tests/drawing { Action, AtMost, Student, Topic }

// Ann's chance at counting, after a fit to her answers and her classmates'.
fn chance_after_fit(own: [Answer], classmates: [List<Answer>]) -> F64 {
  var course = Course([Skill { name: "count" }])
  course.record("ann", "count", own)
  for student, history in classmates { course.record("{student}", "count", history) }
  course.fit()
  course.chance("ann", "count")
}

test "a right answer does no harm through a fit" (
  before: List<Answer>,
  after: List<Answer>,
  classmates: List<List<Answer>>,
) {
  right = chance_after_fit(before + [:right] + after, classmates)
  expect right >= chance_after_fit(before + [:wrong] + after, classmates)
}

test "a lucky first answer doesn't cost a student their mastery" {
  // By rates that were fitted to these histories themselves, the chances would be 0.71 and 0.96.
  expect chance_after_fit(answers("10001101"), []) >= chance_after_fit(answers("00001101"), [])
}

fn as_call(action: Action<List<Answer>>, is_improved: Bool) -> Call {
  match action {
    :record(student, topic, given) => {
      var own = copy given
      if is_improved and student is :ann and own.find(:wrong) is some(at) { own[at] = :right }
      :record(student.name, topic.name, own)
    }
    :set_rates(topic, bytes) => :set_rates(topic.name, rates_from(bytes))
    :fit => :fit(FitOptions { max_rounds: 3 })
  }
}

// The proof of this is about calls that return, so this shows that they do.
test "right answers do no harm, whatever calls come between them" (
  actions: AtMost<Action<List<Answer>>, 30>,
) {
  (better, calls) =
    (actions.map(each => as_call(each, true)), actions.map(each => as_call(each, false)))
  (more, less) = progress_both_ways(arithmetic(), better, calls, "ann")
  for number, standing in less.skills {
    expect more.skills[number].chance >= standing.chance
    expect Int(more.skills[number].status) >= Int(standing.status)
  }
}

type Early = Int where 0 <= it <= 12

type DatedAction =
  | undated(Action<List<Answer>>)
  | dated(Action<List<Answer>>, Early)
  | restart(Student, Topic, Early)

fn as_dated_calls(actions: [DatedAction], is_improved: Bool) -> List<Call> {
  actions.map(each => match each {
    :undated(action) => as_call(action, is_improved)
    :dated(action, day) => match as_call(action, is_improved) {
      :record(student, skill, given) => Call.record_on(student, skill, given, day)
      call => call
    }
    :restart(student, topic, day) => Call.restart_reviews(student.name, topic.name, day)
  })
}

// The same goes for this proof.
test "right answers bring no review forward and set nothing aside, whatever calls come between them" (
  actions: AtMost<DatedAction, 30>,
  today: Early,
) {
  (better, calls) = (as_dated_calls(actions, true), as_dated_calls(actions, false))
  (more, less) = reviews_both_ways(arithmetic(), better, calls, "ann", today)
  for number, standing in less.skills {
    expect (more.skills[number].review_day else -1) >= (standing.review_day else -1)
    expect standing.is_set_aside or not more.skills[number].is_set_aside
  }
}
