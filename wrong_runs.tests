// After a default fit, a run of wrong answers brings a chance down.

import ./src/plain { answers }
import ./tests/courses { class_b, course_of }
import ./tests/drawing { AtMost }

// The proof of this is about calls that return, so this shows that they do.
test "a run that's as long as the proof asks for brings a chance below 0.8" {
  var course = course_of(class_b)
  more = answers("1".repeat(10) + "0".repeat(650 * 11))
  expect chance_after_default_fit(edit course, "ann", "counting", more) < 0.8
}

type FewHistories = List<AtMost<Answer, 12>> where 1 <= it.size <= 5

// Ann's answers and her class's, then a default fit, and then a long run of wrong answers from her.
fn after_wrong_run(class: FewHistories, own: AtMost<Answer, 40>) -> Course {
  var course = course_of(class)
  course.record("ann", "counting", own)
  course.fit()
  course.record("ann", "counting", List.filled(60 + 10 * own.size, Answer.wrong))
  course
}

test "whatever the class answered, a run of wrong answers brings a chance below 0.8" (
  class: FewHistories,
  own: AtMost<Answer, 40>,
) {
  expect after_wrong_run(class, own).chance("ann", "counting") < 0.8
}

test "one right answer after such a run is mastery only where almost nobody guesses right" (
  class: FewHistories,
  own: AtMost<Answer, 40>,
) {
  var course = after_wrong_run(class, own)
  course.record("ann", "counting", [:right])
  expect course.progress("ann").skills[0].status is not :mastered
    or course.rates_for("ann", "counting").guess < 0.05
}
