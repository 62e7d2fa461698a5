import random
import ./src/plain { answers, rates_from }
import ./src/grouping
import ./src/simulating { drawn_answers }
import ./tests/courses { arithmetic, class_b, course_of, typical }
import ./tests/drawing { Action, AtMost, Student, Topic, drawn_skills }

test "a student who keeps answering right is led through the course, and then told to stop" {
  var course = arithmetic(), path = List<Text>()
  while course.progress("ann").next is some(skill) {
    course.record("ann", skill, [:right])
    path.push(skill)
  }

  expect path.join(" ") == "count count count add add add multiply multiply multiply"
}

test "a higher bar takes more practice" {
  var course = arithmetic(each(Bar { chance: 0.99 }, Bar { right_answers: 4 }))
  course.record("ann", "count", answers("111"))
  expect course.progress("ann").next == "count"
  course.record("ann", "count", [:right])
  expect course.progress("ann").next == "add"
}

test "wrong answers on a mastered skill lock the later ones again" {
  var course = arithmetic()
  course.record("ann", "count", answers("111"))
  course.record("ann", "add", answers("111"))
  expect course.progress("ann").next == "multiply"
  course.record("ann", "count", answers("00"))
  expect course.progress("ann").next == "count"
  expect course.progress("ann").skills.map(standing => standing.status)
    == [:ready, :mastered, :locked]
}

test "a skill that the course doesn't have is refused" {
  var course = arithmetic()
  expect course.record("ann", "Count", [:right]) fails UnknownSkill { name: "Count" }
  expect course.chance("ann", "divide") fails UnknownSkill { name: "divide" }
  expect course.set_rates("divide", course.rates("add")) fails UnknownSkill { name: "divide" }
  expect course.students().is_empty()
}

test "a new course judges everyone by typical rates" {
  expect arithmetic().rates("add") == typical and arithmetic().rates_for("ann", "add") == typical
}

test "a course with no skills has nothing to practice" {
  var course = Course([])
  expect course.fit().is_empty() and course.report().is_empty()
  expect course.progress("ann").next is none
}

// The proof of this is about calls that return, so this shows that they do.
test "a run that's as long as the proof asks for brings a chance below 0.8" {
  var course = course_of(class_b)
  more = answers("1".repeat(10) + "0".repeat(650 * 11))
  expect chance_after_default_fit(edit course, "ann", "counting", more) < 0.8
}

type Percent = Int where 1 <= it <= 99
type FewAnswers = AtMost<Answer, 40>

// A course in which Ann has given these answers at counting.
fn counting_at(rates: Rates, bar: Percent, history: [Answer]) -> Course {
  var course = Course([Skill { name: "count" }], Bar { chance: F64(bar) / 100.0 })
  course.set_rates("count", rates)
  course.record("ann", "count", history)
  course
}

fn Course.lets_ann_stop(self) -> Bool { @progress("ann").next is none }

test "a wrong answer never gives mastery to someone who does no better than guessing" (
  bytes: [u8; 4],
  bar: Percent,
  history: FewAnswers,
) {
  rates = rates_from(bytes)
  rights = history.count(answer => answer is :right)
  var course = counting_at(rates, bar, history)
  for answered in history.size + 1..=100 {
    could_stop = course.lets_ann_stop()
    course.record("ann", "count", [:wrong])
    expect could_stop or not course.lets_ann_stop() or F64(rights) > rates.guess * F64(answered)
  }
}

test "at any rates, enough right answers give mastery and enough wrong ones take it away" (
  bytes: [u8; 4],
  bar: Percent,
  history: FewAnswers,
  answer: Answer,
) {
  var course = counting_at(rates_from(bytes), bar, history), streak = 1
  while course.lets_ann_stop() != (answer is :right) {
    // Where guess and slip add up to nearly 1, an answer shows so little that it can take millions.
    expect streak < 1 << 24
    course.record("ann", "count", List.filled(streak, answer))
    streak *= 2
  }
}

type FewHistories = List<AtMost<Answer, 12>> where 1 <= it.size <= 5

// Ann's answers and her class's, then a default fit, and then a long run of wrong answers from her.
fn after_wrong_run(class: FewHistories, own: FewAnswers) -> Course {
  var course = course_of(class)
  course.record("ann", "counting", own)
  course.fit()
  course.record("ann", "counting", List.filled(60 + 10 * own.size, Answer.wrong))
  course
}

test "whatever the class answered, a run of wrong answers brings a chance below 0.8" (
  class: FewHistories,
  own: FewAnswers,
) {
  expect after_wrong_run(class, own).chance("ann", "counting") < 0.8
}

test "one right answer after such a run is mastery only where almost nobody guesses right" (
  class: FewHistories,
  own: FewAnswers,
) {
  var course = after_wrong_run(class, own)
  course.record("ann", "counting", [:right])
  expect course.progress("ann").skills[0].status is not :mastered
    or course.rates_for("ann", "counting").guess < 0.05
}

// Ann's chance at counting, after a fit to her answers and her classmates'.
fn chance_after_fit(own: [Answer], classmates: [List<Answer>]) -> F64 {
  var course = Course([Skill { name: "count" }])
  course.record("ann", "count", own)
  for student, history in classmates { course.record("{student}", "count", history) }
  course.fit()
  course.chance("ann", "count")
}

test "a right answer does no harm through a fit" (
  before: List<Answer>,
  after: List<Answer>,
  classmates: List<List<Answer>>,
) {
  right = chance_after_fit(before + [:right] + after, classmates)
  expect right >= chance_after_fit(before + [:wrong] + after, classmates)
}

test "a lucky first answer doesn't cost a student their mastery" {
  // By rates that were fitted to these histories themselves, the chances would be 0.71 and 0.96.
  expect chance_after_fit(answers("10001101"), []) >= chance_after_fit(answers("00001101"), [])
}

fn as_call(action: Action<List<Answer>>, is_improved: Bool) -> Call {
  match action {
    :record(student, topic, given) => {
      var own = copy given
      if is_improved and student is :ann and own.find(:wrong) is some(at) { own[at] = :right }
      :record(student.name, topic.name, own)
    }
    :set_rates(topic, bytes) => :set_rates(topic.name, rates_from(bytes))
    :fit => :fit(FitOptions { max_rounds: 3 })
  }
}

// The proof of this is about calls that return, so this shows that they do.
test "right answers do no harm, whatever calls come between them" (
  actions: AtMost<Action<List<Answer>>, 30>,
) {
  (better, calls) =
    (actions.map(each => as_call(each, true)), actions.map(each => as_call(each, false)))
  (more, less) = progress_both_ways(arithmetic(), better, calls, "ann")
  for number, standing in less.skills {
    expect more.skills[number].chance >= standing.chance
    expect Int(more.skills[number].status) >= Int(standing.status)
  }
}

type Early = Int where 0 <= it <= 12

type DatedAction =
  | undated(Action<List<Answer>>)
  | dated(Action<List<Answer>>, Early)
  | restart(Student, Topic, Early)

fn as_dated_calls(actions: [DatedAction], is_improved: Bool) -> List<Call> {
  actions.map(each => match each {
    :undated(action) => as_call(action, is_improved)
    :dated(action, day) => match as_call(action, is_improved) {
      :record(student, skill, given) => Call.record_on(student, skill, given, day)
      call => call
    }
    :restart(student, topic, day) => Call.restart_reviews(student.name, topic.name, day)
  })
}

// The same goes for this proof.
test "right answers bring no review forward and set nothing aside, whatever calls come between them" (
  actions: AtMost<DatedAction, 30>,
  today: Early,
) {
  (better, calls) = (as_dated_calls(actions, true), as_dated_calls(actions, false))
  (more, less) = reviews_both_ways(arithmetic(), better, calls, "ann", today)
  for number, standing in less.skills {
    expect (more.skills[number].review_day else -1) >= (standing.review_day else -1)
    expect standing.is_set_aside or not more.skills[number].is_set_aside
  }
}

data Entry { student: Text, skill: Text, answer: Answer }

test "a course agrees with one plain log of answers" (actions: List<Action<List<Answer>>>) {
  var course = arithmetic(), log = List<Entry>(), students = List<Text>()
  for action in actions {
    match action {
      :record(student, topic, given) => {
        course.record(student.name, topic.name, given)
        students.push_unique(student.name)
        for answer in given {
          log.push(Entry { student: student.name, skill: topic.name, answer })
        }
      }
      :set_rates(topic, bytes) => {
        course.set_rates(topic.name, rates_from(bytes))
        expect course.rates(topic.name) == rates_from(bytes)
        expect course.rates_for("bo", topic.name) == rates_from(bytes)
      }
      :fit => {
        for skill, fit in course.fit() {
          expect fit.answers == log.count(entry => entry.skill == skill)
        }
      }
    }
  }

  expect course.students() == students
  expect course.report().map(progress => progress.student) == students
  for progress in course.report() {
    for standing in progress.skills {
      own = log.filter(entry => entry.student == progress.student and entry.skill == standing.skill)
      history = own.map(entry => entry.answer)
      rates = course.rates_for(progress.student, standing.skill)
      expect course.history(progress.student, standing.skill) == history
      expect standing.answers == history.size
      expect standing.chance == course.chance(progress.student, standing.skill)
      expect (standing.chance - plain.chance_known(rates, history)).abs() < 1e-9
    }
  }
}

// A course with nothing clever in it. It keeps a list for each history, and traces them all afresh.
type PlainCourse {
  syllabus: Syllabus,
  histories: Map<(Text, Text), List<Answer>> = Map(),
  last_set: Map<Text, Rates> = Map(),
}

fn PlainCourse.history(self, student: Str, skill: Str) -> [Answer] {
  if @histories.get(("{student}", "{skill}")) is some(history) { history } else { [] }
}

// A fit to this skill's histories, apart from those of one group.
fn PlainCourse.fit(self, skill: Str, left_out: u8?, options: FitOptions) -> Fit {
  kept = @histories.filter_map(((student, topic), history) => {
    if topic == skill and grouping.group_of(student) != left_out { history.list() } else { none }
  })

  fitting.fit(plain.sample_of(kept), @last_set.get(skill) else fitting.typical_rates, options)
}

// Checks all that the course says about a student, to the last bit, at the course's own rates.
fn PlainCourse.expect_same(self, course: Course, student: Str) {
  progress = course.progress(student)
  names = @syllabus.names.keys()
  chances = names.map(skill => {
    tracing.chance_known(course.rates_for(student, skill), @history(student, skill))
  })

  is_mastered = List.filled_by(names.size, number => {
    history = @history(student, names[number])
    rights = history.count(answer => answer is :right)
    Rates { prior: _, learn, guess, slip } = course.rates_for(student, names[number])
    is_guessing = course.bar.right_answers > 0
      and learn / (1.0 - slip / (1.0 - guess)) >= course.bar.chance
      and 2.0 * F64(rights) < (guess + (1.0 - slip)) * F64(history.size)
    chances[number] >= course.bar.chance and rights >= course.bar.right_answers and not is_guessing
  })

  var is_open = List<Bool>()
  for needs in @syllabus.needs {
    is_open.push(needs.all(need => is_mastered[need] and is_open[need]))
  }

  skills = List.filled_by(names.size, number => Standing {
    skill: names[number],
    chance: chances[number],
    answers: @history(student, names[number]).size,
    status: if is_mastered[number] {
      :mastered
    } else if is_open[number] {
      :ready
    } else {
      :locked
    },
  })

  ready = skills.filter(standing => standing.status is :ready)
  next = ready.sorted_by(standing => -standing.chance).first()?.skill
  expect progress == Progress { student, skills, next }
  for skill in names {
    expect course.history(student, skill) == @history(student, skill)
  }
}

test "a course agrees with a plain one, as students move among many skills" (seed: u32) {
  set_time_limit(120s)

  var rng = random.new(seed)
  skills =
    drawn_skills(edit rng, if rng.chance(0.1) { 80 } else { 1 + rng.below(20) }, most_needs: 3)
  bar = Bar { chance: 0.05 + 0.9 * rng.float(), right_answers: rng.below(4) }
  var course = Course(skills, bar), model = PlainCourse { syllabus: Syllabus(skills) }
  favorites = List.filled_by(1 + rng.below(12), _ => "s{rng.below(skills.size)}")
  var skill = "s0"
  for _ in 0..60 {
    student = "student{rng.below(4)}"
    if rng.chance(0.6) { skill = rng.choice(favorites) else "s0" }
    match rng.below(30) {
      0 => {
        options = FitOptions { max_rounds: 0 }
        expect course.fit(options)[skill].answers == model.fit(skill, none, options).answers
        expect course.rates_for(student, skill)
          == model.fit(skill, grouping.group_of(student), options).rates
      }
      1..=2 => {
        rates = rates_from(u32.wrap(rng.next()).le_bytes())
        course.set_rates(skill, rates)
        model.last_set[skill] = rates
      }
      else => {
        size = rng.choice([0, 1, 1, 1, 2, 15, 30, 31, 32]) else 0
        given = drawn_answers(edit rng, size, rng.float())
        course.record(student, skill, given)
        model.histories.get_or_insert((student, skill), []).extend(given)
      }
    }

    if rng.chance(0.2) { model.expect_same(course, student) }
  }

  for number in 0..=4 { model.expect_same(course, "student{number}") }
}
