// Compares a course that's never given a day with plain versions, which keep every answer in a
// list.

import mastery { Answer, Bar, Course, Fit, FitOptions, Progress, Rates, Standing }
import random
import ../src/fitting
import ../src/grouping
import ../src/plain { rates_from }
import ../src/prerequisites { Syllabus }
import ../src/simulating { drawn_answers }
import ../src/tracing
import ./courses { arithmetic }
import ./drawing { Action, drawn_skills }

data LoggedAnswer { student: Text, skill: Text, answer: Answer }

test "a course agrees with one plain log of answers" (actions: List<Action<List<Answer>>>) {
  var course = arithmetic(), log = List<LoggedAnswer>(), students = List<Text>()
  for action in actions {
    match action {
      :record(student, topic, given) => {
        course.record(student.name, topic.name, given)
        students.push_unique(student.name)
        for answer in given {
          log.push(LoggedAnswer { student: student.name, skill: topic.name, answer })
        }
      }
      :set_rates(topic, bytes) => {
        course.set_rates(topic.name, rates_from(bytes))
        expect course.rates(topic.name) == rates_from(bytes)
        expect course.rates_for("bo", topic.name) == rates_from(bytes)
      }
      :fit => {
        for skill, fit in course.fit() {
          expect fit.answers == log.count(entry => entry.skill == skill)
        }
      }
    }
  }

  expect course.students() == students
  expect course.report().map(progress => progress.student) == students
  for progress in course.report() {
    for standing in progress.skills {
      own = log.filter(entry => entry.student == progress.student and entry.skill == standing.skill)
      history = own.map(entry => entry.answer)
      rates = course.rates_for(progress.student, standing.skill)
      expect course.history(progress.student, standing.skill) == history
      expect standing.answers == history.size
      expect standing.chance == course.chance(progress.student, standing.skill)
      expect (standing.chance - plain.chance_known(rates, history)).abs() < 1e-9
    }
  }
}

// A course with nothing clever in it. It keeps a list for each history, and traces them all afresh.
type PlainCourse {
  syllabus: Syllabus,
  bar: Bar,
  histories: Map<(Text, Text), List<Answer>> = Map(),
  last_set: Map<Text, Rates> = Map(),
}

fn PlainCourse.history(self, student: Str, skill: Str) -> [Answer] {
  if @histories.get(("{student}", "{skill}")) is some(history) { history } else { [] }
}

// A fit to this skill's histories, apart from those of one group.
fn PlainCourse.fit(self, skill: Str, left_out: u8?, options: FitOptions) -> Fit {
  kept = @histories.filter_map(((student, topic), history) => {
    if topic == skill and grouping.group_of(student) != left_out { history.list() } else { none }
  })

  fitting.fit(plain.sample_of(kept), @last_set.get(skill) else fitting.typical_rates, options)
}

// Checks all that the course says about a student, to the last bit, at the course's own rates.
fn PlainCourse.expect_same(self, course: Course, student: Str) {
  progress = course.progress(student)
  names = @syllabus.names.keys()
  chances = names.map(skill => {
    tracing.chance_known(course.rates_for(student, skill), @history(student, skill))
  })

  is_mastered = List.filled_by(names.size, number => {
    history = @history(student, names[number])
    rights = history.count(answer => answer is :right)
    Rates { prior: _, learn, guess, slip } = course.rates_for(student, names[number])
    is_guessing = @bar.right_answers > 0
      and learn / (1.0 - slip / (1.0 - guess)) >= @bar.chance
      and 2.0 * F64(rights) < (guess + (1.0 - slip)) * F64(history.size)
    chances[number] >= @bar.chance and rights >= @bar.right_answers and not is_guessing
  })

  var is_unlocked = List<Bool>()
  for needs in @syllabus.needs {
    is_unlocked.push(needs.all(need => is_mastered[need] and is_unlocked[need]))
  }

  skills = List.filled_by(names.size, number => Standing {
    skill: names[number],
    chance: chances[number],
    answers: @history(student, names[number]).size,
    status: if is_mastered[number] {
      :mastered
    } else if is_unlocked[number] {
      :ready
    } else {
      :locked
    },
  })

  ready = skills.filter(standing => standing.status is :ready)
  next = ready.sorted_by(standing => -standing.chance).first()?.skill
  expect progress == Progress { student, skills, next }
  for skill in names {
    expect course.history(student, skill) == @history(student, skill)
  }
}

test "a course agrees with a plain one, as students move among many skills" (seed: u32) {
  set_time_limit(120s)

  var rng = random.new(seed)
  skills =
    drawn_skills(edit rng, if rng.chance(0.1) { 80 } else { 1 + rng.below(20) }, most_needs: 3)
  bar = Bar { chance: 0.05 + 0.9 * rng.float(), right_answers: rng.below(4) }
  var course = Course(skills, bar), model = PlainCourse { syllabus: Syllabus(skills), bar }
  favorites = List.filled_by(1 + rng.below(12), _ => "s{rng.below(skills.size)}")
  var skill = "s0"
  for _ in 0..60 {
    student = "student{rng.below(4)}"
    if rng.chance(0.6) { skill = rng.choice(favorites) else "s0" }
    match rng.below(30) {
      0 => {
        options = FitOptions { max_rounds: 0 }
        expect course.fit(options)[skill].answers == model.fit(skill, none, options).answers
        expect course.rates_for(student, skill)
          == model.fit(skill, grouping.group_of(student), options).rates
      }
      1..=2 => {
        rates = rates_from(u32.wrap(rng.next()).le_bytes())
        course.set_rates(skill, rates)
        model.last_set[skill] = rates
      }
      else => {
        size = rng.choice([0, 1, 1, 1, 2, 15, 30, 31, 32]) else 0
        given = drawn_answers(edit rng, size, rng.float())
        course.record(student, skill, given)
        model.histories.get_or_insert((student, skill), []).extend(given)
      }
    }

    if rng.chance(0.2) { model.expect_same(course, student) }
  }

  for number in 0..=4 { model.expect_same(course, "student{number}") }
}
