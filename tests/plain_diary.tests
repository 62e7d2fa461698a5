// Compares advice for a day with a plain version, which keeps every dated answer and follows the
// prerequisites by name. It takes chances and statuses from a course that's never given a day.

import mastery {
  Answer, Bar, Course, DatedProgress, DatedStanding, EarlierDay, FitOptions, Skill, Spacing,
}
import random
import ../src/plain { rates_from }
import ../src/plain_reviews { DatedAnswer }
import ../src/simulating { drawn_answers }
import ./drawing { drawn_skills }

type PlainDiary {
  skills: List<Skill>,
  spacing: Spacing,
  undated: Course,
  logs: Map<(Text, Text), List<DatedAnswer>> = Map(),
}

fn PlainDiary.log(self, student: Str, skill: Str) -> [DatedAnswer] {
  if @logs.get(("{student}", "{skill}")) is some(log) { log } else { [] }
}

fn PlainDiary.record_on(edit self, student: Str, skill: Str, given: [Answer], day: Int) {
  @undated.record(student, skill, given)
  @logs.get_or_insert(("{student}", "{skill}"), [])
    .extend(given.map(answer => DatedAnswer { day, answer }))
}

fn PlainDiary.restart_reviews(edit self, student: Str, skill: Str, day: Int) {
  if not @log(student, skill).is_empty() {
    @logs[("{student}", "{skill}")] = [DatedAnswer { day, answer: none }]
  }
}

// The skill's prerequisites, direct or not.
fn PlainDiary.beneath(self, name: Str) -> List<Text> {
  skill = @skills.first_where(skill => skill.name == name) else panic("it's in the course")
  skill.needs + skill.needs.flat_map(need => @beneath(need))
}

fn PlainDiary.progress_on(self, student: Str, today: Int) -> DatedProgress {
  progress = @undated.progress(student)
  mastered = progress.skills.filter(each => each.status is :mastered).map(each => each.skill)
  var skills = List<DatedStanding>(), days_under_review = List<Int>()
  for standing in progress.skills {
    review_day = plain_reviews.review_day(@spacing, @log(student, standing.skill))
    var is_due = false
    if review_day is some(day)
        and ([standing.skill] + @beneath(standing.skill)).all(name => mastered.has(name)) {
      days_under_review.push(day)
      is_due = day <= today
    }

    skills.push(DatedStanding {
      skill: standing.skill,
      chance: standing.chance,
      answers: standing.answers,
      status: standing.status,
      review_day,
      is_due,
      is_set_aside: plain_reviews.is_set_aside(@spacing, @log(student, standing.skill), today),
    })
  }

  due = skills.filter(each => each.is_due)
  rest = due.filter(each => not due.any(other => @beneath(each.skill).has(other.skill)))
  ready = skills.filter(each => each.status is :ready)
  in_order = rest.sorted_by(each => each.review_day else panic("it's due"))
    + ready.sorted_by(each => -each.chance)
  next = in_order.first_where(each => not each.is_set_aside)?.skill else in_order.first()?.skill
  DatedProgress { student, skills, next, come_back: days_under_review.min() }
}

fn shuffled_skills(edit rng: random.Rng) -> List<Skill> {
  var skills = drawn_skills(edit rng, 1 + rng.below(6), most_needs: 2)
  rng.shuffle(edit skills)
  skills
}

test "advice for a day agrees with a plain version" (seed: u32) {
  set_time_limit(120s)

  var rng = random.new(seed)
  skills = shuffled_skills(edit rng)
  shortest_gap = 1 + rng.below(3)
  spacing = Spacing {
    shortest_gap,
    longest_gap: shortest_gap + rng.below(20),
    run: 1 + rng.below(3),
  }

  var course = Course(skills, Bar {}, spacing)
  var model = PlainDiary { skills, spacing, undated: Course(skills) }
  for step in 0..80 {
    (student, skill) = ("student{rng.below(2)}", "s{rng.below(skills.size)}")
    given = drawn_answers(edit rng, rng.below(5), 0.8)
    day = step / 4 + rng.below(3)
    match rng.below(40) {
      0 => expect course.fit(FitOptions { max_rounds: 0 })
        == model.undated.fit(FitOptions { max_rounds: 0 })
      1 => {
        rates = rates_from(u32.wrap(rng.next()).le_bytes())
        course.set_rates(skill, rates)
        model.undated.set_rates(skill, rates)
      }
      2..=6 => {
        course.record(student, skill, given)
        model.undated.record(student, skill, given)
      }
      7..=8 => {
        restart_day = rng.below(day + 4)
        course.restart_reviews(student, skill, restart_day)
        model.restart_reviews(student, skill, restart_day)
      }
      else => {
        latest = model.log(student, skill).last()?.day else 0
        if day < latest and not given.is_empty() {
          expect course.record_on(student, skill, given, day) fails EarlierDay { day, latest }
        } else {
          course.record_on(student, skill, given, day)
          model.record_on(student, skill, given, day)
        }
      }
    }

    today = rng.below(40)
    expect course.progress_on(student, today) == model.progress_on(student, today)
  }

  expect course.report() == model.undated.report()
  expect course.report_on(25) == course.students().map(student => model.progress_on(student, 25))
  expect course.progress_on("nobody", 25) == model.progress_on("nobody", 25)
}

// Five wrong answers in a sitting are rare above. Here a student masters most skills, and then has
// days on which several go badly.
test "advice on a bad day agrees with a plain version" (seed: u32) {
  set_time_limit(120s)

  var rng = random.new(seed)
  (skills, spacing) = (shuffled_skills(edit rng), Spacing { run: 1 + rng.below(3) })
  var course = Course(skills, Bar {}, spacing)
  var model = PlainDiary { skills, spacing, undated: Course(skills) }
  for skill in skills {
    if rng.chance(0.7) {
      (given, day) = (List.filled(30, Answer.right), rng.below(3))
      course.record_on("ann", skill.name, given, day)
      model.record_on("ann", skill.name, given, day)
    }
  }

  for step in 0..40 {
    (skill, today) = ("s{rng.below(skills.size)}", 4 + step / 14)
    given = drawn_answers(edit rng, rng.below(8), 0.35)
    course.record_on("ann", skill, given, today)
    model.record_on("ann", skill, given, today)
    expect course.progress_on("ann", today) == model.progress_on("ann", today)
  }
}
