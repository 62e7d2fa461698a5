// Traces each student's chance of having mastered each skill, allowing for guesses and slips, and
// says what they should practice next. The method is Bayesian knowledge tracing.
//
// Make a `Course`, `record` answers as they come, `fit` now and then, and ask for `progress`. To
// bring mastered skills back for review, give the day too, by `record_on` and `progress_on`.
//
// The spec functions that the claims here use are in specs.stet.

pub module

part specs, fairness, wrong_runs

import parallel
import ./src/advising
import ./src/counting
import ./src/diary { Diary }
import ./src/fitting
import ./src/gradebook { Gradebook }
import ./src/grouping
import ./src/model { Gains }
import ./src/calibrating
import ./src/prerequisites { Syllabus }
import ./src/reviewing { Agenda }
import ./src/scheduling
import ./src/sittings { Sitting, review_day_of, sets_aside, with_answers }
import ./src/tracing

pub type Answer = model.Answer
pub type Rate = model.Rate
pub type Rates = model.Rates
pub type Skill = prerequisites.Skill
pub type Status = prerequisites.Status
pub type Bar = advising.Bar
pub type Standing = advising.Standing
pub type Fit = fitting.Fit
pub type FitOptions = fitting.FitOptions
pub type Day = scheduling.Day
pub type Spacing = scheduling.Spacing

pub type UnknownSkill = prerequisites.UnknownSkill
pub type DuplicateSkill = prerequisites.DuplicateSkill
pub type PrerequisiteCycle = prerequisites.PrerequisiteCycle
pub type EarlierDay = diary.EarlierDay

pub data Progress {
  student: Text,
  skills: List<Standing>,  // Every skill, with each one after its prerequisites.
  next: Text?,             // The skill to practice, or none if they're all mastered.
}

// A Standing on some day. A skill is under review if it has a review day, and it and everything
// beneath it are mastered.
pub data DatedStanding {
  skill: Text,
  chance: F64,
  answers: Int,
  status: Status,
  review_day: Int?,    // None until the skill has had an answer with a day.
  is_due: Bool,        // Whether it's under review, and that day has come.
  is_set_aside: Bool,  // Whether today's sitting went so badly that it should wait for tomorrow.
}

pub data DatedProgress {
  student: Text,
  skills: List<DatedStanding>,  // In the same order as in a Progress.
  next: Text?,                  // The skill to review or practice, or none if there's neither.
  come_back: Int?,              // The earliest review day among the skills under review.
}

// A course's skills, and all of its students' answers.
pub type Course { syllabus: Syllabus, bar: Bar, book: Gradebook, diary: Diary }
  claim @book.calibrations.size == @syllabus.needs.size
  claim @diary.seats() <= @book.students().size
  claim every method {
    identical(@syllabus, old @syllabus)
      and identical(@bar, old @bar)
      and identical(@diary.spacing, old @diary.spacing)
  }
  // No fit, rates or answers without a day can change a sitting, or so move a review day.
  claim every method except [record_on, restart_reviews] { @keeps_sittings(old self) }
  // Only recording changes a history.
  claim every method except [record, record_on] {
    @keeps_histories(old self) and @book.keeps_takers(old @book)
  }
  // Only these two change any rates.
  claim every method except [fit, set_rates] {
    identical(@book.calibrations, old @book.calibrations)
  }
  // Nothing but `set_rates` changes what a fit leans toward, so set rates are never thrown away.
  claim every method except [set_rates] {
    every number, calibration in @book.calibrations {
      identical(calibration.baseline, (old @book.calibrations)[number].baseline)
    }
  }

// Fails if a skill is listed twice, needs one that isn't listed, or depends on itself. Every skill
// has the same typical rates until you call `fit` or `set_rates`.
pub fn Course.new(skills: [Skill], bar: Bar = Bar {}, spacing: Spacing = Spacing {}) -> Course
    fails DuplicateSkill | PrerequisiteCycle | UnknownSkill {
  claim if succeeds {
    result.syllabus.follows(skills)
      and identical(result.bar, bar)
      and identical(result.diary.spacing, spacing)
  }

  claim if succeeds { result.book.students().is_empty() }

  syllabus = Syllabus(skills)
  Course { syllabus, bar, book: Gradebook(syllabus.needs.size), diary: Diary(spacing) }
}

// Adds answers, oldest first, after those that the student has already given for this skill.
// It's inline so that a caller's loop stays as quick when `record_on` calls it too.
pub inline fn Course.record(edit self, student: Str, skill: Str, answers: [Answer])
    fails UnknownSkill {
  claim fails == not @syllabus.names.has(skill)
  claim if fails { identical(self, old self) }
  claim if succeeds {
    @history(student, skill) == (old self).history(student, skill) + answers
  }

  // No other history changes.
  claim every number in 0..@syllabus.names.size {
    every other: Text {
      (other == student and @syllabus.names.position(skill) == number)
        or @book.given(other, number) == (old self).book.given(other, number)
    }
  }

  claim if succeeds { @book.has_enrolled(old @book, student) }

  // The order in which a fit takes the students doesn't depend on what they answered.
  claim if @syllabus.names.position(skill) is some(number)
      and @book.students().position(student) is some(seat) {
    @book.has_seated(old @book, seat, number)
  }

  // Usually the student is known, and is going on with the skill that they began last.
  known = @book.quick_seat(student)
  if known is some(seat) and @syllabus.names.key_at(@book.skill_at_desk(seat)) == skill {
    if @book.record_at_desk(seat, answers) { return }
  }

  if known is some(seat) { @book.prefetch(seat) }
  number = @syllabus.number(skill)
  @book.record(known else @book.enroll(student, number), number, answers)
}

// Records answers as `record` does, and adds them to the student's sitting for that day. Fails if
// they already have a later sitting for this skill. With no answers, the day is ignored.
pub fn Course.record_on(edit self, student: Str, skill: Str, answers: [Answer], day: Day)
    fails EarlierDay | UnknownSkill {
  claim if @syllabus.names.position(skill) is some(number) {
    if not answers.is_empty()
        and (old self).sittings(student, number).last() is some(last)
        and day < last.day {
      fails EarlierDay(refusal) and refusal.day == day and refusal.latest == last.day
    } else {
      succeeds and @has_recorded(old self, student, number, answers, day)
    }
  } else {
    fails UnknownSkill
  }

  claim if fails { identical(self, old self) }

  // A student who is new has no sittings, so a refusal never leaves one enrolled.
  number = @syllabus.number(skill)
  if not answers.is_empty() {
    @diary.add(@book.enroll(student, number), number, answers, day)
  }

  @record(student, skill, answers)
}

// Replaces all of the student's sittings for this skill with an empty one on that day, which is
// then its review day. Use it to put a mistyped day right. If they have no sitting, nothing
// changes.
pub fn Course.restart_reviews(edit self, student: Str, skill: Str, day: Day) fails UnknownSkill {
  claim fails == not @syllabus.names.has(skill)
  claim if fails { identical(self, old self) }

  // Histories, chances and statuses all come from the gradebook.
  claim identical(@book, old @book)

  claim every name: Text {
    every number in 0..@syllabus.names.size {
      earlier = (old self).sittings(name, number)
      is_named = name == student and @syllabus.names.position(skill) == number
      @sittings(name, number) == if is_named { sittings.restarted(earlier, day) } else { earlier }
    }
  }

  // Whatever days were recorded, none of them now holds back a review, or answers from that day on.
  claim if @syllabus.names.position(skill) is some(number)
      and @sittings(student, number).last() is some(latest) {
    latest.day == day and review_day_of(@diary.spacing, @sittings(student, number)) == day
  }

  number = @syllabus.number(skill)
  if @book.students().position(student) is some(seat) { @diary.restart(seat, number, day) }
}

// The student's answers for this skill, oldest first. They have no days, so they can't restore a
// course's reviews. For that, keep your own log of calls, and replay it in order.
pub fn Course.history(self, student: Str, skill: Str) -> [Answer] fails UnknownSkill {
  claim fails == not @syllabus.names.has(skill)
  claim if succeeds and @syllabus.names.position(skill) is some(number) {
    result == @book.given(student, number)
  }

  claim never panics

  @book.history(student, @syllabus.number(skill))
}

// Fits each skill's rates to its answers, which changes every chance. Returns the fits by skill.
// They lean toward the rates that were last set, but don't depend on an earlier fit, or on how many
// cores do the work. No history's weight is over a limit, which README.md gives.
pub fn Course.fit(edit self, options: FitOptions = FitOptions {}) -> ignorable Map<Text, Fit> {
  // Each group's rates are fitted to every history from the other groups, and none from their own.
  claim every number, calibration in @book.calibrations {
    calibration.is_fitted_to((old @book).entries(number), options)
  }

  // Every skill's rates are within the limits, and so are those that anyone is judged by.
  claim every calibration in @book.calibrations { calibration.is_within(options) }

  // Each skill's fit has its new rates, and has counted each of its answers once.
  claim every number, calibration in @book.calibrations {
    result.get(@syllabus.names.key_at(number)) is some(fit)
      and identical(fit.rates, calibration.rates)
      and fit.answers == counting.answers_in((old @book).entries(number))
  }

  var by_skill = Map<Text, Fit>()
  fits = @book.fit(options)
  prove every number, calibration in @book.calibrations { calibration.is_within(options) } by {
    calibrating.limits_cover_every_group(calibration, (old @book).entries(number), options)
  }

  for number, fit in fits {
    invariant every done in 0..number {
      identical(by_skill.get(@syllabus.names.key_at(done)), fits[done])
    }

    by_skill[@syllabus.names.key_at(number)] = fit
  }

  by_skill
}

// The skill's rates, from the last `fit` or `set_rates`.
pub fn Course.rates(self, skill: Str) -> Rates fails UnknownSkill {
  claim fails == not @syllabus.names.has(skill)
  claim if succeeds and @syllabus.names.position(skill) is some(number) {
    identical(result, @book.calibrations[number].rates)
  }

  @book.calibrations[@syllabus.number(skill)].rates
}

// The rates that this student is judged by. After a `fit` they're near the skill's, but leave out
// the student's own answers, so that a right answer can't move the rates against its giver.
pub fn Course.rates_for(self, student: Str, skill: Str) -> Rates fails UnknownSkill {
  claim fails == not @syllabus.names.has(skill)
  claim if succeeds and @syllabus.names.position(skill) is some(number) {
    identical(result, @book.calibrations[number].group_rates[grouping.group_of(student)])
  }

  @book.calibrations[@syllabus.number(skill)].rates_for(student)
}

// Judges every student by these rates, such as last term's, until the next `fit`. In every later
// fit, they take the place of the typical rates.
pub fn Course.set_rates(edit self, skill: Str, rates: Rates) fails UnknownSkill {
  claim fails == not @syllabus.names.has(skill)
  claim if fails { identical(self, old self) }
  claim if succeeds {
    identical(@rates(skill), rates)
      and every student: Text { identical(@rates_for(student, skill), rates) }
  }

  claim if @syllabus.names.position(skill) is some(number) {
    identical(@book.calibrations[number].baseline, rates)
  }

  // No other skill's rates change.
  claim every number, calibration in @book.calibrations {
    @syllabus.names.position(skill) == number
      or identical(calibration, (old @book.calibrations)[number])
  }

  @book.set_rates(@syllabus.number(skill), rates)
}

// The chance that the student has mastered the skill, after all of their answers so far.
pub fn Course.chance(self, student: Str, skill: Str) -> F64 fails UnknownSkill {
  claim fails == not @syllabus.names.has(skill)
  claim if succeeds {
    identical(result, tracing.chance_known(@rates_for(student, skill), @history(student, skill)))
  }

  claim if succeeds { 0.0 <= result <= 1.0 }
  claim never panics

  tracing.chance_known(@rates_for(student, skill), @history(student, skill))
}

// Where the student stands on every skill, and what to practice next. A student who has no answers
// is a beginner, and needn't be recorded first.
pub fn Course.progress(self, student: Str) -> Progress {
  claim @is_progress_of(student, result)

  // These are the chances and the histories that the other calls give.
  claim every standing in result.skills {
    if @chance(student, standing.skill) returns chance { identical(standing.chance, chance) }
  }

  claim every standing in result.skills {
    standing.answers == @history(student, standing.skill).size
  }

  claim advising.respects_prerequisites(@syllabus, result.skills)

  claim if result.next is some(skill) {
    any standing in result.skills { standing.skill == skill and standing.status is :ready }
  } else {
    every standing in result.skills { standing.status is :mastered }
  }

  // In the words of the list that the course was made from, all that the next skill needs is
  // mastered.
  claim every skills: List<Skill> {
    if @syllabus.follows(skills) { has_mastered_needs(skills, result.skills, result.next) }
  }

  skills = @standings(student)
  next = advising.choose(skills, _ => false).map(number => skills[number].skill)
  Progress { student, skills, next }
}

// The students, in the order that they were first recorded.
pub fn Course.students(self) -> List<Text> {
  claim result.size == @book.students().size
  claim every seat, student in result { student == @book.students().key_at(seat) }

  @book.students().keys()
}

// Every student's progress, in that order.
pub fn Course.report(self) -> List<Progress> {
  claim result.size == @book.students().size
  claim every seat, progress in result { @is_progress_of(@book.students().key_at(seat), progress) }

  parallel.filled_by(@book.students().size, number => @progress(@book.students().key_at(number)))
}

// The student's progress, with their reviews as of today. Due skills come before ready ones, and
// one that's set aside is next only if nothing else can be. Every recorded answer counts, even one
// from a later day.
pub fn Course.progress_on(self, student: Str, today: Day) -> DatedProgress {
  claim @is_dated_progress_of(student, today, result)

  // The student is told to stop only if everything is mastered, and no review day has come.
  claim (result.next is none)
    == every standing in result.skills { standing.status is :mastered and not standing.is_due }

  claim (result.next is none) == every number, standing in result.skills {
    @is_mastered(student, number) and (standing.review_day is not some(day) or day > today)
  }

  // The student isn't sent back to a skill that's set aside while they could learn another.
  claim if any standing in result.skills {
    result.next == standing.skill and standing.is_set_aside
  } {
    every standing in result.skills { standing.status is not :ready or standing.is_set_aside }
  }

  // This is in the words of the list that the course was made from.
  claim every skills: List<Skill> {
    if @syllabus.follows(skills) { result.respects(skills) }
  }

  standings = @standings(student)
  is_mastered = standings.map(standing => standing.status is :mastered)
  seat = @book.students().position(student)
  agenda = Agenda(@syllabus, is_mastered, @diary.review_days(seat, standings.size), today)
  is_set_aside = @diary.set_aside(seat, standings.size, today)
  next = agenda.next(standings, is_set_aside).map(number => standings[number].skill)

  spec undated = standings
  skills = with_reviews(standings, agenda, is_set_aside)
  dated = DatedProgress { student, skills, next, come_back: agenda.come_back }
  prove identical(dated.standings(), undated)
  prove dated.skills.map(standing => standing.is_set_aside) == is_set_aside
  prove @has_reviews(dated, agenda, today)
  proof needs_by_name(@syllabus, dated)
  dated
}

// Every student's progress as of today, in the same order as `report`.
pub fn Course.report_on(self, today: Day) -> List<DatedProgress> {
  claim result.size == @book.students().size
  claim every seat, progress in result {
    @is_dated_progress_of(@book.students().key_at(seat), today, progress)
  }

  parallel.filled_by(
    @book.students().size,
    seat => @progress_on(@book.students().key_at(seat), today),
  )
}

// Where the student stands on each skill, in the syllabus's order. This and `advising.standings`
// are inline because `progress` is a little quicker that way.
inline fn Course.standings(self, student: Str) -> List<Standing> {
  claim @are_standings_of(student, result)
  claim advising.respects_prerequisites(@syllabus, result) and advising.has_no_dead_end(result)

  evidence = @book.evidence(student)
  group = grouping.group_of(student)
  rates = @book.calibrations.map(calibration => calibration.group_rates[group])
  prove every number, own in evidence {
    own.meets(@bar, rates[number]) == @is_mastered(student, number)
  }

  standings = advising.standings(@syllabus, @bar, rates, evidence)
  prove range_list(0, evidence.size).map(number => evidence[number].meets(@bar, rates[number]))
    == standings.map(standing => standing.status is :mastered)
  standings
}

// This takes the standings so that it can move their names, since a copy of each would allocate.
fn with_reviews(
  take standings: List<Standing>,
  agenda: Agenda,
  is_set_aside: [Bool],
) -> List<DatedStanding> {
  claim result.size == standings.size
  claim every number, dated in result {
    identical(dated.undated(), standings[number])
      and dated.review_day == agenda.days[number]
      and dated.is_due == agenda.is_due[number]
      and dated.is_set_aside == is_set_aside[number]
  }

  var all = List<DatedStanding>()
  all.reserve_exact(standings.size)
  for number, standing in take standings {
    Standing { skill, chance, answers, status } = take standing
    all.push(DatedStanding {
      skill,
      chance,
      answers,
      status,
      review_day: agenda.days[number],
      is_due: agenda.is_due[number],
      is_set_aside: is_set_aside[number],
    })
  }

  all
}
