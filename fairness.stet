// Proves that whatever else happens in a course, and however often it's fitted, a right answer
// never leaves a student worse off than a wrong one would, gives an earlier review day or sets a
// skill aside.

part of mastery

// Every call that can change a course.
type Call =
  | record(Text, Text, List<Answer>)
  | record_on(Text, Text, List<Answer>, Day)
  | restart_reviews(Text, Text, Day)
  | set_rates(Text, Rates)
  | fit(FitOptions)

// Whether these calls are the same, except that any of this student's wrong answers may be right.
spec fn is_as_good(better: Call, call: Call, student: Str) -> Bool {
  identical(better, call)
    or (better is :record(name, skill, improved)
      and call is :record(same_name, same_skill, answers)
      and name == student
      and same_name == student
      and skill == same_skill
      and tracing.is_as_good(improved, answers))
    or (better is :record_on(name, skill, improved, day)
      and call is :record_on(same_name, same_skill, answers, same_day)
      and name == student
      and same_name == student
      and skill == same_skill
      and day == same_day
      and tracing.is_as_good(improved, answers))
}

// Makes each list of calls on its own copy of a course, and returns the student's progress in both.
fn progress_both_ways(
  course: Course,
  better: [Call],
  calls: [Call],
  student: Str,
) -> (Progress, Progress) {
  proved require better.size == calls.size
    and every at, call in calls { is_as_good(better[at], call, student) }

  claim is_no_worse(result.0, result.1)

  (ahead, behind) = run_both_ways(course, better, calls, student)
  (more, less) = (ahead.progress(student), behind.progress(student))
  proof ahead_is_no_worse(ahead, more, behind, less, student)
  (more, less)
}

// The same, but returns the student's progress for a day.
fn reviews_both_ways(
  course: Course,
  better: [Call],
  calls: [Call],
  student: Str,
  today: Day,
) -> (DatedProgress, DatedProgress) {
  proved require better.size == calls.size
    and every at, call in calls { is_as_good(better[at], call, student) }

  claim result.0.skills.size == result.1.skills.size
  claim every number, standing in result.1.skills {
    sittings.is_no_earlier(result.0.skills[number].review_day, standing.review_day)
  }

  claim every number, standing in result.1.skills {
    standing.is_set_aside or not result.0.skills[number].is_set_aside
  }

  // Nor does a right answer keep them working on a day when they could have stopped.
  claim result.0.next is none or result.1.next is not none

  (ahead, behind) = run_both_ways(course, better, calls, student)
  (more, less) = (ahead.progress_on(student, today), behind.progress_on(student, today))
  prove every number in 0..less.skills.size {
    sittings.is_no_earlier(more.skills[number].review_day, less.skills[number].review_day)
  } by {
    sittings.right_answers_never_hasten(
      behind.diary.spacing,
      ahead.sittings(student, number),
      behind.sittings(student, number),
    )
  }

  prove every number in 0..less.skills.size {
    less.skills[number].is_set_aside or not more.skills[number].is_set_aside
  } by {
    sittings.right_answers_never_set_aside(
      behind.diary.spacing,
      ahead.sittings(student, number),
      behind.sittings(student, number),
      today,
    )
  }

  proof ahead_keeps_mastery(ahead, behind, student)
  (more, less)
}

fn run_both_ways(course: Course, better: [Call], calls: [Call], student: Str) -> (Course, Course) {
  proved require better.size == calls.size
    and every at, call in calls { is_as_good(better[at], call, student) }

  claim result.0.is_ahead_of(result.1, student)

  var ahead = copy course, behind = copy course
  for at, call in calls {
    // The two courses never come to differ in anything else that this student is judged by.
    invariant ahead.is_ahead_of(behind, student)

    run_both(edit ahead, better[at], edit behind, call, student)
  }

  (ahead, behind)
}

// No chance is lower, no mastery is lost, and no skill is locked that wasn't.
spec fn is_no_worse(better: Progress, progress: Progress) -> Bool {
  better.skills.size == progress.skills.size and every number, standing in progress.skills {
    other = better.skills[number]
    other.skill == standing.skill
      and other.chance >= standing.chance
      and (other.status is :mastered or standing.status is not :mastered)
      and (other.status is not :locked or standing.status is :locked)
  }
}

// Whether two courses differ only in this student's answers, and in rates that aren't theirs.
spec fn Course.is_ahead_of(self, other: Course, student: Str) -> Bool {
  identical(@syllabus, other.syllabus)
    and identical(@bar, other.bar)
    and @book.has_students_of(other.book)
    and @has_sittings_as_good_as(other)
    and every number in 0..@syllabus.needs.size {
      @book.takers(number) == other.book.takers(number)
        and identical(@book.calibrations[number].baseline, other.book.calibrations[number].baseline)
        and identical(
          @book.calibrations[number].rates_for(student),
          other.book.calibrations[number].rates_for(student),
        )
        and tracing.is_as_good(@book.given(student, number), other.book.given(student, number))
        and every name: Text {
          name == student or @book.given(name, number) == other.book.given(name, number)
        }
    }
}

// Everybody has sittings on the same days in both courses, so both refuse the same calls.
spec fn Course.has_sittings_as_good_as(self, other: Course) -> Bool {
  identical(@diary.spacing, other.diary.spacing) and every name: Text {
    every number in 0..@syllabus.needs.size {
      sittings.are_as_good(@sittings(name, number), other.sittings(name, number))
    }
  }
}

fn run_both(edit ahead: Course, better: Call, edit behind: Course, call: Call, student: Str) {
  proved require ahead.is_ahead_of(behind, student) and is_as_good(better, call, student)

  claim ahead.is_ahead_of(behind, student)

  match (better, call) {
    (:record(name, skill, improved), :record(_, _, answers)) =>
      record_both(edit ahead, improved, edit behind, answers, name, skill, student)
    (:record_on(name, skill, improved, day), :record_on(_, _, answers, _)) =>
      record_both_on(edit ahead, improved, edit behind, answers, name, skill, day, student)
    (_, :restart_reviews(name, skill, day)) =>
      restart_both(edit ahead, edit behind, name, skill, day, student)
    (_, :set_rates(skill, rates)) => set_both(edit ahead, edit behind, skill, rates, student)
    (_, :fit(options)) => fit_both(edit ahead, edit behind, options, student)
    else => panic("the calls are of the same kind")
  }
}

fn record_both(
  edit ahead: Course,
  improved: [Answer],
  edit behind: Course,
  answers: [Answer],
  name: Str,
  skill: Str,
  student: Str,
) {
  proved require ahead.is_ahead_of(behind, student)
  proved require improved == answers or (name == student and tracing.is_as_good(improved, answers))

  claim ahead.is_ahead_of(behind, student)

  ahead.record(name, skill, improved) catch _ {}
  behind.record(name, skill, answers) catch _ {}
  prove ahead.book.has_students_of(behind.book)
  prove ahead.book.students().position(name) == behind.book.students().position(name)
  prove every number in 0..ahead.syllabus.needs.size {
    ahead.book.takers(number) == behind.book.takers(number)
  }
}

fn record_both_on(
  edit ahead: Course,
  improved: [Answer],
  edit behind: Course,
  answers: [Answer],
  name: Str,
  skill: Str,
  day: Day,
  student: Str,
) {
  proved require ahead.is_ahead_of(behind, student)
  proved require improved == answers or (name == student and tracing.is_as_good(improved, answers))

  claim ahead.is_ahead_of(behind, student)

  spec number = ahead.syllabus.names.position(skill) else 0
  prove if ahead.syllabus.names.has(skill) {
    sittings.are_as_good(
      with_answers(ahead.sittings(name, number), improved, day),
      with_answers(behind.sittings(name, number), answers, day),
    )
  } by {
    sittings.adding_keeps_as_good(
      ahead.sittings(name, number),
      improved,
      behind.sittings(name, number),
      answers,
      day,
    )
  }

  ahead.record_on(name, skill, improved, day) catch _ {}
  behind.record_on(name, skill, answers, day) catch _ {}
  prove ahead.book.has_students_of(behind.book)
  prove ahead.book.students().position(name) == behind.book.students().position(name)
  prove every other in 0..ahead.syllabus.needs.size {
    ahead.book.takers(other) == behind.book.takers(other)
  }
}

fn restart_both(
  edit ahead: Course,
  edit behind: Course,
  name: Str,
  skill: Str,
  day: Day,
  student: Str,
) {
  proved require ahead.is_ahead_of(behind, student)

  claim ahead.is_ahead_of(behind, student)

  ahead.restart_reviews(name, skill, day) catch _ {}
  behind.restart_reviews(name, skill, day) catch _ {}
}

fn set_both(edit ahead: Course, edit behind: Course, skill: Str, rates: Rates, student: Str) {
  proved require ahead.is_ahead_of(behind, student)

  claim ahead.is_ahead_of(behind, student)

  ahead.set_rates(skill, rates) catch _ {}
  behind.set_rates(skill, rates) catch _ {}
}

fn fit_both(edit ahead: Course, edit behind: Course, options: FitOptions, student: Str) {
  proved require ahead.is_ahead_of(behind, student)

  claim ahead.is_ahead_of(behind, student)

  // The two fits are given the same histories, apart from some in this student's group.
  prove every number in 0..ahead.syllabus.needs.size {
    counting.differ_only_in(
      ahead.book.entries(number),
      behind.book.entries(number),
      grouping.group_of(student),
    )
  }

  ahead.fit(options)
  behind.fit(options)
  prove every number in 0..ahead.syllabus.needs.size {
    identical(
      ahead.book.calibrations[number].rates_for(student),
      behind.book.calibrations[number].rates_for(student),
    )
  } by {
    calibrating.own_group_has_no_say(
      ahead.book.calibrations[number],
      (old ahead).book.entries(number),
      behind.book.calibrations[number],
      (old behind).book.entries(number),
      grouping.group_of(student),
      options,
    )
  }
}

proof fn ahead_is_no_worse(
  ahead: Course,
  more: Progress,
  behind: Course,
  less: Progress,
  student: Str,
) {
  require ahead.is_ahead_of(behind, student)
  require ahead.is_progress_of(student, more), behind.is_progress_of(student, less)

  claim is_no_worse(more, less)

  ahead_keeps_mastery(ahead, behind, student)
  advising.mastery_never_locks(
    ahead.syllabus,
    more.skills.map(standing => standing.status is :mastered),
    less.skills.map(standing => standing.status is :mastered),
    more.skills.size,
  )
}

proof fn ahead_keeps_mastery(ahead: Course, behind: Course, student: Str) {
  require ahead.is_ahead_of(behind, student)

  claim every number in 0..ahead.syllabus.needs.size {
    ahead.traced_chance(student, number) >= behind.traced_chance(student, number)
      and (ahead.is_mastered(student, number) or not behind.is_mastered(student, number))
  }

  prove every number in 0..ahead.syllabus.needs.size {
    ahead.traced_chance(student, number) >= behind.traced_chance(student, number)
      and model.rights_in(ahead.book.given(student, number))
        >= model.rights_in(behind.book.given(student, number))
  } by {
    tracing.better_history_is_no_worse(
      Gains(ahead.book.calibrations[number].rates_for(student)),
      ahead.book.given(student, number),
      behind.book.given(student, number),
    )
  }
}
