// The terms in which mastery.stet states its claims. Only proofs use these.

part of mastery

// Whether the same students have the same histories.
spec fn Course.keeps_histories(self, before: Course) -> Bool {
  identical(@book.students(), before.book.students()) and every student: Text {
    every number in 0..@syllabus.names.size {
      @book.given(student, number) == before.book.given(student, number)
    }
  }
}

spec fn Course.sittings(self, student: Str, number: Int) -> [Sitting] {
  if @book.students().position(student) is some(seat) { @diary.sittings(seat, number) } else { [] }
}

spec fn Course.keeps_sittings(self, before: Course) -> Bool {
  every student: Text {
    every number in 0..@syllabus.names.size {
      @sittings(student, number) == before.sittings(student, number)
    }
  }
}

// Whether the answers are at the end of one history, and in its sitting for that day, and no other
// history or sitting has changed.
spec fn Course.has_recorded(
  self,
  before: Course,
  student: Str,
  skill: Int,
  answers: [Answer],
  day: Int,
) -> Bool {
  @book.has_enrolled(before.book, student)
    and @book.students().position(student) is some(seat)
    and @book.has_seated(before.book, seat, skill)
    and every name: Text {
      every number in 0..@syllabus.names.size {
        added = if name == student and number == skill { answers } else { [] }
        earlier = before.sittings(name, number)
        @book.given(name, number) == before.book.given(name, number) + added
          and @sittings(name, number)
            == if added.is_empty() { earlier } else { with_answers(earlier, added, day) }
      }
    }
}

// The chance that comes from tracing the student's whole history for a skill, at their rates.
spec fn Course.traced_chance(self, student: Str, number: Int) -> F64 {
  require 0 <= number < @book.practice.size

  tracing.traced_chance(
    Gains(@book.practice[number].rates_for(student)),
    @book.given(student, number),
  )
}

// Whether that chance and the student's right answers both reach the bar, and not by guessing.
spec fn Course.is_mastered(self, student: Str, number: Int) -> Bool {
  require 0 <= number < @book.practice.size

  history = @book.given(student, number)
  rights = model.rights_in(history)
  @traced_chance(student, number) >= @bar.chance
    and rights >= @bar.right_answers
    and not @bar.suspects_guessing(@book.practice[number].rates_for(student), history.size, rights)
}

// All that a Progress says, in terms of the student's histories, their rates and the bar.
spec fn Course.is_progress_of(self, student: Str, progress: Progress) -> Bool {
  mastered = progress.skills.map(standing => standing.status is :mastered)
  progress.student == student
    and progress.skills.size == @syllabus.needs.size
    and (every number, standing in progress.skills {
      standing.skill == @syllabus.names.key_at(number)
        and standing.answers == @book.given(student, number).size
        and identical(standing.chance, @traced_chance(student, number))
        and mastered[number] == @is_mastered(student, number)
        and (standing.status is :ready)
          == (not mastered[number] and @syllabus.is_unlocked(mastered, number))
    })
    and if progress.next is some(skill) {
      any number, standing in progress.skills {
        standing.skill == skill
          and standing.status is :ready
          and advising.is_closest(progress.skills, _ => false, number)
      }
    } else {
      every is_mastered in mastered { is_mastered }
    }
}

// All that a DatedProgress says. It's what a Progress says, with the reviews that the student's
// sittings call for.
spec fn Course.is_dated_progress_of(self, student: Str, today: Int, dated: DatedProgress) -> Bool {
  any progress: Progress {
    @is_progress_of(student, progress)
      and any agenda: Agenda { @adds_reviews(progress, agenda, today, dated) }
  }
}

spec fn Course.adds_reviews(
  self,
  progress: Progress,
  agenda: Agenda,
  today: Int,
  dated: DatedProgress,
) -> Bool {
  mastered = progress.skills.map(standing => standing.status is :mastered)
  is_set_aside = dated.skills.map(standing => standing.is_set_aside)
  dated.student == progress.student
    and dated.skills.size == progress.skills.size
    and dated.skills.size == @syllabus.needs.size
    and agenda.follows(
      @syllabus,
      mastered,
      dated.skills.map(each => each.review_day),
      is_set_aside,
      today,
    )
    and (every number, standing in dated.skills {
      Standing { skill, chance, answers, status } = progress.skills[number]
      standing.skill == skill
        and identical(standing.chance, chance)
        and standing.answers == answers
        and standing.status == status
        and standing.review_day == review_day_of(@diary.spacing, @sittings(dated.student, number))
        and standing.is_due == agenda.is_due[number]
        and standing.is_set_aside
          == sets_aside(@diary.spacing, @sittings(dated.student, number), today)
    })
    and dated.come_back == agenda.come_back
    and if agenda.next is some(number) {
      dated.next == dated.skills[number].skill
    } else if any number, standing in progress.skills {
      standing.status is :ready and not is_set_aside[number]
    } {
      any number, standing in progress.skills {
        dated.next == standing.skill
          and standing.status is :ready
          and not is_set_aside[number]
          and advising.is_closest(progress.skills, other => is_set_aside[other], number)
      }
    } else if agenda.first is some(number) {
      dated.next == dated.skills[number].skill
    } else {
      dated.next == progress.next
    }
}

spec fn Progress.has_mastered(self, skill: Str) -> Bool {
  any standing in @skills { standing.skill == skill and standing.status is :mastered }
}

spec fn DatedProgress.has_mastered(self, skill: Str) -> Bool {
  any standing in @skills { standing.skill == skill and standing.status is :mastered }
}

// No skill is next or due while one that it needs isn't mastered.
spec fn DatedProgress.respects(self, skills: [Skill]) -> Bool {
  every skill in skills {
    if @next == skill.name
        or any standing in @skills { standing.skill == skill.name and standing.is_due } {
      every need in skill.needs { @has_mastered(need) }
    }
  }
}

proof fn needs_by_name(syllabus: Syllabus, dated: DatedProgress) {
  require dated.skills.size == syllabus.needs.size
  require every number, standing in dated.skills { standing.skill == syllabus.names.key_at(number) }
  require every number, standing in dated.skills {
    if standing.is_due or dated.next == standing.skill {
      every need in syllabus.needs[number] { dated.skills[need].status is :mastered }
    }
  }

  claim every skills: List<Skill> {
    if syllabus.follows(skills) { dated.respects(skills) }
  }
}
