// The terms in which mastery.stet states its claims. Only proofs use these.

part of mastery

// Whether the same students have the same histories.
spec fn Course.keeps_histories(self, before: Course) -> Bool {
  identical(@book.students(), before.book.students()) and every student: Text {
    every number in 0..@syllabus.names.size {
      @book.given(student, number) == before.book.given(student, number)
    }
  }
}

spec fn Course.sittings(self, student: Str, number: Int) -> [Sitting] {
  if @book.students().position(student) is some(seat) { @diary.sittings(seat, number) } else { [] }
}

spec fn Course.keeps_sittings(self, before: Course) -> Bool {
  every student: Text {
    every number in 0..@syllabus.names.size {
      @sittings(student, number) == before.sittings(student, number)
    }
  }
}

// Whether the answers are at the end of one history, and in its sitting for that day, and no other
// history or sitting has changed.
spec fn Course.has_recorded(
  self,
  before: Course,
  student: Str,
  skill: Int,
  answers: [Answer],
  day: Int,
) -> Bool {
  @book.has_enrolled(before.book, student)
    and @book.students().position(student) is some(seat)
    and @book.has_seated(before.book, seat, skill)
    and every name: Text {
      every number in 0..@syllabus.names.size {
        added = if name == student and number == skill { answers } else { [] }
        earlier = before.sittings(name, number)
        @book.given(name, number) == before.book.given(name, number) + added
          and @sittings(name, number)
            == if added.is_empty() { earlier } else { with_answers(earlier, added, day) }
      }
    }
}

// The chance that comes from tracing the student's whole history for a skill, at their rates.
spec fn Course.traced_chance(self, student: Str, number: Int) -> F64 {
  require 0 <= number < @book.calibrations.size

  tracing.traced_chance(
    Gains(@book.calibrations[number].rates_for(student)),
    @book.given(student, number),
  )
}

// Whether that chance and the student's right answers both reach the bar, and not by guessing.
spec fn Course.is_mastered(self, student: Str, number: Int) -> Bool {
  require 0 <= number < @book.calibrations.size

  history = @book.given(student, number)
  rights = model.rights_in(history)
  @traced_chance(student, number) >= @bar.chance
    and rights >= @bar.right_answers
    and not @bar.suspects_guessing(
      @book.calibrations[number].rates_for(student),
      history.size,
      rights,
    )
}

// All that some standings say, in terms of the student's histories, their rates and the bar.
spec fn Course.are_standings_of(self, student: Str, standings: [Standing]) -> Bool {
  mastered = standings.map(standing => standing.status is :mastered)
  standings.size == @syllabus.needs.size and every number, standing in standings {
    standing.skill == @syllabus.names.key_at(number)
      and standing.answers == @book.given(student, number).size
      and identical(standing.chance, @traced_chance(student, number))
      and mastered[number] == @is_mastered(student, number)
      and (standing.status is :ready)
        == (not mastered[number] and @syllabus.is_unlocked(mastered, number))
  }
}

// All that a Progress says.
spec fn Course.is_progress_of(self, student: Str, progress: Progress) -> Bool {
  progress.student == student
    and @are_standings_of(student, progress.skills)
    and if progress.next is some(skill) {
      any number, standing in progress.skills {
        standing.skill == skill
          and standing.status is :ready
          and advising.is_closest(progress.skills, _ => false, number)
      }
    } else {
      every standing in progress.skills { standing.status is :mastered }
    }
}

spec fn DatedStanding.undated(self) -> Standing {
  Standing { skill: @skill, chance: @chance, answers: @answers, status: @status }
}

spec fn DatedProgress.standings(self) -> [Standing] { @skills.map(each => each.undated()) }

// All that a DatedProgress says. It has the same standings as a Progress, with the reviews that the
// student's sittings call for.
spec fn Course.is_dated_progress_of(self, student: Str, today: Int, dated: DatedProgress) -> Bool {
  dated.student == student
    and @are_standings_of(student, dated.standings())
    and any agenda: Agenda { @has_reviews(dated, agenda, today) }
}

spec fn Course.has_reviews(self, dated: DatedProgress, agenda: Agenda, today: Int) -> Bool {
  standings = dated.standings()
  is_set_aside = dated.skills.map(standing => standing.is_set_aside)
  standings.size == @syllabus.needs.size
    and agenda.is_for(standings)
    and agenda.follows(@syllabus, standings.map(standing => standing.status is :mastered), today)
    and (every number, standing in dated.skills {
      own = @sittings(dated.student, number)
      standing.review_day == review_day_of(@diary.spacing, own)
        and standing.review_day == agenda.days[number]
        and standing.is_due == agenda.is_due[number]
        and standing.is_set_aside == sets_aside(@diary.spacing, own, today)
    })
    and dated.come_back == agenda.come_back
    and any chosen: Int? {
      agenda.is_next(chosen, standings, is_set_aside)
        and dated.next == if chosen is some(number) { standings[number].skill } else { none }
    }
}

// Whether everything that the skill with this name needs is mastered, going by the caller's list.
spec fn has_mastered_needs(skills: [Skill], standings: [Standing], name: Text?) -> Bool {
  every skill in skills {
    if name == skill.name {
      every need in skill.needs {
        any standing in standings { standing.skill == need and standing.status is :mastered }
      }
    }
  }
}

// No skill is next or due while one that it needs isn't mastered.
spec fn DatedProgress.respects(self, skills: [Skill]) -> Bool {
  has_mastered_needs(skills, @standings(), @next) and every standing in @skills {
    if standing.is_due { has_mastered_needs(skills, @standings(), standing.skill) }
  }
}

proof fn needs_by_name(syllabus: Syllabus, dated: DatedProgress) {
  require dated.skills.size == syllabus.needs.size
  require every number, standing in dated.skills { standing.skill == syllabus.names.key_at(number) }
  require every number, standing in dated.skills {
    if standing.is_due or dated.next == standing.skill {
      every need in syllabus.needs[number] { dated.skills[need].status is :mastered }
    }
  }

  claim every skills: List<Skill> {
    if syllabus.follows(skills) { dated.respects(skills) }
  }
}
