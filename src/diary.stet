// The schedule for each skill on which a student has had a sitting. It takes no memory until an
// answer comes with a day.

import ./model { Answer }
import ./scheduling { Day, Schedule, Spacing }
import ./sittings { Sitting, are_in_order, review_day_of, sets_aside, with_answers }

// Answers were given for `day`, but the student already has some for that skill on `latest`.
pub data EarlierDay { day: Int, latest: Int }

EarlierDay is Shown {
  fn text(self) -> Text {
    "day {@day} is earlier than day {@latest}, the student's latest for this skill"
  }
}

// Students and skills have the same numbers as in the gradebook.
pub type Diary { pub readonly spacing: Spacing, pages: List<Map<Int, Schedule>> = [] }
  claim every page in @pages {
    every _, schedule in page { schedule.is_sound(@spacing) }
  }

// Nobody with this number or a later one has a sitting.
pub spec fn Diary.seats(self) -> Int { @pages.size }

pub spec fn Diary.sittings(self, seat: Int, skill: Int) -> [Sitting] {
  claim are_in_order(result)

  if @pages.get(seat) is some(page) and page.get(skill) is some(schedule) {
    schedule.sittings
  } else {
    []
  }
}

pub fn Diary.new(spacing: Spacing) -> Diary { Diary { spacing } }

pub fn Diary.add(edit self, seat: Size, skill: Size, answers: [Answer], day: Day) fails EarlierDay {
  require not answers.is_empty()

  claim if (old self).sittings(seat, skill).last() is some(last) and day < last.day {
    fails EarlierDay(refusal)
      and refusal.day == day
      and refusal.latest == last.day
      and identical(self, old self)
  } else {
    succeeds
      and @sittings(seat, skill) == with_answers((old self).sittings(seat, skill), answers, day)
  }

  claim identical(@spacing, old @spacing) and @seats() == max((old self).seats(), seat + 1)
  claim every other_seat: Int {
    every other_skill: Int {
      (other_seat == seat and other_skill == skill)
        or @sittings(other_seat, other_skill) == (old self).sittings(other_seat, other_skill)
    }
  }

  @pages.grow_to(seat + 1, Map())
  edit schedule = @pages[seat].get_or_insert(skill, Schedule(day))
  if day < schedule.latest_day { fail EarlierDay { day, latest: schedule.latest_day } }
  schedule.add(@spacing, answers, day)
}

pub fn Diary.restart(edit self, seat: Size, skill: Size, day: Day) {
  claim identical(@spacing, old @spacing) and @seats() == (old self).seats()
  claim @sittings(seat, skill) == sittings.restarted((old self).sittings(seat, skill), day)
  claim every other_seat: Int {
    every other_skill: Int {
      (other_seat == seat and other_skill == skill)
        or @sittings(other_seat, other_skill) == (old self).sittings(other_seat, other_skill)
    }
  }

  if edit @pages.get(seat) is some(page) and page.has(skill) { page[skill] = Schedule(day) }
}

// The student's review day for each of the course's skills. One who was never recorded has no seat.
pub fn Diary.review_days(self, seat: Size?, skills: Size) -> List<Int?> {
  claim result.size == skills
  claim every skill, day in result {
    day == if seat is some(own) { review_day_of(@spacing, @sittings(own, skill)) } else { none }
  }

  var days = List<Int?>.filled(skills, none)
  if seat is some(own) and @pages.get(own) is some(page) {
    for skill, schedule in page { days[skill] = schedule.review_day(@spacing) }
  }

  days
}

// For each of the course's skills, whether it's set aside for the student today.
pub fn Diary.set_aside(self, seat: Size?, skills: Size, today: Int) -> List<Bool> {
  claim result.size == skills
  claim every skill, flag in result {
    flag == (seat is some(own) and sets_aside(@spacing, @sittings(own, skill), today))
  }

  var flags = List.filled(skills, false)
  if seat is some(own) and @pages.get(own) is some(page) {
    for skill, schedule in page { flags[skill] = schedule.is_set_aside(@spacing, today) }
  }

  flags
}
