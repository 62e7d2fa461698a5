// Decides which skills are due on a day, and which skill comes next.

import ./advising { Standing }
import ./prerequisites { Syllabus }

// A student's reviews, as of some day. Each list has an item for each skill, in the syllabus's
// order.
pub data Agenda {
  days: List<Int?>,
  is_due: List<Bool>,
  can_review: List<Bool>,  // Whether it's due, and isn't waiting for a due prerequisite.
  come_back: Int?,         // The earliest review day among the skills that are under review.
}

pub fn Agenda.new(
  syllabus: Syllabus,
  is_mastered: [Bool],
  take days: List<Int?>,
  today: Int,
) -> Agenda {
  require is_mastered.size == syllabus.needs.size, days.size == is_mastered.size

  claim result.days == days and result.follows(syllabus, is_mastered, today)

  // If anything is due, something can be reviewed.
  claim result.can_review.has(true) or every due in result.is_due { not due }

  // A due skill's prerequisites are mastered, and once everything is, no review day is missed.
  claim every skill, due in result.is_due {
    if due {
      every need in syllabus.needs[skill] { is_mastered[need] }
    }
  }

  claim if not is_mastered.has(false) {
    every skill, day in days { result.is_due[skill] == has_come(day, today) }
  }

  prove if not is_mastered.has(false) {
    every skill in 0..days.size { syllabus.is_unlocked(is_mastered, skill) }
  } by {
    if days.size > 0 {
      advising.unlocked_up_to(syllabus, is_mastered, days.size - 1)
    }
  }

  is_unlocked = hold_beneath(syllabus, is_mastered)
  is_solid = List.filled_by(days.size, skill => is_mastered[skill] and is_unlocked[skill])
  is_due = List.filled_by(days.size, skill => is_solid[skill] and has_come(days[skill], today))

  // A due skill waits for any that are due beneath it, even if they're set aside.
  is_clear = hold_beneath(syllabus, is_due.map(due => not due))
  can_review = List.filled_by(days.size, skill => is_due[skill] and is_clear[skill])

  proof advising.first_gap_is_unlocked(syllabus, is_due.map(due => not due))
  come_back = if earliest(days, skill => is_solid[skill]) is some(first) {
    days[first]
  } else {
    none
  }

  Agenda { days, is_due, can_review, come_back }
}

// The skill to work on. Those that are set aside are passed over. But having no next skill means
// that practice can stop, so if that leaves nothing, the choice is made as if none were.
pub fn Agenda.next(self, standings: [Standing], is_set_aside: [Bool]) -> Int? {
  proved require @is_for(standings) and is_set_aside.size == standings.size

  claim @is_next(result, standings, is_set_aside)

  chosen = @choose(standings, skill => is_set_aside[skill])
  if chosen is none and is_set_aside.has(true) { @choose(standings, _ => false) } else { chosen }
}

// A due skill comes before a ready one.
fn Agenda.choose(self, standings: [Standing], is_passed_over: pure fn(Int) -> Bool) -> Int? {
  proved require @is_for(standings)

  claim @is_choice(result, standings, is_passed_over)

  earliest(@days, skill => @can_review[skill] and not is_passed_over(skill))
    else advising.choose(standings, is_passed_over)
}

// All that an Agenda says, given its review days.
pub spec fn Agenda.follows(self, syllabus: Syllabus, is_mastered: [Bool], today: Int) -> Bool {
  require is_mastered.size == syllabus.needs.size, @days.size == is_mastered.size

  skills = range_list(0, @days.size)
  is_solid = skills.map(skill => is_mastered[skill] and syllabus.is_unlocked(is_mastered, skill))
  is_due = skills.map(skill => is_solid[skill] and @days[skill] is some(day) and day <= today)
  can_review =
    skills.map(skill => is_due[skill] and syllabus.is_unlocked(is_due.map(due => not due), skill))
  @is_due == is_due
    and @can_review == can_review
    and (every skill, review_day in @days {
      if is_solid[skill] and review_day is some(day) {
        @come_back is some(soonest) and soonest <= day
      }
    })
    and (@come_back is none or any skill, day in @days { is_solid[skill] and day == @come_back })
}

// Whether these have the same skills, with a day for each review and a number for each chance.
pub spec fn Agenda.is_for(self, standings: [Standing]) -> Bool {
  @days.size == standings.size
    and @can_review.size == standings.size
    and every skill, standing in standings {
      standing.chance >= 0.0 and (@days[skill] is not none or not @can_review[skill])
    }
}

pub spec fn Agenda.is_next(
  self,
  chosen: Int?,
  standings: [Standing],
  is_set_aside: [Bool],
) -> Bool {
  require @is_for(standings), is_set_aside.size == standings.size

  has_other = any skill, standing in standings {
    (@can_review[skill] or standing.status is :ready) and not is_set_aside[skill]
  }

  if has_other {
    @is_choice(chosen, standings, skill => is_set_aside[skill])
  } else {
    @is_choice(chosen, standings, _ => false)
  }
}

// Of the skills that aren't passed over, whether this is the earliest review, or if there's none,
// the ready skill that's closest to being mastered.
spec fn Agenda.is_choice(
  self,
  chosen: Int?,
  standings: [Standing],
  is_passed_over: fn(Int) -> Bool,
) -> Bool {
  require @is_for(standings)

  if any skill, can in @can_review { can and not is_passed_over(skill) } {
    is_earliest(chosen, @days, skill => @can_review[skill] and not is_passed_over(skill))
  } else if chosen is some(skill) {
    advising.is_closest(standings, is_passed_over, skill)
      and standings[skill].status is :ready
      and not is_passed_over(skill)
  } else {
    every skill, standing in standings { standing.status is not :ready or is_passed_over(skill) }
  }
}

spec fn is_earliest(chosen: Int?, days: [Int?], is_included: fn(Int) -> Bool) -> Bool {
  skill = chosen else return every other, day in days { not is_included(other) or day is none }
  0 <= skill < days.size
    and is_included(skill)
    and days[skill] is some(soonest)
    and every other, review_day in days {
      if is_included(other) and review_day is some(day) {
        soonest < day or (soonest == day and skill <= other)
      }
    }
}

fn has_come(review_day: Int?, today: Int) -> Bool { review_day is some(day) and day <= today }

// For each skill, whether its prerequisites all have their flags set, and theirs, all the way down.
fn hold_beneath(syllabus: Syllabus, flags: [Bool]) -> List<Bool> {
  require flags.size == syllabus.needs.size

  claim result.size == flags.size
  claim every skill, holds in result { holds == syllabus.is_unlocked(flags, skill) }

  var holds = List.filled(flags.size, false)
  for skill, needs in syllabus.needs {
    // Prerequisites come first, so one pass settles every skill.
    invariant every done in 0..skill { holds[done] == syllabus.is_unlocked(flags, done) }

    holds[skill] = needs.all(need => flags[need] and holds[need])
  }

  holds
}

// Of the included skills that have a day, the one whose day is earliest, or the first in a tie.
fn earliest(days: [Int?], is_included: pure fn(Int) -> Bool) -> Int? {
  claim is_earliest(result, days, is_included)

  var best: Int? = none, soonest = 0
  for skill, review_day in days {
    // The best so far is the earliest of the skills before this one.
    invariant is_earliest(best, days[..skill], is_included)
    invariant if best is some(leader) { days[leader] == soonest }

    if is_included(skill) and review_day is some(day) and (best is none or day < soonest) {
      (best, soonest) = (skill, day)
    }
  }

  best
}
