// Decides which skills are due on a day, and which of them to review first.

import ./advising
import ./prerequisites { Syllabus }

pub data Agenda {
  is_due: List<Bool>,
  first: Int?,      // The due skill to review first, if none were set aside.
  next: Int?,       // The one to review first, passing over those that are.
  come_back: Int?,  // The earliest review day among the skills that are under review.
}

// Each list has an item for each skill, in the syllabus's order.
pub fn Agenda.new(
  syllabus: Syllabus,
  is_mastered: [Bool],
  days: [Int?],
  is_set_aside: [Bool],
  today: Int,
) -> Agenda {
  require is_mastered.size == syllabus.needs.size, days.size == is_mastered.size
  require is_set_aside.size == days.size

  claim result.follows(syllabus, is_mastered, days, is_set_aside, today)

  // If anything is due, some skill comes first.
  claim result.first is not none or every due in result.is_due { not due }

  // A due skill's prerequisites are mastered, and once everything is, no review day is missed.
  claim every skill, due in result.is_due {
    if due {
      every need in syllabus.needs[skill] { is_mastered[need] }
    }
  }

  claim if not is_mastered.has(false) {
    every skill, day in days { result.is_due[skill] == has_come(day, today) }
  }

  prove if not is_mastered.has(false) {
    every skill in 0..days.size { syllabus.is_unlocked(is_mastered, skill) }
  } by {
    if days.size > 0 {
      advising.unlocked_up_to(syllabus, is_mastered, days.size - 1)
    }
  }

  is_open = hold_beneath(syllabus, is_mastered)
  is_solid = List.filled_by(days.size, skill => is_mastered[skill] and is_open[skill])
  is_due = List.filled_by(days.size, skill => is_solid[skill] and has_come(days[skill], today))

  // A due skill waits for any that are due beneath it, even if they're set aside.
  is_clear = hold_beneath(syllabus, is_due.map(due => not due))
  is_first = List.filled_by(days.size, skill => is_due[skill] and is_clear[skill])
  first = earliest(days, is_first)
  next = if first is some(leader) and is_set_aside[leader] {
    earliest(days, List.filled_by(days.size, skill => is_first[skill] and not is_set_aside[skill]))
  } else {
    first
  }

  proof advising.first_gap_is_unlocked(syllabus, is_due.map(due => not due))
  come_back = if earliest(days, is_solid) is some(skill) { days[skill] } else { none }
  Agenda { is_due, first, next, come_back }
}

// All that an Agenda says.
pub spec fn Agenda.follows(
  self,
  syllabus: Syllabus,
  is_mastered: [Bool],
  days: [Int?],
  is_set_aside: [Bool],
  today: Int,
) -> Bool {
  require is_mastered.size == syllabus.needs.size, days.size == is_mastered.size
  require is_set_aside.size == days.size

  skills = range_list(0, days.size)
  is_solid = skills.map(skill => is_mastered[skill] and syllabus.is_unlocked(is_mastered, skill))
  is_due = skills.map(skill => is_solid[skill] and days[skill] is some(day) and day <= today)
  is_first =
    skills.map(skill => is_due[skill] and syllabus.is_unlocked(is_due.map(due => not due), skill))
  @is_due == is_due
    and is_earliest(@first, days, is_first)
    and is_earliest(@next, days, skills.map(skill => is_first[skill] and not is_set_aside[skill]))
    and (every skill, review_day in days {
      if is_solid[skill] and review_day is some(day) {
        @come_back is some(soonest) and soonest <= day
      }
    })
    and (@come_back is none or any skill, day in days { is_solid[skill] and day == @come_back })
}

spec fn is_earliest(chosen: Int?, days: [Int?], is_included: [Bool]) -> Bool {
  require is_included.size == days.size

  skill = chosen else return every other, day in days { not is_included[other] or day is none }
  0 <= skill < days.size
    and is_included[skill]
    and days[skill] is some(soonest)
    and every other, review_day in days {
      if is_included[other] and review_day is some(day) {
        soonest < day or (soonest == day and skill <= other)
      }
    }
}

fn has_come(review_day: Int?, today: Int) -> Bool { review_day is some(day) and day <= today }

// For each skill, whether its prerequisites all have their flags set, and theirs, all the way down.
fn hold_beneath(syllabus: Syllabus, flags: [Bool]) -> List<Bool> {
  require flags.size == syllabus.needs.size

  claim result.size == flags.size
  claim every skill, holds in result { holds == syllabus.is_unlocked(flags, skill) }

  var holds = List.filled(flags.size, false)
  for skill, needs in syllabus.needs {
    // Prerequisites come first, so one pass settles every skill.
    invariant every done in 0..skill { holds[done] == syllabus.is_unlocked(flags, done) }

    holds[skill] = needs.all(need => flags[need] and holds[need])
  }

  holds
}

// Of the included skills that have a day, the one whose day is earliest, or the first in a tie.
fn earliest(days: [Int?], is_included: [Bool]) -> Int? {
  require is_included.size == days.size

  claim is_earliest(result, days, is_included)

  var best: Int? = none, soonest = 0
  for skill, review_day in days {
    // The best so far is the earliest of the skills before this one.
    invariant is_earliest(best, days[..skill], is_included[..skill])
    invariant if best is some(leader) { days[leader] == soonest }

    if is_included[skill] and review_day is some(day) and (best is none or day < soonest) {
      (best, soonest) = (skill, day)
    }
  }

  best
}
