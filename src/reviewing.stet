// Decides which skills are due on a day, and which of them to review first.

import ./prerequisites { Syllabus }

// `next` is the due skill to review first, and `come_back` is the earliest review day among the
// skills that are under review.
pub data Agenda { is_due: List<Bool>, next: Int?, come_back: Int? }

// `is_mastered` and `days` have an item for each skill, in the syllabus's order.
pub fn Agenda.new(syllabus: Syllabus, is_mastered: [Bool], days: [Int?], today: Int) -> Agenda {
  require is_mastered.size == syllabus.needs.size, days.size == is_mastered.size

  is_open = hold_beneath(syllabus, is_mastered)
  is_solid = List.filled_by(days.size, skill => is_mastered[skill] and is_open[skill])
  is_due = List.filled_by(days.size, skill => is_solid[skill] and has_come(days[skill], today))

  // A due skill waits for any that are due beneath it.
  is_clear = hold_beneath(syllabus, is_due.map(due => not due))
  next = earliest(days, List.filled_by(days.size, skill => is_due[skill] and is_clear[skill]))
  come_back = if earliest(days, is_solid) is some(skill) { days[skill] } else { none }
  Agenda { is_due, next, come_back }
}

fn has_come(review_day: Int?, today: Int) -> Bool { review_day is some(day) and day <= today }

// For each skill, whether its prerequisites all have their flags set, and theirs, all the way down.
fn hold_beneath(syllabus: Syllabus, flags: [Bool]) -> List<Bool> {
  require flags.size == syllabus.needs.size

  var holds = List.filled(flags.size, false)
  for skill, needs in syllabus.needs {
    holds[skill] = needs.all(need => flags[need] and holds[need])
  }

  holds
}

// Of the included skills that have a day, the one whose day is earliest, or the first in a tie.
fn earliest(days: [Int?], is_included: [Bool]) -> Int? {
  require is_included.size == days.size

  var best: Int? = none, soonest = 0
  for skill, review_day in days {
    if is_included[skill] and review_day is some(day) and (best is none or day < soonest) {
      (best, soonest) = (skill, day)
    }
  }

  best
}
