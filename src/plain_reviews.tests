// A slow and obvious version of the review day, and of setting a skill aside. It keeps every
// answer, and searches them afresh.

import ./model { Answer }
import ./scheduling { Spacing }

// An entry with no answer stands for the empty sitting that a restart leaves.
pub data DatedAnswer { day: Int, answer: Answer? }

// The log has one student's answers for one skill, oldest first.
pub fn review_day(spacing: Spacing, log: [DatedAnswer]) -> Int? {
  first = try log.first()?.day
  var passes = List<Int>(), lapses = List<Int>()
  for day in Set.of(log.map(entry => entry.day)) {
    sitting = log.filter(entry => entry.day == day).filter_map(entry => entry.answer)
    if sitting.last_items(spacing.run) == List.filled(spacing.run, Answer.right) {
      passes.push(day)
    }

    if sitting.count(answer => answer is :wrong) >= 2 { lapses.push(day) }
  }

  pass = passes.max() else return first
  lapsed = lapses.filter(day => day <= pass).max() else first
  since = passes.filter(day => day >= lapsed).min() else panic("the latest pass is one")
  planned = pass + min(max(2 * (pass - since), spacing.shortest_gap), spacing.longest_gap)
  lapse = lapses.filter(day => day > pass).min() else return planned
  if lapse < planned { lapse } else { planned }
}

pub fn is_set_aside(spacing: Spacing, log: [DatedAnswer], today: Int) -> Bool {
  sitting = log.filter(entry => entry.day == today).filter_map(entry => entry.answer)
  log.last()?.day == today
    and sitting.count(answer => answer is :wrong) >= 5
    and sitting.last_items(spacing.run) != List.filled(spacing.run, Answer.right)
}
