// The rules for a review day and for setting a skill aside, in terms of all of a student's sittings
// for a skill, oldest first. They're only for proofs, since a Schedule works out the same answers
// without keeping the sittings.

import ./model { Answer }
import ./scheduling { Spacing }
import ./tracing

pub spec data Sitting { day: Int, answers: List<Answer> }

pub spec fn Sitting.is_pass(self, spacing: Spacing) -> Bool {
  @answers.size >= spacing.run
    and every at in @answers.size - spacing.run..@answers.size { @answers[at] is :right }
}

pub spec fn Sitting.is_lapse(self) -> Bool { @answers.count(answer => answer is :wrong) >= 2 }

// Answers join the latest sitting if it's on their day, and otherwise begin one.
pub spec fn with_answers(sittings: [Sitting], answers: [Answer], day: Int) -> [Sitting] {
  if sittings.last() is some(latest) and latest.day == day {
    sittings[..sittings.size - 1] + [Sitting { day, answers: latest.answers + answers }]
  } else {
    sittings + [Sitting { day, answers }]
  }
}

pub spec fn restarted(sittings: [Sitting], day: Int) -> [Sitting] {
  if sittings.is_empty() { [] } else { [Sitting { day, answers: [] }] }
}

pub spec fn are_in_order(sittings: [Sitting]) -> Bool {
  every at, sitting in sittings {
    every earlier in 0..at { sittings[earlier].day < sitting.day }
  }
}

pub spec fn review_day_of(spacing: Spacing, sittings: [Sitting]) -> Int? {
  if sittings.is_empty() { return none }

  pass = sittings.find_last_where(each => each.is_pass(spacing)) else return sittings[0].day
  planned = planned_after(spacing, sittings[..pass + 1])
  later = sittings[pass + 1..]
  lapse = later.find_where(each => each.is_lapse()) else return planned
  min(later[lapse].day, planned)
}

// The review day that the latest sitting gives, if it's a pass.
pub spec fn planned_after(spacing: Spacing, sittings: [Sitting]) -> Int {
  require not sittings.is_empty()

  day = sittings[sittings.size - 1].day
  day + gap(spacing, day - (since(spacing, sittings) else day))
}

// The day of the first pass on or after the latest lapse, or with no lapse, of the first of all.
pub spec fn since(spacing: Spacing, sittings: [Sitting]) -> Int? {
  rest = sittings[(sittings.find_last_where(each => each.is_lapse()) else 0)..]
  pass = rest.find_where(each => each.is_pass(spacing)) else return none
  rest[pass].day
}

pub spec fn gap(spacing: Spacing, days: Int) -> Int {
  min(max(2 * days, spacing.shortest_gap), spacing.longest_gap)
}

pub spec fn sets_aside(spacing: Spacing, sittings: [Sitting], today: Int) -> Bool {
  sittings.last() is some(latest)
    and latest.day == today
    and latest.answers.count(answer => answer is :wrong) >= 5
    and not latest.is_pass(spacing)
}

// What the latest sitting does to the review day that the earlier ones give.
pub proof fn latest_sitting(spacing: Spacing, sittings: [Sitting]) {
  require are_in_order(sittings), not sittings.is_empty()

  spec latest = sittings[sittings.size - 1]
  spec earlier = sittings[..sittings.size - 1]
  spec before = review_day_of(spacing, earlier) else latest.day
  spec held = if latest.is_lapse() { none } else { since(spacing, earlier) }

  claim since(spacing, sittings)
    == if held is none and latest.is_pass(spacing) { latest.day } else { held }
  claim review_day_of(spacing, sittings)
    == if latest.is_pass(spacing) {
      planned_after(spacing, sittings)
    } else if latest.is_lapse() {
      min(before, latest.day)
    } else {
      before
    }
}

// Whether the student passed at this sitting, and has had no lapse at a later one.
spec fn has_held_since(spacing: Spacing, sittings: [Sitting], at: Int) -> Bool {
  0 <= at < sittings.size
    and sittings[at].is_pass(spacing)
    and every later in at + 1..sittings.size { not sittings[later].is_lapse() }
}

// Only days of remembering put a review off. Once there's a pass, a review is never later than the
// gap that's earned by the days from one pass to another, with no lapse in between.
pub proof fn gaps_are_earned(spacing: Spacing, sittings: [Sitting]) {
  require are_in_order(sittings)

  claim if sittings.find_last_where(each => each.is_pass(spacing)) is some(last) {
    review_day_of(spacing, sittings) is some(day) and any first in 0..=last {
      has_held_since(spacing, sittings[..last + 1], first)
        and day <= sittings[last].day + gap(spacing, sittings[last].day - sittings[first].day)
    }
  }
}

// Whether these are the same sittings, except that any wrong answers may be right.
pub spec fn are_as_good(better: [Sitting], sittings: [Sitting]) -> Bool {
  better.size == sittings.size and every at, sitting in sittings {
    better[at].day == sitting.day and tracing.is_as_good(better[at].answers, sitting.answers)
  }
}

pub spec fn is_no_earlier(better: Int?, review_day: Int?) -> Bool {
  if review_day is some(day) { better is some(later) and later >= day } else { better is none }
}

// A right answer can only make a pass or undo a lapse, and neither brings a review forward.
pub proof fn right_answers_never_hasten(spacing: Spacing, better: [Sitting], sittings: [Sitting]) {
  require are_in_order(sittings), are_as_good(better, sittings)

  claim is_no_earlier(review_day_of(spacing, better), review_day_of(spacing, sittings))
  claim if since(spacing, sittings) is some(day) {
    since(spacing, better) is some(earlier) and earlier <= day
  }

  // Nor is a review later than a pass at the latest sitting would make it.
  claim if review_day_of(spacing, sittings) is some(day) { day <= planned_after(spacing, sittings) }

  if not sittings.is_empty() {
    last = sittings.size - 1
    right_answers_never_hasten(spacing, better[..last], sittings[..last])
    latest_sitting(spacing, better)
    latest_sitting(spacing, sittings)
    fewer_wrongs(better[last].answers, sittings[last].answers)
  }
}

// A right answer can only make a pass or leave fewer wrong ones, and neither sets a skill aside.
pub proof fn right_answers_never_set_aside(
  spacing: Spacing,
  better: [Sitting],
  sittings: [Sitting],
  today: Int,
) {
  require are_as_good(better, sittings)

  claim sets_aside(spacing, sittings, today) or not sets_aside(spacing, better, today)
}

proof fn fewer_wrongs(better: [Answer], answers: [Answer]) {
  require tracing.is_as_good(better, answers)

  claim better.count(answer => answer is :wrong) <= answers.count(answer => answer is :wrong)
}

pub proof fn adding_keeps_as_good(
  better: [Sitting],
  improved: [Answer],
  sittings: [Sitting],
  answers: [Answer],
  day: Int,
) {
  require are_as_good(better, sittings), tracing.is_as_good(improved, answers)

  claim are_as_good(with_answers(better, improved, day), with_answers(sittings, answers, day))
}
