// Works out the day on which a student should review a skill, from their sittings. A sitting is
// their answers for that skill on one day. No chance or rate plays any part.

import ./model { Answer }

// The caller counts the days, from any start.
pub type Day = Int where 0 <= it <= 10_000_000

// How far apart reviews are, in days, and what passes one.
pub data Spacing {
  shortest_gap: Int = 3,
  longest_gap: Int = 180,
  run: Int = 2,  // A sitting is a pass if it ends in this many right answers.
} where 1 <= shortest_gap <= longest_gap <= 10_000 and 1 <= run <= 10_000

// A sitting with this many wrong answers is a lapse, so one slip is forgiven.
const wrongs_in_lapse = 2

// What some sittings come to. `since` is the day of the latest lapse, or else of the first sitting.
type Outcome { since: u32, review_day: u32 }

// All that's kept of one student's sittings for one skill. The latest isn't part of the outcome
// yet, since more answers on its day could make it a pass, or undo that.
pub type Schedule {
  earlier: Outcome,
  pub readonly latest_day: u32,
  streak: u16,  // The right answers that end the latest sitting, counted as far as a pass.
  wrongs: u8,   // Its wrong answers, counted as far as a lapse.
}

// Begins with a first sitting, whose answers are still to be added.
pub fn Schedule.new(day: Day) -> Schedule {
  earlier = Outcome { since: u32(day), review_day: u32(day) }
  Schedule { earlier, latest_day: u32(day), streak: 0, wrongs: 0 }
}

pub fn Schedule.add(edit self, spacing: Spacing, answers: [Answer], day: Day) {
  require day >= @latest_day

  if day > @latest_day {
    self = Schedule { earlier: @outcome(spacing), latest_day: u32(day), streak: 0, wrongs: 0 }
  }

  for answer in answers {
    match answer {
      :right => if @streak < spacing.run { @streak += 1 }
      :wrong => {
        @streak = 0
        if @wrongs < wrongs_in_lapse { @wrongs += 1 }
      }
    }
  }
}

pub fn Schedule.review_day(self, spacing: Spacing) -> Int { @outcome(spacing).review_day }

// What all of the sittings come to, if the latest has no more answers.
fn Schedule.outcome(self, spacing: Spacing) -> Outcome {
  var outcome = @earlier
  if @wrongs == wrongs_in_lapse {
    outcome = Outcome { since: @latest_day, review_day: min(outcome.review_day, @latest_day) }
  }

  if @streak == spacing.run {
    gap = (2 * (Int(@latest_day) - outcome.since)).clamp(spacing.shortest_gap, spacing.longest_gap)
    outcome.review_day = u32(@latest_day + gap)
  }

  outcome
}
