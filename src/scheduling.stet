// Works out the day on which a student should review a skill, from their sittings, and whether
// it's set aside. A sitting is their answers for that skill on one day. No chance or rate plays any
// part.

import ./model { Answer }
import ./sittings { Sitting, are_in_order, review_day_of, sets_aside, since, with_answers }

// The caller counts the days, from any start.
pub type Day = Int where 0 <= it <= 10_000_000

// How far apart reviews are, in days, and what passes one.
pub data Spacing {
  shortest_gap: Int = 3,
  longest_gap: Int = 180,
  run: Int = 2,  // A sitting is a pass if it ends in this many right answers.
} where 1 <= shortest_gap <= longest_gap <= 10_000 and 1 <= run <= 10_000

// A sitting with this many wrong answers is a lapse, so one slip is forgiven.
const wrongs_in_lapse = 2

// A sitting with this many sets its skill aside for the day, unless it's a pass.
const wrongs_to_set_aside = 5

// A Day in four bytes.
type SmallDay = u32 where it <= 10_000_000

// What some sittings come to. `since` is the day of the first pass that no later lapse has undone.
type Outcome { since: SmallDay?, review_day: u32 }

// All that's kept of one student's sittings for one skill. The latest isn't part of the outcome
// yet, since more answers on its day could make it a pass, or undo that.
pub type Schedule {
  earlier: Outcome,
  pub readonly latest_day: SmallDay,
  streak: u16,  // The right answers that end the latest sitting, counted as far as a pass.
  wrongs: u8,   // Its wrong answers, counted as far as setting the skill aside.
  pub readonly sittings: ProofOnly<List<Sitting>>,
}

// Whether what's kept is what the sittings come to.
pub spec fn Schedule.is_sound(self, spacing: Spacing) -> Bool {
  latest = @sittings.last() else return false
  before = @sittings[..@sittings.size - 1]
  are_in_order(@sittings)
    and latest.day == @latest_day
    and @earlier.since == since(spacing, before)
    and @earlier.review_day == (review_day_of(spacing, before) else latest.day)
    and are_counts_of(@streak, @wrongs, spacing, latest.answers)
}

spec fn are_counts_of(streak: Int, wrongs: Int, spacing: Spacing, answers: [Answer]) -> Bool {
  start = answers.size - streak
  wrongs == min(answers.count(answer => answer is :wrong), wrongs_to_set_aside)
    and 0 <= streak <= min(answers.size, spacing.run)
    and (every at in start..answers.size { answers[at] is :right })
    and (streak == spacing.run or start == 0 or answers[start - 1] is :wrong)
}

// Begins with a first sitting, whose answers are still to be added.
pub fn Schedule.new(day: Day) -> Schedule {
  claim result.sittings == with_answers([], [], day) and result.latest_day == day
  claim every spacing: Spacing { result.is_sound(spacing) }

  earlier = Outcome { since: none, review_day: u32(day) }
  spec first = Sitting { day, answers: [] }
  Schedule { earlier, latest_day: u32(day), streak: 0, wrongs: 0, sittings: proof_only([first]) }
}

pub fn Schedule.add(edit self, spacing: Spacing, answers: [Answer], day: Day) {
  require day >= @latest_day
  proved require @is_sound(spacing)

  claim @is_sound(spacing) and @sittings == with_answers(old @sittings, answers, day)

  if day > @latest_day {
    @earlier = @outcome(spacing)
    (@latest_day, @streak, @wrongs) = (u32(day), 0, 0)
  }

  spec begun = with_answers(@sittings, [], day)
  spec so_far = begun[begun.size - 1].answers
  @sittings = proof_only(with_answers(@sittings, answers, day))
  for at, answer in answers {
    invariant are_counts_of(@streak, @wrongs, spacing, so_far + answers[..at])

    match answer {
      :right => if @streak < spacing.run { @streak += 1 }
      :wrong => {
        @streak = 0
        if @wrongs < wrongs_to_set_aside { @wrongs += 1 }
      }
    }
  }
}

pub fn Schedule.review_day(self, spacing: Spacing) -> Int {
  proved require @is_sound(spacing)

  claim review_day_of(spacing, @sittings) == result

  @outcome(spacing).review_day
}

pub fn Schedule.is_set_aside(self, spacing: Spacing, today: Int) -> Bool {
  proved require @is_sound(spacing)

  claim result == sets_aside(spacing, @sittings, today)

  @latest_day == today and @wrongs == wrongs_to_set_aside and @streak < spacing.run
}

// What all of the sittings come to, if the latest has no more answers.
fn Schedule.outcome(self, spacing: Spacing) -> Outcome {
  proved require @is_sound(spacing)

  claim result.since == since(spacing, @sittings)
    and review_day_of(spacing, @sittings) == result.review_day

  // The rule looks back over every sitting, but it can be worked out one sitting at a time.
  proof sittings.latest_sitting(spacing, @sittings)
  var outcome = @earlier
  if @wrongs >= wrongs_in_lapse {
    outcome = Outcome { since: none, review_day: min(outcome.review_day, @latest_day) }
  }

  if @streak == spacing.run {
    first_pass = outcome.since else @latest_day
    gap = (2 * (Int(@latest_day) - first_pass)).clamp(spacing.shortest_gap, spacing.longest_gap)
    outcome = Outcome { since: first_pass, review_day: u32(@latest_day + gap) }
  }

  outcome
}
