// Follows one student's chance of knowing one skill through their answers.

part falling

import ./model { Answer, Gains, Rates, rights_in }

// A few hundred right answers take the odds past what a float can hold, and enough wrong ones have
// to bring them back. So the odds are `scaled * level_ratio ^ level`.
pub type Odds { level: Size, scaled: F64 }
  claim 0.0 <= @scaled <= level_top
  claim @level == 0 or @scaled >= level_bottom

// These are powers of two, so changing level is exact. The bottom is so high that adding a lift to
// it changes nothing, which is why a lift needn't be scaled.
const level_ratio = 1099511627776.0  // 2^40
const level_bottom = level_ratio * level_ratio
const level_top = level_bottom * level_ratio

// An answer adds at most one level, and no list is longer than this.
pub const max_level = 1 << 56

// The chance that the student knows the skill, after these answers.
pub fn chance_known(rates: Rates, history: [Answer]) -> F64 {
  claim 0.0 <= result <= 1.0
  claim identical(result, traced_chance(Gains(rates), history))
  claim never panics

  chance_after(Gains(rates), history)
}

// The same, for a caller that keeps the rates' gains.
pub fn chance_after(gains: Gains, history: [Answer]) -> F64 {
  claim 0.0 <= result <= 1.0
  claim identical(result, traced_chance(gains, history))
  claim never panics

  if history.size <= max_short {
    plain_chance(follow_short(gains, history))
  } else {
    follow(gains, history).chance()
  }
}

// The odds before any answer.
pub fn Odds.new(gains: Gains) -> Odds { Odds { level: 0, scaled: gains.start } }

pub fn follow(gains: Gains, history: [Answer]) -> Odds {
  claim identical(result, odds_after(gains, history))

  var odds = Odds(gains)
  for at, answer in history {
    invariant identical(odds, odds_after(gains, history[..at]))

    odds = odds.after(gains, answer)
  }

  odds
}

// Works out the new odds at the level above, then this one, then the one below, and keeps the first
// that reaches its level's bottom. Neither `min` changes a value, but showing that would take a
// proof that scaling is exact.
pub fn Odds.after(self, gains: Gains, answer: Answer) -> Odds {
  require @level < max_level

  claim never panics

  above = gains.apply(@scaled / level_ratio, answer)
  if above >= level_bottom { return Odds { level: @level + 1, scaled: above } }

  here = gains.apply(@scaled, answer)
  if here >= level_bottom or @level == 0 {
    return Odds { level: @level, scaled: min(here, level_top) }
  }

  below = gains.apply(@scaled * level_ratio, answer)
  Odds { level: @level - 1, scaled: min(below, level_top) }
}

// Unlike `odds / (1 + odds)`, this never rounds larger odds to a smaller chance.
pub fn Odds.chance(self) -> F64 {
  if @level > 0 { 1.0 } else { plain_chance(@scaled) }
}

// A history of up to this many answers can't take the odds past 2^640, so they need no levels.
pub const max_short = 31

// Follows a short history with plain odds. Levels only scale the odds by powers of two, so `follow`
// would give the same chance. That's only tested, and no proof relies on it.
pub inline fn follow_short(gains: Gains, history: [Answer]) -> F64 {
  claim identical(result, plain_odds_after(gains, history))

  var odds = gains.start
  for answer in history { odds = gains.apply(odds, answer) }

  odds
}

pub inline fn plain_chance(odds: F64) -> F64 { 1.0 - 1.0 / (1.0 + odds) }

// The chance that a whole history gives.
pub spec fn traced_chance(gains: Gains, history: [Answer]) -> F64 {
  require history.size <= max_level

  claim 0.0 <= result <= 1.0

  if history.size <= max_short {
    plain_chance(plain_odds_after(gains, history))
  } else {
    odds_after(gains, history).chance()
  }
}

// Each answer is applied once, to the odds that the earlier answers left.
pub spec fn plain_odds_after(gains: Gains, history: [Answer]) -> F64 {
  claim result >= 0.0

  last = history.last() else return gains.start
  gains.apply(plain_odds_after(gains, history[..history.size - 1]), last)
}

// The same with levels.
pub spec fn odds_after(gains: Gains, history: [Answer]) -> Odds {
  require history.size <= max_level

  claim result.level <= history.size

  last = history.last() else return Odds { level: 0, scaled: gains.start }
  odds_after(gains, history[..history.size - 1]).after(gains, last)
}

// Whether `better` is `history` with any number of its wrong answers made right.
pub spec fn is_as_good(better: [Answer], history: [Answer]) -> Bool {
  better.size == history.size
    and every at, answer in history { answer is :wrong or better[at] is :right }
}

// This holds however many answers follow the changed ones, and it includes rounding.
pub proof fn better_history_is_no_worse(gains: Gains, better: [Answer], history: [Answer]) {
  require is_as_good(better, history), history.size <= max_level

  claim traced_chance(gains, better) >= traced_chance(gains, history)
  claim rights_in(better) >= rights_in(history)

  plain_odds_stay_ahead(gains, better, history)
  plain_chance_keeps_order(plain_odds_after(gains, better), plain_odds_after(gains, history))
  odds_stay_ahead(gains, better, history)
  chance_keeps_order(odds_after(gains, better), odds_after(gains, history))
}

proof fn plain_odds_stay_ahead(gains: Gains, better: [Answer], history: [Answer]) {
  require is_as_good(better, history)

  claim plain_odds_after(gains, better) >= plain_odds_after(gains, history)

  if history.size > 0 {
    last = history.size - 1
    plain_odds_stay_ahead(gains, better[..last], history[..last])
    ahead = plain_odds_after(gains, better[..last])
    behind = plain_odds_after(gains, history[..last])
    gains_keep_order(gains, ahead, better[last], behind, history[last])
  }
}

proof fn plain_chance_keeps_order(high: F64, low: F64) {
  require 0.0 <= low <= high

  claim plain_chance(high) >= plain_chance(low)
}

spec fn Odds.is_at_least(self, other: Odds) -> Bool {
  @level > other.level or (@level == other.level and @scaled >= other.scaled)
}

proof fn odds_stay_ahead(gains: Gains, better: [Answer], history: [Answer]) {
  require is_as_good(better, history), history.size <= max_level

  claim odds_after(gains, better).is_at_least(odds_after(gains, history))

  if history.size > 0 {
    last = history.size - 1
    odds_stay_ahead(gains, better[..last], history[..last])
    ahead = odds_after(gains, better[..last])
    behind = odds_after(gains, history[..last])
    step_keeps_order(gains, ahead, better[last], behind, history[last])
  }
}

proof fn step_keeps_order(gains: Gains, ahead: Odds, better: Answer, behind: Odds, answer: Answer) {
  require ahead.level < max_level, ahead.is_at_least(behind), answer is :wrong or better is :right

  claim ahead.after(gains, better).is_at_least(behind.after(gains, answer))

  // Compare the two at each level that both can reach.
  (high, low) = (ahead.scaled, behind.scaled)
  if ahead.level == behind.level {
    gains_keep_order(gains, high / level_ratio, better, low / level_ratio, answer)
    gains_keep_order(gains, high, better, low, answer)
    gains_keep_order(gains, high * level_ratio, better, low * level_ratio, answer)
  } else if ahead.level == behind.level + 1 {
    gains_keep_order(gains, high, better, low / level_ratio, answer)
    gains_keep_order(gains, high * level_ratio, better, low, answer)
  } else {
    gains_keep_order(gains, high * level_ratio, better, low / level_ratio, answer)
  }
}

proof fn gains_keep_order(gains: Gains, high: F64, better: Answer, low: F64, answer: Answer) {
  require 0.0 <= low <= high, answer is :wrong or better is :right

  claim gains.apply(high, better) >= gains.apply(low, answer)

  // The odds can be too large for the prover to follow their rounding, so this goes a step at a
  // time.
  more = if better is :right { gains.right } else { gains.wrong }
  less = if answer is :right { gains.right } else { gains.wrong }
  prove low * less <= high * less
  prove high * less <= high * more
  prove low * less + gains.lift <= high * more + gains.lift
}

proof fn chance_keeps_order(ahead: Odds, behind: Odds) {
  require ahead.is_at_least(behind)

  claim ahead.chance() >= behind.chance()
}
