// Follows one student's chance of knowing one skill through their answers.

import ./model { Answer, Gains, Rates }

// A few hundred right answers take the odds past what a float can hold, and enough wrong ones have
// to bring them back. So the odds are `scaled * level_ratio ^ level`.
type Odds { level: Size, scaled: F64 }
  claim 0.0 <= @scaled <= level_top
  claim @level == 0 or @scaled >= level_bottom

// These are powers of two, so changing level is exact. The bottom is so high that adding a lift to
// it changes nothing, which is why a lift needn't be scaled.
const level_ratio = 1099511627776.0  // 2^40
const level_bottom = level_ratio * level_ratio
const level_top = level_bottom * level_ratio

// The chance that the student knows the skill, after these answers.
pub fn chance_known(rates: Rates, history: [Answer]) -> F64 {
  claim 0.0 <= result <= 1.0

  follow(Gains(rates), history).chance()
}

fn follow(gains: Gains, history: [Answer]) -> Odds {
  var odds = Odds { level: 0, scaled: gains.start }
  for answer in history { odds = odds.after(gains, answer) }
  odds
}

// Works out the new odds at the level above, then this one, then the one below, and keeps the first
// that reaches its level's bottom. Neither `min` changes a value, but showing that would take a
// proof that scaling is exact.
fn Odds.after(self, gains: Gains, answer: Answer) -> Odds {
  gain = if answer is :right { gains.right } else { gains.wrong }

  above = @scaled / level_ratio * gain + gains.lift
  if above >= level_bottom { return Odds { level: @level + 1, scaled: above } }

  here = @scaled * gain + gains.lift
  if here >= level_bottom or @level == 0 {
    return Odds { level: @level, scaled: min(here, level_top) }
  }

  below = @scaled * level_ratio * gain + gains.lift
  Odds { level: @level - 1, scaled: min(below, level_top) }
}

// Unlike `odds / (1 + odds)`, this never rounds larger odds to a smaller chance.
fn Odds.chance(self) -> F64 {
  if @level > 0 { 1.0 } else { 1.0 - 1.0 / (1.0 + @scaled) }
}
