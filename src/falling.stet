// Where guessing, slipping and learning are rare enough, a run of wrong answers brings any chance
// down. The proof puts the odds on a ladder, with `rungs` rungs to each level, and shows that each
// wrong answer takes them down a rung until they reach the bottom.

part of tracing

const rungs = 650

// A run of wrong answers that's long enough to outweigh this many earlier answers, whatever they
// were. It's far more than real histories need.
spec fn long_run(earlier: Int) -> Int { rungs * (earlier + 1) }

spec fn is_long_run_after(history: [Answer], earlier: Int) -> Bool {
  earlier >= 0
    and history.size - earlier >= long_run(earlier)
    and every at in earlier..history.size { history[at] is :wrong }
}

pub spec fn ends_in_long_run(history: [Answer]) -> Bool {
  any earlier in 0..history.size { is_long_run_after(history, earlier) }
}

// At the very worst of these rates, wrong answers lead to a chance of 0.75.
pub proof fn long_run_lowers_chance(rates: Rates, history: [Answer]) {
  require rates.learn <= 0.3, rates.guess <= 0.5, rates.slip <= 0.3
  require history.size <= max_level

  claim if ends_in_long_run(history) { traced_chance(Gains(rates), history) < 0.8 }

  prove every earlier in 0..history.size {
    if is_long_run_after(history, earlier) { odds_after(Gains(rates), history).is_within(0) }
  } by {
    run_descends(Gains(rates), history, earlier)
  }
}

spec fn are_small(gains: Gains) -> Bool { gains.wrong <= 0.86 and gains.lift <= 0.43 }

// The highest scaled odds on each rung of a level. Odds of 3.9 are a chance of just under 0.8.
spec fn ladder(rung: Int) -> F64 {
  claim 3.9 <= result <= level_top

  if rung <= 0 { 3.9 } else { min((ladder(rung - 1) - 0.45) * 1.15, level_top) }
}

// Whether these odds are at most this many rungs from the bottom of the lowest level.
spec fn Odds.is_within(self, height: Int) -> Bool {
  height >= rungs * @level and @scaled <= ladder(height - rungs * @level)
}

proof fn ladder_reaches_the_top(rung: Int) {
  require rung >= rungs

  claim ladder(rung) == level_top

  if rung > rungs { ladder_reaches_the_top(rung - 1) }
}

proof fn wrong_answer_descends(gains: Gains, odds: Odds, height: Int) {
  require are_small(gains), odds.level < max_level, odds.is_within(height)

  claim odds.after(gains, :wrong).is_within(max(height - 1, 0))

  rung = height - rungs * odds.level
  prove odds.level == 0 or rung > 0
  prove gains.apply(odds.scaled / level_ratio, :wrong) < level_bottom
  prove gains.apply(odds.scaled, :wrong) <= ladder(rung - 1)
  if odds.level > 0 { ladder_reaches_the_top(rung - 1 + rungs) }
}

proof fn run_descends(gains: Gains, history: [Answer], earlier: Size) {
  require are_small(gains), earlier <= history.size <= max_level
  require every at in earlier..history.size { history[at] is :wrong }

  spec height = long_run(earlier) - (history.size - earlier)

  claim odds_after(gains, history).is_within(max(height, 0))

  if history.size == earlier {
    ladder_reaches_the_top(height - rungs * odds_after(gains, history).level)
  } else {
    before = history[..history.size - 1]
    run_descends(gains, before, earlier)
    wrong_answer_descends(gains, odds_after(gains, before), max(height + 1, 0))
  }
}
