// The hidden two-state model. A student either knows a skill or doesn't. Each answer is evidence of
// which, and is followed by a chance to learn. Nothing is forgotten.

pub type Answer = wrong | right

pub spec fn rights_in(history: [Answer]) -> Int { history.count(answer => answer is :right) }

// No rate is 0 or 1, since that would make some history impossible.
pub const min_rate = 0.001
pub const max_rate = 0.999

pub type Rate = F64 where min_rate <= it <= max_rate

// One skill's rates. If guess and slip added up to more than 1, a right answer would be evidence of
// not knowing.
pub data Rates {
  prior: Rate,  // The chance of knowing the skill before any practice.
  learn: Rate,  // The chance of learning it after an answer.
  guess: Rate,  // The chance of a right answer from someone who doesn't know it.
  slip: Rate,   // The chance of a wrong answer from someone who does.
} where guess + slip < 1.0

// For numbers that come from outside the program. Returns none if they aren't valid rates.
pub fn Rates.checked(prior: F64, learn: F64, guess: F64, slip: F64) -> Rates? {
  if not (guess + slip < 1.0) { return none }

  Rates {
    prior: try Rate.of(prior),
    learn: try Rate.of(learn),
    guess: try Rate.of(guess),
    slip: try Rate.of(slip),
  }
}

// The same model in terms of the odds of knowing. They begin at `start`, and each answer takes them
// to `odds * gain + lift`, where the gain is `right` or `wrong`. That needs no division, and even
// with rounding, larger odds or a larger gain never give a smaller result.
pub data Gains { start: F64, right: F64, wrong: F64, lift: F64 }
  where 0.0 <= start <= 1e4 and 0.0 <= lift <= 1e4 and 9e-4 <= wrong <= right <= 1e6

pub fn Gains.new(rates: Rates) -> Gains {
  claim never panics

  right_evidence = (1.0 - rates.slip) / rates.guess
  wrong_evidence = rates.slip / (1.0 - rates.guess)
  prove rates.guess <= 1.0 - rates.slip
  prove rates.slip <= 1.0 - rates.guess
  prove wrong_evidence <= 1.0 <= right_evidence

  stay = 1.0 - rates.learn
  prove wrong_evidence / stay <= right_evidence / stay
  prove 9e-4 <= wrong_evidence / stay
  prove right_evidence / stay <= 1e6
  Gains {
    start: rates.prior / (1.0 - rates.prior),
    right: right_evidence / stay,
    wrong: wrong_evidence / stay,
    lift: rates.learn / stay,
  }
}

pub fn Gains.apply(self, odds: F64, answer: Answer) -> F64 {
  // An `if` would be a branch that's hard to predict.
  gain = [@wrong, @right][Int(answer is :right)]
  odds * gain + @lift
}
