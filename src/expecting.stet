// Counts how often students are expected to have guessed, slipped and learned, if the rates are
// right.

import ./counting { Counts }
import ./model { Gains, Rates }
import ./packing { Sample }
import ./passes
import ./weighing { Limit, no_limit }

// Something happened `times` out of `chances`.
pub data Tally { times: F64 = 0.0, chances: F64 = 0.0 }

pub data Expected {
  prior: Tally = Tally {},
  learn: Tally = Tally {},
  guess: Tally = Tally {},
  slip: Tally = Tally {},
  log_likelihood: F64 = 0.0,
}

// Each history counts by its weight in the fit, in the log likelihood too.
pub fn expected(sample: Sample, rates: Rates) -> Expected {
  expected_by(sample, rates, sample.weighed.limit, sample.weighed.counts)
}

// The log of the chance of the sample's answers, with every one taken in full.
pub fn log_likelihood(sample: Sample, rates: Rates) -> F64 {
  expected_by(sample, rates, no_limit, weighing.in_full(sample.counts)).log_likelihood
}

// The counts have to be the sample's, weighed by this limit.
fn expected_by(sample: Sample, rates: Rates, limit: Limit, counts: Counts<F64>) -> Expected {
  Counts { histories, rights, wrongs } = counts
  sums = passes.run(sample, Gains(rates), limit)
  unknown = rights + wrongs - sums.known

  // No answer shows whether a student learned after their last one, so that chance isn't counted.
  unknown_first = histories - sums.known_first
  unknown_last = sums.unknown_after / (1.0 - rates.learn)

  // The log of the chance of all these answers with nobody ever learning.
  never_learned = histories * (1.0 - rates.prior).ln()
    + (rights + wrongs) * (1.0 - rates.learn).ln()
    + rights * rates.guess.ln()
    + wrongs * (1.0 - rates.guess).ln()

  Expected {
    prior: Tally { times: sums.known_first, chances: histories },
    learn: Tally { times: unknown_first - unknown_last, chances: unknown - unknown_last },
    guess: Tally { times: rights - sums.known_right, chances: unknown },
    slip: Tally { times: sums.known - sums.known_right, chances: sums.known },
    log_likelihood: never_learned + sums.surprise,
  }
}
