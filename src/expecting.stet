// Counts how often students are expected to have guessed, slipped and learned, if the rates are
// right.

import parallel
import ./model { Answer, Gains, Rates }
import ./packing { Block }
import ./passes { Sums }

// Sums of floats depend on how the work is split, so this mustn't come from the number of cores.
const blocks_per_job = 256

// All the histories for one skill, ready for any number of passes.
pub type Sample { blocks: List<Block>, histories: Int, rights: Int, wrongs: Int }

// Something happened `times` out of `chances`.
pub data Tally { times: F64 = 0.0, chances: F64 = 0.0 }

pub data Expected {
  prior: Tally = Tally {},
  learn: Tally = Tally {},
  guess: Tally = Tally {},
  slip: Tally = Tally {},
  log_likelihood: F64 = 0.0,
}

pub fn Sample.new(histories: [List<Answer>]) -> Sample {
  Sample {
    blocks: packing.pack(histories),
    histories: histories.count(history => not history.is_empty()),
    rights: histories.sum(history => history.count(answer => answer is :right)),
    wrongs: histories.sum(history => history.count(answer => answer is :wrong)),
  }
}

pub fn Sample.answers(self) -> Int { @rights + @wrongs }

pub fn Sample.expected(self, rates: Rates) -> Expected {
  gains = Gains(rates)
  var sums = Sums {}
  for part in parallel.map(@blocks.chunks(blocks_per_job).list(), job => passes.run(job, gains)) {
    sums.add(part)
  }

  (histories, rights, wrongs) = (F64(@histories), F64(@rights), F64(@wrongs))
  known = sums.known_right + sums.known_wrong
  unknown = rights + wrongs - known

  // No answer shows whether a student learned after their last one, so that chance isn't counted.
  unknown_first = histories - sums.known_first
  unknown_last = sums.unknown_after / (1.0 - rates.learn)

  // The log of the chance of all these answers with nobody ever learning.
  never_learned = histories * (1.0 - rates.prior).ln()
    + (rights + wrongs) * (1.0 - rates.learn).ln()
    + rights * rates.guess.ln()
    + wrongs * (1.0 - rates.guess).ln()

  Expected {
    prior: Tally { times: sums.known_first, chances: histories },
    learn: Tally { times: unknown_first - unknown_last, chances: unknown - unknown_last },
    guess: Tally { times: rights - sums.known_right, chances: unknown },
    slip: Tally { times: sums.known_wrong, chances: known },
    log_likelihood: never_learned + sums.surprise,
  }
}
