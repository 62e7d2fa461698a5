// A slow and obvious version of the model, which shares no arithmetic with the real one. Nothing is
// forgotten, so a history has one explanation for each moment at which the skill could have been
// learned. This weighs them all, in logarithms so that nothing overflows.

import ./counting { Census }
import ./expecting { Expected, Tally }
import ./model { Answer, Rates }
import ./packing { Sample }

// Reads "1" as a right answer and "0" as a wrong one.
pub fn answers(marks: Str) -> List<Answer> {
  marks.bytes.map(mark => if mark == '1' { Answer.right } else { Answer.wrong })
}

pub fn sample_of(histories: [List<Answer>]) -> Sample {
  var census = Census()
  for history in histories { census.add(0, history) }
  packing.pack(census.sorted().without(none))
}

// Turns any four bytes into rates, and reaches both ends of each rate's range.
pub fn rates_from(bytes: [u8; 4]) -> Rates {
  guess = 1 + Int(bytes[2]) * 997 / 255
  Rates {
    prior: F64(1 + Int(bytes[0]) * 998 / 255) / 1000.0,
    learn: F64(1 + Int(bytes[1]) * 998 / 255) / 1000.0,
    guess: F64(guess) / 1000.0,
    slip: F64(1 + Int(bytes[3]) * (998 - guess) / 255) / 1000.0,
  }
}

// Item n is the log of the chance of this history with the skill learned after just n answers. One
// more item, at the end, is for not having learned it at all.
fn explanations(rates: Rates, history: [Answer]) -> List<F64> {
  List.filled_by(history.size + 2, learned_after => {
    var log = if learned_after == 0 { rates.prior.ln() } else { (1.0 - rates.prior).ln() }
    for at, answer in history {
      chance_right = if at >= learned_after { 1.0 - rates.slip } else { rates.guess }
      log += if answer is :right { chance_right.ln() } else { (1.0 - chance_right).ln() }
      if at + 1 < learned_after { log += (1.0 - rates.learn).ln() }
      if at + 1 == learned_after { log += rates.learn.ln() }
    }

    log
  })
}

fn log_of_sum(logs: [F64]) -> F64 {
  var top = logs[0], sum = 0.0
  for log in logs { top = max(top, log) }
  for log in logs { sum += (log - top).exp() }
  top + sum.ln()
}

// How likely each explanation is, given the history.
fn weights(rates: Rates, history: [Answer]) -> List<F64> {
  logs = explanations(rates, history)
  total = log_of_sum(logs)
  logs.map(log => (log - total).exp())
}

pub fn chance_known(rates: Rates, history: [Answer]) -> F64 {
  1.0 - weights(rates, history)[history.size + 1]
}

fn note(edit tally: Tally, happened: Bool, weight: F64) {
  tally.chances += weight
  if happened { tally.times += weight }
}

// Each history that isn't empty, and how many students have it.
fn kinds(histories: [List<Answer>]) -> Map<List<Answer>, Int> {
  var students = Map<List<Answer>, Int>()
  for history in histories {
    if not history.is_empty() { students.increment(history) }
  }

  students
}

// Every answer counts in full here.
pub fn log_likelihood(rates: Rates, histories: [List<Answer>]) -> F64 {
  var total = 0.0
  for history, students in kinds(histories) {
    total += F64(students) * log_of_sum(explanations(rates, history))
  }

  total
}

// No history counts for more answers here than a fit's limit.
pub fn expected(rates: Rates, histories: [List<Answer>]) -> Expected {
  limit = max(20, histories.count(history => not history.is_empty()) / 10)
  var total = Expected {}
  for history, students in kinds(histories) {
    share = F64(students) * F64(min(history.size, limit)) / F64(history.size)
    total.log_likelihood += share * log_of_sum(explanations(rates, history))
    for learned_after, chance in weights(rates, history) {
      weight = share * chance
      note(edit total.prior, learned_after == 0, weight)
      for at, answer in history {
        if at >= learned_after {
          note(edit total.slip, answer is :wrong, weight)
        } else {
          note(edit total.guess, answer is :right, weight)
          if at + 1 < history.size { note(edit total.learn, at + 1 == learned_after, weight) }
        }
      }
    }
  }

  total
}

// What a fit should make as high as it can. Each baseline rate counts as five observations.
pub fn score(rates: Rates, histories: [List<Answer>], baseline: Rates) -> F64 {
  pairs = [
    (rates.prior, baseline.prior),
    (rates.learn, baseline.learn),
    (rates.guess, baseline.guess),
    (rates.slip, baseline.slip),
  ]
  expected(rates, histories).log_likelihood
    + pairs.sum(((rate, seen)) => 5.0 * (seen * rate.ln() + (1.0 - seen) * (1.0 - rate).ln()))
}
