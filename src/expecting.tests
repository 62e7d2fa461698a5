import random
import ./model { Answer }
import ./plain { answers, rates_from, sample_of }
import ./simulating

const usual = Rates { prior: 0.3, learn: 0.1, guess: 0.2, slip: 0.1 }

fn numbers(counts: Expected) -> List<F64> {
  var all: List<F64> = [counts.log_likelihood]
  for tally in [counts.prior, counts.learn, counts.guess, counts.slip] {
    all.extend([tally.times, tally.chances])
  }

  all
}

fn expect_agreement(rates: Rates, histories: [List<Answer>]) {
  sample = sample_of(histories)
  found = numbers(expected(sample, rates)) + [log_likelihood(sample, rates)]
  all_wanted = numbers(plain.expected(rates, histories)) + [plain.log_likelihood(rates, histories)]
  for at, wanted in all_wanted {
    expect (found[at] - wanted).abs() <= 1e-9 * (1.0 + wanted.abs())
  }
}

test "the passes agree with the plain model" (bytes: [u8; 4], histories: List<List<Answer>>) {
  expect_agreement(rates_from(bytes), histories)
}

test "padding and empty lanes count for nothing" {
  // These have every length from 0 up, so they end at every point of a digit and of a stretch.
  histories =
    List.filled_by(each(0, 1, 2, 17, 18, 35, 53), size => answers("00101101".repeat(7)[..size]))
  expect_agreement(usual, histories)
}

test "each lane is scaled by itself, up and back down, at the most extreme rates" {
  rates = rates_from([each(0, 255), each(0, 255), each(0, 255), each(0, 255)])
  expect_agreement(rates, [
    answers("1".repeat(130) + "0".repeat(131)),
    answers("1".repeat(160)),
    answers("0".repeat(160) + "11"),
    answers("01"),
  ])
}

test "no history is lost when there are too many alike for one lane" {
  histories = List.filled(each(255, 256, 4097), answers("01"))
  expect_agreement(usual, histories)
}

test "full blocks agree with the plain model, for every number of digits" {
  var rng = random.new(5)
  expect_agreement(usual, simulating.histories(edit rng, usual, 500, 36))
}

test "the longest short histories don't overflow, at the most extreme rates" {
  rates = rates_from([each(0, 255), each(0, 255), each(0, 255), each(0, 255)])
  var histories = List.filled(3, answers("1".repeat(31))) + List.filled(3, answers("0".repeat(31)))
  for wrongs in 1..=17 {
    histories.push(answers("1".repeat(31 - wrongs) + "0".repeat(wrongs)))
  }

  expect_agreement(rates, histories)
}

test "every length has its weight, on both sides of each step in the limit" {
  // Each length comes twice, so that short histories share a lane. The empty ones don't count.
  varied = List.filled_by(80, at => answers("00101101".repeat(5)[..at / 2]))
  count = 10 * each(20..=36) - each(0, 1)
  expect_agreement(usual, varied + List.filled(count - 78, answers("1")))
}

test "a history of any length weighs just as much as the limit" {
  history = answers(each("0", "1", "01").repeat(each(21, 32, 1000, 100_000)))
  counts = expected(sample_of([history]), usual)
  expect (counts.guess.chances + counts.slip.chances - 20.0).abs() < 1e-9
}

test "the lanes' logarithm agrees with the library's" (fraction: u32) {
  x = (1.0 + F64(fraction) / 2.0.powi(32)) * 2.0.powi(each(0, 1, 60, 1000))
  expect (passes.log2_of(x) - x.log2()).abs() <= 5e-16 * (1.0 + x.log2())
}
