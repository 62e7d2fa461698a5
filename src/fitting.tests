import random
import ./model { Answer }
import ./plain { answers, sample_of }
import ./simulating

fn fit_to(histories: [List<Answer>], options: FitOptions = FitOptions {}) -> Fit {
  fit(sample_of(histories), options)
}

fn class_of(students: Size, rates: Rates) -> List<List<Answer>> {
  var rng = random.new(7)
  simulating.histories(edit rng, rates, students, 16)
}

test "it finds the rates that the answers came from" {
  truth = each(
    Rates { prior: 0.1, learn: 0.25, guess: 0.35, slip: 0.04 },
    Rates { prior: 0.6, learn: 0.04, guess: 0.08, slip: 0.2 },
  )

  found = fit_to(class_of(15_000, truth))
  expect found.converged
  for i, rate in as_vector(found.rates) { expect (rate - as_vector(truth)[i]).abs() < 0.02 }
}

test "no nearby rates are better, by the plain model" {
  histories = class_of(60, Rates { prior: 0.2, learn: 0.2, guess: 0.3, slip: 0.1 })
  options = FitOptions { max_guess: each(0.5, 0.15) }
  found = fit_to(histories, options)
  peak = Point { rates: found.rates, expected: plain.expected(found.rates, histories) }
  expect (found.log_likelihood - peak.expected.log_likelihood).abs() < 1e-8

  for i in 0..4 {
    for nudge in [-0.001, 0.001] {
      var vector = as_vector(found.rates)
      vector[i] += nudge
      rates = nearest_allowed(vector, options)
      expect Point { rates, expected: plain.expected(rates, histories) }.score() <= peak.score()
    }
  }
}

type FewRounds = Int where 0 <= it < 8

test "no round makes the fit worse" (histories: List<List<Answer>>, rounds: FewRounds) {
  sample = sample_of(histories)
  before = climb(sample, starts[1], FitOptions { max_rounds: rounds })
  after = climb(sample, starts[1], FitOptions { max_rounds: rounds + 1 })
  expect after.score() >= before.score() - 1e-9
}

test "any answers give rates within the limits" (histories: List<List<Answer>>) {
  found = fit_to(histories)
  expect found.rates.guess <= 0.5 and found.rates.slip <= 0.3
  expect found.answers == histories.sum(history => history.size)
  expect found.log_likelihood.is_finite() and found.log_likelihood <= 0.0
}

test "with no answers the rates are typical, and one answer hardly moves them" {
  expect fit_to([])
    == Fit { rates: typical_rates, answers: 0, log_likelihood: 0.0, converged: true }
  expect 0.3 < fit_to([answers("1")]).rates.prior < 0.4
}

test "a class that gets worse with practice doesn't turn the model upside down" {
  rates = fit_to(List.filled(50, answers("1111100000"))).rates
  expect rates.guess <= 0.5 and rates.slip <= 0.3
}

test "a fit that's cut short says so" {
  expect not fit_to(class_of(50, typical_rates), FitOptions { max_rounds: 1 }).converged
}

test "short histories, on which plain steps crawl, settle in a few rounds" {
  var rng = random.new(7)
  histories = simulating.histories(edit rng, typical_rates, 5000, 3)
  expect fit_to(histories, FitOptions { max_rounds: 30 }).converged
}
