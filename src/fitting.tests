import random
import ./model { Answer }
import ./plain { answers, sample_of }
import ./simulating

fn fit_to(histories: [List<Answer>], options: FitOptions = FitOptions {}) -> Fit {
  fit(sample_of(histories), typical_rates, options)
}

fn class_of(students: Size, rates: Rates) -> List<List<Answer>> {
  var rng = random.new(7)
  simulating.histories(edit rng, rates, students, 16)
}

test "it finds the rates that the answers came from" {
  truth = each(
    Rates { prior: 0.1, learn: 0.25, guess: 0.35, slip: 0.04 },
    Rates { prior: 0.6, learn: 0.04, guess: 0.08, slip: 0.2 },
  )

  found = fit_to(class_of(15_000, truth))
  expect found.converged
  for i, rate in as_vector(found.rates) { expect (rate - as_vector(truth)[i]).abs() < 0.02 }
}

test "no nearby rates are better, by the plain model" {
  histories = class_of(60, Rates { prior: 0.2, learn: 0.2, guess: 0.3, slip: 0.1 })
  options = FitOptions { max_guess: each(0.5, 0.15), max_learn: each(0.3, 0.05) }
  found = fit_to(histories, options)
  peak = Point {
    rates: found.rates,
    expected: plain.expected(found.rates, histories),
    baseline: typical_rates,
  }

  expect (found.log_likelihood - peak.expected.log_likelihood).abs() < 1e-8

  for i in 0..4 {
    for nudge in [-0.001, 0.001] {
      var vector = as_vector(found.rates)
      vector[i] += nudge
      rates = nearest_allowed(vector, options)
      expect Point {
        rates,
        expected: plain.expected(rates, histories),
        baseline: typical_rates,
      }.score() <= peak.score()
    }
  }
}

test "a fit finds a higher peak than the one nearest the typical rates" {
  sample = sample_of(List.filled(20, answers("01110100")) + List.filled(20, answers("0111")))
  options = FitOptions { max_learn: max_rate }
  nearest = climb(sample, typical_rates, typical_rates, options)
  expect Point(sample, typical_rates, fit(sample, typical_rates, options).rates).score()
    > nearest.score() + 20.0
}

test "a fit finds a higher peak that lies on the limit of the learning rate" {
  sample = sample_of(List.filled(20, answers("001101100")) + List.filled(20, answers("000")))
  nearest = climb(sample, typical_rates, typical_rates, FitOptions {})
  found = fit(sample, typical_rates)
  expect found.converged and found.rates.learn == 0.3
  expect Point(sample, typical_rates, found.rates).score() > nearest.score() + 15.0
}

type FewRounds = Int where 0 <= it < 8

test "no round makes the fit worse" (histories: List<List<Answer>>, rounds: FewRounds) {
  sample = sample_of(histories)
  before = climb(sample, typical_rates, starts(typical_rates)[1], FitOptions { max_rounds: rounds })
  after =
    climb(sample, typical_rates, starts(typical_rates)[1], FitOptions { max_rounds: rounds + 1 })
  expect after.score() >= before.score() - 1e-9
}

test "any answers give rates within the limits" (histories: List<List<Answer>>, bytes: [u8; 4]) {
  limits = plain.rates_from(bytes)
  options = each(
    FitOptions {},
    FitOptions { max_guess: limits.guess, max_slip: limits.slip, max_learn: limits.learn },
  )
  found = fit_to(histories, options)
  expect found.rates.guess <= options.max_guess and found.rates.slip <= options.max_slip
  expect found.rates.learn <= options.max_learn
  expect found.answers == histories.sum(history => history.size)
  expect found.log_likelihood.is_finite() and found.log_likelihood <= 0.0
}

test "a fit goes up to the caller's limits, and no further" {
  options = each(
    FitOptions { max_guess: 0.7, max_slip: 0.05 },
    FitOptions { max_guess: 0.05, max_slip: 0.45 },
  )

  // Each class guesses and slips a little more than its options allow.
  (guess, slip) = (options.max_guess + 0.1, options.max_slip + 0.1)
  rates = fit_to(class_of(3000, Rates { prior: 0.3, learn: 0.2, guess, slip }), options).rates
  expect rates.guess == options.max_guess and rates.slip == options.max_slip
}

test "a fit goes up to the caller's limit on learning, and has converged there" {
  max_learn = each(0.001, 0.05, 0.3, 0.6)
  truth = Rates { prior: 0.1, learn: max_learn + 0.1, guess: 0.2, slip: 0.1 }
  found = fit_to(class_of(3000, truth), FitOptions { max_learn })
  expect found.converged and found.rates.learn == max_learn
}

test "a point hasn't settled while any one rate is moving" {
  moving = Tally { times: 1.0, chances: 1.0 }
  expected = each(
    Expected { prior: moving },
    Expected { learn: moving },
    Expected { guess: moving },
    Expected { slip: moving },
  )

  expect not Point { rates: typical_rates, expected, baseline: typical_rates }.has_settled(
    FitOptions {}
  )
}

test "with no answers the rates are typical, and one answer hardly moves them" {
  expect fit_to([])
    == Fit { rates: typical_rates, answers: 0, log_likelihood: 0.0, converged: true }
  expect 0.3 < fit_to([answers("1")]).rates.prior < 0.4
}

test "with no answers the rates are exactly the baseline, as far as the limits allow" (
  bytes: [u8; 4],
) {
  Rates { prior, learn, guess, slip } = plain.rates_from(bytes)
  found = fit(sample_of([]), plain.rates_from(bytes), FitOptions { max_rounds: each(0, 1000) })
  expect found.converged
  expect found.rates
    == Rates { prior, learn: min(learn, 0.3), guess: min(guess, 0.5), slip: min(slip, 0.3) }
}

test "the default limits are those in the README" {
  expect FitOptions {} == FitOptions { max_guess: 0.5, max_slip: 0.3, max_learn: 0.3 }
}

test "a class that gets worse with practice doesn't turn the model upside down" {
  rates = fit_to(List.filled(50, answers("1111100000"))).rates
  expect rates.guess <= 0.5 and rates.slip <= 0.3
}

test "a fit that's cut short says so" {
  expect not fit_to(class_of(50, typical_rates), FitOptions { max_rounds: 1 }).converged
}

test "short histories, on which plain steps crawl, settle in a few rounds" {
  var rng = random.new(7)
  histories = simulating.histories(edit rng, typical_rates, 5000, 3)
  expect fit_to(histories, FitOptions { max_rounds: 30 }).converged
}
