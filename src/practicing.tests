import ./plain { answers }

test "a student's answers go into every group's rates but their own" {
  var practice = Practice(fitting.typical_rates)
  _ = practice.record("ann", answers("00111"))
  practice.adopt(practice.refit(FitOptions {}))
  expect practice.rates != fitting.typical_rates
  expect practice.rates_for("ann") == fitting.typical_rates
  expect practice.group_rates.count(rates => rates == practice.rates) == groups - 1
}

test "numbered students are spread evenly over the groups" {
  var sizes = [0; groups]
  for number in 0..1000 { sizes[group_of("student{number}")] += 1 }
  expect sizes.all(size => 150 < size < 250)
}
