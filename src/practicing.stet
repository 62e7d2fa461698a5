// The rates that each student is judged by, on one skill.
//
// A student must not be judged by rates that were fitted to their own answers. An early right
// answer can raise the fitted guess rate, and so leave them worse off than a wrong one would have.
// So the students are split into groups, and each group's rates are fitted to everybody else's
// answers.

import parallel
import ./counting { Census }
import ./fitting { Fit, FitOptions }
import ./grouping { Group, group_of, groups }
import ./model { Gains, Rates }
import ./packing

pub type Practice {
  pub readonly rates: Rates,
  pub readonly group_rates: [Rates; groups],
  pub readonly gains: [Gains; groups],
}
  claim every group, rates in @group_rates { identical(@gains[group], Gains(rates)) }

// Judges everyone by the same rates.
pub fn Practice.new(rates: Rates) -> Practice {
  Practice { rates, group_rates: [rates; groups], gains: [Gains(rates); groups] }
}

pub fn Practice.rates_for(self, student: Str) -> Rates { @group_rates[group_of(student)] }

pub data Refit { overall: Fit, practice: Practice }

// Each fit starts afresh. Starting from the overall rates, or from the last ones, would be faster,
// but would let a student's own answers back in.
pub fn refit(take census: Census, options: FitOptions) -> Refit {
  sorted = census.sorted()

  // The last fit leaves nobody out.
  fits = parallel.filled_by(groups + 1, left_out => {
    fitting.fit(packing.pack(sorted.without(Group.of(left_out))), options)
  })

  // Students are judged by the groups' fits, so the caller has to hear if one was cut short.
  overall = Fit { ..fits[groups], converged: fits.all(fit => fit.converged) }
  var practice = Practice(overall.rates)
  for group in 0..groups {
    practice.group_rates[group] = fits[group].rates
    practice.gains[group] = Gains(fits[group].rates)
  }

  Refit { overall, practice }
}
