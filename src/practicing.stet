// One skill's histories, and the rates that each student is judged by.
//
// A student must not be judged by rates that were fitted to their own answers. An early right
// answer can raise the fitted guess rate, and so leave them worse off than a wrong one would have.
// So the students are split into groups, and each group's rates are fitted to everybody else's
// answers.

import fnv
import parallel
import ./fitting { Fit, FitOptions }
import ./model { Answer, Rates }

// More groups would bring their rates closer together, and each would cost another fit.
const groups = 5

type Group = Int where 0 <= it < groups

// This goes by the name alone, so it survives a restart, and no answer can change it.
fn group_of(student: Str) -> Group { Int(fnv.hash_32(student)) % groups }

pub type Practice {
  pub readonly rates: Rates,
  group_rates: [Rates; groups],
  histories: Map<Text, List<Answer>>,
}

pub fn Practice.new(rates: Rates) -> Practice {
  Practice { rates, group_rates: [rates; groups], histories: Map() }
}

// Returns true if the student had no answers before these.
pub fn Practice.record(edit self, student: Str, answers: [Answer]) -> Bool {
  edit history = @histories.get_or_insert(student, [])
  was_empty = history.is_empty()
  history.extend(answers)
  was_empty
}

pub fn Practice.history(self, student: Str) -> [Answer] {
  if @histories.get(student) is some(history) { history } else { [] }
}

pub fn Practice.rates_for(self, student: Str) -> Rates { @group_rates[group_of(student)] }

pub fn Practice.set_rates(edit self, rates: Rates) {
  @rates = rates
  @group_rates = [rates; groups]
}

pub type Refit { pub readonly overall: Fit, by_group: List<Fit> }

// Each fit starts afresh. Starting from the overall rates, or from the last ones, would be faster,
// but would let a student's own answers back in.
pub fn Practice.refit(self, options: FitOptions) -> Refit {
  by_group = parallel.filled_by(groups, group => fitting.fit(@histories_outside(group), options))
  var overall = fitting.fit(@histories.values(), options)

  // Students are judged by the groups' fits, so the caller has to hear if one was cut short.
  overall.converged = overall.converged and by_group.all(fit => fit.converged)
  Refit { overall, by_group }
}

pub fn Practice.adopt(edit self, refit: Refit) {
  @rates = refit.overall.rates
  for group, fit in refit.by_group { @group_rates[group] = fit.rates }
}

fn Practice.histories_outside(self, group: Int) -> List<List<Answer>> {
  @histories.filter_map((student, history) => if group_of(student) != group {
    history
  } else {
    none
  })
}
