// Makes up answers whose true rates are known. Only the tests and the benchmark use this.

import random { Rng }
import ./model { Answer, Rates }

// Histories of 1 to `longest` answers, from students who behave just as the model says.
pub fn histories(edit rng: Rng, rates: Rates, students: Size, longest: Size) -> List<List<Answer>> {
  var all = List<List<Answer>>()
  for _ in 0..students {
    var history = List<Answer>(), knows = rng.chance(rates.prior)
    for _ in 0..1 + rng.below(longest) {
      is_right = rng.chance(if knows { 1.0 - rates.slip } else { rates.guess })
      history.push(if is_right { :right } else { :wrong })
      knows = knows or rng.chance(rates.learn)
    }

    all.push(history)
  }

  all
}
