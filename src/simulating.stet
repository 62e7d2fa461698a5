// Makes up answers whose true rates are known. Only the tests and the benchmark use this.

import random { Rng }
import ./model { Answer, Rates }

pub fn drawn_answer(edit rng: Rng, chance_right: F64) -> Answer {
  if rng.chance(chance_right) { :right } else { :wrong }
}

pub fn drawn_answers(edit rng: Rng, count: Size, chance_right: F64) -> List<Answer> {
  List.filled_by(count, _ => drawn_answer(edit rng, chance_right))
}

// Histories of 1 to `longest` answers, from students who behave just as the model says.
pub fn histories(edit rng: Rng, rates: Rates, students: Size, longest: Size) -> List<List<Answer>> {
  var all = List<List<Answer>>()
  for _ in 0..students {
    var history = List<Answer>(), knows = rng.chance(rates.prior)
    for _ in 0..1 + rng.below(longest) {
      history.push(drawn_answer(edit rng, if knows { 1.0 - rates.slip } else { rates.guess }))
      knows = knows or rng.chance(rates.learn)
    }

    all.push(history)
  }

  all
}
