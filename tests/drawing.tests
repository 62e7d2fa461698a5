// What the tests of a whole course draw their inputs from.

import mastery { Skill }
import random { Rng }

pub type AtMost<T: Owned, limit> = List<T> where it.size <= limit

// There are few of each, so that calls often meet. The topics are the skills of `arithmetic`.
pub type Student = ann | bo | cy
pub type Topic = count | add | multiply

// A call that has no day. Each test says how many answers it may have, by the type that it gives.
// `plain.rates_from` turns the bytes into rates.
pub type Action<Answers: Owned> = record(Student, Topic, Answers) | set_rates(Topic, [u8; 4]) | fit

// Skills named s0, s1 and so on. Each needs some of those before it, and may name one twice.
pub fn drawn_skills(edit rng: Rng, count: Size, most_needs: Size) -> List<Skill> {
  List.filled_by(count, number => Skill {
    name: "s{number}",
    needs: List.filled_by(rng.below(min(number, most_needs) + 1), _ => "s{rng.below(number)}"),
  })
}
