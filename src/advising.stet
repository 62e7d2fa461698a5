// Decides when practice on a skill can stop, and what to practice next.

import ./model { Answer, Gains, Rates, rights_in }
import ./prerequisites { Status, Syllabus }
import ./tracing

// What it takes to have mastered a skill.
pub data Bar {
  chance: F64 = 0.95,

  // If a skill's prior or learning rate is high, the chance alone can pass a student who has never
  // once been right. With 0 here, the chance alone decides.
  right_answers: Size = 1,
} where 0.0 < chance < 1.0

// This is far more than rounding can move the chance that wrong answers lead to.
const rounding_margin = 1e-9

// A run of wrong answers leads to a chance of learn * (1 - guess) / (1 - guess - slip), or 1 if
// that's less. Where that reaches the bar, the chance passes anyone who goes on for long enough.
// Then a student is taken to be guessing if their share of right answers is nearer to a guesser's
// than to that of someone who knows.
pub inline fn Bar.suspects_guessing(self, rates: Rates, answers: Int, rights: Int) -> Bool {
  Rates { prior: _, learn, guess, slip } = rates
  passes_anyone = learn * (1.0 - guess) >= (@chance - rounding_margin) * (1.0 - guess - slip)
  halfway = (guess + (1.0 - slip)) / 2.0
  @right_answers > 0 and passes_anyone and F64(rights) < halfway * F64(answers)
}

// What one history shows.
pub data Evidence { chance: F64, answers: Int, right_answers: Int }

// Whether this is what tracing the whole history gives.
pub spec fn Evidence.is_from(self, gains: Gains, history: [Answer]) -> Bool {
  @answers == history.size
    and history.size <= tracing.max_level
    and @right_answers == rights_in(history)
    and identical(@chance, tracing.traced_chance(gains, history))
}

pub fn Evidence.new(gains: Gains, history: [Answer]) -> Evidence {
  claim result.is_from(gains, history)

  Evidence {
    chance: tracing.chance_after(gains, history),
    answers: history.size,
    right_answers: history.count(answer => answer is :right),
  }
}

pub fn Evidence.meets(self, bar: Bar, rates: Rates) -> Bool {
  is_suspect = bar.suspects_guessing(rates, @answers, @right_answers)
  (@chance >= bar.chance) & (@right_answers >= bar.right_answers) & (not is_suspect)
}

// Where a student stands on one skill. `chance` is their chance of having mastered it.
pub data Standing { skill: Text, chance: F64, answers: Int, status: Status }

// `rates` and `evidence` have an item for each skill, in the syllabus's order, as does the result.
pub inline fn standings(
  syllabus: Syllabus,
  bar: Bar,
  rates: [Rates],
  evidence: [Evidence],
) -> List<Standing> {
  require evidence.size == syllabus.needs.size, rates.size == evidence.size

  spec met = range_list(0, evidence.size).map(skill => evidence[skill].meets(bar, rates[skill]))

  claim result.size == evidence.size
  claim every skill, standing in result {
    (standing.status is :mastered) == evidence[skill].meets(bar, rates[skill])
  }

  claim every skill, standing in result {
    (standing.status is :ready) == (not met[skill] and syllabus.is_unlocked(met, skill))
  }

  claim every skill, standing in result {
    standing.skill == syllabus.names.key_at(skill)
      and identical(standing.chance, evidence[skill].chance)
      and standing.answers == evidence[skill].answers
  }

  claim respects_prerequisites(syllabus, result)
  claim has_no_dead_end(result)

  proof first_gap_is_unlocked(syllabus, met)

  // A skill is solid if it's mastered, and so is everything beneath it.
  var all = List<Standing>(), is_solid = List.filled(evidence.size, false)
  all.reserve_exact(evidence.size)
  for skill, item in evidence {
    invariant every i in 0..skill { is_solid[i] == (met[i] and syllabus.is_unlocked(met, i)) }

    is_unlocked = are_all_set(is_solid, syllabus.needs[skill])

    is_mastered = item.meets(bar, rates[skill])
    is_solid[skill] = is_mastered & is_unlocked
    all.push(Standing {
      skill: syllabus.names.key_at(skill),
      chance: item.chance,
      answers: item.answers,
      status: status_of(is_mastered, is_unlocked),
    })
  }

  all
}

// Unlike `all`, this doesn't stop early, which would be hard to predict.
fn are_all_set(flags: [Bool], places: [Int]) -> Bool {
  claim result == every place in places { flags[place] }

  var is_set = true
  for place in places { is_set &= flags[place] }
  is_set
}

// This looks the status up, because a branch would be hard to predict.
fn status_of(is_mastered: Bool, is_unlocked: Bool) -> Status {
  [Status.locked, :ready, :mastered, :mastered][2 * Int(is_mastered) + Int(is_unlocked)]
}

// Picks the ready skill that's closest to being mastered, and the first of those if there's a tie.
// It passes over any that are set aside.
pub fn choose(standings: [Standing], is_set_aside: pure fn(Int) -> Bool) -> Int? {
  claim if result is some(skill) {
    0 <= skill < standings.size and standings[skill].status is :ready and not is_set_aside(skill)
  } else {
    every skill, standing in standings { standing.status is not :ready or is_set_aside(skill) }
  }

  claim if result is some(skill) and every standing in standings { standing.chance >= 0.0 } {
    is_closest(standings, is_set_aside, skill)
  }

  // There's only one branch, and it's seldom taken.
  var best: Int? = none, top = 0.0
  for skill, standing in standings {
    invariant if best is some(leader) {
      0 <= leader < skill and identical(top, standings[leader].chance)
    } else {
      every at in 0..skill { standings[at].status is not :ready or is_set_aside(at) }
    }

    is_offered = (standing.status is :ready) & (not is_set_aside(skill))
    if is_offered & ((best is none) | (standing.chance > top)) {
      (best, top) = (skill, standing.chance)
    }
  }

  best
}

// Of the ready skills that aren't set aside, none has a higher chance than this one, and no earlier
// one ties with it.
pub spec fn is_closest(standings: [Standing], is_set_aside: fn(Int) -> Bool, skill: Int) -> Bool {
  0 <= skill < standings.size and every other, standing in standings {
    if standing.status is :ready and not is_set_aside(other) {
      standing.chance <= standings[skill].chance
        and (other >= skill or standing.chance < standings[skill].chance)
    }
  }
}

// No skill is ready while one that it needs isn't mastered.
pub spec fn respects_prerequisites(syllabus: Syllabus, standings: [Standing]) -> Bool {
  standings.size == syllabus.needs.size and every skill, standing in standings {
    if standing.status is :ready {
      every need in syllabus.needs[skill] { standings[need].status is :mastered }
    }
  }
}

// A student who hasn't mastered everything has something to practice.
pub spec fn has_no_dead_end(standings: [Standing]) -> Bool {
  (every standing in standings { standing.status is :mastered })
    or any standing in standings { standing.status is :ready }
}

pub proof fn first_gap_is_unlocked(syllabus: Syllabus, is_mastered: [Bool]) {
  require is_mastered.size == syllabus.needs.size

  claim if is_mastered.find(false) is some(gap) { syllabus.is_unlocked(is_mastered, gap) }

  if is_mastered.find(false) is some(gap) { unlocked_up_to(syllabus, is_mastered, gap) }
}

pub proof fn unlocked_up_to(syllabus: Syllabus, is_mastered: [Bool], last: Int) {
  require is_mastered.size == syllabus.needs.size, 0 <= last < is_mastered.size
  require every skill in 0..last { is_mastered[skill] }

  claim every skill in 0..=last { syllabus.is_unlocked(is_mastered, skill) }

  if last > 0 { unlocked_up_to(syllabus, is_mastered, last - 1) }
}

// Mastering more skills never locks one, among the first `count`.
pub proof fn mastery_never_locks(syllabus: Syllabus, more: [Bool], fewer: [Bool], count: Size) {
  require more.size == syllabus.needs.size, fewer.size == more.size, count <= more.size
  require every skill, is_mastered in fewer { not is_mastered or more[skill] }

  claim every skill in 0..count {
    if syllabus.is_unlocked(fewer, skill) { syllabus.is_unlocked(more, skill) }
  }

  if count > 0 { mastery_never_locks(syllabus, more, fewer, count - 1) }
}
