import ./advising { Bar, Evidence }
import ./fitting { typical_rates }

// Each skill's status, for a student who has mastered the flagged ones.
fn Syllabus.statuses(self, is_mastered: [Bool]) -> List<Status> {
  evidence = is_mastered.map(flag => Evidence { chance: 1.0, answers: 1, right_answers: Int(flag) })
  rates = List.filled(evidence.size, typical_rates)
  advising.standings(self, Bar {}, rates, evidence).map(standing => standing.status)
}

fn skill(name: Str, needs: Str = "") -> Skill {
  Skill { name, needs: needs.words().map(word => "{word}") }
}

test "skills keep their order, except that prerequisites move ahead" {
  expect Syllabus([skill("c"), skill("a", "c"), skill("b")]).names.keys() == ["c", "a", "b"]
  expect Syllabus([skill("a", "c"), skill("b"), skill("c")]).names.keys() == ["c", "a", "b"]
  expect Syllabus([skill("a", "c b"), skill("b"), skill("c")]).names.keys() == ["c", "b", "a"]
  expect Syllabus([]).statuses([]).is_empty()
}

test "a course that nobody could finish is refused" {
  expect Syllabus([skill("a"), skill("a")]) fails DuplicateSkill { name: "a" }
  expect Syllabus([skill("a", "z")]) fails UnknownSkill { name: "z" }
  expect Syllabus([skill("a", "a")]) fails PrerequisiteCycle { skills: ["a"] }
  expect Syllabus([skill("a", "b"), skill("b", "c"), skill("c", "b")]) fails PrerequisiteCycle {
    skills: ["b", "c"],
  }
}

test "mastering a prerequisite out of turn doesn't unlock what's above it" {
  chain = Syllabus([skill("a"), skill("b", "a a"), skill("c", "b")])
  expect chain.statuses([false, true, false]) == [:ready, :mastered, :locked]
  expect chain.statuses([true, true, false]) == [:mastered, :mastered, :ready]
}

type Node = Int where 0 <= it < 5

test "statuses agree with a table of all that each skill rests on" (
  needs: [[Node?; 2]; 5],
  known: [Bool; 5],
  is_acyclic: Bool,
) {
  var skills = List<Skill>(), rests_on = [[false; 5]; 5]
  for a in 0..5 {
    skills.push(skill("{a}"))
    for need in needs[a] {
      b = need else continue

      // Most random graphs have a cycle, so half the time only edges that go one way are kept.
      if is_acyclic and b <= a { continue }
      skills[a].needs.push("{b}")
      rests_on[a][b] = true
    }
  }

  for via in 0..5 {
    for a in 0..5 {
      for b in 0..5 {
        rests_on[a][b] = rests_on[a][b] or (rests_on[a][via] and rests_on[via][b])
      }
    }
  }

  nodes = [0, 1, 2, 3, 4]
  if nodes.any(a => rests_on[a][a]) {
    expect Syllabus(skills) fails PrerequisiteCycle { .. }
    return
  }

  syllabus = Syllabus(skills)
  var is_mastered = [false; 5]
  for a in nodes { is_mastered[syllabus.number("{a}")] = known[a] }

  statuses = syllabus.statuses(is_mastered)
  for a in nodes {
    is_blocked = nodes.any(b => rests_on[a][b] and not known[b])
    wanted: Status = if known[a] { :mastered } else if is_blocked { :locked } else { :ready }
    expect statuses[syllabus.number("{a}")] == wanted
  }
}
