// Which skills depend on which, and so which ones a student is ready to practice.

import graph

pub data Skill { name: Text, needs: List<Text> = [] }

pub data UnknownSkill { name: Text }
pub data DuplicateSkill { name: Text }

// Each of these skills needs the next, and the last needs the first.
pub data PrerequisiteCycle { skills: List<Text> }

UnknownSkill is Shown {
  fn text(self) -> Text { "the course has no skill named \"{@name}\"" }
}

DuplicateSkill is Shown {
  fn text(self) -> Text { "the skill \"{@name}\" is listed twice" }
}

PrerequisiteCycle is Shown {
  fn text(self) -> Text { "the prerequisites form a cycle: {@skills.join(", ")}" }
}

// A skill that isn't mastered is ready once everything beneath it is, and locked until then.
pub type Status = locked | ready | mastered

// The skills, numbered so that each comes after those that it needs.
pub type Syllabus { pub readonly names: Set<Text>, pub readonly needs: List<List<Int>> }
  where needs.size == names.size and every skill, list in needs {
    every need in list { 0 <= need < skill }
  }

pub fn Syllabus.new(skills: [Skill]) -> Syllabus {
  claim if succeeds { result.follows(skills) }

  var listed = Set<Text>(), edges = List<(Text, Text)>()
  for at, skill in skills {
    invariant listed.size == at and every i in 0..at { listed.key_at(i) == skills[i].name }

    if not listed.add(skill.name) { fail DuplicateSkill { name: skill.name } }
  }

  for skill in skills {
    for need in skill.needs {
      if not listed.has(need) { fail UnknownSkill { name: need } }
      edges.push((skill.name, need))
    }
  }

  names = match graph.dependency_order(listed.keys(), edges) {
    :sorted(order) => Set.of(order)
    :cycle(cycle) => fail PrerequisiteCycle { skills: cycle }
  }

  if not names.has_all(listed) { panic("sorting keeps every skill") }

  needs = List.filled_by(names.size, number => {
    numbers_in(names, skills[number_in(listed, names.key_at(number))].needs)
  })

  Syllabus { names, needs }
}

// Whether this has just the listed skills, and each one needs just what the list says.
pub spec fn Syllabus.follows(self, skills: [Skill]) -> Bool {
  (every name in @names {
    any skill in skills { skill.name == name }
  })
    and every skill in skills {
      @names.position(skill.name) is some(number)
        and are_numbers_of(@names, @needs[number], skill.needs)
    }
}

spec fn are_numbers_of(names: Set<Text>, numbers: [Int], wanted: [Text]) -> Bool {
  numbers.size == wanted.size and every at, name in wanted { names.position(name) == numbers[at] }
}

fn numbers_in(names: Set<Text>, wanted: [Text]) -> List<Int> {
  claim are_numbers_of(names, result, wanted)

  wanted.map(name => number_in(names, name))
}

fn number_in(names: Set<Text>, name: Str) -> Int {
  names.position(name) else panic("sorting keeps every skill")
}

pub fn Syllabus.number(self, name: Str) -> Int {
  @names.position(name) else fail UnknownSkill { name }
}

// Whether the skill's prerequisites are mastered, and theirs, all the way down.
pub spec fn Syllabus.is_unlocked(self, is_mastered: [Bool], skill: Int) -> Bool {
  require is_mastered.size == @needs.size, 0 <= skill < @needs.size
  decreases skill

  every need in @needs[skill] { is_mastered[need] and @is_unlocked(is_mastered, need) }
}
