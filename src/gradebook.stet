// Every student's answers, by the student's number and the skill's, and what they show.
//
// A log takes students in any order, so recording is mostly a wait for memory. To keep that memory
// small, each student has a desk, which holds the history that they last added to. Their other
// histories are filed, with cards that lie side by side on shelves.

import parallel
import ./advising { Evidence }
import ./filing { Card, File, Sheet, max_short }
import ./fitting { Fit, FitOptions }
import ./model { Answer, Rates }
import ./packing { Census }
import ./practicing { Group, Practice, groups }

const shelf_size = 8

// One student's cards for the skills of one unit.
type Shelf = [Card; shelf_size]

// A run of `shelf_size` skills. Only the students who have begun one of them have a shelf.
type Unit {
  files: [File; shelf_size],
  shelves: List<Shelf> = [],
  owners: List<Group> = [],  // The group of each shelf's student.
  blanks: [Shelf; groups],   // The cards of a student who has no shelf.

  // A skill is stale if it has had new rates since its cards were worked out.
  is_stale: [Bool; shelf_size] = [false; shelf_size],
}

// A short history is on the sheet, and `place` is the number of its card's shelf. A long one stays
// in its file, and `place` is its number there.
type Desk { skill: u32, place: u32, is_long: Bool, group: Group, sheet: Sheet }

type ShelfAt { unit: u32, number: u32 }

pub type Gradebook {
  pub readonly practice: List<Practice>,
  units: List<Unit>,
  desks: List<Desk> = [],
  shelves_of: List<List<ShelfAt>> = [],  // Each student's shelves, in order of unit.
}

pub fn Gradebook.new(skills: Size) -> Gradebook {
  typical = Practice(fitting.typical_rates)
  unit = Unit {
    files: [File(); shelf_size],
    blanks: [[Card.blank(typical.gains[0]); shelf_size]; groups],
  }

  Gradebook {
    practice: List.filled(skills, typical),
    units: List.filled(skills.ceil_div(shelf_size), unit),
  }
}

// Adds a student, who takes the next number, and begins with this skill on their desk.
pub fn Gradebook.enroll(edit self, group: Group, skill: Size) {
  student = @desks.size
  @desks.push(Desk { skill: u32(skill), place: 0, is_long: false, group, sheet: Sheet {} })
  @shelves_of.push([])
  @desks[student].place = @shelf_or_new(student, skill / shelf_size)
}

// The skill that the student last recorded answers for.
pub inline fn Gradebook.last_skill(self, student: Size) -> Size { @desks[student].skill }

// Adds answers for that skill if they fit on the student's sheet, and otherwise returns false.
pub inline fn Gradebook.add_at_desk(edit self, student: Size, answers: [Answer]) -> Bool {
  edit desk = @desks[student]
  not desk.is_long and desk.sheet.add(answers)
}

pub fn Gradebook.record(edit self, student: Size, skill: Size, answers: [Answer]) {
  if @last_skill(student) != skill { @turn_to(student, skill) }
  if @add_at_desk(student, answers) { return }

  edit desk = @desks[student]
  gains = @practice[skill].gains[desk.group]
  edit unit = @units[skill / shelf_size]
  slot = skill % shelf_size
  if not desk.is_long {
    desk.place = unit.files[slot].put_long(edit unit.shelves[desk.place][slot], desk.sheet, gains)
    desk.is_long = true
  }

  unit.files[slot].add_to_long(desk.place, answers, gains)
}

// Files what's on the student's desk, and takes out their history for this skill.
fn Gradebook.turn_to(edit self, student: Size, skill: Size) {
  desk = copy @desks[student]
  last = Int(desk.skill)
  is_same_shelf = not desk.is_long and last / shelf_size == skill / shelf_size
  shelf = if is_same_shelf { desk.place } else { @shelf_or_new(student, skill / shelf_size) }

  edit unit = @units[skill / shelf_size]
  edit card = unit.shelves[shelf][skill % shelf_size]
  @desks[student] = if card.long_number() is some(place) {
    Desk { ..desk, skill: u32(skill), place, is_long: true }
  } else {
    sheet = unit.files[skill % shelf_size].take_out(edit card)
    Desk { ..desk, skill: u32(skill), place: shelf, is_long: false, sheet }
  }

  if not desk.is_long {
    edit last_unit = @units[last / shelf_size]
    slot = last % shelf_size
    gains = @practice[last].gains[desk.group]
    last_unit.files[slot].put(edit last_unit.shelves[desk.place][slot], desk.sheet, gains)
  }
}

fn Gradebook.shelf(self, student: Size, unit: Size) -> u32? {
  shelves = @shelves_of[student]
  found = try shelves.get(shelves.partition_point(shelf => shelf.unit < unit))
  if found.unit == unit { found.number } else { none }
}

fn Gradebook.shelf_or_new(edit self, student: Size, unit: Size) -> u32 {
  if @shelf(student, unit) is some(number) { return number }

  group = @desks[student].group
  number = u32(@units[unit].shelves.size)
  @units[unit].shelves.push(@units[unit].blanks[group])
  @units[unit].owners.push(group)

  edit shelves = @shelves_of[student]
  shelves.insert(shelves.partition_point(shelf => shelf.unit < unit), ShelfAt {
    unit: u32(unit),
    number,
  })

  number
}

pub fn Gradebook.history(self, student: Size, skill: Size) -> [Answer] {
  desk = @desks[student]
  if desk.skill == skill and not desk.is_long { return desk.sheet.answers() }

  shelf = @shelf(student, skill / shelf_size) else return []
  unit = @units[skill / shelf_size]
  unit.files[skill % shelf_size].history(unit.shelves[shelf][skill % shelf_size])
}

// What each of a student's histories shows, in order of skill. If `student` is none, it's for a
// beginner in this group.
pub fn Gradebook.evidence(self, student: Size?, group: Group) -> List<Evidence> {
  shelves: [ShelfAt] = if student is some(number) { @shelves_of[number] } else { [] }
  var all = List<Evidence>(), next = 0
  all.reserve_exact(@practice.size)
  for number, unit in @units {
    has_shelf = next < shelves.size and shelves[next].unit == number
    cards = if has_shelf { unit.shelves[shelves[next].number] } else { unit.blanks[group] }
    next += Int(has_shelf)
    for slot in 0..min(shelf_size, @practice.size - number * shelf_size) {
      file = unit.files[slot]
      all.push(
        if unit.is_stale[slot] {
          Evidence(@practice[all.size].gains[group], file.history(cards[slot]))
        } else {
          file.evidence(cards[slot])
        }
      )
    }
  }

  if student is some(number) and not @desks[number].is_long {
    desk = @desks[number]
    all[desk.skill] = Evidence(@practice[desk.skill].gains[group], desk.sheet.answers())
  }

  all
}

// This takes no time for each student, since it leaves their cards stale until the next fit.
pub fn Gradebook.set_rates(edit self, skill: Size, rates: Rates) {
  @practice[skill] = Practice(rates)
  edit unit = @units[skill / shelf_size]
  unit.is_stale[skill % shelf_size] = true
  if unit.shelves.is_empty() { unit.retrace(skill % shelf_size, @practice[skill]) }
}

// Fits every skill, and returns the fits to all of its students' answers.
pub fn Gradebook.fit(edit self, options: FitOptions) -> List<Fit> {
  var at_desks = List.filled(@practice.size, List<u32>())
  for student, desk in @desks {
    if not desk.is_long { at_desks[desk.skill].push(u32(student)) }
  }

  refits = parallel.filled_by(@practice.size, skill => {
    practicing.refit(@census(skill, at_desks[skill]), options)
  })

  @practice = refits.map(refit => refit.practice)
  practice = @practice
  @units.parallel_each((number, edit unit) => {
    for slot, own in practice.chunk_up_to(number, shelf_size) { unit.retrace(slot, own) }
  })

  refits.map(refit => refit.overall)
}

// All the histories for a skill, given the students who have it on their sheets.
fn Gradebook.census(self, skill: Size, at_desks: [u32]) -> Census {
  unit = @units[skill / shelf_size]
  slot = skill % shelf_size
  var census = Census()
  for number, shelf in unit.shelves {
    census.add(unit.owners[number], unit.files[slot].history(shelf[slot]))
  }

  for student in at_desks {
    census.add(@desks[student].group, @desks[student].sheet.answers())
  }

  census
}

fn Unit.retrace(edit self, slot: Size, practice: Practice) {
  for group, gains in practice.gains { @blanks[group][slot] = Card.blank(gains) }
  for number in 0..@shelves.size {
    @files[slot].retrace(edit @shelves[number][slot], practice.gains[@owners[number]])
  }

  @is_stale[slot] = false
}
