// Every student's answers by skill, and what they show.
//
// A log takes students in any order, so recording is mostly a wait for memory. To keep that memory
// small, each student has a desk beside their name, with the end of the history that they began
// last, which is open. The cards for all their histories lie side by side on shelves.

import parallel
import ./advising { Evidence }
import ./filing { Archive, Card }
import ./fitting { Fit, FitOptions }
import ./grouping { Group, group_of, groups }
import ./lending { Label }
import ./model { Answer, Rates }
import ./packing { Census }
import ./practicing { Practice }
import ./roster { Roster }

const shelf_size = 8

// A loop over shelves fetches the answers for the one that's this far ahead.
const look_ahead = 8

const shelves_per_job = 512

// One student's cards for the skills of one unit.
type Shelf = [Card; shelf_size]

// A run of `shelf_size` skills. Only the students who have begun one of them have a shelf.
type Unit {
  shelves: List<Shelf> = [],
  owners: List<Group> = [],  // The group of each shelf's student.
  blanks: [Shelf; groups],   // The cards of a student who has no shelf.

  // A skill is stale if it has had new rates since its cards were worked out.
  is_stale: [Bool; shelf_size] = [false; shelf_size],
}

// A student's open history. Its card is on the shelf with this number.
type Desk { end: Size, skill: u32, shelf: u32 }

// Every student has a place for the numbers of their shelves in this many units. Any others are in
// a Map, so that a course with very many skills needs no memory for those that aren't begun.
const near_units = 8
const no_shelf = u32.max_value()

pub type Gradebook {
  pub readonly practice: List<Practice>,
  units: List<Unit>,
  archive: Archive,
  desks: Roster<Desk>,
  near_shelves: List<[u32; near_units]> = [],
  far_shelves: Map<(Size, Size), u32> = Map(),  // By student and unit.
}

pub fn Gradebook.new(skills: Size) -> Gradebook {
  typical = Practice(fitting.typical_rates)
  unit = Unit { blanks: [[Card.blank(typical.gains[0]); shelf_size]; groups] }
  Gradebook {
    practice: List.filled(skills, typical),
    units: List.filled(skills.ceil_div(shelf_size), unit),
    archive: Archive(),
    desks: Roster(),
  }
}

// In the order that they were first recorded.
pub fn Gradebook.students(self) -> read Set<Text> { @desks.names }

// Returns the student's number if it's quick to find.
pub inline fn Gradebook.quick_seat(self, student: Str) -> Size? { @desks.quick_number(student) }

pub inline fn Gradebook.open_skill(self, seat: Size) -> Size { @desks.at(seat).skill }

// Adds answers for the student's open skill, or returns false if that would take any more work.
pub inline fn Gradebook.record_at_desk(edit self, seat: Size, answers: [Answer]) -> Bool {
  spec desk = @desks.at(seat)
  spec unit = @units[desk.skill / shelf_size]
  spec label = Label { seat, skill: desk.skill, group: unit.owners[desk.shelf] }
  spec card = unit.shelves[desk.shelf][desk.skill % shelf_size]
  @archive.add_to_open(proof_only(label), proof_only(card), edit @desks.at(seat).end, answers)
}

// Returns the student's number. A student who is new begins with this skill open.
pub fn Gradebook.enroll(edit self, student: Str, skill: Size) -> Size {
  if @desks.number(student) is some(seat) { return seat }

  @near_shelves.push([no_shelf; near_units])
  shelf = @new_shelf(@near_shelves.size - 1, group_of(student), skill / shelf_size)
  @desks.add(student, @open(@near_shelves.size - 1, shelf, skill))
}

// Starts fetching what `record` is likely to need.
pub inline fn Gradebook.prefetch(self, seat: Size) { @near_shelves.prefetch(seat) }

pub inline fn Gradebook.record(edit self, seat: Size, skill: Size, answers: [Answer]) {
  // A student who moves on to the next skill closes their open history.
  desk = @desks.at(seat)
  if desk.skill + 1 == skill {
    @units[desk.skill / shelf_size].shelves[desk.shelf].prefetch(desk.skill % shelf_size)
    @archive.prefetch_open(desk.end)
  }

  if @open_skill(seat) != skill and @shelf(seat, skill / shelf_size) is some(shelf) {
    edit unit = @units[skill / shelf_size]
    edit card = unit.shelves[shelf][skill % shelf_size]
    if not card.is_blank() {
      group = unit.owners[shelf]
      @archive.add(Label { seat, skill, group }, edit card, answers, @practice[skill].gains[group])
      return
    }
  }

  @record_in_open(seat, skill, answers)
}

// The skill is the student's open one, or one that they haven't begun.
fn Gradebook.record_in_open(edit self, seat: Size, skill: Size, answers: [Answer]) {
  if @open_skill(seat) != skill { @begin(seat, skill) }
  if @record_at_desk(seat, answers) { return }

  edit desk = @desks.at(seat)
  edit unit = @units[skill / shelf_size]
  edit card = unit.shelves[desk.shelf][skill % shelf_size]
  label = Label { seat, skill, group: unit.owners[desk.shelf] }
  gains = @practice[skill].gains[label.group]
  @archive.settle(proof_only(label), edit card, desk.end, gains)
  @archive.add(label, edit card, answers, gains)
  desk.end = @archive.end(card)
}

// Closes the student's open history, and opens a new one for this skill.
fn Gradebook.begin(edit self, seat: Size, skill: Size) {
  Desk { end, skill: last, shelf: last_shelf } = @desks.at(seat)
  edit unit = @units[last / shelf_size]
  group = unit.owners[last_shelf]
  gains = @practice[last].gains[group]
  spec label = Label { seat, skill: last, group }
  @archive.close(proof_only(label), edit unit.shelves[last_shelf][last % shelf_size], end, gains)

  shelf = @shelf(seat, skill / shelf_size) else @new_shelf(seat, group, skill / shelf_size)
  desk = @open(seat, shelf, skill)
  @desks.at(seat) = desk
}

fn Gradebook.open(edit self, seat: Size, shelf: u32, skill: Size) -> Desk {
  label = Label { seat, skill, group: @units[skill / shelf_size].owners[shelf] }
  end = @archive.open(label, edit @units[skill / shelf_size].shelves[shelf][skill % shelf_size])
  Desk { end, skill: u32(skill), shelf }
}

inline fn Gradebook.shelf(self, seat: Size, unit: Size) -> u32? {
  number = @near_shelves[seat].get(unit) else return @far_shelves.get((seat, unit))
  if number == no_shelf { none } else { number }
}

fn Gradebook.new_shelf(edit self, seat: Size, group: Group, unit: Size) -> u32 {
  number = u32(@units[unit].shelves.size)
  @units[unit].shelves.push(@units[unit].blanks[group])
  @units[unit].owners.push(group)
  if unit < near_units {
    @near_shelves[seat][unit] = number
  } else {
    @far_shelves[(seat, unit)] = number
  }

  number
}

pub fn Gradebook.history(self, student: Str, skill: Size) -> [Answer] {
  seat = @desks.number(student) else return []
  shelf = @shelf(seat, skill / shelf_size) else return []
  card = @units[skill / shelf_size].shelves[shelf][skill % shelf_size]
  desk = @desks.at(seat)
  if desk.skill == skill { @archive.open_history(card, desk.end) } else { @archive.history(card) }
}

// What each of a student's histories shows, in order of skill.
pub fn Gradebook.evidence(self, student: Str) -> List<Evidence> {
  seat = @desks.number(student)
  if seat is some(number) {
    for unit, shelf in @near_shelves[number] {
      if shelf != no_shelf { @units[unit].shelves.prefetch(shelf) }
    }
  }

  group = group_of(student)
  var all = List<Evidence>()
  all.reserve_exact(@units.size * shelf_size)
  for number, unit in @units {
    shelf = if seat is some(own) { @shelf(own, number) } else { none }
    cards = if shelf is some(own) { unit.shelves[own] } else { unit.blanks[group] }
    for card in cards { all.push(@archive.evidence(card)) }
  }

  all.truncate(@practice.size)
  if seat is some(number) {
    Desk { end, skill, shelf } = @desks.at(number)
    card = @units[skill / shelf_size].shelves[shelf][skill % shelf_size]
    spec label = Label { seat: number, skill, group }
    all[skill] = @archive.open_evidence(proof_only(label), card, end, @practice[skill].gains[group])
  }

  for number, unit in @units {
    if unit.is_stale == [false; shelf_size] { continue }
    for slot, is_stale in unit.is_stale {
      skill = number * shelf_size + slot
      if is_stale {
        all[skill] = Evidence(@practice[skill].gains[group], @history(student, skill))
      }
    }
  }

  all
}

// This takes no time for each student, since it leaves their cards stale until the next fit.
pub fn Gradebook.set_rates(edit self, skill: Size, rates: Rates) {
  @practice[skill] = Practice(rates)
  edit unit = @units[skill / shelf_size]
  unit.renew_blanks(skill % shelf_size, @practice[skill])
  unit.is_stale[skill % shelf_size] = not unit.shelves.is_empty()
}

fn Unit.renew_blanks(edit self, slot: Size, practice: Practice) {
  for group, gains in practice.gains { @blanks[group][slot] = Card.blank(gains) }
}

// Fits every skill, and returns the fits to all of its students' answers.
pub fn Gradebook.fit(edit self, options: FitOptions) -> List<Fit> {
  for seat in 0..@near_shelves.size {
    Desk { end, skill, shelf } = @desks.at(seat)
    edit unit = @units[skill / shelf_size]
    gains = @practice[skill].gains[unit.owners[shelf]]
    spec label = Label { seat, skill, group: unit.owners[shelf] }
    @archive.settle(proof_only(label), edit unit.shelves[shelf][skill % shelf_size], end, gains)
  }

  refits = parallel.filled_by(@practice.size, skill => practicing.refit(@census(skill), options))
  @practice = refits.map(refit => refit.practice)
  @archive.retrace_long(@practice)
  for number, edit unit in @units {
    unit.retrace(@archive, @practice.chunk_up_to(number, shelf_size))
  }

  refits.map(refit => refit.overall)
}

fn Gradebook.census(self, skill: Size) -> Census {
  unit = @units[skill / shelf_size]
  slot = skill % shelf_size
  var census = Census()
  for number, shelf in unit.shelves {
    if unit.shelves.get(number + 2 * look_ahead) is some(far) { far.prefetch(slot) }
    if unit.shelves.get(number + look_ahead) is some(near) { @archive.prefetch(near[slot]) }
    census.add(unit.owners[number], @archive.history(shelf[slot]))
  }

  census
}

// Works out every card again, at its skill's new rates.
fn Unit.retrace(edit self, archive: Archive, skills: [Practice]) {
  for slot, practice in skills { @renew_blanks(slot, practice) }
  @is_stale = [false; shelf_size]

  (count, owners) = (@shelves.size, @owners[..])
  bounds =
    List.filled_by(count.ceil_div(shelves_per_job) + 1, job => min(job * shelves_per_job, count))
  parallel.parts(edit @shelves, bounds, (job, edit shelves) => {
    for number in 0..shelves.size {
      if shelves.get(number + 1) is some(next) {
        for card in next { archive.prefetch(card) }
      }

      group = owners[bounds[job] + number]
      for slot, practice in skills {
        archive.retrace(edit shelves[number][slot], practice.gains[group])
      }
    }
  })
}

// Whether each history has one card and a place of its own, which is what `record` relies on.
pub spec fn Gradebook.is_sound(self) -> Bool {
  students = @near_shelves.size
  if students != @desks.names.size { return false }
  if @units.size != @practice.size.ceil_div(shelf_size) { return false }
  if @far_shelves.any(((seat, _), _) => seat >= students) { return false }

  for number, unit in @units {
    var owned = List<Int>()
    for seat in 0..students {
      if @shelf(seat, number) is some(shelf) { owned.push(shelf) }
    }

    if owned.sorted() != List.filled_by(unit.shelves.size, shelf => shelf) { return false }
    if unit.owners.size != unit.shelves.size { return false }
    if unit.blanks.any(shelf => shelf.any(card => not card.is_blank())) { return false }
  }

  every seat in 0..students { @is_sound_desk(seat) }
}

spec fn Gradebook.is_sound_desk(self, seat: Size) -> Bool {
  Desk { end, skill, shelf } = @desks.at(seat)
  skill < @practice.size and @shelf(seat, skill / shelf_size) == shelf
}
