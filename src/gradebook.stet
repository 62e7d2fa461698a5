// Every student's answers by skill, and what they show.
//
// A log takes students in any order, so recording is mostly a wait for memory. To keep that memory
// small, each student has a desk beside their name, with the end of the history that they began
// last, which is open. The cards for all their histories lie side by side on shelves.

import parallel
import ./advising { Evidence }
import ./filing { Archive }
import ./fitting { Fit, FitOptions }
import ./grouping { Group, group_of }
import ./lending { Label }
import ./model { Answer, Rates }
import ./packing { Census }
import ./practicing { Practice }
import ./roster { Roster }
import ./shelving { Shelving, shelf_size }

// A loop over shelves fetches the answers for the one that's this far ahead.
const look_ahead = 8

// A student's open history. Its card is on the shelf with this number.
type Desk { end: Size, skill: u32, shelf: u32 }

pub type Gradebook {
  pub readonly practice: List<Practice>,
  shelving: Shelving,
  archive: Archive,
  desks: Roster<Desk>,
  stale: Set<Size>,  // The skills that have had new rates since their cards were worked out.
}

pub fn Gradebook.new(skills: Size) -> Gradebook {
  typical = Practice(fitting.typical_rates)
  Gradebook {
    practice: List.filled(skills, typical),
    shelving: Shelving(skills, typical.gains[0]),
    archive: Archive(),
    desks: Roster(),
    stale: Set(),
  }
}

// In the order that they were first recorded.
pub fn Gradebook.students(self) -> read Set<Text> { @desks.names }

spec fn label_of(shelving: Shelving, seat: Int, skill: Int) -> Label {
  require shelving.has(seat, skill)

  Label { seat, skill, group: shelving.seat_groups[seat] }
}

// Returns the student's number if it's quick to find.
pub inline fn Gradebook.quick_seat(self, student: Str) -> Size? { @desks.quick_number(student) }

pub inline fn Gradebook.open_skill(self, seat: Size) -> Size { @desks.at(seat).skill }

// Adds answers for the student's open skill, or returns false if that would take any more work.
pub inline fn Gradebook.record_at_desk(edit self, seat: Size, answers: [Answer]) -> Bool {
  spec label = label_of(@shelving, seat, @open_skill(seat))
  spec card = @shelving.card(seat, label.skill)
  @archive.add_to_open(proof_only(label), proof_only(card), edit @desks.at(seat).end, answers)
}

// Returns the student's number. A student who is new begins with this skill open.
pub fn Gradebook.enroll(edit self, student: Str, skill: Size) -> Size {
  if @desks.number(student) is some(seat) { return seat }

  label = Label { seat: @desks.names.size, skill, group: group_of(student) }
  @shelving.add_student(proof_only(label.group))
  @desks.add(student, open(edit @shelving, edit @archive, label))
}

// Opens a history for a skill that the student hasn't begun.
fn open(edit shelving: Shelving, edit archive: Archive, label: Label) -> Desk {
  Label { seat, skill, group } = label
  shelf = shelving.shelf(seat, skill / shelf_size) else shelving.add_shelf(seat, group, skill)
  var card = shelving.get(shelf, skill)
  end = archive.open(label, edit card)
  shelving.put(proof_only(seat), shelf, skill, card)
  Desk { end, skill: u32(skill), shelf }
}

// Starts fetching what `record` is likely to need.
pub inline fn Gradebook.prefetch(self, seat: Size) { @shelving.prefetch_numbers(seat) }

pub inline fn Gradebook.record(edit self, seat: Size, skill: Size, answers: [Answer]) {
  // A student who moves on to the next skill closes their open history.
  desk = @desks.at(seat)
  if desk.skill + 1 == skill {
    @shelving.prefetch_card(desk.shelf, desk.skill)
    @archive.prefetch_open(desk.end)
  }

  if @open_skill(seat) != skill and @shelving.shelf(seat, skill / shelf_size) is some(shelf) {
    var card = @shelving.get(shelf, skill)
    if not card.is_blank() {
      group = @shelving.owner(shelf, skill)
      @archive.add(Label { seat, skill, group }, edit card, answers, @practice[skill].gains[group])
      @shelving.put(proof_only(seat), shelf, skill, card)
      return
    }
  }

  @record_in_open(seat, skill, answers)
}

// The skill is the student's open one, or one that they haven't begun.
fn Gradebook.record_in_open(edit self, seat: Size, skill: Size, answers: [Answer]) {
  if @open_skill(seat) != skill { @begin(seat, skill) }
  if @record_at_desk(seat, answers) { return }

  @settle(seat)
  shelf = @desks.at(seat).shelf
  group = @shelving.owner(shelf, skill)
  var card = @shelving.get(shelf, skill)
  @archive.add(Label { seat, skill, group }, edit card, answers, @practice[skill].gains[group])
  @shelving.put(proof_only(seat), shelf, skill, card)
  @desks.at(seat).end = @archive.end(card)
}

// Brings the card of the student's open history up to date.
inline fn Gradebook.settle(edit self, seat: Size) {
  Desk { end, skill, shelf } = @desks.at(seat)
  var card = @shelving.get(shelf, skill)
  gains = @practice[skill].gains[@shelving.owner(shelf, skill)]
  @archive.settle(proof_only(label_of(@shelving, seat, skill)), edit card, end, gains)
  @shelving.put(proof_only(seat), shelf, skill, card)
}

// Closes the student's open history, and opens a new one for this skill.
fn Gradebook.begin(edit self, seat: Size, skill: Size) {
  Desk { end, skill: last, shelf } = @desks.at(seat)
  group = @shelving.owner(shelf, last)
  var card = @shelving.get(shelf, last)
  spec label = Label { seat, skill: last, group }
  @archive.close(proof_only(label), edit card, end, @practice[last].gains[group])
  @shelving.put(proof_only(seat), shelf, last, card)

  desk = open(edit @shelving, edit @archive, Label { seat, skill, group })
  @desks.at(seat) = desk
}

pub fn Gradebook.history(self, student: Str, skill: Size) -> [Answer] {
  seat = @desks.number(student) else return []
  shelf = @shelving.shelf(seat, skill / shelf_size) else return []
  card = @shelving.get(shelf, skill)
  desk = @desks.at(seat)
  if desk.skill == skill { @archive.open_history(card, desk.end) } else { @archive.history(card) }
}

// What each of a student's histories shows, in order of skill.
pub fn Gradebook.evidence(self, student: Str) -> List<Evidence> {
  seat = @desks.number(student)
  if seat is some(number) { @shelving.prefetch_shelves(number) }

  group = group_of(student)
  var all = @read_cards(seat, group)
  if seat is some(number) {
    Desk { end, skill, shelf } = @desks.at(number)
    spec label = Label { seat: number, skill, group }
    card = @shelving.get(shelf, skill)
    all[skill] = @archive.open_evidence(proof_only(label), card, end, @practice[skill].gains[group])
  }

  for skill in @stale {
    all[skill] = Evidence(@practice[skill].gains[group], @history(student, skill))
  }

  all
}

// What the student's cards say, which is out of date for a skill that's open or stale.
inline fn Gradebook.read_cards(self, seat: Size?, group: Group) -> List<Evidence> {
  var all = List<Evidence>()
  all.reserve_exact(@shelving.units.size * shelf_size)
  for unit in 0..@shelving.units.size {
    for card in @shelving.cards(seat, group, unit) { all.push(@archive.evidence(card)) }
  }

  all.truncate(@practice.size)
  all
}

// This takes no time for each student, since it leaves their cards stale until the next fit.
pub fn Gradebook.set_rates(edit self, skill: Size, rates: Rates) {
  @practice[skill] = Practice(rates)
  @shelving.renew_blanks(skill, @practice[skill].gains)
  if not @shelving.units[skill / shelf_size].shelves.is_empty() { @stale.add(skill) }
}

// Fits every skill, and returns the fits to all of its students' answers.
pub fn Gradebook.fit(edit self, options: FitOptions) -> List<Fit> {
  for seat in 0..@desks.names.size { @settle(seat) }

  refits = parallel.filled_by(@practice.size, skill => practicing.refit(@census(skill), options))
  @adopt(refits.map(refit => refit.practice))
  refits.map(refit => refit.overall)
}

// Judges everyone by new rates, and works out every card again.
fn Gradebook.adopt(edit self, take practice: List<Practice>) {
  @practice = practice
  @archive.retrace_long(@practice)
  @shelving.retrace(@archive, @practice)
  @stale.clear()
}

fn Gradebook.census(self, skill: Size) -> Census {
  unit = @shelving.units[skill / shelf_size]
  slot = skill % shelf_size
  var census = Census()
  for number, shelf in unit.shelves {
    if unit.shelves.get(number + 2 * look_ahead) is some(far) { far.prefetch(slot) }
    if unit.shelves.get(number + look_ahead) is some(near) { @archive.prefetch(near[slot]) }
    census.add(unit.owners[number], @archive.history(shelf[slot]))
  }

  census
}
