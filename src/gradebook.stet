// Every student's answers by skill, and what they show.
//
// A log takes students in any order, so recording is mostly a wait for memory. To keep that memory
// small, each student has a desk beside their name, with the end of the history that they began
// last, which is open. The cards for all their histories lie side by side on shelves.

import parallel
import ./advising { Evidence }
import ./counting { Census, Entry }
import ./filing { Archive, File }
import ./fitting { Fit, FitOptions }
import ./grouping { Group, group_of }
import ./lending { Label }
import ./model { Answer, Gains, Rates }
import ./calibrating { Calibration, Refit }
import ./roster { Roster }
import ./shelving { Shelving, shelf_size }
import ./tracing

// A loop over shelves fetches the answers for the one that's this far ahead.
const look_ahead = 8

// A student's open history. Its card is on the shelf with this number.
type Desk { end: Size, skill: u32, shelf: u32 }

pub type Gradebook {
  pub readonly calibrations: List<Calibration>,
  shelving: Shelving,
  archive: Archive,
  desks: Roster<Desk>,
  stale: Set<Size>,  // The skills that have had new rates since their cards were worked out.
}
  claim @is_sound()

// Whether each history has one card and a place of its own, and each card's counts and odds are
// right.
spec fn Gradebook.is_sound(self) -> Bool {
  @calibrations.size <= @shelving.skills()
    and @shelving.seat_groups.size == @desks.names.size
    and (every seat, group in @shelving.seat_groups {
      group == group_of(@desks.names.key_at(seat))
    })
    and (every skill, calibration in @calibrations {
      @shelving.has_blanks(skill, calibration.gains)
    })
    and (every seat in 0..@desks.names.size { @is_sound_desk(seat) })
    and every seat in 0..@desks.names.size {
      every skill in 0..@calibrations.size { @is_sound_file(seat, skill) }
    }
}

spec fn Gradebook.is_sound_desk(self, seat: Int) -> Bool {
  require 0 <= seat < @desks.names.size

  Desk { end: _, skill, shelf } = @desks.at(seat)
  skill < @calibrations.size
    and @shelving.has(seat, skill)
    and @shelving.shelf_for(seat, skill) == shelf
}

// Only an open history can have answers that its card doesn't count. Only a stale skill's cards can
// have odds that its rates don't give.
spec fn Gradebook.is_sound_file(self, seat: Int, skill: Int) -> Bool {
  require @has(seat, skill)

  desk = @desks.at(seat)
  file_at(@shelving, @archive, seat, skill) is some(file)
    and (if desk.skill == skill { file.end == desk.end } else { file.is_settled() })
    and (@stale.has(skill)
      or file.is_traced(@calibrations[skill].gains[@shelving.seat_groups[seat]]))
}

spec fn label_of(shelving: Shelving, seat: Int, skill: Int) -> Label {
  require shelving.has(seat, skill)

  Label { seat, skill, group: shelving.seat_groups[seat] }
}

spec fn file_at(shelving: Shelving, archive: Archive, seat: Int, skill: Int) -> File? {
  opaque

  if not shelving.has(seat, skill) { return none }
  archive.file(label_of(shelving, seat, skill), shelving.card(seat, skill))
}

pub spec fn Gradebook.has(self, seat: Int, skill: Int) -> Bool {
  0 <= seat < @desks.names.size and 0 <= skill < @calibrations.size and @shelving.has(seat, skill)
}

spec fn Gradebook.answers_at(self, seat: Int, skill: Int) -> [Answer] {
  if file_at(@shelving, @archive, seat, skill) is some(file) { file.answers } else { [] }
}

// What `history` returns, in a form that proofs can use anywhere.
pub spec fn Gradebook.given(self, student: Str, skill: Int) -> [Answer] {
  claim result.size <= tracing.max_level

  if @desks.names.position(student) is some(seat) { @answers_at(seat, skill) } else { [] }
}

// Whether the same students have the same histories, but for these answers at the end of one.
pub spec fn Gradebook.has_added(
  self,
  before: Gradebook,
  seat: Int,
  skill: Int,
  answers: [Answer],
) -> Bool {
  identical(@desks.names, before.desks.names)
    and @calibrations.size == before.calibrations.size
    and every other_seat in 0..@desks.names.size {
      every other_skill in 0..@calibrations.size {
        @answers_at(other_seat, other_skill)
          == before.answers_at(other_seat, other_skill)
            + if other_seat == seat and other_skill == skill { answers } else { [] }
      }
    }
}

// Whether the same students have the same histories. Adding no answers changes nothing, whichever
// history they're added to, so the seat and the skill here could be any numbers.
pub spec fn Gradebook.keeps_histories(self, before: Gradebook) -> Bool {
  @has_added(before, 0, 0, [])
}

// The students who have a card for this skill, in the order that a fit takes them.
pub spec fn Gradebook.takers(self, skill: Int) -> [Size] {
  if 0 <= skill < @calibrations.size { @shelving.takers(skill) } else { [] }
}

// What a fit of this skill is given.
pub spec fn Gradebook.entries(self, skill: Int) -> [Entry] {
  claim result.size == @takers(skill).size
  claim every at, seat in @takers(skill) {
    seat < @students().size
      and result[at].group == group_of(@students().key_at(seat))
      and result[at].history == @given(@students().key_at(seat), skill)
  }

  @takers(skill)
    .map(seat => Entry { group: @shelving.seat_groups[seat], history: @answers_at(seat, skill) })
}

// So a fit is given every student who has any answers, and each just once.
pub proof fn everybody_is_taken_once(book: Gradebook, skill: Size) {
  require skill < book.calibrations.size

  claim every seat in 0..book.students().size {
    book.given(book.students().key_at(seat), skill).is_empty() or book.takers(skill).has(seat)
  }

  claim every at, seat in book.takers(skill) {
    every earlier in 0..at { book.takers(skill)[earlier] != seat }
  }
}

pub spec fn Gradebook.keeps_takers(self, before: Gradebook) -> Bool {
  @shelving.keeps_layout(before.shelving)
}

// Whether this student has joined the takers of this skill's unit, unless they already had.
pub spec fn Gradebook.has_seated(self, before: Gradebook, seat: Int, skill: Int) -> Bool {
  @shelving.has_seated(before.shelving, seat, skill)
}

// Whether the same students are in the same order.
pub spec fn Gradebook.has_students_of(self, other: Gradebook) -> Bool {
  @students().size == other.students().size and every seat in 0..@students().size {
    @students().key_at(seat) == other.students().key_at(seat)
  }
}

// Whether the students are those from before, and then this one if they're new.
pub spec fn Gradebook.has_enrolled(self, before: Gradebook, student: Str) -> Bool {
  (now, earlier) = (@desks.names, before.desks.names)
  now.has(student)
    and now.size == earlier.size + Int(not earlier.has(student))
    and every seat in 0..earlier.size { now.key_at(seat) == earlier.key_at(seat) }
}

pub fn Gradebook.new(skills: Size) -> Gradebook {
  claim result.calibrations.size == skills and result.students().is_empty()

  typical = Calibration(fitting.typical_rates)
  Gradebook {
    calibrations: List.filled(skills, typical),
    shelving: Shelving(skills, typical.gains[0]),
    archive: Archive(),
    desks: Roster(),
    stale: Set(),
  }
}

// In the order that they were first recorded.
pub fn Gradebook.students(self) -> read Set<Text> { @desks.names }

// Returns the student's number if it's quick to find.
pub inline fn Gradebook.quick_seat(self, student: Str) -> Size? {
  claim if result is some(seat) { @students().position(student) == seat }

  @desks.quick_number(student)
}

pub inline fn Gradebook.skill_at_desk(self, seat: Size) -> Size { @desks.at(seat).skill }

// Adds answers to the student's open history, or returns false if that would take any more work.
pub inline fn Gradebook.record_at_desk(edit self, seat: Size, answers: [Answer]) -> Bool {
  proved require seat < @students().size

  claim if result {
    @has_added(old self, seat, (old self).skill_at_desk(seat), answers)
  } else {
    identical(self, old self)
  }

  claim @has_seated(old self, seat, (old self).skill_at_desk(seat)) and @keeps_takers(old self)
  claim identical(@calibrations, old @calibrations)
    and @skill_at_desk(seat) == (old self).skill_at_desk(seat)

  spec label = label_of(@shelving, seat, @skill_at_desk(seat))
  spec card = @shelving.card(seat, label.skill)
  @archive.add_to_open(proof_only(label), proof_only(card), edit @desks.at(seat).end, answers)
}

// Returns the student's number. A student who is new begins with an open history for this skill.
pub fn Gradebook.enroll(edit self, student: Str, skill: Size) -> Size {
  proved require skill < @calibrations.size

  claim @has_enrolled(old self, student)
  claim identical(self, old self) or @has_seated(old self, result, skill)
  claim @students().position(student) == result and identical(@calibrations, old @calibrations)
  claim every other: Text {
    every number in 0..@calibrations.size {
      @given(other, number) == (old self).given(other, number)
    }
  }

  if @desks.number(student) is some(known) { return known }

  label = Label { seat: @desks.names.size, skill, group: group_of(student) }
  @shelving.add_student(proof_only(label.group))
  proof blanks_are_empty(@shelving, @archive, @calibrations)
  seat = @desks.add(student, open(edit @shelving, edit @archive, label))
  prove every other_seat in 0..=seat {
    every number in 0..@calibrations.size {
      @answers_at(other_seat, number)
        == if other_seat == seat { [] } else { (old self).answers_at(other_seat, number) }
    }
  }

  prove every other: Text {
    @desks.names.position(other)
      == if other == student { seat } else { (old @desks.names).position(other) }
  }

  seat
}

proof fn blanks_are_empty(shelving: Shelving, archive: Archive, calibrations: [Calibration]) {
  require every skill, own in calibrations { shelving.has_blanks(skill, own.gains) }

  claim every seat, group in shelving.seat_groups {
    every skill, own in calibrations {
      if shelving.shelf_for(seat, skill) is none {
        file_at(shelving, archive, seat, skill) is some(file)
          and file.answers.is_empty()
          and file.is_traced(own.gains[group])
      }
    }
  }
}

// Opens a history for a skill that the student hasn't begun.
fn open(edit shelving: Shelving, edit archive: Archive, label: Label) -> Desk {
  proved require shelving.has(label.seat, label.skill)
    and label == label_of(shelving, label.seat, label.skill)

  claim result.skill == label.skill and shelving.keeps_blanks(old shelving)
  claim shelving.seat_groups == old shelving.seat_groups
  claim shelving.has_seated(old shelving, label.seat, label.skill)
  claim shelving.shelf_for(label.seat, label.skill) == result.shelf
  claim every seat in 0..shelving.seat_groups.size {
    every skill in 0..shelving.skills() {
      if (old shelving).shelf_for(seat, skill) is some(shelf) {
        shelving.shelf_for(seat, skill) == shelf
      }
    }
  }

  claim every seat in 0..shelving.seat_groups.size {
    every skill in 0..shelving.skills() {
      if file_at(old shelving, old archive, seat, skill) is some(before) {
        identical(
          file_at(shelving, archive, seat, skill),
          if seat == label.seat and skill == label.skill {
            File { ..before, end: result.end }
          } else {
            before
          },
        )
      }
    }
  }

  Label { seat, skill, group } = label
  shelf = shelving.shelf(seat, skill / shelf_size) else shelving.add_shelf(seat, group, skill)
  var card = shelving.get(shelf, skill)
  end = archive.open(label, edit card)
  shelving.put(proof_only(seat), shelf, skill, card)
  Desk { end, skill: u32(skill), shelf }
}

// Starts fetching what `record` is likely to need.
pub inline fn Gradebook.prefetch(self, seat: Size) { @shelving.prefetch_numbers(seat) }

pub inline fn Gradebook.record(edit self, seat: Size, skill: Size, answers: [Answer]) {
  proved require @has(seat, skill)

  claim @has_added(old self, seat, skill, answers) and identical(@calibrations, old @calibrations)
  claim @has_seated(old self, seat, skill)

  // A student who moves on to the next skill closes their open history.
  desk = @desks.at(seat)
  if desk.skill + 1 == skill {
    @shelving.prefetch_card(desk.shelf, desk.skill)
    @archive.prefetch_open(desk.end)
  }

  if @skill_at_desk(seat) != skill and @shelving.shelf(seat, skill / shelf_size) is some(shelf) {
    if not @shelving.get(shelf, skill).is_blank() {
      label = Label { seat, skill, group: @shelving.owner(shelf, skill) }
      add(
        edit @shelving,
        edit @archive,
        label,
        shelf,
        answers,
        @calibrations[skill].gains[label.group],
      )
      return
    }
  }

  @record_in_open(seat, skill, answers)
}

// The skill is the one at the student's desk, or one that they haven't begun.
fn Gradebook.record_in_open(edit self, seat: Size, skill: Size, answers: [Answer]) {
  proved require @has(seat, skill)

  claim @has_added(old self, seat, skill, answers) and identical(@calibrations, old @calibrations)
  claim @has_seated(old self, seat, skill)

  if @skill_at_desk(seat) != skill { @begin(seat, skill) }
  if @record_at_desk(seat, answers) { return }

  @settle(seat)
  @record_in_settled(seat, skill, answers)
}

inline fn Gradebook.record_in_settled(edit self, seat: Size, skill: Size, answers: [Answer]) {
  proved require @has(seat, skill) and @skill_at_desk(seat) == skill and @is_settled(seat)

  claim @has_added(old self, seat, skill, answers) and identical(@calibrations, old @calibrations)
  claim @keeps_takers(old self)

  shelf = @desks.at(seat).shelf
  label = Label { seat, skill, group: @shelving.owner(shelf, skill) }
  add(edit @shelving, edit @archive, label, shelf, answers, @calibrations[skill].gains[label.group])
  @desks.at(seat).end = @archive.end(@shelving.get(shelf, skill))
}

// Adds to a history that's closed or has just been settled.
inline fn add(
  edit shelving: Shelving,
  edit archive: Archive,
  label: Label,
  shelf: u32,
  answers: [Answer],
  gains: Gains,
) {
  proved require is_on_shelf(shelving, label, shelf)
    and not shelving.card(label.seat, label.skill).is_blank()
  proved require file_at(shelving, archive, label.seat, label.skill) is some(file)
    and file.is_settled()

  claim keeps_other_files(shelving, archive, old shelving, old archive, label)
  claim file_at(old shelving, old archive, label.seat, label.skill) is some(before)
    and file_at(shelving, archive, label.seat, label.skill) is some(file)
    and file.extends(before, answers, gains)
    and file.is_settled()
    and file.end is not none

  var card = shelving.get(shelf, label.skill)
  archive.add(label, edit card, answers, gains)
  shelving.put(proof_only(label.seat), shelf, label.skill, card)
}

spec fn is_on_shelf(shelving: Shelving, label: Label, shelf: u32) -> Bool {
  shelving.has(label.seat, label.skill)
    and label == label_of(shelving, label.seat, label.skill)
    and shelving.shelf_for(label.seat, label.skill) == shelf
}

// Whether nothing has changed but the history with this label.
spec fn keeps_other_files(
  shelving: Shelving,
  archive: Archive,
  old_shelving: Shelving,
  old_archive: Archive,
  label: Label,
) -> Bool {
  shelving.keeps_layout(old_shelving)
    and shelving.keeps_blanks(old_shelving)
    and every seat in 0..shelving.seat_groups.size {
      every skill in 0..shelving.skills() {
        before = file_at(old_shelving, old_archive, seat, skill)
        (seat == label.seat and skill == label.skill)
          or before is none
          or identical(file_at(shelving, archive, seat, skill), before)
      }
    }
}

// Whether the card of the student's open history is up to date.
spec fn Gradebook.is_settled(self, seat: Int) -> Bool {
  require 0 <= seat < @desks.names.size

  file_at(@shelving, @archive, seat, @skill_at_desk(seat)) is some(file) and file.is_settled()
}

// Brings the card of the student's open history up to date.
inline fn Gradebook.settle(edit self, seat: Size) {
  proved require seat < @students().size

  claim @keeps_histories(old self)
    and identical(@calibrations, old @calibrations)
    and identical(@desks, old @desks)
  claim @keeps_takers(old self)
  claim every other in 0..@students().size {
    if other == seat or (old self).is_settled(other) { @is_settled(other) }
  }

  Desk { end, skill, shelf } = @desks.at(seat)
  var card = @shelving.get(shelf, skill)
  gains = @calibrations[skill].gains[@shelving.owner(shelf, skill)]
  spec label = label_of(@shelving, seat, skill)
  @archive.settle(proof_only(label), edit card, end, gains)
  @shelving.put(proof_only(seat), shelf, skill, card)
  prove keeps_other_files(@shelving, @archive, old @shelving, old @archive, label)
  prove file_at(old @shelving, old @archive, seat, skill) is some(before)
    and file_at(@shelving, @archive, seat, skill) is some(file)
    and file.extends(before, [], gains)
    and file.is_settled()
    and file.end == end
}

// Closes the student's open history, and opens a new one for this skill.
fn Gradebook.begin(edit self, seat: Size, skill: Size) {
  proved require @has(seat, skill) and @skill_at_desk(seat) != skill

  claim @keeps_histories(old self)
    and identical(@calibrations, old @calibrations)
    and @skill_at_desk(seat) == skill
  claim @has_seated(old self, seat, skill)

  desk = @desks.at(seat)
  label = Label { seat, skill: desk.skill, group: @shelving.owner(desk.shelf, desk.skill) }
  close(edit @shelving, edit @archive, label, desk, @calibrations[desk.skill].gains[label.group])
  next = open(edit @shelving, edit @archive, Label { ..label, skill })
  @desks.at(seat) = next
}

inline fn close(
  edit shelving: Shelving,
  edit archive: Archive,
  label: Label,
  desk: Desk,
  gains: Gains,
) {
  proved require is_on_shelf(shelving, label, desk.shelf)
  proved require file_at(shelving, archive, label.seat, label.skill) is some(file)
    and file.end == desk.end

  claim keeps_other_files(shelving, archive, old shelving, old archive, label)
  claim file_at(old shelving, old archive, label.seat, label.skill) is some(before)
    and file_at(shelving, archive, label.seat, label.skill) is some(file)
    and file.extends(before, [], gains)
    and file.is_settled()

  var card = shelving.get(desk.shelf, label.skill)
  archive.close(proof_only(label), edit card, desk.end, gains)
  shelving.put(proof_only(label.seat), desk.shelf, label.skill, card)
}

pub fn Gradebook.history(self, student: Str, skill: Size) -> [Answer] {
  require skill < @calibrations.size

  claim result == @given(student, skill)
  claim never panics

  proof blanks_are_empty(@shelving, @archive, @calibrations)
  seat = @desks.number(student) else return []
  shelf = @shelving.shelf(seat, skill / shelf_size) else return []
  card = @shelving.get(shelf, skill)
  desk = @desks.at(seat)
  spec label = label_of(@shelving, seat, skill)
  if desk.skill == skill {
    @archive.open_history(proof_only(label), card, desk.end)
  } else {
    @archive.history(proof_only(label), card)
  }
}

// What each of a student's histories shows, in order of skill.
pub fn Gradebook.evidence(self, student: Str) -> List<Evidence> {
  claim result.size == @calibrations.size
  claim every skill, evidence in result {
    evidence.is_from(@calibrations[skill].gains[group_of(student)], @given(student, skill))
  }

  seat = @desks.number(student)
  if seat is some(number) { @shelving.prefetch_shelves(number) }

  group = group_of(student)
  var all = @read_cards(seat, group)
  if seat is some(number) {
    Desk { end, skill, shelf } = @desks.at(number)
    spec label = Label { seat: number, skill, group }
    card = @shelving.get(shelf, skill)
    all[skill] =
      @archive.open_evidence(proof_only(label), card, end, @calibrations[skill].gains[group])
  }

  for skill in @stale {
    invariant all.size == @calibrations.size and every number, evidence in all {
      _rest.has(number)
        or evidence.is_from(@calibrations[number].gains[group], @given(student, number))
    }

    all[skill] = Evidence(@calibrations[skill].gains[group], @history(student, skill))
  }

  all
}

spec fn Gradebook.is_on_card(
  self,
  evidence: Evidence,
  seat: Size?,
  group: Group,
  skill: Int,
) -> Bool {
  if not (0 <= skill < @calibrations.size) { return true }
  own = seat else return evidence.is_from(@calibrations[skill].gains[group], [])
  @has(own, skill) and @archive.shows(@shelving.card(own, skill), evidence)
}

// What the student's cards say, which is out of date for an open history or a stale skill.
inline fn Gradebook.read_cards(self, seat: Size?, group: Group) -> List<Evidence> {
  proved require seat is not some(own)
    or (own < @students().size and group == @shelving.seat_groups[own])

  claim result.size == @calibrations.size
  claim every skill, evidence in result { @is_on_card(evidence, seat, group, skill) }

  var all = List<Evidence>()
  all.reserve_exact(@shelving.units.size * shelf_size)
  for unit in 0..@shelving.units.size {
    invariant all.size == unit * shelf_size
    invariant every skill, evidence in all { @is_on_card(evidence, seat, group, skill) }

    for card in @shelving.cards(seat, group, unit) { all.push(@archive.evidence(card)) }
  }

  all.truncate(@calibrations.size)
  all
}

// This takes no time for each student, since it leaves their cards stale until the next fit.
pub fn Gradebook.set_rates(edit self, skill: Size, rates: Rates) {
  claim @keeps_histories(old self) and @keeps_takers(old self)
  claim identical(@calibrations, (old @calibrations).with_item_at(skill, Calibration(rates)))

  proof blanks_are_empty(@shelving, @archive, @calibrations)
  @calibrations[skill] = Calibration(rates)
  @shelving.renew_blanks(skill, @calibrations[skill].gains)
  proof blanks_are_empty(@shelving, @archive, @calibrations)
  prove every seat in 0..@desks.names.size {
    every other in 0..@calibrations.size {
      (other == skill and @shelving.shelf_for(seat, other) is none)
        or identical(
          file_at(@shelving, @archive, seat, other),
          file_at(old @shelving, @archive, seat, other),
        )
    }
  }

  if not @shelving.units[skill / shelf_size].shelves.is_empty() { @stale.add(skill) }
}

// Fits every skill, and returns the fits to all of its students' answers.
pub fn Gradebook.fit(edit self, options: FitOptions) -> List<Fit> {
  claim @keeps_histories(old self) and @keeps_takers(old self)
  claim result.size == @calibrations.size
  claim every skill, calibration in @calibrations {
    calibration.is_fitted_to((old self).entries(skill), options)
      and identical(calibration.baseline, (old @calibrations)[skill].baseline)
      and identical(result[skill].rates, calibration.rates)
      and result[skill].answers == counting.answers_in((old self).entries(skill))
  }

  for seat in 0..@desks.names.size {
    invariant @keeps_takers(old self)
    invariant @keeps_histories(old self) and every done in 0..seat { @is_settled(done) }

    @settle(seat)
  }

  prove every skill in 0..@calibrations.size { @entries(skill) == (old self).entries(skill) }
  refits = parallel.filled_by(@calibrations.size, skill => @refit(skill, options))
  @adopt(refits.map(refit => refit.calibration))
  refits.map(refit => refit.overall)
}

// Judges everyone by new rates, and works out every card again.
fn Gradebook.adopt(edit self, take calibrations: List<Calibration>) {
  proved require calibrations.size == @calibrations.size

  claim @keeps_histories(old self)
    and @keeps_takers(old self)
    and identical(@calibrations, calibrations)

  proof blanks_are_empty(@shelving, @archive, @calibrations)
  @calibrations = calibrations
  @archive.retrace_long(@calibrations)
  @shelving.retrace(@archive, @calibrations)
  @stale.clear()
  proof blanks_are_empty(@shelving, @archive, @calibrations)
  prove every seat, group in @shelving.seat_groups {
    every skill, own in @calibrations {
      @shelving.shelf_for(seat, skill) is none
        or (file_at(old @shelving, old @archive, seat, skill) is some(before)
          and file_at(@shelving, @archive, seat, skill) is some(file)
          and file.is_retraced(before)
          and file.is_traced(own.gains[group]))
    }
  }
}

fn Gradebook.refit(self, skill: Size, options: FitOptions) -> Refit {
  proved require skill < @calibrations.size
    and every seat in 0..@students().size { @is_settled(seat) }

  claim result.calibration.is_fitted_to(@entries(skill), options)
  claim identical(result.calibration.baseline, @calibrations[skill].baseline)
  claim identical(result.overall.rates, result.calibration.rates)
  claim result.overall.answers == counting.answers_in(@entries(skill))

  calibrating.refit(@census(skill), @calibrations[skill].baseline, options)
}

fn Gradebook.census(self, skill: Size) -> Census {
  proved require skill < @calibrations.size
    and every seat in 0..@students().size { @is_settled(seat) }

  claim result.entries() == @entries(skill)

  unit = @shelving.units[skill / shelf_size]
  slot = skill % shelf_size
  var census = Census()
  for number, shelf in unit.shelves {
    invariant census.entries() == @entries(skill)[..number]

    if unit.shelves.get(number + 2 * look_ahead) is some(far) { far.prefetch(slot) }
    if unit.shelves.get(number + look_ahead) is some(near) { @archive.prefetch(near[slot]) }
    spec seat = unit.seats[number]
    prove @shelving.shelf_for(seat, skill) == number
      and identical(shelf[slot], @shelving.card(seat, skill))
    census.add(
      unit.owners[number],
      @archive.history(proof_only(label_of(@shelving, seat, skill)), shelf[slot]),
    )
  }

  census
}
