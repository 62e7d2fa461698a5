// Keeps a card for each student and skill. A student's cards lie side by side on shelves.

import ./filing { Archive, Card }
import ./grouping { Group, groups }
import ./model { Gains }
import ./calibrating { Calibration }

pub const shelf_size = 8

const shelves_per_job = 512

// One student's cards for the skills of one unit.
pub type Shelf = [Card; shelf_size]

// A run of `shelf_size` skills. Only the students who have begun one of them have a shelf.
pub type Unit {
  pub readonly shelves: List<Shelf> = [],
  pub readonly owners: List<Group> = [],  // The group of each shelf's student.
  pub readonly seats: ProofOnly<List<Size>> = proof_only([]),  // And that student's number.
  pub readonly blanks: [Shelf; groups],  // The cards of a student who has no shelf.
}

// Every student has a place for the numbers of their shelves in this many units. Any others are in
// a Map, so that a course with very many skills needs no memory for those that aren't begun.
const near_units = 8
const no_shelf = u32.max_value()

pub type Shelving {
  pub readonly units: List<Unit>,
  near: List<[u32; near_units]> = [],
  far: Map<(Size, Size), u32> = Map(),                                // By student and unit.
  pub readonly seat_groups: ProofOnly<List<Group>> = proof_only([]),  // Each student's.
}
  claim @seat_groups.size == @near.size
  claim every key, _ in @far { key.0 < @near.size }
  claim every unit in @units {
    unit.owners.size == unit.shelves.size and unit.seats.size == unit.shelves.size
  }
  // Each shelf has one student, who can find it, and has no other in that unit.
  claim every number, unit in @units {
    every shelf, seat in unit.seats {
      seat < @near.size
        and unit.owners[shelf] == @seat_groups[seat]
        and look_up(@near, @far, seat, number) == shelf
    }
  }
  claim every number, unit in @units {
    every seat in 0..@near.size {
      if look_up(@near, @far, seat, number) is some(shelf) { unit.seats.get(shelf) == seat }
    }
  }

pub fn Shelving.new(skills: Size, gains: Gains) -> Shelving {
  claim result.seat_groups.is_empty() and skills <= result.skills()
  claim every skill in 0..result.skills() { result.has_blanks(skill, [gains; groups]) }
  claim every unit in result.units { unit.seats.is_empty() }

  unit = Unit { blanks: [[Card.blank(gains); shelf_size]; groups] }
  Shelving { units: List.filled(skills.ceil_div(shelf_size), unit) }
}

inline fn look_up(
  near: [[u32; near_units]],
  far: Map<(Size, Size), u32>,
  seat: Size,
  unit: Size,
) -> u32? {
  number = near[seat].get(unit) else return far.get((seat, unit))
  if number == no_shelf { none } else { number }
}

// The number of the student's shelf in this unit.
pub inline fn Shelving.shelf(self, seat: Size, unit: Size) -> u32? {
  look_up(@near, @far, seat, unit)
}

// How many skills there's room for.
pub spec fn Shelving.skills(self) -> Int { @units.size * shelf_size }

pub spec fn Shelving.has(self, seat: Int, skill: Int) -> Bool {
  0 <= seat < @seat_groups.size and 0 <= skill < @skills()
}

pub spec fn Shelving.shelf_for(self, seat: Int, skill: Int) -> u32? {
  require @has(seat, skill)

  claim if result is some(shelf) { @takers(skill).get(shelf) == seat }

  @shelf(seat, skill / shelf_size)
}

// The students who have a shelf for this skill, in the order of those shelves.
pub spec fn Shelving.takers(self, skill: Int) -> [Size] {
  require 0 <= skill < @skills()

  @units[skill / shelf_size].seats
}

pub spec fn Shelving.card(self, seat: Int, skill: Int) -> Card {
  opaque

  require @has(seat, skill)

  unit = @units[skill / shelf_size]
  shelf = @shelf_for(seat, skill) else return unit.blanks[@seat_groups[seat]][skill % shelf_size]
  unit.shelves[shelf][skill % shelf_size]
}

// Whether a student who has no shelf starts this skill at these gains, by group.
pub spec fn Shelving.has_blanks(self, skill: Int, gains: [Gains; groups]) -> Bool {
  0 <= skill < @skills() and every group in 0..groups {
    identical(
      @units[skill / shelf_size].blanks[group][skill % shelf_size],
      Card.blank(gains[group]),
    )
  }
}

// Whether the same students have the same shelves.
pub spec fn Shelving.keeps_layout(self, before: Shelving) -> Bool {
  @seat_groups == before.seat_groups
    and @near == before.near
    and identical(@far, before.far)
    and @units.size == before.units.size
    and every number, unit in @units { unit.seats == before.units[number].seats }
}

// Whether this student now has a shelf for this skill, which is the last if it's new.
pub spec fn Shelving.has_seated(self, before: Shelving, seat: Int, skill: Int) -> Bool {
  @units.size == before.units.size and every number, unit in @units {
    earlier = before.units[number].seats
    unit.seats
      == earlier + if number == skill / shelf_size and not earlier.has(seat) { [seat] } else { [] }
  }
}

pub spec fn Shelving.keeps_blanks(self, before: Shelving) -> Bool {
  @units.size == before.units.size
    and every number, unit in @units { identical(unit.blanks, before.units[number].blanks) }
}

// Whether every card that there was is still the same, and on the same shelf if it had one.
pub spec fn Shelving.keeps_cards(self, before: Shelving) -> Bool {
  @keeps_blanks(before)
    and before.seat_groups.is_prefix_of(@seat_groups)
    and every seat in 0..before.seat_groups.size {
      every skill in 0..before.skills() {
        identical(@card(seat, skill), before.card(seat, skill))
          and (before.shelf_for(seat, skill) is none
            or @shelf_for(seat, skill) == before.shelf_for(seat, skill))
      }
    }
}

// Adds a student who has no shelves.
pub fn Shelving.add_student(edit self, group: ProofOnly<Group>) {
  claim @seat_groups == old @seat_groups + [group]
    and identical(@units, old @units)
    and @keeps_cards(old self)
  claim every skill in 0..@skills() { @shelf_for(old @seat_groups.size, skill) is none }

  @near.push([no_shelf; near_units])
  @seat_groups = proof_only(@seat_groups + [group])
}

// Gives the student a shelf of blank cards for this skill's unit.
pub fn Shelving.add_shelf(edit self, seat: Size, group: Group, skill: Size) -> u32 {
  proved require @has(seat, skill)
    and @shelf_for(seat, skill) is none
    and group == @seat_groups[seat]

  claim @seat_groups == old @seat_groups
    and @keeps_cards(old self)
    and @shelf_for(seat, skill) == result
  claim @has_seated(old self, seat, skill)

  number = skill / shelf_size
  edit unit = @units[number]
  shelf = u32(unit.shelves.size)
  if shelf == no_shelf {
    panic("a Set can't hold enough students to need this many shelves")
  }

  unit.shelves.push(unit.blanks[group])
  unit.owners.push(group)
  unit.seats = proof_only(unit.seats + [seat])
  if number < near_units { @near[seat][number] = shelf } else { @far[(seat, number)] = shelf }
  shelf
}

pub inline fn Shelving.get(self, shelf: u32, skill: Size) -> Card {
  claim every seat in 0..@seat_groups.size {
    if @has(seat, skill) and @shelf_for(seat, skill) == shelf {
      identical(result, @card(seat, skill))
    }
  }

  @units[skill / shelf_size].shelves[shelf][skill % shelf_size]
}

// The group of the student whose shelf this is.
pub inline fn Shelving.owner(self, shelf: u32, skill: Size) -> Group {
  claim every seat in 0..@seat_groups.size {
    if @has(seat, skill) and @shelf_for(seat, skill) == shelf { result == @seat_groups[seat] }
  }

  @units[skill / shelf_size].owners[shelf]
}

pub inline fn Shelving.put(edit self, seat: ProofOnly<Size>, shelf: u32, skill: Size, card: Card) {
  proved require @has(seat, skill) and @shelf_for(seat, skill) == shelf

  claim @keeps_layout(old self) and @keeps_blanks(old self)
  claim every other_seat in 0..@seat_groups.size {
    every other_skill in 0..@skills() {
      identical(
        @card(other_seat, other_skill),
        if other_seat == seat and other_skill == skill {
          card
        } else {
          (old self).card(other_seat, other_skill)
        },
      )
    }
  }

  @units[skill / shelf_size].shelves[shelf][skill % shelf_size] = card
}

// The student's cards for one unit. A student who has no seat is a beginner.
pub inline fn Shelving.cards(self, seat: Size?, group: Group, unit: Size) -> read Shelf {
  claim every slot, card in result {
    if seat is some(own) {
      @has(own, unit * shelf_size + slot)
        and (group != @seat_groups[own] or identical(card, @card(own, unit * shelf_size + slot)))
    } else {
      unit < @units.size and identical(card, @units[unit].blanks[group][slot])
    }
  }

  shelf = if seat is some(own) { @shelf(own, unit) } else { none }
  if shelf is some(own) { @units[unit].shelves[own] } else { @units[unit].blanks[group] }
}

// These start fetching what will be read soon.
pub inline fn Shelving.prefetch_numbers(self, seat: Size) { @near.prefetch(seat) }

pub inline fn Shelving.prefetch_card(self, shelf: u32, skill: Size) {
  @units[skill / shelf_size].shelves[shelf].prefetch(skill % shelf_size)
}

pub inline fn Shelving.prefetch_shelves(self, seat: Size) {
  for unit, shelf in @near[seat] {
    if shelf != no_shelf { @units[unit].shelves.prefetch(shelf) }
  }
}

// Makes a skill's blank cards for new gains, and leaves the shelves as they are.
pub fn Shelving.renew_blanks(edit self, skill: Size, gains: [Gains; groups]) {
  claim @keeps_layout(old self) and @has_blanks(skill, gains)
  claim every other in 0..@skills() {
    every others: [Gains; groups] {
      if other != skill and (old self).has_blanks(other, others) { @has_blanks(other, others) }
    }
  }

  claim every seat in 0..@seat_groups.size {
    every other in 0..@skills() {
      (other == skill and @shelf_for(seat, other) is none)
        or identical(@card(seat, other), (old self).card(seat, other))
    }
  }

  @units[skill / shelf_size].renew_blanks(skill % shelf_size, gains)
}

fn Unit.renew_blanks(edit self, slot: Size, gains: [Gains; groups]) {
  claim identical(self, Unit { ..old self, blanks: @blanks }) and slot < shelf_size
  claim every group, shelf in @blanks {
    every at, card in shelf {
      identical(card, if at == slot { Card.blank(gains[group]) } else { (old @blanks)[group][at] })
    }
  }

  for group in 0..groups { @blanks[group][slot] = Card.blank(gains[group]) }
}

// Works out every card again, at its skill's new rates.
pub fn Shelving.retrace(edit self, archive: Archive, calibrations: [Calibration]) {
  proved require calibrations.size <= @skills()

  claim @keeps_layout(old self)
  claim every skill, own in calibrations { @has_blanks(skill, own.gains) }
  claim every seat, group in @seat_groups {
    every skill, own in calibrations {
      @shelf_for(seat, skill) is none
        or archive.has_retraced(@card(seat, skill), (old self).card(seat, skill), own.gains[group])
    }
  }

  for number in 0..@units.size {
    @units[number].retrace(archive, skills_of(calibrations, number))
  }
}

inline fn skills_of(calibrations: [Calibration], unit: Size) -> [Calibration] {
  calibrations[
    min(unit * shelf_size, calibrations.size)..min((unit + 1) * shelf_size, calibrations.size)
  ]
}

spec fn Unit.is_retraced(self, before: Unit, archive: Archive, skills: [Calibration]) -> Bool {
  @owners == before.owners
    and @seats == before.seats
    and skills.size <= shelf_size
    and are_retraced(@shelves, before.shelves, @owners, archive, skills)
    and every slot, calibration in skills {
      every group in 0..groups {
        identical(@blanks[group][slot], Card.blank(calibration.gains[group]))
      }
    }
}

spec fn are_retraced(
  shelves: [Shelf],
  before: [Shelf],
  owners: [Group],
  archive: Archive,
  skills: [Calibration],
) -> Bool {
  shelves.size == before.size and shelves.size == owners.size and every number, shelf in shelves {
    is_retraced(shelf, before[number], owners[number], archive, skills)
  }
}

spec fn is_retraced(
  shelf: Shelf,
  before: Shelf,
  group: Group,
  archive: Archive,
  skills: [Calibration],
) -> Bool {
  skills.size <= shelf_size and every slot, calibration in skills {
    archive.has_retraced(shelf[slot], before[slot], calibration.gains[group])
  }
}

fn Unit.retrace(edit self, archive: Archive, skills: [Calibration]) {
  proved require skills.size <= shelf_size and @owners.size == @shelves.size

  claim @is_retraced(old self, archive, skills)

  for slot, calibration in skills { @renew_blanks(slot, calibration.gains) }

  retrace_in_parallel(edit @shelves, @owners, archive, skills)
}

fn retrace_in_parallel(
  edit shelves: [Shelf],
  owners: [Group],
  archive: Archive,
  skills: [Calibration],
) {
  proved require skills.size <= shelf_size and owners.size == shelves.size

  claim are_retraced(shelves, old shelves, owners, archive, skills)

  shelves.parallel_chunks(shelves_per_job, (first, edit part) => {
    retrace_in_turn(edit part, owners[first..first + part.size], archive, skills)
  })
}

fn retrace_in_turn(
  edit shelves: [Shelf],
  owners: [Group],
  archive: Archive,
  skills: [Calibration],
) {
  proved require skills.size <= shelf_size and owners.size == shelves.size

  claim are_retraced(shelves, old shelves, owners, archive, skills)

  for number in 0..shelves.size {
    if shelves.get(number + 1) is some(next) {
      for card in next { archive.prefetch(card) }
    }

    retrace_shelf(edit shelves[number], owners[number], archive, skills)
  }
}

inline fn retrace_shelf(edit shelf: Shelf, group: Group, archive: Archive, skills: [Calibration]) {
  proved require skills.size <= shelf_size

  claim is_retraced(shelf, old shelf, group, archive, skills)

  for slot, calibration in skills { archive.retrace(edit shelf[slot], calibration.gains[group]) }
}
