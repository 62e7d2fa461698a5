// Stores one skill's histories. Short ones lie end to end in one list, and each long one has a list
// of its own. A card says where a history is, and what it shows.

import ./advising { Evidence }
import ./model { Answer, Gains }
import ./tracing { Odds }

// Most histories have no more answers than this.
pub const max_short = 31

pub type ShortSize = u8 where it <= max_short

// A short history that can grow.
pub data Sheet { size: ShortSize = 0, marks: [Answer; max_short] = [:wrong; max_short] }

pub fn Sheet.answers(self) -> [Answer] { @marks[..@size] }

// Returns false, and adds nothing, if the answers don't all fit.
pub inline fn Sheet.add(edit self, answers: [Answer]) -> Bool {
  if answers.size > max_short - @size { return false }

  for at, answer in answers { @marks[@size + at] = answer }
  @size += u8(answers.size)
  true
}

// Most students never come back to a skill, so a history is first filed with no room to spare. If
// it's filed again it moves, just once, to a place that has room for any short history.
type Room = unfiled | snug | roomy | long

// This is 16 bytes, so that a student's cards are quick to read.
pub type Card {
  chance: F64,
  size: ShortSize = 0,
  rights: ShortSize = 0,
  room: Room = :unfiled,

  // The two parts of `place()`.
  place_low: u8 = 0,
  place_high: u32 = 0,
}

pub fn Card.blank(gains: Gains) -> Card { Card { chance: tracing.chance_after(gains, []) } }

// Where a short history begins, or a long one's number. There are under 2^32 students, and each
// takes up at most two places of `max_short` answers, so 40 bits are enough.
fn Card.place(self) -> Int { Int(@place_high) * 256 + @place_low }

fn Card.move_to(edit self, room: Room, place: Int) {
  (@room, @place_high, @place_low) = (room, u32(place / 256), u8(place % 256))
}

pub fn Card.long_number(self) -> u32? {
  if @room is :long { u32(@place()) } else { none }
}

// A long history keeps its odds up to date, since tracing it again would take too long.
type Long { answers: List<Answer>, rights: Size, odds: Odds }

pub type File { short: List<Answer>, long: List<Long> }

pub fn File.new() -> File { File { short: [], long: [] } }

pub fn File.history(self, card: Card) -> [Answer] {
  if card.room is :long { return @long[card.place()].answers }
  @short[card.place()..card.place() + card.size]
}

pub inline fn File.evidence(self, card: Card) -> Evidence {
  if card.room is not :long {
    return Evidence { chance: card.chance, answers: card.size, right_answers: card.rights }
  }

  long = @long[card.place()]
  Evidence { chance: long.odds.chance(), answers: long.answers.size, right_answers: long.rights }
}

// Moves a short history to a sheet. The card keeps its place, but has no answers until `put`.
pub fn File.take_out(self, edit card: Card) -> Sheet {
  var sheet = Sheet {}
  _ = sheet.add(@history(card))
  card.size = 0
  sheet
}

// Files the sheet as the card's history.
pub fn File.put(edit self, edit card: Card, sheet: Sheet, gains: Gains) {
  require card.room is not :long

  match card.room {
    :unfiled => {
      card.move_to(:snug, @short.size)
      @short.extend(sheet.answers())
    }
    :snug => {
      card.move_to(:roomy, @short.size)
      @short.extend(sheet.marks)
    }
    else => @short[card.place()..card.place() + max_short].copy_from(sheet.marks)
  }

  evidence = Evidence(gains, sheet.answers())
  (card.chance, card.size, card.rights) = (evidence.chance, sheet.size, u8(evidence.right_answers))
}

// Files the sheet as the start of a long history, and returns that history's number.
pub fn File.put_long(edit self, edit card: Card, sheet: Sheet, gains: Gains) -> u32 {
  number = u32(@long.size)
  card.move_to(:long, number)
  @long.push(Long { answers: [], rights: 0, odds: Odds(gains) })
  @add_to_long(number, sheet.answers(), gains)
  number
}

pub fn File.add_to_long(edit self, number: u32, answers: [Answer], gains: Gains) {
  edit long = @long[number]
  for answer in answers {
    long.answers.push(answer)
    long.rights += Int(answer is :right)
    long.odds = long.odds.after(gains, answer)
  }
}

// Works out what a card's history shows at new gains.
pub fn File.retrace(edit self, edit card: Card, gains: Gains) {
  if card.long_number() is some(number) {
    edit long = @long[number]
    long.odds = tracing.follow(gains, long.answers)
  } else {
    card.chance = tracing.chance_after(gains, @history(card))
  }
}
