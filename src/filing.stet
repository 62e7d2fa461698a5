// Stores histories. A card says where one is, and what it shows.
//
// A new history is *open* until it's closed. Adding to it only moves its end, which the caller
// keeps, and its card catches up when it's settled. A closed one is added to through its card.

import ./advising { Evidence }
import ./model { Answer, Gains }
import ./tracing { Odds }

// A history that has room to grow is in a block. A block's size is this times a power of two, and
// is always more than its history's.
const min_block = tracing.max_short + 1

fn block_size(answers: Size) -> Size { max(min_block, 1 << u64(answers).bit_width()) }

// Most students never come back to a skill. So when a short history is closed, it gives up its
// block and is `snug`, with no room to spare. If it's added to again, it's `roomy` for good.
type Room = unfiled | roomy | snug | long

// This is 16 bytes, so that a student's cards are quick to read. A long history's card only has
// the number of its Long, as its place.
pub type Card {
  odds: F64,
  bits: u64,  // From the low end, six bits each for the size and the rights, then room and place.
}

pub fn Card.blank(gains: Gains) -> Card { Card { odds: gains.start, bits: 0 } }

pub fn Card.is_blank(self) -> Bool { @bits == 0 }

fn Card.size(self) -> Size { Int(@bits & 63) }
fn Card.rights(self) -> Size { Int((@bits >> 6) & 63) }
fn Card.has(self, room: Room) -> Bool { Int((@bits >> 12) & 15) == Int(room) }
fn Card.place(self) -> Size { Int(@bits >> 16) }

fn Card.move_to(edit self, room: Room, place: Size) {
  @bits = (@bits & 0xfff) | u64(Int(room) << 12) | (u64(place) << 16)
}

// Takes account of a short history's next answers.
inline fn Card.advance(edit self, gains: Gains, answers: [Answer]) {
  require @size() + answers.size < min_block

  var odds = @odds, rights = 0
  for answer in answers {
    odds = gains.apply(odds, answer)
    rights += Int(answer is :right)
  }

  (@odds, @bits) = (odds, @bits + u64(answers.size | (rights << 6)))
}

inline fn Card.evidence(self) -> Evidence {
  Evidence { chance: tracing.plain_chance(@odds), answers: @size(), right_answers: @rights() }
}

pub type Long { place: Size, size: Size, rights: Size, odds: Odds }

fn Long.after(self, gains: Gains, answers: [Answer]) -> Long {
  var odds = @odds
  for answer in answers { odds = odds.after(gains, answer) }
  rights = @rights + answers.count(answer => answer is :right)
  Long { place: @place, size: @size + answers.size, rights, odds }
}

fn Long.evidence(self) -> Evidence {
  Evidence { chance: @odds.chance(), answers: @size, right_answers: @rights }
}

pub type Archive {
  snug: List<Answer>,
  blocks: List<Answer>,
  spare: Map<Size, List<Size>>,  // The places of the blocks that are free, by their size.
  spare_smallest: List<Size>,    // The same for the smallest size, which changes hands most.
  long: List<Long>,
}

pub fn Archive.new() -> Archive {
  Archive { snug: [], blocks: [], spare: Map(), spare_smallest: [], long: [] }
}

// A history as of when it was last settled.
pub inline fn Archive.history(self, card: Card) -> [Answer] {
  if card.has(:long) {
    long = @long[card.place()]
    return @blocks[long.place..long.place + long.size]
  }

  answers = if card.has(:snug) { @snug[..] } else { @blocks[..] }
  answers[card.place()..card.place() + card.size()]
}

// Starts fetching a history that will be read soon.
pub inline fn Archive.prefetch(self, card: Card) {
  answers = if card.has(:snug) { @snug[..] } else { @blocks[..] }
  answers.prefetch(card.place())
  answers.prefetch(card.place() + card.size())
}

pub inline fn Archive.prefetch_open(self, end: Size) { @blocks.prefetch(end) }

pub inline fn Archive.evidence(self, card: Card) -> Evidence {
  if card.has(:long) { @long[card.place()].evidence() } else { card.evidence() }
}

// Gives a blank card an open history, and returns its end.
pub fn Archive.open(edit self, edit card: Card) -> Size {
  require card.is_blank()

  card.move_to(:roomy, @new_block(min_block))
  card.place()
}

// Adds to an open history, unless that would bring its size to a multiple of the smallest block.
// Then it returns false, and the caller has to settle the history and use `add`.
pub inline fn Archive.add_to_open(edit self, edit end: Size, answers: [Answer]) -> Bool {
  start = end
  if start % min_block + answers.size >= min_block { return false }

  for at, answer in answers { @blocks[start + at] = answer }
  end = start + answers.size
  true
}

pub fn Archive.open_history(self, card: Card, end: Size) -> [Answer] { @blocks[@start(card)..end] }

pub fn Archive.open_evidence(self, card: Card, end: Size, gains: Gains) -> Evidence {
  news = @blocks[@end(card)..end]
  if card.has(:long) { return @long[card.place()].after(gains, news).evidence() }

  var settled = card
  settled.advance(gains, news)
  settled.evidence()
}

// Brings an open history's card up to date.
pub inline fn Archive.settle(edit self, edit card: Card, end: Size, gains: Gains) {
  advance(edit card, edit @long, gains, @blocks[@end(card)..end])
}

inline fn advance(edit card: Card, edit long: [Long], gains: Gains, answers: [Answer]) {
  if card.has(:long) {
    long[card.place()] = long[card.place()].after(gains, answers)
  } else {
    card.advance(gains, answers)
  }
}

pub fn Archive.close(edit self, edit card: Card, end: Size, gains: Gains) {
  @settle(edit card, end, gains)
  if card.has(:long) { return }

  start = card.place()
  card.move_to(:snug, @snug.size)
  @snug.extend(@blocks[start..end])
  @spare_smallest.push(start)
}

// Adds to a history that's closed or has just been settled.
pub inline fn Archive.add(edit self, edit card: Card, answers: [Answer], gains: Gains) {
  if not card.has(:roomy) or card.size() + answers.size >= min_block {
    @make_room(edit card, answers.size, gains)
  }

  end = @end(card)
  for at, answer in answers { @blocks[end + at] = answer }
  advance(edit card, edit @long, gains, answers)
}

// Where a history that's in a block begins.
inline fn Archive.start(self, card: Card) -> Size {
  if card.has(:long) { @long[card.place()].place } else { card.place() }
}

// Where it ended when it was last settled.
pub inline fn Archive.end(self, card: Card) -> Size {
  @start(card) + if card.has(:long) { @long[card.place()].size } else { card.size() }
}

fn Archive.make_room(edit self, edit card: Card, more: Size, gains: Gains) {
  size = @history(card).size
  if card.has(:snug) {
    place = @new_block(min_block)
    @blocks[place..place + size].copy_from(@snug[card.place()..card.place() + size])
    card.move_to(:roomy, place)
  }

  if size + more < block_size(size) { return }

  if not card.has(:long) {
    empty = Long { place: card.place(), size: 0, rights: 0, odds: Odds(gains) }
    @long.push(empty.after(gains, @history(card)))
    card.move_to(:long, @long.size - 1)
  }

  (start, place) = (@start(card), @new_block(block_size(size + more)))
  @blocks.copy_items(start, place, size)
  @spares(block_size(size)).push(start)
  @long[card.place()].place = place
}

fn Archive.spares(edit self, size: Size) -> edit List<Size> {
  if size == min_block { @spare_smallest } else { @spare.get_or_insert(size, []) }
}

fn Archive.new_block(edit self, size: Size) -> Size {
  if @spares(size).pop() is some(place) { return place }

  @blocks.grow_by(size, :wrong)
  @blocks.size - size
}

// A long history's number, and its odds at new gains.
pub type Retraced { number: Size, odds: Odds }

// Works out what a settled history shows at new gains. This doesn't change the archive, so that
// many can be done at once, and what it adds to `changes` has to be passed to `adopt`.
pub inline fn Archive.retrace(self, edit card: Card, gains: Gains, edit changes: List<Retraced>) {
  if card.has(:long) {
    changes.push(Retraced { number: card.place(), odds: tracing.follow(gains, @history(card)) })
  } else {
    card.odds = tracing.follow_short(gains, @history(card))
  }
}

pub fn Archive.adopt(edit self, changes: [Retraced]) {
  for change in changes { @long[change.number].odds = change.odds }
}

// Whether these are all of the archive's cards, and no two histories share any room.
pub spec fn Archive.is_sound(self, cards: [Card]) -> Bool {
  var snug = List<(Int, Int)>(), blocks = List<(Int, Int)>(), long = List<(Int, Int)>()
  for card in cards {
    if card.has(:long) {
      own = @long.get(card.place()) else return false
      long.push((card.place(), 1))
      blocks.push((own.place, block_size(own.size)))
    } else if card.has(:roomy) and card.size() < min_block {
      blocks.push((card.place(), min_block))
    } else if card.has(:snug) and card.size() < min_block {
      snug.push((card.place(), card.size()))
    } else if card.bits != 0 {
      return false
    }
  }

  for place in @spare_smallest { blocks.push((place, min_block)) }
  for size, places in @spare {
    if size <= min_block or not size.is_power_of_two() { return false }
    for place in places { blocks.push((place, size)) }
  }

  cover(blocks, @blocks.size) and cover(long, @long.size) and are_apart(snug, @snug.size)
}

// Whether these places and sizes lie within `room`, and don't overlap.
spec fn are_apart(parts: [(Int, Int)], room: Int) -> Bool {
  var end = 0
  for (place, size) in parts.sorted() {
    if place < end or size > room - place { return false }
    end = place + size
  }

  true
}

spec fn cover(parts: [(Int, Int)], room: Int) -> Bool {
  are_apart(parts, room) and parts.sum(part => part.1) == room
}

// Whether an open history with this card can end here.
pub spec fn Archive.can_end_at(self, card: Card, end: Size) -> Bool {
  (card.has(:roomy) or card.has(:long))
    and @end(card) <= end
    and end / min_block == @end(card) / min_block
}
