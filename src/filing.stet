// Stores histories. A card says where one is, and what it shows.
//
// A new history is *open* until it's closed. Adding to it only moves its end, which the caller
// keeps, and its card catches up when it's settled. A closed one is added to through its card.

import parallel
import ./advising { Evidence }
import ./lending { Label, Pool, min_block }
import ./model { Answer, Gains, rights_in }
import ./calibrating { Calibration }
import ./tracing { Odds, max_level, odds_after, plain_odds_after }

// A history that has room to grow is in a block, whose size is a power of two.
fn block_size(answers: Size) -> Size {
  claim result > answers and result % min_block == 0

  max(min_block, 1 << u64(answers).bit_width())
}

// Most students never come back to a skill. So when a short history is closed, it gives up its
// block and is `snug`, with no room to spare. If it's added to again, it's `roomy` for good.
type Storage = unfiled | roomy | snug | long

// This is 16 bytes, so that a student's cards are quick to read. A long history's card only has
// the number of its LongCard, as its place.
pub type Card {
  odds: F64,
  // From the low end, six bits each for the size and the rights, then storage and place.
  bits: u64,
}

pub fn Card.blank(gains: Gains) -> Card { Card { odds: gains.start, bits: 0 } }

pub fn Card.is_blank(self) -> Bool { @bits == 0 }

fn Card.size(self) -> Size { Int(@bits & 63) }
fn Card.rights(self) -> Size { Int((@bits >> 6) & 63) }
fn Card.storage(self) -> Int { Int((@bits >> 12) & 15) }
fn Card.has(self, storage: Storage) -> Bool { @storage() == Int(storage) }
fn Card.place(self) -> Size { Int(@bits >> 16) }

fn Card.move_to(edit self, storage: Storage, place: Size) {
  claim @has(storage) and @place() == place
  claim @size() == (old self).size() and @rights() == (old self).rights()
  claim identical(@odds, old @odds)

  @bits = (@bits & 0xfff) | u64(Int(storage) << 12) | (u64(place) << 16)
}

// Takes account of a short history's next answers, which follow the `earlier` ones.
inline fn Card.advance(
  edit self,
  gains: Gains,
  earlier: ProofOnly<List<Answer>>,
  answers: [Answer],
) {
  require @size() + answers.size < min_block
  proved require @size() == earlier.size and @rights() == rights_in(earlier)

  claim @storage() == (old self).storage() and @place() == (old self).place()
  claim @size() == earlier.size + answers.size and @rights() == rights_in(earlier + answers)
  claim if identical(old @odds, plain_odds_after(gains, earlier)) {
    identical(@odds, plain_odds_after(gains, earlier + answers))
  }

  var odds = @odds, rights = 0
  for answer in answers {
    odds = gains.apply(odds, answer)
    rights += Int(answer is :right)
  }

  @odds = odds
  @count(answers.size, rights)
}

inline fn Card.count(edit self, answers: Size, rights: Size) {
  proved require @size() + answers < 64 and @rights() + rights < 64

  claim @storage() == (old self).storage() and @place() == (old self).place()
  claim @size() == (old self).size() + answers and @rights() == (old self).rights() + rights
  claim identical(@odds, old @odds)

  @bits += u64(answers | (rights << 6))
}

inline fn Card.evidence(self) -> Evidence {
  Evidence { chance: tracing.plain_chance(@odds), answers: @size(), right_answers: @rights() }
}

// A long history, in a block whose `capacity` is more than its size.
type LongCard { label: Label, place: Size, capacity: Size, size: Size, rights: Size, odds: Odds }

fn LongCard.after(
  self,
  gains: Gains,
  earlier: ProofOnly<List<Answer>>,
  answers: [Answer],
) -> LongCard {
  proved require @size == earlier.size and @rights == rights_in(earlier)
  proved require earlier.size + answers.size <= max_level

  claim result.label == @label and result.place == @place and result.capacity == @capacity
  claim result.size == @size + answers.size and result.rights == rights_in(earlier + answers)
  claim if identical(@odds, odds_after(gains, earlier)) {
    identical(result.odds, odds_after(gains, earlier + answers))
  }

  var odds = @odds
  for at, answer in answers {
    invariant if identical(@odds, odds_after(gains, earlier)) {
      identical(odds, odds_after(gains, earlier + answers[..at]))
    }

    odds = odds.after(gains, answer)
  }

  rights = @rights + answers.count(answer => answer is :right)
  LongCard { ..self, size: @size + answers.size, rights, odds }
}

fn LongCard.evidence(self) -> Evidence {
  Evidence { chance: @odds.chance(), answers: @size, right_answers: @rights }
}

pub type Archive { snug: List<Answer>, pool: Pool, long: List<LongCard> }

pub fn Archive.new() -> Archive { Archive { snug: [], pool: Pool(), long: [] } }

// A history as proofs see it.
pub spec data File {
  answers: List<Answer>,
  settled: Int,  // How many of the answers its card has taken account of.
  odds: KeptOdds,
  end: Int?,  // Where its next answer goes, if it's in a block.
}

pub spec type KeptOdds = plain(F64) | leveled(Odds)

pub spec fn File.is_settled(self) -> Bool { @settled == @answers.size }

// Whether its odds are what its settled answers give, at these gains.
pub spec fn File.is_traced(self, gains: Gains) -> Bool {
  0 <= @settled <= @answers.size <= max_level and match @odds {
    :plain(odds) => identical(odds, plain_odds_after(gains, @answers[..@settled]))
    :leveled(odds) => identical(odds, odds_after(gains, @answers[..@settled]))
  }
}

// Whether this is `before` with more answers, and its odds are still right if they were.
pub spec fn File.extends(self, before: File, answers: [Answer], gains: Gains) -> Bool {
  @answers == before.answers + answers and (@is_traced(gains) or not before.is_traced(gains))
}

// The history that a card stands for. This is none if the card's counts are wrong, or if its block
// is anybody else's.
pub spec fn Archive.file(self, label: Label, card: Card) -> File? {
  opaque

  claim if result is some(file) { 0 <= file.settled <= file.answers.size <= max_level }

  if card.is_blank() {
    return File { answers: [], settled: 0, odds: :plain(card.odds), end: none }
  }

  if card.has(:long) {
    long = try @long.get(card.place())
    loan = try @pool.loans.get(long.place)
    is_valid = long.label == label
      and loan.label == label
      and loan.size == long.capacity
      and long.capacity % min_block == 0
      and min_block <= long.size <= loan.answers.size < long.capacity
      and long.rights == rights_in(loan.answers[..long.size])
    if not is_valid { return none }
    return File {
      answers: loan.answers,
      settled: long.size,
      odds: :leveled(long.odds),
      end: long.place + loan.answers.size,
    }
  }

  if card.has(:roomy) {
    loan = try @pool.loans.get(card.place())
    is_valid = loan.label == label
      and loan.size == min_block
      and card.size() <= loan.answers.size < min_block
      and card.rights() == rights_in(loan.answers[..card.size()])
    if not is_valid { return none }
    return File {
      answers: loan.answers,
      settled: card.size(),
      odds: :plain(card.odds),
      end: card.place() + loan.answers.size,
    }
  }

  if not card.has(:snug) or card.size() >= min_block or card.place() + card.size() > @snug.size {
    return none
  }

  answers = @snug[card.place()..card.place() + card.size()]
  if card.rights() != rights_in(answers) { return none }
  File { answers, settled: card.size(), odds: :plain(card.odds), end: none }
}

// Whether every other history is just as it was before.
pub spec fn Archive.keeps_others(self, before: Archive, label: Label) -> Bool {
  every other: Label {
    every card: Card {
      other == label
        or before.file(other, card) is none
        or identical(@file(other, card), before.file(other, card))
    }
  }
}

proof fn others_are_kept(after: Archive, before: Archive, label: Label) {
  require after.pool.keeps_others(before.pool, label), before.snug.is_prefix_of(after.snug)
  require before.long.size <= after.long.size
  require every at, long in before.long { long.label == label or identical(after.long[at], long) }

  claim after.keeps_others(before, label)
}

// A history as of when it was last settled.
pub inline fn Archive.history(self, label: ProofOnly<Label>, card: Card) -> [Answer] {
  proved require @file(label, card) is not none

  claim @file(label, card) is some(file) and result == file.answers[..file.settled]
  claim never panics

  @settled_answers(card)
}

inline fn Archive.settled_answers(self, card: Card) -> [Answer] {
  claim every label: Label {
    if @file(label, card) is some(file) { result == file.answers[..file.settled] }
  }

  if card.has(:long) {
    long = @long[card.place()]
    return @pool.cells[long.place..long.place + long.size]
  }

  answers = if card.has(:snug) { @snug[..] } else { @pool.cells[..] }
  answers[card.place()..card.place() + card.size()]
}

// Starts fetching a history that will be read soon.
pub inline fn Archive.prefetch(self, card: Card) {
  answers = if card.has(:snug) { @snug[..] } else { @pool.cells[..] }
  answers.prefetch(card.place())
  answers.prefetch(card.place() + card.size())
}

pub inline fn Archive.prefetch_open(self, end: Size) { @pool.cells.prefetch(end) }

// Whether this is what the card's history shows, provided that its odds are up to date.
pub spec fn Archive.shows(self, card: Card, evidence: Evidence) -> Bool {
  every label: Label {
    every gains: Gains {
      if @file(label, card) is some(file) and file.is_settled() and file.is_traced(gains) {
        evidence.is_from(gains, file.answers)
      }
    }
  }
}

pub inline fn Archive.evidence(self, card: Card) -> Evidence {
  claim @shows(card, result)

  if card.has(:long) { @long[card.place()].evidence() } else { card.evidence() }
}

// Gives a blank card an open history, and returns its end.
pub fn Archive.open(edit self, label: Label, edit card: Card) -> Size {
  require card.is_blank()

  claim @keeps_others(old self, label)
  claim (old self).file(label, old card) is some(before)
    and identical(@file(label, card), File { ..before, end: result })

  card.move_to(:roomy, @pool.lend(min_block, label))
  proof others_are_kept(self, old self, label)
  card.place()
}

// Adds to an open history, unless that would bring its size to a multiple of the smallest block.
// Then it returns false, and the caller has to settle the history and use `add`.
pub inline fn Archive.add_to_open(
  edit self,
  label: ProofOnly<Label>,
  card: ProofOnly<Card>,
  edit end: Size,
  answers: [Answer],
) -> Bool {
  proved require @file(label, card) is some(file) and file.end == end

  claim if not result { identical(self, old self) and end == old end }
  claim @keeps_others(old self, label)
  claim if result and (old self).file(label, card) is some(before) {
    identical(@file(label, card), File { ..before, answers: before.answers + answers, end })
  }

  start = end
  if start % min_block + answers.size >= min_block { return false }

  @pool.append(proof_only(@start(card)), start, answers)
  end = start + answers.size
  proof others_are_kept(self, old self, label)
  true
}

pub fn Archive.open_history(self, label: ProofOnly<Label>, card: Card, end: Size) -> [Answer] {
  proved require @file(label, card) is some(file) and file.end == end

  claim @file(label, card) is some(file) and result == file.answers
  claim never panics

  @pool.cells[@start(card)..end]
}

pub fn Archive.open_evidence(
  self,
  label: ProofOnly<Label>,
  card: Card,
  end: Size,
  gains: Gains,
) -> Evidence {
  proved require @file(label, card) is some(file) and file.end == end

  claim if @file(label, card) is some(file) and file.is_traced(gains) {
    result.is_from(gains, file.answers)
  }

  spec earlier = @pool.cells[@start(card)..@end(card)]
  news = @pool.cells[@end(card)..end]
  prove @file(label, card) is some(file)
    and earlier == file.answers[..file.settled]
    and earlier + news == file.answers
  if card.has(:long) {
    return @long[card.place()].after(gains, proof_only(earlier), news).evidence()
  }

  var settled = card
  settled.advance(gains, proof_only(earlier), news)
  settled.evidence()
}

// Brings an open history's card up to date.
pub inline fn Archive.settle(
  edit self,
  label: ProofOnly<Label>,
  edit card: Card,
  end: Size,
  gains: Gains,
) {
  proved require @file(label, card) is some(file) and file.end == end

  claim @keeps_others(old self, label)
  claim (old self).file(label, old card) is some(before)
    and @file(label, card) is some(file)
    and file.extends(before, [], gains)
    and file.is_settled()
    and file.end == end

  spec earlier = @pool.cells[@start(card)..@end(card)]
  news = @pool.cells[@end(card)..end]
  prove @file(label, card) is some(file)
    and earlier == file.answers[..file.settled]
    and earlier + news == file.answers
  if card.has(:long) {
    @long[card.place()] = @long[card.place()].after(gains, proof_only(earlier), news)
  } else {
    card.advance(gains, proof_only(earlier), news)
  }

  proof others_are_kept(self, old self, label)
}

pub fn Archive.close(edit self, label: ProofOnly<Label>, edit card: Card, end: Size, gains: Gains) {
  proved require @file(label, card) is some(file) and file.end == end

  claim @keeps_others(old self, label)
  claim (old self).file(label, old card) is some(before)
    and @file(label, card) is some(file)
    and file.extends(before, [], gains)
    and file.is_settled()

  @settle(label, edit card, end, gains)
  if not card.has(:long) { @tighten(label, edit card) }
}

// Moves a short history out of its block.
inline fn Archive.tighten(edit self, label: ProofOnly<Label>, edit card: Card) {
  proved require @file(label, card) is some(file) and file.is_settled() and card.has(:roomy)

  claim @keeps_others(old self, label)
  claim (old self).file(label, old card) is some(before)
    and identical(@file(label, card), File { ..before, end: none })

  start = card.place()
  card.move_to(:snug, @snug.size)
  @snug.extend(@pool.cells[start..start + card.size()])
  prove @snug[card.place()..card.place() + card.size()] == @pool.loans[start].answers
  @pool.give_back(start, min_block)
  proof others_are_kept(self, old self, label)
}

// Moves a snug history back to a block.
fn Archive.loosen(edit self, label: Label, edit card: Card) {
  proved require @file(label, card) is not none and card.has(:snug)

  claim @keeps_others(old self, label) and card.has(:roomy)
  claim (old self).file(label, old card) is some(before)
    and before.is_settled()
    and identical(@file(label, card), File { ..before, end: card.place() + card.size() })

  place = @pool.lend(min_block, label)
  @pool.append(proof_only(place), place, @snug[card.place()..card.place() + card.size()])
  card.move_to(:roomy, place)
  proof others_are_kept(self, old self, label)
}

// Whether `card` now stands for a settled history, in a block, that has these answers added.
spec fn Archive.has_added(
  self,
  card: Card,
  before: Archive,
  earlier: Card,
  label: Label,
  answers: [Answer],
  gains: Gains,
) -> Bool {
  @keeps_others(before, label)
    and before.file(label, earlier) is some(was)
    and @file(label, card) is some(file)
    and file.extends(was, answers, gains)
    and file.is_settled()
    and file.end is not none
}

// Adds to a history that's closed or has just been settled.
pub inline fn Archive.add(
  edit self,
  label: Label,
  edit card: Card,
  answers: [Answer],
  gains: Gains,
) {
  proved require @file(label, card) is some(file) and file.is_settled() and not card.is_blank()

  claim @has_added(card, old self, old card, label, answers, gains)

  if card.has(:snug) { @loosen(label, edit card) }
  if card.has(:long) {
    @add_to_long(label, card, answers, gains)
  } else if card.size() + answers.size >= min_block {
    @make_long(label, edit card, answers, gains)
  } else {
    @add_to_short(label, edit card, answers, gains)
  }
}

inline fn Archive.add_to_short(
  edit self,
  label: Label,
  edit card: Card,
  answers: [Answer],
  gains: Gains,
) {
  proved require @file(label, card) is some(file) and file.is_settled() and card.has(:roomy)
  proved require card.size() + answers.size < min_block

  claim @has_added(card, old self, old card, label, answers, gains)

  spec earlier = @pool.loans[card.place()].answers
  @pool.append(proof_only(card.place()), card.place() + card.size(), answers)
  card.advance(gains, proof_only(earlier), answers)
  proof others_are_kept(self, old self, label)
}

fn Archive.make_long(edit self, label: Label, edit card: Card, answers: [Answer], gains: Gains) {
  proved require @file(label, card) is some(file) and file.is_settled() and card.has(:roomy)
  proved require card.size() + answers.size >= min_block

  claim @has_added(card, old self, old card, label, answers, gains)

  size = card.size() + answers.size
  capacity = block_size(size)
  place = @pool.enlarge(card.place(), min_block, card.size(), capacity, label)
  @pool.append(proof_only(place), place + card.size(), answers)

  history = @pool.cells[place..place + size]
  prove history == @pool.loans[place].answers
  rights = history.count(answer => answer is :right)
  @long.push(LongCard {
    label,
    place,
    capacity,
    size,
    rights,
    odds: tracing.follow(gains, history),
  })

  card.move_to(:long, @long.size - 1)
  proof others_are_kept(self, old self, label)
}

fn Archive.add_to_long(edit self, label: Label, card: Card, answers: [Answer], gains: Gains) {
  proved require @file(label, card) is some(file) and file.is_settled() and card.has(:long)

  claim @has_added(card, old self, card, label, answers, gains)

  edit long = @long[card.place()]
  spec earlier = @pool.loans[long.place].answers
  if long.size + answers.size >= long.capacity {
    capacity = block_size(long.size + answers.size)
    long.place = @pool.enlarge(long.place, long.capacity, long.size, capacity, label)
    long.capacity = capacity
  }

  @pool.append(proof_only(long.place), long.place + long.size, answers)
  long = long.after(gains, proof_only(earlier), answers)
  proof others_are_kept(self, old self, label)
}

// Where a history that's in a block begins.
inline fn Archive.start(self, card: Card) -> Size {
  if card.has(:long) { @long[card.place()].place } else { card.place() }
}

// Where it ended when it was last settled.
pub inline fn Archive.end(self, card: Card) -> Size {
  claim every label: Label {
    if @file(label, card) is some(file) and file.is_settled() and file.end is some(end) {
      result == end
    }
  }

  @start(card) + if card.has(:long) { @long[card.place()].size } else { card.size() }
}

// Whether this is `before`, but for its odds.
pub spec fn File.is_retraced(self, before: File) -> Bool {
  @answers == before.answers and @settled == before.settled and @end == before.end
}

// Whether this card's odds are right at these gains, if they're kept in the archive.
pub spec fn Archive.is_ready_to_retrace(self, label: Label, card: Card, gains: Gains) -> Bool {
  @file(label, card) is some(file) and (file.odds is :plain(_) or file.is_traced(gains))
}

// Works out what the long histories show at new rates. Their cards needn't change.
pub fn Archive.retrace_long(edit self, calibrations: [Calibration]) {
  claim every label: Label {
    every card: Card {
      if (old self).file(label, card) is some(before) and label.skill < calibrations.size {
        @file(label, card) is some(file)
          and file.is_retraced(before)
          and @is_ready_to_retrace(label, card, calibrations[label.skill].gains[label.group])
      }
    }
  }

  @long = parallel.map(@long, long => {
    gains = calibrations[long.label.skill].gains[long.label.group]
    LongCard {
      ..long,
      odds: tracing.follow(gains, @pool.cells[long.place..long.place + long.size]),
    }
  })
}

// Whether `card` is `before`, brought up to date at these gains.
pub spec fn Archive.has_retraced(self, card: Card, before: Card, gains: Gains) -> Bool {
  every label: Label {
    if @is_ready_to_retrace(label, before, gains) and @file(label, before) is some(was) {
      @file(label, card) is some(file) and file.is_retraced(was) and file.is_traced(gains)
    }
  }
}

// Works out what a short history shows at new gains.
pub inline fn Archive.retrace(self, edit card: Card, gains: Gains) {
  claim @has_retraced(card, old card, gains)

  if not card.has(:long) {
    card.odds = tracing.follow_short(gains, @settled_answers(card))
  }
}
