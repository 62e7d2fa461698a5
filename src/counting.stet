// Gathers one skill's histories, counts those that are equal, and leaves out a group's.

import sorted/numbers
import ./encoding { LongHistory, digit_size, is_long, max_short_digits, word_of }
import ./grouping { Group, groups }
import ./model { Answer, rights_in }

// Short histories are kept apart by their number of digits.
pub const batches = max_short_digits + 1

// One student's history, as proofs see it.
pub data Entry { group: Group, history: List<Answer> }

// The histories of every group but one, in order.
pub spec fn histories_without(entries: [Entry], left_out: Group?) -> [List<Answer>] {
  entries.filter(entry => entry.group != left_out).map(entry => entry.history)
}

pub spec fn answers_in(entries: [Entry]) -> Int {
  histories_without(entries, none).sum(history => history.size)
}

// Whether these are the same, apart from one group's histories.
pub spec fn differ_only_in(a: [Entry], b: [Entry], group: Group) -> Bool {
  a.size == b.size and every at, entry in a {
    entry.group == b[at].group and (entry.group == group or entry.history == b[at].history)
  }
}

pub proof fn left_out_histories_are_ignored(a: [Entry], b: [Entry], left_out: Group) {
  require differ_only_in(a, b, left_out)

  claim histories_without(a, left_out) == histories_without(b, left_out)

  if a.size > 0 {
    left_out_histories_are_ignored(a[..a.size - 1], b[..b.size - 1], left_out)
  }
}

// Whether this history is short, and has this word and number of digits. An empty one has none.
pub spec fn has_word(history: [Answer], digits: Int, word: u32) -> Bool {
  opaque

  0 < history.size
    and not is_long(history)
    and history.size / digit_size == digits
    and word_of(history) == word
}

// How many histories and answers there are. These are Ints, or F64s once each has its weight.
pub data Counts<Number: Plain> { histories: Number, rights: Number, wrongs: Number }

const no_counts = Counts<Int> { histories: 0, rights: 0, wrongs: 0 }

// Whether these count each history that isn't empty once, and each answer once.
pub spec fn are_counts_of(counts: Counts<Int>, histories: [List<Answer>]) -> Bool {
  counts.histories == histories.count(history => history.size > 0)
    and counts.rights == histories.sum(history => rights_in(history))
    and counts.wrongs == histories.sum(history => history.size - rights_in(history))
}

pub proof fn answers_are_right_or_wrong(counts: Counts<Int>, histories: [List<Answer>]) {
  require are_counts_of(counts, histories)

  claim counts.rights + counts.wrongs == histories.sum(history => history.size)
}

// The part of a census that sorting leaves as it is: the long histories, and each group's counts.
type Ledger {
  long: List<(Group, LongHistory)>,
  counts: [Counts<Int>; groups],
  entries: ProofOnly<List<Entry>>,
}
  claim every left_out: Group? {
    are_made_of(longs_without(@long, left_out), histories_without(@entries, left_out))
  }
  claim every left_out: Group? {
    add_up_to(@counts, left_out, histories_without(@entries, left_out))
  }

spec fn longs_without(longs: [(Group, LongHistory)], left_out: Group?) -> [LongHistory] {
  longs.filter(pair => pair.0 != left_out).map(pair => pair.1)
}

// Whether these are the long ones among those histories, in order.
pub spec fn are_made_of(longs: [LongHistory], histories: [List<Answer>]) -> Bool {
  wanted = histories.filter(history => is_long(history))
  longs.size == wanted.size and every at, long in longs { long.is_made_of(wanted[at]) }
}

spec fn add_up_to(
  counts: [Counts<Int>; groups],
  left_out: Group?,
  histories: [List<Answer>],
) -> Bool {
  own = if left_out is some(group) { counts[group] } else { no_counts }
  counts.sum(each => each.histories) - own.histories == histories.count(history => history.size > 0)
    and counts.sum(each => each.rights) - own.rights == histories.sum(history => rights_in(history))
    and counts.sum(each => each.wrongs) - own.wrongs
      == histories.sum(history => history.size - rights_in(history))
}

inline fn Ledger.add(edit self, group: Group, history: [Answer]) {
  claim @entries == old @entries + [Entry { group, history }]

  @entries = proof_only(@entries + [Entry { group, history }])
  proof one_more_entry(old @entries, Entry { group, history })
  if history.is_empty() { return }

  rights = history.count(answer => answer is :right)
  @counts[group].histories += 1
  @counts[group].rights += rights
  @counts[group].wrongs += history.size - rights
  if history.size / digit_size > max_short_digits { @long.push((group, LongHistory(history))) }
}

proof fn one_more_entry(entries: [Entry], entry: Entry) {
  claim every left_out: Group? {
    histories_without(entries + [entry], left_out)
      == histories_without(entries, left_out)
        + if entry.group == left_out { [] } else { [entry.history] }
  }
}

// A short history's word, with its student's group in the byte below.
type Mark = u64

spec fn is_mark_of(mark: Mark, word: u32, left_out: Group?) -> Bool {
  mark >> 8 == word and mark & 0xff != left_out
}

// One skill's histories as digits, each with its student's group.
pub type Census { short: [List<Mark>; batches], ledger: Ledger }
  claim every marks in @short {
    every mark in marks { mark >> 40 == 0 and mark & 0xff < groups }
  }
  claim every digits, marks in @short {
    every word: u32 {
      every left_out: Group? {
        marks.count(mark => is_mark_of(mark, word, left_out))
          == histories_without(@entries(), left_out)
            .count(history => has_word(history, digits, word))
      }
    }
  }

pub spec fn Census.entries(self) -> [Entry] { @ledger.entries }

pub fn Census.new() -> Census {
  claim result.entries().is_empty()

  ledger = Ledger { long: [], counts: [no_counts; groups], entries: proof_only([]) }
  Census { short: [List(); batches], ledger }
}

pub fn Census.add(edit self, group: Group, history: [Answer]) {
  claim @entries() == (old self).entries() + [Entry { group, history }]

  proof one_more_entry(@entries(), Entry { group, history })
  @ledger.add(group, history)
  digits = history.size / digit_size
  if not history.is_empty() and digits <= max_short_digits {
    @short[digits].push(mark_of(word_of(history), group))
  }
}

inline fn mark_of(word: u32, group: Group) -> Mark {
  claim result >> 8 == word and result & 0xff == group and result >> 40 == 0

  (u64(word) << 8) | group
}

// A short history, and how many students in each group have it.
type Kind { word: u32, students: [u32; groups] }

spec fn Kind.students_without(self, left_out: Group?) -> Int {
  claim result >= 0

  @students.sum() - if left_out is some(group) { @students[group] } else { 0 }
}

spec fn students_of(kinds: [Kind], word: u32, left_out: Group?) -> Int {
  kinds.sum(kind => if kind.word == word { kind.students_without(left_out) } else { 0 })
}

spec fn are_in_order(kinds: [Kind]) -> Bool {
  every at, kind in kinds {
    every earlier in 0..at { kinds[earlier].word < kind.word }
  }
}

// A census whose equal histories have been counted.
pub type Sorted { short: [List<Kind>; batches], ledger: Ledger }
  claim every kinds in @short { are_in_order(kinds) }
  claim every digits, kinds in @short {
    every word: u32 {
      every left_out: Group? {
        students_of(kinds, word, left_out) == histories_without(@entries(), left_out)
          .count(history => has_word(history, digits, word))
      }
    }
  }

pub spec fn Sorted.entries(self) -> [Entry] { @ledger.entries }

pub fn Census.sorted(take self) -> Sorted {
  claim identical(result.entries(), @entries())

  var short = [List<Kind>(); batches]
  for digits in 0..batches { short[digits] = kinds_of(@short[digits]) }

  Sorted { short, ledger: @ledger }
}

spec fn are_kinds_of(kinds: [Kind], marks: [Mark]) -> Bool {
  are_in_order(kinds) and every word: u32 {
    every left_out: Group? {
      students_of(kinds, word, left_out) == marks.count(mark => is_mark_of(mark, word, left_out))
    }
  }
}

fn kinds_of(take marks: List<Mark>) -> List<Kind> {
  proved require every mark in marks { mark >> 40 == 0 }

  claim are_kinds_of(result, marks)

  numbers.sort_u64s(edit marks)
  count_kinds(marks)
}

// Whether the next mark is of a new kind is hard to predict, so this has no branch for it.
fn count_kinds(marks: [Mark]) -> List<Kind> {
  proved require every mark in marks { mark >> 40 == 0 }
  proved require every at in 1..marks.size { marks[at - 1] <= marks[at] }

  claim are_kinds_of(result, marks)

  var size = min(marks.size, 1)
  for at in 1..marks.size { size += Int(marks[at] >> 8 != marks[at - 1] >> 8) }

  var kinds = List.filled(size, Kind { word: 0, students: [0; groups] })
  var count = 0, last: u32 = 0  // No word is 0, since every lead has a 1.
  for at, mark in marks {
    // The kinds so far count the marks so far, and the rest are untouched.
    invariant are_kinds_of(kinds[..count], marks[..at])
    invariant every unused in count..kinds.size { kinds[unused].students == [0; groups] }

    word = u32.wrap(mark >> 8)
    spec before = kinds[..count]
    count += Int(word != last)
    last = word
    kinds[count - 1].word = word
    kinds[count - 1].students[u8.wrap(mark)] += 1
    proof one_more_mark(before, kinds[..count], marks[..at], mark)
  }

  kinds.truncate(count)
  kinds
}

proof fn one_more_mark(before: [Kind], after: [Kind], marks: [Mark], mark: Mark) {
  require are_kinds_of(before, marks), mark & 0xff < groups, after.size > 0
  require after.size == before.size or after.size == before.size + 1
  require after[..after.size - 1] == before[..after.size - 1]
    and after[after.size - 1].word == mark >> 8
  require if after.size == before.size {
    before[before.size - 1].word == mark >> 8
  } else {
    before.size == 0 or before[before.size - 1].word < mark >> 8
  }

  require every group in 0..groups {
    after[after.size - 1].students[group]
      == Int(group == mark & 0xff)
        + if after.size == before.size { before[before.size - 1].students[group] } else { 0 }
  }

  claim are_kinds_of(after, marks + [mark])
}

// A short history, and how many students have it.
pub data Repeated { word: u32, students: u32 }

pub spec fn students_with(list: [Repeated], word: u32) -> Int {
  list.sum(each => if each.word == word { each.students } else { 0 })
}

// Whether each word is listed once, in order, and only if somebody has it.
spec fn is_tidy(list: [Repeated]) -> Bool {
  every at, each in list {
    each.students > 0 and every earlier in 0..at { list[earlier].word < each.word }
  }
}

// All that a fit is given.
pub data Roll { short: [List<Repeated>; batches], long: List<LongHistory>, counts: Counts<Int> }

// Whether the roll has each of these histories once, and nothing else.
pub spec fn Roll.is_of(self, histories: [List<Answer>]) -> Bool {
  are_counts_of(@counts, histories)
    and are_made_of(@long, histories)
    and every digits, list in @short {
      is_tidy(list) and every word: u32 {
        students_with(list, word) == histories.count(history => has_word(history, digits, word))
      }
    }
}

// Every history but those of one group.
pub fn Sorted.without(self, left_out: Group?) -> Roll {
  claim result.is_of(histories_without(@entries(), left_out))

  var short = [List<Repeated>(); batches]
  for digits in 0..batches {
    invariant every done in 0..digits {
      is_tidy(short[done]) and every word: u32 {
        students_with(short[done], word) == students_of(@short[done], word, left_out)
      }
    }

    short[digits] = kinds_without(@short[digits], left_out)
  }

  own = if left_out is some(group) { @ledger.counts[group] } else { no_counts }
  counts = Counts {
    histories: @ledger.counts.sum(each => each.histories) - own.histories,
    rights: @ledger.counts.sum(each => each.rights) - own.rights,
    wrongs: @ledger.counts.sum(each => each.wrongs) - own.wrongs,
  }

  var long = List<LongHistory>()
  for at, pair in @ledger.long {
    invariant long == longs_without(@ledger.long[..at], left_out)

    if pair.0 != left_out { long.push(pair.1) }
  }

  Roll { short, long, counts }
}

fn kinds_without(kinds: [Kind], left_out: Group?) -> List<Repeated> {
  proved require are_in_order(kinds)

  claim is_tidy(result)
  claim every word: u32 {
    students_with(result, word) == students_of(kinds, word, left_out)
  }

  // Each kind is written, whether or not it's kept, to avoid a branch.
  var kept = List.filled(kinds.size, Repeated { word: 0, students: 0 }), count = 0
  for at, kind in kinds {
    // What has been kept so far is tidy, and counts the kinds so far.
    invariant 0 <= count <= at and kept.size == kinds.size and is_tidy(kept[..count])
    invariant every done in 0..count { kept[done].word <= kinds[at - 1].word }
    invariant every word: u32 {
      students_with(kept[..count], word) == students_of(kinds[..at], word, left_out)
    }

    var students = kind.students.sum(each => Int(each))
    if left_out is some(group) { students -= kind.students[group] }

    kept[count] = Repeated { word: kind.word, students: u32(students) }
    count += Int(students > 0)
  }

  kept.truncate(count)
  kept
}

// So what's left out has no effect on a fit, not even on the order of the lanes, which would change
// how their sums are rounded.
pub proof fn histories_have_one_roll(a: Roll, b: Roll, histories: [List<Answer>]) {
  require a.is_of(histories), b.is_of(histories)

  claim identical(a, b)

  prove every digits in 0..batches { a.short[digits] == b.short[digits] } by {
    tidy_lists_agree(a.short[digits], b.short[digits])
  }
}

proof fn tidy_lists_agree(a: [Repeated], b: [Repeated]) {
  require is_tidy(a),
    is_tidy(b),
    every word: u32 { students_with(a, word) == students_with(b, word) }
  decreases a.size

  claim a == b

  if a.last() is some(last) { last_word_is_highest(a, last.word) }

  if b.last() is some(last) { last_word_is_highest(a, last.word) }

  if a.size > 0 { tidy_lists_agree(a[..a.size - 1], b[..b.size - 1]) }
}

proof fn last_word_is_highest(list: [Repeated], word: u32) {
  require is_tidy(list)

  claim if list.size == 0 or list[list.size - 1].word < word { students_with(list, word) == 0 }
  claim if list.last() is some(last) and last.word == word {
    students_with(list, word) == last.students
  }

  if list.size > 0 { last_word_is_highest(list[..list.size - 1], word) }
}
