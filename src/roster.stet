// Numbers students by name, in the order that they're added, and keeps a value for each.
//
// A Set of the names has the last word. In front of it is a smaller table that finds nearly all of
// them without reading a name's text. A name that doesn't fit there costs only a lookup in the Set,
// so names that were chosen to collide do no harm.

const bucket_size = 4

// A name can be in this many buckets, which share a cache line.
const probes = 4

// The table has at least this many slots for each name, so that few buckets overflow.
const slots_per_name = 2

// A name of up to this many bytes is all in its key.
const max_packed = 15

type Key { head: u64, tail: u64 }

// A slot holds a name's number in its low bits, and the rest of its bits are from the name's hash.
type Bucket = [u32; bucket_size]

const vacant = u32.max_value()

// The value is beside the key, so that one read from memory brings both.
type Member<T: Plain> { key: Key, value: T }

pub type Roster<T: Plain> {
  pub readonly names: Set<Text>,
  members: List<Member<T>>,
  buckets: List<Bucket>,
  number_mask: u32,  // A slot's low bits.
}
  // The buckets are left out, since whatever they suggest is checked against its key.
  claim @members.size == @names.size
  claim every number, member in @members { member.key.fits(@names.key_at(number)) }

pub fn Roster.new() -> Roster<T> {
  Roster { names: Set(), members: [], buckets: [], number_mask: 0 }
}

// Returns the name's number if it's quick to find. If not, the name may still be on the roster.
pub inline fn Roster.quick_number(self, name: Str) -> Size? {
  claim if result is some(number) { @names.position(name) == number }

  key = Key(name)
  (bucket, tag) = @home(key)
  for probe in 0..probes {
    slots = try @buckets.get(bucket ^ probe)

    // This clears the high bits of a slot that has the same tag, which makes it the smallest.
    number = Int(min(min(slots[0] ^ tag, slots[1] ^ tag), min(slots[2] ^ tag, slots[3] ^ tag)))
    member = @members.get(number) else continue
    proof keys_tell_names_apart(key, name, @names.key_at(number))
    is_same = member.key == key and (name.size <= max_packed or @names.key_at(number) == name)
    return if is_same { number } else { none }
  }

  none
}

pub fn Roster.number(self, name: Str) -> Size? {
  claim result == @names.position(name)

  @quick_number(name) else @names.position(name)
}

pub inline fn Roster.at(self, number: Size) -> edit T { @members[number].value }

// Adds a new name, and returns its number.
pub fn Roster.add(edit self, name: Str, value: T) -> Size {
  require not @names.has(name)

  claim result == old @names.size and @names.size == result + 1
  claim @names.key_at(result) == name and identical(@at(result), value)
  claim every number in 0..result {
    @names.key_at(number) == (old @names).key_at(number)
      and identical(@at(number), (old self).at(number))
  }

  @names.add(name)
  @members.push(Member { key: Key(name), value })
  if @members.size * slots_per_name <= @buckets.size * bucket_size {
    @place(@members.size - 1)
  } else {
    @buckets = List.filled(max(1, 2 * @buckets.size), [vacant; bucket_size])
    @number_mask = u32(@buckets.size * bucket_size / slots_per_name - 1)
    for number in 0..@members.size { @place(number) }
  }

  @members.size - 1
}

fn Roster.place(edit self, number: Size) {
  (bucket, tag) = @home(@members[number].key)
  for probe in 0..min(probes, @buckets.size) {
    if edit @buckets[bucket ^ probe].first_where(slot => slot == vacant) is some(slot) {
      slot = tag | u32(number)
      return
    }
  }
}

// The key's bucket, and the high bits of its slot.
inline fn Roster.home(self, key: Key) -> (Int, u32) {
  hash = mix(key.head, key.tail)
  (Int(hash >> 32) & (@buckets.size - 1), u32.wrap(hash) & ~@number_mask)
}

// The tail has the name's size, or 0xff if it's long, and its last seven bytes if it has eight or
// more. The head has the rest of a short name, or a hash of the rest of a long one.
inline fn Key.new(name: [u8]) -> Key {
  claim result.fits(name)

  if name.size < 8 {
    return Key { head: name.load_le64_padded(), tail: u64(name.size) }
  }

  last_seven = name.load_le64(name.size - 8) & ~u64(0xff)
  if name.size <= max_packed {
    return Key { head: name.load_le64(0), tail: last_seven | u64(name.size) }
  }

  var head = u64(name.size)
  for at in 0..name.size - 7 by 8 { head = mix(head, name.load_le64(at)) }
  Key { head, tail: last_seven | 0xff }
}

inline fn mix(a: u64, b: u64) -> u64 {
  (x, y) = (a ^ 0x9e37_79b9_7f4a_7c15, b ^ 0xd1b5_4a32_d192_ed03)
  x.mul_high(y) ^ (x *% y)
}

// Whether the key spells out this name, or else says that the name is too long for that.
spec fn Key.fits(self, name: [u8]) -> Bool {
  if name.size > max_packed { return u8.wrap(@tail) == 0xff }

  u8.wrap(@tail) == name.size
    and (every at in 0..8 { at >= name.size or name[at] == u8.wrap(@head >> (8 * at)) })
    and every at in 1..8 {
      name.size < 8 or name[name.size - 8 + at] == u8.wrap(@tail >> (8 * at))
    }
}

proof fn keys_tell_names_apart(key: Key, a: [u8], b: [u8]) {
  claim if key.fits(a) and key.fits(b) and a.size <= max_packed { a == b }
}
