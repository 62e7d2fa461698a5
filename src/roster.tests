fn expect_agreement(added: [Text], others: [Text]) {
  var roster = Roster<Int>(), plain = Set<Text>()
  for name in added {
    expect roster.number(name) == plain.position(name)
    if plain.add(name) { expect roster.add(name, name.size) == plain.size - 1 }
  }

  for name in added + others { expect roster.number(name) == plain.position(name) }
  for number in 0..plain.size { expect roster.at(number) == plain.key_at(number).size }
}

test "a roster agrees with a Set" (added: List<Text>, others: List<Text>) {
  expect_agreement(added, others)
}

test "names that differ in one byte, or only in size, are told apart" {
  var names = List<Text>()
  for size in 0..34 {
    names.push("\0".repeat(size))
    for at in 0..size { names.push("a".repeat(at) + "b" + "a".repeat(size - at - 1)) }
  }

  expect Set.of(names.map(name => Key(name))).size == names.size
  expect_agreement(names, List.filled_by(34, size => "a".repeat(size)))
}

test "a long name isn't mistaken for another with the same key" {
  var roster = Roster<Int>()
  _ = roster.add("a name of over 15 bytes", 0)
  roster.members[0].key = Key("another of over 15 bytes")
  roster.place(0)
  expect roster.number("another of over 15 bytes") is none
}

test "nearly all numbered names are quick to find" {
  var roster = Roster<Int>()
  prefix = each("", "student", "somebody.at.a.school.example/")
  for number in 0..1500 { _ = roster.add("{prefix}{number}", 0) }
  expect roster.names.count(name => roster.quick_number(name) is none) < 5
}
