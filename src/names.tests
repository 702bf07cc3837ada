import sim

// Names that differ only in one byte or in their size, around each size at which the code changes.
fn any_name() -> List<u8> {
  var name = List.filled(sim.one_of([0, 1, 7, 8, 9, 15, 16, 17, 24, 25, 254, 255, 256]), u8('a'))
  if not name.is_empty() {
    name[Sim.below(name.size)] = sim.one_of([u8(0), 'a', 'b', 0xff])
  }

  name
}

test "agrees with a Map" (count: u8) {
  var names = Names(), ids = Map<List<u8>, Id>()
  for _ in 0..2 * Int(count) {
    name = any_name()
    text = concat(["before", name, "after".repeat(Sim.below(5))])
    key = Key.within(text, 6, 6 + name.size)
    expect key.hash == Key(name).hash and names.find(key) == ids.get(name)
    id = names.find_or_add(key)
    names.set_number(id, 3 * id)
    ids[name] = id
  }

  names.seal()
  var next: Id = first_id
  for name, id in ids {
    expect id == next and names.name(id) == name and names.number(id) == 3 * id
    next = names.after(id)
  }

  expect names.ids() == ids.values()
  expect next == names.end() and names.size == ids.size
}

test "names are still found after it has grown" {
  var names = Names()
  ids = List.filled_by(1000, at => names.add(Key("case number {at}".repeat(1 + at % 20))))
  for at, id in ids {
    expect names.find(Key("case number {at}".repeat(1 + at % 20))) == id
  }
}

// A name that begins with the first of these, or has the second as its last word, hashes to 0.
const zero_start = u64(0x9e37_79b9_7f4a_fc15).le_bytes()
const zero_end = u64(0xd6e8_feb8_6659_fd93).le_bytes()

test "names with the same hash are told apart" {
  texts = [
    concat([zero_start, "a"]),
    concat([zero_start, "a\u{0}"]),
    concat([zero_start, "b"]),
    concat(["1234567a", zero_end]),
    concat(["1234567b", zero_end]),
    concat(["a long name, one", zero_end]),
    concat(["a long name, two", zero_end]),
  ]
  expect texts.all(text => Key(text).hash == 0)

  var names = Names()
  ids = texts.map(text => names.find_or_add(Key(text)))
  expect names.size == texts.size
  expect texts.map(text => names.find_or_add(Key(text))) == ids
}
