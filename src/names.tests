import sim

// Names that differ only in one byte or in their size, around each size at which the code changes.
fn any_name() -> List<u8> {
  var name = List.filled(sim.one_of([0, 1, 7, 8, 9, 15, 16, 17, 24, 25, 254, 255, 256]), u8('a'))
  if not name.is_empty() {
    name[Sim.below(name.size)] = sim.one_of([u8(0), 'a', 'b', 0xff])
  }

  name
}

test "agrees with a Map" (count: u8) {
  var names = Names(), ids = Map<List<u8>, Id>()
  for _ in 0..2 * Int(count) {
    name = any_name()
    text = concat(["before", name, "after".repeat(Sim.below(5))])
    key = Key.within(text, 6, 6 + name.size)
    expect key.hash == Key(name).hash and names.find(key) == ids.get(name)
    id = names.find_or_add(key)
    names.set_number(id, 3 * id)
    ids[name] = id
  }

  names.seal()
  var next: Id = first_id
  for name, id in ids {
    expect id == next and names.name(id) == name and names.number(id) == 3 * id
    next = names.after(id)
  }

  expect names.ids() == ids.values()
  expect next == names.end() and names.size == ids.size
}

test "names are still found after it has grown" {
  var names = Names()
  ids = List.filled_by(1000, at => names.add(Key("case number {at}".repeat(1 + at % 20))))
  for at, id in ids {
    expect names.find(Key("case number {at}".repeat(1 + at % 20))) == id
  }
}

test "names with the same hash are told apart" {
  var names = Names()
  texts = ["a", "a\u{0}", "b", "12345678a", "12345678b", "a longer name, one", "a longer name, two"]
  ids = texts.map(text => names.find_or_add(Key { ..Key(text), hash: 255 }))
  expect names.size == texts.size
  expect texts.map(text => names.find_or_add(Key { ..Key(text), hash: 255 })) == ids
}
