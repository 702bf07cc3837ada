// Why a set of names finds just the names that it has, and keeps each one's number.
part of names

// The two words have the name's bytes, and then zeros.
spec fn spells(name: [u8], low: u64, high: u64) -> Bool {
  every k in 0..8 {
    byte_of(low, k) == (name.get(k) else 0) and byte_of(high, k) == (name.get(8 + k) else 0)
  }
}

spec fn are_words_of(name: [u8], low: u64, high: u64) -> Bool {
  if name.size <= short_size {
    spells(name, low, high)
  } else {
    name.size <= 1 << 48 and folded(name) == (low, high)
  }
}

spec fn hash_of(name: [u8]) -> u64 {
  opaque
  if name.size > 1 << 48 { return 0 }
  (low, high) = folded(name)
  mixed(low, high)
}

proof fn words_decide(a: [u8], a_low: u64, a_high: u64, b: [u8], b_low: u64, b_high: u64) {
  require a.size == b.size, a.size <= short_size, spells(a, a_low, a_high), spells(b, b_low, b_high)
  claim (a == b) == (a_low == b_low and a_high == b_high)
}

proof fn key_has_hash(name: [u8], low: u64, high: u64) {
  require are_words_of(name, low, high)
  claim mixed(low, high) == hash_of(name)

  if name.size <= short_size {
    words_decide(name, low, high, name, folded(name).0, folded(name).1)
  }
}

spec fn word_at(entries: [u8], at: Int) -> u64 {
  if 0 <= at and at + 8 <= entries.size { entries.load_le64(at) } else { 0 }
}

spec fn is_long(entries: [u8], id: Int) -> Bool { entries.get(id + 7) == long_size }

spec fn name_start(entries: [u8], id: Int) -> Int {
  id + if is_long(entries, id) { 16 } else { 8 }
}

spec fn size_at(entries: [u8], id: Int) -> Int {
  if is_long(entries, id) { word_at(entries, id + 8) } else { entries.get(id + 7) else 0 }
}

spec fn entry_end(entries: [u8], id: Int) -> Int {
  opaque

  claim result >= id + 8

  name_start(entries, id) + size_at(entries, id)
}

spec fn name_at(entries: [u8], id: Int) -> [u8] {
  opaque
  if 0 <= id and entry_end(entries, id) <= entries.size {
    entries[name_start(entries, id)..entry_end(entries, id)]
  } else {
    []
  }
}

spec fn number_at(entries: [u8], id: Int) -> Int {
  opaque
  word_at(entries, id) & number_mask
}

spec fn is_entry(entries: [u8], id: Int) -> Bool {
  first_id <= id
    and entry_end(entries, id) + padding.size <= entries.size
    and (not is_long(entries, id) or size_at(entries, id) >= long_size)
}

// The entries follow one another, from `first_id` to the padding.
spec fn are_entries(entries: [u8], ids: [Id]) -> Bool {
  end = entries.size - padding.size
  (if ids.is_empty() { end == first_id } else { ids[0] == first_id })
    and (every at, id in ids {
      is_entry(entries, id)
        and entry_end(entries, id) == (if at + 1 < ids.size { ids[at + 1] } else { end })
    })
    and every j in 0..ids.size {
      every i in 0..j { entry_end(entries, ids[i]) <= ids[j] }
    }
}

spec fn is_same_entry(before: [u8], after: [u8], id: Int) -> Bool {
  is_entry(after, id)
    and entry_end(after, id) == entry_end(before, id)
    and name_at(after, id) == name_at(before, id)
}

proof fn entry_is_kept(before: [u8], after: [u8], id: Int) {
  require is_entry(before, id), before.size <= after.size
  require every i in id + 7..entry_end(before, id) { after[i] == before[i] }
  claim is_same_entry(before, after, id)
  claim if before[id..id + 8] == after[id..id + 8] { number_at(after, id) == number_at(before, id) }
}

proof fn number_is_replaced(before: [u8], after: [u8], ids: [Id], id: Id, number: Size) {
  require are_entries(before, ids),
    ids.has(id),
    number <= Int(number_mask),
    after.size == before.size
  require word_at(after, id) == (word_at(before, id) & ~number_mask) | u64(number)
  require every i in 0..after.size { id <= i < id + 8 or after[i] == before[i] }
  claim are_entries(after, ids)
  claim every each in ids {
    name_at(after, each) == name_at(before, each)
      and number_at(after, each) == if each == id { number } else { number_at(before, each) }
  }

  prove byte_of(word_at(after, id), 7) == byte_of(word_at(before, id), 7)
  prove every each in ids {
    is_same_entry(before, after, each)
      and (each == id or number_at(after, each) == number_at(before, each))
  } by {
    entry_is_kept(before, after, each)
  }
}

proof fn entry_is_added(before: [u8], after: [u8], ids: [Id], id: Id, name: [u8], number: Size) {
  spec start = id + if name.size < long_size { 8 } else { 16 }

  require are_entries(before, ids), id == before.size - padding.size, number <= Int(number_mask)
  require after.size == start + name.size + padding.size
  require every i in 0..id { after[i] == before[i] }
  require word_at(after, id) == (u64(min(name.size, long_size)) << number_bits) | u64(number)
  require name.size < long_size or word_at(after, id + 8) == name.size
  require after[start..start + name.size] == name

  claim are_entries(after, ids + [id])
  claim name_at(after, id) == name and number_at(after, id) == number
  claim every each in ids {
    name_at(after, each) == name_at(before, each)
      and number_at(after, each) == number_at(before, each)
  }

  prove byte_of(word_at(after, id), 7) == min(name.size, long_size)
  prove after[id + 7] == min(name.size, long_size)
  prove entry_end(after, id) == start + name.size
  prove every each in ids {
    is_same_entry(before, after, each) and number_at(after, each) == number_at(before, each)
  }
}

spec fn is_power_of_two(size: Int) -> Bool {
  0 < size <= 1 << 56 and u64(size) & u64(size - 1) == 0
}

spec fn home_in(size: Int, hash: u64) -> Int {
  if 0 < size <= 1 << 56 { hash & u64(size - 1) } else { 0 }
}

spec fn slot_for(id: Id, hash: u64) -> u64 { (hash & ~id_mask) | u64(id) }

// A search from one slot to the other, which may wrap around, meets no empty slot.
spec fn is_full_between(slots: [u64], from: Int, to: Int) -> Bool {
  every at, slot in slots {
    slot != 0 or not (if from <= to { from <= at < to } else { from <= at or at < to })
  }
}

spec fn leads_to(slots: [u64], from: Int, wanted: u64) -> Bool {
  wanted != 0 and any at, slot in slots { slot == wanted and is_full_between(slots, from, at) }
}

spec fn is_placed(slots: [u64], id: Id, hash: u64) -> Bool {
  leads_to(slots, home_in(slots.size, hash), slot_for(id, hash))
}

spec fn is_table(slots: [u64], entries: [u8], ids: [Id]) -> Bool {
  is_power_of_two(slots.size)
    and (every slot in slots {
      slot == 0 or any id in ids { id == slot & id_mask }
    })
    and every id in ids { is_placed(slots, id, hash_of(name_at(entries, id))) }
}

proof fn slot_has_id(id: Id, hash: u64) {
  claim slot_for(id, hash) & id_mask == id and (slot_for(id, hash) ^ hash) <= id_mask
  claim id == 0 or slot_for(id, hash) != 0
}

proof fn next_wraps(at: Size, size: Size) {
  require is_power_of_two(size), at < size
  claim (at + 1) & (size - 1) == if at + 1 == size { 0 } else { at + 1 }
}

proof fn search_goes_on(slots: [u64], at: Size, wanted: u64) {
  require is_power_of_two(slots.size),
    at < slots.size,
    leads_to(slots, at, wanted),
    slots[at] != wanted
  claim leads_to(slots, (at + 1) & (slots.size - 1), wanted)

  next_wraps(at, slots.size)
}

spec fn keeps_places(before: [u64], after: [u64]) -> Bool {
  every id: Id {
    every hash: u64 {
      if is_placed(before, id, hash) { is_placed(after, id, hash) }
    }
  }
}

proof fn filling_keeps_places(before: [u64], after: [u64]) {
  require after.size == before.size, every at, slot in before { slot == 0 or after[at] == slot }
  claim keeps_places(before, after)
}
