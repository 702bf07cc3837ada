// A set of names that's kept in one run of bytes, with a number for each.
part proofs/names

// Where a name's entry begins. Later names have larger ids, and none has 0. No machine can address
// more bytes than this.
pub type Id = Int where 0 <= it < 1 << id_bits
const id_bits = 48
const id_mask: u64 = (1 << id_bits) - 1

// A name that's ready to be looked up. Most fit in two words, and are compared without a loop.
pub type Key { pub readonly bytes: [u8], low: u64, high: u64, pub readonly hash: u64 }
  claim are_words_of(@bytes, @low, @high) and @hash == mixed(@low, @high)

const short_size = 16
const low_masks: [u64; short_size + 1] = word_masks(0)
const high_masks: [u64; short_size + 1] = word_masks(8)

// For each size of name, which bytes of the word at this offset are part of it.
fn word_masks(offset: Int) -> [u64; short_size + 1] {
  var masks = [u64(0); short_size + 1]
  for size in offset + 1..short_size + 1 {
    masks[size] = ~u64(0) >> (8 * max(offset + 8 - size, 0))
  }

  masks
}

pub fn Key.new(name: [u8]) -> Key {
  claim result.bytes == name

  Key.within(name, 0, name.size)
}

// It's quickest if some of the text follows the name.
pub inline fn Key.within(text: [u8], from: Size, to: Size) -> Key {
  claim from <= to <= text.size and result.bytes == text[from..to]

  bytes = text[from..to]
  (low, high) = if bytes.size <= short_size and from + short_size <= text.size {
    short_words(text, from, bytes.size)
  } else {
    folded(bytes)
  }

  Key { bytes, low, high, hash: mixed(low, high) }
}

inline fn short_words(text: [u8], from: Size, size: Size) -> (u64, u64) {
  proved require size <= short_size and from + short_size <= text.size
  claim spells(text[from..from + size], result.0, result.1)

  (text.load_le64(from) & low_masks[size], text.load_le64(from + 8) & high_masks[size])
}

// Returns the two words of a short name, or two that depend on all of a longer one.
fn folded(name: [u8]) -> (u64, u64) {
  claim name.size > short_size or spells(name, result.0, result.1)

  var low = name.first_items(8).load_le64_padded(), at: Size = min(8, name.size)
  while at + 8 < name.size {
    low = mixed(low, name.load_le64(at))
    at += 8
  }

  (low, name[at..].load_le64_padded())
}

// Neither constant is UTF-8, so no name makes a factor 0.
inline fn mixed(low: u64, high: u64) -> u64 {
  (a, b) = (low ^ 0x9e37_79b9_7f4a_fc15, high ^ 0xd6e8_feb8_6659_fd93)
  a.mul_high(b) ^ (a *% b)
}

// An entry begins with a word that has its number, and then its size in the top byte. A size of
// `long_size` or more is in a word of its own after that. The name follows.
//
// A slot is 0, or has an id below the top bits of its name's hash. At most half of them are used.
//
// `listed` has the ids, in the order in which their names were added.
pub type Names {
  pub readonly size: Size,
  pub readonly listed: ProofOnly<List<Id>>,
  entries: List<u8>,
  slots: List<u64>,
}
  claim @size == @listed.size and are_entries(@entries, @listed)
  claim @slots.is_empty() or is_table(@slots, @entries, @listed)

pub spec fn Names.has(self, id: Int) -> Bool {
  any each in @listed { each == id }
}

pub spec fn Names.name_of(self, id: Int) -> [u8] { name_at(@entries, id) }
pub spec fn Names.number_of(self, id: Int) -> Int { number_at(@entries, id) }
pub spec fn Names.next_id(self) -> Int { @entries.size - padding.size }

// It has all of the earlier set's names, with the same ids.
pub spec fn Names.keeps(self, earlier: Names) -> Bool {
  every id in earlier.listed { @has(id) and @name_of(id) == earlier.name_of(id) }
}

pub spec fn Names.has_no_repeats(self) -> Bool {
  every a in @listed {
    every b in @listed { a == b or @name_of(a) != @name_of(b) }
  }
}

pub const first_id: Id = 8
const long_size = 255
const number_bits = 56
const number_mask: u64 = (1 << number_bits) - 1

// The entries end with this, so that two words can be read from any name.
const padding = [u8(0); short_size]

// It grows past `expected` names if it has to.
pub fn Names.new(expected: Size = 0) -> Names {
  claim result.listed.is_empty() and result.next_id() == first_id

  slots = List.filled(1 << u64(max(2 * expected, 256) - 1).bit_width(), u64(0))
  var entries = List.filled(first_id + padding.size, u8(0))
  entries.reserve(32 * expected)
  Names { size: 0, listed: proof_only([]), entries, slots }
}

pub inline fn Names.name(self, id: Id) -> [u8] {
  claim if @has(id) { result == @name_of(id) }

  size = @entries[id + 7]
  if size < long_size { return @entries[id + 8..id + 8 + size] }
  @entries[id + 16..id + 16 + Int(@entries.load_le64(id + 8))]
}

pub inline fn Names.number(self, id: Id) -> Size {
  claim result == @number_of(id)

  Int(@entries.load_le64(id) & number_mask)
}

pub inline fn Names.set_number(edit self, id: Id, number: Size) {
  require number <= Int(number_mask)
  proved require @has(id)
  claim @listed == old @listed and @next_id() == (old self).next_id()
  claim every each in @listed {
    @name_of(each) == (old self).name_of(each)
      and @number_of(each) == if each == id { number } else { (old self).number_of(each) }
  }

  @entries.store_le64(id, (@entries.load_le64(id) & ~number_mask) | u64(number))
  proof number_is_replaced(old @entries, @entries, @listed, id, number)
}

// Returns the id of the name that was added after this one.
pub inline fn Names.after(self, id: Id) -> Id {
  claim if @has(id) { result == entry_end(@entries, id) }

  size = @name(id).size
  id + size + if size < long_size { 8 } else { 16 }
}

pub spec fn are_rising(ids: [Id]) -> Bool {
  every j in 0..ids.size {
    every i in 0..j { ids[i] < ids[j] }
  }
}

// Lists the ids from `first` up to `end`, or to the last.
pub fn Names.ids(self, first: Id = first_id, end: Id? = none) -> List<Id> {
  claim if first == first_id and end is none { result == @listed }
  claim if @has(first) and (end is none or @has(end else 0)) {
    are_rising(result) and every id: Id {
      result.has(id) == (@has(id) and first <= id and (end is none or id < (end else 0)))
    }
  }

  spec is_sound = (first == first_id or @has(first)) and (end is none or @has(end else 0))
  spec from = if first == first_id { 0 } else { @listed.find(first) else 0 }
  var ids = List<Id>(), id = first
  while id < (end else @end()) {
    invariant if is_sound {
      from + ids.size <= @listed.size
        and ids == @listed[from..from + ids.size]
        and id == (@listed.get(from + ids.size) else @next_id())
        and every each in ids { each < (end else @next_id()) }
    }

    ids.push(id)
    id = @after(id)
  }

  ids
}

// The id that the next name will get.
pub inline fn Names.end(self) -> Id {
  claim result == @next_id()

  @entries.size - padding.size
}

pub inline fn Names.find(self, key: Key) -> Id? {
  claim if result is some(id) { @has(id) and @name_of(id) == key.bytes }
  claim if result is none {
    every id in @listed { @name_of(id) != key.bytes }
  }

  proof key_has_hash(key.bytes, key.low, key.high)
  var at = home(@slots, key.hash)
  loop {
    invariant every id in @listed {
      if @name_of(id) == key.bytes { leads_to(@slots, at, slot_for(id, key.hash)) }
    }

    slot = @slots[at]
    if slot == 0 { return none }
    id: Id = Int(slot & id_mask)
    if (slot ^ key.hash) <= id_mask and @is_named(id, key) { return id }
    prove every each in @listed {
      if @name_of(each) == key.bytes {
        leads_to(@slots, (at + 1) & (@slots.size - 1), slot_for(each, key.hash))
      }
    } by {
      slot_has_id(each, key.hash)
      search_goes_on(@slots, at, slot_for(each, key.hash))
    }

    at = (at + 1) & (@slots.size - 1)
  }
}

inline fn home(slots: [u64], hash: u64) -> Size {
  claim result == home_in(slots.size, hash) and result < slots.size

  Int(hash & u64(slots.size - 1))
}

inline fn Names.is_named(self, id: Id, key: Key) -> Bool {
  claim if @has(id) { result == (@name_of(id) == key.bytes) }

  size = key.bytes.size
  if size > short_size { return @name(id) == key.bytes }
  entry = @entries[id..id + 8 + short_size]
  (low, high) = short_words(entry, 8, size)
  proof words_decide(entry[8..8 + size], low, high, key.bytes, key.low, key.high)
  (entry[7] == size) & (low == key.low) & (high == key.high)
}

// Adds a name that isn't there yet.
pub fn Names.add(edit self, key: Key, number: Size = 0) -> Id {
  require number <= Int(number_mask)
  claim result == (old self).next_id() and @listed == old @listed + [result]
  claim @name_of(result) == key.bytes and @number_of(result) == number
  claim every id in old @listed {
    id < result
      and @name_of(id) == (old self).name_of(id)
      and @number_of(id) == (old self).number_of(id)
  }

  if 2 * @size >= @slots.size { @grow() }
  (id, size) = (@end(), key.bytes.size)
  spec (entries, listed) = (@entries, @listed)
  @entries.truncate(id)
  @entries.put_le64((u64(min(size, long_size)) << number_bits) | u64(number))
  if size >= long_size { @entries.put_le64(u64(size)) }
  @entries.extend(key.bytes)
  @entries.extend(padding)
  proof entry_is_added(entries, @entries, listed, id, key.bytes, number)
  proof key_has_hash(key.bytes, key.low, key.high)
  @size += 1
  @listed = proof_only(@listed + [id])
  proof slot_has_id(id, key.hash)
  place(edit @slots, id, key.hash)
  id
}

pub inline fn Names.find_or_add(edit self, key: Key) -> Id {
  claim @has(result) and @name_of(result) == key.bytes and @keeps(old self)
  claim if (old self).has_no_repeats() { @has_no_repeats() }
  claim if (old @listed).is_empty() { result == first_id }

  @find(key) else @add(key)
}

inline fn place(edit slots: [u64], id: Id, hash: u64) {
  proved require id != 0 and (slots.is_empty() or is_power_of_two(slots.size))
  claim slots.size == old slots.size and slots.size > 0
  claim is_placed(slots, id, hash)
  claim every at, slot in slots { slot == (old slots)[at] or slot == slot_for(id, hash) }
  claim keeps_places(old slots, slots)

  var at = home(slots, hash)
  while slots[at] != 0 {
    invariant at < slots.size and is_full_between(slots, home_in(slots.size, hash), at)

    proof next_wraps(at, slots.size)
    at = (at + 1) & (slots.size - 1)
  }

  slots[at] = (hash & ~id_mask) | u64(id)
  proof slot_has_id(id, hash)
  proof filling_keeps_places(old slots, slots)
}

fn Names.grow(edit self) {
  claim @entries == old @entries and @listed == old @listed

  size = 2 * @slots.size
  @slots = []
  var slots = List.filled(size, u64(0)), id: Id = first_id
  spec var done = 0
  while id < @end() {
    invariant 0 <= done <= @listed.size and id == (@listed.get(done) else @next_id())
    invariant slots.size == size and (size == 0 or is_table(slots, @entries, @listed[..done]))

    next = @after(id)
    key = Key.within(@entries, next - @name(id).size, next)
    proof key_has_hash(key.bytes, key.low, key.high)
    proof slot_has_id(id, key.hash)
    place(edit slots, id, key.hash)
    id = next
    spec done += 1
  }

  @slots = slots
}

// A large set misses the cache twice in a lookup. So fetch a name's slot well before it's needed,
// and its entry once the slot has arrived.
pub inline fn Names.prefetch_slot(self, hash: u64) { @slots.prefetch(home(@slots, hash)) }

pub inline fn Names.prefetch_entry(self, hash: u64) {
  at = home(@slots, hash)
  (slot, next) = (@slots[at], @slots[(at + 1) & (@slots.size - 1)])
  id = Int((if (slot ^ hash) <= id_mask { slot } else { next }) & id_mask)
  @entries.prefetch(id)
  @entries.prefetch(id + 8 + short_size - 1)
}

// Frees the slots. The names can still be read by id, but nothing can be found or added.
pub fn Names.seal(edit self) {
  claim @listed == old @listed
  claim every id in @listed {
    @name_of(id) == (old self).name_of(id) and @number_of(id) == (old self).number_of(id)
  }

  @slots = []
}
