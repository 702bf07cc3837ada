// A set of names that's kept in one run of bytes, with a number for each.

// Where a name's entry begins. Later names have larger ids, and none has 0. No machine can address
// more bytes than this.
pub type Id = Int where 0 <= it < 1 << id_bits
const id_bits = 48
const id_mask: u64 = (1 << id_bits) - 1

// A name that's ready to be looked up. Most fit in two words, and are compared without a loop.
pub type Key { pub readonly bytes: [u8], low: u64, high: u64, pub readonly hash: u64 }

const short_size = 16
const low_masks: [u64; short_size + 1] = word_masks(0)
const high_masks: [u64; short_size + 1] = word_masks(8)

// For each size of name, which bytes of the word at this offset are part of it.
fn word_masks(offset: Int) -> [u64; short_size + 1] {
  var masks = [u64(0); short_size + 1]
  for size in offset + 1..short_size + 1 {
    masks[size] = ~u64(0) >> (8 * max(offset + 8 - size, 0))
  }

  masks
}

pub fn Key.new(name: [u8]) -> Key { Key.within(name, 0, name.size) }

// It's quickest if some of the text follows the name.
pub inline fn Key.within(text: [u8], from: Size, to: Size) -> Key {
  bytes = text[from..to]
  (low, high) = if bytes.size <= short_size and from + short_size <= text.size {
    (
      text.load_le64(from) & low_masks[bytes.size],
      text.load_le64(from + 8) & high_masks[bytes.size],
    )
  } else {
    folded(bytes)
  }

  Key { bytes, low, high, hash: mixed(low, high) }
}

// Returns the two words of a short name, or two that depend on all of a longer one.
fn folded(name: [u8]) -> (u64, u64) {
  var low = name.first_items(8).load_le64_padded(), at: Size = min(8, name.size)
  while at + 8 < name.size {
    low = mixed(low, name.load_le64(at))
    at += 8
  }

  (low, name[at..].load_le64_padded())
}

// Neither constant is UTF-8, so no name makes a factor 0.
inline fn mixed(low: u64, high: u64) -> u64 {
  (a, b) = (low ^ 0x9e37_79b9_7f4a_fc15, high ^ 0xd6e8_feb8_6659_fd93)
  a.mul_high(b) ^ (a *% b)
}

// An entry begins with a word that has its number, and then its size in the top byte. A size of
// `long_size` or more is in a word of its own after that. The name follows.
//
// A slot is 0, or has an id below the top bits of its name's hash. At most half of them are used.
pub type Names { pub readonly size: Size, entries: List<u8>, slots: List<u64> }

pub const first_id: Id = 8
const long_size = 255
const number_bits = 56
const number_mask: u64 = (1 << number_bits) - 1

// The entries end with this, so that two words can be read from any name.
const padding = [u8(0); short_size]

// It grows past `expected` names if it has to.
pub fn Names.new(expected: Size = 0) -> Names {
  slots = List.filled(1 << u64(max(2 * expected, 256) - 1).bit_width(), u64(0))
  var entries = List.filled(first_id + padding.size, u8(0))
  entries.reserve(32 * expected)
  Names { size: 0, entries, slots }
}

pub inline fn Names.name(self, id: Id) -> [u8] {
  size = @entries[id + 7]
  if size < long_size { return @entries[id + 8..id + 8 + size] }
  @entries[id + 16..id + 16 + Int(@entries.load_le64(id + 8))]
}

pub inline fn Names.number(self, id: Id) -> Size { Int(@entries.load_le64(id) & number_mask) }

pub inline fn Names.set_number(edit self, id: Id, number: Size) {
  require number <= Int(number_mask)

  @entries.store_le64(id, (@entries.load_le64(id) & ~number_mask) | u64(number))
}

// Returns the id of the name that was added after this one.
pub inline fn Names.after(self, id: Id) -> Id {
  size = @name(id).size
  id + size + if size < long_size { 8 } else { 16 }
}

// Lists the ids from `first` up to `end`, or to the last.
pub fn Names.ids(self, first: Id = first_id, end: Id? = none) -> List<Id> {
  var ids = List<Id>(), id = first
  while id < (end else @end()) {
    ids.push(id)
    id = @after(id)
  }

  ids
}

// The id that the next name will get.
pub inline fn Names.end(self) -> Id { @entries.size - padding.size }

pub inline fn Names.find(self, key: Key) -> Id? {
  var at = @home(key.hash)
  loop {
    slot = @slots[at]
    if slot == 0 { return none }
    id: Id = Int(slot & id_mask)
    if (slot ^ key.hash) <= id_mask and @is_named(id, key) { return id }
    at = (at + 1) & (@slots.size - 1)
  }
}

inline fn Names.home(self, hash: u64) -> Size { Int(hash & u64(@slots.size - 1)) }

inline fn Names.is_named(self, id: Id, key: Key) -> Bool {
  size = key.bytes.size
  if size > short_size { return @name(id) == key.bytes }
  entry = @entries[id..id + 8 + short_size]
  (entry[7] == size)
    & ((entry.load_le64(8) & low_masks[size]) == key.low)
    & ((entry.load_le64(16) & high_masks[size]) == key.high)
}

// Adds a name that isn't there yet.
pub fn Names.add(edit self, key: Key, number: Size = 0) -> Id {
  if 2 * @size >= @slots.size { @grow() }
  (id, size) = (@end(), key.bytes.size)
  @entries.truncate(id)
  @entries.put_le64(u64(min(size, long_size)) << number_bits)
  if size >= long_size { @entries.put_le64(u64(size)) }
  @entries.extend(key.bytes)
  @entries.extend(padding)
  @set_number(id, number)
  @size += 1
  @place(id, key.hash)
  id
}

pub inline fn Names.find_or_add(edit self, key: Key) -> Id { @find(key) else @add(key) }

inline fn Names.place(edit self, id: Id, hash: u64) {
  var at = @home(hash)
  while @slots[at] != 0 { at = (at + 1) & (@slots.size - 1) }
  @slots[at] = (hash & ~id_mask) | u64(id)
}

fn Names.grow(edit self) {
  slots = 2 * @slots.size
  @slots = []
  @slots = List.filled(slots, u64(0))
  var id: Id = first_id
  while id < @end() {
    next = @after(id)
    @place(id, Key.within(@entries, next - @name(id).size, next).hash)
    id = next
  }
}

// A large set misses the cache twice in a lookup. So fetch a name's slot well before it's needed,
// and its entry once the slot has arrived.
pub inline fn Names.prefetch_slot(self, hash: u64) { @slots.prefetch(@home(hash)) }

pub inline fn Names.prefetch_entry(self, hash: u64) {
  home = @home(hash)
  (slot, next) = (@slots[home], @slots[(home + 1) & (@slots.size - 1)])
  id = Int((if (slot ^ hash) <= id_mask { slot } else { next }) & id_mask)
  @entries.prefetch(id)
  @entries.prefetch(id + 8 + short_size - 1)
}

// Frees the slots. The names can still be read by id, but nothing can be found or added.
pub fn Names.seal(edit self) { @slots = [] }
