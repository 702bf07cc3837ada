// The open deadlines. They stay in the order of their rows, and a case's are found from last to
// first.
import cores
import ./court { Rulebook }
import ./cutting { Cutter, Piece, header_of, read_from }
import ./input { Mistakes }
import ./names { Id, Key, Names, are_rising, first_id }
import ./rows {
  Chunk, NotUtf8, Place, Row, Rows, decode_chunk, filing_at, key_start, max_chunk_rows,
}
import ./scanning { Scanner, scanner_for }
import ./spellings { LookAlike, has_look_alikes, look_alikes_in, plain_spelling }

part proofs/docket

// How much is worked on at a time. Only the tests change these.
pub data Portions { chunk_bytes: Size = max_chunk_bytes, batch_cases: Size = 1024 }
  where 0 < chunk_bytes <= max_chunk_bytes, batch_cases > 0

// A row has more than 8 bytes.
const max_chunk_bytes = 8 * max_chunk_rows

// Each row has the place of the one before it in its case.
data KeptChunk { rows: Rows, filings: List<Id> }

// The number of each of the `cases` is the place of its last row. They're dealt with in batches,
// and `batch_starts` has the first case of each. `members` tells the proofs each row's case.
pub type Docket {
  pub readonly cases: Names,
  pub readonly filings: Names,
  pub readonly size: Size = 0,
  batch_starts: List<Id> = [],
  chunks: List<KeptChunk> = [],
  members: ProofOnly<SpecMap<Place, Member>> = proof_only(SpecMap<Place, Member>()),
}
  // Two rows have the same id for a case or a filing exactly when they have the same name for it.
  claim @cases.has_no_repeats() and @filings.has_no_repeats()
  claim @chunks.is_empty() == @filings.listed.is_empty()
  claim @chunks.is_empty() or @filings.name_of(first_id).is_empty()
  claim are_case_lists(@members, @cases) and are_batch_starts(@batch_starts, @cases)
  claim are_kept(@chunks, @members) and every chunk in @chunks { has_filings(chunk, @filings) }

// A row's case, and the place of the row before it there.
data Member { case: Id, before: Place }

pub spec fn Docket.has_row(self, place: Place) -> Bool { @members.has(place) }
pub spec fn Docket.case_at(self, place: Place) -> Id { case_in(@members, place) }

// The row's `filing`, `answers` and `counted_from` are ids in `filings`. An empty one is
// `first_id`.
pub spec fn Docket.row_at(self, place: Place) -> Row { row_in(@chunks, place) }

pub spec fn Docket.is_in_batch(self, case: Id, batch: Int) -> Bool {
  @cases.has(case)
    and 0 <= batch < @batch_starts.size
    and @batch_starts[batch] <= case
    and (batch + 1 == @batch_starts.size or case < @batch_starts[batch + 1])
}

// Each row is in exactly one batch. That depends only on its case, so a case is never split.
pub proof fn each_row_has_one_batch(docket: Docket, place: Place) {
  require docket.has_row(place)
  claim any batch in 0..docket.batch_count() { docket.is_in_batch(docket.case_at(place), batch) }
  claim every a in 0..docket.batch_count() {
    every b in 0..a {
      not (docket.is_in_batch(docket.case_at(place), a)
        and docket.is_in_batch(docket.case_at(place), b))
    }
  }
}

// A docket that's being read, or the reasons to refuse it.
pub type Draft { docket: Docket, mistakes: Mistakes = Mistakes {}, is_broken: Bool = false }
  claim not (@is_broken and @mistakes.messages.is_empty())

// A guess that saves growing the table of cases, for a docket of a few rows to a case.
const usual_case_bytes = 256

// Reads a file of `size` bytes, by a function like `cutting.read_from`. Each core reads a chunk of
// its own, and they take turns to add them to the docket.
pub fn draft_docket<E: Copy>(
  rulebook: Rulebook,
  size: Size,
  portions: Portions,
  read: concurrent fn(Size, edit [u8]) -> Size fails E,
) -> Draft {
  header = header_of(read)
  scanner = scanner_for(rulebook, header)
  var cutter = Cutter { at: header.size, piece_bytes: min(portions.chunk_bytes, size + 1) }
  var draft = Draft { docket: Docket { cases: Names(size / usual_case_bytes), filings: Names() } }

  // A small docket takes less time than starting the cores.
  if size < portions.chunk_bytes {
    while cutter.next(read) is some(piece) {
      draft.add(read_chunk(rulebook, header, scanner, piece), portions)
    }

    return draft
  }

  (filled, _) = cores.fold_stream(
    cutter,
    (edit source) => source.next(read),
    :in_order,
    draft,
    piece => read_chunk(rulebook, header, scanner, piece),
    (edit sum, take chunk) => sum.add(chunk, portions),
  )

  filled
}

fn read_chunk(rulebook: Rulebook, header: [u8], scanner: Scanner?, piece: Piece) -> Chunk {
  if scanner is some(quick) and take quick.scan(piece) is some(chunk) { return chunk }
  decode_chunk(rulebook, header, piece)
}

fn Draft.add(edit self, take chunk: Chunk, portions: Portions) {
  // A chunk is only left out of a docket that's going to be refused.
  claim @mistakes.messages.is_empty()
    == (old @mistakes.messages.is_empty() and old chunk.mistakes.messages.is_empty())
  claim if @mistakes.messages.is_empty() { @docket.is_joined(old @docket, old chunk) }

  if @is_broken { return }
  @is_broken = chunk.is_broken
  @mistakes.messages.extend(chunk.mistakes.messages)
  @docket.add(chunk, portions)
}

pub fn Draft.finish(take self) -> Docket {
  claim succeeds == (old @mistakes.messages.is_empty() and not has_look_alikes(old @docket.cases))
  claim if succeeds { result.keeps_rows(old @docket) }
  claim if succeeds {
    every place: Place { result.has_row(place) == (old @docket).has_row(place) }
  }

  // No case is split in two by the way that its number was written.
  claim if succeeds {
    every a: Place {
      every b: Place {
        if result.has_row(a)
            and result.has_row(b)
            and plain_spelling(result.cases.name_of(result.case_at(a)))
              == plain_spelling(result.cases.name_of(result.case_at(b))) {
          result.case_at(a) == result.case_at(b)
        }
      }
    }
  }

  Draft { docket, mistakes, .. } = take self
  mistakes.fail_if_any()
  var finished = docket
  finished.cases.seal()
  finished.filings.seal()
  look_alikes = look_alikes_in(finished.cases)
  if not look_alikes.is_empty() { fail finished.misspelled_rows(look_alikes) }
  finished
}

// Lists every row of these cases, in line order.
fn Docket.misspelled_rows(self, look_alikes: [LookAlike]) -> Mistakes {
  var rows = List<(Size, Text)>(), first_lines = Map<Id, Size>()
  for each in look_alikes {
    (number, first) = (@cases.name(each.case).utf8_lossy(), @cases.name(each.first).utf8_lossy())
    first_line = first_lines.get_or_insert_by(each.first, () => @lines_of(each.first)[0])
    message = "case \"{number}\" looks like \"{first}\" on line {first_line}"
    for line in @lines_of(each.case) { rows.push((line, message)) }
  }

  Mistakes.in_line_order(rows)
}

// Returns the lines of a case's rows, in rising order.
fn Docket.lines_of(self, case: Id) -> List<Size> {
  var place = @last_row(case), lines: List<Size> = [@row(place).line]
  while @row_before(place) != place {
    place = @row_before(place)
    lines.push(@row(place).line)
  }

  lines.reverse()
  lines
}

pub fn read_docket(text: Str, rulebook: Rulebook, portions: Portions = Portions {}) -> Docket {
  draft = draft_docket(
    rulebook,
    text.size,
    portions,
    (at, edit buffer) => read_from(text, at, edit buffer),
  ) catch NotUtf8(_) {
    panic("a Str is UTF-8")
  }

  draft.finish()
}

// How many rows ahead a case's entry is fetched. Its slot is fetched twice as far ahead.
const lookahead = 16

// It has all of the earlier docket's rows, in the same places and with the same names.
spec fn Docket.keeps_rows(self, earlier: Docket) -> Bool {
  @cases.keeps(earlier.cases) and @filings.keeps(earlier.filings) and every place: Place {
    if earlier.has_row(place) {
      @has_row(place)
        and @case_at(place) == earlier.case_at(place)
        and @row_at(place) == earlier.row_at(place)
    }
  }
}

// The docket has this row of the chunk at this place.
spec fn Docket.has_copy(self, place: Place, chunk: Chunk, at: Int) -> Bool {
  row = chunk.rows.listed.get(at) else return false
  kept = @row_at(place)
  @has_row(place)
    and @cases.name_of(@case_at(place)) == chunk.cases[at]
    and @filings.name_of(kept.filing) == filing_at(chunk.filings, row.filing)
    and @filings.name_of(kept.answers) == filing_at(chunk.filings, row.answers)
    and @filings.name_of(kept.counted_from) == filing_at(chunk.filings, row.counted_from)
    and kept
      == Row { ..row, filing: kept.filing, answers: kept.answers, counted_from: kept.counted_from }
}

// The docket has the earlier one's rows, and then just the chunk's, each once and in their order.
spec fn Docket.is_joined(self, earlier: Docket, chunk: Chunk) -> Bool {
  first = earlier.chunks.size * max_chunk_rows
  @keeps_rows(earlier) and @size == earlier.size + chunk.cases.size and every place: Place {
    if place < first {
      @has_row(place) == earlier.has_row(place)
    } else if place < first + chunk.cases.size {
      not earlier.has_row(place) and @has_copy(place, chunk, place - first)
    } else {
      not @has_row(place)
    }
  }
}

fn Docket.add(edit self, take chunk: Chunk, portions: Portions) {
  require chunk.rows.size() <= max_chunk_rows
  claim @is_joined(old self, old chunk)

  spec first = @chunks.size * max_chunk_rows
  spec numbers = chunk.cases
  (chunk_rows, filings, case_numbers, case_keys) = chunk.into_parts()

  var rows = chunk_rows, start: Size = 0
  for at, case in case_keys {
    invariant start == key_start(case_keys, at) and rows.listed == old chunk.rows.listed
    invariant @cases.has_no_repeats() and @cases.keeps(old @cases)

    // The cases and batches are whole after each row.
    invariant are_case_lists(@members, @cases) and are_batch_starts(@batch_starts, @cases)
    invariant are_added(old @members, @members, first, at)
    invariant every place: Place {
      if first <= place < first + at {
        rows.place_before(place - first) == before_in(@members, place)
          and @cases.name_of(case_in(@members, place)) == numbers[place - first]
      }
    }

    if case_keys.get(at + 2 * lookahead) is some(later) { @cases.prefetch_slot(later.hash) }
    if case_keys.get(at + lookahead) is some(later) { @cases.prefetch_entry(later.hash) }
    rows.prefetch(at + 4 * lookahead)

    place = @chunks.size * max_chunk_rows + at
    key = Key.within(case_numbers, start, case.end)
    start = case.end
    member = add_to_case(edit @cases, edit @batch_starts, @members, key, place, portions)
    rows.set_row_before(at, member.before)
    @members = proof_only(@members.with_entry(place, member))
  }

  ids = add_filings(edit @filings, filings)
  @size += rows.size()
  @chunks.push(KeptChunk { rows, filings: ids })
}

// Makes this row the last of its case. A case's first row has its own place as the one before.
inline fn add_to_case(
  edit cases: Names,
  edit batch_starts: List<Id>,
  members: ProofOnly<SpecMap<Place, Member>>,
  key: Key,
  place: Place,
  portions: Portions,
) -> Member {
  proved require are_case_lists(members, cases) and are_batch_starts(batch_starts, cases)
  proved require cases.has_no_repeats()
    and every other: Place { other < place or not members.has(other) }
  claim are_case_lists(members.with_entry(place, result), cases)
    and are_batch_starts(batch_starts, cases)
  claim cases.has_no_repeats() and cases.keeps(old cases)
  claim cases.has(result.case) and cases.name_of(result.case) == key.bytes

  if cases.find(key) is some(case) {
    before = cases.number(case)
    cases.set_number(case, place)
    return Member { case, before }
  }

  if cases.size % portions.batch_cases == 0 { batch_starts.push(cases.end()) }
  Member { case: cases.add(key, place), before: place }
}

// Returns the id that each of a chunk's filings has among all of them.
fn add_filings(edit all: Names, filings: Names) -> List<Id> {
  proved require all.has_no_repeats()
  claim all.has_no_repeats() and all.keeps(old all) and result.size == filings.size
  claim every at, id in result { all.has(id) and all.name_of(id) == filing_at(filings, at) }
  claim if old all.size == 0 and filings.size > 0 { result[0] == first_id }

  var ids = List<Id>()
  for done, id in filings.ids() {
    invariant if old all.size == 0 {
      if done == 0 { all.size == 0 } else { ids[0] == first_id }
    }

    ids.push(all.find_or_add(Key(filings.name(id))))
  }

  ids
}

pub fn Docket.batch_count(self) -> Size { @batch_starts.size }

// Returns a batch's cases, in the order in which they first appear.
pub fn Docket.cases_in(self, batch: Size) -> List<Id> {
  claim are_rising(result) and every case: Id { result.has(case) == @is_in_batch(case, batch) }

  @cases.ids(@batch_starts[batch], @batch_starts.get(batch + 1))
}

pub inline fn Docket.last_row(self, case: Id) -> Place {
  claim if @cases.has(case) { @has_row(result) and @case_at(result) == case }
  claim every place: Place {
    if @has_row(place) and @case_at(place) == case { place <= result }
  }

  @cases.number(case)
}

// Returns the place of the row before this one in its case, or the same place if there's none.
pub inline fn Docket.row_before(self, place: Place) -> Place {
  claim @has_row(place)
  claim result <= place and @has_row(result) and @case_at(result) == @case_at(place)
  claim every other: Place {
    if @has_row(other) and @case_at(other) == @case_at(place) and other < place {
      other <= result < place
    }
  }

  @chunks[place / max_chunk_rows].rows.row_before(place % max_chunk_rows)
}

pub inline fn Docket.row(self, place: Place) -> Row {
  claim result == @row_at(place)

  chunk = @chunks[place / max_chunk_rows]
  row = chunk.rows.get(place % max_chunk_rows)
  Row {
    ..row,
    filing: chunk.filings[row.filing],
    answers: chunk.filings[row.answers],
    counted_from: chunk.filings[row.counted_from],
  }
}

// A row's names are among the docket's, and it names no other filing exactly when that cell was
// empty.
pub proof fn rows_have_names(docket: Docket, place: Place) {
  spec row = docket.row_at(place)

  require docket.has_row(place)

  claim docket.cases.has(docket.case_at(place))
  claim docket.filings.has(row.filing) and docket.filings.has(row.answers)
  claim (row.answers == first_id) == docket.filings.name_of(row.answers).is_empty()
  claim docket.filings.has(row.counted_from)
  claim (row.counted_from == first_id) == docket.filings.name_of(row.counted_from).is_empty()
}

pub inline fn Docket.prefetch(self, place: Place) {
  @chunks[place / max_chunk_rows].rows.prefetch(place % max_chunk_rows)
}
