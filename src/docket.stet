// The open deadlines. They stay in the order of their rows, and each case's are chained together.
import cores
import ./court { Rulebook }
import ./cutting { Cutter, Piece, header_of, read_from }
import ./input { Mistakes }
import ./names { Id, Key, Names }
import ./rows { Chunk, NotUtf8, Place, Row, Rows, decode_chunk, max_chunk_rows }
import ./scanning { Scanner, scanner_for }

// How much is worked on at a time. Only the tests change these.
pub data Portions { chunk_bytes: Size = max_chunk_bytes, batch_cases: Size = 1024 }
  where 0 < chunk_bytes <= max_chunk_bytes, batch_cases > 0

// A row has more than 8 bytes.
const max_chunk_bytes = 8 * max_chunk_rows

// Each row is linked to the one before it in its case.
data LinkedChunk { rows: Rows, filings: List<Id> }

// The number of each of the `cases` is the place of its last row. They're dealt with in batches,
// and `batch_starts` has the first case of each.
pub type Docket {
  pub readonly cases: Names,
  pub readonly filings: Names,
  pub readonly size: Size = 0,
  batch_starts: List<Id> = [],
  chunks: List<LinkedChunk> = [],
}

// A docket that's being read, or the reasons to refuse it.
pub type Draft { docket: Docket, mistakes: Mistakes = Mistakes {}, is_broken: Bool = false }

// A guess that saves growing the table of cases, for a docket of a few rows to a case.
const usual_case_bytes = 256

// Reads a file of `size` bytes, by a function like `cutting.read_from`. Each core reads a chunk of
// its own, and they take turns to add them to the docket.
pub fn draft_docket<E: Copy>(
  rulebook: Rulebook,
  size: Size,
  portions: Portions,
  read: concurrent fn(Size, edit [u8]) -> Size fails E,
) -> Draft {
  header = header_of(read)
  scanner = scanner_for(rulebook, header)
  var cutter = Cutter { at: header.size, piece_bytes: min(portions.chunk_bytes, size + 1) }
  var draft = Draft { docket: Docket { cases: Names(size / usual_case_bytes), filings: Names() } }

  // A small docket takes less time than starting the cores.
  if size < portions.chunk_bytes {
    while cutter.next(read) is some(piece) {
      draft.add(read_chunk(rulebook, header, scanner, piece), portions)
    }

    return draft
  }

  (filled, _) = cores.fold_stream(
    cutter,
    (edit source) => source.next(read),
    :in_order,
    draft,
    piece => read_chunk(rulebook, header, scanner, piece),
    (edit sum, take chunk) => sum.add(chunk, portions),
  )

  filled
}

fn read_chunk(rulebook: Rulebook, header: [u8], scanner: Scanner?, piece: Piece) -> Chunk {
  if scanner is some(quick) and take quick.scan(piece) is some(chunk) { return chunk }
  decode_chunk(rulebook, header, piece)
}

fn Draft.add(edit self, take chunk: Chunk, portions: Portions) {
  if @is_broken { return }
  @is_broken = chunk.is_broken
  @mistakes.messages.append(chunk.mistakes.messages.take())
  @docket.add(chunk, portions)
}

pub fn Draft.finish(take self) -> Docket {
  Draft { docket, mistakes, .. } = take self
  mistakes.fail_if_any()
  var finished = docket
  finished.cases.seal()
  finished.filings.seal()
  finished
}

pub fn read_docket(text: Str, rulebook: Rulebook, portions: Portions = Portions {}) -> Docket {
  draft = draft_docket(
    rulebook,
    text.size,
    portions,
    (at, edit buffer) => read_from(text, at, edit buffer),
  ) catch NotUtf8(_) {
    panic("a Str is UTF-8")
  }

  draft.finish()
}

// How many rows ahead a case's entry is fetched. Its slot is fetched twice as far ahead.
const lookahead = 16

fn Docket.add(edit self, take chunk: Chunk, portions: Portions) {
  require chunk.rows.size() <= max_chunk_rows

  (unlinked, filings, case_numbers, case_keys) = chunk.into_parts()

  var rows = unlinked, start: Size = 0
  for at, case in case_keys {
    if case_keys.get(at + 2 * lookahead) is some(later) { @cases.prefetch_slot(later.hash) }
    if case_keys.get(at + lookahead) is some(later) { @cases.prefetch_entry(later.hash) }
    rows.prefetch(at + 4 * lookahead)

    place = @chunks.size * max_chunk_rows + at
    key = Key.within(case_numbers, start, case.end)
    start = case.end
    if @cases.find(key) is some(id) {
      rows.set_link(at, @cases.number(id))
      @cases.set_number(id, place)
    } else {
      if @cases.size % portions.batch_cases == 0 { @batch_starts.push(@cases.end()) }
      _ = @cases.add(key, place)
    }
  }

  ids = filings.ids().map(id => @filings.find_or_add(Key(filings.name(id))))
  @size += rows.size()
  @chunks.push(LinkedChunk { rows, filings: ids })
}

pub fn Docket.batch_count(self) -> Size { @batch_starts.size }

// Returns a batch's cases, in the order in which they first appear.
pub fn Docket.cases_in(self, batch: Size) -> List<Id> {
  @cases.ids(@batch_starts[batch], @batch_starts.get(batch + 1))
}

pub inline fn Docket.last_row(self, case: Id) -> Place { @cases.number(case) }

// Returns the place of the row before this one in its case, or the same place if there's none.
pub inline fn Docket.row_before(self, place: Place) -> Place {
  @chunks[place / max_chunk_rows].rows.link(place % max_chunk_rows)
}

// The row's `filing` and `answers` are ids in `filings`. It answers nothing if that's `first_id`.
pub inline fn Docket.row(self, place: Place) -> Row {
  chunk = @chunks[place / max_chunk_rows]
  row = chunk.rows.get(place % max_chunk_rows)
  Row { ..row, filing: chunk.filings[row.filing], answers: chunk.filings[row.answers] }
}

pub inline fn Docket.prefetch(self, place: Place) {
  @chunks[place / max_chunk_rows].rows.prefetch(place % max_chunk_rows)
}
