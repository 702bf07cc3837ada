// What a docket keeps true of its cases, chunks and batches.
part of docket

spec fn case_in(members: SpecMap<Place, Member>, place: Place) -> Id {
  members.get(place)?.case else 0
}

spec fn before_in(members: SpecMap<Place, Member>, place: Place) -> Place {
  members.get(place)?.before else 0
}

// A case's number is its last row, and `before` leads from a row to the nearest earlier one there.
spec fn are_case_lists(members: SpecMap<Place, Member>, cases: Names) -> Bool {
  (every case in cases.listed {
    last = cases.number_of(case)
    0 <= last < 1 << 56 and members.has(last) and case_in(members, last) == case
  })
    and (every place: Place {
      (case, before) = (case_in(members, place), before_in(members, place))
      if members.has(place) {
        cases.has(case)
          and before <= place <= cases.number_of(case)
          and members.has(before)
          and case_in(members, before) == case
      }
    })
    and every place: Place {
      every other: Place {
        if members.has(place)
            and members.has(other)
            and other < place
            and case_in(members, other) == case_in(members, place) {
          other <= before_in(members, place) < place
        }
      }
    }
}

spec fn are_batch_starts(starts: [Id], cases: Names) -> Bool {
  are_rising(starts)
    and (every start in starts { cases.has(start) })
    and (cases.size == 0 or starts.first() == first_id)
}

// The members are just the chunks' rows, and each row stores the place of the one before it.
spec fn are_kept(chunks: [KeptChunk], members: SpecMap<Place, Member>) -> Bool {
  every place: Place {
    (number, at) = (place / max_chunk_rows, place % max_chunk_rows)
    if number < chunks.size and at < chunks[number].rows.listed.size {
      members.has(place) and chunks[number].rows.place_before(at) == before_in(members, place)
    } else {
      not members.has(place)
    }
  }
}

spec fn are_added(
  before: SpecMap<Place, Member>,
  after: SpecMap<Place, Member>,
  first: Int,
  count: Int,
) -> Bool {
  every place: Place {
    if first <= place < first + count {
      after.has(place)
    } else {
      after.get(place) == before.get(place)
    }
  }
}

spec fn has_filings(chunk: KeptChunk, filings: Names) -> Bool {
  (every id in chunk.filings { filings.has(id) }) and every row in chunk.rows.listed {
    max(row.filing, max(row.answers, row.counted_from)) < chunk.filings.size
  }
}

spec fn row_in(chunks: [KeptChunk], place: Place) -> Row {
  opaque
  nothing = Row { line: 0, filing: 0, answers: 0 }
  chunk = chunks.get(place / max_chunk_rows) else return nothing
  row = chunk.rows.listed.get(place % max_chunk_rows) else return nothing
  Row {
    ..row,
    filing: chunk.filings.get(row.filing) else 0,
    answers: chunk.filings.get(row.answers) else 0,
    counted_from: chunk.filings.get(row.counted_from) else 0,
  }
}
