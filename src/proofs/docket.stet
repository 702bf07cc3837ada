// What a docket keeps true of its chains, chunks and batches.
part of docket

spec fn case_in(links: SpecMap<Place, Link>, place: Place) -> Id { links.get(place)?.case else 0 }

spec fn before_in(links: SpecMap<Place, Link>, place: Place) -> Place {
  links.get(place)?.before else 0
}

// A case's number is its last row, and each row is linked to the nearest earlier one of its case.
spec fn are_chains(links: SpecMap<Place, Link>, cases: Names) -> Bool {
  (every case in cases.listed {
    last = cases.number_of(case)
    0 <= last < 1 << 56 and links.has(last) and case_in(links, last) == case
  })
    and (every place: Place {
      (case, before) = (case_in(links, place), before_in(links, place))
      if links.has(place) {
        cases.has(case)
          and before <= place <= cases.number_of(case)
          and links.has(before)
          and case_in(links, before) == case
      }
    })
    and every place: Place {
      every other: Place {
        if links.has(place)
            and links.has(other)
            and other < place
            and case_in(links, other) == case_in(links, place) {
          other <= before_in(links, place) < place
        }
      }
    }
}

spec fn are_batch_starts(starts: [Id], cases: Names) -> Bool {
  are_rising(starts)
    and (every start in starts { cases.has(start) })
    and (cases.size == 0 or starts.first() == first_id)
}

// There's a link for each row of the chunks, and the row stores it.
spec fn are_linked(chunks: [LinkedChunk], links: SpecMap<Place, Link>) -> Bool {
  every place: Place {
    (number, at) = (place / max_chunk_rows, place % max_chunk_rows)
    if number < chunks.size and at < chunks[number].rows.listed.size {
      links.has(place) and chunks[number].rows.link_of(at) == before_in(links, place)
    } else {
      not links.has(place)
    }
  }
}

spec fn are_added(
  before: SpecMap<Place, Link>,
  after: SpecMap<Place, Link>,
  first: Int,
  count: Int,
) -> Bool {
  every place: Place {
    if first <= place < first + count {
      after.has(place)
    } else {
      after.get(place) == before.get(place)
    }
  }
}

spec fn has_filings(chunk: LinkedChunk, filings: Names) -> Bool {
  (every id in chunk.filings { filings.has(id) }) and every row in chunk.rows.listed {
    max(row.filing, max(row.answers, row.counted_from)) < chunk.filings.size
  }
}

spec fn row_in(chunks: [LinkedChunk], place: Place) -> Row {
  opaque
  nothing = Row { line: 0, filing: 0, answers: 0 }
  chunk = chunks.get(place / max_chunk_rows) else return nothing
  row = chunk.rows.listed.get(place % max_chunk_rows) else return nothing
  Row {
    ..row,
    filing: chunk.filings.get(row.filing) else 0,
    answers: chunk.filings.get(row.answers) else 0,
    counted_from: chunk.filings.get(row.counted_from) else 0,
  }
}
