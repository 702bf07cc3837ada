// Links each deadline that has a `counted_from` to its source, the filing that it's counted from.
part of batch

// The count of the deadline `at`, which starts on the date of the deadline `source`.
pub data Link { at: Size, source: Size, method: Size, period: Period }

// Returns the position of the deadline that this one is counted from.
pub fn Batch.source_for(self, deadline: Deadline) -> Size? {
  @links.get((try deadline.basis.count()) - @counts.size)?.source
}

// The line and the message of each row whose `counted_from` is wrong.
pub data BadLinks { rows: List<(Size, Text)> }

pub spec fn has_source(row: Row) -> Bool { row.counted_from != first_id }

// There are fewer places than this, so a chain with this many links goes round a circle.
const endless = (1 << 56) + 1

// Returns the row that this one's `counted_from` names, wherever that is in the file.
pub spec fn source_of(docket: Docket, place: Place) -> Place? {
  opaque

  claim if result is some(source) { refers_to(docket, :counted_from, place, source) }
  claim every other: Place {
    if refers_to(docket, :counted_from, place, other) { result is not none }
  }

  range_list(0, endless).find_where(other => {
    0 <= other < endless and refers_to(docket, :counted_from, place, other)
  })
}

// How many links there are between a row and the top of its chain.
pub spec fn depth_of(docket: Docket, place: Place) -> Int {
  opaque

  claim 0 <= result <= endless
  claim result
      == if source_of(docket, place) is some(source) {
        min(links_above(docket, source, endless) + 1, endless)
      } else {
        0
      } by {
    depth_grows(docket, place, endless)
  }

  claim result == links_above(docket, place, endless)

  links_above(docket, place, endless)
}

pub spec fn is_endless(docket: Docket, place: Place) -> Bool { depth_of(docket, place) == endless }

pub spec fn has_bad_link(docket: Docket, place: Place) -> Bool {
  not is_clear(docket, :counted_from, place) or is_endless(docket, place)
}

// Each row that has a source has a link to it, with its own rule and period.
pub spec fn Batch.has_links_of(self, docket: Docket) -> Bool {
  @deadlines.size == @places.size
    and are_chained(docket, @places, @links)
    and every j, link in @links {
      row = docket.row_at(@places[link.at])
      @deadlines[link.at].basis.count() is some(count)
        and count == @counts.size + j
        and link.method == row.method
        and link.period == row.period
    }
}

// `positions` says where each deadline's row is in `rows`.
fn link_counts(
  docket: Docket,
  number: ProofOnly<Size>,
  cases: [Case],
  mentions: [Mention],
  rows: [Row],
  positions: [Size],
  edit batch: Batch,
) {
  proved require are_places_of(docket, number, batch.places) and batch.links.is_empty()
  proved require batch.has_deadlines_of(docket) and batch.has_replies_of(docket)
  proved require are_mentions_of(
    docket, :counted_from, batch.places, cases, batch.places.size, mentions,
  )
  proved require positions.size == batch.places.size
    and every at, position in positions { rows.get(position) == docket.row_at(batch.places[at]) }

  claim batch.places == old batch.places
  claim fails == any place in batch.places { has_bad_link(docket, place) }
  claim if succeeds {
    batch.has_deadlines_of(docket) and batch.has_replies_of(docket) and batch.has_links_of(docket)
  }

  if mentions.is_empty() { return }

  (sources, sequence) = find_sources(docket, number, batch.places, cases, mentions, batch.deadlines)
  links = sequence.map(at => Link {
    at,
    source: sources[at] else panic("a deadline in a chain has a source"),
    method: rows[positions[at]].method,
    period: rows[positions[at]].period,
  })

  proof chains_end(docket, batch.places, links)
  number_links(links, batch.counts.size, edit batch.deadlines)
  batch.links = links
  proof batch_is_linked(docket, old batch, batch)
}

// Returns each deadline's source, and a sequence in which those that have one can be counted.
fn find_sources(
  docket: Docket,
  number: ProofOnly<Size>,
  places: ProofOnly<List<Place>>,
  cases: [Case],
  mentions: [Mention],
  deadlines: [Deadline],
) -> (List<Size?>, List<Size>) {
  proved require has_names(docket, number, places, deadlines)
  proved require are_mentions_of(docket, :counted_from, places, cases, places.size, mentions)
  claim if fails {
    any place in places { has_bad_link(docket, place) }
  }

  claim if succeeds {
    are_sources(docket, places, result.0) and are_in_sequence(result.0, result.1)
  }

  claim if succeeds {
    every at, place in places {
      not has_source(docket.row_at(place)) or (result.0[at] is not none and result.1.has(at))
    }
  }

  found = look_up(cases, mentions, deadlines)
  var sources = List<Size?>.filled(deadlines.size, none), rows = List<(Size, Text)>()
  for done, mention in mentions {
    invariant if rows.is_empty() {
      every at in 0..done { sources[mentions[at].at] is not none }
    } else {
      any place in places { has_bad_link(docket, place) }
    }

    proof named_is_source(docket, number, places, mention, deadlines, found[done])
    deadline = deadlines[mention.at]
    match found[done] {
      :other(source) => sources[mention.at] = source
      :itself => rows.push(in_circle(docket, deadline))
      :unclear(namesakes) => rows.push((deadline.line, refusal(docket, mention, namesakes)))
    }
  }

  Chains { sequence, circles } = follow_chains(sources)
  proof circles_are_endless(docket, places, sources, circles)
  if not rows.is_empty() or not circles.is_empty() {
    fail BadLinks { rows: rows + circles.map(at => in_circle(docket, deadlines[at])) }
  }

  (sources, sequence)
}

fn in_circle(docket: Docket, deadline: Deadline) -> (Size, Text) {
  (deadline.line, "\"{docket.filings.name(deadline.filing).utf8_lossy()}\" is counted from itself")
}

// Gives the links their positions among the batch's counts, from `first` on.
fn number_links(links: [Link], first: Size, edit deadlines: [Deadline]) {
  proved require every j, link in links {
    every i in 0..j { links[i].at != link.at }
  }

  claim are_renumbered(old deadlines, deadlines, links, first)

  for done, link in links {
    deadlines[link.at].basis = match deadlines[link.at].basis {
      :counted(_) => :counted(first + done)
      :fixed(day, _) => :fixed(day, first + done)
    }
  }
}
