// Why each link has its row's source, and why the rows are refused just when a chain never ends.
part of batch

// How many links there are above a row, or `most` if there are more.
spec fn links_above(docket: Docket, place: Place, most: Int) -> Int {
  decreases max(most, 0)
  claim 0 <= result <= max(most, 0)

  if most <= 0 { return 0 }
  source = source_of(docket, place) else return 0
  1 + links_above(docket, source, most - 1)
}

proof fn depth_grows(docket: Docket, place: Place, most: Int) {
  require most > 0
  claim links_above(docket, place, most)
    == if source_of(docket, place) is some(source) {
      min(links_above(docket, source, most) + 1, most)
    } else {
      0
    }
}

// These are the batch's rows, with their names.
spec fn has_names(docket: Docket, batch: Size, places: [Place], deadlines: [Deadline]) -> Bool {
  are_places_of(docket, batch, places)
    and deadlines.size == places.size
    and places.size <= 1 << 48
    and every at, deadline in deadlines {
      deadline.case == docket.case_at(places[at])
        and deadline.filing == docket.row_at(places[at]).filing
    }
}

spec fn is_source_at(docket: Docket, places: [Place], at: Size, source: Size) -> Bool {
  at < places.size
    and source < places.size
    and is_clear(docket, :counted_from, places[at])
    and source_of(docket, places[at]) == places[source]
}

spec fn are_sources(docket: Docket, places: [Place], sources: [Size?]) -> Bool {
  sources.size == places.size and every at, source in sources {
    if source is some(other) { is_source_at(docket, places, at, other) }
  }
}

// Each row that has a source is here once, with that source, and after it if that's here too.
spec fn are_chained(docket: Docket, places: [Place], links: [Link]) -> Bool {
  (every j, link in links {
    is_source_at(docket, places, link.at, link.source)
      and (every i in 0..j { links[i].at != link.at })
      and (not has_source(docket.row_at(places[link.source]))
        or any i in 0..j { links[i].at == link.source })
  })
    and every at, place in places {
      not has_source(docket.row_at(place)) or any link in links { link.at == at }
    }
}

proof fn named_is_source(
  docket: Docket,
  batch: Size,
  places: [Place],
  mention: Mention,
  deadlines: [Deadline],
  named: Named,
) {
  require has_names(docket, batch, places, deadlines), is_named(mention, deadlines, named)
  require mention.at < places.size, mention.name != first_id
  require mention.name == docket.row_at(places[mention.at]).counted_from
  claim if named is :other(source) {
    is_source_at(docket, places, mention.at, source)
  } else {
    has_bad_link(docket, places[mention.at])
  }

  mention_is_clear(docket, batch, :counted_from, places, mention, deadlines)
}

proof fn circles_go_on(
  docket: Docket,
  places: [Place],
  sources: [Size?],
  circles: [Size],
  at: Size,
  most: Int,
) {
  decreases max(most, 0)
  require are_sources(docket, places, sources), are_closed(sources, circles)
  require circles.has(at), most >= 0
  claim at < places.size and links_above(docket, places[at], most) == most

  if most > 0 and source_in(sources, at) is some(source) {
    circles_go_on(docket, places, sources, circles, source, most - 1)
  }
}

proof fn circles_are_endless(docket: Docket, places: [Place], sources: [Size?], circles: [Size]) {
  require are_sources(docket, places, sources), are_closed(sources, circles)
  claim every at in circles { at < places.size and is_endless(docket, places[at]) } by {
    circles_go_on(docket, places, sources, circles, at, endless)
  }
}

proof fn links_end(docket: Docket, places: [Place], links: [Link], done: Int) {
  decreases max(done, 0)
  require are_chained(docket, places, links), 0 <= done <= links.size
  claim every j in 0..done { depth_of(docket, places[links[j].at]) <= done }

  if done > 0 { links_end(docket, places, links, done - 1) }
}

proof fn chains_end(docket: Docket, places: [Place], links: [Link]) {
  require are_chained(docket, places, links), links.size <= 1 << 48
  claim every place in places { not has_bad_link(docket, place) }

  links_end(docket, places, links, links.size)
}

spec fn is_renumbered(before: Deadline, after: Deadline, count: Int) -> Bool {
  after == Deadline { ..before, basis: after.basis } and match before.basis {
    :counted(_) => after.basis is :counted(own) and own == count
    :fixed(day, _) => after.basis is :fixed(same, some(own)) and same == day and own == count
  }
}

// The links' deadlines have their numbers, and the others are as they were.
spec fn are_renumbered(before: [Deadline], after: [Deadline], links: [Link], first: Int) -> Bool {
  after.size == before.size
    and (every j, link in links {
      link.at < after.size and is_renumbered(before[link.at], after[link.at], first + j)
    })
    and every at, deadline in after {
      deadline == before[at] or any link in links { link.at == at }
    }
}

proof fn batch_is_linked(docket: Docket, before: Batch, after: Batch) {
  require before.has_deadlines_of(docket), before.has_replies_of(docket)
  require after.places == before.places, after.counts == before.counts
  require are_chained(docket, after.places, after.links)
  require are_renumbered(before.deadlines, after.deadlines, after.links, after.counts.size)
  require every link in after.links {
    row = docket.row_at(after.places[link.at])
    link.method == row.method and link.period == row.period
  }

  claim after.has_deadlines_of(docket) and after.has_replies_of(docket)
  claim after.has_links_of(docket)
}
