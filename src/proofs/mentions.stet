// Why a name in `answers` or `counted_from` stands for the one filing that has it, or is refused.
part of batch

// These are the names in one column of the first `count` places, in order.
spec fn are_mentions_of(
  docket: Docket,
  column: NameColumn,
  places: [Place],
  cases: [Case],
  count: Int,
  mentions: [Mention],
) -> Bool {
  0 <= count <= places.size
    and (every mention in mentions {
      mention.at < count
        and mention.name != first_id
        and mention.name == name_in(docket.row_at(places[mention.at]), column)
        and mention.case < cases.size
        and is_case_of(docket, places, cases[mention.case], mention.at)
    })
    and (every j in 0..mentions.size {
      every i in 0..j { mentions[i].at < mentions[j].at }
    })
    and every at in 0..count {
      name_in(docket.row_at(places[at]), column) == first_id
        or any mention in mentions { mention.at == at }
    }
}

spec fn is_in_case(mention: Mention, case: Case, deadlines: [Deadline]) -> Bool {
  mention.at < deadlines.size
    and case.start <= case.end <= deadlines.size
    and every at, deadline in deadlines {
      (case.start <= at < case.end) == (deadline.case == deadlines[mention.at].case)
    }
}

spec fn are_in_cases(mentions: [Mention], cases: [Case], deadlines: [Deadline]) -> Bool {
  (every mention in mentions {
    mention.case < cases.size and is_in_case(mention, cases[mention.case], deadlines)
  })
    and every j in 0..mentions.size {
      every i in 0..j { mentions[i].at < mentions[j].at }
    }
}

// Only the replies' `answers` differ.
spec fn are_answers_set(before: [Deadline], after: [Deadline], replies: [Mention]) -> Bool {
  after.size == before.size and every at, deadline in after {
    deadline == Deadline { ..before[at], answers: deadline.answers }
      and (deadline.answers == before[at].answers or any reply in replies { reply.at == at })
  }
}

spec fn resolves_to(mention: Mention, deadlines: [Deadline], found: Size?) -> Bool {
  found is some(filing)
    and filing < deadlines.size
    and mention.at < deadlines.size
    and filing != mention.at
    and every at, deadline in deadlines {
      (at == filing)
        == (deadline.case == deadlines[mention.at].case and deadline.filing == mention.name)
    }
}

spec fn can_be_resolved(mention: Mention, deadlines: [Deadline]) -> Bool {
  any filing: Size { resolves_to(mention, deadlines, filing) }
}

spec fn is_named(mention: Mention, deadlines: [Deadline], named: Named) -> Bool {
  if named is :other(filing) {
    resolves_to(mention, deadlines, filing) and can_be_resolved(mention, deadlines)
  } else {
    not can_be_resolved(mention, deadlines)
  }
}

spec fn are_namesakes(found: Namesakes, deadlines: [Deadline], filing: Id) -> Bool {
  if found.count == 0 {
    found.last == 0 and every deadline in deadlines { deadline.filing != filing }
  } else {
    found.last < deadlines.size
      and deadlines[found.last].filing == filing
      and (found.count == 1)
        == every at, deadline in deadlines { at == found.last or deadline.filing != filing }
  }
}

spec fn is_index(index: Map<Id, Namesakes>, deadlines: [Deadline], case: Case) -> Bool {
  case.start <= case.end <= deadlines.size and every filing: Id {
    are_namesakes(index.get(filing) else Namesakes {}, deadlines[case.start..case.end], filing)
  }
}

proof fn namesakes_decide(mention: Mention, case: Case, deadlines: [Deadline], found: Namesakes) {
  require is_in_case(mention, case, deadlines)
  require are_namesakes(found, deadlines[case.start..case.end], mention.name)
  claim if found.count == 1 and case.start + found.last != mention.at {
    resolves_to(mention, deadlines, case.start + found.last) and can_be_resolved(mention, deadlines)
  } else {
    not can_be_resolved(mention, deadlines)
  }
}

// What's true of the batch's replies and deadlines is true of the docket's rows.
proof fn replies_are_rows(
  docket: Docket,
  batch: Size,
  places: [Place],
  cases: [Case],
  replies: [Mention],
  deadlines: [Deadline],
  counts: [Count],
) {
  require are_places_of(docket, batch, places),
    are_mentions_of(docket, :answers, places, cases, places.size, replies)
  require deadlines.size == places.size, places.size <= 1 << 48
  require every at, deadline in deadlines { is_deadline_of(docket, places[at], deadline, counts) }
  claim are_in_cases(replies, cases, deadlines)
  claim (any reply in replies { not can_be_resolved(reply, deadlines) }) == any place: Place {
    is_row_of(docket, batch, place) and not is_clear(docket, :answers, place)
  }

  prove every reply in replies {
    can_be_resolved(reply, deadlines) == is_clear(docket, :answers, places[reply.at])
  } by {
    mention_is_clear(docket, batch, :answers, places, reply, deadlines)
  }
}

proof fn mention_is_clear(
  docket: Docket,
  batch: Size,
  column: NameColumn,
  places: [Place],
  mention: Mention,
  deadlines: [Deadline],
) {
  require has_names(docket, batch, places, deadlines), mention.at < places.size
  require mention.name != first_id,
    mention.name == name_in(docket.row_at(places[mention.at]), column)
  claim every at, place in places {
    resolves_to(mention, deadlines, at) == refers_only(docket, column, places[mention.at], place)
  }

  claim can_be_resolved(mention, deadlines) == is_clear(docket, column, places[mention.at])

  prove every at, place in places {
    resolves_to(mention, deadlines, at) == refers_only(docket, column, places[mention.at], place)
  }

  prove every filing: Place {
    if refers_only(docket, column, places[mention.at], filing) {
      can_be_resolved(mention, deadlines)
    }
  }
}
