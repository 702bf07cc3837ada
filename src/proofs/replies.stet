// Why each reply is linked to the one filing that it names, or else is refused.
part of batch

// These are the replies among the first `count` places, in order.
spec fn are_replies_of(
  docket: Docket,
  places: [Place],
  cases: [Case],
  count: Int,
  replies: [Mention],
) -> Bool {
  0 <= count <= places.size
    and (every reply in replies {
      reply.at < count
        and reply.name != first_id
        and reply.name == docket.row_at(places[reply.at]).answers
        and reply.case < cases.size
        and is_case_of(docket, places, cases[reply.case], reply.at)
    })
    and (every j in 0..replies.size {
      every i in 0..j { replies[i].at < replies[j].at }
    })
    and every at in 0..count {
      docket.row_at(places[at]).answers == first_id or any reply in replies { reply.at == at }
    }
}

spec fn is_in_case(reply: Mention, case: Case, deadlines: [Deadline]) -> Bool {
  reply.at < deadlines.size
    and case.start <= case.end <= deadlines.size
    and every at, deadline in deadlines {
      (case.start <= at < case.end) == (deadline.case == deadlines[reply.at].case)
    }
}

spec fn are_in_cases(replies: [Mention], cases: [Case], deadlines: [Deadline]) -> Bool {
  (every reply in replies {
    reply.case < cases.size and is_in_case(reply, cases[reply.case], deadlines)
  })
    and every j in 0..replies.size {
      every i in 0..j { replies[i].at < replies[j].at }
    }
}

// Only the replies' links differ.
spec fn are_relinked(before: [Deadline], after: [Deadline], replies: [Mention]) -> Bool {
  after.size == before.size and every at, deadline in after {
    deadline == Deadline { ..before[at], answers: deadline.answers }
      and (deadline.answers == before[at].answers or any reply in replies { reply.at == at })
  }
}

spec fn is_linked(reply: Mention, deadlines: [Deadline], link: Size?) -> Bool {
  link is some(filing)
    and filing < deadlines.size
    and reply.at < deadlines.size
    and filing != reply.at
    and every at, deadline in deadlines {
      (at == filing)
        == (deadline.case == deadlines[reply.at].case and deadline.filing == reply.name)
    }
}

spec fn can_be_linked(reply: Mention, deadlines: [Deadline]) -> Bool {
  any filing: Size { is_linked(reply, deadlines, filing) }
}

spec fn is_named(mention: Mention, deadlines: [Deadline], named: Named) -> Bool {
  if named is :other(filing) {
    is_linked(mention, deadlines, filing) and can_be_linked(mention, deadlines)
  } else {
    not can_be_linked(mention, deadlines)
  }
}

spec fn are_namesakes(found: Namesakes, deadlines: [Deadline], filing: Id) -> Bool {
  if found.count == 0 {
    found.last == 0 and every deadline in deadlines { deadline.filing != filing }
  } else {
    found.last < deadlines.size
      and deadlines[found.last].filing == filing
      and (found.count == 1)
        == every at, deadline in deadlines { at == found.last or deadline.filing != filing }
  }
}

spec fn is_index(index: Map<Id, Namesakes>, deadlines: [Deadline], case: Case) -> Bool {
  case.start <= case.end <= deadlines.size and every filing: Id {
    are_namesakes(index.get(filing) else Namesakes {}, deadlines[case.start..case.end], filing)
  }
}

proof fn namesakes_decide(reply: Mention, case: Case, deadlines: [Deadline], found: Namesakes) {
  require is_in_case(reply, case, deadlines)
  require are_namesakes(found, deadlines[case.start..case.end], reply.name)
  claim if found.count == 1 and case.start + found.last != reply.at {
    is_linked(reply, deadlines, case.start + found.last) and can_be_linked(reply, deadlines)
  } else {
    not can_be_linked(reply, deadlines)
  }
}

// What's true of the batch's replies and deadlines is true of the docket's rows.
proof fn replies_are_rows(
  docket: Docket,
  batch: Size,
  places: [Place],
  cases: [Case],
  replies: [Mention],
  deadlines: [Deadline],
  counts: [Count],
) {
  require are_places_of(docket, batch, places),
    are_replies_of(docket, places, cases, places.size, replies)
  require deadlines.size == places.size, places.size <= 1 << 48
  require every at, deadline in deadlines { is_deadline_of(docket, places[at], deadline, counts) }
  claim are_in_cases(replies, cases, deadlines)
  claim (any reply in replies { not can_be_linked(reply, deadlines) }) == any place: Place {
    is_row_of(docket, batch, place) and not has_clear_answer(docket, place)
  }

  prove every reply in replies {
    can_be_linked(reply, deadlines) == has_clear_answer(docket, places[reply.at])
  } by {
    link_is_answer(docket, batch, places, reply, deadlines)
  }
}

proof fn link_is_answer(
  docket: Docket,
  batch: Size,
  places: [Place],
  reply: Mention,
  deadlines: [Deadline],
) {
  require are_places_of(docket, batch, places),
    deadlines.size == places.size,
    reply.at < places.size
  require places.size <= 1 << 48
  require reply.name != first_id, reply.name == docket.row_at(places[reply.at]).answers
  require every at, deadline in deadlines {
    deadline.case == docket.case_at(places[at])
      and deadline.filing == docket.row_at(places[at]).filing
  }

  claim can_be_linked(reply, deadlines) == has_clear_answer(docket, places[reply.at])

  prove every at, place in places {
    is_linked(reply, deadlines, at) == answers_only(docket, places[reply.at], place)
  }

  prove every filing: Place {
    if answers_only(docket, places[reply.at], filing) { can_be_linked(reply, deadlines) }
  }
}
