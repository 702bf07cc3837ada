// Links each deadline that has a `counted_from` to its source, the filing that it's counted from.
part of batch

// The count of the deadline `at`, which starts on the date of the deadline `source`.
pub data Link { at: Size, source: Size, method: Size, period: Period }

// Returns the position of the deadline that this one is counted from.
pub fn Batch.source_of(self, deadline: Deadline) -> Size? {
  @links.get((try deadline.basis.count()) - @counts.size)?.source
}

// The line and the message of each row whose `counted_from` is wrong.
pub data BadLinks { rows: List<(Size, Text)> }

// Returns each mention's deadline and its source, in an order in which they can be counted.
fn order_links(
  docket: Docket,
  cases: [Case],
  mentions: [Mention],
  deadlines: [Deadline],
) -> List<(Size, Size)> {
  proved require are_in_cases(mentions, cases, deadlines)

  if mentions.is_empty() { return [] }
  found = look_up(cases, mentions, deadlines)
  var sources = List<Size?>.filled(deadlines.size, none), rows = List<(Size, Text)>()
  for done, mention in mentions {
    deadline = deadlines[mention.at]
    match found[done] {
      :other(source) => sources[mention.at] = source
      :itself => rows.push(in_circle(docket, deadline))
      :unclear(namesakes) => rows.push((deadline.line, refusal(docket, mention, namesakes)))
    }
  }

  Chains { order, circles } = follow_chains(sources)
  for at in circles { rows.push(in_circle(docket, deadlines[at])) }
  if not rows.is_empty() { fail BadLinks { rows } }
  order.map(at => (at, sources[at] else panic("a deadline in a chain has a source")))
}

fn in_circle(docket: Docket, deadline: Deadline) -> (Size, Text) {
  (deadline.line, "\"{docket.filings.name(deadline.filing).utf8_lossy()}\" is counted from itself")
}

// Gives the links their positions among the batch's counts, from `first` on.
fn number_links(links: [Link], first: Size, edit deadlines: [Deadline]) {
  for done, link in links {
    deadlines[link.at].basis = match deadlines[link.at].basis {
      :counted(_) => :counted(first + done)
      :fixed(day, _) => :fixed(day, first + done)
    }
  }
}
