// Says why a docket is refused, once `findings_of` has failed on one of its batches.
import parallel
import ./batch { BadLinks, gather }
import ./court { Court }
import ./docket { Docket }
import ./input { Mistakes }
import ./revision { check_calendar, revise }

// What a batch is refused for.
data Refusal { replies: List<Text> = [], links: List<(Size, Text)> = [], counts: List<Text> = [] }

// Returns the docket's bad replies, or else its bad links, or else its counts that leave the
// calendar.
pub fn mistakes_in(court: Court, docket: Docket) -> Mistakes {
  by_batch = parallel.filled_by(docket.batch_count(), number => {
    batch = gather(docket, number) catch e {
      return match e {
        Mistakes(replies) => Refusal { replies: replies.messages }
        BadLinks(links) => Refusal { links: links.rows }
      }
    }

    check_calendar(court, batch, revise(court, batch)) catch e {
      return Refusal { counts: e.messages }
    }

    Refusal {}
  })

  replies = by_batch.flat_map(each => each.replies)
  if not replies.is_empty() { return Mistakes { messages: replies } }
  links = by_batch.flat_map(each => each.links)
  if not links.is_empty() { return Mistakes.in_line_order(links) }
  Mistakes { messages: by_batch.flat_map(each => each.counts) }
}
