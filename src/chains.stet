// Puts deadlines that are counted from others in a sequence in which they can be counted. `sources`
// has the position of the one that each is counted from, if any.
part proofs/chains

// `sequence` has each deadline that has a source. `circles` has those that lead back to themselves.
pub data Chains { sequence: List<Size>, circles: List<Size> }

// Each of these comes once, and after its source, unless that has no source itself.
pub spec fn are_in_sequence(sources: [Size?], sequence: [Size]) -> Bool {
  every j, at in sequence {
    (every i in 0..j { sequence[i] != at })
      and source_in(sources, at) is some(source)
      and (source_in(sources, source) is none or any i in 0..j { sequence[i] == source })
  }
}

// Each of these has its source among them.
pub spec fn are_closed(sources: [Size?], circles: [Size]) -> Bool {
  every at in circles {
    source_in(sources, at) is some(source) and circles.has(source)
  }
}

pub spec fn source_in(sources: [Size?], at: Int) -> Size? {
  if 0 <= at < sources.size { sources[at] } else { none }
}

// A chain can be too long to follow by recursion. Each deadline is visited once.
pub fn follow_chains(sources: [Size?]) -> Chains {
  claim are_closed(sources, result.circles)
  claim if result.circles.is_empty() { are_in_sequence(sources, result.sequence) }
  claim every at, source in sources { source is none or result.sequence.has(at) }

  var is_seen = List.filled(sources.size, false), path = List<Size>()
  var sequence = List<Size>(), circles = List<Size>()
  for first in 0..sources.size {
    var at: Size = first
    while not is_seen[at] and sources[at] is some(source) {
      // The path is new, and each of its deadlines leads to the next.
      invariant is_path(sources, path, sequence, at)
      invariant every each, seen in is_seen { seen == (sequence.has(each) or path.has(each)) }
      invariant (path.first() else at) == first

      is_seen[at] = true
      path.push(at)
      at = source
    }

    // What came before it on the path only leads into the circle.
    if path.find(at) is some(start) { circles.extend(path[start..]) }

    spec before = sequence
    sequence.extend(path.reversed())
    proof path_is_added(sources, path, before, at, sequence)
    path.clear()
  }

  Chains { sequence, circles }
}
