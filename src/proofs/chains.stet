// Why a path that's added backward keeps the deadlines in sequence.
part of chains

// Each of these is new, and leads to the next. The last leads to `end`.
spec fn is_path(sources: [Size?], path: [Size], sequence: [Size], end: Size) -> Bool {
  every j, at in path {
    not sequence.has(at)
      and (every i in 0..j { path[i] != at })
      and source_in(sources, at) == (path.get(j + 1) else end)
  }
}

proof fn path_is_added(sources: [Size?], path: [Size], before: [Size], end: Size, after: [Size]) {
  require is_path(sources, path, before, end), after == before + path.reversed()
  claim every at: Size { after.has(at) == (before.has(at) or path.has(at)) }
  claim if are_in_sequence(sources, before)
      and (source_in(sources, end) is none or before.has(end)) {
    are_in_sequence(sources, after)
  }
}
