import sim

test "a deadline comes after its source, whatever the order of the rows" {
  expect follow_chains([2, none, 3, 1, 3]) == Chains { sequence: [3, 2, 0, 4], circles: [] }
}

test "a circle has none of the deadlines that only lead into it" {
  expect follow_chains([1, 2, 1, 0, 4]).circles == [1, 2, 4]
}

fn leads_back(sources: [Size?], first: Size) -> Bool {
  var at = first
  for _ in sources {
    at = sources[at] else return false
    if at == first { return true }
  }

  false
}

test "the circles have just the deadlines that lead back to themselves, each once" (size: u8) {
  count: Size = size % 12
  sources =
    List<Size?>.filled_by(count, _ => if Sim.below(5) == 0 { none } else { Sim.below(count) })
  expect follow_chains(sources).circles.sorted()
    == List<Size>.filled_by(count, at => at).filter(at => leads_back(sources, at))
}
