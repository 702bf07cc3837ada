// Finds case numbers that look alike, and so may be one case that's written in two ways.
import parallel
import ./input { is_any_space }
import ./names { Id, Key, Names }

// Makes A to Z lower case, and each run of spaces and dashes one hyphen.
pub fn plain_spelling(number: [u8]) -> Text {
  var plain = "", is_in_gap = false
  plain.reserve(number.size)
  for char in (number.utf8() else panic("a name is text")).chars {
    is_gap = is_space_or_dash(char)
    if not is_gap { plain.push_char(char.lower_ascii()) } else if not is_in_gap { plain.push('-') }
    is_in_gap = is_gap
  }

  plain
}

inline fn is_space_or_dash(char: Char) -> Bool {
  if char is '!'..='~' { return char == '-' }  // Nearly all are here, so it's tried first.
  is_any_space(char) or char is '\u{2010}'..='\u{2015}' | '\u{2212}'
}

pub spec fn has_look_alikes(cases: Names) -> Bool {
  any a in cases.listed {
    any b in cases.listed {
      a != b and plain_spelling(cases.name_of(a)) == plain_spelling(cases.name_of(b))
    }
  }
}

// `first` is the earliest of the cases that look like `case`.
pub data LookAlike { case: Id, first: Id }

// Fewer cases take less time than starting the cores.
const least_cases_to_hash = 1024

pub fn look_alikes_in(cases: Names) -> List<LookAlike> {
  claim result.is_empty() == not has_look_alikes(cases)

  ids = cases.ids()

  // A good docket is cleared by its hashes, which takes a fraction of the time and memory.
  if ids.size >= least_cases_to_hash {
    hashes = parallel.map(ids, id => Int(Key(plain_spelling(cases.name(id))).hash >> 1))
    if are_distinct(hashes) { return [] }
  }

  var firsts = Map<Text, Id>(), found = List<LookAlike>()
  for done, case in ids {
    invariant every plain, id in firsts {
      ids[..done].has(id) and plain_spelling(cases.name_of(id)) == plain
    }

    invariant if found.is_empty() {
      every id in ids[..done] { firsts.get(plain_spelling(cases.name_of(id))) == id }
    } else {
      has_look_alikes(cases)
    }

    first = firsts.get_or_insert(plain_spelling(cases.name(case)), case)
    if first != case { found.push(LookAlike { case, first }) }
  }

  found
}

fn are_distinct(take hashes: List<Int>) -> Bool {
  claim if result {
    every j in 0..(old hashes).size {
      every i in 0..j { (old hashes)[i] != (old hashes)[j] }
    }
  }

  parallel.sort_by_int(edit hashes, hash => hash)
  for at in 1..hashes.size {
    if hashes[at - 1] == hashes[at] { return false }
  }

  true
}
