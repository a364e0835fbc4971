// Picks out the few patterns that a command might meet. Where an argument changes with every run,
// there are as many commands as restarts, and trying a whole roster on each would take minutes.
import extra/multi_search { Searcher }
import ./naming { Target }

// A pattern is filed under a key, which is some text that all of its matches have.
pub type Shortlist {
  keys: Searcher?,
  by_key: List<List<Size>>,
  unfiled: List<Size>,  // these have only wildcards
}

pub fn Shortlist.new(patterns: [Text]) -> Shortlist {
  var uses = Map<Text, Int>()
  for pattern in patterns {
    for part in naming.literal_parts(pattern) { uses.increment(part) }
  }

  var filed = Map<Text, List<Size>>(), unfiled = List<Size>()
  for at, pattern in patterns {
    // A roster's lines often share a program, and differ in a site.
    match naming.literal_parts(pattern).min_by(part => (uses[part], -part.size)) {
      some(key) => filed.get_or_insert(key, []).push(at)
      none => unfiled.push(at)
    }
  }

  keys = filed.keys()
  searcher = multi_search.compile(keys.map(key => key.bytes), :overlapping, ignore_case: false)
  if searcher is none { unfiled = List.filled_by(patterns.size, at => at) }
  Shortlist { keys: searcher, by_key: filed.values(), unfiled }
}

// Gives the position of every pattern that the target meets, and perhaps of some others, once each.
pub fn Shortlist.candidates(self, target: Target) -> List<Size> {
  var found = List<Size>()
  if @keys is some(searcher) {
    // The file's name is a part of the line.
    searcher.each_end(target.line, (_, key) => found.push(key))
  }

  found.sort()
  found.dedup()
  found.flat_map(key => @by_key[key]) + @unfiled
}
