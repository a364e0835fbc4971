// Counts the processes that met a pattern, in each stretch of samples.
import ./history { History }
import ./lives { Life, Stretch }
import ./naming { Naming }
import ./shortlist { Shortlist }

// A process ran its program in the stretches from the position `from` to the one before `until`.
data Span { from: Size, until: Size } where from <= until

pub type Census {
  stretch_count: Size,
  spans: List<List<Span>>,         // for each command that counts
  matches: Map<Text, List<Size>>,  // for each pattern, its commands' positions in `spans`
}

fn span_of(life: Life, stretches: [Stretch]) -> Span {
  // Before its launch, it was a wrapper.
  since = max(life.first_seen.boot, life.launch.latest)
  Span {
    from: stretches.partition_point(stretch => stretch.first.boot < since),
    until: stretches.partition_point(stretch => stretch.first.boot <= life.last_seen.boot),
  }
}

pub fn Census.new(history: History, names: Naming, patterns: [Text]) -> Census {
  var matches = Map.of(patterns, pattern => (pattern, List<Size>())), spans = List<List<Span>>()
  distinct = matches.keys()
  shortlist = Shortlist.new(distinct)
  for (command, lives) in history.lives_by_command() {
    if names.ignores(command) { continue }
    target = naming.target(command)
    for at in shortlist.candidates(target) {
      if target.meets(distinct[at]) { matches[distinct[at]].push(spans.size) }
    }

    spans.push(lives.map(life => span_of(life, history.stretches)))
  }

  Census { stretch_count: history.stretches.size, spans, matches }
}

// Gives a count for each stretch. `pattern` is one of those that the census was taken for.
pub fn Census.alive(self, pattern: Str) -> List<Int> {
  var spans = List<Span>()
  for at in @matches[pattern] { spans.extend(@spans[at]) }
  tally(spans, @stretch_count)
}

fn tally(spans: [Span], size: Size) -> List<Int> {
  claim result.size == size
  claim every at, count in result { count == spans.count(span => span.from <= at < span.until) }

  var steps = List.filled(size + 1, 0)
  for done, span in spans {
    invariant every at, step in steps {
      step
        == spans[..done].count(each => each.from == at)
          - spans[..done].count(each => each.until == at)
    }

    steps[span.from] += 1
    steps[span.until] -= 1
  }

  var counts = List.filled(size, 0), count = 0
  for at in 0..size {
    invariant count == spans.count(span => span.from < at <= span.until)

    // The counts so far are final.
    invariant every i in 0..at {
      counts[i] == spans.count(span => span.from <= i < span.until)
    }

    count += steps[at]
    counts[at] = count
  }

  counts
}
