// Adds up what each sample changed, into one life for each process.
import json { Json }
import time
import ./lives { BootTime, Launch, Life, ProcessId, Stamp, Stretch }

// A program and its arguments. A fork that hasn't run a program of its own, such as a subshell,
// shows its parent's words, and `is_fork` keeps it from passing for its parent.
pub data Command { words: List<Text>, is_fork: Bool = false } where words.size > 0

// One watch of the supervisor that has this process ID and name.
pub data Session { pid: Int, name: Text, interval: time.Milliseconds, start: Stamp }
  where interval > 0s

// `is_exec` means that the process has run a new program since the sample before. Otherwise it's
// new, or has only changed its title.
pub data Sighting { id: ProcessId, command: Command, is_exec: Bool = false }

// How the sample taken `at` differs from the one taken at `previous`. For the first sample, the two
// times are the same.
pub data Change {
  previous: Stamp,
  at: Stamp,
  seen: List<Sighting> = [],  // the processes that are new, or have a new command
  gone: List<ProcessId> = [],
}

pub fn Change.is_quiet(self) -> Bool { @seen.is_empty() and @gone.is_empty() }

pub spec fn Change.shows(self, id: ProcessId) -> Bool {
  any sighting in @seen { sighting.id == id }
}

pub Session is Json { is_saved = true }
pub Change is Json

// A change that can't follow those before it.
pub data Inconsistent {}

// `command` is a position in `History.commands`, since a crash loop repeats one many times.
type Entry { command: Size, launch: Launch, first_seen: Stamp, end: End? }
data End { last_seen: Stamp, gone_by: Stamp }

pub type History {
  pub readonly session: Session,
  pub readonly latest: Stamp,
  pub readonly longest_gap: Duration = 0s,  // between two samples
  pub readonly stretches: List<Stretch>,    // every sample is in one, and they're in order
  commands: Map<Command, Size> = Map(),
  entries: Map<ProcessId, Entry> = Map(),
}
  claim every position, entry in @commands.entry_list() { entry.value == position }
  claim every _, entry in @entries { entry.command < @commands.size }

// The last program that a process was seen to run, or none if it was never seen.
pub spec fn History.command_of(self, id: ProcessId) -> Command? {
  entry = try @entries.get(id)
  @commands.entry_list().get(entry.command)?.key
}

// The process was seen, and has just these sightings.
pub spec fn History.saw(self, life: Life) -> Bool {
  @entries.get(life.id) is some(entry)
    and life.launch == entry.launch
    and life.first_seen == entry.first_seen
    and life.last_seen == (entry.end?.last_seen else @latest)
    and life.gone_by == entry.end?.gone_by
}

pub spec fn History.saw_die(self, id: ProcessId) -> Bool {
  @entries.get(id) is some(entry) and entry.end is not none
}

pub fn History.new(session: Session) -> History {
  start = session.start
  History { session, latest: start, stretches: [Stretch { first: start, last: start }] }
}

// The start of the watch, or of the part of it from `since` on.
pub fn History.start(self, since: BootTime) -> Stamp {
  if since <= @session.start.boot { return @session.start }
  Stamp { boot: since, wall: @latest.wall_at(Duration.from_ms(since)) }
}

pub fn History.watched(self, since: BootTime = 0) -> Duration {
  Duration.from_ms(@latest.boot - @start(since).boot)
}

// When the watch's last `length` began, or 0 if that leaves nothing out.
pub fn History.start_of_last(self, length: Duration) -> BootTime {
  require length > 0s
  claim every time in @session.start.boot..=@latest.boot {
    (result <= time) == (Duration.from_ms(@latest.boot - time) <= length)
  }

  // The other claims about a window share `was_seen_since` with the code.
  claim every life: Life {
    if @session.start.boot <= life.last_seen.boot <= @latest.boot {
      life.was_seen_since(result)
        == (Duration.from_ms(@latest.boot - life.last_seen.boot) <= length)
    }
  }

  if @watched() <= length { 0 } else { @latest.boot - length.ms() }
}

fn History.admits(self, change: Change) -> Bool {
  is_later = change.previous.boot < change.at.boot
  @latest.boot <= change.previous.boot <= change.at.boot
    and change.seen.all(sighting => sighting.id.started <= change.at.boot)
    and change.gone.all(id => is_later and @entries.get(id) is some(entry) and entry.end is none)
}

fn add_sample(edit stretches: List<Stretch>, sample: Stamp, has_changes: Bool) {
  edit current = stretches[stretches.size - 1]
  if has_changes or current.first.was_date_set_by(sample) {
    stretches.push(Stretch { first: sample, last: sample })
  } else {
    current.last = sample
  }
}

pub fn History.apply(edit self, change: Change) {
  claim if fails { identical(self, old self) }
  claim fails == not (old self).admits(change)

  // No process is forgotten or made up, and one is dead only if a sample missed it, and none has
  // had it since.
  claim every id: ProcessId {
    if succeeds {
      (@command_of(id) is not none) == ((old self).command_of(id) is not none or change.shows(id))
    }
  }

  claim every id: ProcessId {
    if succeeds {
      @saw_die(id) == (((old self).saw_die(id) or change.gone.has(id)) and not change.shows(id))
    }
  }

  // A first sighting never moves, and a death lies between the two samples that showed it.
  claim if succeeds {
    @latest == change.at and every id, entry in @entries {
      before = (old @entries).get(id)
      entry.first_seen == (before?.first_seen else change.at)
        and if entry.end is some(end) {
          end == (before?.end else End { last_seen: change.previous, gone_by: change.at })
        }
    }
  }

  if not @admits(change) { fail Inconsistent {} }
  for done, id in change.gone {
    // Only the processes so far have been marked as dead.
    invariant every other: ProcessId {
      @saw_die(other) == ((old self).saw_die(other) or change.gone[..done].has(other))
    }

    @entries[id].end = End { last_seen: change.previous, gone_by: change.at }
  }

  for done, sighting in change.seen {
    // Without these invariants, the claim about deaths takes the prover's longer search.
    invariant every id: ProcessId {
      @saw_die(id)
        == (((old self).saw_die(id) or change.gone.has(id))
          and not any i in 0..done { change.seen[i].id == id })
    }

    command = @commands.get_or_insert(sighting.command, @commands.size)

    // A process that's already known keeps its one life, even if it was out of sight for a while.
    first_seen = @entries.get(sighting.id)?.first_seen else change.at
    launch = if sighting.is_exec {
      Launch { earliest: change.previous.boot, latest: change.at.boot }
    } else {
      @entries.get(sighting.id)?.launch else Launch.at_start_of(sighting.id)
    }

    @entries[sighting.id] = Entry { command, launch, first_seen, end: none }
  }

  add_sample(edit @stretches, change.previous, has_changes: false)
  add_sample(edit @stretches, change.at, has_changes: not change.is_quiet())
  @longest_gap = max(@longest_gap, Duration.from_ms(change.at.boot - change.previous.boot))
  @latest = change.at
}

// Gives each process once, under the last program that it became.
pub fn History.lives_by_command(self) -> List<(Command, List<Life>)> {
  claim every id: ProcessId {
    result.sum(each => each.1.count(life => life.id == id)) == Int(@command_of(id) is not none)
  }

  claim every each in result {
    every life in each.1 { @saw(life) and @command_of(life.id) == each.0 }
  }

  var found = @commands.keys().map(command => (command, List<Life>()))
  for id, entry in @entries {
    invariant found.size == @commands.size
    invariant every at, each in found { each.0 == @commands.entry_list()[at].key }
    invariant every other: ProcessId {
      found.sum(each => each.1.count(life => life.id == other))
        == Int(@entries.has(other) and not _rest.has(other))
    }

    invariant every each in found {
      every life in each.1 { @saw(life) and @command_of(life.id) == each.0 }
    }

    found[entry.command].1.push(Life {
      id,
      launch: entry.launch,
      first_seen: entry.first_seen,
      last_seen: entry.end?.last_seen else @latest,
      gone_by: entry.end?.gone_by,
    })
  }

  found.retain(((_, lives)) => not lives.is_empty())
  found
}
