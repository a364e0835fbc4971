// Adds up what each sample changed, into one life for each process.
import json { Json }
import time
import ./lives { Life, ProcessId, Stamp }

// A program and its arguments. A fork that hasn't run a program of its own, such as a subshell,
// shows its parent's words, and `is_fork` keeps it from passing for its parent.
pub data Command { words: List<Text>, is_fork: Bool = false } where words.size > 0

// One watch of the supervisor that has this process ID and name.
pub data Session { pid: Int, name: Text, interval: time.Milliseconds, start: Stamp }
  where interval > 0s

pub data Sighting { id: ProcessId, command: Command }

// How the sample taken `at` differs from the one taken at `previous`. For the first sample, the two
// times are the same.
pub data Change {
  previous: Stamp,
  at: Stamp,
  seen: List<Sighting> = [],  // the processes that are new, or have become another program
  gone: List<ProcessId> = [],
}

pub Session is Json { is_saved = true }
pub Change is Json

// A change that can't follow those before it.
pub data Inconsistent {}

// `command` is a position in `History.commands`, since a crash loop repeats one many times.
type Entry { command: Size, first_seen: Stamp, end: End? }
data End { last_seen: Stamp, gone_by: Stamp }

pub type History {
  pub readonly session: Session,
  pub readonly latest: Stamp,
  pub readonly longest_gap: Duration = 0s,  // between two samples
  commands: Map<Command, Size> = Map(),
  entries: Map<ProcessId, Entry> = Map(),
}

pub fn History.new(session: Session) -> History { History { session, latest: session.start } }

pub fn History.watched(self) -> Duration { Duration.from_ms(@latest.boot - @session.start.boot) }

fn History.admits(self, change: Change) -> Bool {
  is_later = change.previous.boot < change.at.boot
  @latest.boot <= change.previous.boot <= change.at.boot
    and change.seen.all(sighting => sighting.id.started <= change.at.boot)
    and change.gone.all(id => is_later and @entries.get(id) is some(entry) and entry.end is none)
}

pub fn History.apply(edit self, change: Change) {
  claim if fails { identical(self, old self) }

  if not @admits(change) { fail Inconsistent {} }
  for id in change.gone {
    @entries[id].end = End { last_seen: change.previous, gone_by: change.at }
  }

  for sighting in change.seen {
    command = @commands.get_or_insert(sighting.command, @commands.size)

    // A process that's already known keeps its one life, even if it was out of sight for a while.
    first_seen = @entries.get(sighting.id)?.first_seen else change.at
    @entries[sighting.id] = Entry { command, first_seen, end: none }
  }

  @longest_gap = max(@longest_gap, Duration.from_ms(change.at.boot - change.previous.boot))
  @latest = change.at
}

// Gives each process once, under the last program that it became.
pub fn History.lives_by_command(self) -> List<(Command, List<Life>)> {
  var groups = @commands.keys().map(command => (command, List<Life>()))
  for id, entry in @entries {
    groups[entry.command].1.push(Life {
      id,
      first_seen: entry.first_seen,
      last_seen: entry.end?.last_seen else @latest,
      gone_by: entry.end?.gone_by,
    })
  }

  groups.retain(((_, group)) => not group.is_empty())
  groups
}
