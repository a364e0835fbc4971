// Follows a supervisor's descendants from one scan to the next.
import ./history { Change, Command, Sighting }
import ./lives { ProcessId, Stamp }
import ./procfs { Image, Scan, Status }

// `depth` is 1 for the supervisor's children. `program` is none until its command could be read.
data Tracked { depth: Size, program: Program? }
data Program { image: Image, command: Command }

pub type Tracker {
  supervisor: ProcessId,
  own_pid: Int,
  max_depth: Int?,
  previous: Stamp? = none,
  tracked: Map<ProcessId, Tracked> = Map(),
}
  claim not @tracked.has(@supervisor)

// The process has been reported as seen, and not yet as gone.
spec fn Tracker.has_reported(self, id: ProcessId) -> Bool {
  @tracked.get(id) is some(known) and known.program is not none
}

pub fn Tracker.new(supervisor: ProcessId, own_pid: Int, max_depth: Int?) -> Tracker {
  Tracker { supervisor, own_pid, max_depth }
}

// Returns each descendant once, with its depth. One that's already tracked stays so when its parent
// dies and it's adopted elsewhere, since it's still alive.
fn Tracker.descendants(self, scan: Scan) -> List<(Status, Size)> {
  claim every member in result { scan.has(member.0.id) and member.0.id != @supervisor }
  claim every process in scan.processes {
    if @tracked.has(process.id) and process.id != @supervisor {
      any member in result { member.0.id == process.id }
    }
  }

  var children = Map<Int, List<Size>>(), family = List<(Status, Size)>()
  for index, process in scan.processes {
    if process.id == @supervisor {
      family.push((process, 0))
    } else if @tracked.get(process.id) is some(known) {
      family.push((process, known.depth))
    } else if process.id.pid != @own_pid {
      children.get_or_insert(process.parent, []).push(index)
    }
  }

  var next = 0
  while next < family.size {
    (parent, depth) = (family[next].0.id, family[next].1)
    next += 1
    if depth == @max_depth { continue }
    for index in children.swap_remove(parent.pid) else [] {
      // A child that's older than its parent belonged to an earlier holder of that ID.
      child = scan.processes[index]
      if child.id.started >= parent.started { family.push((child, depth + 1)) }
    }
  }

  family.retain(((process, _)) => process.id != @supervisor)
  family
}

// Setting a title can change a process's name too, but only a new program has a new stack. Where
// that's hidden, a command of one word is taken for a title.
fn is_new_program(before: Image, after: Image, command: Command) -> Bool {
  if before.is_fork != after.is_fork { return true }
  if before.stack == 0 or after.stack == 0 {
    command.words.size > 1
  } else {
    before.stack != after.stack
  }
}

// Says how `scan` differs from the one before. A command is read only when a process is new, runs
// another program or changes its name.
pub fn Tracker.advance<E>(
  edit self,
  scan: Scan,
  read_command: fn(Status) -> Command? fails E,
) -> Change {
  claim if fails { identical(self, old self) }

  // A process that has been reported is said to be gone just when a scan doesn't have it.
  claim every id: ProcessId {
    if succeeds {
      result.gone.has(id) == ((old self).has_reported(id) and not scan.has(id))
    }
  }

  claim every id: ProcessId {
    if succeeds {
      @has_reported(id) == (result.shows(id) or ((old self).has_reported(id) and scan.has(id)))
    }
  }

  claim if succeeds {
    result.at == scan.at
      and result.previous == (old @previous else scan.at)
      and @previous == scan.at
      and every sighting in result.seen { scan.has(sighting.id) }
  }

  var change = Change { previous: @previous else scan.at, at: scan.at }
  var tracked = Map<ProcessId, Tracked>()
  family = @descendants(scan)
  for done, (process, depth) in family {
    invariant every i in 0..done { tracked.has(family[i].0.id) }
    invariant every id, _ in tracked { scan.has(id) and id != @supervisor }
    invariant every sighting in change.seen { tracked.has(sighting.id) }
    invariant every id, known in tracked {
      (known.program is not none) == (change.shows(id) or @has_reported(id))
    }

    if tracked.has(process.id) { continue }
    var program = @tracked.get(process.id)?.program
    if program?.image != process.image and read_command(process) is some(command) {
      if program?.command != command {
        is_exec = program is some(before) and is_new_program(before.image, process.image, command)
        change.seen.push(Sighting { id: process.id, command, is_exec })
      }

      program = Program { image: process.image, command }
    }

    tracked[process.id] = Tracked { depth, program }
  }

  prove every id, _ in @tracked { tracked.has(id) == scan.has(id) }
  for id, known in @tracked {
    invariant every other: ProcessId {
      change.gone.has(other)
        == (@has_reported(other) and not tracked.has(other) and not _rest.has(other))
    }

    if known.program is not none and not tracked.has(id) { change.gone.push(id) }
  }

  @previous = scan.at
  @tracked = tracked
  change
}
