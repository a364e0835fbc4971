import system { FakeDisk }
import ./helpers { stamp }
import ./history { Command, Sighting }
import ./lives { ProcessId }

with Fs, Disk, FileInfo, FileControl = FakeDisk.new()

const session = Session { pid: 1, name: "init", interval: 100ms, start: stamp(0) }

type Pause = Int where 1 <= it <= 6000
data Step { pause: Pause, restarts: Bool }

// Writes a journal of one worker, and returns the history that a watch would have had.
fn record(steps: [Step], finishes: Bool = true) -> History {
  var writer = create("journal", session), history = History.new(session), worker: ProcessId? = none
  for step in steps {
    var change = Change { previous: history.latest, at: stamp(history.latest.boot + step.pause) }
    if step.restarts {
      if worker is some(id) { change.gone.push(id) }
      id = ProcessId { pid: 7, started: change.at.boot }
      change.seen.push(Sighting { id, command: Command { words: ["collector", "a\n\"b"] } })
      worker = id
    }

    history.apply(change)
    writer.add(change)
  }

  if finishes { writer.flush() }
  history
}

const restart = Step { pause: 100, restarts: true }
const slow_restart = Step { pause: 5000, restarts: true }
const quiet = Step { pause: 100, restarts: false }

test "a journal gives back the very history that was watched" (steps: List<Step>) {
  watched = record(steps)
  expect replay("journal") == Replay { history: watched, damaged_line: none }
}

test "a quiet minute takes a line for each batch" {
  _ = record([quiet; 600])
  expect io.read_text("journal").lines().size == 14
}

test "a power cut loses no more than the time since the last batch" {
  _ = record([restart; 125], finishes: false)
  Disk.restart(each(0..10))
  expect replay("journal").history.latest.boot == 10_100
}

test "a journal that's cut anywhere reads as its whole lines" {
  _ = record([slow_restart; 3])
  whole = io.read("journal")
  for size in whole.find_or_end('\n')..whole.size {
    Fs.files["cut"] = whole[..size]
    read = replay("cut")
    batches = whole[..size + 1].count(byte => byte == '\n') - 1
    expect read.damaged_line is none and read.history.latest.boot == batches * 5000
  }
}

test "a line that's garbled or lost is reported, and nothing after it is believed" {
  _ = record([slow_restart; 4])
  var lines = io.read_text("journal").lines().map(line => copy line)
  if each(true, false) { lines[2] = "\{garbled" } else { _ = lines.remove(2) }
  Fs.files["journal"] = lines.join("\n").bytes
  read = replay("journal")
  expect read.damaged_line == 3 and read.history.latest.boot == 5000
}

test "no file is replaced, or mistaken for a journal" {
  Fs.files["journal"] = each("", "notes\n").bytes
  expect record([]) fails io.Error { reason: :exists, .. }
  expect replay("journal") fails NotAJournal {}
}
