import system { FakeDisk }
import ./helpers { stamp }
import ./history { Command, Sighting }
import ./lives { ProcessId }

with Fs, Disk, FileInfo, FileControl = FakeDisk.new()

const session = Session { pid: 1, name: "init", interval: 100ms, start: stamp(0) }

type Pause = Int where 1 <= it <= 6000
type Event = nothing | restart | death
data Step { pause: Pause, event: Event }

// Writes a journal of one worker, and returns the history that a watch would have had. The first
// step is the sample that the session starts with, so it has no pause.
fn record(steps: [Step], finishes: Bool = true) -> History {
  var writer = create("journal", session), history = History.new(session), worker: ProcessId? = none
  for index, step in steps {
    now = if index == 0 { 0 } else { history.latest.boot + step.pause }
    var change = Change { previous: history.latest, at: stamp(now) }
    if step.event is not :nothing and worker.take() is some(id) { change.gone.push(id) }
    if step.event is :restart {
      id = ProcessId { pid: 7, started: change.at.boot }
      change.seen.push(Sighting { id, command: Command { words: ["collector", "a\n\"b"] } })
      worker = id
    }

    history.apply(change)
    writer.add(change)
  }

  if finishes { writer.flush() }
  history
}

const restart = Step { pause: 100, event: :restart }
const slow_restart = Step { pause: 5000, event: :restart }
const quiet = Step { pause: 100, event: :nothing }

test "a journal gives back the very history that was watched" (steps: List<Step>) {
  watched = record(steps)
  expect replay("journal") == Replay { history: watched, damaged_line: none }
}

test "a quiet minute takes a line for each batch" {
  _ = record([quiet; 600])
  expect io.read_text("journal").lines().size == 14
}

test "a power cut loses no more than the time since the last batch" {
  _ = record([restart; 125], finishes: false)
  Disk.restart(each(0..10))
  expect replay("journal").history.latest.boot == 10_000
}

test "a journal that's cut anywhere reads as its whole lines" {
  _ = record([slow_restart; 4])
  whole = io.read("journal")
  for size in whole.find_or_end('\n')..whole.size {
    Fs.files["cut"] = whole[..size]
    read = replay("cut")
    batches = whole[..size + 1].count(byte => byte == '\n') - 1
    expect read.damaged_line is none and read.history.latest.boot == max(batches - 1, 0) * 5000
  }
}

test "zeros are a power cut's in the last line, and damage in any other" {
  _ = record([slow_restart; 3])
  var lines = io.read_text("journal").lines().map(line => copy line)
  number = each(3, 4)
  lines[number - 1] = lines[number - 1].replace("previous", "\u{0}".repeat(8))
  Fs.files["journal"] = concat([lines.join("\n"), "\n"])
  expect replay("journal").damaged_line == if number == lines.size { none } else { number }
}

test "a line that's garbled or lost is reported, and nothing after it is believed" {
  _ = record([slow_restart; 5])
  var lines = io.read_text("journal").lines().map(line => copy line)
  if each(true, false) { lines[3] = "\{garbled" } else { _ = lines.remove(3) }
  Fs.files["journal"] = lines.join("\n").bytes
  read = replay("journal")
  expect read.damaged_line == 4 and read.history.latest.boot == 5000
}

fn replay_lines(lines: [Str]) -> Replay {
  Fs.files["edited"] = lines.join("\n").bytes
  replay("edited")
}

fn expect_each_loss_reported(journal: Str) {
  lines = journal.lines()
  for from in 1..lines.size {
    before = replay_lines(lines[..from])
    expect before.damaged_line is none
    for to in from + 1..min(from + 4, lines.size) {
      expect replay_lines(lines[..from] + lines[to..])
        == Replay { history: before.history, damaged_line: from + 1 }
    }
  }
}

test "lost lines are reported, whatever they held" (steps: List<Step>) {
  _ = record(steps)
  expect_each_loss_reported(io.read_text("journal"))
}

test "a lost line is reported even if all that it held was a birth, a death or nothing" {
  _ = record([restart] + [quiet; 70] + [Step { pause: 100, event: :death }] + [quiet; 130])
  expect_each_loss_reported(io.read_text("journal"))
}

test "any line that comes again is reported, wherever that is" (steps: List<Step>) {
  _ = record(steps.first_items(12))
  journal = io.read_text("journal")
  lines = journal.lines()
  for at in 1..=lines.size {
    before = replay_lines(lines[..at]).history
    for again in lines[..at] {
      expect replay_lines(lines[..at] + [again] + lines[at..] + [""])
        == Replay { history: before, damaged_line: at + 1 }
    }
  }
}

test "a change to any byte before the last line is reported, and its line isn't believed" {
  _ = record([restart, slow_restart, Step { pause: 5000, event: :death }, slow_restart])
  text = io.read_text("journal")
  lines = text.lines()
  number = each(1..lines.size)
  start = lines[..number - 1].sum(line => line.size + 1)
  for at in start..start + lines[number - 1].size {
    var damaged = copy text.bytes
    damaged[at] ^= 1
    Fs.files["damaged"] = damaged
    read = replay("damaged") catch NotAJournal(_) {
      expect number == 1
      continue
    }

    // If it's the checksum's name that changed, the header looks like an earlier version's.
    before = max(number - 1, 1)
    expect read
      == Replay { history: replay_lines(lines[..before]).history, damaged_line: before + 1 }
  }
}

test "a changed byte is reported wherever it is, unless it looks like a torn end" (flip: u8) {
  _ = record([restart, slow_restart])
  whole = io.read("journal")
  for at in whole.find_or_end('\n') + 1..whole.size - 1 {
    var damaged = whole
    damaged[at] ^= flip
    if damaged == whole or damaged[at] == 0 { continue }
    Fs.files["damaged"] = damaged
    expect replay("damaged").damaged_line is not none
  }
}

test "a last line that's whole but changed isn't taken for a torn one" {
  _ = record([restart, Step { pause: 5000, event: :death }])
  lines = io.read_text("journal").lines().map(line => copy line)
  read = replay_lines([lines[0], lines[1], lines[2].replace("gone", "gond")])
  expect read.damaged_line == 3 and read.history.latest.boot == 0
}

test "a last line that no longer parses isn't taken for a torn one, if it has its ending" {
  _ = record([restart, Step { pause: 5000, event: :death }])
  (before, some(after)) = io.read_text("journal").cut_last('[') else panic("it has a list")
  Fs.files["damaged"] = concat([before, "Z", after])
  expect replay("damaged").damaged_line == 3
}

test "a journal from before there were checksums is read, and its lost lines are reported" {
  watched = record([restart] + [quiet; 70] + [restart] + [quiet; 130])
  earlier = io.read_text("journal").lines().map(line => "{line.cut_last(',').0}}").join("\n")
  expect not earlier.contains("crc32")
  expect replay_lines(earlier.lines()) == Replay { history: watched, damaged_line: none }
  expect_each_loss_reported(earlier)
}

test "no file is replaced, or mistaken for a journal" {
  Fs.files["journal"] = each("", "notes\n").bytes
  expect record([]) fails io.Error { reason: :exists, .. }
  expect replay("journal") fails NotAJournal {}
}

type Meddling = remove | cut(size: u16) | add(List<u8>) | replace(List<u8>) | record_again

test "a line is added to the journal as its writer left it, and to no other file" (
  meddling: Meddling,
) {
  var writer = create("journal", session)
  writer.add(Change { previous: stamp(0), at: stamp(0) })
  own = io.read("journal")
  match meddling {
    :remove => io.remove("journal")
    :cut(size) => Fs.files["journal"] = own.first_items(Int(size) % (own.size + 1))
    :add(more) => Fs.files["journal"] = own + more
    :replace(contents) => Fs.files["journal"] = contents
    :record_again => {
      io.remove("journal")
      var rival = create("journal", Session { ..session, pid: 2 })
      rival.add(Change { previous: stamp(0), at: stamp(0) })
    }
  }

  left = copy Fs.files.get("journal")
  next = Change { previous: stamp(4900), at: stamp(5000) }
  if left == own {
    writer.add(next)
    expect replay("journal").history.latest == next.at
  } else {
    expect writer.add(next) fails io.Error { .. }
    expect Fs.files.get("journal") == left
  }
}
