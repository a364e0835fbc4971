// Keeps a watch in a file, so that it can run for weeks in little memory, and be reported on at any
// time. The file has a line of JSON for the session, and then one for each batch of changes. Each
// line is synced before the next is written, so a power cut can only tear the last.
import cores
import crc
import io
import json { Json }
import ./history { Change, History, Session }
import ./lives { BootTime }

// The time between batches. It's about the most by which a report lags, or that a crash loses.
// `comes_next` relies on it, so it's a part of the format.
const batch_ms = 5000

data Batch { changes: List<Change> }
Batch is Json { is_saved = true }

// Each line's last member is a checksum of what comes before it, since a changed digit or name can
// leave valid JSON. The journals of earlier versions have none.
type Checksum = right | wrong | absent

const checksum_name = `,"crc32":`

fn ending_for(start: [u8]) -> Text { "{checksum_name}{crc.crc32(0, start)}}" }

fn with_checksum(object: Str) -> Text {
  start = object.trim_suffix("}")
  "{start}{ending_for(start)}\n"
}

fn checksum_of(line: [u8]) -> Checksum {
  comma = line.find_last(',') else return :absent
  if not line[comma..].starts_with(checksum_name) { return :absent }
  if line[comma..] == ending_for(line[..comma]).bytes { :right } else { :wrong }
}

pub type Writer {
  path: Path,
  header: Text,
  size: Int,  // how much it has written
  flushed_at: BootTime? = none,
  longest_gap: Int = 0,
  pending: List<Change> = [],
  // The latest change, if all that it says is that the watch has come this far.
  quiet: Change? = none,
}

// Never replaces a file. The journal is private, since command lines can hold secrets.
pub fn create(path: Path, session: Session) -> Writer {
  header = with_checksum(json.encode(session))
  io.save_new_private(path, header)
  Writer { path, size: header.size, header }
}

pub fn Writer.add(edit self, take change: Change) {
  now = change.at.boot
  gap = now - change.previous.boot
  if change.is_quiet() and gap <= @longest_gap {
    @quiet = change
  } else {
    @pending.push(change)
    @quiet = none
    @longest_gap = max(@longest_gap, gap)
  }

  if @flushed_at is not some(then) or now - then >= batch_ms {
    @flush()
    @flushed_at = now
  }
}

// Other tasks keep running, however slow the disk is.
fn Writer.append(edit self, line: Str) {
  cores.without_blocking(() => {
    file = io.open_to_write(@path, create: false)

    // The header says whose journal it is. An inode wouldn't, since a new file may get the old
    // one's.
    if file.size() != @size or file.read_exact(0, @header.size) != @header.bytes {
      fail file.error(:changed)
    }

    file.add(line)
    file.sync()
  })

  @size += line.size
}

pub fn Writer.flush(edit self) {
  if @quiet.take() is some(change) { @pending.push(change) }
  if @pending.is_empty() { return }
  @append(with_checksum(json.encode(Batch { changes: replace(edit @pending, []) })))
}

pub data NotAJournal {}

NotAJournal is Shown {
  fn text(self) -> LogLine {
    "that file isn't a journal made by `greenlight record`, or its first line is damaged"
  }
}

// If a line is damaged, `history` stops before it, since what follows would miss its deaths.
pub data Replay { history: History, damaged_line: Int? }

// Samples in which nothing changed are left out, so a batch needn't begin where the last one ended.
// But a batch is closed by the first sample that comes `batch_ms` after that, so a gap of that
// length means that one was lost. The first batch begins with the session's own sample, and each
// later one takes the watch further.
fn Batch.comes_next(self, history: History, is_first: Bool) -> Bool {
  first = @changes.first() else return false
  if is_first { return first.at == history.session.start }
  first.previous.boot - history.latest.boot < batch_ms
    and history.latest.boot < @changes[@changes.size - 1].at.boot
}

pub fn replay(path: Path) -> Replay {
  var input = io.reader(path)
  header = input.read_line() else fail NotAJournal {}
  session = json.decode<Session>(header) catch json.Error(_) { fail NotAJournal {} }
  expected = checksum_of(header)
  if expected is :wrong { fail NotAJournal {} }

  var history = History.new(session), line_number = 1
  loop {
    start = input.position()
    line = input.read_line() else break
    line_number += 1
    batch = json.decode<Batch>(line) catch _ {
      // The last line may be cut short, by a crash or because it's being written right now. A power
      // cut can also leave zeros in it.
      has_ending = input.position() > start + line.size
      is_torn = not has_ending or (line.has(0) and input.read_line() is none)
      return Replay { history, damaged_line: if is_torn { none } else { line_number } }
    }

    if checksum_of(line) != expected or not batch.comes_next(history, is_first: line_number == 2) {
      return Replay { history, damaged_line: line_number }
    }

    for change in batch.changes {
      history.apply(change) catch _ { return Replay { history, damaged_line: line_number } }
    }
  }

  Replay { history, damaged_line: none }
}
