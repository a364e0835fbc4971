// Reads the machine's processes from /proc. Any of them may end between two reads.
import io
import system
import unix { Process }
import ./history { Command }
import ./lives { BootTime, ProcessId, Stamp }

// Linux gives start times in hundredths of a second, whatever its own tick rate is.
pub const tick_ms = 10

// PF_FORKNOEXEC, among the kernel's flags for a process.
const forked_without_exec = 0x40

// What changes when a process runs another program. `stack` is its stack's address, which is shown
// as 0 to other users.
pub data Image { name: List<u8>, is_fork: Bool, stack: u64 }

// A process whose main thread has ended is shown as a zombie, though it lives on in other threads.
pub type State = running | in_other_threads | dead

pub data Status { id: ProcessId, parent: Int, state: State, image: Image }

// All of `processes` were alive at the instant `at`. `hidden` counts those that this user may not
// look at.
pub data Scan { at: Stamp, processes: List<Status>, hidden: Size = 0 }

pub spec fn Scan.has(self, id: ProcessId) -> Bool {
  any process in @processes { process.id == id }
}

// Reads /proc/PID/stat. The name in its parentheses may have any bytes, even spaces and a ")".
fn parse_status(line: [u8]) -> Status? {
  (pid, some(after_pid)) = line.cut_bytes(" (") else return none
  (name, some(after_name)) = after_pid.cut_last(')') else return none
  fields = after_name.words().list()
  if fields.size < 26 { return none }

  // Positions here are three less than in proc(5).
  flags = try fields[6].to_int()
  threads = try fields[17].to_int()
  ticks = try fields[19].to_int()
  state: State = match fields[0] {
    ['Z'] if threads > 1 => :in_other_threads
    ['Z'] | ['X'] => :dead
    else => :running
  }

  Status {
    id: ProcessId {
      pid: try pid.to_int(),
      started: try BootTime.of(try ticks.checked_mul(tick_ms)),
    },
    parent: try fields[1].to_int(),
    state,
    image: Image {
      name,
      is_fork: (flags & forked_without_exec) != 0,
      stack: try fields[25].to_u64(),
    },
  }
}

// Returns none if the process has gone.
fn read_unless_gone(path: Path) -> List<u8>? {
  io.read(path) catch e {
    // One that goes between the open and the read gives ESRCH, which has no reason of its own.
    if e.reason is :missing or (e.reason is :other and not io.exists(path)) { return none }
    fail e
  }
}

// Returns none unless a live process has this ID.
pub fn status(pid: Int) -> Status? {
  path: Path = "/proc/{pid}/stat"
  found = parse_status(try read_unless_gone(path)) else fail io.error(path, :invalid)
  if found.state is :dead { none } else { found }
}

// Rounded down as start times are, so that the two compare fairly.
fn now() -> Stamp {
  ms = Process.read_clock(:since_boot) / 1_000_000
  boot = BootTime.of(ms - ms % tick_ms) else panic("the time since boot isn't negative")
  Stamp { boot, wall: Clock.now() }
}

// The order matters. A process that was listed before the clock was read, and was found alive after
// that, was alive at that very instant. So a worker and its replacement never share a scan, however
// long the scan takes.
pub fn scan() -> Scan {
  names = io.list_names("/proc")
  var found = Scan { at: now(), processes: [] }
  for name in names {
    pid = name.to_int() else continue
    process = status(pid) catch io.Error { reason: :denied, .. } {
      found.hidden += 1
      continue
    }

    // A later start means that the listed process has gone, and another has its ID.
    if process is some(live) and live.id.started <= found.at.boot { found.processes.push(live) }
  }

  found
}

// Reads /proc/PID/cmdline. A process that sets its own title pads it with zeros.
fn parse_words(cmdline: [u8]) -> List<Text> {
  var words = cmdline.split(0).map(word => system.decode_file_name(word))
  while words.size > 1 and words.last() == "" { _ = words.pop() }
  words
}

fn read_cmdline(process: Status) -> List<u8>? {
  pid = process.id.pid
  if process.state is :running { return read_unless_gone("/proc/{pid}/cmdline") }

  threads = io.list_names("/proc/{pid}/task") catch io.Error { reason: :missing, .. } {
    return none
  }

  thread = try threads.first_where(name => name != "{pid}")
  read_unless_gone("/proc/{pid}/task/{thread}/cmdline")
}

// Returns none if the process has no command just now, because it's ending or is in the middle of
// starting another program.
pub fn command(process: Status) -> Command? {
  cmdline = try read_cmdline(process)
  after = try status(process.id.pid)
  if cmdline.is_empty() or after.id != process.id or after.image != process.image { return none }
  Command { words: parse_words(cmdline), is_fork: process.image.is_fork }
}
