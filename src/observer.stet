// Takes a sample at each interval, for as long as a watch lasts.
import io
import tasks
import unix { Process }
import ./history { Change, Session }
import ./lives { ProcessId }
import ./procfs
import ./tracker { Tracker }

pub data Plan { pid: Int, interval: Duration, duration: Duration?, max_depth: Int? }

pub data NoSuchProcess { pid: Int }

NoSuchProcess is Shown {
  fn text(self) -> LogLine { "no running process has the ID {@pid}" }
}

pub type Observer {
  supervisor: ProcessId,
  interval: Duration,
  deadline: MonotonicTime?,
  tracker: Tracker,
  last_attempt: MonotonicTime,
  is_failing: Bool = false,
}

// Takes the first sample, which says what's alive to begin with.
pub fn start(plan: Plan) -> (Observer, Session, Change) {
  missing = NoSuchProcess { pid: plan.pid }
  supervisor = procfs.status(plan.pid) else fail missing
  began = Clock.monotonic()
  scan = procfs.scan()

  // A thread's ID has a status too, but isn't listed.
  if not scan.processes.any(process => process.id == supervisor.id) { fail missing }
  if scan.hidden > 0 {
    Log.line("greenlight: this user can't see {scan.hidden} of the machine's processes")
  }

  var observer = Observer {
    supervisor: supervisor.id,
    interval: plan.interval,
    deadline: plan.duration.map(duration => began + duration),
    tracker: Tracker.new(supervisor.id, Process.pid(), plan.max_depth),
    last_attempt: began,
  }

  first = observer.tracker.advance(scan, procfs.command)
  session = Session {
    pid: plan.pid,
    name: supervisor.image.name.utf8_lossy(),
    interval: plan.interval,
    start: scan.at,
  }

  (observer, session, first)
}

// Waits for the next sample. Returns none once the time is up, the task is canceled or the
// supervisor has exited.
pub fn Observer.next(edit self) -> Change? {
  while @wait_for_turn() {
    // A scan with a hole in it would show deaths that didn't happen, so it's dropped whole.
    change = @sample() catch io.Error(e) {
      if not @is_failing and not tasks.is_canceled() {
        Log.line("greenlight: skipping samples while this lasts: {e}")
      }

      @is_failing = true
      continue
    }

    @is_failing = false
    if change is none {
      Log.line("greenlight: the supervisor has exited, so the watch is over")
    }

    return change
  }

  none
}

fn Observer.wait_for_turn(edit self) -> Bool {
  var due = @last_attempt + @interval
  if @deadline is some(deadline) {
    if @last_attempt >= deadline { return false }
    due = min(due, deadline)
  }

  // Even a late sample waits for one tick, so that no two have the same time.
  pause = max(due - Clock.monotonic(), Duration.from_ms(procfs.tick_ms))
  if tasks.sleep(pause) is not :woke { return false }
  @last_attempt = Clock.monotonic()
  true
}

fn Observer.sample(edit self) -> Change? {
  scan = procfs.scan()
  if not scan.processes.any(process => process.id == @supervisor) { return none }
  @tracker.advance(scan, procfs.command)
}
