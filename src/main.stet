// greenlight watch PID
// greenlight record PID JOURNAL
// greenlight report JOURNAL
//
// Finds the crash loops that a supervisor hides by restarting its workers at once.
import cli
import io
import queue
import sockets
import tasks
import ./findings { Criteria, Repeats }
import ./history { Change, History }
import ./journal
import ./json_report
import ./maintenance { Period }
import ./naming { Naming }
import ./observer { Plan }
import ./report { Report }
import ./roster { Expectation }
import ./text_report

// It starts no program, and signals no process.
claim never uses programs

// Apart from its help, all that it prints is a Report in one of the two layouts.
claim never uses Stdout except [io.write_stdout, cli.read, cli.report]

claim before io.write_stdout(output) {
  (any text_report.render(_) returned text { output == text.bytes })
    or any json_report.render(_) returned text { output == text.bytes }
}

// Finds the crash loops that an eager supervisor hides.
type Greenlight =
  | watch(pid: Pid, Sampling, Reporting)  // sample a supervisor's descendants, then report
  | record(pid: Pid, journal: cli.File, Sampling)  // sample them into a new journal
  | report(journal: cli.File, Reporting)  // report on a journal, even one that's being recorded

data Sampling {
  interval: Interval = 200ms,  // the time between samples
  duration: Length?,           // stop after this long, and not just at Ctrl-C
  depth: Depth?,               // follow only N generations, where 1 is the supervisor's children
}

data Reporting {
  last: Length?,  // report on only this much, up to the last sample
  maintenance: List<Period>,  // when restarts are planned, as in 2027-01-07T02:00:00Z/30m
  volatile: List<cli.AnyText>,  // an option whose value changes with each run
  volatile_word: List<cli.AnyText>,  // an argument that does, with * for the part that changes
  ignore: List<Text>,  // a program or a whole command to leave out, with * for any text
  expected: List<Expectation>,  // at least N of these should be alive, or 1
  roster: List<cli.File>,  // a file with one of those on each line
  grace: Length = findings.usual_grace,  // too few for this long is an outage
  repeats: Repeats = 3,  // how many times something has to happen to be a pattern
  startup: Length = 2s,  // a death at up to this age is a crash at startup
  wave_window: Length = 2s,  // deaths up to this far apart may be one wave
  json: Bool,  // print the report as JSON
}

Greenlight is cli.Cli

Reporting is cli.Cli {
  last as "--last TIME"
  maintenance as "--maintenance PERIOD"
  volatile as "--volatile OPTION"
  volatile_word as "--volatile-word PATTERN"
  ignore as "--ignore PATTERN"
  expected as "--expect [N:]PATTERN"
  roster as "--roster FILE"
  grace as "--grace TIME"
  repeats as "--repeats N"
  startup as "--startup TIME"
  wave_window as "--wave-window TIME"
}

Sampling is cli.Cli {
  interval as "--interval TIME", duration as "--for TIME", depth as "--depth N"
}

type Pid = Int where it >= 1
type Depth = Int where it >= 1
type Length = Duration where it > 0s, "must be more than 0s"
type Interval = Duration where it >= 10ms, "must be at least 10ms, the kernel's precision"

// Exit codes
const suspicious: u8 = 1
const trouble: u8 = 2

fn Sampling.plan(self, pid: Pid) -> Plan {
  Plan { pid, interval: @interval, duration: @duration, max_depth: @depth }
}

fn Reporting.naming(self) -> Naming {
  Naming {
    volatile_options: @volatile.map(option => option.text()),
    volatile_words: @volatile_word.map(pattern => pattern.text()),
    ignored: @ignore,
  }
}

fn Reporting.read_expectations(self) -> List<Expectation> {
  var all = @expected
  for file in @roster { all.append(roster.read(file.path(), file.text())) }
  all
}

fn Reporting.criteria(self, take expected: List<Expectation>, history: History) -> Criteria {
  Criteria {
    repeats: @repeats,
    startup: @startup,
    wave_window: @wave_window,
    interval: history.session.interval,
    maintenance: @maintenance,
    expected,
    grace: @grace,
    since: @last.map(length => history.start_of_last(length)) else 0,
  }
}

// A signal is the usual way to end a watch, so it isn't passed on.
fn until_stopped<R, E>(work: fn() -> R fails E) -> R {
  sockets.until_signal([:int, :term, :hup], 10s, work).0
}

fn watch(plan: Plan) -> History {
  until_stopped(() => {
    var (samples, session, first) = observer.start(plan)
    var history = History.new(session), next: Change? = first
    while next is some(change) {
      history.apply(change) catch _ { panic("the observer's changes follow one another") }
      next = samples.next()
    }

    history
  })
}

// How many samples may wait for the disk before sampling has to wait too.
const max_backlog = 10_000

// Writing has a task of its own, since a sync can take longer than a worker lives. A signal ends
// the sampling, and what was sampled is still written.
fn record(plan: Plan, path: Path) {
  until_stopped(() => {
    var (samples, session, first) = observer.start(plan)
    queue.Queue<Change>.new(max_backlog).with_handle(backlog => {
      _ = tasks.all(
        () => {
          var next: Change? = first
          while next is some(change) and queue.put(backlog, change) { next = samples.next() }
          queue.close(backlog)
        },
        () => tasks.uncanceled(forever, () => {
          var writer = journal.create(path, session)
          while queue.pop(backlog) is :ok(change) { writer.add(change) }
          writer.flush()
        }),
      )
    })
  })
}

fn print_report(take history: History, options: Reporting, expected: [Expectation]) -> u8 {
  claim before Report.new(watched, _, used) {
    used.maintenance == options.maintenance
      and used.expected == expected
      and used.grace == options.grace
      and used.since == if options.last is some(length) { watched.start_of_last(length) } else { 0 }
  }

  criteria = options.criteria(expected, history)
  summary = Report.new(history, options.naming(), criteria)
  io.write_stdout(
    if options.json { json_report.render(summary) } else { text_report.render(summary) }
  )
  if summary.findings.is_empty() { 0 } else { suspicious }
}

fn report_journal(path: Path, options: Reporting) -> u8 {
  expected = options.read_expectations()
  replay = journal.replay(path)
  exit_code = print_report(take replay.history, options, expected)
  line = replay.damaged_line else return exit_code
  io.report(trouble, "greenlight: line {line} of the journal is damaged, so the report stops there")
}

fn run(command: Greenlight) -> u8 {
  match command {
    :watch(pid, sampling, reporting) => {
      // A mistake in a roster mustn't cost a whole watch.
      expected = reporting.read_expectations()
      print_report(watch(sampling.plan(pid)), reporting, expected)
    }
    :record(pid, file, sampling) => {
      record(sampling.plan(pid), file.path())
      0
    }
    :report(file, reporting) => report_journal(file.path(), reporting)
  }
}

fn main() -> u8 {
  command = cli.read<Greenlight>("greenlight") catch e { return cli.report(e) }
  run(command) catch e { io.report(trouble, "greenlight: {e}") }
}
