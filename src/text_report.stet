// Lays out a report for people to read.
import printf
import unicode
import zone
import ./findings { ChangingArguments, CrashLoop, Finding, NamedWaves }
import ./history { History }
import ./lives { BootTime }
import ./outages { Shortage }
import ./report { Report }
import ./roles { Role }

// Rounds down, and keeps about three digits.
fn length(time: Duration) -> Text {
  seconds = time.seconds()
  if time < 10s { return "{seconds}.{(time.ms() % 1000 / 10).zero_pad(2)}s" }
  if time < 1m { return "{seconds}.{time.ms() % 1000 / 100}s" }
  if time < 1h { return "{seconds / 60}m{(seconds % 60).zero_pad(2)}s" }
  if time < 24h { return "{seconds / 3600}h{(seconds / 60 % 60).zero_pad(2)}m" }
  "{seconds / 86_400}d{(seconds / 3600 % 24).zero_pad(2)}h"
}

fn date(moment: Moment) -> Text { zone.format("%Y-%m-%dT%H:%M:%SZ", moment) }

fn heading(history: History, since: BootTime) -> Text {
  session = history.session
  "Watched {shown(session.name)} (pid {session.pid}) "
    + "for {length(history.watched(since))} from {date(history.start(since).wall)}.\n"
    + "Counts are minimums. Samples were up to {length(history.longest_gap)} apart, "
    + "and a shorter life can go unseen.\n"
}

// Rounds down, so that 100% means that the role was never down.
fn percentage(part: Duration, whole: Duration) -> Text {
  if whole == 0s { return "-" }
  tenths = part.ms() * 1000 / whole.ms()
  "{tenths / 10}.{tenths % 10}%"
}

const columns: List<Text> = ["ALIVE", "RESTARTS", "PLANNED", "UP", "THIS RUN", "LONGEST", "ROLE"]

fn row(role: Role, history: History) -> List<Text> {
  // The cells under RESTARTS, PLANNED and ROLE.
  claim result.size == columns.size and result[6] == role.label
  claim result[1] == ">={role.restarts()}" and role.restarts() <= role.deaths()
  claim result[2] == ">={role.planned()}"

  [
    "{role.alive()}",
    ">={role.restarts()}",
    ">={role.planned()}",
    percentage(role.uptime(history), history.watched(role.since)),
    role.current_run().map(length) else "down",
    length(role.longest_run()),
    role.label,
  ]
}

fn role_table(history: History, all: [Role], found: [Finding]) -> Text {
  if not all.any(role => role.is_in_window()) { return "No descendants were seen.\n" }

  // A row for each of these would bury the real roles.
  var lookalikes = Set<Text>()
  for finding in found {
    if finding is :changing_arguments(changing) { lookalikes.extend(changing.commands) }
  }

  var rows: List<List<Text>> = [columns]
  for role in all {
    if not role.is_in_window() or (role.alive() == 0 and lookalikes.has(role.label)) { continue }
    rows.push(row(role, history))
  }

  unicode.format_table(rows, [unicode.Align.right; 6])
}

// Commands are other people's text, and could hold a terminal's escape codes.
fn shown(role: Str) -> Text { printf.replace_control_chars(role) }

fn too_few(title: Str, shortage: Shortage) -> Text {
  all = shortage.outages
  noun = if all.size == 1 { "outage" } else { "outages" }
  var total = 0s
  for outage in all { total += outage.min_length }
  "- {title}: {shown(shortage.pattern)}\n"
    + "  Short for at least {length(total)} in {all.size} {noun}, "
    + "with as few as {shortage.fewest} of {shortage.expected} alive. "
    + "The latest began at {date(all[all.size - 1].start)}.\n"
}

fn crash_loop(title: Str, pattern: CrashLoop) -> Text {
  deaths = pattern.deaths
  "- {title}: {shown(pattern.role)}\n"
    + "  At least {deaths.count} deaths at ages from {length(deaths.youngest)} "
    + "to {length(deaths.oldest)}, the latest at {date(deaths.latest)}.\n"
}

fn waves(named: NamedWaves) -> Text {
  var text = if named.leader is some(leader) {
    "- Waves that begin with: {shown(leader.role)}\n"
      + "  It went first in {leader.waves_begun} of {named.count} waves seen"
  } else {
    "- Roles that fail together\n  No one role went first in enough of {named.count} waves seen"
  }

  text.add(", each over within {length(named.longest)}, the latest at {date(named.latest)}.\n")
  for role in named.roles {
    if role != named.leader?.role { text.add("    {shown(role)}\n") }
  }

  if named.may_be_in_step {
    text.add("  Each of these dies at a fixed age, so they may only be in step.\n")
  }

  text
}

fn changing_arguments(changing: ChangingArguments) -> Text {
  "- May be a crash loop: {shown(changing.pattern)}\n"
    + "  {changing.commands.size} processes followed one another, with different arguments at each *. "
    + "The table omits those that ended.\n"
    + "  If they're one role, say so with --volatile or --volatile-word. The first was:\n"
    + "    {shown(changing.commands[0])}\n"
}

fn finding_list(found: [Finding]) -> Text {
  if found.is_empty() { return "No suspicious patterns.\n" }
  entries = found.map(finding => match finding {
    :never_seen(shortage) => too_few("Never seen", shortage)
    :still_short(shortage) => too_few("Still short", shortage)
    :was_short(shortage) => too_few("Was short", shortage)
    :waves(named) => waves(named)
    :startup(pattern) => crash_loop("Crashes at startup", pattern)
    :fixed_age(pattern) => crash_loop("Dies at a fixed age", pattern)
    :irregular(pattern) => crash_loop("Keeps restarting", pattern)
    :changing_arguments(changing) => changing_arguments(changing)
  })

  "Suspicious patterns:\n" + entries.join("")
}

pub fn render(summary: Report) -> Text {
  [
    heading(summary.history, summary.criteria.since),
    role_table(summary.history, summary.roles, summary.findings),
    finding_list(summary.findings),
  ].join("\n")
}
