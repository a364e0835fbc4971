// Sorts processes into roles, by program and stable arguments.
import ./history { Command, History }
import ./lines { Line }
import ./lives { Life }
import ./maintenance { Period }
import ./naming { Naming }
import ./restarts { Crash }
import ./uptime

// `crashes` are the restarts outside maintenance, in the order that they happened.
pub data Role { command: Command, lines: List<Line>, crashes: List<Crash> }

// Each step along its lines that was clear of maintenance is one crash, and nothing else is.
pub spec fn Role.has_crashes_outside(self, periods: [Period]) -> Bool {
  is_permutation(
    restarts.as_steps(@crashes),
    @lines.flat_map(line => restarts.unplanned_steps(line, periods)),
  )
}

pub fn Role.new(take command: Command, lives: [Life], periods: [Period]) -> Role {
  claim result.has_crashes_outside(periods)

  linked = lines.link(lives)
  var crashes = List<Crash>()
  for done, line in linked {
    invariant restarts.as_steps(crashes)
      == linked[..done].flat_map(each => restarts.unplanned_steps(each, periods))

    crashes.append(restarts.crashes(line, periods))
  }

  spec unsorted = crashes
  crashes.sort_by_int(crash => crash.restart.ended.last_seen.boot)
  proof permutation_map(
    crashes,
    unsorted,
    crash => (crash.restart.ended, crash.restart.replacement),
  )
  Role { command, lines: linked, crashes }
}

pub fn Role.label(self) -> Text { naming.label(@command) }
pub fn Role.alive(self) -> Int { @lines.count(line => not line.latest().has_ended()) }
pub fn Role.restarts(self) -> Int { @lines.sum(line => line.lives.size - 1) }
pub fn Role.planned(self) -> Int { @restarts() - @crashes.size }
pub fn Role.lives(self) -> List<Life> { @lines.flat_map(line => line.lives) }

// In a pool, this is the age of the youngest worker.
pub fn Role.current_run(self) -> Duration? {
  @lines
    .map(line => line.latest())
    .filter(life => not life.has_ended())
    .map(life => life.min_age())
    .min()
}

pub fn Role.longest_run(self) -> Duration {
  @lives().map(life => life.min_age()).max() else panic("a role has a process")
}

pub fn Role.uptime(self, history: History) -> Duration {
  Duration.from_ms(uptime.known_up(@lives(), history.session.start.boot, history.latest.boot))
}

pub fn of(history: History, names: Naming, periods: [Period]) -> List<Role> {
  var by_role = Map<Command, List<Life>>()
  for (command, group) in take history.lives_by_command() {
    if not names.ignores(command) {
      by_role.get_or_insert(names.stable(command), []).append(group)
    }
  }

  var roles = by_role.map((command, group) => Role.new(command, group, periods))
  roles.sort_by(role => (role.command.words[..], role.command.is_fork))
  roles
}
