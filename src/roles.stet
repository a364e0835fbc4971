// Sorts processes into roles, by program and stable arguments.
import ./counting
import ./history { Command, History }
import ./lines { Line }
import ./lives { BootTime, Life, ProcessId }
import ./maintenance { Period }
import ./naming { Naming }
import ./restarts { Crash }
import ./uptime

// Its lines are the whole watch's, since it takes what came before a window to tell a restart from
// a reload. Its counts and times are those of the window that starts at `since`.
pub data Role {
  command: Command,
  label: Text,
  lines: List<Line>,
  crashes: List<Crash>,  // the window's restarts outside maintenance, in the order of death
  earlier_crashes: List<Crash> = [],
  since: BootTime = 0,
}

// How many times a process appears in the role's lines.
pub spec fn Role.holds(self, id: ProcessId) -> Int {
  @lines.sum(line => line.lives.count(life => life.id == id))
}

pub spec fn Role.deaths(self) -> Int {
  @lines.sum(line => line.lives.count(life => life.has_ended()))
}

// Each step along its lines that was clear of maintenance is one crash, and nothing else is. It's
// the window's if the process that died was last seen there.
pub spec fn Role.has_crashes_outside(self, periods: [Period]) -> Bool {
  is_permutation(
    restarts.as_steps(@earlier_crashes + @crashes),
    @lines.flat_map(line => restarts.unplanned_steps(line, periods)),
  )
    and (every crash in @crashes { crash.restart.ended.was_seen_since(@since) })
    and every crash in @earlier_crashes { not crash.restart.ended.was_seen_since(@since) }
}

pub fn Role.new(take command: Command, lives: [Life], periods: [Period]) -> Role {
  claim result.command == command and result.label == naming.label(command)
  claim every id: ProcessId { result.holds(id) == lives.count(life => life.id == id) }
  claim every line in result.lines {
    every life in line.lives { lives.has(life) }
  }

  claim result.has_crashes_outside(periods)

  linked = lines.link(lives)
  prove every id: ProcessId {
    linked.sum(line => line.lives.count(life => life.id == id))
      == lives.count(life => life.id == id)
  } by {
    lines.counts_agree(linked, lives, life => life.id == id)
  }

  var crashes = List<Crash>()
  for done, line in linked {
    invariant restarts.as_steps(crashes)
      == linked[..done].flat_map(each => restarts.unplanned_steps(each, periods))

    crashes.append(restarts.crashes(line, periods))
  }

  spec unsorted = crashes
  crashes.sort_by_int(crash => crash.restart.ended.last_seen.boot)
  proof permutation_map(
    crashes,
    unsorted,
    crash => (crash.restart.ended, crash.restart.replacement),
  )
  Role { label: naming.label(command), command, lines: linked, crashes }
}

// Leaves out of the role's counts and times the processes that were last seen before `since`.
pub fn Role.narrow(edit self, since: BootTime) {
  require @since <= since
  claim @since == since and @command == old @command and @label == old @label
  claim @lines == old @lines
  claim every periods: List<Period> {
    if (old self).has_crashes_outside(periods) { @has_crashes_outside(periods) }
  }

  @earlier_crashes.append(@crashes.filter(crash => not crash.restart.ended.was_seen_since(since)))
  @crashes.retain(crash => crash.restart.ended.was_seen_since(since))
  @since = since
}

pub fn Role.is_in_window(self) -> Bool {
  claim result == any line in @lines { line.lives.any(life => life.was_seen_since(@since)) }

  @lines.any(line => line.latest().was_seen_since(@since))
}

pub fn Role.crashes_in_watch(self) -> Int { @earlier_crashes.size + @crashes.size }

pub fn Role.alive(self) -> Int {
  claim result == @lines.sum(line => line.lives.count(life => not life.has_ended()))

  @lines.count(line => not line.latest().has_ended())
}

pub fn Role.restarts(self) -> Int {
  claim result
    == @lines.sum(line => restarts.steps(line).count(step => step.0.was_seen_since(@since)))
  claim result <= @deaths()

  prove every line in @lines {
    line.lives.size - 1 <= line.lives.count(life => life.has_ended())
  }

  @lines.sum(line => line.lives[..line.lives.size - 1].count(life => life.was_seen_since(@since)))
}

pub fn Role.planned(self) -> Int {
  claim every periods: List<Period> {
    if @has_crashes_outside(periods) {
      result == @lines.sum(line => restarts.steps(line).count(step => {
        step.0.was_seen_since(@since) and not restarts.is_unplanned(step.0, step.1, periods)
      }))
    }
  }

  prove every periods: List<Period> {
    if @has_crashes_outside(periods) {
      @crashes.size == @lines.sum(line => restarts.crashes_since(line, periods, @since))
    }
  } by {
    crash_count(self, periods)
  }

  prove every periods: List<Period> {
    every line in @lines {
      restarts.steps(line).count(step => step.0.was_seen_since(@since))
        == restarts.crashes_since(line, periods, @since) + restarts.steps(line).count(step => {
          step.0.was_seen_since(@since) and not restarts.is_unplanned(step.0, step.1, periods)
        })
    }
  }

  @restarts() - @crashes.size
}

pub proof fn crash_count(role: Role, periods: [Period]) {
  require role.has_crashes_outside(periods)
  claim role.crashes.size
    == role.lines.sum(line => restarts.crashes_since(line, periods, role.since))

  all = role.earlier_crashes + role.crashes
  steps = role.lines.flat_map(line => restarts.unplanned_steps(line, periods))
  prove restarts.as_steps(role.earlier_crashes).count(step => step.0.was_seen_since(role.since))
    == 0
  prove restarts.as_steps(role.crashes).count(step => step.0.was_seen_since(role.since))
    == role.crashes.size
  prove restarts.as_steps(all).count(step => step.0.was_seen_since(role.since))
    == steps.count(step => step.0.was_seen_since(role.since))
  counting.by_pieces(
    role.lines,
    line => restarts.unplanned_steps(line, periods),
    step => step.0.was_seen_since(role.since),
  )
}

pub fn Role.lives(self) -> List<Life> { @lines.flat_map(line => line.lives_since(@since)) }

// In a pool, this is the age of the youngest worker.
pub fn Role.current_run(self) -> Duration? {
  @lines
    .map(line => line.latest())
    .filter(life => not life.has_ended())
    .map(life => life.min_age())
    .min()
}

pub fn Role.longest_run(self) -> Duration {
  @lines
      .filter_map(line => line.lives_since(@since).max_by(life => life.min_age())?.min_age())
      .max()
    else panic("a role has a process")
}

pub fn Role.uptime(self, history: History) -> Duration {
  claim result.ms() == uptime.known_up_between(
    @lines.flat_map(line => line.lives.filter(life => life.was_seen_since(@since))),
    max(@since, history.session.start.boot),
    history.latest.boot,
  )

  from = max(@since, history.session.start.boot)
  Duration.from_ms(uptime.known_up(@lives(), from, history.latest.boot))
}

// The process was seen, and isn't left out by `--ignore`.
pub spec fn is_reported(id: ProcessId, history: History, names: Naming) -> Bool {
  history.command_of(id) is some(command) and not names.ignores(command)
}

// These are the process's real sightings, and `role` is the stable part of its last command.
pub spec fn belongs_to(life: Life, role: Command, history: History, names: Naming) -> Bool {
  history.saw(life)
    and history.command_of(life.id) is some(command)
    and names.stable(command) == role
}

fn lives_by_role(history: History, names: Naming) -> Map<Command, List<Life>> {
  claim every id: ProcessId {
    result.entry_list().sum(entry => entry.value.count(life => life.id == id))
      == Int(is_reported(id, history, names))
  }

  claim every role, lives in result {
    every life in lives { belongs_to(life, role, history, names) }
  }

  var by_role = Map<Command, List<Life>>()
  by_command = history.lives_by_command()
  spec all = by_command
  for done, (command, lives) in take by_command {
    invariant every id: ProcessId {
      by_role.entry_list().sum(entry => entry.value.count(life => life.id == id))
        == if is_reported(id, history, names) {
          all[..done].sum(each => each.1.count(life => life.id == id))
        } else {
          0
        }
    }

    invariant every role, held in by_role {
      every life in held { belongs_to(life, role, history, names) }
    }

    prove every life in lives { history.saw(life) and history.command_of(life.id) == command }
    prove every id: ProcessId {
      history.command_of(id) == command or lives.count(life => life.id == id) == 0
    }

    if not names.ignores(command) {
      by_role.get_or_insert(names.stable(command), []).append(lives)
    }
  }

  by_role
}

pub fn of(history: History, names: Naming, periods: [Period]) -> List<Role> {
  claim every id: ProcessId {
    result.sum(role => role.holds(id)) == Int(is_reported(id, history, names))
  }

  claim every role in result {
    role.has_crashes_outside(periods) and every line in role.lines {
      every life in line.lives { belongs_to(life, role.command, history, names) }
    }
  }

  claim every role in result { role.label == naming.label(role.command) }

  // No role is split in two.
  claim every j in 0..result.size {
    every i in 0..j { result[i].command != result[j].command }
  }

  by_role = lives_by_role(history, names)
  var roles = by_role.map((command, lives) => Role.new(command, lives, periods))
  prove every id: ProcessId {
    every at in 0..roles.size {
      roles[at].holds(id) == by_role.entry_list()[at].value.count(life => life.id == id)
    }
  }

  prove every id: ProcessId {
    roles.sum(role => role.holds(id))
      == by_role.entry_list().sum(entry => entry.value.count(life => life.id == id))
  }

  roles.sort_by(role => (role.command.words[..], role.command.is_fork))
  roles
}
