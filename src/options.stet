// The command line.
import cli
import error
import system
import time
import unix
import zone { Zone }
import ./deadline { Deadline }
import ./job { Job }
import ./rules { Action, Retries, Rule }
import ./run { Plan }
import ./terms { Terms }

// Runs a job on a laptop that sleeps, under limits that each follow one clock.
// An ACTION is continue, refresh, restart or stop. A limit that names none stops the job.
pub data Options {
  awake: List<Limit>,  // a limit on time awake, such as 2h or 90m=refresh
  elapsed: List<Limit>,  // a limit on time awake and asleep together
  calendar: List<CalendarLimit>,  // a limit by the calendar, such as 06:00 or 2027-01-08T06:00
  after_sleep: List<SleepRule>,  // what to do after a sleep at least this long, such as 30m=restart
  retry: Retries = 0,  // start a job that fails again, up to this many times in a run
  refresh_signal: RefreshSignal = :hup,  // the signal that refreshes the job
  grace: Length = 10s,  // the awake time for the job to quit, and for its helpers to finish
  report: cli.File?,  // keep the report in this file, and don't print it
  resume: cli.File?,  // keep the run in this file, and carry it on if it was cut off
  program: cli.Setting,
  arguments: cli.Rest,
}

pub Options is cli.Cli {
  awake as "--awake LENGTH[=ACTION]"
  elapsed as "--elapsed LENGTH[=ACTION]"
  calendar as "--calendar TIME[=ACTION]"
  after_sleep as "--after-sleep LENGTH=ACTION"
  retry as "--retry N"
  refresh_signal as "--refresh-signal"
  grace as "--grace LENGTH"
  report as "--report FILE"
  resume as "--resume FILE"
  program as "PROGRAM"
  arguments as "ARGUMENT"
}

type Length = Duration where it > 0s, "has to be more than zero"

table RefreshSignal | kind: unix.SignalKind {
  hup               | :hup
  usr1              | :usr1
  usr2              | :usr2
}

data Limit { length: Length, action: Action }
data CalendarLimit { written: Text, deadline: Deadline, action: Action }
data SleepRule { limit: Limit }

// Splits TIME or TIME=ACTION. Returns none for an unknown action.
fn split_action(text: Str) -> (Str, Action)? {
  (before, after) = text.cut('=')
  word = after else return (before, :stop)
  (before, try Action.all.first_where(action => action.word == word))
}

Limit is Shown, FromText {
  misfit = "must be a time above zero, such as 2h, or one with an action, such as 2h=restart"

  fn text(self) -> Text { "{@length}={@action.word}" }

  fn read(text: Str) -> Limit? {
    (length, action) = try split_action(text)
    Limit { length: try Length.of(try time.parse_duration(length)), action }
  }
}

CalendarLimit is Shown, FromText {
  misfit = "must be a time, such as 06:00 or 2027-01-08T06:00, with or without an =ACTION"

  fn text(self) -> Text { @written }

  fn read(text: Str) -> CalendarLimit? {
    (when, action) = try split_action(text)
    CalendarLimit { written: text, deadline: try Deadline.parse(when), action }
  }
}

SleepRule is Shown, FromText {
  misfit = "must be a time above zero and an action, such as 30m=restart"

  fn text(self) -> Text { "{@limit}" }

  fn read(text: Str) -> SleepRule? {
    if text.has('=') { SleepRule { limit: try Limit.read(text) } } else { none }
  }
}

pub fn Options.plan(self, here: Zone) -> Plan {
  claim result.job.grace == @grace and result.refresh_signal == @refresh_signal.kind
  claim result.retries == @retry

  Plan {
    job: Job { program: @program.text(), arguments: @arguments.texts(), grace: @grace },
    retries: @retry,
    refresh_signal: @refresh_signal.kind,
    here,
    report_path: @report?.path(),
  }
}

// Returns the rules for a new run. Fails if a calendar limit has already passed, which may mean
// that the laptop's date is wrong.
pub fn Options.new_rules(self, now: Moment, here: Zone) -> List<Rule> {
  // Each option becomes one rule, on the clock that it names and with its own action.
  spec from = @awake.size + @elapsed.size
  spec to = from + @calendar.size
  claim if succeeds {
    result
      == @awake.map(limit => Rule { trigger: :awake(limit.length), action: limit.action })
        + @elapsed.map(limit => Rule { trigger: :elapsed(limit.length), action: limit.action })
        + result[from..to]
        + @after_sleep.map(rule => Rule {
          trigger: :sleep(rule.limit.length),
          action: rule.limit.action,
        })
  }

  claim if succeeds {
    every at, limit in @calendar {
      rule = result[from + at]
      rule.action == limit.action and rule.trigger is :calendar(moment) and moment > now
    }
  }

  claim if @calendar.is_empty() { succeeds }

  var all = @duration_limits()
  for limit in @calendar {
    moment = limit.deadline.resolve(now, here) else {
      today = system.unquoted_line(here.format("%F %T %Z", now))
      fail error.other("--calendar {limit} has already passed: it's {today}")
    }

    all.push(Rule { trigger: :calendar(moment), action: limit.action })
  }

  all + @sleep_rules()
}

pub fn Options.terms(self) -> Terms {
  Terms {
    command: [copy @program.text()] + @arguments.texts(),
    rules: @duration_limits() + @sleep_rules(),
    calendar: @calendar.map(limit => (limit.deadline, limit.action)),
  }
}

fn Options.duration_limits(self) -> List<Rule> {
  @awake.map(limit => Rule { trigger: :awake(limit.length), action: limit.action })
    + @elapsed.map(limit => Rule { trigger: :elapsed(limit.length), action: limit.action })
}

fn Options.sleep_rules(self) -> List<Rule> {
  @after_sleep.map(rule => Rule { trigger: :sleep(rule.limit.length), action: rule.limit.action })
}
