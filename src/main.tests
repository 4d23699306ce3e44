// These tests run the real main with a fake job and simulated time. The scripts in test/ use real
// processes.
import clock { FakeClock }
import exec { FakeExec, FakeStreams, Script, Scripts }
import sim
import sockets { FakeSignals }
import system { FakeEnv, FakeLog }
import tasks
import unix { FakeProcess }

fn jobs() -> FakeExec {
  var fake = FakeExec.new()
  fake.register("maps", Script { steps: [:sleep(5m)] })
  fake.register("stubborn", Script { steps: [:sleep(5m)], ignores_signals: true })
  fake
}

with Env = FakeEnv { vars: Map(), arguments: [] },
  Exec, Scripts = jobs(),
  Clock = FakeClock { ms: 1_799_308_800_000 },  // 2027-01-07 08:00 UTC
  Process = FakeProcess.new(),
  Signals = FakeSignals.new(),
  Net = FakeStreams.new(),
  Log = FakeLog.new()

// Something that happens to the laptop, once it has been awake for `at`.
data Incident { at: Duration, asleep: Duration = 0s, set_by: Duration = 0s }

fn play(incidents: [Incident]) {
  began = Clock.monotonic()
  for incident in incidents {
    if tasks.sleep(incident.at - (Clock.monotonic() - began)) is not :woke { return }
    Process.time_asleep += incident.asleep
    Clock.ms += (incident.asleep + incident.set_by).ms()
  }

  _ = tasks.sleep(forever)
}

fn lidwatch(arguments: Str, incidents: [Incident] = []) -> u8 {
  Env.arguments = arguments.words().map(word => copy word)
  tasks.cancel_when(() => main(), () => play(incidents))
}

// Returns the exit code, and how long the laptop was awake during the run. So that this is exact,
// calls of the fakes take no time.
fn timed(arguments: Str, incidents: [Incident] = []) -> (u8, Duration) {
  sim.set_max_delay(0ms)
  began = Clock.monotonic()
  code = lidwatch(arguments, incidents)
  (code, Clock.monotonic() - began)
}

test "the job gets its own options, and its exit code is passed on" {
  Exec.register("maps", Script { steps: [:sleep(1m)], code: 3 })
  expect lidwatch("--grace 1s maps --grace north") == 3
  expect Exec.calls == [["maps", "--grace", "north"]]
}

test "a job that can't be started has the shell's exit codes" {
  Exec.register("notes", Script { runnable: false })
  expect lidwatch("notes") == 126
  expect lidwatch("absent") == 127
}

test "a wrong command line starts nothing" {
  expect lidwatch(
    each(
      "",
      "--grace 0s maps",
      "--grace soon maps",
      "--awake 0s maps",
      "--awake=-1h maps",
      "--awake 5 maps",
      "--elapsed 1h= maps",
      "--elapsed 1h=pause maps",
      "--after-sleep 1h maps",
      "--refresh-signal kill maps",
    )
  ) == 125
  expect Exec.calls.is_empty()
}

test "sleep doesn't use up the awake allowance" {
  expect timed("--awake 1m maps", [Incident { at: 10.5s, asleep: 72h }]) == (124, 1m)
}

test "sleep counts as elapsed time" {
  expect timed("--elapsed 1h maps", [Incident { at: 10.5s, asleep: 59m }]) == (124, 1m)
}

test "setting the calendar moves no elapsed limit, and isn't taken for a sleep" {
  correction = Incident { at: 10.5s, set_by: each(-490_000h, -1h, 1h, 900_000h) }
  expect timed("--elapsed 1m --after-sleep 1s=stop maps", [correction]) == (124, 1m)
}

test "of the limits that pass during one sleep, only the strongest acts" {
  limits = "--elapsed 1h=refresh --elapsed 3h=refresh --after-sleep 4h=restart --elapsed 8h"
  (asleep, code, signals, starts) = each(
    (30m, 0, "", 1),
    (3.5h, 0, "hup", 1),
    (5h, 0, "term cont kill", 2),
    (9h, 124, "term cont kill", 1),
  )
  expect lidwatch("{limits} stubborn", [Incident { at: 10.5s, asleep }]) == code
  expect Exec.signals.map(signal => signal.name).join(" ") == signals
  expect Exec.calls.size == starts
}

test "a refresh sends the chosen signal to the job alone" {
  expect lidwatch("--awake 1m=refresh --refresh-signal usr2 stubborn") == 0
  expect Exec.signal.calls.map(call => (call.args.kind, call.args.group)) == [(:usr2, false)]
}

test "a restart doesn't renew the allowance" {
  expect timed("--awake 1m --after-sleep 1h=restart maps", [Incident { at: 30.5s, asleep: 1h }])
    == (124, 1m)
  expect Exec.calls.size == 2
}

test "the job has its whole grace, even if the lid closes meanwhile" {
  expect timed("--awake 1m --grace 20s stubborn", [Incident { at: 65.5s, asleep: 9h }])
    == (124, 80s)
}

test "a signal stops the job, even during a restart, and then ends lidwatch" {
  signal = each<unix.SignalKind>(:int, :term, :hup, :quit)
  Signals.after(each(30s, 65s), signal)
  expect lidwatch("--awake 1m=restart stubborn") == signal.exit_code()
  expect Exec.calls.size == 1 and Exec.signals == [:term, :cont, :kill]
  expect Signals.exit_signal == signal
}

test "Ctrl-Z is ignored" {
  Signals.after(5s, :tstp)
  expect timed("maps") == (0, 5m)
}
