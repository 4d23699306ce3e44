// Limits and sleep rules: which clock each follows, and what its action does.
import unix
import ../main { Incident, lidwatch, printed, start_numbers, timed }

with main

test "sleep doesn't use up the awake allowance" {
  expect timed("--awake 1m maps", [Incident { at: 10.5s, asleep: 72h }]) == (124, 1m)
}

test "sleep counts as elapsed time" {
  expect timed("--elapsed 1h maps", [Incident { at: 10.5s, asleep: 59m }]) == (124, 1m)
}

test "setting the calendar moves no elapsed limit, and isn't taken for a sleep" {
  correction = Incident { at: 10.5s, set_by: each(-490_000h, -1h, 1h, 900_000h) }
  expect timed("--elapsed 1m --after-sleep 1s=stop maps", [correction]) == (124, 1m)
}

test "a calendar limit follows the calendar, through a sleep or a correction" {
  (asleep, set_by) = each((59m, 0m), (0m, 59m), (3h, -121m))
  expect timed("--calendar 09:00 maps", [Incident { at: 10.5s, asleep, set_by }]) == (124, 1m)
}

test "a calendar limit is in the laptop's time zone" {
  Env.vars["TZ"] = "ULAT-8"
  expect timed("--calendar 2027-01-07T16:02 maps") == (124, 2m)
}

test "of the limits that pass during one sleep, only the strongest acts" {
  limits = "--elapsed 1h=refresh --elapsed 3h=refresh --after-sleep 4h=restart --elapsed 8h"
  (asleep, code, signals, starts) = each(
    (30m, 0, "", 1),
    (3.5h, 0, "hup", 1),
    (5h, 0, "term cont kill", 2),
    (9h, 124, "term cont kill", 1),
  )
  expect lidwatch("{limits} stubborn", [Incident { at: 10.5s, asleep }]) == code
  expect Exec.signals.map(signal => signal.name).join(" ") == signals
  expect Exec.calls.size == starts
}

test "a refresh sends the chosen signal to the job alone" {
  signal = each<unix.SignalKind>(:hup, :usr1, :usr2)
  expect lidwatch("--awake 1m=refresh --refresh-signal {signal.name} stubborn") == 0
  expect Exec.signal.calls.map(call => (call.args.kind, call.args.group)) == [(signal, false)]
}

test "a restart doesn't renew the allowance" {
  expect timed("--awake 1m --after-sleep 1h=restart maps", [Incident { at: 30.5s, asleep: 1h }])
    == (124, 1m)
  expect Exec.calls.size == 2
}

test "the job is told which start it is" {
  expect lidwatch("--awake 1m=restart --awake 2m=restart --awake 3m=refresh maps") == 129
  expect start_numbers() == ["1", "2", "3"]
}

test "the job has its whole grace, even if the lid closes meanwhile" {
  expect timed("--awake 1m --grace 20s stubborn", [Incident { at: 65.5s, asleep: 9h }])
    == (124, 80s)
}

test "a signal that can't be sent is reported, and the job is still killed in time" {
  Exec.signal.answer_next(:failed(:denied))
  expect timed("--awake 1m maps") == (124, 70s)
  expect printed().contains("couldn't send the job SIGTERM: access is denied")
}
