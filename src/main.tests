// The command line and the exit codes. Each other subject has its own file in whole_run/.
import exec { Script }

with main

test "the job gets its own options, and its exit code is passed on" {
  Exec.register("maps", Script { steps: [:sleep(1m)], code: 3 })
  expect lidwatch("--grace 1s maps --grace north") == 3
  expect Exec.calls == [["maps", "--grace", "north"]]
}

test "a job that can't be started has the shell's exit codes" {
  Exec.register("notes", Script { runnable: false })
  expect lidwatch("notes") == 126
  expect lidwatch("absent") == 127
  expect printed().contains("Result:  the job couldn't be started: no such program")
}

test "a wrong command line starts nothing" {
  expect lidwatch(
    each(
      "",
      "--grace 0s maps",
      "--grace soon maps",
      "--awake 0s maps",
      "--awake=-1h maps",
      "--awake 5 maps",
      "--elapsed 1h= maps",
      "--elapsed 1h=pause maps",
      "--after-sleep 1h maps",
      "--refresh-signal kill maps",
    )
  ) == 125
  expect Exec.calls.is_empty()
}

test "every save has the syncs that slow_save aims at" {
  expect lidwatch("{each("--report", "--resume")} file maps") == 0
  expect Disk.sync_yielding.calls.size == Disk.draft.calls.size * Sync.all.size
}

test "a calendar limit that has passed, or an unknown time zone, starts nothing" {
  expect lidwatch("--calendar 2027-01-07T07:00 maps") == 125
  expect Log.lines
    == ["lidwatch: --calendar 2027-01-07T07:00 has already passed: it's 2027-01-07 08:00:00 UTC"]
  Env.vars["TZ"] = "Nowhere/Steppe"
  expect lidwatch("--calendar 09:00 maps") == 125
  expect Exec.calls.is_empty()
}
