// Carrying a run on with --resume, and keeping its record.
import exec { Script }
import io
import sim
import tasks
import unix
import ../main {
  Sync, boot, cut_off, lidwatch, lidwatch_and, lidwatch_as_set_up, printed, save_after_the_start,
  saved, slow_save, start_numbers, stay_off, timed,
}

with main

test "a run that's carried on has the allowances that were left, and passed limits stay passed" {
  limits = "--awake 20s=refresh --elapsed 40s=refresh --awake 70s --grace 1s stubborn"
  cut_off(limits, 30s)
  Exec.signals = []
  expect timed("--resume run {limits}") == (124, 51s)
  expect Exec.signals == [:term, :cont, :kill] and start_numbers() == ["1", "2"]
  expect printed().contains("0:02:02.0 elapsed, 0:01:11.0 awake, 0:00:00.0 asleep, 0:00:51.0 off")
  expect printed().count("the awake limit of 20s passed") == 1
}

test "a finished run gives its report and exit code again, and its record is left alone" {
  Exec.register("maps", Script { steps: [:sleep(1m)], code: 3 })
  (limit, code) = each<(Str, u8)>(("--awake 2m", 3), ("--calendar 2027-01-07T08:00:30", 124))
  expect lidwatch("--resume run {limit} maps") == code
  (report, before) = (printed(), io.stat("run"))
  boot(48h)
  expect lidwatch("--resume run {limit} maps") == code and printed() == report + report
  expect lidwatch("--resume run --report report {limit} maps") == code and saved() == report
  expect Exec.calls.size == 1 and io.stat("run") == before
}

test "a run is finished if the power failed while its job was quitting for a stop" {
  cut_off("--awake 30s stubborn", 35s)
  expect timed("--resume run --awake 30s stubborn") == (124, 0s) and Exec.calls.size == 1
  expect printed().contains("Result:  stopped, because the awake limit of 30s passed")
}

test "time off is elapsed time, but not after a boot, and the calendar has no say" {
  cut_off("--elapsed 2m maps", 61s)  // A minute had been saved, and another goes by.
  Clock.ms += each(-9h, 0h, 9h).ms()
  if each(false, true) {
    boot()
    expect timed("--resume run --elapsed 2m maps") == (124, 1m) and Exec.calls.size == 2
  } else {
    expect timed("--resume run --elapsed 2m maps") == (124, 0s) and Exec.calls.size == 1
  }
}

test "a calendar limit keeps its moment, and comes due if that has passed" {
  limit = "--calendar {each("08:02", "2027-01-07T08:02")} maps"
  cut_off(limit, 1s)
  (moved, left, starts) = each((-30s, 30s, 2), (9h, 0s, 1))
  boot(moved)
  expect timed("--resume run {limit}") == (124, left) and Exec.calls.size == starts
}

test "a refusal names the file and the reason, and changes neither it nor the report" {
  cut_off("--awake 1m maps", each(1s, 2m))
  io.save("report", "yesterday's")
  io.save("herd", "212 sheep")
  (file, rest, reason) = each(
    ("herd", "--awake 1m maps", "it isn't a whole record of a run"),
    ("report", "--awake 1m maps", "it's also the report's file"),
    ("run", "--awake 1m maps north", "its run has a different job, or different arguments"),
    ("run", "--awake 2m maps", "its run has different limits or sleep rules"),
  )

  before = copy Fs.files
  expect lidwatch("--resume {file} --report report {rest}") == 125
  expect Log.lines == ["lidwatch: can't use {file} for --resume: {reason}"]
  expect Fs.files == before and Exec.calls.size == 1
}

test "a job that couldn't be started leaves the run unfinished, and that start isn't counted" {
  expect lidwatch("--resume run later") == 127
  expect lidwatch("--resume run --report absent/report later") == 125
  Exec.register("later", Script {})
  expect lidwatch("--resume run later") == 0 and start_numbers() == ["1", "1"]
}

test "a signal leaves the run to be carried on" {
  Signals.after(10s, :term)
  expect timed("--resume run --awake 1m maps") == (143, 10s)
  stay_off(5m)
  expect timed("--resume run --awake 1m maps") == (124, 50s)
  expect printed().contains("off for 5m\n")
}

test "a signal after the job's end leaves the run unfinished, unless the job succeeded" {
  code = each(0, 3)
  Exec.register("maps", Script { steps: [:sleep(1s)], code })
  Signals.after(3s, :term)

  // That save is still under way when the signal comes.
  _ = simulate(replay: slow_save(save_after_the_start, 9s), () => timed("--resume run maps"))
  expect Signals.exit_signal == :term
  expect lidwatch("--resume run maps") == code
  expect Exec.calls.size == if code == 0 { 1 } else { 2 }
}

test "of several that use one file at once, one runs the job" {
  if each(false, true) { cut_off("maps", 1s) }
  earlier = Exec.calls.size
  Env.arguments = ["--resume", "run", "maps"]
  delay = each(0ms, 1ms, 1m)
  codes = tasks.all(
    () => lidwatch_as_set_up(),
    () => {
      _ = tasks.sleep(delay)
      lidwatch_as_set_up()
    },
  )
  expect codes is (0, 125) | (125, 0) and Exec.calls.size == earlier + 1
  expect Log.lines == ["lidwatch: can't use run for --resume: it's in use by another lidwatch"]
}

test "whichever save of the record is slow, the job is stopped on time and the last is kept" {
  fault = slow_save(save_after_the_start + each(0..3), each(700ms, 1m), each(Sync.all))
  arguments = "--resume run --awake 1s=refresh --awake 2s --grace 1s stubborn"
  var seen = List<unix.SignalKind>()
  sim.set_max_delay(0ms)
  (_, code) = simulate(
    replay: fault,
    () => tasks.all(
      () => {
        _ = tasks.sleep(3s + 10ms)
        seen = Exec.signals
      },
      () => lidwatch(arguments),
    ),
  )

  expect code == 124 and seen == [:hup, :term, :cont, :kill]
  report = printed()
  expect lidwatch(arguments) == 124 and printed() == report + report
}

test "whichever save of the record fails, the job is stopped on time and the report says so" {
  Fs.failing_changes = [each(0..40)]
  arguments = "--resume run --awake 5s --grace 2s stubborn"
  (code, awake) = timed(arguments)
  expect Fs.changes_tried < 40  // So every change gets its turn to fail.
  if Exec.calls.is_empty() {
    expect (code, awake) == (125, 0s)  // The first save failed.
    return
  }

  expect awake == 7s
    and printed().contains("Result:  stopped, because the awake limit of 5s passed")

  // It's 125 just if the last save failed, and an earlier failure is noted. The disk's calls are
  // asked, since one that only fails to copy the old file's permissions still succeeds.
  has_failed = Disk.publish.calls.count(call => call.result is :done) < Disk.draft.calls.size
    or Disk.sync_yielding.calls.any(call => call.result is :failed(_))
  is_noted = printed().contains("couldn't save the record")
  expect code == if has_failed and not is_noted { 125 } else { 124 }
  Fs.failing_changes = []
  expect lidwatch(arguments) == 124 and Exec.calls.size == 1
}

test "if the record's folder disappears, the job goes on and the report is printed" {
  io.make_folders("card")
  code = lidwatch_and("--resume card/run --report report maps", [], 10s, () => {
    io.remove_tree("card") catch e { panic("{e}") }
  })

  expect code == 125 and printed() == saved()
  expect saved().contains("code 0") and saved().count("couldn't save the record") == 1
}

test "wherever the power fails, the run is carried on, and no start's number is used again" {
  Fs.power_loss_after = each(0..30)
  arguments = "--resume run --awake 1m=continue --awake 90s maps"
  _ = lidwatch(arguments)
  expect Fs.changes_tried < 30
  Disk.restart(each(0..3))
  boot()
  expect lidwatch(arguments) == 124 and start_numbers() is ["1"] | ["2"] | ["1", "2"]
}
