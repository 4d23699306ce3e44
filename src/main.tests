import exec { Orphan, Script }
import io
import sim
import system
import tasks
import unix
import ./model { Behavior, Cut, GivenRule, Interrupt, Interrupts, Second, Story, Work }

with main

test "the job gets its own options, and its exit code is passed on" {
  Exec.register("maps", Script { steps: [:sleep(1m)], code: 3 })
  expect lidwatch("--grace 1s maps --grace north") == 3
  expect Exec.calls == [["maps", "--grace", "north"]]
}

test "a job that can't be started has the shell's exit codes" {
  Exec.register("notes", Script { runnable: false })
  expect lidwatch("notes") == 126
  expect lidwatch("absent") == 127
  expect printed().contains("Result:  the job couldn't be started: no such program")
}

test "a wrong command line starts nothing" {
  expect lidwatch(
    each(
      "",
      "--grace 0s maps",
      "--grace soon maps",
      "--awake 0s maps",
      "--awake=-1h maps",
      "--awake 5 maps",
      "--elapsed 1h= maps",
      "--elapsed 1h=pause maps",
      "--after-sleep 1h maps",
      "--refresh-signal kill maps",
    )
  ) == 125
  expect Exec.calls.is_empty()
}

test "every save has the syncs that slow_save aims at" {
  expect lidwatch("{each("--report", "--resume")} file maps") == 0
  expect Disk.sync_yielding.calls.size == Disk.draft.calls.size * Sync.all.size
}

test "a calendar limit that has passed, or an unknown time zone, starts nothing" {
  expect lidwatch("--calendar 2027-01-07T07:00 maps") == 125
  expect Log.lines
    == ["lidwatch: --calendar 2027-01-07T07:00 has already passed: it's 2027-01-07 08:00:00 UTC"]
  Env.vars["TZ"] = "Nowhere/Steppe"
  expect lidwatch("--calendar 09:00 maps") == 125
  expect Exec.calls.is_empty()
}

// The job "flaky" fails after 10.5s, and process 600 passes to lidwatch just before that's seen.
fn lidwatch_leaving_a_process(arguments: Str, code: Int = 3, was_forced: Bool = true) -> u8 {
  sim.set_max_delay(0ms)
  Exec.register("flaky", Script {})
  Exec.register_once("flaky", Script { steps: [:sleep(10.5s)], code, ignores_signals: true })
  Exec.killed_leftovers.answer_next(was_forced)
  lidwatch_and(arguments, [], 10.25s, () => adopt([true], 600))
}

test "a job isn't retried beside a new orphan if its end may be its tracker's" {
  if each(false, true) { Exec.wait.answer_next(:killed(each(4, 6, 7, 9, 11))) }
  code = lidwatch_leaving_a_process("--retry 2 flaky", each(101, 102), was_forced: false)
  expect code == 126 and Exec.calls.size == 1
}

test "a job isn't retried beside a process that it left" {
  expect lidwatch_leaving_a_process("--retry 2 flaky") == 126 and Exec.calls.size == 1
}

test "the report lays out a day with a nap, a correction, a long sleep and a night" {
  Exec.register("maps", Script { steps: [:sleep(3h)] })
  rules = "--awake 4h --after-sleep 2h=restart --elapsed 3h=refresh --calendar 2027-01-08T06:00"
  day = [
    Incident { at: 40m + 0.5s, asleep: 15m },
    Incident { at: 50m + 0.5s, set_by: -7m },
    Incident { at: 70m + 0.5s, asleep: 5h },
    Incident { at: 90m + 0.5s, asleep: 17h },
  ]

  expect timed("{rules} maps north", day).0 == 124
  expect printed() == """
    Job:     maps north
    Result:  stopped, because the calendar limit of 2027-01-08 06:00:00 UTC passed
    Time:    23:45:01.0 elapsed, 1:30:01.0 awake, 22:15:00.0 asleep

          From          To  Calendar                 What happened
     0:00:00.0   0:40:00.5  2027-01-07 08:00:00 UTC  awake for 40m 0.5s
     0:00:00.0              2027-01-07 08:00:00 UTC    started the job
     0:40:00.5   0:55:00.5  2027-01-07 08:40:00 UTC  asleep for 15m
     0:55:00.5   1:25:00.5  2027-01-07 08:55:00 UTC  awake for 30m
     1:05:01.0              2027-01-07 08:58:01 UTC    the calendar was set back by 7m
     1:25:00.5   6:25:00.5  2027-01-07 09:18:00 UTC  asleep for 5h
     6:25:00.5   6:45:00.5  2027-01-07 14:18:00 UTC  awake for 20m
     6:25:01.0              2027-01-07 14:18:01 UTC    the elapsed limit of 3h passed: refresh (outranked)
     6:25:01.0              2027-01-07 14:18:01 UTC    the laptop slept for 2h or more: restart
     6:25:01.0              2027-01-07 14:18:01 UTC    sent the job SIGTERM
     6:25:01.0              2027-01-07 14:18:01 UTC    the job was ended by SIGTERM
     6:25:01.0              2027-01-07 14:18:01 UTC    started the job
     6:45:00.5  23:45:00.5  2027-01-07 14:38:00 UTC  asleep for 17h
    23:45:00.5  23:45:01.0  2027-01-08 07:38:00 UTC  awake for 0.5s
    23:45:01.0              2027-01-08 07:38:01 UTC    the calendar limit of 2027-01-08 06:00:00 UTC passed: stop
    23:45:01.0              2027-01-08 07:38:01 UTC    the laptop slept for 2h or more: restart (outranked)
    23:45:01.0              2027-01-08 07:38:01 UTC    sent the job SIGTERM
    23:45:01.0              2027-01-08 07:38:01 UTC    the job was ended by SIGTERM

    """
}

test "a rule is reported as outranked by a stronger action that's already under way" {
  expect lidwatch("--awake 1m --awake 65s=restart stubborn") == 124
  expect printed().contains("the awake limit of 1m 5s passed: restart (outranked)")
}

test "a report that can't be printed is a failure, unless its reader has left" {
  (cause, code) = each<(system.FsError, u8)>((:full, 125), (:other, 125), (:closed, 0))
  Stderr.write.answer_next(:failed(cause))
  expect lidwatch("maps") == code
}

test "a report that's saved isn't printed" {
  expect lidwatch("--report report maps") == 0
  expect saved().contains("Result:  the job exited with code 0") and printed() == ""
}

// Each Bool is a process, and says whether it's still running.
type FewProcesses = List<Bool> where it.size <= 3

// What passes to lidwatch while one copy of the job runs. Those that come `early` can only be
// strangers, and so can those that come `late`, with its end, unless that `was_forced`.
data Adoptions { early: FewProcesses, late: FewProcesses, was_forced: Bool }

fn adopt(processes: [Bool], first_pid: Int) {
  for at, is_running in processes {
    Exec.orphans.push(Orphan { pid: first_pid + at, is_running, ignores_signals: true })
  }
}

// Those `inherited` were lidwatch's children before it began.
test "the job is started again just when no process that may be an earlier copy's is running" (
  inherited: FewProcesses,
  copies: [Adoptions; 4],
  is_restarted: Bool,
) {
  sim.set_max_delay(0ms)
  adopt(inherited, 500)
  Exec.register("job", Script { steps: [:sleep(10.5s)], code: 3, ignores_signals: true })
  for each_copy in copies { Exec.killed_leftovers.answer_next(each_copy.was_forced) }
  (options, last_code) = if is_restarted {
    ("--awake 10s=restart --awake 20.5s=restart --awake 31s=restart --awake 41.5s", 124)
  } else {
    ("--retry 3", 3)
  }

  code = lidwatch_and("{options} job", [], 0s, () => {
    for at, each_copy in copies {
      _ = tasks.sleep(9.75s)
      adopt(each_copy.early, 600 + at * 10)
      _ = tasks.sleep(0.5s)
      adopt(each_copy.late, 700 + at * 10)
      _ = tasks.sleep(0.25s)
    }
  })

  at = copies.find_where(each_copy => each_copy.was_forced and each_copy.late.has(true)) else {
    expect (code, Exec.calls.size) == (last_code, 4) and not printed().contains("processes running")
    return
  }

  named = [0, 1, 2].filter(n => copies[at].late.get(n) == true).map(n => "{700 + at * 10 + n}")
  expect (code, Exec.calls.size) == (if at < 3 { 126 } else { last_code }, at + 1)
  expect printed().count("the job left processes running") == 1
  expect printed().contains("the job left processes running: {named.join(", ")}\n")
}

test "what passes to lidwatch as the tracker dies is never taken for a stranger" {
  Exec.register("flaky", Script { steps: [:sleep(1.5s)], code: 3 })
  Exec.killed_leftovers.answer_next(true)
  Exec.has_ended.answer_next(true)
  code = lidwatch_and("--retry 1 flaky", [], 0.5s, () => adopt([true], 600))
  expect code == 126 and Exec.calls.size == 1
}

test "the job isn't started again if its processes can't be looked for" {
  if each(false, true) {
    Exec.adopt_orphans.answer_next(:failed(:unsupported))
  } else {
    Exec.adopted.answer_next(:ok([]))
    for _ in 0..100 { Exec.adopted.answer_next(:failed(:unsupported)) }
  }

  expect lidwatch("--awake 1m=restart maps") == 126 and Exec.calls.size == 1
  expect printed().contains("its last copy may still be running")
}

test "the saved report is kept up to date, in case the battery dies" {
  (time, expected) = each((12s, "asleep for 3h"), (73s, "awake for 1m"))
  night = [Incident { at: 10.5s, asleep: 3h }]
  _ = lidwatch_and("--report report maps", night, time, () => {
    Fs.files["seen"] = Fs.files["report"]
  })

  seen = io.read_text("seen")
  expect seen.contains("the run wasn't over") and seen.contains(expected)
}

test "if the report's folder disappears, the job goes on and the report is printed" {
  io.make_folders("card")
  code = lidwatch_and("--report card/report maps", [], 10s, () => {
    io.remove_tree("card") catch e { panic("{e}") }
  })

  expect code == 125 and printed().contains("Result:  the job exited with code 0")
  expect printed().count("couldn't save the report") == 1
}

test "each outage of the report's folder is noted once" {
  io.make_folders("card")
  code = lidwatch_and("--report card/report maps", [], 10s, () => {
    for _ in 0..2 {
      io.remove_tree("card") catch e { panic("{e}") }
      _ = tasks.sleep(70s)
      io.make_folders("card") catch e { panic("{e}") }
      _ = tasks.sleep(70s)
    }
  })

  expect code == 0 and io.read_text("card/report").count("couldn't save the report") == 2
}

test "whichever save is slow, the job is signaled on time and the last report is the one kept" {
  fault = slow_save(save_after_the_start + each(0..5), each(700ms, 5s, 1m), each(Sync.all))
  limits = "--awake 1s=refresh --awake 2s=restart --grace 1s --awake 4s"
  var seen = List<Int>()
  sim.set_max_delay(0ms)
  (_, code) = simulate(
    replay: fault,
    () => tasks.all(
      () => {
        _ = tasks.sleep(10ms)
        for _ in 0..5 {
          _ = tasks.sleep(1s)
          seen.push(Exec.signals.size)
        }
      },
      () => lidwatch("--report report {limits} stubborn"),
    ),
  )

  expect code == 124 and seen == [1, 3, 4, 6, 7]
  expect Exec.signals == [:hup, :term, :cont, :kill, :term, :cont, :kill]
  expect saved().contains("Result:  stopped, because the awake limit of 4s passed")
}

test "whichever save fails, the job is stopped on time and the report isn't lost" {
  Fs.failing_changes = [each(0..50)]
  night = [Incident { at: 2.5s, asleep: 3h }]
  (code, awake) = timed("--report report --awake 5s --grace 2s stubborn", night)
  expect Fs.changes_tried < 50  // So every change gets its turn to fail.
  if Exec.calls.is_empty() {
    expect (code, awake) == (125, 0s)  // The first save failed.
    return
  }

  expect awake == 7s and Exec.signals == [:term, :cont, :kill]
  result_line = "Result:  stopped, because the awake limit of 5s passed"
  if printed() == "" {
    expect code == 124 and saved().contains(result_line)
  } else {
    // Only the last save can have failed, since an earlier failure would have been noted.
    expect code == 125 and printed().contains(result_line)
    expect not printed().contains("couldn't save the report")
  }
}

test "a report that can't be saved starts nothing" {
  expect lidwatch("--report absent/report maps") == 125
  expect Exec.calls.is_empty()
}

// The file may begin with as much as it likes of a real report's first line and next label.
type Likeness = Int where 0 <= it <= 22

test "whatever a file holds that isn't a report, it's refused and nothing changes" (
  likeness: Likeness,
  rest: List<u8>,
) {
  match each("is new", "is unfinished", "is finished") {
    "is new" => {}
    "is unfinished" => cut_off("maps", 1s)
    else => _ = lidwatch("--resume run maps")
  }

  io.save("notes", concat([
    "Job:     maps\nResult:  "[..likeness],
    "#",
    rest.filter(c => c != 'R'),
  ]))
  (files, starts) = (copy Fs.files, Exec.calls.size)
  expect lidwatch("--resume run --report notes maps") == 125
  expect Log.lines.size == 1 and Log.lines[0].contains("notes")
  expect Fs.files == files and Exec.calls.size == starts
}

test "an empty file is replaced, and so is the report of any job" (command: List<Text>) {
  io.save("report", "")
  Env.arguments = ["--report", "report", "--"] + command.map(word => word.replace("\0", "")) + [""]
  _ = main()
  expect saved().contains("Result:  ")
  expect lidwatch("--report report maps north") == 0
    and saved().starts_with("Job:     maps north\n")
}

test "a run that's carried on has the allowances that were left, and passed limits stay passed" {
  limits = "--awake 20s=refresh --elapsed 40s=refresh --awake 70s --grace 1s stubborn"
  cut_off(limits, 30s)
  Exec.signals = []
  expect timed("--resume run {limits}") == (124, 51s)
  expect Exec.signals == [:term, :cont, :kill] and start_numbers() == ["1", "2"]
  expect printed().contains("0:02:02.0 elapsed, 0:01:11.0 awake, 0:00:00.0 asleep, 0:00:51.0 off")
  expect printed().count("the awake limit of 20s passed") == 1
}

test "a finished run gives its report and exit code again, and its record is left alone" {
  Exec.register("maps", Script { steps: [:sleep(1m)], code: 3 })
  (limit, code) = each<(Str, u8)>(("--awake 2m", 3), ("--calendar 2027-01-07T08:00:30", 124))
  expect lidwatch("--resume run {limit} maps") == code
  (report, before) = (printed(), io.stat("run"))
  boot(48h)
  expect lidwatch("--resume run {limit} maps") == code and printed() == report + report
  expect lidwatch("--resume run --report report {limit} maps") == code and saved() == report
  expect Exec.calls.size == 1 and io.stat("run") == before
}

test "a run is finished if the power failed while its job was quitting for a stop" {
  cut_off("--awake 30s stubborn", 35s)
  expect timed("--resume run --awake 30s stubborn") == (124, 0s) and Exec.calls.size == 1
  expect printed().contains("Result:  stopped, because the awake limit of 30s passed")
}

test "time off is elapsed time, but not after a boot, and the calendar has no say" {
  cut_off("--elapsed 2m maps", 61s)  // A minute had been saved, and another goes by.
  Clock.ms += each(-9h, 0h, 9h).ms()
  if each(false, true) {
    boot()
    expect timed("--resume run --elapsed 2m maps") == (124, 1m) and Exec.calls.size == 2
  } else {
    expect timed("--resume run --elapsed 2m maps") == (124, 0s) and Exec.calls.size == 1
  }
}

test "a calendar limit keeps its moment, and comes due if that has passed" {
  limit = "--calendar {each("08:02", "2027-01-07T08:02")} maps"
  cut_off(limit, 1s)
  (moved, left, starts) = each((-30s, 30s, 2), (9h, 0s, 1))
  boot(moved)
  expect timed("--resume run {limit}") == (124, left) and Exec.calls.size == starts
}

test "a refusal names the file and the reason, and changes neither it nor the report" {
  cut_off("--awake 1m maps", each(1s, 2m))
  io.save("report", "yesterday's")
  io.save("herd", "212 sheep")
  (file, rest, reason) = each(
    ("herd", "--awake 1m maps", "it isn't a whole record of a run"),
    ("report", "--awake 1m maps", "it's also the report's file"),
    ("run", "--awake 1m maps north", "its run has a different job, or different arguments"),
    ("run", "--awake 2m maps", "its run has different limits or sleep rules"),
  )

  before = copy Fs.files
  expect lidwatch("--resume {file} --report report {rest}") == 125
  expect Log.lines == ["lidwatch: can't use {file} for --resume: {reason}"]
  expect Fs.files == before and Exec.calls.size == 1
}

test "a job that couldn't be started leaves the run unfinished, and that start isn't counted" {
  expect lidwatch("--resume run later") == 127
  expect lidwatch("--resume run --report absent/report later") == 125
  Exec.register("later", Script {})
  expect lidwatch("--resume run later") == 0 and start_numbers() == ["1", "1"]
}

test "a signal leaves the run to be carried on" {
  Signals.after(10s, :term)
  expect timed("--resume run --awake 1m maps") == (143, 10s)
  stay_off(5m)
  expect timed("--resume run --awake 1m maps") == (124, 50s)
  expect printed().contains("off for 5m\n")
}

test "a signal after the job's end leaves the run unfinished, unless the job succeeded" {
  code = each(0, 3)
  Exec.register("maps", Script { steps: [:sleep(1s)], code })
  Signals.after(3s, :term)

  // That save is still under way when the signal comes.
  _ = simulate(replay: slow_save(save_after_the_start, 9s), () => timed("--resume run maps"))
  expect Signals.exit_signal == :term
  expect lidwatch("--resume run maps") == code
  expect Exec.calls.size == if code == 0 { 1 } else { 2 }
}

test "of several that use one file at once, one runs the job" {
  if each(false, true) { cut_off("maps", 1s) }
  earlier = Exec.calls.size
  Env.arguments = ["--resume", "run", "maps"]
  delay = each(0ms, 1ms, 1m)
  codes = tasks.all(
    () => main(),
    () => {
      _ = tasks.sleep(delay)
      main()
    },
  )
  expect codes is (0, 125) | (125, 0) and Exec.calls.size == earlier + 1
  expect Log.lines == ["lidwatch: can't use run for --resume: it's in use by another lidwatch"]
}

test "whichever save of the record is slow, the job is stopped on time and the last is kept" {
  fault = slow_save(save_after_the_start + each(0..3), each(700ms, 1m), each(Sync.all))
  arguments = "--resume run --awake 1s=refresh --awake 2s --grace 1s stubborn"
  var seen = List<unix.SignalKind>()
  sim.set_max_delay(0ms)
  (_, code) = simulate(
    replay: fault,
    () => tasks.all(
      () => {
        _ = tasks.sleep(3s + 10ms)
        seen = Exec.signals
      },
      () => lidwatch(arguments),
    ),
  )

  expect code == 124 and seen == [:hup, :term, :cont, :kill]
  report = printed()
  expect lidwatch(arguments) == 124 and printed() == report + report
}

test "whichever save of the record fails, the job is stopped on time and the report says so" {
  Fs.failing_changes = [each(0..40)]
  arguments = "--resume run --awake 5s --grace 2s stubborn"
  (code, awake) = timed(arguments)
  expect Fs.changes_tried < 40  // So every change gets its turn to fail.
  if Exec.calls.is_empty() {
    expect (code, awake) == (125, 0s)  // The first save failed.
    return
  }

  expect awake == 7s
    and printed().contains("Result:  stopped, because the awake limit of 5s passed")

  // It's 125 just if the last save failed, and an earlier failure is noted. The disk's calls are
  // asked, since one that only fails to copy the old file's permissions still succeeds.
  has_failed = Disk.publish.calls.count(call => call.result is :done) < Disk.draft.calls.size
    or Disk.sync_yielding.calls.any(call => call.result is :failed(_))
  is_noted = printed().contains("couldn't save the record")
  expect code == if has_failed and not is_noted { 125 } else { 124 }
  Fs.failing_changes = []
  expect lidwatch(arguments) == 124 and Exec.calls.size == 1
}

test "if the record's folder disappears, the job goes on and the report is printed" {
  io.make_folders("card")
  code = lidwatch_and("--resume card/run --report report maps", [], 10s, () => {
    io.remove_tree("card") catch e { panic("{e}") }
  })

  expect code == 125 and printed() == saved()
  expect saved().contains("code 0") and saved().count("couldn't save the record") == 1
}

test "wherever the power fails, the run is carried on, and no start's number is used again" {
  Fs.power_loss_after = each(0..30)
  arguments = "--resume run --awake 1m=continue --awake 90s maps"
  _ = lidwatch(arguments)
  expect Fs.changes_tried < 30
  Disk.restart(each(0..3))
  boot()
  expect lidwatch(arguments) == 124 and start_numbers() is ["1"] | ["2"] | ["1", "2"]
}

// Puts a process in /proc.
fn list_process(
  pid: Int,
  state: Str = "S",
  parent: Int = 1,
  group: Int = 9,
  threads: Int = 1,
  start_time: Int = 100,
) {
  fields = "{state} {parent} {group} {"0 ".repeat(14)}{threads} 0 {start_time} 0"
  Fs.write_file("/proc/{pid}/stat", "{pid} (a) b) {fields}\n")
}

test "a run isn't carried on beside a process that its last copy left, until that has gone" {
  arguments = "--resume run --awake 10s=restart flaky"
  code = lidwatch_leaving_a_process(arguments)
  list_process(600)
  for _ in 0..2 { expect lidwatch(arguments) == 126 }

  expect code == 126 and Exec.calls.size == 1
  expect printed().ends_with("the job left processes running: 600\n")

  match each("ended", "is a zombie", "is from another boot") {
    "ended" => io.remove_tree("/proc/600")
    "is a zombie" => list_process(600, "Z")
    else => boot()
  }

  expect lidwatch(arguments) == 0 and start_numbers() == ["1", "2"]
}

// Leaves a record in which the job's first process is 700, and its tracker is 699.
fn cut_off_a_tracked_job() {
  list_process(699, group: 699)
  list_process(700, parent: 699, group: 700)
  Exec.pid.answer_next(700)
  cut_off("maps", 1s)
  io.remove_tree("/proc/700")
}

test "a run isn't carried on while its last tracker is there, and only the job's are named" {
  cut_off_a_tracked_job()
  list_process(701, parent: 699)
  expect timed("--resume run maps") == (126, 2s)
  expect printed().ends_with("the job left processes running: 701\n")

  // The tracker has given up on it.
  io.remove_tree("/proc/699")
  list_process(701)
  expect lidwatch("--resume run maps") == 126 and Exec.calls.size == 1
}

test "a run is carried on as soon as its last tracker has gone" {
  cut_off_a_tracked_job()
  code = lidwatch_and("--resume run maps", [], 1s, () => {
    if Exec.calls.size == 1 { list_process(699, "Z") }
  })

  expect code == 0 and Exec.calls.size == 2 and not printed().contains("the job left")
}

test "a later process with an ID from the record is a stranger, and so are its group and children" {
  cut_off_a_tracked_job()
  io.remove_tree("/proc/699")
  id = each(699, 700)
  list_process(id, group: id, start_time: 101)
  list_process(701, parent: id, group: id, start_time: 102)
  expect lidwatch("--resume run maps") == 0 and not printed().contains("the job left")
}

test "a process is known for the job's by its variable, even if no trace of it was saved" {
  cut_off("maps", 1s)
  file = io.real_path("run")
  expect Exec.start_settings[0].env.any(set => set.name == "LIDWATCH_RESUME" and set.value == file)
  (variable, code) = each<(Text, u8)>(
    ("LIDWATCH_RESUME={file}", 126),
    ("LIDWATCH_RESUME={file}2", 0),
    ("OLD_LIDWATCH_RESUME={file}", 0),
  )

  list_process(701)
  Fs.write_file("/proc/701/environ", "HOME=/\0{variable}\0")
  expect lidwatch("--resume run maps") == code
}

fn script_of(behavior: Behavior) -> Script {
  (lasts, code) = behavior.own_end()
  Script { steps: [:sleep(lasts * 1ms)], code, ignores_signals: behavior.is_stubborn }
}

// Schedules the story's signals that come after the awake time `from`, and returns its incidents.
fn take_up(story: Story, from: Int) -> List<Incident> {
  for (at, request) in story.arrivals() {
    if at > from { Signals.after((at - from) * 1ms, request.signal) }
  }

  var incidents = List<Incident>()
  for at, second in story.seconds {
    (slept, jump) = second.shifts()
    time = at * 1s + 0.5s - from * 1ms
    if time > 0s {
      incidents.push(Incident { at: time, asleep: slept * 1s, set_by: jump * 1s })
    }
  }

  incidents
}

fn retry_option(retries: Int) -> Text {
  if retries == 0 { "" } else { "--retry {retries}" }
}

// A test can't kill lidwatch, so it ends that by a signal, and then puts the record back.
fn play_until_the_cut(arguments: Str, story: Story, turn: model.Turn) {
  sim.set_max_delay(0ms)
  incidents = take_up(story, turn.from)
  lasts = (turn.to - turn.from) * 1ms

  // The fake doesn't wake a wait that began before its signal was scheduled.
  Signals.after(lasts + 1ms, :term)
  _ = tasks.all(
    () => lidwatch("{retry_option(turn.retries)} {arguments}"),
    () => {
      _ = tasks.race(() => play(incidents), () => tasks.sleep(lasts))
      left = io.read("run") catch e { panic("{e}") }
      stay_off(5s)
      Fs.write_file("run", left)
    },
  )

  Signals.timed = []
  Signals.scheduled = []
  Stderr.bytes = []
  (slept, jump) = turn.cut.meanwhile.shifts()
  Process.time_asleep += slept * 1s
  Clock.ms += (slept + jump) * 1000
  if turn.cut.boots { boot() }
}

fn expect_to_agree_with_the_model(take story: Story, cuts: [Cut] = []) {
  // This rule makes sure that the run ends.
  story.rules.push(GivenRule { kind: :awake, seconds: 50, strength: 3 })

  Exec.register("job", script_of(model.tireless))
  for behavior in story.copies {
    Exec.register_once("job", script_of(behavior))
    Exec.killed_leftovers.answer_next(behavior.leaves_helpers)
  }

  expected = story.expected(cuts)
  resume = if cuts.is_empty() { "" } else { "--resume run" }
  arguments = "{resume} {story.rules.map(rule => rule.argument()).join(" ")} --grace 3s job"
  for turn in expected.turns { play_until_the_cut(arguments, story, turn) }
  expect timed(
    "{retry_option(expected.last_retries)} {arguments}",
    take_up(story, expected.last_from),
  ) == (expected.ending.code, (expected.awake - expected.last_from) * 1ms)
  expect start_numbers() == List.filled_by(expected.starts, at => "{at + 1}")
  expect Exec.calls.size == expected.starts

  // The job gets more signals where a test stands in for a power cut, but they aren't in the
  // report.
  if cuts.is_empty() { expect Exec.signals == expected.signals }

  report = printed().lines().map(line => copy line)
  expect report[1] == "Result:  {expected.ending.words}"
  expect report[5..].map(row => what_happened(row)) == expected.lines
}

// With nothing to cut them short, these runs are the longest.
test "a whole run of a job that won't quit agrees with the model" (
  rules: List<GivenRule>,
  seconds: List<Second>,
) {
  expect_to_agree_with_the_model(Story { rules, seconds })
}

test "a whole run of any job agrees with the model" (
  rules: List<GivenRule>,
  seconds: List<Second>,
  copies: List<Behavior>,
) {
  expect_to_agree_with_the_model(Story { rules, seconds, copies })
}

test "a whole run that may be interrupted agrees with the model" (story: Story) {
  expect_to_agree_with_the_model(story)
}

type Cuts = List<Cut> where 1 <= it.size <= 4

test "a run that's cut off and carried on agrees with the model" (story: Story, cuts: Cuts) {
  expect_to_agree_with_the_model(story, cuts)
}

// With few rules and a job that won't quit, most of these cuts find the run unfinished.
test "a long run that's cut off and carried on agrees with the model" (
  rule: GivenRule,
  seconds: List<Second>,
  cuts: Cuts,
) {
  expect_to_agree_with_the_model(Story { rules: [rule], seconds }, cuts)
}

// Here every copy fails, so that the retries can run out and the cuts can come between them.
test "a failing run that's cut off and carried on agrees with the model" (
  rule: GivenRule,
  seconds: List<Second>,
  retries: model.FewRetries,
  lasts: model.Soon,
  is_shut_down: Bool,
  cuts: Cuts,
) {
  work: Work = if is_shut_down { :shut_down_after(lasts) } else { :fails_after(lasts) }
  copies = List.filled(12, Behavior { work, is_stubborn: false })
  expect_to_agree_with_the_model(Story { rules: [rule], seconds, copies, retries }, cuts)
}

test "every way to meet a job on waking agrees with the model" {
  work = each<Work>(:succeeds_after(1), :fails_after(1), :succeeds_after(3), :endless)
  first = Behavior { work, is_stubborn: each(false, true) }
  rules = [0, 1, 2, 3]
    .filter(_ => each(false, true))
    .map(strength => GivenRule { kind: :after_sleep, seconds: 5, strength })
  interrupts = each<Interrupts>([], [Interrupt { second: 1, request: :ctrl_c }])
  copies: List<Behavior> = [first, Behavior { work: :succeeds_after(0), is_stubborn: false }]
  retries = each(0, 1)
  expect_to_agree_with_the_model(Story {
    rules,
    seconds: [:quiet, :sleep(5)],
    copies,
    interrupts,
    retries,
  })
}
