// The report: what it says, printing it, and keeping it in a file with --report.
import exec { Script }
import io
import sim
import system
import tasks
import ../main {
  Incident, Sync, cut_off, lidwatch, lidwatch_and, lidwatch_as_set_up, printed,
  save_after_the_start, saved, slow_save, timed,
}

with main

test "the report lays out a day with a nap, a correction, a long sleep and a night" {
  Exec.register("maps", Script { steps: [:sleep(3h)] })
  rules = "--awake 4h --after-sleep 2h=restart --elapsed 3h=refresh --calendar 2027-01-08T06:00"
  day = [
    Incident { at: 40m + 0.5s, asleep: 15m },
    Incident { at: 50m + 0.5s, set_by: -7m },
    Incident { at: 70m + 0.5s, asleep: 5h },
    Incident { at: 90m + 0.5s, asleep: 17h },
  ]

  expect timed("{rules} maps north", day).0 == 124
  expect printed() == """
    Job:     maps north
    Result:  stopped, because the calendar limit of 2027-01-08 06:00:00 UTC passed
    Time:    23:45:01.0 elapsed, 1:30:01.0 awake, 22:15:00.0 asleep

          From          To  Calendar                 What happened
     0:00:00.0   0:40:00.5  2027-01-07 08:00:00 UTC  awake for 40m 0.5s
     0:00:00.0              2027-01-07 08:00:00 UTC    started the job
     0:40:00.5   0:55:00.5  2027-01-07 08:40:00 UTC  asleep for 15m
     0:55:00.5   1:25:00.5  2027-01-07 08:55:00 UTC  awake for 30m
     1:05:01.0              2027-01-07 08:58:01 UTC    the calendar was set back by 7m
     1:25:00.5   6:25:00.5  2027-01-07 09:18:00 UTC  asleep for 5h
     6:25:00.5   6:45:00.5  2027-01-07 14:18:00 UTC  awake for 20m
     6:25:01.0              2027-01-07 14:18:01 UTC    the elapsed limit of 3h passed: refresh (outranked)
     6:25:01.0              2027-01-07 14:18:01 UTC    the laptop slept for 2h or more: restart
     6:25:01.0              2027-01-07 14:18:01 UTC    sent the job SIGTERM
     6:25:01.0              2027-01-07 14:18:01 UTC    the job was ended by SIGTERM
     6:25:01.0              2027-01-07 14:18:01 UTC    started the job
     6:45:00.5  23:45:00.5  2027-01-07 14:38:00 UTC  asleep for 17h
    23:45:00.5  23:45:01.0  2027-01-08 07:38:00 UTC  awake for 0.5s
    23:45:01.0              2027-01-08 07:38:01 UTC    the calendar limit of 2027-01-08 06:00:00 UTC passed: stop
    23:45:01.0              2027-01-08 07:38:01 UTC    the laptop slept for 2h or more: restart (outranked)
    23:45:01.0              2027-01-08 07:38:01 UTC    sent the job SIGTERM
    23:45:01.0              2027-01-08 07:38:01 UTC    the job was ended by SIGTERM

    """
}

test "a rule is reported as outranked by a stronger action that's already under way" {
  expect lidwatch("--awake 1m --awake 65s=restart stubborn") == 124
  expect printed().contains("the awake limit of 1m 5s passed: restart (outranked)")
}

test "a report that can't be printed is a failure, unless its reader has left" {
  (cause, code) = each<(system.FsError, u8)>((:full, 125), (:other, 125), (:closed, 0))
  Stderr.write.answer_next(:failed(cause))
  expect lidwatch("maps") == code
}

test "a report that's saved isn't printed" {
  expect lidwatch("--report report maps") == 0
  expect saved().contains("Result:  the job exited with code 0") and printed() == ""
}

test "the saved report is kept up to date, in case the battery dies" {
  (time, expected) = each((12s, "asleep for 3h"), (73s, "awake for 1m"))
  night = [Incident { at: 10.5s, asleep: 3h }]
  _ = lidwatch_and("--report report maps", night, time, () => {
    Fs.files["seen"] = Fs.files["report"]
  })

  seen = io.read_text("seen")
  expect seen.contains("the run wasn't over") and seen.contains(expected)
}

test "if the report's folder disappears, the job goes on and the report is printed" {
  io.make_folders("card")
  code = lidwatch_and("--report card/report maps", [], 10s, () => {
    io.remove_tree("card") catch e { panic("{e}") }
  })

  expect code == 125 and printed().contains("Result:  the job exited with code 0")
  expect printed().count("couldn't save the report") == 1
}

test "each outage of the report's folder is noted once" {
  io.make_folders("card")
  code = lidwatch_and("--report card/report maps", [], 10s, () => {
    for _ in 0..2 {
      io.remove_tree("card") catch e { panic("{e}") }
      _ = tasks.sleep(70s)
      io.make_folders("card") catch e { panic("{e}") }
      _ = tasks.sleep(70s)
    }
  })

  expect code == 0 and io.read_text("card/report").count("couldn't save the report") == 2
}

test "whichever save is slow, the job is signaled on time and the last report is the one kept" {
  fault = slow_save(save_after_the_start + each(0..5), each(700ms, 5s, 1m), each(Sync.all))
  limits = "--awake 1s=refresh --awake 2s=restart --grace 1s --awake 4s"
  var seen = List<Int>()
  sim.set_max_delay(0ms)
  (_, code) = simulate(
    replay: fault,
    () => tasks.all(
      () => {
        _ = tasks.sleep(10ms)
        for _ in 0..5 {
          _ = tasks.sleep(1s)
          seen.push(Exec.signals.size)
        }
      },
      () => lidwatch("--report report {limits} stubborn"),
    ),
  )

  expect code == 124 and seen == [1, 3, 4, 6, 7]
  expect Exec.signals == [:hup, :term, :cont, :kill, :term, :cont, :kill]
  expect saved().contains("Result:  stopped, because the awake limit of 4s passed")
}

test "whichever save fails, the job is stopped on time and the report isn't lost" {
  Fs.failing_changes = [each(0..50)]
  night = [Incident { at: 2.5s, asleep: 3h }]
  (code, awake) = timed("--report report --awake 5s --grace 2s stubborn", night)
  expect Fs.changes_tried < 50  // So every change gets its turn to fail.
  if Exec.calls.is_empty() {
    expect (code, awake) == (125, 0s)  // The first save failed.
    return
  }

  expect awake == 7s and Exec.signals == [:term, :cont, :kill]
  result_line = "Result:  stopped, because the awake limit of 5s passed"
  if printed() == "" {
    expect code == 124 and saved().contains(result_line)
  } else {
    // Only the last save can have failed, since an earlier failure would have been noted.
    expect code == 125 and printed().contains(result_line)
    expect not printed().contains("couldn't save the report")
  }
}

test "a report that can't be saved starts nothing" {
  expect lidwatch("--report absent/report maps") == 125
  expect Exec.calls.is_empty()
}

// The file may begin with as much as it likes of a real report's first line and next label.
type Likeness = Int where 0 <= it <= 22

test "whatever a file holds that isn't a report, it's refused and nothing changes" (
  likeness: Likeness,
  rest: List<u8>,
) {
  match each("is new", "is unfinished", "is finished") {
    "is new" => {}
    "is unfinished" => cut_off("maps", 1s)
    else => _ = lidwatch("--resume run maps")
  }

  io.save("notes", concat([
    "Job:     maps\nResult:  "[..likeness],
    "#",
    rest.filter(c => c != 'R'),
  ]))
  (files, starts) = (copy Fs.files, Exec.calls.size)
  expect lidwatch("--resume run --report notes maps") == 125
  expect Log.lines.size == 1 and Log.lines[0].contains("notes")
  expect Fs.files == files and Exec.calls.size == starts
}

test "an empty file is replaced, and so is the report of any job" (command: List<Text>) {
  io.save("report", "")
  Env.arguments = ["--report", "report", "--"] + command.map(word => word.replace("\0", "")) + [""]
  _ = lidwatch_as_set_up()
  expect saved().contains("Result:  ")
  expect lidwatch("--report report maps north") == 0
    and saved().starts_with("Job:     maps north\n")
}
