import ./laptop { after, after_a_boot, morning }

expect stopwatch(0s) == "0:00:00.0" and stopwatch(26h + 3m + 7.59s) == "26:03:07.5"
expect words(0s) == "0s" and words(90m) == "1h 30m" and words(26h + 7.25s) == "1d 2h 7.25s"

// The reports that are already on people's disks begin like this.
expect margins == ["Job:     ", "Result:  ", "Time:    "] and first_label == "Job:"

fn rendered(timeline: Timeline, ending: Outcome? = none, take arguments: List<Text> = []) -> Text {
  job = Job { program: "maps", arguments, grace: 1s }
  Report { job, timeline, journal: [], here: Zone.new_utc() }.render(ending)
}

test "a job's name can't add a line to the report" {
  text = rendered(Timeline.new(morning()), :not_started(:missing), ["a\nResult: fine"])
  expect text.lines().count(line => line.starts_with("Result")) == 1
}

test "the totals add up, even for a sleep that's measured a microsecond short" {
  var timeline = Timeline.new(morning())
  timeline.advance(after(morning(), awake: 1.06s, asleep: 2h - 1us))
  text = rendered(timeline)
  expect text.contains("2:00:01.0 elapsed, 0:00:01.0 awake, 2:00:00.0 asleep")
}

test "each time off has a row, and the totals still add up" {
  var timeline = Timeline.new(morning())
  timeline.advance(after(timeline.latest, awake: 1m))
  timeline.resume(after(timeline.latest, awake: 5m), has_booted: false)
  timeline.advance(after(timeline.latest, awake: 2m, asleep: 1h))
  timeline.resume(after_a_boot(timeline.latest, 9h), has_booted: true)
  timeline.resume(after_a_boot(timeline.latest, -30m), has_booted: true)
  expect rendered(timeline) == """
    Job:     maps
    Result:  the run wasn't over when this was saved
    Time:    1:08:00.0 elapsed, 0:03:00.0 awake, 1:00:00.0 asleep, 0:05:00.0 off

         From         To  Calendar                 What happened
    0:00:00.0  0:01:00.0  2027-01-07 08:00:00 UTC  awake for 1m
    0:01:00.0  0:06:00.0  2027-01-07 08:01:00 UTC  off for 5m
    0:06:00.0  0:07:00.0  2027-01-07 08:06:00 UTC  awake for 1m
    0:07:00.0  1:07:00.0  2027-01-07 08:07:00 UTC  asleep for 1h
    1:07:00.0  1:08:00.0  2027-01-07 09:07:00 UTC  awake for 1m
    1:08:00.0  1:08:00.0  2027-01-07 09:08:00 UTC  off, and the laptop booted: the calendar moved forward by 9h
    1:08:00.0  1:08:00.0  2027-01-07 18:08:00 UTC  awake for 0s
    1:08:00.0  1:08:00.0  2027-01-07 18:08:00 UTC  off, and the laptop booted: the calendar moved back by 30m
    1:08:00.0  1:08:00.0  2027-01-07 17:38:00 UTC  awake for 0s

    """
}

data Step { awake_ms: u16, asleep_ms: u16, set_by_seconds: i32 }

test "the printed spans take turns, and join up from zero to the end" (steps: List<Step>) {
  var timeline = Timeline.new(morning())
  for step in steps {
    awake = Duration.from_ms(step.awake_ms)
    asleep = Duration.from_ms(step.asleep_ms)
    timeline.advance(
      after(timeline.latest, awake, asleep, Duration.from_seconds(step.set_by_seconds))
    )
  }

  text = rendered(timeline, :ended(:exited(0)))
  rows = text.lines()[5..].map(line => line.words().list())
  expect rows.size == 1 + 2 * steps.count(step => step.asleep_ms >= 100)
  for at, row in rows {
    expect row[0] == if at == 0 { "0:00:00.0" } else { rows[at - 1][1] }
    expect row[5] == if at % 2 == 0 { "awake" } else { "asleep" }
  }

  total_ms = steps.sum(step => Int(step.awake_ms) + step.asleep_ms)
  expect rows[rows.size - 1][1] == stopwatch(Duration.from_ms(total_ms))
}

test "years of sleeps are all laid out" {
  var timeline = Timeline.new(morning())
  for _ in 0..10_000 {
    timeline.advance(after(timeline.latest, awake: 1h, asleep: 2h))
  }

  text = rendered(timeline)
  expect text.contains("30000:00:00.0 elapsed, 10000:00:00.0 awake, 20000:00:00.0 asleep")
  expect text.count("asleep for 2h\n") == 10_000
}
